// Staff move an entry to the meal or playtime that it belongs to.
import calls { ExportCall }
import tasks
import test_tabs { css }
import server/scenarios { TestClient, becomes_true, kill, start, wait }
import ./account { signed_in }
import ./desk { Boarder, checked_in_again, send_home }
import ./entries { correct, on_round, tick_off }
import ./kennel { march, set_zone }
import ./main { play }
import ./people { invited }
import ./pets { jo, set_backup }
import ./phone_calls
import ./scene { Scene, choose_march_3_dinner, watchful }

with scenarios

// The move of an entry as it is now, between days in March.
pub fn moving(
  staff: TestClient,
  pet: Boarder,
  from: (Int, Slot),
  to: (Int, Slot),
) -> ExportCall<Note> {
  entry = on_round(staff, pet, from.0, from.1)
  place = Place { date: march(to.0), slot: to.1 }
  Server.moves.move(pet.stay_id, Seen.of(entry), place, Edit.of(entry.note, entry.note))
}

fn Scene.offered_places(self, kind: Kind) -> List<Text> {
  places = @sam.send(Server.moves.empty_places(@biscuit.stay_id, kind))
  places.map(it => "{it.date.day} {it.slot.name}")
}

test "a moved entry keeps its outcome and note, and has the mover's name, even after a restart" {
  play(() => {
    scene = Scene(Conditions {})
    tick_off(scene.sam, scene.biscuit, 5, :dinner, :ate_some, note: "Left the carrots.")
    scene.kim_moves((5, :dinner), (5, :breakfast))
    if each(false, true) {
      kill()
      start([])
    }

    expect scene.written() == ["5 breakfast: ate_some by kim. Left the carrots."]
    moved = on_round(scene.sam, scene.biscuit, 5, :breakfast)
    expect moved.tick.outcome == :ate_some
      and moved.note == "Left the carrots."
      and moved.last_saved_by == "kim"
    expect on_round(scene.sam, scene.biscuit, 5, :dinner).tick.outcome is none
  })
}

// ## The card follows

test "moving a good meal from between two refusals brings a call" with test_tabs {
  play(() => {
    scene = Scene(Conditions { refused_meals: 2 })
    scene.feed(3, [none, :refused, :ate_all, :refused])
    expect scene.due_entries().is_empty()
    scene.move((4, :breakfast), (5, :breakfast))
    tab = scene.sam.open_tab("/calls")
    expect tab.texts(css(".evidence small")) == ["Mar 3 · Dinner", "Mar 4 · Dinner"]
    expect tab.is_visible("It lasted 2 meals, with 1 not recorded in between, and has since ended.")
  })
}

test "moving a refusal out of its run takes the card away" {
  play(() => {
    scene = Scene(Conditions { refused_meals: 2 })
    scene.feed(3, [none, :ate_all, :refused, :refused])
    expect scene.due_entries() == ["4 breakfast, 4 dinner"]
    scene.move((4, :breakfast), (2, :dinner))
    expect scene.due_entries().is_empty()
  })
}

test "moving this morning's playtime to yesterday makes that a day without play" {
  play(() => {
    scene = Scene(Conditions { days_without_play: 1 })
    tick_off(scene.sam, scene.biscuit, 5, :morning_play, :no_play)
    expect scene.due_entries().is_empty()
    scene.move((5, :morning_play), (4, :afternoon_play))
    expect scene.due_entries() == ["4 afternoon_play"]
  })
}

test "a call still covers an entry that's moved, and its log still shows the old place" {
  play(() => {
    scene = Scene(Conditions { sick_meals: 1 })
    scene.feed(4, [:ate_all, :threw_up])
    scene.call()
    logged = scene.sam.send(Server.phone_calls.recent())
    for (from, to) in [(4, 2), (2, 3)] {
      wait(each(0s, 1h))
      scene.move((from, :dinner), (to, :dinner))
      expect scene.due_entries().is_empty()
    }

    expect scene.sam.send(Server.phone_calls.recent()) == logged
    scene.feed(4, [none, :threw_up])
    expect scene.due_entries() == ["4 dinner"]
  })
}

test "an entry that the owner was told of settles the run that it joins, and not the one it left" {
  play(() => {
    scene = Scene(Conditions { refused_meals: 1 })
    scene.feed(1, [:refused])
    scene.call()
    scene.feed(1, [none, :refused, :ate_all, :refused])
    expect scene.due_entries() == ["2 dinner"]
    scene.move((1, :breakfast), (3, :breakfast))
    expect scene.due_entries() == ["1 dinner"]
  })
}

test "a card keeps its attempts, its backup and its holder when its entry is moved" {
  play(() => {
    scene = Scene(Conditions { sick_meals: 1 })
    set_backup(scene.ann, scene.biscuit.pet_id, jo)
    scene.feed(4, [:threw_up])
    for _ in 0..2 {
      scene.call(:no_answer)
      wait(30m)
    }

    scene.kim.send(Server.phone_calls.take_card(scene.biscuit.stay_id))
    scene.move((4, :breakfast), (3, :dinner))
    [card] = scene.sam.send(Server.phone_calls.due()) else never
    expect card.attempts.size == 2 and card.backup == jo and card.holder?.name == "kim"
    expect scene.due_entries() == ["3 dinner"]
  })
}

test "a call's form doesn't log an entry's old place, and offers its new one" with test_tabs {
  play(() => {
    scene = Scene(Conditions { sick_meals: 1 })
    scene.feed(4, [:threw_up])
    tab = scene.open_call()
    scene.move((4, :breakfast), (3, :dinner))
    tab.click("Save call")
    expect scene.due_entries() == ["3 dinner"]
    tab.click("Throwing up, from Mar 3 · Dinner")
    tab.click("Throwing up, from Mar 4 · Breakfast (no longer due)")
    tab.click("Save call")
    expect scene.due_entries().is_empty()
  })
}

// ## A move doesn't take away a call that nobody made

// The move is refused, and is made once the due call has been logged.
fn Scene.expect_call_first(self, from: (Int, Slot), to: (Int, Slot)) {
  (cards, before) = (@sam.send(Server.phone_calls.due()), @written())
  expect @move(from, to) fails e and e.message.contains("Log the due call first")
  expect @sam.send(Server.phone_calls.due()) == cards and @written() == before
  @call()
  @move(from, to)
  expect @written() != before and @due_entries().is_empty()
}

test "one of two told refusals isn't moved into a run that's due, until that call is logged" {
  play(() => {
    scene = Scene(Conditions { refused_meals: 2 })
    scene.feed(1, [:refused, :refused])
    scene.call()
    scene.feed(2, [:ate_all, :ate_all, none, none, :refused, :refused])
    scene.expect_call_first((1, :dinner), (3, :dinner))
  })
}

test "nor is one of a told day's two playtimes" {
  play(() => {
    scene = Scene(Conditions { days_without_play: 1 })
    for slot in [Slot.morning_play, Slot.afternoon_play] {
      tick_off(scene.sam, scene.biscuit, 2, slot, :no_play)
    }

    scene.call()
    tick_off(scene.sam, scene.biscuit, 3, :morning_play, :played)
    tick_off(scene.sam, scene.biscuit, 4, :morning_play, :no_play)
    scene.expect_call_first((2, :afternoon_play), (4, :afternoon_play))
  })
}

test "an entry that was only tried about is moved into a due run, and brings its attempt" {
  play(() => {
    scene = Scene(watchful)
    scene.feed(1, [:refused, :refused])
    scene.call(:no_answer)
    scene.feed(2, [:ate_all, :ate_all, none, none, :refused, :refused])
    expect scene.due_entries().size == 2
    scene.move((1, :dinner), (3, :dinner))
    expect scene.due_entries() == ["3 dinner, 4 breakfast, 4 dinner"]
    expect scene.sam.send(Server.phone_calls.due())[0].attempts.size == 1
  })
}

test "the only entry of a logged reason can be moved out of its run and back" {
  play(() => {
    scene = Scene(Conditions { sick_meals: 1 })
    scene.feed(3, [none, :ate_all, :threw_up])
    scene.call()
    scene.feed(4, [none, :threw_up])
    expect scene.due_entries().is_empty()
    scene.move((4, :breakfast), (3, :breakfast))
    expect scene.due_entries() == ["4 dinner"]
    scene.move((3, :breakfast), (4, :breakfast))
    expect scene.due_entries().is_empty()
  })
}

test "a told entry is moved into a due run if the rest of its reason has been taken back" {
  play(() => {
    scene = Scene(Conditions { refused_meals: 2 })
    scene.feed(1, [:refused, :refused])
    scene.call()
    scene.feed(2, [:ate_all, :ate_all, none, none, :refused, :refused])
    correct(scene.sam, scene.biscuit, 1, :breakfast, each(none, some(care.Outcome.threw_up)))
    scene.move((1, :dinner), (3, :dinner))
    expect scene.due_entries().is_empty()
  })
}

test "taking away the good entry between a told run and a due one still joins them" {
  play(() => {
    scene = Scene(Conditions { refused_meals: 2 })
    scene.feed(1, [:refused, :refused])
    scene.call()
    scene.feed(2, [:ate_all, :refused, :refused])
    expect scene.due_entries() == ["2 dinner, 3 breakfast"]
    scene.move((2, :breakfast), (5, :breakfast))
    expect scene.due_entries().is_empty()
  })
}

// README.md gives this limit.
test "a told entry that has been moved settles a run that grows around it later" {
  play(() => {
    scene = Scene(Conditions { refused_meals: 2 })
    scene.feed(1, [:refused, :refused, :ate_all])
    scene.call()
    scene.move((1, :dinner), (3, :dinner))
    scene.feed(4, [:refused, :refused])
    expect scene.due_entries().is_empty()
  })
}

// ## What's offered, and what's refused

fn fed_on_march_4() -> Scene {
  scene = Scene(Conditions {})
  scene.feed(4, [:refused, :ate_all])
  scene
}

const march_4: List<Text> = ["4 breakfast: refused by sam.", "4 dinner: ate_all by sam."]

test "only the stay's empty meals or playtimes are offered, up to today" {
  play(() => {
    scene = fed_on_march_4()
    scene.feed(1, [none, :ate_all, :ate_all, :ate_all])
    for day in 1..=4 {
      tick_off(scene.sam, scene.biscuit, day, :morning_play, :played)
    }

    for day in 2..=5 {
      tick_off(scene.sam, scene.biscuit, day, :afternoon_play, :played)
    }

    expect scene.offered_places(:meal)
      == ["1 breakfast", "3 breakfast", "3 dinner", "5 breakfast", "5 dinner"]
    expect scene.offered_places(:playtime) == ["1 afternoon_play", "5 morning_play"]
  })
}

test "a move to anywhere else is refused with the reason, and changes nothing" {
  play(() => {
    scene = fed_on_march_4()
    seen = Seen.of(on_round(scene.sam, scene.biscuit, 4, :breakfast))
    refusals: [(Date, Slot, Str)] = [
      (march(4), :dinner, "That meal already has an entry. Choose another."),
      (march(4), :breakfast, "That's where it is already."),
      (march(4), :lunch, "Biscuit isn't booked for that meal."),
      (march(4), :morning_play, "A meal can only be moved to another meal."),
      (Date.parse("2027-02-28") else never, :dinner, "Biscuit wasn't here that day."),
      (march(6), :breakfast, "That day hasn't come yet."),
    ]

    for (date, slot, reason) in refusals {
      call = Server.moves.move(scene.biscuit.stay_id, seen, Place { date, slot }, Edit.of("", "?"))
      expect scene.sam.send(call) fails e and e.message == reason
      expect scene.written() == march_4
    }
  })
}

test "only staff move an entry, and only while the pet is staying" {
  play(() => {
    scene = fed_on_march_4()
    call = moving(scene.sam, scene.biscuit, (4, :breakfast), (3, :dinner))
    expect scene.ann.send(call) fails e and e.kind is :forbidden
    send_home(scene.sam, scene.biscuit)
    expect scene.sam.send(call) fails e and e.message == "Biscuit has already gone home."
    expect scene.written() == march_4
  })
}

test "in a continued stay each day offers its own meals, and a new stay offers none of the last's" {
  play(() => {
    var scene = Scene(Conditions {})
    scene.feed(1, List.filled(7, some(care.Outcome.ate_all)))
    send_home(scene.sam, scene.biscuit)
    scene.biscuit = checked_in_again(scene.sam, scene.biscuit, :three)
    expect scene.offered_places(:meal) == ["4 dinner", "5 breakfast", "5 lunch", "5 dinner"]
    scene.move((1, :dinner), (5, :lunch))
    expect scene.move((5, :lunch), (4, :lunch)) fails e and e.message.contains("isn't booked")

    send_home(scene.sam, scene.biscuit)
    wait(24h)
    scene.biscuit = checked_in_again(scene.sam, scene.biscuit)
    scene.feed(6, [:ate_all])
    expect scene.offered_places(:meal) == ["6 dinner"]
    expect scene.move((6, :breakfast), (5, :dinner)) fails e and e.message.contains("wasn't here")
  })
}

test "if a time zone turns the date back, nothing is moved to or from the later day" {
  play(() => {
    var scene = Scene(Conditions {})
    scene.feed(4, [:ate_all, none, :refused])
    from_later = moving(scene.sam, scene.biscuit, (5, :breakfast), (4, :dinner))
    send_home(scene.sam, scene.biscuit)
    set_zone(signed_in("admin"), "Pacific/Honolulu")
    scene.biscuit = checked_in_again(scene.sam, scene.biscuit)
    expect scene.offered_places(:meal).last() == "4 dinner"
    expect scene.sam.send(from_later) fails e and e.message.contains("until its day has come")
    expect scene.move((4, :breakfast), (5, :dinner)) fails e and e.message.contains("hasn't come")
  })
}

// ## Two people at once

type Meddling = correct | note | fill | clear

// Kim changes March 4's breakfast, or fills March 3's dinner. This returns the diary after that.
fn Scene.meddle(self, how: Meddling) -> List<Text> {
  match how {
    :correct => correct(@kim, @biscuit, 4, :breakfast, :ate_some)
    :note => {
      seen = on_round(@kim, @biscuit, 4, :breakfast)
      _ = @kim.send(Server.entries.set_note(@biscuit.stay_id, seen, Edit.of("", "Limping.")))
    }
    :fill => tick_off(@kim, @biscuit, 3, :dinner, :ate_some)
    :clear => correct(@kim, @biscuit, 4, :breakfast, none)
  }

  @written()
}

table refusal_after(how: Meddling) -> Str {
  :correct or :note => "That entry has changed since you opened it."
  :fill             => "That meal already has an entry."
  :clear            => "There's no entry here now."
}

test "a move is refused if the entry has changed or the place is filled, and that change stands" {
  play(() => {
    (scene, how) = (fed_on_march_4(), each(Meddling.all))
    call = moving(scene.sam, scene.biscuit, (4, :breakfast), (3, :dinner))
    kims = scene.meddle(how)
    expect scene.sam.send(call) fails e and e.message.starts_with(refusal_after(how))
    expect scene.written() == kims and kims != march_4
  })
}

test "of two people who move one entry at once, one does" {
  play(() => {
    scene = fed_on_march_4()
    staff = [copy scene.sam, copy scene.kim]
    moves = [2, 3].map(day => moving(scene.sam, scene.biscuit, (4, :breakfast), (day, :dinner)))
    simulate(only: [], () => {
      replies = tasks.map_index(2, i => staff[i].post_call(moves[i]))
      winner = replies.find_where(reply => reply.status() == 200) else never
      expect replies[1 - winner].contains("There's no entry here now.")
      moved = if winner == 0 { "2 dinner: refused by sam." } else { "3 dinner: refused by kim." }
      expect scene.written() == [moved, march_4[1]]
    })
  })
}

test "of two moves and a tick that are for one place at once, one is made" {
  play(() => {
    scene = fed_on_march_4()
    staff = [copy scene.sam, copy scene.kim, invited("tia", :staff).0]
    moves = [Slot.breakfast, Slot.dinner].map(
      slot => moving(scene.sam, scene.biscuit, (4, slot), (3, :dinner))
    )
    blank = Seen.of(on_round(scene.sam, scene.biscuit, 3, :dinner).tick)
    ticking = Server.entries.record(scene.biscuit.stay_id, blank, :ate_some)
    simulate(only: [], () => {
      replies = tasks.map_index(3, i => {
        if i < 2 { staff[i].post_call(moves[i]) } else { staff[i].post_call(ticking) }
      })

      expect replies.count(reply => reply.status() == 200) == 1
      expect scene.written() == match replies.find_where(reply => reply.status() == 200) {
        some(0) => ["3 dinner: refused by sam.", march_4[1]]
        some(1) => ["3 dinner: ate_all by kim.", march_4[0]]
        else => ["3 dinner: ate_some by tia.", march_4[0], march_4[1]]
      }
    })
  })
}

test "an entry is moved whole and once, even if the server crashes or its disk fails" {
  set_time_limit(2m)
  play(() => {
    scene = fed_on_march_4()
    call = moving(scene.sam, scene.biscuit, (4, :breakfast), (3, :dinner))
    same_press = scene.sam.with_header("idempotency-key", "first-try")
    _ = simulate(() => same_press.post_call(call))
    _ = same_press.send(call)
    expect scene.written() == ["3 dinner: refused by sam.", march_4[1]]
  })
}

// ## Through the page

test "staff move an entry from its note, and the round and the diary follow" with test_tabs {
  play(() => {
    scene = Scene(Conditions {})
    tick_off(scene.sam, scene.biscuit, 5, :dinner, :ate_some, note: "Left the carrots.")
    diary = scene.ann.open_tab("/stays/{scene.biscuit.stay_id}", browser: "phone")
    tab = scene.kim.open_tab("/round")
    tab.click("Note for Biscuit")
    tab.click("Move this entry")
    expect tab.is_visible("Move “Ate some” from Mar 5 · Dinner, with this note.")
    tab.type("Day", "Friday, March 5, 2027")
    tab.click(css("dialog label", text: "Breakfast"))
    tab.click("Move")
    expect tab.is_visible("Moved to Mar 5 · Breakfast.") and tab.count(css("dialog[open]")) == 0
    expect tab.texts(css(".progress")) == ["1/1", "0/1", "0/1", "0/1"]
    tab.click(css("[role=tab]:nth-child(1)"))
    expect tab.texts(css("[aria-pressed=true]")) == ["Ate some"]
    for screen in [tab, diary] {
      expect becomes_true(15s, () => screen.is_visible("Last saved by kim"))
      expect screen.is_visible("“Left the carrots.”")
    }
  })
}

test "the form offers only days and meals with room, and asks afresh for another day"
    with test_tabs {
  play(() => {
    scene = fed_on_march_4()
    scene.feed(1, [:ate_all, :ate_all, :ate_all])
    before = scene.written()
    tab = scene.open_note(day: 4)
    choose_march_3_dinner(tab)
    expect tab.texts(css("option")) == [
      "Choose a day",
      "Friday, March 5, 2027",
      "Wednesday, March 3, 2027",
      "Tuesday, March 2, 2027",
    ]

    expect tab.texts(css("fieldset label")) == ["Breakfast", "Dinner"]
    tab.type("Day", "Tuesday, March 2, 2027")
    expect tab.texts(css("fieldset label")) == ["Dinner"]
    tab.click("Move")
    expect scene.written() == before and tab.count(css(".field-error")) == 1
  })
}

test "the form says if there's nowhere to move it, and the note can still be saved" with test_tabs {
  play(() => {
    scene = Scene(Conditions {})
    scene.feed(1, List.filled(10, some(care.Outcome.ate_all)))
    tab = scene.open_note(day: 4)
    tab.type("Note for the diary", "Drank water.")
    tab.click("Move this entry")
    expect tab.is_disabled("Move")
      and tab.is_visible(
        "There's nowhere to move it. Every meal of Biscuit's stay so far has an entry."
      )

    if each(true, false) { tab.click("Don't move it") } else { tab.press("escape") }
    expect tab.is_focused("Note for the diary")
    tab.click("Save")
    expect scene.written().has("4 breakfast: ate_all by sam. Drank water.")
  })
}

test "a note that's being typed goes with the move, even if the reply is lost" with test_tabs {
  play(() => {
    scene = fed_on_march_4()
    tab = scene.open_note(day: 4)
    tab.type("Note for the diary", "Drank water.")
    choose_march_3_dinner(tab)
    tab.set_network(each(:ok, :lost_reply(1), :late_reply(5s)))
    tab.click("Move")
    wait(45s)
    expect scene.written() == ["3 dinner: refused by sam. Drank water.", march_4[1]]
    expect tab.count(css("dialog[open]")) == 0 and not tab.has_text(css("body"), "Drank water.")
  })
}

test "the page refuses a move after someone else's change, and keeps what was typed"
    with test_tabs {
  set_time_limit(3m)
  play(() => {
    (scene, how, is_typing) = (fed_on_march_4(), each(Meddling.all), each(false, true))
    tab = scene.open_note(day: 4)
    if is_typing { tab.type("Note for the diary", "Drank water.") }
    has_chosen = how is :fill or each(true, false)
    if has_chosen { choose_march_3_dinner(tab) }
    kims = scene.meddle(how)

    // The page may or may not have heard of it.
    wait(each(0s, 15s))
    if not has_chosen { choose_march_3_dinner(tab) }
    tab.click("Move")
    expect scene.written() == kims
    expect tab.has_text(css("dialog[open]"), refusal_after(how))
      or (how != :fill and tab.has_text(css("dialog[open]"), "has changed since you opened it"))
    expect not is_typing or tab.value("Note for the diary") == "Drank water."
  })
}

test "a move that's refused can be made once they've had a look, or chosen another place"
    with test_tabs {
  play(() => {
    (scene, how) = (fed_on_march_4(), each(Meddling.correct, Meddling.fill))
    tab = scene.open_note(day: 4)
    tab.type("Note for the diary", "Drank water.")
    choose_march_3_dinner(tab)
    _ = scene.meddle(how)
    wait(each(0s, 15s))
    tab.click("Move")
    if how is :fill {
      expect tab.texts(css("fieldset label")) == ["Breakfast", "Dinner (no longer empty)"]
      tab.click(css("dialog label", text: "Breakfast"))
      tab.click("Move")
      expect scene.written()[0] == "3 breakfast: refused by sam. Drank water."
    } else {
      expect tab.is_visible("Move “Ate some” from Mar 4 · Breakfast, with this note.")
      tab.click("Move")
      expect scene.written()[0] == "3 dinner: ate_some by sam. Drank water."
    }
  })
}

test "a note that's being typed stays if someone else moves its entry" with test_tabs {
  play(() => {
    scene = fed_on_march_4()
    tab = scene.open_note(day: 4)
    tab.type("Note for the diary", "Drank water.")
    scene.kim_moves((4, :breakfast), (2, :dinner))
    wait(15s)
    tab.click("Move this entry")
    expect tab.is_visible("Someone has moved or cleared this entry.")
    expect tab.value("Note for the diary") == "Drank water."
  })
}

test "if the pet goes home during a move, the note is quoted" with test_tabs {
  play(() => {
    scene = fed_on_march_4()
    tab = scene.open_note(day: 4)
    tab.type("Note for the diary", "Drank water.")
    choose_march_3_dinner(tab)
    send_home(scene.sam, scene.biscuit)
    if each(true, false) { tab.click("Move") }
    expect becomes_true(15s, () => tab.is_visible("Nobody to look after"))
    expect tab.has_text(css("#notices"), "Drank water.") and scene.written() == march_4
  })
}
