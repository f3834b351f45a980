import calls { Edit, ExportCall }
import random
import test_tabs { css }
import server/scenarios { becomes_true, wait }
import ../share/call_outcome { CallOutcome }
import ../share/conditions { Condition, Conditions, Sign }
import ./desk { send_home }
import ./diary
import ./entries { correct }
import ./kennel { march }
import ./main { play }
import ./pets { choose, jo, lee, set_backup }
import ./phone_calls
import ./scene { Scene }
import ./state { Cell, Entry, SavedReason }

with scenarios

test "the two attempts are at least 30 minutes apart, in whichever order the clock put them" {
  condition = Condition { sign: :refused_meals, length: 1 }
  entry = Entry { outcome: :refused, note: "", staff_id: "sam" }
  evidence: List<Cell> = [Cell { date: march(1), slot: :dinner, entry }]
  alert = Alert { condition, evidence, length: 1, gaps: 0, passed_over: 0, has_ended: false }
  gap = each(0s, 30m - 1ms, 30m, -30m, 999h)
  made = [0s, gap].map(offset => Call {
    reasons: [SavedReason { condition, evidence }],
    outcome: :no_answer,
    note: "",
    staff_id: "sam",
    at: march(1).start_of_day() + offset,
  })

  expect was_tried_twice(alert, made) == (gap >= 30m or gap == -30m)
}

// Biscuit has refused two meals, and Jo is the backup.
fn refusing() -> Scene {
  scene = Scene(Conditions { refused_meals: 2, upset_playtimes: 1 })
  set_backup(scene.ann, scene.biscuit.pet_id, jo)
  scene.feed(1, [:refused, :refused])
  scene
}

// And Ann has missed two calls about that.
fn out_of_reach() -> Scene {
  scene = refusing()
  scene.miss(:refused_meals)
  wait(30m)
  scene.miss(:refused_meals)
  scene
}

fn Scene.miss(self, sign: Sign) { @sam.send(@call_about([sign], :no_answer)) }

fn Scene.offered_backup(self) -> Backup? { @sam.send(Server.phone_calls.due())[0].backup }

fn Scene.ringing(self, backup: Backup, outcome: CallOutcome = :spoke) -> ExportCall<()> {
  @call_about(Sign.all, outcome, callee: :backup(backup))
}

fn Scene.backups_rung(self) -> List<Backup> {
  @ann.send(Server.diary.of_stay(@biscuit.stay_id)).calls.filter_map(call => call.details.backup)
}

test "a backup is offered after 30 minutes of no answer, and only speaking to them settles" {
  play(() => {
    scene = refusing()
    scene.miss(:refused_meals)
    wait(29m)
    scene.miss(:refused_meals)
    wait(1m)
    expect scene.offered_backup() is none
    expect scene.sam.send(scene.ringing(jo)) fails e and e.message.contains("Try the owner twice")

    scene.miss(:refused_meals)
    expect scene.offered_backup() == jo
    expect scene.sam.send(scene.ringing(jo, :in_person)) fails e
      and e.message == "Only the owner can be told in person."
    scene.sam.send(scene.ringing(jo, each(:left_message, :no_answer)))
    expect scene.due_reasons().map(due => due.attempts.size) == [4]
    scene.sam.send(scene.ringing(jo))
    scene.feed(2, [:refused])
    expect scene.due_signs().is_empty()

    set_backup(scene.ann, scene.biscuit.pet_id, lee)
    expect scene.backups_rung() == [jo, jo]
    scene.feed(2, [none, :ate_all, :refused, :refused])
    expect scene.due_signs() == [:refused_meals] and scene.offered_backup() is none
  })
}

test "both attempts are about one reason, and the call may then be about any" {
  play(() => {
    scene = refusing()
    scene.add_distress()
    scene.miss(:refused_meals)
    wait(40m)
    scene.miss(:upset_playtimes)
    expect scene.offered_backup() is none and scene.sam.send(scene.ringing(jo)) fails _
    wait(5m)
    scene.miss(:refused_meals)
    expect scene.offered_backup() == jo

    ticked: List<Sign> = each([:refused_meals, :upset_playtimes], [:upset_playtimes])
    scene.sam.send(scene.call_about(ticked, callee: :backup(jo)))
    expect scene.due_signs() == if ticked.size == 2 { [] } else { [Sign.refused_meals] }
  })
}

test "the offer ends with the reason that the owner was tried about" {
  play(() => {
    scene = out_of_reach()
    scene.add_distress()
    if each(true, false) {
      scene.sam.send(scene.call_about([:refused_meals], callee: :backup(jo)))
    } else {
      correct(scene.sam, scene.biscuit, 1, :dinner, :ate_all)
    }

    expect scene.offered_backup() is none
    expect scene.sam.send(scene.ringing(jo)) fails e and e.message.contains("Try the owner twice")
  })
}

test "an attempt at the backup doesn't count as one at the owner" {
  play(() => {
    scene = out_of_reach()
    scene.add_distress()
    scene.sam.send(scene.ringing(jo, :no_answer))
    scene.sam.send(scene.call_about([:refused_meals]))
    wait(30m)
    scene.miss(:upset_playtimes)
    expect scene.offered_backup() is none
  })
}

test "attempts still count when the owner has a new number" {
  play(() => {
    scene = out_of_reach()
    was = scene.ann.send(Server.pets.one(scene.biscuit.pet_id)).profile
    moved = Edit.of(was, Profile { ..was, phone: "555 010 0777" })
    _ = scene.ann.send(Server.pets.set_profile(scene.biscuit.pet_id, moved))
    scene.sam.send(scene.ringing(jo))
  })
}

test "a call to a backup that has changed isn't saved, but one to the owner is" {
  play(() => {
    scene = out_of_reach()
    renumbered = Backup { ..jo, phone: lee.phone }
    set_backup(scene.ann, scene.biscuit.pet_id, each(none, some(lee), some(renumbered)))
    expect scene.sam.send(scene.ringing(jo)) fails e and e.message.contains("backup has changed")
    expect scene.sam.send(scene.call_about(Sign.all, callee: :backup(none))) fails _
    scene.call()
    expect scene.backups_rung().is_empty()
  })
}

test "nobody rings the backup while someone else has the card" {
  play(() => {
    scene = out_of_reach()
    scene.kim.send(Server.phone_calls.take_card(scene.biscuit.stay_id))
    expect scene.sam.send(scene.ringing(jo)) fails e and e.message.starts_with("kim has this card")
  })
}

// ## Through the page

test "the card offers the backup, and each call to them shows who was rung" with test_tabs {
  play(() => {
    scene = out_of_reach()
    tab = scene.sam.open_tab("/calls")
    expect tab.is_visible("Backup: Jo")
      and tab.attribute("555 010 0111", "href") == "tel:5550100111"
    tab.click("Log the call about Biscuit")
    tab.click("Left a message")
    tab.click("Save call")
    expect scene.due_reasons()[0].attempts.size == 2 and tab.count(css(".field-error")) == 1

    tab.click("The backup, Jo")
    expect not tab.is_visible("Told them in person")
    tab.click("Save call")
    expect tab.texts(css(".attempt"))[2]
      .starts_with("sam left a message with the backup, Jo, on 555 010 0111 (")

    tab.click("Log the call about Biscuit")
    tab.click("The backup, Jo")
    tab.click("Spoke to the backup")
    tab.click("Save call")
    expect tab.is_visible("Nobody needs a call")

    set_backup(scene.ann, scene.biscuit.pet_id, lee)
    tab.reload()
    diary = scene.ann.open_tab("/stays/{scene.biscuit.stay_id}", browser: "phone")
    expect diary.texts(css(".stats dd"))[2] == "1"
    for screen in [tab, diary] {
      expect screen.texts(css(".logged-call .badge"))
        == ["Spoke to the backup", "Left a message", "No answer", "No answer"]
      expect screen.texts(css(".logged-call .badge.success")) == ["Spoke to the backup"]
      expect screen.texts(css(".rung")) == List.filled(2, "To the backup, Jo, on 555 010 0111")
    }
  })
}

test "until the backup is offered, the form doesn't ask who was rung" with test_tabs {
  play(() => {
    tab = refusing().sam.open_tab("/calls")
    tab.click("Log the call about Biscuit")
    expect not tab.is_visible("Backup: Jo") and not tab.is_visible("Who was rung?")
  })
}

test "if the backup changes while the form is open, it asks again who was rung" with test_tabs {
  play(() => {
    scene = out_of_reach()
    tab = scene.open_call(backup: jo, note: "Try warm chicken.")
    next = each(some(lee), none)
    set_backup(scene.ann, scene.biscuit.pet_id, next)
    wait(each(0s, 15s))
    tab.click("Save call")
    expect tab.has_text(css("form"), "backup has changed")
    tab.click("Save call")
    expect scene.due_reasons()[0].attempts.size == 2

    tab.click(if next is none { "The owner" } else { "The backup, Lee" })
    tab.click("Save call")
    expect tab.is_visible("Nobody needs a call") and tab.is_visible("Try warm chicken.")
    expect scene.backups_rung().first() == next
  })
}

test "if the offer ends while the form is open, the call isn't saved as the owner's"
    with test_tabs {
  play(() => {
    scene = out_of_reach()
    scene.add_distress()
    tab = scene.open_call(backup: jo, note: "Try warm chicken.")
    tab.click("Refused meals, from Mar 1 · Breakfast")
    correct(scene.sam, scene.biscuit, 1, :dinner, :ate_all)
    expect becomes_true(15s, () => tab.is_visible("The backup (no longer offered)"))
    tab.click("Save call")
    expect tab.has_text(css("form"), "Try the owner twice")
      and scene.due_signs() == [:upset_playtimes]
  })
}

// ## When the offer ends while staff are on the phone

// Ann is out of reach, and today's breakfast has been thrown up as well.
fn out_of_reach_and_sick() -> Scene {
  scene = out_of_reach()
  choose(scene.ann, scene.biscuit.pet_id, Conditions { refused_meals: 2, sick_meals: 1 })
  scene.feed(5, [:threw_up])
  scene
}

const to_the_owner = "This call is to the owner, ann."

test "once a card has shown the backup, its form asks who was rung until the page is reloaded"
    with test_tabs {
  play(() => {
    (scene, is_removed) = (out_of_reach_and_sick(), each(true, false))
    tab = scene.sam.open_tab("/calls")
    expect tab.is_visible("Backup: Jo")
    if is_removed {
      tab.click("Log the call about Biscuit")
      set_backup(scene.ann, scene.biscuit.pet_id, none)
    } else {
      correct(scene.kim, scene.biscuit, 1, :dinner, :ate_some)
    }

    wait(20s)
    if not is_removed { tab.click("Log the call about Biscuit") }
    tab.click("Left a message")
    tab.click("Save call")
    expect scene.sam.send(Server.phone_calls.recent()).size == 2
    expect tab.is_visible("Who was rung?") and not tab.is_visible(to_the_owner)

    tab.click("The backup (no longer offered)")
    tab.click("Save call")
    expect tab.has_text(
      css("form"),
      if is_removed { "backup has changed" } else { "Try the owner" },
    )
    expect scene.sam.send(Server.phone_calls.recent()).size == 2
    expect send_home(scene.sam, scene.biscuit) fails e and e.message.contains("is still due")

    tab.reload()
    tab.click("Log the call about Biscuit")
    expect tab.is_visible(to_the_owner) and not tab.is_visible("Who was rung?")
  })
}

// Whoever has seen the backup's number may have rung it, so the page can't assume that they didn't.
test "however an offer comes and goes, no message is the owner's unless the form said so" (
  seed: u64,
) with test_tabs {
  set_time_limit(5m)
  play(() => {
    var rng = random.new(seed)
    (scene, backups) = (out_of_reach_and_sick(), [some(jo), some(lee), none])
    set_backup(scene.ann, scene.biscuit.pet_id, backups[rng.below(3)])
    tab = scene.sam.open_tab("/calls")
    var has_seen_backup = tab.count(css(".backup")) > 0
    for _ in 0..8 {
      is_open = tab.is_visible("Save call")
      match rng.below(7) {
        0 | 1 => set_backup(scene.ann, scene.biscuit.pet_id, backups[rng.below(3)])
        2 => correct(scene.sam, scene.biscuit, 1, :dinner, :ate_some)
        3 => correct(scene.sam, scene.biscuit, 1, :dinner, :refused)
        4 | 5 => tab.click(if is_open { "Cancel" } else { "Log the call about Biscuit" })
        else => {
          tab.reload()
          has_seen_backup = false
        }
      }

      wait(5s)
      if tab.count(css(".backup")) > 0 { has_seen_backup = true }
      if tab.is_visible("Save call") {
        expect tab.is_visible("Who was rung?") == has_seen_backup
        expect tab.is_visible(to_the_owner) != has_seen_backup
      }
    }

    if tab.is_visible("Save call") { tab.click("Cancel") }
    tab.click("Log the call about Biscuit")
    tab.click("Left a message")
    tab.click("Save call")
    expect scene.due_signs().is_empty() != has_seen_backup
  })
}
