import calls { ExportCall }
import random
import tasks
import test_tabs { css }
import server/scenarios { TestClient, becomes_true, kill, start, wait }
import ../share/care { Outcome, Slot }
import ../share/conditions { Conditions }
import ../share/plan { Meals }
import ./account { signed_in }
import ./desk { checked_in, checked_in_again, send_home }
import ./diary
import ./entries { correct, tick_off }
import ./kennel { march }
import ./main { play }
import ./pets { choose, jo, set_backup }
import ./scene { Scene, watchful }
import ./wall_chart { Chart, ChartCall, Event, ChartPlace }

with scenarios

// A call about just the first reason on the list.
pub fn first_call(
  staff: TestClient,
  outcome: CallOutcome = :spoke,
  note: Str = "",
) -> ExportCall<()> {
  card = copy staff.send(Server.phone_calls.due())[0]
  Server.phone_calls.log(card.guest.stay.id, [card.reasons[0].reason], outcome, note)
}

test "a run calls for one call, even after a restart, and the next run for another" {
  play(() => {
    scene = Scene(Conditions { refused_meals: 2 })
    scene.feed(1, [:refused, none])
    expect scene.due_runs().is_empty()
    scene.feed(2, [:refused])
    expect scene.due_runs() == [2]
    scene.call()

    kill()
    start([])
    scene.feed(3, [:refused, :refused, :refused])
    expect scene.due_runs().is_empty()
    scene.feed(4, [none, :ate_some, :refused, :refused])
    expect scene.due_runs() == [2]
  })
}

test "with one meal a day, a run goes from dinner to dinner with nothing missing" {
  play(() => {
    scene = Scene(Conditions { refused_meals: 3 }, meals: :one)
    scene.feed(1, [none, :refused, none, :refused])
    expect scene.due_runs().is_empty()
    scene.feed(3, [none, :refused])
    expect scene.due_entries() == ["1 dinner, 2 dinner, 3 dinner"]
    expect scene.due_reasons()[0].gaps == 0
    scene.call()
    scene.feed(4, [none, :refused])
    expect scene.due_runs().is_empty()
  })
}

test "with three meals a day, lunch extends a run, ends it or is missing from it" {
  play(() => {
    scene = Scene(Conditions { refused_meals: 2 }, meals: :three)
    scene.feed(1, [:refused, :refused])
    expect scene.due_entries() == ["1 breakfast, 1 dinner"]
    expect scene.due_reasons()[0].gaps == 1
    correct(scene.sam, scene.biscuit, 1, :lunch, :ate_all)
    expect scene.due_runs().is_empty()
    correct(scene.sam, scene.biscuit, 1, :lunch, :refused)
    expect scene.due_entries() == ["1 breakfast, 1 lunch, 1 dinner"]
    scene.call()
    scene.feed(2, [:refused, :refused])
    expect scene.due_runs().is_empty()
  })
}

test "each condition has a call of its own for the same entries" {
  play(() => {
    scene = Scene(Conditions { refused_meals: 2, poor_meals: 3 })
    scene.feed(1, [:refused, :refused, :ate_some])
    expect scene.due_runs() == [2, 3]
    scene.call()
    expect scene.due_runs() == [3]
  })
}

test "logging the later of two runs leaves the earlier one due" {
  play(() => {
    scene = Scene(Conditions { refused_meals: 1 })
    scene.feed(1, [:refused, :ate_all, :refused, :refused])
    scene.call(:no_answer)
    due = scene.due_reasons()
    expect due.map(call => (call.length, Int(call.attempts.size))) == [(2, 0), (1, 1)]

    later = copy due[0].reason
    scene.sam.send(Server.phone_calls.log(scene.biscuit.stay_id, [later], :spoke, ""))
    expect scene.due_runs() == [1]
  })
}

test "a changed condition applies at once, but brings no second call for a run" {
  play(() => {
    scene = Scene(Conditions {})
    scene.feed(1, [:refused, :refused])
    choose(scene.ann, scene.biscuit.pet_id, Conditions { refused_meals: 2 })
    scene.call()
    choose(scene.ann, scene.biscuit.pet_id, Conditions {})
    choose(scene.ann, scene.biscuit.pet_id, Conditions { refused_meals: 1 })
    scene.feed(2, [:refused])
    expect scene.due_runs().is_empty()
  })
}

test "late entries and corrections split and join runs" {
  play(() => {
    scene = Scene(Conditions { refused_meals: 2 })
    scene.feed(2, [:refused, :refused])
    scene.call()
    scene.feed(1, [:refused, :refused, none, none, none, :refused, :refused])
    correct(scene.sam, scene.biscuit, 2, :breakfast, none)
    expect scene.due_runs().is_empty()

    scene.feed(3, [:ate_all])
    expect scene.due_runs() == [2]
    correct(scene.sam, scene.biscuit, 3, :breakfast, :refused)
    expect scene.due_runs().is_empty()
  })
}

test "a call about an entry that was a mistake doesn't cover a real run" {
  play(() => {
    scene = Scene(Conditions { sick_meals: 1 })
    scene.feed(1, [:threw_up])
    scene.call()
    correct(scene.sam, scene.biscuit, 1, :breakfast, none)
    scene.feed(2, [:threw_up])
    expect scene.due_runs() == [1]
  })
}

test "a call about a mistaken entry doesn't cover real trouble at that same meal" {
  play(() => {
    scene = Scene(Conditions { sick_meals: 1 })
    scene.feed(3, [:threw_up])
    scene.call()
    correct(scene.sam, scene.biscuit, 3, :breakfast, each(none, some(Outcome.ate_all)))
    wait(10m)
    correct(scene.sam, scene.biscuit, 3, :breakfast, :threw_up)
    scene.feed(3, [none, :threw_up, :threw_up, :threw_up])
    expect scene.due_runs() == [4]
    expect scene.due_reasons()[0].attempts.is_empty()
    scene.call()
    expect scene.due_runs().is_empty()
  })
}

test "a call can't be logged from a screen that's behind" {
  play(() => {
    scene = Scene(Conditions { refused_meals: 2 })
    scene.feed(1, [:refused, :refused])
    stale = first_call(scene.sam)
    scene.feed(2, [:refused])
    expect scene.sam.send(stale) fails e and e.message.contains("has just changed")
    correct(scene.sam, scene.biscuit, 1, :dinner, :ate_all)
    expect scene.sam.send(stale) fails e and e.message.contains("no longer due")
  })
}

test "a pet goes home only once its owner has been told, and its next stay starts afresh" {
  play(() => {
    scene = Scene(Conditions { refused_meals: 2 })
    Scene { ann, sam, biscuit, .. } = scene
    scene.feed(3, [:refused, :refused, :ate_all, :refused])
    expect ann.send(first_call(sam)) fails e and e.kind is :forbidden
    scene.call(:no_answer)
    expect send_home(sam, biscuit) fails e and e.message.contains("is still due")
    scene.call(:in_person)
    send_home(sam, biscuit)

    wait(24h)
    tick_off(sam, checked_in_again(sam, biscuit), 6, :breakfast, :refused)
    expect scene.due_runs().is_empty()
  })
}

test "a quiet morning brings no call if the pet goes home that day" {
  play(() => {
    scene = Scene(watchful)
    tick_off(scene.sam, scene.biscuit, 5, :morning_play, :no_play)
    expect scene.due_signs().is_empty()
    send_home(scene.sam, scene.biscuit)
    wait(24h)
    expect scene.due_signs().is_empty()
    expect scene.ann.send(Server.diary.of_stay(scene.biscuit.stay_id)).due.is_empty()
  })
}

test "of three people who log the same call at once, one does" {
  play(() => {
    scene = Scene(Conditions { refused_meals: 1 })
    scene.feed(1, [:refused])
    staff = [copy scene.sam, copy scene.kim, signed_in("admin")]
    logging = first_call(scene.sam)
    simulate(only: [], () => {
      replies = tasks.map_index(staff.size, i => staff[i].post_call(logging))
      expect replies.count(reply => reply.contains("no longer due")) == 2
    })

    expect scene.sam.send(Server.phone_calls.recent()).size == 1
  })
}

test "a call is logged once, even if the server crashes or its disk fails" {
  set_time_limit(2m)
  play(() => {
    scene = Scene(Conditions { refused_meals: 1 })
    scene.feed(1, [:refused])
    logging = first_call(scene.sam, :no_answer)
    same_press = scene.sam.with_header("idempotency-key", "first-try")
    _ = simulate(() => same_press.post_call(logging))
    same_press.send(logging)
    expect scene.due_reasons()[0].attempts.size == 1
  })
}

// ## A pet that keeps nothing down

test "refusing and throwing up in turn brings a call under each condition" {
  play(() => {
    scene = Scene(Conditions { refused_meals: 3, sick_meals: 2 })
    scene.feed(1, [:refused, :refused, :threw_up])
    expect scene.due_entries().is_empty()
    scene.feed(2, [none, :refused])
    expect scene.due_entries() == ["1 breakfast, 1 dinner, 2 dinner"]
    scene.feed(3, [:threw_up])
    expect scene.due_entries() == ["1 breakfast, 1 dinner, 2 dinner", "2 breakfast, 3 breakfast"]
  })
}

test "refusals after a meal that's thrown up bring no second call, until the pet has eaten" {
  play(() => {
    scene = Scene(Conditions { refused_meals: 2 })
    scene.feed(1, [:refused, :refused])
    scene.call()
    scene.feed(2, [:threw_up, :refused, :refused])
    expect scene.due_entries().is_empty()
    scene.feed(3, [none, :ate_some, :refused, :refused])
    expect scene.due_entries() == ["4 breakfast, 4 dinner"]
  })
}

// ## Days without play, after a call

// March 2 went as given, and Ann has been told. March 1 and 3 were then ticked as quiet too.
fn told_of_quiet_day(morning: Outcome?, afternoon: Outcome?) -> Scene {
  scene = Scene(Conditions { days_without_play: 1 })
  scene.amend(:morning_play, morning)
  scene.amend(:afternoon_play, afternoon)
  expect scene.due_runs() == [1]
  scene.call()
  for day in [1, 3] {
    tick_off(scene.sam, scene.biscuit, day, :afternoon_play, :no_play)
  }

  expect scene.due_entries().is_empty()
  scene
}

// Fills in, corrects or clears an entry of March 2.
fn Scene.amend(self, slot: Slot, outcome: Outcome?) { correct(@sam, @biscuit, 2, slot, outcome) }

test "filling in the other playtime brings no second call, unless the pet played" {
  play(() => {
    is_morning_missing = each(false, true)
    scene = if is_morning_missing {
      told_of_quiet_day(none, :no_play)
    } else {
      told_of_quiet_day(:no_play, none)
    }

    other: Slot = if is_morning_missing { :morning_play } else { :afternoon_play }
    scene.amend(other, :distressed)
    expect scene.due_entries().is_empty()
    scene.amend(other, :played_a_bit)
    expect scene.due_entries() == ["1 afternoon_play", "3 afternoon_play"]
    scene.amend(other, none)
    expect scene.due_entries().is_empty()
  })
}

test "correcting a playtime splits the run only if the pet played" {
  play(() => {
    scene = told_of_quiet_day(:no_play, :no_play)
    slot: Slot = each(:morning_play, :afternoon_play)
    scene.amend(slot, :distressed)
    expect scene.due_entries().is_empty()
    scene.amend(slot, :played)
    expect scene.due_entries() == ["1 afternoon_play", "3 afternoon_play"]
  })
}

test "a run of days stays settled until both playtimes behind its call are cleared" {
  play(() => {
    scene = told_of_quiet_day(:no_play, :no_play)
    slots: (Slot, Slot) = each((:morning_play, :afternoon_play), (:afternoon_play, :morning_play))
    scene.amend(slots.0, none)
    expect scene.due_entries().is_empty()
    scene.amend(slots.1, none)
    expect scene.due_entries() == ["1 afternoon_play, 3 afternoon_play"]
  })
}

test "a call about a playtime that's since been cleared doesn't cover the day's other one" {
  play(() => {
    scene = told_of_quiet_day(:no_play, none)
    scene.amend(:afternoon_play, :no_play)
    scene.amend(:morning_play, none)
    expect scene.due_entries() == ["1 afternoon_play, 2 afternoon_play, 3 afternoon_play"]
    scene.call()
    expect scene.due_entries().is_empty()
  })
}

// ## Against a chart on the wall

fn charted(call: DueReason) -> ChartCall {
  DueReason { length, gaps, passed_over, has_ended, .. } = call
  places = call.reason.evidence.map(it => ChartPlace {
    day: it.entry.tick.date.day,
    slot: it.entry.tick.slot,
  })

  ChartCall { sign: call.reason.condition.sign, places, length, gaps, passed_over, has_ended }
}

// Does the same on the server and on the chart, and compares their calls.
fn Scene.act_out(edit self, edit chart: Chart, event: Event) {
  match event {
    :tick(place, outcome) => correct(@sam, @biscuit, place.day, place.slot, outcome)
    :clear(place) => correct(@sam, @biscuit, place.day, place.slot, none)
    :move(from, to) if chart.refuses_move(from, to) => {
      expect @move((from.day, from.slot), (to.day, to.slot)) fails e
        and e.message.contains("Log the due call first")
    }
    :move(from, to) => @move((from.day, from.slot), (to.day, to.slot))
    :choose(chosen) => choose(@ann, @biscuit.pet_id, chosen)
    :log(about, outcome, is_to_backup) => {
      ticked = @due_reasons().filter(it => about.has(charted(it))).map(it => it.reason)
      callee: Callee = if is_to_backup { :backup(jo) } else { :owner }
      @sam.send(Server.phone_calls.log(@biscuit.stay_id, ticked, outcome, "", callee: callee))
    }
    :out_and_in(next_meals) => {
      send_home(@sam, @biscuit)
      @biscuit = checked_in_again(@sam, @biscuit, next_meals)
    }
    :pause(minutes) => wait(1m * minutes)
    :midnight => wait(24h)
  }

  chart.apply(event)
  card = copy @sam.send(Server.phone_calls.due()).first()
  expect (card?.reasons else []).map(charted) == chart.listed()
  expect (card?.backup == jo) == chart.offers_backup()
}

// The stays that are drawn below seldom have an old call and a due one under the same condition.
test "a move is refused just when it would have one logged reason settle a due run as well" (
  seed: u64,
  meals: Meals,
) {
  set_time_limit(5m)
  play(() => {
    var rng = random.new(seed)
    var chart = Chart { ..Chart.drawn(edit rng, meals), today: 5 }
    var scene = Scene(chart.conditions, meals)
    for day in 1..=5 {
      for tick in chart.draw_round(edit rng, day) { scene.act_out(edit chart, tick) }
      if day is 2 | 3 and not chart.due().is_empty() {
        scene.act_out(
          edit chart,
          :log(chart.due(), if day == 2 { :spoke } else { :no_answer }, false),
        )
      }
    }

    for _ in 0..12 {
      if chart.draw_move(edit rng) is some(move) { scene.act_out(edit chart, move) }
    }
  })
}

// alerts.tests tries far more events, without the server. This adds the mutations and their rules.
test "the server takes whatever staff do in a stay, and its calls agree with a chart" (
  seed: u64,
  meals: Meals,
) {
  set_time_limit(5m)
  play(() => {
    var rng = random.new(seed)
    var chart = Chart.drawn(edit rng, meals)
    var scene = Scene(chart.conditions, meals, today: chart.today)
    set_backup(scene.ann, scene.biscuit.pet_id, jo)
    for _ in 0..40 {
      event = chart.draw_event(edit rng)
      scene.act_out(edit chart, event)
    }

    // The owner's diary and the staff's round both have just the chart's boxes and ticks.
    pages = scene.ann.send(Server.diary.of_stay(scene.biscuit.stay_id)).days
    expect pages.size == chart.today
    for i, page in pages {
      (day, ticks) = (i + 1, page.entries.map(it => it.tick))
      expect scene.sam.send(Server.entries.round(march(day))).rows[0].entries == page.entries
      expect ticks.map(it => it.slot).filter(it => it.kind is :meal) == chart.mealtimes(day)
      expect ticks.all(it => it.outcome == chart.ticks.get(ChartPlace { day, slot: it.slot }))
    }
  })
}

// ## Through the page

test "a call comes up with its entries, stays after no answer, and goes once it's made"
    with test_tabs {
  play(() => {
    scene = Scene(Conditions { refused_meals: 3 })
    scene.feed(1, [:ate_all, :refused, none, :refused])
    tab = scene.sam.open_tab("/")
    expect tab.is_visible("Nobody needs a call") and tab.count(css(".due-count")) == 0

    tick_off(signed_in("admin"), scene.biscuit, 3, :breakfast, :refused, note: "Drank water.")
    expect becomes_true(15s, () => tab.is_visible("Drank water."))
    expect tab.is_visible("“Call me if Biscuit refuses 3 meals in a row.”")
    expect tab.texts(css(".evidence small"))
      == ["Mar 1 · Dinner", "Mar 2 · Dinner", "Mar 3 · Breakfast"]
    expect tab.is_visible("That's 3 meals so far, with 1 not recorded in between.")
    expect tab.attribute("555 010 0199", "href") == "tel:5550100199"

    tab.click("Log the call about Biscuit")
    tab.click("No answer")
    tab.click("Save call")
    expect tab.has_text(css(".attempt"), "No answer when sam tried")
      and tab.texts(css(".due-count")) == ["1"]

    tab.click("Log the call about Biscuit")
    tab.click("Spoke to the owner")
    tab.type("What was agreed?", "Try warm chicken.")
    tab.set_network(:lost_reply(1))
    tab.click("Save call")
    wait(45s)
    expect tab.is_visible("Nobody needs a call") and tab.is_visible("Try warm chicken.")
    expect tab.texts(css(".logged-call .badge")) == ["Spoke to the owner", "No answer"]
  })
}

test "a call's card says how many meals were passed over, and its owner is told that rule"
    with test_tabs {
  play(() => {
    scene = Scene(Conditions { refused_meals: 3, sick_meals: 2 })
    scene.feed(1, [:refused, :refused, :threw_up, :refused, :threw_up])
    tab = scene.sam.open_tab("/calls")
    expect tab.texts(css(".run")) == [
      "That's 3 meals so far, with 1 thrown up in between.",
      "That's 2 meals so far, with 1 refused in between.",
    ]

    scene.feed(4, [:refused, :ate_some])
    tab.reload()
    expect tab.texts(css(".run")) == [
      "It lasted 4 meals, with 2 thrown up and 1 not recorded in between, and has since ended.",
      "It lasted 2 meals, with 1 refused in between, and has since ended.",
    ]

    choices = scene.ann.open_tab("/pets/{scene.biscuit.pet_id}/conditions")
    expect choices.texts(css(".passed-over")) == [
      "A meal that's thrown up neither adds to this run nor ends it. Only “Ate it all” or “Ate some” ends it.",
      "A meal that's refused neither adds to this run nor ends it. Only “Ate it all” or “Ate some” ends it.",
    ]
  })
}

test "the oldest trouble is listed first, until someone has tried to call about it" with test_tabs {
  play(() => {
    scene = Scene(Conditions { sick_meals: 1 })
    alfie = checked_in(scene.ann, scene.sam, "Alfie", Conditions { upset_playtimes: 1 })
    scene.feed(2, [:threw_up, :ate_all])
    tick_off(scene.sam, alfie, 5, :morning_play, :distressed)
    tick_off(scene.sam, alfie, 5, :afternoon_play, :distressed)
    tab = scene.sam.open_tab("/calls")
    expect tab.texts(css(".run"))
      == ["It lasted 1 meal, and has since ended.", "That's 2 playtimes so far."]
    scene.call(:no_answer)
    expect becomes_true(15s, () => tab.texts(css(".due-call h2")) == ["Alfie", "Biscuit"])
  })
}

test "a day with only a quiet morning brings its call at midnight" with test_tabs {
  play(() => {
    scene = Scene(Conditions { days_without_play: 2 })
    for day in [4, 5] {
      tick_off(scene.sam, scene.biscuit, day, :morning_play, :no_play)
    }

    wait(14h + 55m)
    tab = scene.sam.open_tab("/calls")
    expect tab.is_visible("Nobody needs a call")
    wait(7m)
    expect tab.is_visible("That's 2 days so far.")
  })
}

test "someone whose colleague logs the call first is told so" with test_tabs {
  play(() => {
    scene = Scene(Conditions { refused_meals: 1 })
    scene.feed(1, [:refused])
    (tab, colleague) = (scene.sam.open_tab("/calls"), signed_in("admin"))
    tab.click("Log the call about Biscuit")
    tab.click("Left a message")
    tab.set_network(:late_request(2s))
    tab.click("Save call")
    colleague.send(first_call(colleague))
    expect becomes_true(10s, () => tab.has_text(css("body"), "A ticked reason is no longer due."))
    expect colleague.send(Server.phone_calls.recent()).map(it => it.call.details.outcome)
      == [:spoke]
  })
}
