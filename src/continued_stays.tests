// A check-in on the day of a pet's last check-out continues that stay.
import calls { Seen }
import tasks
import test_tabs { css }
import server/scenarios { wait }
import ../share/care { Outcome }
import ../share/conditions { Conditions }
import ../share/plan { Meals }
import ./account { joined, signed_in }
import ./desk { checked_in_again, send_home }
import ./diary
import ./entries { correct, tick_off }
import ./kennel { march, set_zone }
import ./main { play }
import ./pets { choose }
import ./scene { Scene }
import ./stays { booked, in_march }

with scenarios

fn Scene.go_out_and_in(edit self, meals: Meals = :two) {
  send_home(@sam, @biscuit)
  @biscuit = checked_in_again(@sam, @biscuit, meals)
}

// Biscuit's meals on one day's round, as in "breakfast refused, dinner blank".
fn Scene.meals_on(self, day: Int) -> Text {
  ticks = @sam.send(Server.entries.round(march(day))).rows[0].entries.map(it => it.tick)
  meals = ticks.filter(tick => tick.slot.kind is :meal)
  meals.map(tick => "{tick.slot.name} {tick.outcome?.name else "blank"}").join(", ")
}

test "a run goes on through a check-out and a check-in on the same day" {
  play(() => {
    var scene = Scene(Conditions { refused_meals: 3 })
    scene.feed(4, [none, :refused, :refused])
    scene.go_out_and_in()
    expect scene.meals_on(5) == "breakfast refused, dinner blank"
    expect scene.sam.send(Server.desk.overview()).staying.map(it => it.stay.plan.leaves)
      == [march(9)]
    scene.feed(5, [none, :refused])
    expect scene.due_entries() == ["4 dinner, 5 breakfast, 5 dinner"]
  })
}

test "a check-in on a later day starts afresh" {
  play(() => {
    var scene = Scene(Conditions { refused_meals: 3 })
    scene.feed(4, [none, :refused, :refused])
    send_home(scene.sam, scene.biscuit)
    wait(24h)
    scene.biscuit = checked_in_again(scene.sam, scene.biscuit)
    scene.feed(6, [:refused])
    expect scene.due_entries().is_empty()
  })
}

test "a call covers its run however often the pet goes out and in" {
  play(() => {
    var scene = Scene(Conditions { refused_meals: 1 })
    scene.feed(5, [:refused])
    scene.call()
    for _ in 0..2 { scene.go_out_and_in() }
    scene.feed(5, [none, :refused])
    expect scene.due_entries().is_empty()

    diary = scene.ann.send(Server.diary.of_stay(scene.biscuit.stay_id))
    expect diary.days.flat_map(day => day.entries.filter_map(it => it.tick.outcome))
      == [:refused, :refused]
    expect diary.calls.map(call => call.details.outcome) == [:spoke]

    wait(24h)
    scene.feed(6, [:ate_all, :refused])
    expect scene.due_entries() == ["6 dinner"]
  })
}

test "a new booking's meals leave the earlier days alone, and what's already ticked" {
  play(() => {
    var scene = Scene(Conditions { refused_meals: 3 }, meals: :three)
    scene.feed(5, [:refused])
    tick_off(scene.sam, scene.biscuit, 5, :lunch, :refused)
    scene.go_out_and_in(meals: :one)
    scene.feed(5, [none, :refused])
    expect scene.due_entries() == ["5 breakfast, 5 lunch, 5 dinner"]
    wait(24h)
    expect scene.meals_on(4) == "breakfast blank, lunch blank, dinner blank"
    expect scene.meals_on(6) == "dinner blank"
  })
}

test "a meal that the new booking lacks can be corrected, cleared and ticked again" {
  play(() => {
    var scene = Scene(Conditions {}, meals: :three)
    scene.feed(5, [:refused])
    scene.go_out_and_in(meals: :one)
    for outcome in [some(Outcome.ate_all), none, some(Outcome.ate_some)] {
      correct(scene.sam, scene.biscuit, 5, :breakfast, outcome)
    }

    expect scene.meals_on(5) == "breakfast ate_some, dinner blank"
    expect tick_off(scene.sam, scene.biscuit, 5, :lunch, :refused) fails e
      and e.message == "Biscuit isn't booked for that meal."
  })
}

test "an unanswered attempt carries over, and a change of conditions applies to the whole" {
  play(() => {
    var scene = Scene(Conditions { refused_meals: 2 })
    scene.feed(4, [:refused, :refused])
    scene.call(:no_answer)
    choose(scene.ann, scene.biscuit.pet_id, Conditions {})
    scene.go_out_and_in()
    choose(scene.ann, scene.biscuit.pet_id, Conditions { refused_meals: 1 })
    expect scene.due_entries() == ["4 breakfast, 4 dinner"]
    expect scene.due_reasons()[0].attempts.size == 1
  })
}

test "a stay is continued even if it has run on over a booking that was never used" {
  play(() => {
    Scene { ann, sam, biscuit, .. } = Scene(Conditions {})
    unused = booked(ann, biscuit.pet_id, in_march(9, 10))
    next = booked(ann, biscuit.pet_id, in_march(11, 12))
    wait(24h * 6)
    send_home(sam, biscuit)
    sam.send(Server.desk.check_in(Seen.of(next)))
    expect ann.send(Server.pets.one(biscuit.pet_id)).stays.map(it => (Text(it.id), it.plan))
      == [(biscuit.stay_id, next.plan), (unused.id, unused.plan)]
  })
}

test "a time zone that turns the date back between a check-out and a check-in splits no run" {
  play(() => {
    var scene = Scene(Conditions { refused_meals: 2 })
    scene.feed(5, [:refused])
    send_home(scene.sam, scene.biscuit)
    set_zone(signed_in("admin"), "Pacific/Honolulu")
    scene.biscuit = checked_in_again(scene.sam, scene.biscuit, meals: :one)
    scene.feed(4, [none, :refused])
    expect scene.due_entries() == ["4 dinner, 5 breakfast"]
  })
}

test "of two people who continue a stay at once, one does" {
  play(() => {
    scene = Scene(Conditions {})
    staff = [copy scene.sam, signed_in("admin")]
    send_home(scene.sam, scene.biscuit)
    next = booked(scene.ann, scene.biscuit.pet_id, in_march(5, 12))
    simulate(only: [], () => {
      replies = tasks.map_index(2, i => staff[i].post_call(Server.desk.check_in(Seen.of(next))))
      winner = replies.find_where(reply => reply.status() == 200) else never
      expect replies[1 - winner].contains("joined to the one before")
    })

    expect scene.ann.send(Server.pets.one(scene.biscuit.pet_id)).stays.map(it => it.plan)
      == [next.plan]
  })
}

test "a continued stay is shown as one, from its first day to its new last" with test_tabs {
  play(() => {
    scene = Scene(Conditions {})
    tick_off(scene.sam, scene.biscuit, 2, :dinner, :refused, note: "Drank water.")
    _ = booked(scene.ann, scene.biscuit.pet_id, in_march(9, 12))
    tab = scene.sam.open_tab("/desk")
    for step in ["Check out Biscuit", "Check out now", "Check in Biscuit", "Check in now"] {
      tab.click(step)
    }

    expect tab.texts(css(".when")) == ["Goes home Mar 12"]

    home = scene.ann.open_tab("/pets/{scene.biscuit.pet_id}")
    expect home.texts(css(".stay-dates")) == ["Mar 1 – Mar 12, 2027"]
    expect home.is_visible("11 nights · Breakfast and dinner")
    home.click("Read the diary")
    expect home.is_visible("Mar 1 – Mar 12, 2027 · Staying") and home.is_visible("“Drank water.”")
  })
}
