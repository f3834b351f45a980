// A check-in on the day of a pet's last check-out continues that stay.
import calls { Seen }
import server/scenarios { wait }
import ../share/conditions { Conditions }
import ../share/plan { Meals }
import ./desk { checked_in_again, send_home }
import ./entries { tick_off }
import ./kennel { march }
import ./main { play }
import ./phone_calls { Scene }
import ./diary

with scenarios

fn Scene.go_out_and_in(edit self, meals: Meals = :two) {
  send_home(@sam, @biscuit)
  @biscuit = checked_in_again(@sam, @biscuit, meals)
}

// Biscuit's meals on one day's round, as in "breakfast refused, dinner blank".
fn Scene.meals_on(self, day: Int) -> Text {
  ticks = @sam.send(Server.entries.round(march(day))).rows[0].entries.map(it => it.tick)
  meals = ticks.filter(tick => tick.slot.kind is :meal)
  meals.map(tick => "{tick.slot.name} {tick.outcome?.name else "blank"}").join(", ")
}

test "a run goes on through a check-out and a check-in on the same day" {
  play(() => {
    var scene = Scene(Conditions { refused_meals: 3 })
    scene.feed(4, [none, :refused, :refused])
    scene.go_out_and_in()
    expect scene.meals_on(5) == "breakfast refused, dinner blank"
    expect scene.sam.send(Server.desk.overview()).staying.map(it => it.stay.plan.leaves)
      == [march(9)]
    scene.feed(5, [none, :refused])
    expect scene.due_entries() == ["4 dinner, 5 breakfast, 5 dinner"]
  })
}

test "a check-in on a later day starts afresh" {
  play(() => {
    var scene = Scene(Conditions { refused_meals: 3 })
    scene.feed(4, [none, :refused, :refused])
    send_home(scene.sam, scene.biscuit)
    wait(24h)
    scene.biscuit = checked_in_again(scene.sam, scene.biscuit)
    scene.feed(6, [:refused])
    expect scene.due_entries().is_empty()
  })
}

test "a call covers its run however often the pet goes out and in" {
  play(() => {
    var scene = Scene(Conditions { refused_meals: 1 })
    scene.feed(5, [:refused])
    scene.call()
    for _ in 0..2 { scene.go_out_and_in() }
    scene.feed(5, [none, :refused])
    expect scene.due_entries().is_empty()

    diary = scene.ann.send(Server.diary.of_stay(scene.biscuit.stay_id))
    expect diary.days.flat_map(day => day.entries.filter_map(it => it.tick.outcome))
      == [:refused, :refused]
    expect diary.calls.map(call => call.outcome) == [:spoke]

    wait(24h)
    scene.feed(6, [:ate_all, :refused])
    expect scene.due_entries() == ["6 dinner"]
  })
}

test "a new booking's meals leave the earlier days alone, and what's already ticked" {
  play(() => {
    var scene = Scene(Conditions { refused_meals: 3 }, meals: :three)
    scene.feed(5, [:refused])
    tick_off(scene.sam, scene.biscuit, 5, :lunch, :refused)
    scene.go_out_and_in(meals: :one)
    scene.feed(5, [none, :refused])
    expect scene.due_entries() == ["5 breakfast, 5 lunch, 5 dinner"]
    wait(24h)
    expect scene.meals_on(4) == "breakfast blank, lunch blank, dinner blank"
    expect scene.meals_on(6) == "dinner blank"
  })
}
