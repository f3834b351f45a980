// An entry that's bad again within ten minutes is covered as it was before.
import server/scenarios { kill, start, wait }
import ../share/care { Outcome }
import ../share/conditions { Conditions }
import ./desk { checked_in_again, send_home }
import ./entries { correct }
import ./main { play }
import ./scene { Scene }

with scenarios

// Today's breakfast was thrown up, and Ann was told an hour ago.
fn told_of_breakfast() -> Scene {
  scene = Scene(Conditions { sick_meals: 1 })
  scene.feed(5, [:threw_up])
  scene.call()
  wait(1h)
  scene
}

fn Scene.set_breakfast(self, outcome: Outcome?) { correct(@sam, @biscuit, 5, :breakfast, outcome) }

test "a slip that's put right in nine minutes brings no second call, even after a restart" {
  play(() => {
    scene = told_of_breakfast()
    scene.set_breakfast(each(some(Outcome.ate_all), some(Outcome.refused), none))
    if each(false, true) {
      kill()
      start([])
    }

    wait(9m)
    scene.set_breakfast(:threw_up)
    expect scene.due_entries().is_empty()
  })
}

test "the ten minutes run from when an entry stopped being bad, and not from its last change" {
  play(() => {
    scene = told_of_breakfast()
    scene.set_breakfast(:ate_all)
    wait(6m)
    scene.set_breakfast(none)
    wait(5m)
    scene.set_breakfast(:threw_up)
    expect scene.due_entries() == ["5 breakfast"]
  })
}

test "each condition has its own ten minutes" {
  play(() => {
    scene = Scene(Conditions { poor_meals: 1, sick_meals: 1 })
    scene.feed(5, [:threw_up])
    for _ in 0..2 { scene.call() }
    for outcome in [Outcome.ate_some, Outcome.ate_all] {
      scene.set_breakfast(outcome)
      wait(6m)
    }

    scene.set_breakfast(:threw_up)
    expect scene.due_reasons().map(it => it.reason.condition.sign) == [:sick_meals]
  })
}

test "an entry covers nothing while it's taken back" {
  play(() => {
    scene = told_of_breakfast()
    scene.feed(5, [none, :threw_up])
    scene.set_breakfast(each(some(Outcome.ate_all), some(Outcome.refused), none))
    expect scene.due_entries() == ["5 dinner"]
    scene.set_breakfast(:threw_up)
    expect scene.due_entries().is_empty()
  })
}

test "an unanswered attempt outlasts a slip, even if the pet goes out and in meanwhile" {
  play(() => {
    var scene = Scene(Conditions { sick_meals: 1 })
    scene.feed(5, [:threw_up])
    scene.call(:no_answer)
    scene.set_breakfast(:ate_all)
    send_home(scene.sam, scene.biscuit)
    scene.biscuit = checked_in_again(scene.sam, scene.biscuit)
    scene.set_breakfast(:threw_up)
    expect scene.due_reasons()[0].attempts.size == 1
  })
}

// ## A slip and a move

test "an entry that's corrected and then moved has the rest of its ten minutes" {
  play(() => {
    scene = told_of_breakfast()
    scene.set_breakfast(:ate_all)
    wait(5m)
    scene.move((5, :breakfast), (3, :dinner))
    later = each(4m, 5m)
    wait(later)
    correct(scene.sam, scene.biscuit, 3, :dinner, :threw_up)
    expect scene.due_entries().is_empty() == (later == 4m)
  })
}

test "a tick that landed on a bad entry can be moved off it, and the entry put back" {
  play(() => {
    scene = told_of_breakfast()
    scene.set_breakfast(:ate_all)
    scene.move((5, :breakfast), (3, :dinner))
    scene.set_breakfast(:threw_up)
    expect scene.due_entries().is_empty()

    // Ann was told of just one meal.
    scene.feed(4, [:ate_all])
    correct(scene.sam, scene.biscuit, 3, :dinner, :threw_up)
    expect scene.due_entries() == ["3 dinner"]
  })
}

test "a slip that was put right before a move doesn't cover the old place" {
  play(() => {
    scene = told_of_breakfast()
    scene.feed(4, [:ate_all])
    scene.set_breakfast(none)
    scene.set_breakfast(:threw_up)
    scene.move((5, :breakfast), (3, :dinner))
    scene.set_breakfast(:threw_up)
    expect scene.due_entries() == ["5 breakfast"]
  })
}

test "an entry isn't covered by a call about the one that was cleared to make room for it" {
  play(() => {
    scene = told_of_breakfast()
    scene.set_breakfast(none)
    scene.feed(3, [:threw_up])
    scene.move((3, :breakfast), (5, :breakfast))
    expect scene.due_entries() == ["5 breakfast"]
  })
}

test "an entry that was cleared to make room can be put back if the move is undone" {
  play(() => {
    scene = told_of_breakfast()
    scene.set_breakfast(none)
    scene.feed(3, [each(Outcome.ate_all, Outcome.threw_up), :ate_all])
    was_due = scene.due_entries()
    scene.move((3, :breakfast), (5, :breakfast))
    scene.move((5, :breakfast), (3, :breakfast))
    scene.set_breakfast(:threw_up)
    expect scene.due_entries() == was_due
  })
}
