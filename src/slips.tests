// An entry that's bad again within ten minutes is covered as it was before.
import server/scenarios { kill, start, wait }
import ../share/care { Outcome }
import ../share/conditions { Conditions }
import ./entries { correct }
import ./main { play }
import ./phone_calls { Scene }

with scenarios

// Today's breakfast was thrown up, and Ann was told an hour ago.
fn told_of_breakfast() -> Scene {
  scene = Scene(Conditions { sick_meals: 1 })
  scene.feed(5, [:threw_up])
  scene.call()
  wait(1h)
  scene
}

fn Scene.set_breakfast(self, outcome: Outcome?) { correct(@sam, @biscuit, 5, :breakfast, outcome) }

test "a slip that's put right in nine minutes brings no second call, even after a restart" {
  play(() => {
    scene = told_of_breakfast()
    scene.set_breakfast(each(some(Outcome.ate_all), some(Outcome.refused), none))
    if each(false, true) {
      kill()
      start([])
    }

    wait(9m)
    scene.set_breakfast(:threw_up)
    expect scene.due_entries().is_empty()
  })
}

test "the ten minutes run from when an entry stopped being bad, and not from its last change" {
  play(() => {
    scene = told_of_breakfast()
    scene.set_breakfast(:ate_all)
    wait(6m)
    scene.set_breakfast(none)
    wait(5m)
    scene.set_breakfast(:threw_up)
    expect scene.due_entries() == ["5 breakfast"]
  })
}
