// Every tap on the round is saved, replaced by a later tap there, or shown as not saved.
import test_tabs { BrowserTab, css }
import server/scenarios { TestClient, wait }
import ../share/conditions { Conditions }
import ./desk { Boarder, checked_in }
import ./entries { on_round, tick_off }
import ./main { play }
import ./people { invited }
import ./phone_calls { Scene }

with scenarios, test_tabs

// Pepper is staying too, and Sam has the round open.
data Round { scene: Scene, pepper: Boarder, kim: TestClient, tab: BrowserTab }

fn Round.new() -> Round {
  scene = Scene(Conditions { sick_meals: 1 })
  (pepper, kim) = (checked_in(scene.ann, scene.sam, "Pepper"), invited("kim", :staff).0)
  tab = scene.sam.open_tab("/round")
  Round { scene, pepper, kim, tab }
}

fn warnings(tab: BrowserTab) -> List<Text> { tab.texts(css(".unsaved-tap strong")) }

const vomit = "Not saved: “Threw up” for Biscuit, Mar 5 · Breakfast."

test "a tap that's refused leaves a warning, until a tick is saved in its place" {
  set_time_limit(2m)
  play(() => {
    Round { scene, kim, tab, .. } = Round()
    tab.set_network(:late_request(1500ms))
    tab.click("Biscuit: Threw up")
    tick_off(kim, scene.biscuit, 5, :breakfast, :ate_all)
    wait(1520ms)
    tab.click("Pepper: Ate it all")
    tab.click(css("[role=tab]:nth-child(4)"))
    wait(5m)
    expect tab.has_text(css("body"), "Someone else has just changed that entry")
    expect warnings(tab) == [vomit]

    tab.click(css("[role=tab]:nth-child(1)"))
    tab.click("Biscuit: Threw up")
    expect warnings(tab).is_empty() and scene.due_entries() == ["5 breakfast"]
    expect not tab.has_text(css("body"), "Someone else")
  })
}

test "each tap that fails offline has its own warning" {
  play(() => {
    Round { scene, pepper, tab, .. } = Round()
    tab.set_network(:offline)
    tab.click("Biscuit: Threw up")
    tab.click("Pepper: Refused")
    wait(40s)
    expect warnings(tab) == [vomit, "Not saved: “Refused” for Pepper, Mar 5 · Breakfast."]
    expect tab.texts(css(".unsaved-tap")).all(it => it.contains("The server can't be reached"))

    tab.set_network(:ok)
    wait(5s)
    tab.click("Pepper: Refused")
    expect on_round(scene.sam, pepper, 5, :breakfast).tick.outcome == :refused
    expect warnings(tab) == [vomit]
    tab.click("Dismiss: “Threw up” for Biscuit, Mar 5 · Breakfast")
    expect not tab.has_text(css("body"), "can't be reached") and warnings(tab).is_empty()
  })
}
