// A form stays with the entry that was opened, whatever a colleague does meanwhile.
import test_tabs { BrowserTab, css }
import server/scenarios { TestClient, wait }
import ../share/conditions { Conditions }
import ./entries { correct, moving, tick_off }
import ./main { play }
import ./moves { choose_march_3_dinner }
import ./people { invited }
import ./phone_calls { Scene }

with scenarios, test_tabs

// Kim has ticked March 4's dinner as eaten, and March 5's breakfast as thrown up.
fn sick_at_breakfast() -> (Scene, TestClient) {
  (scene, kim) = (Scene(Conditions { sick_meals: 1 }), invited("kim", :staff).0)
  tick_off(kim, scene.biscuit, 4, :dinner, :ate_all)
  tick_off(kim, scene.biscuit, 5, :breakfast, :threw_up)
  (scene, kim)
}

const dinner = "4 dinner: ate_all by kim."
const foam = "Yellow foam, twice."

fn Scene.open_note(self) -> BrowserTab {
  tab = @sam.open_tab("/round")
  tab.click(css("[role=tab]:nth-child(1)"))
  tab.click("Note for Biscuit")
  tab
}

fn Scene.move_to_march_4(self, kim: TestClient) {
  _ = kim.send(moving(kim, @biscuit, (5, :breakfast), (4, :breakfast)))
}

fn Scene.move_and_tick_again(self, kim: TestClient) {
  @move_to_march_4(kim)
  wait(20s)
  tick_off(kim, @biscuit, 5, :breakfast, :threw_up)
  wait(20s)
}

// Sam is told that his entry has gone.
fn is_refused(tab: BrowserTab) -> Bool {
  tab.texts(css("dialog[open] [role=alert]")).any(it => it.contains("moved or cleared"))
}

test "a note isn't saved on the entry that has taken its entry's place" {
  play(() => {
    (scene, kim) = sick_at_breakfast()
    tab = scene.open_note()
    tab.type("Note for the diary", foam)
    if each(true, false) {
      scene.move_to_march_4(kim)
    } else {
      correct(kim, scene.biscuit, 5, :breakfast, none)
    }

    tick_off(kim, scene.biscuit, 5, :breakfast, :ate_all)
    kims = scene.written()
    wait(each(0s, 20s))
    for _ in 0..2 {
      tab.click("Save")
      expect scene.written() == kims
      expect is_refused(tab) and tab.value("Note for the diary") == foam
    }
  })
}

test "a note on an entry that was only corrected is refused once, saying what it is now" {
  play(() => {
    (scene, kim) = sick_at_breakfast()
    tab = scene.open_note()
    tab.type("Note for the diary", foam)
    correct(kim, scene.biscuit, 5, :breakfast, :ate_some)
    wait(each(0s, 20s))
    tab.click("Save")
    expect scene.written() == [dinner, "5 breakfast: ate_some by kim."]
    expect tab.has_text(css("dialog[open]"), "corrected to “Ate some”")
    tab.click("Save")
    expect scene.written() == [dinner, "5 breakfast: ate_some by sam. {foam}"]
  })
}

const moved_reason = "Throwing up, from Mar 4 · Breakfast"
const new_reason = "Throwing up, from Mar 5 · Breakfast"

fn Scene.open_call(self) -> BrowserTab {
  tab = @sam.open_tab("/calls")
  tab.click("Log the call about Biscuit")
  tab.click("Spoke to the owner")
  tab
}

test "a call doesn't settle new trouble in the place that its entry was moved from" {
  play(() => {
    (scene, kim) = sick_at_breakfast()
    tab = scene.open_call()
    scene.move_and_tick_again(kim)
    for _ in 0..2 {
      tab.click("Save call")
      expect scene.due_entries() == ["4 breakfast", "5 breakfast"]
      expect not tab.is_checked(new_reason) and not tab.is_checked(moved_reason)
    }

    tab.click(moved_reason)
    tab.click("{new_reason} (no longer due)")
    tab.click("Save call")
    expect scene.due_entries() == ["5 breakfast"]
  })
}

test "a tab that was hidden doesn't clear or move the entry that has taken its entry's place" {
  play(() => {
    ((scene, kim), is_move) = (sick_at_breakfast(), each(false, true))
    tab = scene.open_note()
    tab.hide()
    scene.move_and_tick_again(kim)
    tab.show()
    if is_move { choose_march_3_dinner(tab) }
    for _ in 0..2 {
      tab.click(if is_move { "Move" } else { "Clear this entry" })
      expect scene.written()
        == ["4 breakfast: threw_up by kim.", dinner, "5 breakfast: threw_up by kim."]
      expect is_refused(tab)
    }
  })
}
