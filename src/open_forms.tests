// A form stays with the entry that was opened, whatever a colleague does meanwhile.
import random
import test_tabs { BrowserTab, css }
import server/scenarios { wait }
import ../share/conditions { Conditions }
import ./entries { correct, on_round, tick_off }
import ./main { play }
import ./pets { choose }
import ./scene { Scene, choose_march_3_dinner, watchful }

with scenarios, test_tabs

// Kim has ticked March 4's dinner as eaten, and March 5's breakfast as thrown up.
fn sick_at_breakfast() -> Scene {
  scene = Scene(Conditions { sick_meals: 1 })
  tick_off(scene.kim, scene.biscuit, 4, :dinner, :ate_all)
  tick_off(scene.kim, scene.biscuit, 5, :breakfast, :threw_up)
  scene
}

const dinner = "4 dinner: ate_all by kim."
const foam = "Yellow foam, twice."

fn Scene.move_and_tick_again(self) {
  @kim_moves((5, :breakfast), (4, :breakfast))
  wait(20s)
  tick_off(@kim, @biscuit, 5, :breakfast, :threw_up)
  wait(20s)
}

// Sam is told that his entry has gone.
fn is_refused(tab: BrowserTab) -> Bool {
  tab.texts(css("dialog[open] [role=alert]")).any(it => it.contains("moved or cleared"))
}

test "a note isn't saved on the entry that has taken its entry's place" {
  play(() => {
    scene = sick_at_breakfast()
    tab = scene.open_note()
    tab.type("Note for the diary", foam)
    if each(true, false) {
      scene.kim_moves((5, :breakfast), (4, :breakfast))
    } else {
      correct(scene.kim, scene.biscuit, 5, :breakfast, none)
    }

    tick_off(scene.kim, scene.biscuit, 5, :breakfast, :ate_all)
    kims = scene.written()
    wait(each(0s, 20s))
    for _ in 0..2 {
      tab.click("Save")
      expect scene.written() == kims
      expect is_refused(tab) and tab.value("Note for the diary") == foam
    }
  })
}

test "a note's form works again once its own entry is moved back" {
  play(() => {
    scene = Scene(watchful)
    tick_off(scene.kim, scene.biscuit, 5, :breakfast, :threw_up)
    tab = scene.open_note()
    tab.type("Note for the diary", "Yellow foam.")
    scene.kim_moves((5, :breakfast), (4, :breakfast))
    wait(20s)
    tab.click("Save")
    expect is_refused(tab) and scene.written() == ["4 breakfast: threw_up by kim."]
    scene.kim_moves((4, :breakfast), (5, :breakfast))
    wait(20s)
    tab.click("Save")
    expect scene.written() == ["5 breakfast: threw_up by sam. Yellow foam."]
  })
}

test "clearing an entry that was corrected is refused once" {
  play(() => {
    scene = Scene(watchful)
    tick_off(scene.kim, scene.biscuit, 5, :breakfast, :refused)
    tab = scene.open_note()
    correct(scene.kim, scene.biscuit, 5, :breakfast, :threw_up)
    wait(20s)
    tab.click("Clear this entry")
    expect tab.has_text(css("body"), "has changed")
    expect scene.written() == ["5 breakfast: threw_up by kim."]
    tab.click("Clear this entry")
    expect scene.written().is_empty()
  })
}

test "a note on today's round closes at midnight, and what was typed is quoted" {
  play(() => {
    scene = Scene(watchful)
    scene.feed(5, [:ate_all])
    wait(14h + 58m)
    tab = scene.open_note()
    tab.type("Note for the diary", "Licked the bowl.")
    wait(4m)
    expect tab.count(css("dialog[open]")) == 0 and tab.has_text(css("#notices"), "Licked the bowl.")
    expect scene.written() == ["5 breakfast: ate_all by sam."]
  })
}

test "a note on an entry that was only corrected is refused once, saying what it is now" {
  play(() => {
    scene = sick_at_breakfast()
    tab = scene.open_note()
    tab.type("Note for the diary", foam)
    correct(scene.kim, scene.biscuit, 5, :breakfast, :ate_some)
    wait(each(0s, 20s))
    tab.click("Save")
    expect scene.written() == [dinner, "5 breakfast: ate_some by kim."]
    expect tab.has_text(css("dialog[open]"), "corrected to “Ate some”")
    tab.click("Save")
    expect scene.written() == [dinner, "5 breakfast: ate_some by sam. {foam}"]
  })
}

test "a note isn't refused for their own correction, which was still on its way" {
  play(() => {
    scene = sick_at_breakfast()
    tab = scene.open_note()
    tab.click("Cancel")
    tab.set_network(:late_request(1500ms))
    tab.click("Biscuit: Refused")
    tab.click("Note for Biscuit")
    tab.type("Note for the diary", foam)
    wait(5s)
    tab.click("Save")
    expect scene.written() == [dinner, "5 breakfast: refused by sam. {foam}"]
  })
}

test "what's typed isn't mixed with the note of the entry that has taken its entry's place" {
  play(() => {
    scene = sick_at_breakfast()
    (tab, typed) = (scene.open_note(), each("", foam))
    if not typed.is_empty() { tab.type("Note for the diary", typed) }
    scene.kim_moves((5, :breakfast), (4, :breakfast))
    tick_off(scene.kim, scene.biscuit, 5, :breakfast, :ate_all, note: "Licked the bowl.")
    wait(20s)
    expect tab.is_visible("Someone has moved or cleared this entry.")
    tab.click("Save")
    expect is_refused(tab) and tab.value("Note for the diary") == typed
  })
}

const moved_reason = "Throwing up, from Mar 4 · Breakfast"
const new_reason = "Throwing up, from Mar 5 · Breakfast"

// A second reason keeps the card on the screen while the first comes and goes.
fn Scene.keep_card(self) {
  choose(@ann, @biscuit.pet_id, Conditions { sick_meals: 1, upset_playtimes: 1 })
  tick_off(@kim, @biscuit, 1, :morning_play, :distressed)
}

test "a call doesn't settle new trouble in the place that its entry was moved from" {
  play(() => {
    scene = sick_at_breakfast()
    tab = scene.open_call()
    scene.move_and_tick_again()
    for _ in 0..2 {
      tab.click("Save call")
      expect scene.due_entries() == ["4 breakfast", "5 breakfast"]
      expect not tab.is_checked(new_reason) and not tab.is_checked(moved_reason)
    }

    tab.click(moved_reason)
    tab.click("{new_reason} (no longer due)")
    tab.click("Save call")
    expect scene.due_entries() == ["5 breakfast"]
  })
}

test "a call is saved after a slip that's put right, but not about new trouble in the same entry" {
  play(() => {
    (scene, later) = (sick_at_breakfast(), each(9m, 10m))
    scene.keep_card()
    tab = scene.open_call()
    correct(scene.kim, scene.biscuit, 5, :breakfast, :ate_all)
    tab.hide()
    wait(later)
    tab.show()
    correct(scene.kim, scene.biscuit, 5, :breakfast, :threw_up)
    wait(5s)
    expect tab.is_checked(new_reason) == (later == 9m)
    tab.click("Save call")
    expect scene.due_entries().is_empty() == (later == 9m)
  })
}

test "an entry that's cleared and ticked again is another one to a call's form" {
  play(() => {
    scene = Scene(watchful)
    tick_off(scene.sam, scene.biscuit, 1, :afternoon_play, :no_play)
    scene.feed(5, [:threw_up])
    tab = scene.open_call()
    correct(scene.kim, scene.biscuit, 5, :breakfast, none)
    wait(20s)
    tick_off(scene.kim, scene.biscuit, 5, :breakfast, :threw_up)
    wait(20s)
    tab.click("Save call")
    expect scene.logged_signs().is_empty()
    expect scene.due_signs() == [:days_without_play, :sick_meals]
    expect not tab.is_checked(new_reason) and tab.is_checked("{new_reason} (no longer due)")
  })
}

test "a tab that was hidden doesn't clear or move the entry that has taken its entry's place" {
  play(() => {
    (scene, is_move) = (sick_at_breakfast(), each(false, true))
    tab = scene.open_note()
    tab.hide()
    scene.move_and_tick_again()
    tab.show()
    if is_move { choose_march_3_dinner(tab) }
    for _ in 0..2 {
      tab.click(if is_move { "Move" } else { "Clear this entry" })
      expect scene.written()
        == ["4 breakfast: threw_up by kim.", dinner, "5 breakfast: threw_up by kim."]
      expect is_refused(tab)
    }
  })
}

// ## Whatever Kim does

// Kim ticks, clears and moves the breakfasts of March 4 and 5, mostly so that they look alike.
// This returns the day that the entry which began on March 5 is on now, or none if it was cleared.
fn Scene.shuffle_breakfasts(self, edit rng: random.Rng) -> Int? {
  var opened: Int? = 5
  for _ in 0..=rng.below(4) {
    day = if rng.below(4) == 0 { 4 } else { 5 }
    [here, there] =
      [day, 9 - day].map(it => on_round(@kim, @biscuit, it, :breakfast).tick) else never
    if here.outcome is none or rng.below(4) == 0 {
      correct(
        @kim,
        @biscuit,
        day,
        :breakfast,
        if rng.below(4) == 0 { :ate_some } else { :threw_up },
      )
    } else if there.outcome is none and rng.below(3) > 0 {
      @kim_moves((day, :breakfast), (9 - day, :breakfast))
      if opened == day { opened = 9 - day }
    } else {
      correct(@kim, @biscuit, day, :breakfast, none)
      if opened == day { opened = none }
    }

    wait(if rng.below(2) == 0 { 0s } else { 5s })
  }

  opened
}

table Press | button: Str {
  note      | "Save"
  move      | "Move"
  clear     | "Clear this entry"
  call      | "Save call"
}

test "a note, a move, a clear or a call lands on the entry that was opened, or on none" (
  seed: u64,
  press: Press,
) {
  set_time_limit(5m)
  play(() => {
    var rng = random.new(seed)
    scene = sick_at_breakfast()
    scene.keep_card()
    tab = if press is :call { scene.open_call() } else { scene.open_note() }
    if press != :call { tab.type("Note for the diary", foam) }
    if press is :move { choose_march_3_dinner(tab) }
    is_hidden = rng.below(2) == 0
    if is_hidden { tab.hide() }
    opened = scene.shuffle_breakfasts(edit rng)
    if is_hidden { tab.show() }
    wait(1s)

    (kims, due) = (scene.written(), scene.due_entries())
    now = on_round(scene.kim, scene.biscuit, 5, :breakfast).tick.outcome
    for _ in 0..2 {
      if tab.is_visible(press.button) { tab.click(press.button) }
    }

    if opened != 5 or (press is :call and now != :threw_up) {
      expect scene.written() == kims and scene.due_entries() == due
      expect press is :call or tab.value("Note for the diary") == foam
      return
    }

    others = kims.filter(it => not it.starts_with("5 breakfast"))
    saved = "{(now else never).name} by sam. {foam}"
    match press {
      :note => expect scene.written() == others + ["5 breakfast: {saved}"]
      :move => expect scene.written() == (others + ["3 dinner: {saved}"]).sorted()
      :clear => expect scene.written() == others
      :call => expect scene.due_entries() == due.filter(it => it == "4 breakfast")
    }
  })
}
