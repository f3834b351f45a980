// Every tap on the round is saved, replaced by a later tap there, or shown as not saved.
import random
import test_tabs { BrowserTab, css }
import server/scenarios { wait }
import ../share/care { Outcome, Slot }
import ../share/conditions { Conditions }
import ./account { sign_in_by_form, signed_in }
import ./desk { Boarder, checked_in, send_home }
import ./entries { on_round, tick_off }
import ./main { play }
import ./people
import ./scene { Scene }

with scenarios, test_tabs

// Pepper is staying too, and Sam has the round open.
data Round { scene: Scene, pepper: Boarder, tab: BrowserTab }

fn Round.new() -> Round {
  scene = Scene(Conditions { sick_meals: 1 })
  pepper = checked_in(scene.ann, scene.sam, "Pepper")
  tab = scene.sam.open_tab("/round")
  Round { scene, pepper, tab }
}

fn warnings(tab: BrowserTab) -> List<Text> { tab.texts(css(".unsaved-tap strong")) }

const vomit = "Not saved: “Threw up” for Biscuit, Mar 5 · Breakfast."

test "a tap that's refused leaves a warning, until a tick is saved in its place" {
  set_time_limit(2m)
  play(() => {
    Round { scene, tab, .. } = Round()
    tab.set_network(:late_request(1500ms))
    tab.click("Biscuit: Threw up")
    tick_off(scene.kim, scene.biscuit, 5, :breakfast, :ate_all)
    wait(1520ms)
    tab.click("Pepper: Ate it all")
    tab.click(css("[role=tab]:nth-child(4)"))
    wait(5m)
    expect tab.has_text(css("body"), "Someone else has just changed that entry")
    expect warnings(tab) == [vomit]

    tab.click(css("[role=tab]:nth-child(1)"))
    tab.click("Biscuit: Threw up")
    expect warnings(tab).is_empty() and scene.due_entries() == ["5 breakfast"]
    expect not tab.has_text(css("body"), "Someone else")
  })
}

test "each tap that fails offline has its own warning" {
  play(() => {
    Round { scene, pepper, tab } = Round()
    tab.set_network(:offline)
    tab.click("Biscuit: Threw up")
    tab.click("Pepper: Refused")
    wait(40s)
    expect warnings(tab) == ["Not saved: “Refused” for Pepper, Mar 5 · Breakfast.", vomit]
    expect tab.texts(css(".unsaved-tap")).all(it => it.contains("The server can't be reached"))

    tab.set_network(:ok)
    wait(5s)
    tab.click("Pepper: Refused")
    expect on_round(scene.sam, pepper, 5, :breakfast).tick.outcome == :refused
    expect warnings(tab) == [vomit]
    tab.click("Dismiss: “Threw up” for Biscuit, Mar 5 · Breakfast")
    expect not tab.has_text(css("body"), "can't be reached") and warnings(tab).is_empty()
  })
}

test "a tap on a tick that a colleague made unnoticed is warned of, and the next is saved" {
  play(() => {
    Round { scene, tab, .. } = Round()
    tick_off(scene.kim, scene.biscuit, 5, :breakfast, :ate_all)
    wait(20s)
    tab.click("Biscuit: Threw up")
    tab.click("Pepper: Ate it all")
    expect warnings(tab) == [vomit] and scene.due_entries().is_empty()
    tab.click("Biscuit: Threw up")
    expect warnings(tab).is_empty() and scene.due_entries() == ["5 breakfast"]
  })
}

test "a warning outlasts other days and screens, even on a device that's full" {
  play(() => {
    Round { scene, tab, .. } = Round()
    tab.set_storage_full(each(false, true))
    tab.set_network(:late_request(1500ms))
    tab.click("Biscuit: Threw up")
    tick_off(scene.kim, scene.biscuit, 5, :breakfast, :ate_all)
    expect warnings(tab).is_empty()
    tab.click("Day before")
    wait(5s)
    tab.click("Biscuit: Threw up")
    expect warnings(tab) == [vomit] and scene.due_entries() == ["4 breakfast"]
    tab.click("Front desk")
    expect warnings(tab) == [vomit]
  })
}

test "a warning outlasts a reload, and a tap that the reload cut off gets one too" {
  play(() => {
    Round { scene, pepper, tab } = Round()
    tab.set_network(:late_request(1500ms))
    tab.click("Pepper: Refused")
    send_home(scene.kim, pepper)
    wait(5s)
    tab.set_network(:lost_request(1))
    tab.click("Biscuit: Threw up")
    tab.reload()
    peppers = "Not saved: “Refused” for Pepper, Mar 5 · Breakfast."
    expect warnings(tab)
      == ["May not be saved: “Threw up” for Biscuit, Mar 5 · Breakfast.", peppers]
    expect tab.has_text(css(".unsaved-taps"), "Pepper has already gone home.")
    tab.click("Biscuit: Threw up")
    expect warnings(tab) == [peppers]
  })
}

test "failed taps in one place are each shown once, even if another day can't be loaded" {
  play(() => {
    Round { tab, .. } = Round()
    tab.set_network(:offline)
    for label in ["Threw up", "Refused", "Threw up"] { tab.click("Biscuit: {label}") }
    wait(40s)
    tab.click("Day before")
    wait(40s)
    expect warnings(tab) == [vomit, "Not saved: “Refused” for Biscuit, Mar 5 · Breakfast."]
  })
}

test "a tap as the session ends has its warning once they've signed in again" {
  play(() => {
    (Round { tab, .. }, admin) = (Round(), signed_in("admin"))
    sam = admin.send(Server.people.list()).first_where(it => it.name == "sam") else never
    tab.set_network(:late_request(1500ms))
    tab.click("Biscuit: Threw up")
    for is_disabled in [true, false] { admin.send(Server.people.set_disabled(sam.id, is_disabled)) }
    wait(5s)
    sign_in_by_form(tab, "sam", "a-password")
    expect warnings(tab) == [vomit]
  })
}

// ## Whatever goes wrong

data Meal { pet: Text, day: Int, slot: Slot }

// Kim only fills in what's empty, and as Sam never does, so she undoes no tap that was saved.
test "whatever the network and a colleague do, each place's last tap is saved or shown as not" (
  seed: u64,
) {
  set_time_limit(5m)
  play(() => {
    var rng = random.new(seed), last_taps = Map<Meal, Outcome>(), is_offline = false
    Round { scene, pepper, tab } = Round()
    pets = Map.of([("Biscuit", scene.biscuit), ("Pepper", pepper)], it => (Text(it.0), it.1))
    for _ in 0..16 {
      slot: Slot = if rng.below(3) == 0 { :dinner } else { :breakfast }
      tab.click(css("[role=tab]:nth-child({if slot is :dinner { 4 } else { 1 }})"))
      day = if tab.is_visible("Back to today") { 4 } else { 5 }
      meal = Meal {
        pet: if day == 4 or rng.below(2) == 0 { "Biscuit" } else { "Pepper" },
        day,
        slot,
      }

      pet = pets.get(meal.pet) else never
      match rng.below(12) {
        0 => {
          is_offline = not is_offline
          tab.set_network(if is_offline { :offline } else { :ok })
        }
        1 | 2 if not is_offline => tab.set_network(
          match rng.below(3) {
            0 => :late_request(1500ms)
            1 => :late_reply(3s)
            else => :lost_request(1)
          },
          optional: true,
        )
        3 if not is_offline => {
          tab.click(if day == 5 { "Day before" } else { "Day after" })
          wait(10s)
        }
        4 if is_offline => wait(35s)
        else => {
          outcome = [Outcome.ate_all, Outcome.refused, Outcome.threw_up][rng.below(3)]
          tab.click("{meal.pet}: {outcome.label}")
          last_taps[meal] = outcome
        }
      }

      if rng.below(3) == 0 and on_round(scene.kim, pet, day, slot).tick.outcome is none {
        _ = tick_off(scene.kim, pet, day, slot, :ate_some) catch _ {}
      }

      wait(if rng.below(3) == 0 { 2s } else { 800ms })
    }

    wait(45s)
    for meal, outcome in last_taps {
      saved = on_round(scene.kim, pets.get(meal.pet) else never, meal.day, meal.slot).tick.outcome
      warning = "Not saved: “{outcome.label}” for {meal.pet}, Mar {meal.day} · {meal.slot.label}."
      expect saved == outcome or warnings(tab).has(warning)
    }
  })
}
