// A pet has one card, however many reasons there are to call about it.
import calls { Edit }
import test_tabs { css }
import server/scenarios { becomes_true, wait }
import ../share/conditions { Conditions, Sign }
import ./account { joined }
import ./desk { checked_in, send_home }
import ./entries { correct, tick_off }
import ./main { play }
import ./people { invited }
import ./pets { choose }
import ./phone_calls { first_call }
import ./scene { Scene, watchful }

with scenarios

// March 4 gave four reasons to call about Biscuit.
fn bad_day() -> Scene {
  scene =
    Scene(Conditions { refused_meals: 2, poor_meals: 2, days_without_play: 1, upset_playtimes: 1 })

  scene.feed(4, [:refused, :refused])
  scene.add_distress()
  scene
}

test "one bad day makes one card, which shows all of each reason" with test_tabs {
  play(() => {
    tab = bad_day().sam.open_tab("/calls")
    expect tab.texts(css(".due-call h2")) == ["Biscuit"] and tab.texts(css(".due-count")) == ["1"]
    expect tab.is_visible("4 reasons to call")
    expect tab.texts(css(".request")) == [
      "“Call me if Biscuit refuses 2 meals in a row.”",
      "“Call me if Biscuit eats poorly at 2 meals in a row.”",
      "“Call me if Biscuit goes a day without play.”",
      "“Call me if Biscuit is distressed at a playtime.”",
    ]

    expect tab.texts(css(".run")) == [
      "That's 2 meals so far.",
      "That's 2 meals so far.",
      "That's 1 day so far.",
      "That's 1 playtime so far.",
    ]

    expect tab.texts(css(".reason .evidence strong"))
      == ["Refused", "Refused", "Refused", "Refused", "Distressed", "Distressed"]
  })
}

test "a card stands where its first reason would" with test_tabs {
  play(() => {
    (ann, sam) = (joined("ann"), invited("sam", :staff).0)
    chosen = Conditions { refused_meals: 1, upset_playtimes: 1 }
    [moss, biscuit, juniper] =
      ["Moss", "Biscuit", "Juniper"].map(name => checked_in(ann, sam, name, chosen)) else never
    wait(72h)
    tick_off(sam, moss, 1, :breakfast, :refused)
    sam.send(first_call(sam, :no_answer))
    tick_off(sam, biscuit, 2, :breakfast, :refused)
    tick_off(sam, juniper, 4, :breakfast, :refused)
    tab = sam.open_tab("/calls")
    expect tab.texts(css(".due-call h2")) == ["Biscuit", "Juniper", "Moss"]

    tick_off(sam, moss, 3, :morning_play, :distressed)
    expect becomes_true(15s, () => tab.texts(css(".due-call h2")) == ["Biscuit", "Moss", "Juniper"])
    expect tab.texts(css(".due-call:nth-child(2) .request"))
      == ["“Call me if Moss is distressed at a playtime.”", "“Call me if Moss refuses a meal.”"]
    expect tab.texts(css(".due-count")) == ["3"]
  })
}

// ## Attempts

test "a card shows each attempt once, and names its reasons unless that's all of them"
    with test_tabs {
  play(() => {
    scene = bad_day()
    wait(1h)
    scene.sam.send(scene.call_about(Sign.all, :no_answer))
    wait(30m)
    refusal = copy scene.due_reasons()[0].reason
    scene.kim.send(
      Server.phone_calls.log(scene.biscuit.stay_id, [refusal], :no_answer, "It rang out.")
    )
    wait(5m)
    expect scene.sam.open_tab("/calls").texts(css(".attempt")) == [
      "No answer when sam tried (35 minutes ago).",
      "No answer when kim tried (5 minutes ago). About refused meals. It rang out.",
    ]
  })
}

// What each attempt on the card says after its time.
fn Scene.attempts_shown(self) -> List<Text> {
  lines = @sam.open_tab("/calls").texts(css(".attempt"))
  lines.map(line => Text((line.cut_text(").").1 else never).trim()))
}

test "an attempt is described by the reasons that are on the card now" with test_tabs {
  play(() => {
    scene = bad_day()
    scene.sam.send(scene.call_about([:upset_playtimes], :no_answer))
    scene.sam.send(scene.call_about([:refused_meals, :poor_meals], :no_answer))
    expect scene.attempts_shown() == ["About distress.", "About refused meals, poor meals."]
    scene.sam.send(scene.call_about([:poor_meals, :days_without_play, :upset_playtimes]))
    expect scene.attempts_shown() == [""]
    tick_off(scene.sam, scene.biscuit, 5, :morning_play, :played)
    tick_off(scene.sam, scene.biscuit, 5, :afternoon_play, :distressed)
    expect scene.attempts_shown() == ["About refused meals."]
  })
}

test "an attempt says which it was about of two runs under one condition" with test_tabs {
  play(() => {
    scene = Scene(Conditions { refused_meals: 1 })
    scene.feed(4, [:refused, :ate_all, :refused])
    for _ in 0..2 { scene.call(:no_answer) }
    expect scene.attempts_shown() == [
      "About refused meals from Mar 4 · Breakfast.",
      "About refused meals from Mar 5 · Breakfast.",
    ]
  })
}

test "two attempts that say the same are both shown" with test_tabs {
  play(() => {
    scene = bad_day()
    for _ in 0..2 { scene.sam.send(scene.call_about(Sign.all, :no_answer)) }
    expect scene.attempts_shown() == ["", ""]
  })
}

// ## One log for each call

const chicken = "Try warm chicken."
const refusals = "Refused meals, from Mar 4 · Breakfast"
const distress = "Distress, from Mar 4 · Afternoon play"

test "one call settles every reason, and is shown and counted once" with test_tabs {
  play(() => {
    scene = bad_day()
    tab = scene.open_call(note: chicken)
    tab.click("Save call")
    heading = "Biscuit: refused meals, poor meals, days without play, distress"
    expect tab.is_visible("Nobody needs a call")
    expect tab.texts(css(".logged-call p > strong")) == [heading]

    diary = scene.ann.open_tab("/stays/{scene.biscuit.stay_id}")
    expect diary.texts(css(".logged-call p > strong")) == [heading]
    expect diary.texts(css(".stats dd"))[2] == "1"
    diary.click(css(".logged-call summary"))
    expect diary.texts(css(".logged-call h3"))
      == ["Refused meals", "Poor meals", "Days without play", "Distress"]
    expect diary.count(css(".logged-call .evidence li")) == 6

    scene.feed(5, [:refused])
    expect scene.due_signs().is_empty()
    send_home(scene.sam, scene.biscuit)
  })
}

test "a reason that's unticked stays due, and the last can't be unticked" with test_tabs {
  play(() => {
    scene = bad_day()
    tab = scene.open_call(note: chicken)
    tab.click(distress)
    tab.click("Save call")
    expect scene.logged_signs() == [[:refused_meals, :poor_meals, :days_without_play]]
    expect tab.texts(css(".request")) == ["“Call me if Biscuit is distressed at a playtime.”"]
    expect send_home(scene.sam, scene.biscuit) fails e and e.message.contains("is still due")

    tab.click("Log the call about Biscuit")
    expect tab.is_checked(distress) and tab.is_disabled(distress)
    expect scene.sam.send(scene.call_about([])) fails e and e.message == "Tick at least one reason."
  })
}

test "no answer is an attempt at each ticked reason" {
  play(() => {
    scene = bad_day()
    scene.sam.send(scene.call_about([:refused_meals, :days_without_play], :no_answer))
    expect scene.due_reasons().map(due => (due.reason.condition.sign, Int(due.attempts.size)))
      == [(:poor_meals, 0), (:upset_playtimes, 0), (:refused_meals, 1), (:days_without_play, 1)]
  })
}

test "a reason that's sent twice is saved once" {
  play(() => {
    scene = bad_day()
    first = copy scene.due_reasons()[0].reason
    scene.sam.send(Server.phone_calls.log(scene.biscuit.stay_id, [first, first], :spoke, ""))
    expect scene.logged_signs() == [[:refused_meals]]
  })
}

fn two_refusals() -> Scene {
  scene = Scene(Conditions { refused_meals: 2, upset_playtimes: 1 })
  scene.feed(4, [:refused, :refused])
  scene
}

// Whether or not the page has heard of a change by the time that Save is pressed.
fn lag() -> Duration { each(0s, 15s) }

test "a reason that becomes due while the form is open isn't ticked" with test_tabs {
  play(() => {
    scene = two_refusals()
    tab = scene.open_call(note: chicken)
    scene.add_distress()
    wait(lag())
    tab.click("Save call")
    expect scene.due_signs() == [:upset_playtimes] and scene.logged_signs() == [[:refused_meals]]
  })
}

test "a reason that becomes due while the form is open can be ticked" with test_tabs {
  play(() => {
    scene = two_refusals()
    tab = scene.open_call(note: chicken)
    scene.add_distress()
    expect becomes_true(15s, () => tab.is_visible(distress)) and not tab.is_checked(distress)
    tab.click(distress)
    tab.click("Save call")
    expect scene.logged_signs() == [[:refused_meals, :upset_playtimes]]
  })
}

test "if a ticked reason is no longer due, nothing is saved, and the note stays" with test_tabs {
  play(() => {
    scene = two_refusals()
    scene.add_distress()
    tab = scene.open_call(note: chicken)
    correct(scene.kim, scene.biscuit, 4, each(:breakfast, :dinner), :ate_all)
    wait(lag())
    for _ in 0..2 {
      tab.click("Save call")
      expect tab.has_text(css("form"), "A ticked reason is no longer due.")
      expect scene.logged_signs().is_empty() and scene.due_signs() == [:upset_playtimes]
    }

    expect tab.value("What was agreed?") == chicken
    tab.click("{refusals} (no longer due)")
    tab.click("Save call")
    expect scene.logged_signs() == [[:upset_playtimes]] and tab.is_visible(chicken)
  })
}

type Change = later_entry | earlier_entry | note | condition

test "if what's behind a ticked reason changes, it's only saved at the next press" with test_tabs {
  play(() => {
    scene = two_refusals()
    tab = scene.open_call(note: chicken)
    scene.add_distress()
    match each(Change.all) {
      :later_entry => tick_off(scene.kim, scene.biscuit, 5, :breakfast, :refused)
      :earlier_entry => tick_off(scene.kim, scene.biscuit, 3, :dinner, :refused)
      :note => {
        seen = copy scene.due_reasons()[0].reason.evidence[0].entry
        _ = scene.kim.send(
          Server.entries.set_note(scene.biscuit.stay_id, seen, Edit.of("", "Limping."))
        )
      }
      :condition =>
        choose(scene.ann, scene.biscuit.pet_id, Conditions { refused_meals: 1, upset_playtimes: 1 })
    }

    wait(lag())
    tab.click("Save call")
    expect tab.has_text(css("form"), "has just changed") and scene.logged_signs().is_empty()
    tab.click("Save call")
    expect scene.logged_signs() == [[:refused_meals]] and tab.is_visible(chicken)
  })
}

test "if a ticked run is cut in two, only the first part stays ticked" with test_tabs {
  play(() => {
    scene = Scene(Conditions { refused_meals: 1 })
    scene.feed(4, [:refused, :refused, :refused])
    tab = scene.open_call(note: chicken)
    correct(scene.kim, scene.biscuit, 4, :dinner, :ate_all)
    tab.click("Save call")
    expect tab.is_checked(refusals) and not tab.is_checked("Refused meals, from Mar 5 · Breakfast")
    tab.click("Save call")
    expect scene.due_entries() == ["5 breakfast"]
  })
}

test "two ticked runs that join and then stop being due are listed once" with test_tabs {
  play(() => {
    scene = Scene(Conditions { refused_meals: 1, upset_playtimes: 1 })
    scene.feed(4, [:refused, :ate_all, :refused])
    scene.add_distress()
    tab = scene.open_call(note: chicken)
    correct(scene.kim, scene.biscuit, 4, :dinner, :refused)
    tab.click("Save call")
    scene.kim.send(scene.call_about([:refused_meals]))
    wait(15s)
    tab.click("{refusals} (no longer due)")
    tab.click("Save call")
    expect scene.logged_signs() == [[:refused_meals], [:upset_playtimes]]
  })
}

test "if a card goes while its form is open, the note is quoted" with test_tabs {
  play(() => {
    scene = two_refusals()
    tab = scene.open_call(note: chicken)
    correct(scene.kim, scene.biscuit, 4, :dinner, :ate_all)
    if each(true, false) { tab.click("Save call") }
    expect becomes_true(15s, () => tab.is_visible("Nobody needs a call"))
    expect tab.has_text(css("#notices"), chicken) and scene.logged_signs().is_empty()
  })
}

test "a call that the owner's new number takes away isn't logged, and is due when that's reached"
    with test_tabs {
  play(() => {
    scene = Scene(watchful)
    scene.feed(3, [:refused, :refused])
    tab = scene.open_call(note: chicken)
    choose(scene.ann, scene.biscuit.pet_id, Conditions { ..watchful, refused_meals: 3 })
    wait(20s)
    expect tab.is_visible("Nobody needs a call") and not tab.is_visible("Save call")
    expect tab.has_text(css("#notices"), chicken) and scene.logged_signs().is_empty()
    scene.feed(4, [:refused])
    expect scene.due_entries() == ["3 breakfast, 3 dinner, 4 breakfast"]
  })
}
