// A pet has one card, however many reasons there are to call about it.
import test_tabs { css }
import server/scenarios { becomes_true, wait }
import ../share/conditions { Conditions }
import ./account { joined }
import ./desk { checked_in }
import ./entries { tick_off }
import ./main { play }
import ./people { invited }
import ./phone_calls { Scene, first_call }

with scenarios

// March 4 gave four reasons to call about Biscuit.
fn bad_day() -> Scene {
  scene =
    Scene(Conditions { refused_meals: 2, poor_meals: 2, days_without_play: 1, upset_playtimes: 1 })

  scene.feed(4, [:refused, :refused])
  tick_off(scene.sam, scene.biscuit, 4, :afternoon_play, :distressed)
  scene
}

test "one bad day makes one card, which shows all of each reason" with test_tabs {
  play(() => {
    tab = bad_day().sam.open_tab("/calls")
    expect tab.texts(css(".due-call h2")) == ["Biscuit"] and tab.texts(css(".due-count")) == ["1"]
    expect tab.is_visible("4 reasons to call")
    expect tab.texts(css(".request")) == [
      "“Call me if Biscuit refuses 2 meals in a row.”",
      "“Call me if Biscuit eats poorly at 2 meals in a row.”",
      "“Call me if Biscuit goes a day without play.”",
      "“Call me if Biscuit is distressed at a playtime.”",
    ]

    expect tab.texts(css(".run")) == [
      "That's 2 meals so far.",
      "That's 2 meals so far.",
      "That's 1 day so far.",
      "That's 1 playtime so far.",
    ]

    expect tab.texts(css(".reason .evidence strong"))
      == ["Refused", "Refused", "Refused", "Refused", "Distressed", "Distressed"]
  })
}

test "a card stands where its first reason would" with test_tabs {
  play(() => {
    (ann, sam) = (joined("ann"), invited("sam", :staff).0)
    chosen = Conditions { refused_meals: 1, upset_playtimes: 1 }
    [moss, biscuit, juniper] =
      ["Moss", "Biscuit", "Juniper"].map(name => checked_in(ann, sam, name, chosen)) else never
    wait(72h)
    tick_off(sam, moss, 1, :breakfast, :refused)
    sam.send(first_call(sam, :no_answer))
    tick_off(sam, biscuit, 2, :breakfast, :refused)
    tick_off(sam, juniper, 4, :breakfast, :refused)
    tab = sam.open_tab("/calls")
    expect tab.texts(css(".due-call h2")) == ["Biscuit", "Juniper", "Moss"]

    tick_off(sam, moss, 3, :morning_play, :distressed)
    expect becomes_true(15s, () => tab.texts(css(".due-call h2")) == ["Biscuit", "Moss", "Juniper"])
    expect tab.texts(css(".due-call:nth-child(2) .request"))
      == ["“Call me if Moss is distressed at a playtime.”", "“Call me if Moss refuses a meal.”"]
    expect tab.texts(css(".due-count")) == ["3"]
  })
}
