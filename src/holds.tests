// Staff take a card, so that two of them don't ring one owner at once.
import calls { ExportCall }
import tasks
import test_tabs { css }
import server/scenarios { becomes_true, kill, move_clock, start, wait }
import ../share/call_outcome { CallOutcome }
import ../share/conditions { Conditions }
import ./account { signed_in }
import ./desk { checked_in, checked_in_again, send_home }
import ./entries { correct, tick_off }
import ./main { play }
import ./phone_calls { first_call }
import ./scene { Scene }

with scenarios

// Biscuit's card has two reasons, and is free.
fn free_card() -> Scene {
  scene = Scene(Conditions { refused_meals: 1, poor_meals: 1 })
  scene.feed(5, [:refused])
  scene
}

fn Scene.taking(self) -> ExportCall<()> { Server.phone_calls.take_card(@biscuit.stay_id) }

fn Scene.letting_go(self) -> ExportCall<()> { Server.phone_calls.let_go(@biscuit.stay_id) }

fn Scene.holder(self) -> Text? { @sam.send(Server.phone_calls.due())[0].holder?.name }

const sam_has_it = "sam has this card, and is calling about Biscuit."
const kim_has_it = "kim has this card, and is calling about Biscuit."

test "a card is its taker's for 15 minutes, even after a restart" {
  play(() => {
    scene = free_card()
    scene.sam.send(scene.taking())
    if each(false, true) {
      kill()
      start([])
    }

    wait(14m)
    expect scene.kim.send(Server.phone_calls.due())[0].holder is some(holder)
      and holder.name == "sam"
      and not holder.is_me
    phoning = [CallOutcome.spoke, :left_message, :no_answer].map(it => first_call(scene.kim, it))
    for refused in [scene.taking(), scene.letting_go()] + phoning {
      expect scene.kim.send(refused) fails e and e.message == sam_has_it
    }

    wait(1m)
    scene.kim.send(scene.taking())
    for refused in [first_call(scene.sam), scene.letting_go()] {
      expect scene.sam.send(refused) fails e and e.message == kim_has_it
    }

    expect scene.sam.send(Server.phone_calls.recent()).is_empty()
  })
}

test "the 15 minutes run from the latest press" with test_tabs {
  set_time_limit(2m)
  play(() => {
    scene = free_card()
    tab = scene.sam.open_tab("/calls")
    tab.click("I'm calling about Biscuit")
    wait(10m)
    tab.click("I'm calling about Biscuit")
    wait(14m)
    expect scene.holder() == "sam"
    wait(1m)
    expect scene.holder() is none
  })
}

test "any call about the pet frees its card, and anyone may tell the owner in person" {
  play(() => {
    scene = free_card()
    scene.sam.send(scene.taking())
    if each(true, false) {
      scene.kim.send(first_call(scene.kim, :in_person))
    } else {
      scene.call(:no_answer)
    }

    expect scene.holder() is none
    scene.kim.send(first_call(scene.kim))
  })
}

test "a card stays taken through a slip, but not through a check-out" {
  play(() => {
    scene = free_card()
    scene.sam.send(scene.taking())
    correct(scene.kim, scene.biscuit, 5, :breakfast, :ate_all)
    expect scene.sam.send(scene.taking()) fails e and e.message.contains("no longer due")
    goes_home = each(false, true)
    if goes_home {
      send_home(scene.kim, scene.biscuit)
      _ = checked_in_again(scene.kim, scene.biscuit)
    }

    correct(scene.kim, scene.biscuit, 5, :breakfast, :refused)
    expect (scene.holder() is none) == goes_home
  })
}

test "taking one pet's card leaves another's free, and a call about that one frees nothing" {
  play(() => {
    scene = free_card()
    alfie = checked_in(scene.ann, scene.kim, "Alfie", Conditions { refused_meals: 1 })
    tick_off(scene.kim, alfie, 5, :breakfast, :refused)
    scene.sam.send(scene.taking())
    scene.kim.send(first_call(scene.kim))
    expect scene.holder() == "sam"
  })
}

test "of three people who take a free card at once, one gets it" {
  play(() => {
    scene = free_card()
    staff = [copy scene.sam, copy scene.kim, signed_in("admin")]
    simulate(only: [], () => {
      replies = tasks.map_index(staff.size, i => staff[i].post_call(scene.taking()))
      has_it = staff.map(it => it.send(Server.phone_calls.due())[0].holder?.is_me == true)
      expect has_it.count(it => it) == 1
      expect replies.map(reply => not reply.contains("has this card")) == has_it
    })
  })
}

test "a call that's logged as the card is taken comes either first, or not at all" {
  play(() => {
    scene = free_card()
    presses = [
      scene.sam.new_call(scene.taking()),
      scene.kim.new_call(first_call(scene.kim, :no_answer)),
    ]
    simulate(only: [], () => {
      replies = tasks.map_index(presses.size, i => presses[i].send())
      expect scene.holder() == "sam"
      expect scene.kim.send(Server.phone_calls.recent()).is_empty()
        == replies[1].contains(sam_has_it)
    })
  })
}

test "other staff see who has a card, until it's let go or the time is up" with test_tabs {
  set_time_limit(2m)
  play(() => {
    scene = free_card()
    (sams, kims) = (scene.sam.open_tab("/calls"), scene.kim.open_tab("/calls", browser: "phone"))
    wait(30s)
    sams.click("I'm calling about Biscuit")
    expect sams.has_text(css(".holder"), "You have this card until 9:15")
    expect becomes_true(15s, () => kims.count(css(".holder")) == 1)
    expect kims.has_text(css(".holder"), "sam has this card until 9:15")
    expect kims.count(css(".taking button")) == 0

    kims.click("Log the call about Biscuit")
    kims.click("Spoke to the owner")
    kims.type("What was agreed?", "Try warm chicken.")
    kims.click("Save call")
    expect kims.has_text(css("form"), sam_has_it)

    if each(true, false) { sams.click("Let it go: Biscuit's card") } else { wait(15m) }
    expect becomes_true(15s, () => kims.is_visible("I'm calling about Biscuit"))
    expect kims.count(css(".holder")) == 0
    kims.click("Save call")
    expect kims.is_visible("Nobody needs a call") and kims.is_visible("Try warm chicken.")
  })
}

test "a device whose clock is ahead still shows who has a card" with test_tabs {
  play(() => {
    scene = free_card()
    move_clock(-1h)
    scene.sam.send(scene.taking())
    tab = scene.kim.open_tab("/calls")
    wait(5s)
    expect tab.has_text(css(".holder"), "sam has this card") and tab.count(css("#notices > *")) == 0
  })
}
