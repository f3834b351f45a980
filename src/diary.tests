import calls { Seen }
import test_tabs { css }
import server/scenarios { wait }
import ../share/conditions { Conditions }
import ./account { joined, signed_in }
import ./desk { checked_in, send_home }
import ./entries { correct, tick_off }
import ./main { play }
import ./pets { add_pet, choose }
import ./phone_calls { first_call }
import ./scene { Scene }
import ./stays { booked, in_march }

with scenarios

test "an owner reads each day of the diary, and totals that leave out what's missing"
    with test_tabs {
  play(() => {
    scene = Scene(Conditions {})
    scene.feed(4, [:ate_all, :refused, :ate_some])
    tick_off(scene.sam, scene.biscuit, 1, :morning_play, :played)
    tick_off(scene.sam, scene.biscuit, 1, :afternoon_play, :distressed)
    tick_off(scene.sam, scene.biscuit, 4, :afternoon_play, :no_play)
    tick_off(scene.sam, scene.biscuit, 5, :morning_play, :played_a_bit, note: "Found the ball.")

    tab = scene.ann.open_tab("/")
    expect tab.is_visible("Goes home Mar 9")
    expect tab.texts(css(".glance-day:not([aria-hidden]) small")) == ["Wed 3", "Thu 4", "Fri 5"]
    tab.click("Read Biscuit's diary")
    expect tab.texts(css(".stats dd")) == ["1 of 3", "2 of 4", "0"]
    expect tab.texts(css(".day h2"))
      == ["Friday, Mar 5", "Thursday, Mar 4", "Wednesday, Mar 3", "Tuesday, Mar 2", "Monday, Mar 1"]
    lines = tab.texts(css(".day .how"))
    expect lines[..4] == ["Ate some", "Played a bit", "Nothing yet", "Nothing yet"]
    expect lines[4..8] == ["Ate it all", "Not recorded", "No play", "Refused"]
    expect tab.is_visible("“Found the ball.”")

    expect tab.count(css(".glance .tone-bad")) == 3
      and tab.count(css(".glance .tone-missing")) == 13
    expect tab.count(css(`.tone-bad[aria-label="Mar 4, Dinner: Refused"]`)) == 1
  })
}

test "an owner sees that a call is due, and then the call as it was logged" with test_tabs {
  play(() => {
    scene = Scene(Conditions { refused_meals: 2, sick_meals: 1 })
    scene.feed(1, [:refused, :refused])
    scene.sam.send(first_call(scene.sam, :no_answer))
    tab = scene.ann.open_tab("/stays/{scene.biscuit.stay_id}")
    expect tab.texts(css(".due"))
      == ["A call is due: “Call me if Biscuit refuses 2 meals in a row.”"]

    scene.sam.send(first_call(scene.sam, :left_message, note: "Asked about treats."))
    correct(scene.sam, scene.biscuit, 1, :dinner, :ate_all)
    tab.reload()
    expect tab.count(css(".due")) == 0 and tab.texts(css(".stats dd"))[2] == "1"
    expect tab.texts(css(".logged-call .badge")) == ["Left a message", "No answer"]
    expect tab.is_visible("Asked about treats.")
    tab.click(css(".logged-call:first-child summary"))
    expect tab.texts(css(".logged-call:first-child .evidence strong")) == ["Refused", "Refused"]
  })
}

test "an owner's card leads to the latest diary, even after a check-out by mistake" with test_tabs {
  play(() => {
    (ann, sam) = (joined("ann"), signed_in("admin"))
    cut_short = checked_in(ann, sam, "Biscuit")
    send_home(sam, cut_short)
    stay = booked(sam, cut_short.pet_id, in_march(1, 3))
    sam.send(Server.desk.check_in(Seen.of(stay)))
    wait(48h)
    send_home(sam, cut_short)

    tab = ann.open_tab("/")
    tab.click("Read Biscuit's diary")
    expect tab.address() == "/stays/{cut_short.stay_id}"
    expect tab.texts(css(".day h2")) == ["Wednesday, Mar 3", "Tuesday, Mar 2", "Monday, Mar 1"]
  })
}

test "a diary is empty before its stay, and stays as it was afterward" {
  play(() => {
    scene = Scene(Conditions {})
    Scene { ann, sam, biscuit, .. } = scene
    coming = booked(ann, add_pet(ann, "Moss"), in_march(5, 9))
    expect ann.send(Server.diary.of_stay(coming.id)).days.is_empty()

    scene.feed(1, [:refused])
    send_home(sam, biscuit)
    wait(48h)
    choose(ann, biscuit.pet_id, Conditions { refused_meals: 1 })
    past = ann.send(Server.diary.of_stay(biscuit.stay_id))
    expect past.days.size == 5 and past.due.is_empty()
    expect joined("bo").send(Server.diary.of_stay(biscuit.stay_id)) fails e and e.kind is :not_found
  })
}
