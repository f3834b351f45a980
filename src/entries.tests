import calls
import random
import tasks
import test_tabs { css }
import server/scenarios { TestClient, wait }
import ../share/care { Slot }
import ../share/plan { Plan }
import ./account { joined, signed_in }
import ./desk { Boarder, checked_in, send_home }
import ./kennel { march }
import ./main { play }
import ./people { invited }
import ./pets { add_pet }
import ./stays { booked, in_march }

with scenarios

fn blank(day: Int, slot: Slot) -> Tick { Tick { date: march(day), slot, outcome: none } }

// Fills in an entry that's missing, for a day in March.
pub fn tick_off(
  staff: TestClient,
  pet: Boarder,
  day: Int,
  slot: Slot,
  outcome: Outcome,
  note: Str = "",
) {
  staff.send(Server.entries.record(pet.stay_id, Seen.of(blank(day, slot)), outcome))
  if not note.is_empty() {
    seen = on_round(staff, pet, day, slot)
    _ = staff.send(Server.entries.set_note(pet.stay_id, seen, Edit.of("", note)))
  }
}

pub fn on_round(staff: TestClient, pet: Boarder, day: Int, slot: Slot) -> ShownEntry {
  rows = staff.send(Server.entries.round(march(day))).rows
  row = rows.first_where(it => it.guest.stay.id == pet.stay_id) else never
  row.entries.first_where(it => it.tick.slot == slot) else never
}

// Changes what was ticked, or with none, clears it.
pub fn correct(staff: TestClient, pet: Boarder, day: Int, slot: Slot, outcome: Outcome?) {
  entry = on_round(staff, pet, day, slot)
  match outcome {
    some(right) => staff.send(Server.entries.record(pet.stay_id, Seen.of(entry.tick), right))
    none => staff.send(Server.entries.clear(pet.stay_id, Seen.of(entry)))
  }
}

test "an entry that can't be true is refused, with the reason" {
  play(() => {
    (ann, sam) = (joined("ann"), signed_in("admin"))
    wait(24h)
    pet = checked_in(ann, sam, "Biscuit")
    expect tick_off(sam, pet, 3, :dinner, :refused) fails e
      and e.message == "That day hasn't come yet."
    expect tick_off(sam, pet, 1, :dinner, :refused) fails e
      and e.message == "Biscuit wasn't here that day."
    expect tick_off(sam, pet, 2, :lunch, :refused) fails e
      and e.message == "Biscuit isn't booked for that meal."
    expect tick_off(sam, pet, 2, :dinner, :played) fails e
      and e.message == "That isn't how a meal can go."
  })
}

test "only staff write entries, and only while the pet is staying" {
  play(() => {
    (ann, sam) = (joined("ann"), signed_in("admin"))
    pet = checked_in(ann, sam, "Biscuit")
    expect tick_off(ann, pet, 1, :dinner, :ate_all) fails e and e.kind is :forbidden
    send_home(sam, pet)
    expect tick_off(sam, pet, 1, :dinner, :ate_all) fails e
      and e.message == "Biscuit has already gone home."

    pet_id = add_pet(ann, "Moss")
    early = Boarder { pet_id, stay_id: booked(ann, pet_id, in_march(1, 2)).id }
    expect tick_off(sam, early, 1, :dinner, :ate_all) fails e
      and e.message == "Moss hasn't been checked in yet."
  })
}

test "of two people who tick the same meal differently at once, one is told to look again" {
  play(() => {
    staff = [invited("sam", :staff).0, signed_in("admin")]
    pet = checked_in(joined("ann"), staff[0], "Biscuit")
    outcomes: [Outcome] = [:refused, :ate_all]
    simulate(only: [], () => {
      replies = tasks.map_index(2, i => {
        staff[i].post_call(
          Server.entries.record(pet.stay_id, Seen.of(blank(1, :breakfast)), outcomes[i])
        )
      })

      winner = replies.find_where(reply => reply.status() == 200) else never
      expect replies[1 - winner].contains("Someone else has just changed that entry")
      expect staff[0].send(Server.entries.round(none)).rows[0].entries[0].tick.outcome
        == outcomes[winner]
    })
  })
}

// ## Through the page

test "the round counts what's ticked, among the pets who have that meal" with test_tabs {
  play(() => {
    (ann, sam) = (joined("ann"), signed_in("admin"))
    tab = sam.open_tab("/round")
    expect tab.is_visible("Nobody to look after")
    _ = checked_in(ann, sam, "Pepper")
    puppy = booked(ann, add_pet(ann, "Biscuit"), Plan { ..in_march(1, 9), meals: :three })
    sam.send(Server.desk.check_in(Seen.of(puppy)))

    tab.reload()
    expect tab.texts(css("h3")) == ["Biscuit", "Pepper"]
    tab.click("Biscuit: Ate it all")
    tab.click("Biscuit: Refused")
    expect tab.texts(css("[aria-pressed=true]")) == ["Refused"]
    expect tab.texts(css(".progress")) == ["1/2", "0/2", "0/1", "0/2", "0/2"]
    tab.click(css("[role=tab]:nth-child(3)"))
    expect tab.texts(css("h3")) == ["Biscuit"] and tab.count(css("[aria-pressed=true]")) == 0
  })
}

test "a slip of the finger can be put right before its reply has come" with test_tabs {
  play(() => {
    sam = signed_in("admin")
    _ = checked_in(joined("ann"), sam, "Biscuit")
    tab = sam.open_tab("/round")
    tab.set_network(:late_request(3s))
    tab.click("Biscuit: Ate it all")
    wait(1s)
    tab.click("Biscuit: Refused")
    wait(20s)
    expect sam.send(Server.entries.round(none)).rows[0].entries[0].tick.outcome == :refused
    expect not tab.has_text(css("body"), "Someone else")
  })
}

test "however slow the network is, what's saved is what was tapped last" (seed: u64)
    with test_tabs {
  set_time_limit(5m)
  play(() => {
    (ann, sam) = (joined("ann"), signed_in("admin"))
    names: [Str] = ["Biscuit", "Pepper"]
    for name in names { _ = checked_in(ann, sam, name) }
    tab = sam.open_tab("/round")

    // Each pet's breakfast, and then its morning play.
    var rng = random.new(seed), tapped = List<Outcome?>.filled(4, none)
    for _ in 0..6 {
      (pet, slot) = (rng.below(2), rng.below(2))
      tab.click(css("[role=tab]:nth-child({slot + 1})"))

      // It's optional since these taps may wait behind an earlier one until the next is set.
      tab.set_network(
        if rng.below(2) == 0 { :late_request(3s) } else { :late_reply(3s) },
        optional: true,
      )
      for _ in 0..=rng.below(4) {
        outcome = Outcome.all.filter(it => it.kind == Slot.all[slot].kind)[rng.below(3)]
        tab.click("{names[pet]}: {outcome.label}")
        tapped[pet * 2 + slot] = outcome
        wait(600ms)
      }
    }

    wait(30s)
    rows = sam.send(Server.entries.round(none)).rows
    expect rows.flat_map(row => row.entries[..2].map(it => it.tick.outcome)) == tapped
  })
}

test "ticks that are on their way don't undo a colleague's" with test_tabs {
  play(() => {
    (sam, tia) = (signed_in("admin"), invited("tia", :staff).0)
    pet = checked_in(joined("ann"), sam, "Biscuit")
    tab = sam.open_tab("/round")
    tab.set_network(:late_request(3s))
    tab.click("Biscuit: Ate it all")
    tick_off(tia, pet, 1, :breakfast, :threw_up)
    wait(1s)
    tab.click("Biscuit: Refused")
    wait(20s)
    expect tab.texts(css("[aria-pressed=true]")) == ["Threw up"]
    expect tab.has_text(css("body"), "Someone else has just changed that entry")
  })
}

test "staff go back to fill in yesterday, add a note, and clear the entry" with test_tabs {
  play(() => {
    (ann, sam) = (joined("ann"), invited("sam", :staff).0)
    _ = checked_in(ann, sam, "Biscuit")
    wait(24h)
    _ = checked_in(ann, sam, "Newcomer")
    tab = sam.open_tab("/round")
    tab.click("Day before")
    expect tab.texts(css("h3")) == ["Biscuit"] and tab.is_disabled("Day before")
    tab.click("Biscuit: Ate some")
    tab.click("Note for Biscuit")
    tab.type("Note for the diary", "Only the chicken.")
    tab.click("Save")
    tab.click("Biscuit: Ate it all")
    expect tab.is_visible("“Only the chicken.”") and tab.is_visible("Last saved by sam")
    expect sam.send(Server.entries.round(none)).rows[0].entries[0].tick.outcome is none

    tab.click("Note for Biscuit")
    tab.click("Clear this entry")
    expect tab.texts(css(".progress"))[0] == "0/1"
  })
}

test "a note isn't quoted as the words of whoever corrected its entry" with test_tabs {
  play(() => {
    (sam, tia) = (invited("sam", :staff).0, invited("tia", :staff).0)
    pet = checked_in(joined("ann"), sam, "Biscuit")
    tick_off(sam, pet, 1, :dinner, :refused, note: "I gave him his tablet.")
    correct(tia, pet, 1, :dinner, :ate_some)
    for address in ["/round", "/stays/{pet.stay_id}"] {
      tab = sam.open_tab(address)
      expect tab.is_visible("“I gave him his tablet.”") and tab.is_visible("Last saved by tia")
    }
  })
}

test "the round opens where it has got to, and starts afresh at midnight" with test_tabs {
  play(() => {
    sam = signed_in("admin")
    tick_off(sam, checked_in(joined("ann"), sam, "Biscuit"), 1, :morning_play, :played)
    wait(14h + 55m)
    tab = sam.open_tab("/round")
    expect tab.has_text(css("[aria-selected=true]"), "Afternoon play")
    wait(7m)
    expect tab.is_visible("Tuesday, March 2, 2027")
    expect tab.has_text(css("[aria-selected=true]"), "Breakfast")
  })
}

test "a correction can be made again after a look at another slot, while both are on their way"
    with test_tabs {
  play(() => {
    sam = signed_in("admin")
    _ = checked_in(joined("ann"), sam, "Biscuit")
    tab = sam.open_tab("/round")
    tab.set_network(:late_request(3s))
    for _ in 0..2 {
      for label in ["Ate it all", "Refused"] { tab.click("Biscuit: {label}") }
      for slot in [2, 1] { tab.click(css("[role=tab]:nth-child({slot})")) }
    }

    wait(20s)
    expect tab.texts(css("[aria-pressed=true]")) == ["Refused"]
  })
}
