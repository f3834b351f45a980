import tasks
import server/scenarios { TestClient, wait }
import ./account { joined, signed_in }
import ./desk { Boarder, checked_in, send_home }
import ./kennel { march }
import ./main { play }
import ./people { invited }
import ./pets { add_pet }
import ./stays { booked, in_march }

with scenarios

fn blank(day: Int, slot: Slot) -> Tick { Tick { date: march(day), slot, outcome: none } }

// Fills in an entry that's missing, for a day in March.
pub fn tick_off(
  staff: TestClient,
  pet: Boarder,
  day: Int,
  slot: Slot,
  outcome: Outcome,
  note: Str = "",
) {
  staff.send(Server.entries.record(pet.stay_id, Seen.of(blank(day, slot)), outcome))
  if not note.is_empty() {
    _ = staff.send(Server.entries.set_note(pet.stay_id, blank(day, slot), Edit.of("", note)))
  }
}

test "an entry that can't be true is refused, with the reason" {
  play(() => {
    (ann, sam) = (joined("ann"), signed_in("admin"))
    wait(24h)
    pet = checked_in(ann, sam, "Biscuit")
    expect tick_off(sam, pet, 3, :dinner, :refused) fails e
      and e.message == "That day hasn't come yet."
    expect tick_off(sam, pet, 1, :dinner, :refused) fails e
      and e.message == "Biscuit wasn't here that day."
    expect tick_off(sam, pet, 2, :lunch, :refused) fails e
      and e.message == "Biscuit isn't booked for that meal."
    expect tick_off(sam, pet, 2, :dinner, :played) fails e
      and e.message == "That isn't how a meal can go."
  })
}

test "only staff write entries, and only while the pet is staying" {
  play(() => {
    (ann, sam) = (joined("ann"), signed_in("admin"))
    pet = checked_in(ann, sam, "Biscuit")
    expect tick_off(ann, pet, 1, :dinner, :ate_all) fails e and e.kind is :forbidden
    send_home(sam, pet)
    expect tick_off(sam, pet, 1, :dinner, :ate_all) fails e
      and e.message == "Biscuit has already gone home."

    pet_id = add_pet(ann, "Moss")
    early = Boarder { pet_id, stay_id: booked(ann, pet_id, in_march(1, 2)).id }
    expect tick_off(sam, early, 1, :dinner, :ate_all) fails e
      and e.message == "Moss hasn't been checked in yet."
  })
}

test "of two people who tick the same meal differently at once, one is told to look again" {
  play(() => {
    staff = [invited("sam", :staff).0, signed_in("admin")]
    pet = checked_in(joined("ann"), staff[0], "Biscuit")
    outcomes: [Outcome] = [:refused, :ate_all]
    simulate(only: [], () => {
      replies = tasks.map_index(2, i => {
        staff[i].post_call(
          Server.entries.record(pet.stay_id, Seen.of(blank(1, :breakfast)), outcomes[i])
        )
      })

      winner = replies.find_where(reply => reply.status() == 200) else never
      expect replies[1 - winner].contains("Someone else has just changed that entry")
      expect staff[0].send(Server.entries.round(none)).rows[0].entries[0].tick.outcome
        == outcomes[winner]
    })
  })
}
