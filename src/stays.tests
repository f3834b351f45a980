import test_tabs { css }
import server/scenarios { TestClient }
import ./account { joined }
import ./kennel { march }
import ./main { play }
import ./pets { add_pet }

with scenarios

pub fn in_march(first: Int, last: Int) -> Plan {
  Plan { arrives: march(first), leaves: march(last) }
}

pub fn booked(owner: TestClient, pet_id: Str, plan: Plan) -> StaySummary {
  StaySummary { id: owner.send(Server.stays.book(pet_id, plan)), plan, status: :booked }
}

test "an owner books a stay, moves it and cancels it" with test_tabs {
  play(() => {
    ann = joined("ann")
    tab = ann.open_tab("/pets/{add_pet(ann, "Biscuit")}")
    tab.click("Book a stay")
    tab.type("Arrives", "2027-03-05")
    tab.type("Goes home", "2027-03-08")
    tab.click("Book")
    expect tab.texts(css(".stay-dates")) == ["Mar 5 – Mar 8, 2027"]
    expect tab.is_visible("3 nights · Breakfast and dinner")

    tab.click("Change Biscuit's stay from Mar 5")
    tab.type("Goes home", "2027-03-06")
    tab.type("Meals", "Dinner only")
    tab.click("Save")
    expect tab.is_visible("1 night · Dinner only")

    tab.click("Cancel Biscuit's stay from Mar 5")
    tab.click("Cancel the stay")
    expect tab.is_visible("No stays are booked yet.")
  })
}

test "a booking that's in the past, backward or on top of another is explained" with test_tabs {
  play(() => {
    ann = joined("ann")
    pet_id = add_pet(ann, "Biscuit")
    _ = booked(ann, pet_id, in_march(10, 15))
    tab = ann.open_tab("/pets/{pet_id}")
    tab.click("Book a stay")
    tab.type("Goes home", "2027-03-11")
    mistakes = [
      ("2027-02-28", "That day has already passed."),
      ("2027-03-12", "A stay can't end before it begins."),
      ("2027-03-09", "Biscuit already has a stay on some of those days."),
    ]

    for (arrives, message) in mistakes {
      tab.type("Arrives", arrives)
      tab.click("Book")
      expect tab.has_text(css("dialog"), message)
    }
  })
}

test "stays may touch, but can't be moved onto each other or into the past" {
  play(() => {
    ann = joined("ann")
    pet_id = add_pet(ann, "Biscuit")
    (later, earlier) = (booked(ann, pet_id, in_march(5, 9)), booked(ann, pet_id, in_march(1, 5)))
    expect ann.send(Server.pets.one(pet_id)).stays == [earlier, later]
    expect ann.send(Server.stays.replan(later.id, Edit.of(later.plan, in_march(4, 9)))) fails e
      and e.message.contains("already has a stay")
    backdated = Plan { ..earlier.plan, arrives: march(1).plus_days(-1) else never }
    expect ann.send(Server.stays.replan(earlier.id, Edit.of(earlier.plan, backdated))) fails e
      and e.message == "That day has already passed."
  })
}

test "an owner can book most of a year's day care for two dogs, but can't book without end" {
  set_time_limit(5m)
  play(() => {
    (ann, bo) = (joined("ann"), joined("bo"))
    dogs = [add_pet(ann, "Biscuit"), add_pet(ann, "Pepper")]
    first = booked(ann, dogs[0], day_visit(0))
    for i in 1..600 { _ = booked(ann, dogs[i % 2], day_visit(i / 2)) }
    expect booked(ann, dogs[1], day_visit(300)) fails e and e.message.contains("600 bookings")
    _ = booked(bo, add_pet(bo, "Moss"), day_visit(300))

    ann.send(Server.stays.cancel(Seen.of(first)))
    _ = booked(ann, dogs[1], day_visit(300))
  })
}

pub fn day_visit(days_ahead: Int) -> Plan {
  day = march(1).plus_days(days_ahead) else never
  Plan { arrives: day, leaves: day }
}

test "another owner can't book, move or cancel a pet's stay" {
  play(() => {
    (ann, bo) = (joined("ann"), joined("bo"))
    pet_id = add_pet(ann, "Biscuit")
    stay = booked(ann, pet_id, in_march(5, 9))
    expect bo.send(Server.stays.book(pet_id, in_march(20, 21))) fails e and e.kind is :not_found
    expect bo.send(Server.stays.replan(stay.id, Edit.of(stay.plan, in_march(5, 6)))) fails e
      and e.kind is :not_found
    expect bo.send(Server.stays.cancel(Seen.of(stay))) fails e and e.kind is :not_found
  })
}

test "a pet can be removed only while it has no stays" with test_tabs {
  play(() => {
    ann = joined("ann")
    pet_id = add_pet(ann, "Biscuit")
    stay = booked(ann, pet_id, in_march(5, 9))
    expect ann.send(Server.pets.remove(pet_id)) fails e and e.message.contains("has stays")
    ann.send(Server.stays.cancel(Seen.of(stay)))
    tab = ann.open_tab("/pets/{pet_id}")
    tab.click("Remove")
    tab.click("Remove Biscuit")
    expect tab.is_visible("Who's coming to stay?")
  })
}
