import calls { Edit }
import tasks
import test_tabs { css }
import server/private_rows { Private }
import server/scenarios { TestClient, wait }
import ../share/conditions { Conditions }
import ../share/plan { Meals }
import ./account { joined, signed_in }
import ./main { play }
import ./pets { add_pet }
import ./stays { booked, in_march }
import ./kennel

with scenarios

pub data Boarder { pet_id: Text, stay_id: Text }

// Adds a pet, books it in from today until March 9, and checks it in.
pub fn checked_in(
  owner: TestClient,
  staff: TestClient,
  name: Str,
  conditions: Conditions = Conditions {},
  meals: Meals = :two,
) -> Boarder {
  pet_id = add_pet(owner, name, conditions)
  dates = in_march(owner.send(Server.kennel.today()).day, 9)
  stay = booked(owner, pet_id, Plan { ..dates, meals })
  staff.send(Server.desk.check_in(Seen.of(stay)))
  Boarder { pet_id, stay_id: stay.id }
}

pub fn stay_of(viewer: TestClient, pet_id: Str) -> StaySummary {
  copy viewer.send(Server.pets.one(pet_id)).stays[0]
}

pub fn send_home(staff: TestClient, pet: Boarder) {
  staff.send(Server.desk.check_out(Seen.of(stay_of(staff, pet.pet_id))))
}

// Books a pet that has gone home in from today until March 9, and checks it in.
pub fn checked_in_again(staff: TestClient, pet: Boarder, meals: Meals = :two) -> Boarder {
  dates = in_march(staff.send(Server.kennel.today()).day, 9)
  staff.send(Server.desk.check_in(Seen.of(booked(staff, pet.pet_id, Plan { ..dates, meals }))))
  Boarder { ..pet, stay_id: stay_of(staff, pet.pet_id).id }
}

test "the desk lists who is expected this week, and checks them in and out" with test_tabs {
  play(() => {
    ann = joined("ann")
    for (name, day) in [("Soon", 8), ("Later", 9), ("Biscuit", 1)] {
      _ = booked(ann, add_pet(ann, name), in_march(day, day + 1))
    }

    tab = signed_in("admin").open_tab("/desk")
    expect tab.texts(css("#expected h3")) == ["Biscuit", "Soon"]
    expect tab.texts(css("#expected .when")) == ["Arrives today", "Arrives Mar 8"]
    tab.click("Check in Biscuit")
    tab.click("Check in now")
    expect tab.texts(css("#expected h3")) == ["Soon"]
      and tab.texts(css("#staying h3")) == ["Biscuit"]
    expect tab.texts(css("#staying .when")) == ["Goes home tomorrow"]
    tab.click("Check out Biscuit")
    tab.click("Check out now")
    expect tab.is_visible("Nobody is staying right now.")
  })
}

test "the desk says who is late, and a stay can't be moved to end in the past" with test_tabs {
  play(() => {
    (ann, sam) = (joined("ann"), signed_in("admin"))
    late = booked(ann, add_pet(ann, "Late"), in_march(1, 6))
    for (name, last_day) in [("Alfie", 4), ("Moss", 3)] {
      sam.send(
        Server.desk.check_in(Seen.of(booked(ann, add_pet(ann, name), in_march(1, last_day))))
      )
    }

    wait(72h)
    expect sam.open_tab("/desk").texts(css(".when"))
      == ["Was due in Mar 1", "Was due home yesterday", "Goes home today"]
    expect sam.send(Server.stays.replan(late.id, Edit.of(late.plan, in_march(1, 3)))) fails e
      and e.message == "That day has already passed."
  })
}

test "checking in and out moves a stay's dates to the real ones" {
  play(() => {
    (ann, sam) = (joined("ann"), signed_in("admin"))
    pet_id = add_pet(ann, "Biscuit")
    stay = booked(ann, pet_id, in_march(1, 2))
    wait(48h)
    sam.send(Server.desk.check_in(Seen.of(stay)))
    expect stay_of(ann, pet_id).plan == in_march(3, 3)
    wait(24h)
    send_home(sam, Boarder { pet_id, stay_id: stay.id })
    expect stay_of(ann, pet_id) == StaySummary { id: stay.id, plan: in_march(3, 4), status: :home }
    expect sam.send(Server.desk.check_in(Seen.of(stay))) fails e
      and e.message == "That stay is over."
  })
}

test "checking in early can't stretch a stay over another booking" {
  play(() => {
    (ann, sam) = (joined("ann"), signed_in("admin"))
    pet_id = add_pet(ann, "Biscuit")
    (first, second) = (booked(ann, pet_id, in_march(3, 5)), booked(ann, pet_id, in_march(6, 9)))
    expect sam.send(Server.desk.check_in(Seen.of(second))) fails e
      and e.message.contains("would overlap another of Biscuit's bookings")
    expect ann.send(Server.pets.one(pet_id)).stays == [first, second]

    sam.send(Server.stays.cancel(Seen.of(first)))
    sam.send(Server.desk.check_in(Seen.of(second)))
    expect stay_of(ann, pet_id).plan == in_march(1, 9)
  })
}

test "checking in late can't move a stay into another booking" {
  play(() => {
    (ann, sam) = (joined("ann"), signed_in("admin"))
    pet_id = add_pet(ann, "Biscuit")
    (missed, next) = (booked(ann, pet_id, in_march(1, 2)), booked(ann, pet_id, in_march(2, 9)))
    wait(48h)
    expect sam.send(Server.desk.check_in(Seen.of(missed))) fails e
      and e.message.contains("would overlap another of Biscuit's bookings")
    sam.send(Server.desk.check_in(Seen.of(next)))
    expect stay_of(ann, pet_id).plan == in_march(3, 9)
  })
}

test "a pet that stays on into its next booking is checked out, and then in for what's left" {
  play(() => {
    (ann, sam) = (joined("ann"), signed_in("admin"))
    pet_id = add_pet(ann, "Biscuit")
    (first, next) = (booked(ann, pet_id, in_march(1, 2)), booked(ann, pet_id, in_march(2, 9)))
    sam.send(Server.desk.check_in(Seen.of(first)))
    wait(48h)
    send_home(sam, Boarder { pet_id, stay_id: first.id })
    sam.send(Server.desk.check_in(Seen.of(next)))
    expect ann.send(Server.pets.one(pet_id)).stays == [
      StaySummary {
        ..first,
        plan: in_march(3, 9),
        status: :staying,
        continued_from: kennel.march(1),
      },
    ]
  })
}

// A check-in would join these, but older data has them apart.
test "past stays are listed from the latest back, even if they share their dates" {
  var db = State {}, latest_first = List<Text>(), day = 1
  profile = Profile { name: "Biscuit", phone: "555 010 0199" }
  db.pets.put("biscuit", Private("ann", state.Pet { profile }))
  for i, nights in [each(0, 1), each(0, 1), each(0, 1)] {
    plan = in_march(day, day + nights)
    db.stays.put("{i}", state.Stay { pet_id: "biscuit", plan, status: :home })
    day += nights
    latest_first.insert(0, "{i}")
    pet = access.pet(db, backend.fake_user("ann"), "biscuit")
    expect stays.summaries(db, pet).map(it => Text(it.id)) == latest_first
    expect stay_to_continue(db, pet, plan.leaves) is some((id, _)) and id == latest_first[0]
  }
}

test "a pet is checked in for only one stay at a time" {
  play(() => {
    (ann, sam) = (joined("ann"), signed_in("admin"))
    next = booked(ann, checked_in(ann, sam, "Biscuit").pet_id, in_march(20, 22))
    expect sam.send(Server.desk.check_in(Seen.of(next))) fails e
      and e.message == "Biscuit is already checked in."
  })
}

test "of an early check-in and a booking for those days, made at once, just one is saved" {
  play(() => {
    (ann, sam) = (joined("ann"), signed_in("admin"))
    pet_id = add_pet(ann, "Biscuit")
    stay = booked(ann, pet_id, in_march(6, 9))
    simulate(only: [], () => {
      replies = tasks.map_index(2, i => if i == 0 {
        sam.post_call(Server.desk.check_in(Seen.of(stay)))
      } else {
        ann.post_call(Server.stays.book(pet_id, in_march(3, 5)))
      })

      saved = ann.send(Server.pets.one(pet_id)).stays.map(it => it.plan)
      if replies[0].status() == 200 {
        expect replies[1].contains("already has a stay") and saved == [in_march(1, 9)]
      } else {
        expect replies[0].contains("would overlap") and saved == [in_march(3, 5), in_march(6, 9)]
      }
    })
  })
}

test "once a stay has begun, only staff can change it, and only its last day" {
  play(() => {
    (ann, sam) = (joined("ann"), signed_in("admin"))
    stay = stay_of(ann, checked_in(ann, sam, "Biscuit").pet_id)
    extending = Server.stays.replan(stay.id, Edit.of(stay.plan, in_march(1, 12)))
    expect ann.send(extending) fails e and e.message.contains("ask the kennel")
    expect ann.send(Server.desk.check_out(Seen.of(stay))) fails e and e.kind is :forbidden
    expect ann.send(Server.stays.cancel(Seen.of(stay))) fails e
      and e.message.contains("already begun")
    expect sam.send(Server.stays.replan(stay.id, Edit.of(stay.plan, in_march(2, 9)))) fails e
      and e.message.contains("only the day of going home")
    expect sam.send(extending) == in_march(1, 12)
  })
}

test "staff find any pet by its owner, to book it in" with test_tabs {
  play(() => {
    _ = (add_pet(joined("ann"), "Pepper"), add_pet(joined("bo"), "Moss"))
    tab = signed_in("admin").open_tab("/desk")
    tab.click("All pets")
    expect tab.texts(css(".row-link")) == ["Moss", "Pepper"]
    tab.type(css("input[type=search]"), "ann")
    wait(1s)
    expect tab.texts(css("tbody td")) == ["Pepper", "Dog", "ann", "555 010 0199"]
    tab.click("Pepper")
    expect tab.is_visible("Book a stay")
  })
}
