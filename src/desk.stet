// The front desk, where staff check pets in and out.
import calls { Seen }
import fields
import time { Date }
import server/backend { Now, Staff, User }
import ../share/care
import ../share/place { Place }
import ../share/plan { Plan }
import ../share/profile { Profile }
import ./access
import ./account
import ./alerts
import ./days
import ./state { State, entry_key }
import ./stays { StaySummary }

pub data Guest { pet_id: Text, profile: Profile, owner: Text, stay: StaySummary }

pub fn guest(db: State, stay: access.Stay) -> Guest {
  Guest {
    pet_id: stay.pet.id,
    profile: stay.pet.profile,
    owner: account.name_of(db, stay.pet.owner_id()),
    stay: stays.summary(stay.id, stay.saved),
  }
}

// `expected` has the bookings for the week ahead, and any that are late.
pub data Overview { today: Date, expected: List<Guest>, staying: List<Guest> }

export query overview(staff: Staff, db: State, now: Now) -> Overview {
  today = db.today(now)
  next_week = today.plus_days(7) else panic("the calendar has ended")
  staying = access.current_stays(db, staff).map(stay => guest(db, stay))
  Overview {
    today,
    expected: access.bookings_through(db, staff, next_week).map(stay => guest(db, stay)),
    staying: staying.sorted_by(it => it.stay.plan.leaves),
  }
}

export mutation check_in(staff: Staff, edit db: State, now: Now, seen: Seen<StaySummary>) {
  stay = access.stay(db, User.of_staff(staff), seen.value.id)
  if stay.saved.status is :home { fail calls.invalid("That stay is over.") }
  if db.stays.find(it => it.staying, stay.pet.id) is not none {
    fail calls.invalid("{stay.pet.profile.name} is already checked in.")
  }

  seen.check_unchanged(stays.summary(stay.id, stay.saved))
  today = db.today(now)
  plan = Plan { ..stay.saved.plan, arrives: today, leaves: max(today, stay.saved.plan.leaves) }
  if stays.would_overlap(db, stay.pet, stay.id, plan) {
    fail calls.invalid(
      "Starting today would overlap another of {stay.pet.profile.name}'s bookings. Check in for that one, or move or cancel it first."
    )
  }

  if stay_to_continue(db, stay.pet, today) is some((id, last)) {
    db.stays.remove(stay.id)
    db.stays.put(id, continued(db, id, last, plan))
  } else {
    db.stays.put(stay.id, state.Stay { ..stay.saved, plan, status: :staying })
  }
}

// The pet's last stay, if that ended today. It can have ended on a later date too, if a change of
// time zone has since turned the date back.
fn stay_to_continue(db: State, pet: access.Pet, today: Date) -> (Text, state.Stay)? {
  claim if result is some((id, stay)) {
    db.stays.row(id) == stay
      and stay.pet_id == pet.id
      and stay.status is :home
      and stay.plan.leaves >= today
  }

  claim every id: Text {
    if result is none and db.stays.row(id) is some(stay) and stay.pet_id == pet.id {
      stay.status != :home or stay.plan.leaves < today
    }
  }

  just_ended = access.stays_of(db, pet)
    .filter(((_, stay)) => stay.status is :home and stay.plan.leaves >= today)
  just_ended.max_by(((id, stay)) => (stay.plan.leaves, stay.plan.arrives, Text(id)))
}

pub fn continued(db: State, id: Str, last: state.Stay, plan: Plan) -> state.Stay {
  // Earlier days keep their meals, and the rest have the new booking's.
  claim every date: Date {
    result.meals_on(date)
      == if date < plan.arrives { last.meals_on(date) } else { some(plan.meals) }
  }

  // What was ticked stays on the round.
  claim every place: Place {
    if last.has_place(place) and db.entries.row(entry_key(id, place)) is not none {
      result.has_place(place)
    }
  }

  unbooked = db.ticked_places(id)
    .filter(place => place.date >= plan.arrives and not care.is_offered(place.slot, plan.meals))
    .map(place => (place.date, place.slot))
  state.Stay {
    ..last,
    plan,
    status: :staying,
    earlier_plans: last.earlier_plans + [last.plan],
    kept_meals: last.kept_meals.filter(((date, _)) => date < plan.arrives) + unbooked,
  }
}

export mutation check_out(staff: Staff, edit db: State, now: Now, seen: Seen<StaySummary>) {
  stay = access.current_stay(db, staff, seen.value.id)
  seen.check_unchanged(stays.summary(stay.id, stay.saved))
  today = db.today(now)
  if not alerts.of_stay(db, stay.id, stay.pet.reader, today).is_empty() {
    fail calls.invalid(
      "A call about {stay.pet.profile.name} is still due. Tell the owner, and log that first."
    )
  }

  plan = Plan { ..stay.saved.plan, leaves: days.latest(db, stay.id, stay.saved, today) }
  db.stays.put(stay.id, state.Stay { ..stay.saved, plan, status: :home })
  db.holds.remove(stay.id)
}

pub data ListedPet { id: Text, name: Text, kind: Text, owner: Text, phone: Text }

pub ListedPet is fields.Fields

export query all_pets(staff: Staff, db: State) -> List<ListedPet> {
  access.all_pets(db, staff).map(pet => ListedPet {
    id: pet.id,
    name: pet.profile.name,
    kind: pet.profile.kind(),
    owner: account.name_of(db, pet.owner_id()),
    phone: pet.profile.phone,
  })
}
