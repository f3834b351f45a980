// Bookings, which a pet's owner or the staff can make and change.
import calls { Edit, Seen }
import time { Date }
import server/backend { Now, Tx, User }
import ../share/plan { Plan, Status }
import ./access
import ./state { State }

// If a stay has been continued, `plan` is its latest booking's, and `continued_from` its first day.
pub data StaySummary { key id: Text, plan: Plan, status: Status, continued_from: Date? = none }

pub fn summary(id: Str, saved: state.Stay) -> StaySummary {
  continued_from = if saved.earlier_plans.is_empty() { none } else { some(saved.first_day()) }
  StaySummary { id, plan: saved.plan, status: saved.status, continued_from }
}

// The current stay comes first, then those to come, and then the rest from the latest back.
pub fn summaries(db: State, pet: access.Pet) -> List<StaySummary> {
  all = access.stays_of(db, pet).map(((id, saved)) => summary(id, saved))

  // Of two with the same dates, the one that was booked last comes first.
  all.reversed().sorted_by(stay => match stay.status {
    :staying => (0, 0, 0)
    :booked => (1, stay.plan.arrives.day_number(), 0)
    :home => (2, -stay.plan.arrives.day_number(), -stay.plan.leaves.day_number())
  })
}

export mutation book(user: User, edit db: State, edit tx: Tx, pet_id: Text, plan: Plan) -> Text {
  pet = access.pet(db, user, pet_id)
  if plan.arrives < db.today(tx.now) { fail has_passed("arrives") }
  id = tx.new_id()
  check_is_free(db, pet, id, plan)
  db.stays.insert(id, state.Stay { pet_id, plan, status: :booked })
  id
}

export mutation replan(user: User, edit db: State, now: Now, id: Text, change: Edit<Plan>) -> Plan {
  stay = access.stay_to_replan(db, user, id)
  was = stay.saved.plan
  plan = change.over(was)
  if stay.saved.status is :staying and (plan.arrives != was.arrives or plan.meals != was.meals) {
    fail calls.invalid("The stay has begun, so only the day of going home can change.")
  }

  today = db.today(now)
  if plan.arrives != was.arrives and plan.arrives < today { fail has_passed("arrives") }
  if plan.leaves < today { fail has_passed("leaves") }
  check_is_free(db, stay.pet, id, plan)
  db.stays.put(id, state.Stay { ..stay.saved, plan })
  plan
}

export mutation cancel(user: User, edit db: State, seen: Seen<StaySummary>) {
  stay = access.stay(db, user, seen.value.id)
  if stay.saved.status is not :booked {
    fail calls.invalid("This stay has already begun, so it can't be canceled.")
  }

  seen.check_unchanged(summary(stay.id, stay.saved))
  db.stays.remove(stay.id)
}

fn has_passed(field: Str) -> calls.CallError {
  calls.invalid("That day has already passed.", field: field)
}

// Whether `plan` would put this stay on top of another of the pet's that isn't over.
pub fn would_overlap(db: State, pet: access.Pet, stay_id: Str, plan: Plan) -> Bool {
  claim result == any id: Text {
    db.stays.row(id) is some(other)
      and other.pet_id == pet.id
      and id != stay_id
      and other.status != :home
      and other.plan.overlaps(plan)
  }

  access.stays_of(db, pet).any(((id, other)) => {
    id != stay_id and other.status != :home and other.plan.overlaps(plan)
  })
}

fn check_is_free(db: State, pet: access.Pet, stay_id: Str, plan: Plan) {
  if would_overlap(db, pet, stay_id, plan) {
    fail calls.invalid("{pet.profile.name} already has a stay on some of those days.")
  }
}
