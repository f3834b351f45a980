// Proves that nothing an owner is sent depends on another owner's pet or its conditions. Each proof
// makes the same request in two kennels that differ only in such a secret, and compares the
// replies. Nothing calls this code. When you add an export that takes `User` and reads `db`, add it
// here.
import calls { Edit, Seen }
import time { Date }
import server/backend { Now, Tx, User }
import server/private_rows { Private, Reader }
import ../share/conditions { Conditions }
import ../share/plan { Plan }
import ../share/profile { Profile }
import ./access
import ./account
import ./alerts
import ./diary
import ./kennel
import ./pets
import ./roles { Role }
import ./state { Pet, State }
import ./stays { StaySummary }

// Some other profile and conditions that a pet might have had.
pub data Secret { pet_id: Text, pet: Pet }

// This doesn't ask access.stet, or a mistake there would change the rule along with the code.
fn is_outsider(db: State, user: User, pet_id: Str) -> Bool {
  user.role < Role.staff.rank() and db.pets.get(pet_id)?.owner != user.id
}

// The same kennel with the secret changed, if it's one that has to be kept from this user.
fn other_kennel(db: State, user: User, secret: Secret) -> State {
  var other = copy db
  if is_outsider(db, user, secret.pet_id) and db.pets.get(secret.pet_id) is some(stored) {
    other.pets.put(secret.pet_id, Private(stored.owner, secret.pet))
  }

  other
}

// A refusal can give a secret away too, so those are compared as well.
type Reply<T, E> = answered(T) | refused(E)

fn reply<T, E>(ask: fn() -> T fails E) -> Reply<T, E> {
  :answered(ask() catch refusal { return :refused(refusal) })
}

// ## Queries

pub fn one_pet_tells_nothing(db: State, user: User, secret: Secret, id: Text) -> ProofOnly<Bool>
    fails nothing {
  claim result

  other = other_kennel(db, user, secret)
  (here, there) = (reply(() => pets.one(user, db, id)), reply(() => pets.one(user, other, id)))
  proof_only(identical(here, there))
}

pub fn own_pets_tell_nothing(db: State, user: User, secret: Secret) -> ProofOnly<Bool>
    fails nothing {
  claim result

  other = other_kennel(db, user, secret)

  // The proof goes by way of the pets' ids, and then their rows.
  (ids, other_ids) = (access.own_pet_ids(db, user), access.own_pet_ids(other, user))
  proof same_members_sorted(ids, other_ids, (a, b) => a < b)
  rows = reply(() => access.own_pets(db, user))
  other_rows = reply(() => access.own_pets(other, user))
  prove identical(rows, other_rows)

  (here, there) = (reply(() => pets.mine(user, db)), reply(() => pets.mine(user, other)))
  proof_only(identical(here, there))
}

pub fn a_diary_tells_nothing(
  db: State,
  user: User,
  secret: Secret,
  now: Now,
  id: Text,
) -> ProofOnly<Bool> fails nothing {
  claim result

  other = other_kennel(db, user, secret)

  // The proof goes by way of the stay, and then its calls that are due.
  found = reply(() => access.stay(db, user, id))
  other_found = reply(() => access.stay(other, user, id))
  prove identical(found, other_found)
  today = db.today(now)
  if found is :answered(stay) {
    proof same_alerts(db, other, id, stay.pet.reader, today)
  }

  here = reply(() => diary.of_stay(user, db, now, id))
  there = reply(() => diary.of_stay(user, other, now, id))
  proof_only(identical(here, there))
}

proof fn same_alerts(db: State, other: State, id: Str, reader: Reader, today: Date) {
  require identical((db.stays, db.entries, db.calls), (other.stays, other.entries, other.calls))
  require db.stays.row(id) is some(stay)
    and identical(db.pets.row(stay.pet_id), other.pets.row(stay.pet_id))
  claim if alerts.of_stay(db, id, reader, today) returns here
      and alerts.of_stay(other, id, reader, today) returns there {
    identical(here, there)
  }
}

pub fn name_and_date_tell_nothing(
  db: State,
  user: User,
  secret: Secret,
  now: Now,
) -> ProofOnly<Bool> fails nothing {
  claim result

  other = other_kennel(db, user, secret)
  here = (reply(() => account.my_name(user, db)), reply(() => kennel.today(user, db, now)))
  there = (reply(() => account.my_name(user, other)), reply(() => kennel.today(user, other, now)))
  proof_only(identical(here, there))
}

// ## Mutations
// These compare what's saved too, so that none can copy a secret to where the user would read it.

pub fn adding_tells_nothing(
  edit db: State,
  user: User,
  secret: Secret,
  edit tx: Tx,
  profile: Profile,
) -> ProofOnly<Bool> fails nothing {
  claim result

  var other = other_kennel(db, user, secret), other_tx = copy tx
  here = reply(() => pets.add(user, edit db, edit tx, profile))

  // allow(lost-edit): it's only for comparing
  there = reply(() => pets.add(user, edit other, edit other_tx, profile))
  proof_only(identical(here, there) and agree_but_for(secret, db, other))
}

pub fn editing_tells_nothing(
  edit db: State,
  user: User,
  secret: Secret,
  id: Text,
  change: Edit<Profile>,
) -> ProofOnly<Bool> fails nothing {
  claim result

  var other = other_kennel(db, user, secret)
  here = reply(() => pets.set_profile(user, edit db, id, change))

  // allow(lost-edit): it's only for comparing
  there = reply(() => pets.set_profile(user, edit other, id, change))
  proof_only(identical(here, there) and agree_but_for(secret, db, other))
}

pub fn choosing_tells_nothing(
  edit db: State,
  user: User,
  secret: Secret,
  id: Text,
  change: Edit<Conditions>,
) -> ProofOnly<Bool> fails nothing {
  claim result

  var other = other_kennel(db, user, secret)
  here = reply(() => pets.set_conditions(user, edit db, id, change))

  // allow(lost-edit): it's only for comparing
  there = reply(() => pets.set_conditions(user, edit other, id, change))
  proof_only(identical(here, there) and agree_but_for(secret, db, other))
}

pub fn removing_tells_nothing(
  edit db: State,
  user: User,
  secret: Secret,
  id: Text,
) -> ProofOnly<Bool> fails nothing {
  claim result

  var other = other_kennel(db, user, secret)
  here = reply(() => pets.remove(user, edit db, id))

  // allow(lost-edit): it's only for comparing
  there = reply(() => pets.remove(user, edit other, id))
  proof_only(identical(here, there) and agree_but_for(secret, db, other))
}

pub fn booking_tells_nothing(
  edit db: State,
  user: User,
  secret: Secret,
  edit tx: Tx,
  id: Text,
  plan: Plan,
) -> ProofOnly<Bool> fails nothing {
  claim result

  var other = other_kennel(db, user, secret), other_tx = copy tx
  here = reply(() => stays.book(user, edit db, edit tx, id, plan))

  // allow(lost-edit): it's only for comparing
  there = reply(() => stays.book(user, edit other, edit other_tx, id, plan))
  proof_only(identical(here, there) and agree_but_for(secret, db, other))
}

pub fn replanning_tells_nothing(
  edit db: State,
  user: User,
  secret: Secret,
  now: Now,
  id: Text,
  change: Edit<Plan>,
) -> ProofOnly<Bool> fails nothing {
  claim result

  var other = other_kennel(db, user, secret)
  here = reply(() => stays.replan(user, edit db, now, id, change))

  // allow(lost-edit): it's only for comparing
  there = reply(() => stays.replan(user, edit other, now, id, change))
  proof_only(identical(here, there) and agree_but_for(secret, db, other))
}

pub fn canceling_tells_nothing(
  edit db: State,
  user: User,
  secret: Secret,
  seen: Seen<StaySummary>,
) -> ProofOnly<Bool> fails nothing {
  claim result

  var other = other_kennel(db, user, secret)
  here = reply(() => stays.cancel(user, edit db, seen))

  // allow(lost-edit): it's only for comparing
  there = reply(() => stays.cancel(user, edit other, seen))
  proof_only(identical(here, there) and agree_but_for(secret, db, other))
}

spec fn agree_but_for(secret: Secret, db: State, other: State) -> Bool {
  identical(
    (db.time_zone, db.names, db.entries, db.taken_back, db.calls, db.holds),
    (other.time_zone, other.names, other.entries, other.taken_back, other.calls, other.holds),
  )
    and (every id: Text { db.stays.row(id) == other.stays.row(id) })
    and (every id: Text {
      id == secret.pet_id or identical(db.pets.row(id), other.pets.row(id))
    })
}
