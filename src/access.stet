// Who may see and do what. Queries and mutations get their rows from these functions, and don't
// test the user themselves. An export that's only for staff says so by taking `Staff`.
import calls
import time { Date }
import unicode
import server/backend { Staff, User }
import server/private_rows { Reader }
import ../share/conditions { Conditions }
import ../share/profile { Profile }
import ./account
import ./roles { Role }
import ./state { State }

spec fn may_see(db: State, user: User, pet_id: Str) -> Bool {
  db.pets.row(pet_id) is some(row) and (row.owner == user.id or user.role >= Role.staff.rank())
}

// A pet that the caller may see. Its `reader` opens the private rows of the pet's owner.
pub check Pet {
  pub readonly id: Text,
  pub readonly profile: Profile,
  pub readonly conditions: Conditions,
  pub readonly reader: Reader,
}

pub fn Pet.owner_id(self) -> Str { @reader.owner }

pub fn Pet.belongs_to(self, user: User) -> Bool { @owner_id() == user.id }

// Another owner gets the same answer as for a pet that doesn't exist.
pub fn pet(db: State, user: User, id: Str) -> Pet {
  claim succeeds == may_see(db, user, id)
  claim if succeeds {
    result.id == id and db.pets.row(id)?.owner == result.reader.owner
  }

  stored = db.pets.get(id) else fail no_such_pet()
  reader = private_rows.read_as(if user.role >= Role.staff.rank() { stored.owner } else { user.id })
  saved = stored.read(reader) else fail no_such_pet()
  Pet { id, profile: saved.profile, conditions: saved.conditions, reader }
}

fn no_such_pet() -> calls.CallError { calls.not_found("We can't find that pet.") }

pub fn pet_to_change(db: State, user: User, id: Str) -> Pet {
  found = pet(db, user, id)
  if not found.belongs_to(user) {
    fail calls.forbidden("Only {found.profile.name}'s owner can change that.")
  }

  found
}

pub fn own_pets(db: State, user: User) -> List<Pet> {
  own_pet_ids(db, user).map(id => pet(db, user, id))
}

pub fn own_pet_ids(db: State, user: User) -> List<Text> {
  claim every id: Text { result.has(id) == (db.pets.row(id)?.owner == user.id) }
  claim result.strictly_sorted((a, b) => a < b)

  db.pets.all_with_key(it => it.owner, user.id).keys()
}

pub fn all_pets(db: State, staff: Staff) -> List<Pet> {
  db.pets.all().keys().map(id => pet(db, User.of_staff(staff), id))
}

// A stay that the caller may see, along with all that's been written about it.
pub check Stay { pub readonly id: Text, pub readonly saved: state.Stay, pub readonly pet: Pet }

// Whether this is what's saved about the stay's own pet.
pub spec fn is_profile_for(db: State, stay_id: Str, profile: Profile) -> Bool {
  db.stays.row(stay_id) is some(saved)
    and db.pets.row(saved.pet_id) is some(stored)
    and any reader: Reader { stored.read(reader)?.profile == profile }
}

pub fn stay(db: State, user: User, id: Str) -> Stay {
  claim succeeds == (db.stays.row(id) is some(row) and may_see(db, user, row.pet_id))
  claim if succeeds {
    result.id == id and is_profile_for(db, id, result.pet.profile)
  }

  saved = db.stays.get(id) else fail no_such_stay()
  guest = pet(db, user, saved.pet_id) catch _ { fail no_such_stay() }
  Stay { id, saved, pet: guest }
}

fn no_such_stay() -> calls.CallError {
  calls.not_found(
    "We can't find that stay. It may have been canceled, or joined to the one before."
  )
}

pub fn stay_to_replan(db: State, user: User, id: Str) -> Stay {
  found = stay(db, user, id)
  if found.saved.status is :home { fail calls.invalid("That stay is over.") }
  if found.saved.status is :staying and user.role < Role.staff.rank() {
    fail calls.forbidden("The stay has begun, so please ask the kennel to change it.")
  }

  found
}

pub fn stays_of(db: State, guest: Pet) -> List<(Text, state.Stay)> {
  db.stays.all_with_key(it => it.pet, guest.id).to_list()
}

// A stay that's under way, for staff to write about.
pub fn current_stay(db: State, staff: Staff, id: Str) -> Stay {
  found = stay(db, User.of_staff(staff), id)
  match found.saved.status {
    :booked => fail calls.invalid("{found.pet.profile.name} hasn't been checked in yet.")
    :staying => found
    :home => fail calls.invalid("{found.pet.profile.name} has already gone home.")
  }
}

// Whoever has a pet's card.
pub data Holder { name: Text, is_me: Bool, until: Moment }

pub fn card_holder(db: State, staff_id: Str, stay: Stay, now: Moment) -> Holder? {
  hold = try db.hold_on(stay.id, now)
  name = account.name_of(db, hold.staff_id)
  Holder { name, is_me: hold.staff_id == staff_id, until: hold.until() }
}

pub fn check_card_is_free_or_own(db: State, staff_id: Str, stay: Stay, now: Moment) {
  if card_holder(db, staff_id, stay, now) is some(holder) and not holder.is_me {
    fail calls.invalid("{holder.name} has this card, and is calling about {stay.pet.profile.name}.")
  }
}

// These are in the order of the pets' names.
pub fn current_stays(db: State, staff: Staff) -> List<Stay> {
  claim if succeeds {
    every id: Text {
      result.any(it => it.id == id) == (db.stays.row(id)?.status == :staying)
    }
  }

  claim if succeeds {
    every here in result { is_profile_for(db, here.id, here.pet.profile) }
  }

  var found = db.stays.all_by(it => it.staying).keys().map(id => stay(db, User.of_staff(staff), id))
  found.sort_by(it => unicode.name_key(it.pet.profile.name))
  found
}

pub fn bookings_through(db: State, staff: Staff, last_day: Date) -> List<Stay> {
  ids = db.stays.all_by(it => it.expected).through(last_day).keys()
  ids.map(id => stay(db, User.of_staff(staff), id))
}
