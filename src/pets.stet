// An owner's pets, and the conditions on which they want a call.
import calls { Edit }
import server/backend { Tx, User }
import server/private_rows { Private }
import ../share/conditions { Conditions }
import ../share/profile { Profile }
import ./access
import ./account
import ./state { State }
import ./stays { StaySummary }

pub data PetDetails {
  key id: Text,
  profile: Profile,
  conditions: Conditions,
  owner: Text,
  is_mine: Bool,
  stays: List<StaySummary>,
}

pub fn details(db: State, user: User, pet: access.Pet) -> PetDetails {
  PetDetails {
    id: pet.id,
    profile: pet.profile,
    conditions: pet.conditions,
    owner: account.name_of(db, pet.owner_id()),
    is_mine: pet.belongs_to(user),
    stays: stays.summaries(db, pet),
  }
}

export query mine(user: User, db: State) -> List<PetDetails> {
  access.own_pets(db, user).map(pet => details(db, user, pet))
}

export query one(user: User, db: State, id: Text) -> PetDetails {
  details(db, user, access.pet(db, user, id))
}

export mutation add(user: User, edit db: State, edit tx: Tx, profile: Profile) -> Text {
  id = tx.new_id()
  db.pets.insert(id, Private(user.id, state.Pet { profile }))
  id
}

export mutation set_profile(
  user: User,
  edit db: State,
  id: Text,
  change: Edit<Profile>,
) -> Profile {
  pet = access.pet_to_change(db, user, id)
  profile = change.over(pet.profile)
  db.pets.put(id, Private(user.id, state.Pet { profile, conditions: pet.conditions }))
  profile
}

export mutation set_conditions(
  user: User,
  edit db: State,
  id: Text,
  change: Edit<Conditions>,
) -> Conditions {
  pet = access.pet_to_change(db, user, id)
  conditions = change.over(pet.conditions)
  db.pets.put(id, Private(user.id, state.Pet { profile: pet.profile, conditions }))
  conditions
}

export mutation remove(user: User, edit db: State, id: Text) {
  pet = access.pet_to_change(db, user, id)
  if not access.stays_of(db, pet).is_empty() {
    fail calls.invalid("{pet.profile.name} has stays with us, and so can't be removed.")
  }

  db.pets.remove(id)
}
