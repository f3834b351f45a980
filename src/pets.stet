// An owner's pets.
import server/backend { Tx, User }
import server/private_rows { Private }
import ../share/profile { Profile }
import ./access
import ./state { State }

pub data PetSummary { key id: Text, profile: Profile }

export query mine(user: User, db: State) -> List<PetSummary> {
  access.own_pets(db, user).map(pet => PetSummary { id: pet.id, profile: pet.profile })
}

export mutation add(user: User, edit db: State, edit tx: Tx, profile: Profile) -> Text {
  id = tx.new_id()
  db.pets.insert(id, Private(user.id, state.Pet { profile }))
  id
}
