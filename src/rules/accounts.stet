// What each account may change, and how much it may add.
part of state

fn account_rules(change: Change, edit tx: saved_state.Tx) {
  tx.guard_rule("only staff can set someone else's name", change.only_staff_set_other_names())

  var kept = tx.keeps_rule(
    "only its owner can change a pet or its conditions",
    change.only_owner_changes_pet(),
  )
  proved require kept

  kept =
    tx.keeps_rule("an owner changes only their own bookings", change.owner_changes_own_bookings())
  proved require kept

  // Anyone may join, and staff are sent all that they add. These two limits leave room for a
  // rescue, and for two dogs that come every weekday for a year.
  tx.guard_rule(
    "an owner has only so many pets that haven't stayed",
    change.new_pets_are_within_limit(),
    message: "An account can have up to 100 pets that haven't stayed with us yet.",
  )

  tx.guard_rule(
    "an owner has only so many bookings",
    change.bookings_are_within_limit(),
    message: "An account can have up to 600 bookings at a time.",
  )
}

fn Change.only_staff_set_other_names(self) -> Bool {
  @is_by_staff() or @after.names.all_changes(@before.names, (id, _, _) => id == @user_id)
}

fn Change.only_owner_changes_pet(self) -> Bool {
  @after.pets.all_old_rows(@before.pets, pet => pet.owner == @user_id)
    and @after.pets.all_new_values(@before.pets, pet => pet.owner, id => id == @user_id)
}

fn Change.owner_changes_own_bookings(self) -> Bool {
  @after.stays.all_changes(@before.stays, (_, was, now) => {
    @is_by_staff()
      or (@before.is_own_booking(@user_id, was) and @before.is_own_booking(@user_id, now))
  })
}

// `stay` is none before it's booked and after it's canceled.
fn State.is_own_booking(self, user_id: Str, stay: Stay?) -> Bool {
  booking = stay else return true
  booking.status is :booked and @pets.get(booking.pet_id)?.owner == user_id
}

fn Change.new_pets_are_within_limit(self) -> Bool {
  @after.pets.all_new_values(
    @before.pets,
    pet => pet.owner,
    owner => @after.count_new_pets(owner) <= 100,
  )
}

fn Change.bookings_are_within_limit(self) -> Bool {
  @after.stays.all_new_values(
    @before.stays,
    stay => stay.pet_id,
    pet_id => {
      pet = @after.pets.get(pet_id) else return true
      @after.count_bookings(pet.owner) <= 600
    },
  )
}

fn State.count_new_pets(self, owner: Str) -> Int {
  @stays_by_pet(owner).count(stays => stays.all(stay => stay.status is :booked))
}

fn State.count_bookings(self, owner: Str) -> Int {
  @stays_by_pet(owner).sum(stays => stays.count(stay => stay.status is :booked))
}

fn State.stays_by_pet(self, owner: Str) -> List<List<Stay>> {
  pet_ids = @pets.all_with_key(it => it.owner, owner).keys()
  pet_ids.map(id => @stays.all_with_key(it => it.pet, id).values())
}
