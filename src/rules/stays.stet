// How a stay is booked, begun, continued and ended.
part of state

fn stay_rules(change: Change, edit tx: saved_state.Tx) {
  tx.guard_rule("a pet that has a stay isn't removed", change.pet_with_stay_remains())

  var kept = tx.keeps_rule("a stay is for a pet that exists", change.stay_is_for_a_pet())
  proved require kept

  kept = tx.keeps_rule("a stay only goes forward, or is continued", change.stay_goes_forward())
  proved require kept

  kept =
    tx.keeps_rule("a pet's stays don't overlap until they're over", change.stays_do_not_overlap())
  proved require kept

  kept = tx.keeps_rule("a pet is checked in for one stay at a time", change.one_stay_at_a_time())
  proved require kept

  kept = tx.keeps_rule(
    "a stay starts afresh only on a day after the last",
    change.stay_starts_after_last(),
  )
  proved require kept

  kept =
    tx.keeps_rule("continuing a stay hides none of its entries", change.continuing_hides_no_entry())
  proved require kept

  kept = tx.keeps_rule("a stay doesn't end before its last entry", change.stay_ends_after_entries())
  proved require kept
}

fn Change.pet_with_stay_remains(self) -> Bool {
  @after.pets.all_changes(@before.pets, (id, _, pet) => {
    pet is not none or @after.stays.count_by(it => it.pet, id) == 0
  })
}

// One stay with no pet would have the front desk refuse to load.
fn Change.stay_is_for_a_pet(self) -> Bool {
  @after.stays.all_new_values(@before.stays, stay => stay.pet_id, id => @after.pets.has(id))
}

fn Change.stay_goes_forward(self) -> Bool {
  @after.stays.all_changes(@before.stays, (_, was, now) => may_follow(was, now, @today))
}

fn may_follow(was: Stay?, now: Stay?, today: Date) -> Bool {
  earlier = was else return now?.status == :booked
  later = now else return earlier.status is :booked
  earlier.pet_id == later.pet_id and match earlier.status {
    :booked => later.status != :home
    :staying => later.status != :booked
      and later.plan.arrives == earlier.plan.arrives
      and later.plan.meals == earlier.plan.meals
      and later.earlier_plans == earlier.earlier_plans
      and later.kept_meals == earlier.kept_meals
    :home => later.status is :staying
      and later.plan.arrives == today
      and today <= earlier.plan.leaves
      and later.earlier_plans == earlier.earlier_plans + [earlier.plan]
  }
}

// ## A pet's other stays

fn Change.stays_do_not_overlap(self) -> Bool {
  @after.stays.all_changes(@before.stays, (id, _, now) => {
    stay = now else return true
    @after.other_stays(id, stay.pet_id).all(((_, other)) => are_apart(stay, other))
  })
}

// This doesn't ask `Plan.overlaps`, so it would catch a mistake there.
fn are_apart(a: Stay, b: Stay) -> Bool {
  a.status is :home
    or b.status is :home
    or comes_first(a.plan, b.plan)
    or comes_first(b.plan, a.plan)
}

fn comes_first(plan: Plan, next: Plan) -> Bool {
  plan.arrives < next.arrives and plan.leaves <= next.arrives
}

fn Change.one_stay_at_a_time(self) -> Bool {
  @after.stays.all_changes(@before.stays, (id, was, now) => {
    stay = now else return true
    if stay.status is not :staying or was?.status == :staying { return true }
    @after.other_stays(id, stay.pet_id).all(((_, other)) => other.status != :staying)
  })
}

// Calls are worked out for one stay at a time, so a second stay would cut a run in two.
fn Change.stay_starts_after_last(self) -> Bool {
  @after.stays.all_changes(@before.stays, (id, was, now) => {
    stay = now else return true
    if stay.status is not :staying or was?.status != :booked { return true }
    @after.other_stays(id, stay.pet_id)
      .all(((_, other)) => { other.status != :home or other.plan.leaves < @today })
  })
}

fn State.other_stays(self, stay_id: Str, pet_id: Str) -> List<(Text, Stay)> {
  claim every (id, stay) in result {
    id != stay_id and @stays.row(id) == stay and stay.pet_id == pet_id
  }

  claim every id: Text {
    if id != stay_id and @stays.row(id) is some(stay) and stay.pet_id == pet_id {
      result.has((id, stay))
    }
  }

  @stays.all_with_key(it => it.pet, pet_id).to_list().filter(((id, _)) => id != stay_id)
}

// ## Keeping a stay's entries in sight

fn Change.continuing_hides_no_entry(self) -> Bool {
  @after.stays.all_changes(@before.stays, (id, was, now) => {
    (some(earlier), some(later)) = (was, now) else return true
    earlier.status is not :home or @before.ticked_places(id)
      .all(place => { later.has_place(place) or not earlier.has_place(place) })
  })
}

// Once a stay is over, its diary stops at its last day.
fn Change.stay_ends_after_entries(self) -> Bool {
  @after.stays.all_changes(@before.stays, (id, _, now) => {
    stay = now else return true
    stay.status is not :home or not @after.has_entry_after(id, stay.plan.leaves)
  })
}

fn State.has_entry_after(self, stay_id: Str, day: Date) -> Bool {
  claim result == any key: EntryKey {
    stay_id_of(key) == stay_id and day_of(key) > day and @entries.row(key) is not none
  }

  @entries.all().under(stay_id).keys().any(key => day_of(key) > day)
}
