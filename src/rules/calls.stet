// Which calls may be logged, and that none that's due is lost.
part of state

fn call_rules(change: Change, edit tx: saved_state.Tx) {
  var kept =
    tx.keeps_rule("a logged call is never changed or removed", change.logged_call_is_fixed())
  proved require kept

  kept = tx.keeps_rule(
    "only staff log a call, as themselves, when it's due",
    change.only_staff_log_due_call(),
  )
  proved require kept

  kept = tx.keeps_rule(
    "nobody is called twice about one incident under one condition",
    change.nobody_is_called_twice(),
  )
  proved require kept

  kept = tx.keeps_rule(
    "one change doesn't log two calls about an incident",
    change.no_incident_is_logged_twice(),
  )
  proved require kept

  kept = tx.keeps_rule(
    "no pet is checked out while a call is due",
    change.check_out_leaves_no_call_due(),
  )
  proved require kept

  kept = tx.keeps_rule(
    "a backup is rung only once the owner has been tried twice",
    change.backup_is_rung_after_owner(),
  )
  proved require kept

  kept =
    tx.keeps_rule("a call to a backup is to the pet's own, by phone", change.own_backup_is_rung())
  proved require kept
}

fn Change.logged_call_is_fixed(self) -> Bool {
  @after.calls.all_old_rows(@before.calls, _ => false)
}

// Tests each call that the change logs, given its key and a reader for the pet's owner.
fn Change.all_new_calls(self, is_allowed: fn((Text, Text), Reader, Call) -> Bool) -> Bool {
  @after.calls.all_changes(@before.calls, (key, _, added) => {
    stored = added else return true
    reader = private_rows.read_as(stored.owner)
    stored.read(reader) is some(call) and is_allowed(key, reader, call)
  })
}

fn Change.only_staff_log_due_call(self) -> Bool {
  @all_new_calls(((stay_id, _), reader, call) => {
    @is_by_staff() and call.staff_id == @user_id and @before.is_due(stay_id, reader, @today, call)
  })
}

fn State.is_due(self, stay_id: Str, reader: Reader, today: Date, call: Call) -> Bool {
  due = alerts.of_stay(self, stay_id, reader, today)
  not call.reasons.is_empty() and call.reasons.all(reason => {
    due.any(alert => alert.condition == reason.condition and alert.evidence == reason.evidence)
  })
}

fn Change.nobody_is_called_twice(self) -> Bool {
  @all_new_calls(((stay_id, _), reader, call) => {
    not is_repeat(@before.calls_about(stay_id, reader), call.reasons)
  })
}

// This doesn't ask alerts.stet, so it would catch a mistake there.
fn is_repeat(made: [Call], reasons: [SavedReason]) -> Bool {
  claim result == call_rule.repeats_any(made, reasons)

  // With a loop, other proofs go by the claim. They get lost in this code if it's nested `any`s.
  for earlier in made {
    if earlier.settles() and earlier.is_about_any(reasons) { return true }
  }

  false
}

fn Call.is_about_any(self, reasons: [SavedReason]) -> Bool {
  reasons.any(reason => @is_about(reason.condition.sign, reason.evidence))
}

fn Change.no_incident_is_logged_twice(self) -> Bool {
  @all_new_calls(((stay_id, id), reader, call) => {
    @after.calls.all().under(stay_id).to_list().all(((other_key, other)) => {
      other_key == (stay_id, id)
        or @before.calls.has(other_key)
        or other.read(reader)?.is_about_any(call.reasons) == false
    })
  })
}

fn Change.check_out_leaves_no_call_due(self) -> Bool {
  @after.stays.all_changes(@before.stays, (id, _, now) => {
    stay = now else return true
    if stay.status is not :home { return true }
    pet = @before.pets.get(stay.pet_id) else return false
    alerts.of_stay(@before, id, private_rows.read_as(pet.owner), @today).is_empty()
  })
}

// ## The backup contact

fn Change.backup_is_rung_after_owner(self) -> Bool {
  @all_new_calls(((stay_id, _), reader, call) => {
    call.backup is none or @before.was_owner_tried(stay_id, reader, @today)
  })
}

// This doesn't ask backups.stet, so it would catch a mistake there.
fn State.was_owner_tried(self, stay_id: Str, reader: Reader, today: Date) -> Bool {
  spec found = alerts.of_stay(self, stay_id, reader, today)
  claim if @calls_about(stay_id, reader) returns so_far {
    result == any alert in found {
      call_rule.was_tried_twice(so_far, alert.condition.sign, alert.evidence)
    }
  }

  made = @calls_about(stay_id, reader)
  alerts.of_stay(self, stay_id, reader, today)
    .any(alert => { has_two_misses(made, alert.condition.sign, alert.evidence) })
}

fn has_two_misses(made: [Call], sign: Sign, cells: [Cell]) -> Bool {
  claim result == call_rule.was_tried_twice(made, sign, cells)

  missed = made.filter(call => call.is_missed_by_owner(sign, cells))
  missed.any(first => missed.any(second => second.at - first.at >= 30m))
}

fn Change.own_backup_is_rung(self) -> Bool {
  @all_new_calls(((stay_id, _), reader, call) => {
    call.backup is none
      or (call.backup == @before.backup_for(stay_id, reader) and call.outcome != :in_person)
  })
}

fn State.backup_for(self, stay_id: Str, reader: Reader) -> Backup? {
  stay = try @stays.get(stay_id)
  stored = try @pets.get(stay.pet_id)
  stored.read(reader)?.profile.backup
}
