// The rules that every change has to follow. A `proved require` line has `stet prove` show that no
// mutation can break the rule above it.
part of state

pub State is saved_state.Stored {
  keeps_members = true
  keeps_jobs = true
  staff_role = Role.staff.rank()  // The lowest rank for an export that takes `Staff`.

  // This runs after every change, whichever mutation, job or sign-up made it. If a rule is broken,
  // nothing is saved.
  fn rules(before: State, after: State, edit tx: saved_state.Tx) {
    State { time_zone: _, names: _, pets: _, stays, entries: _, taken_back: _, calls, holds } =
      after
    (user_id, is_staff) = (copy tx.user_id, tx.role >= Role.staff.rank())
    (moment, today) = (tx.now, before.today(tx.now))

    change = Change { before, after, user_id, role: tx.role, now: moment, today }
    account_rules(change, edit tx)
    stay_rules(change, edit tx)
    entry_rules(change, edit tx)
    incident_rules(change, edit tx)

    log_is_fixed = calls.all_old_rows(before.calls, _ => false)
    kept_log = tx.keeps_rule("a logged call is never changed or removed", log_is_fixed)
    proved require kept_log

    only_due = calls.all_changes(before.calls, ((stay_id, _), _, added) => {
      stored = added else return true
      reader = private_rows.read_as(stored.owner)
      call = stored.read(reader) else return false
      is_staff and call.staff_id == user_id and before.is_due(stay_id, reader, today, call)
    })

    kept_calls = tx.keeps_rule("only staff log a call, as themselves, when it's due", only_due)
    proved require kept_calls

    told_once = calls.all_changes(before.calls, ((stay_id, _), _, added) => {
      stored = added else return true
      reader = private_rows.read_as(stored.owner)
      stored.read(reader) is some(call)
        and not is_repeat(before.calls_about(stay_id, reader), call.reasons)
    })

    kept_once =
      tx.keeps_rule("nobody is called twice about one incident under one condition", told_once)
    proved require kept_once

    logged_once = calls.all_changes(before.calls, (key, _, added) => {
      stored = added else return true
      reader = private_rows.read_as(stored.owner)
      call = stored.read(reader) else return false
      calls.all().under(key.0).to_list().all(((other_key, other)) => {
        other_key == key
          or before.calls.has(other_key)
          or other.read(reader)?.is_about_any(call.reasons) == false
      })
    })

    kept_single = tx.keeps_rule("one change doesn't log two calls about an incident", logged_once)
    proved require kept_single

    owner_first = calls.all_changes(before.calls, ((stay_id, _), _, added) => {
      stored = added else return true
      reader = private_rows.read_as(stored.owner)
      stored.read(reader)?.backup is none or before.was_owner_tried(stay_id, reader, today)
    })

    kept_owner_first =
      tx.keeps_rule("a backup is rung only once the owner has been tried twice", owner_first)
    proved require kept_owner_first

    own_backup = calls.all_changes(before.calls, ((stay_id, _), _, added) => {
      stored = added else return true
      reader = private_rows.read_as(stored.owner)
      call = stored.read(reader) else return false
      call.backup is none
        or (call.backup == before.backup_for(stay_id, reader) and call.outcome != :in_person)
    })

    kept_backup = tx.keeps_rule("a call to a backup is to the pet's own, by phone", own_backup)
    proved require kept_backup

    one_caller = calls.all_changes(before.calls, ((stay_id, _), _, added) => {
      stored = added else return true
      stored.read(private_rows.read_as(stored.owner))?.outcome == :in_person
        or not before.is_held_by_another(stay_id, user_id, moment)
    })

    kept_caller = tx.keeps_rule("only a card's holder logs a phone call about its pet", one_caller)
    proved require kept_caller

    taken_fairly = holds.all_changes(before.holds, (stay_id, _, now) => {
      hold = now else return true
      is_staff
        and hold == Hold { staff_id: user_id, pressed_at: moment }
        and not before.is_held_by_another(stay_id, user_id, moment)
    })

    kept_taking =
      tx.keeps_rule("staff take a card as themselves, and not from others", taken_fairly)
    proved require kept_taking

    freed_fairly = holds.all_changes(before.holds, (stay_id, _, now) => {
      now is not none
        or not before.is_held_by_another(stay_id, user_id, moment)
        or calls.count_under(stay_id) > before.calls.count_under(stay_id)
        or stays.get(stay_id)?.status == :home
    })

    kept_holds = tx.keeps_rule("only a call or a check-out frees someone else's card", freed_fairly)
    proved require kept_holds

    none_left_held = calls.all_changes(before.calls, ((stay_id, _), _, _) => not holds.has(stay_id))
      and stays.all_changes(before.stays, (id, _, now) => now?.status != :home or not holds.has(id))
    kept_freeing = tx.keeps_rule("a call or a check-out frees the pet's card", none_left_held)
    proved require kept_freeing

    none_left_due = stays.all_changes(before.stays, (id, _, now) => {
      stay = now else return true
      if stay.status is not :home { return true }
      pet = before.pets.get(stay.pet_id) else return false
      alerts.of_stay(before, id, private_rows.read_as(pet.owner), today).is_empty()
    })

    kept_check_outs = tx.keeps_rule("no pet is checked out while a call is due", none_left_due)
    proved require kept_check_outs
  }
}

// What a rule judges. `today` is the kennel's date before the change.
type Change {
  before: read State,
  after: read State,
  user_id: Text,
  role: Int,
  now: Moment,
  today: Date,
}

fn Change.is_by_staff(self) -> Bool { @role >= Role.staff.rank() }

fn State.is_due(self, stay_id: Str, reader: Reader, today: Date, call: Call) -> Bool {
  due = alerts.of_stay(self, stay_id, reader, today)
  not call.reasons.is_empty() and call.reasons.all(reason => {
    due.any(alert => alert.condition == reason.condition and alert.evidence == reason.evidence)
  })
}

// This doesn't ask alerts.stet, so it would catch a mistake there.
fn is_repeat(made: [Call], reasons: [Reason]) -> Bool {
  claim result == call_rule.repeats_any(made, reasons)

  // With a loop, other proofs go by the claim. They get lost in this code if it's nested `any`s.
  for earlier in made {
    if earlier.settles() and earlier.is_about_any(reasons) { return true }
  }

  false
}

fn Call.is_about_any(self, reasons: [Reason]) -> Bool {
  reasons.any(reason => @is_about(reason.condition.sign, reason.evidence))
}

// This doesn't ask backups.stet, so it would catch a mistake there.
fn State.was_owner_tried(self, stay_id: Str, reader: Reader, today: Date) -> Bool {
  spec found = alerts.of_stay(self, stay_id, reader, today)
  claim if @calls_about(stay_id, reader) returns so_far {
    result == any alert in found {
      call_rule.was_tried_twice(so_far, alert.condition.sign, alert.evidence)
    }
  }

  made = @calls_about(stay_id, reader)
  alerts.of_stay(self, stay_id, reader, today)
    .any(alert => { has_two_misses(made, alert.condition.sign, alert.evidence) })
}

fn has_two_misses(made: [Call], sign: Sign, cells: [Cell]) -> Bool {
  claim result == call_rule.was_tried_twice(made, sign, cells)

  missed = made.filter(call => call.is_missed_by_owner(sign, cells))
  missed.any(first => missed.any(second => second.at - first.at >= 30m))
}

fn State.backup_for(self, stay_id: Str, reader: Reader) -> Backup? {
  stay = try @stays.get(stay_id)
  stored = try @pets.get(stay.pet_id)
  stored.read(reader)?.profile.backup
}

// This doesn't ask `hold_on`, so it would catch a mistake in its limit.
fn State.is_held_by_another(self, stay_id: Str, user_id: Str, now: Moment) -> Bool {
  @holds.get(stay_id) is some(hold) and hold.staff_id != user_id and now < hold.pressed_at + 15m
}
