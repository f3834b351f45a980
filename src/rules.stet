// The rules that every change has to follow. A `proved require` line has `stet prove` show that no
// mutation can break the rule above it.
part of state

pub State is saved_state.Stored {
  keeps_members = true
  keeps_jobs = true
  staff_role = Role.staff.rank()  // The lowest rank for an export that takes `Staff`.

  // This runs after every change, whichever mutation, job or sign-up made it. If a rule is broken,
  // nothing is saved.
  fn rules(before: State, after: State, edit tx: saved_state.Tx) {
    State { time_zone: _, names: _, pets: _, stays, entries, taken_back, calls, holds } = after
    (user_id, is_staff) = (copy tx.user_id, tx.role >= Role.staff.rank())
    (moment, today) = (tx.now, before.today(tx.now))

    change = Change { before, after, user_id, role: tx.role, now: moment, today }
    account_rules(change, edit tx)
    stay_rules(change, edit tx)

    by_staff = entries.all_changes(before.entries, ((stay_id, _, _), _, entry) => {
      is_signed = entry is none or entry?.staff_id == user_id
      is_staying =
        before.stays.get(stay_id)?.status == :staying and stays.get(stay_id)?.status == :staying
      is_staff and is_signed and is_staying
    })

    kept_entries = tx.keeps_rule("only staff write entries, as themselves, during a stay", by_staff)
    proved require kept_entries

    days_have_come = entries.all_changes(
      before.entries,
      ((_, date, _), was, _) => was is not none or date <= today,
    )
    kept_days = tx.keeps_rule("no entry is added for a day that hasn't come", days_have_come)
    proved require kept_days

    // An entry that has no place in the diary would never count toward a call.
    entries_fit = entries.all_changes(before.entries, ((stay_id, date, order), was, now) => {
      entry = now else return true
      was?.outcome == entry.outcome
        or (stays.get(stay_id) is some(stay) and fits(stay, date, order, entry.outcome))
    })

    kept_fit = tx.keeps_rule("an entry is about one of its stay's meals or playtimes", entries_fit)
    proved require kept_fit

    // Otherwise a note or a correction could bring a second call.
    incidents_last = entries.all_changes(before.entries, (_, was, now) => {
      (some(earlier), some(later)) = (was, now) else return true
      Sign.all.all(sign => {
        not (is_bad(sign, was) and is_bad(sign, now))
          or later.incident_id(sign) == earlier.incident_id(sign)
      })
    })

    kept_incidents = tx.keeps_rule("an entry that stays bad is the same incident", incidents_last)
    proved require kept_incidents

    // Otherwise a call about one entry would settle another.
    none_doubled = entries.all_changes(before.entries, (key, was, now) => {
      entry = now else return true
      Sign.all.all(sign => {
        is_bad(sign, was)
          or not is_bad(sign, now)
          or after.places_of(key.0, sign, id_at(key, entry, sign)).size == 1
      })
    })

    tx.guard_rule("two entries are never the same incident", none_doubled)

    // Between them, these three rules keep a slip of the finger from bringing a second call. An
    // entry that's moved isn't taken back, and doesn't turn bad, since its incident goes with it.
    ends_are_saved = entries.all_changes(before.entries, (key, was, now) => {
      entry = was else return true
      Sign.all.all(sign => {
        ended = TakenBack { sign, incident_id: entry.incident_id(sign), at: moment }
        not is_taken_back(sign, was, now)
          or after.last_taken_back(key, sign) == ended
          or after.has_incident(key.0, sign, id_at(key, entry, sign))
      })
    })

    kept_ends = tx.keeps_rule("an entry that's taken back is remembered", ends_are_saved)
    proved require kept_ends

    ends_are_fixed = taken_back.all_changes(before.taken_back, (key, _, _) => {
      Sign.all.all(sign => {
        is_taken_back(sign, before.entries.get(key), entries.get(key))
          or after.last_taken_back(key, sign) == before.last_taken_back(key, sign)
          or is_brought_by_move(before, after, key, sign)
      })
    })

    kept_times =
      tx.keeps_rule("only taking back or moving an entry changes what's remembered", ends_are_fixed)
    proved require kept_times

    slips_are_undone = entries.all_changes(before.entries, (key, was, now) => {
      entry = now else return true
      Sign.all.all(sign => {
        slip = before.recent_slip(key, sign, moment) else return true
        is_bad(sign, was)
          or not is_bad(sign, now)
          or entry.incident_id(sign) == slip.incident_id
          or before.has_incident(key.0, sign, id_at(key, entry, sign))
      })
    })

    kept_slips = tx.keeps_rule(
      "an entry that's bad again in ten minutes is the same incident",
      slips_are_undone,
    )
    proved require kept_slips

    trouble_is_news = entries.all_changes(before.entries, (key, was, now) => {
      entry = now else return true
      Sign.all.all(sign => {
        is_bad(sign, was)
          or not is_bad(sign, now)
          or before.recent_slip(key, sign, moment) is not none
          or not before.has_call_about(key, entry, sign)
          or before.has_incident(key.0, sign, id_at(key, entry, sign))
      })
    })

    tx.guard_rule("no earlier call covers any other entry that turns bad", trouble_is_news)

    log_is_fixed = calls.all_old_rows(before.calls, _ => false)
    kept_log = tx.keeps_rule("a logged call is never changed or removed", log_is_fixed)
    proved require kept_log

    only_due = calls.all_changes(before.calls, ((stay_id, _), _, added) => {
      stored = added else return true
      reader = private_rows.read_as(stored.owner)
      call = stored.read(reader) else return false
      is_staff and call.staff_id == user_id and before.is_due(stay_id, reader, today, call)
    })

    kept_calls = tx.keeps_rule("only staff log a call, as themselves, when it's due", only_due)
    proved require kept_calls

    told_once = calls.all_changes(before.calls, ((stay_id, _), _, added) => {
      stored = added else return true
      reader = private_rows.read_as(stored.owner)
      stored.read(reader) is some(call)
        and not is_repeat(before.calls_about(stay_id, reader), call.reasons)
    })

    kept_once =
      tx.keeps_rule("nobody is called twice about one incident under one condition", told_once)
    proved require kept_once

    logged_once = calls.all_changes(before.calls, (key, _, added) => {
      stored = added else return true
      reader = private_rows.read_as(stored.owner)
      call = stored.read(reader) else return false
      calls.all().under(key.0).to_list().all(((other_key, other)) => {
        other_key == key
          or before.calls.has(other_key)
          or other.read(reader)?.is_about_any(call.reasons) == false
      })
    })

    kept_single = tx.keeps_rule("one change doesn't log two calls about an incident", logged_once)
    proved require kept_single

    owner_first = calls.all_changes(before.calls, ((stay_id, _), _, added) => {
      stored = added else return true
      reader = private_rows.read_as(stored.owner)
      stored.read(reader)?.backup is none or before.was_owner_tried(stay_id, reader, today)
    })

    kept_owner_first =
      tx.keeps_rule("a backup is rung only once the owner has been tried twice", owner_first)
    proved require kept_owner_first

    own_backup = calls.all_changes(before.calls, ((stay_id, _), _, added) => {
      stored = added else return true
      reader = private_rows.read_as(stored.owner)
      call = stored.read(reader) else return false
      call.backup is none
        or (call.backup == before.backup_for(stay_id, reader) and call.outcome != :in_person)
    })

    kept_backup = tx.keeps_rule("a call to a backup is to the pet's own, by phone", own_backup)
    proved require kept_backup

    one_caller = calls.all_changes(before.calls, ((stay_id, _), _, added) => {
      stored = added else return true
      stored.read(private_rows.read_as(stored.owner))?.outcome == :in_person
        or not before.is_held_by_another(stay_id, user_id, moment)
    })

    kept_caller = tx.keeps_rule("only a card's holder logs a phone call about its pet", one_caller)
    proved require kept_caller

    taken_fairly = holds.all_changes(before.holds, (stay_id, _, now) => {
      hold = now else return true
      is_staff
        and hold == Hold { staff_id: user_id, pressed_at: moment }
        and not before.is_held_by_another(stay_id, user_id, moment)
    })

    kept_taking =
      tx.keeps_rule("staff take a card as themselves, and not from others", taken_fairly)
    proved require kept_taking

    freed_fairly = holds.all_changes(before.holds, (stay_id, _, now) => {
      now is not none
        or not before.is_held_by_another(stay_id, user_id, moment)
        or calls.count_under(stay_id) > before.calls.count_under(stay_id)
        or stays.get(stay_id)?.status == :home
    })

    kept_holds = tx.keeps_rule("only a call or a check-out frees someone else's card", freed_fairly)
    proved require kept_holds

    none_left_held = calls.all_changes(before.calls, ((stay_id, _), _, _) => not holds.has(stay_id))
      and stays.all_changes(before.stays, (id, _, now) => now?.status != :home or not holds.has(id))
    kept_freeing = tx.keeps_rule("a call or a check-out frees the pet's card", none_left_held)
    proved require kept_freeing

    none_left_due = stays.all_changes(before.stays, (id, _, now) => {
      stay = now else return true
      if stay.status is not :home { return true }
      pet = before.pets.get(stay.pet_id) else return false
      alerts.of_stay(before, id, private_rows.read_as(pet.owner), today).is_empty()
    })

    kept_check_outs = tx.keeps_rule("no pet is checked out while a call is due", none_left_due)
    proved require kept_check_outs
  }
}

// What a rule judges. `today` is the kennel's date before the change.
type Change {
  before: read State,
  after: read State,
  user_id: Text,
  role: Int,
  now: Moment,
  today: Date,
}

fn Change.is_by_staff(self) -> Bool { @role >= Role.staff.rank() }

fn fits(stay: Stay, date: Date, order: Int, outcome: Outcome) -> Bool {
  Slot.all.any(slot => {
    slot.order == order and slot.kind == outcome.kind and stay.has_slot(date, slot)
  })
}

fn is_bad(sign: Sign, entry: Entry?) -> Bool {
  entry is some(saved) and alerts.is_bad(sign, saved.outcome)
}

fn is_taken_back(sign: Sign, was: Entry?, now: Entry?) -> Bool {
  is_bad(sign, was) and not is_bad(sign, now)
}

fn id_at(key: (Text, Date, Int), entry: Entry, sign: Sign) -> Text {
  lasting_id(entry.incident_id(sign), key.1, key.2)
}

// Whether an entry has arrived at `to`, which now remembers what a place that was emptied did.
fn is_brought_by_move(before: State, after: State, to: (Text, Date, Int), sign: Sign) -> Bool {
  claim result
    == (before.entries.row(to) is none
      and after.entries.row(to) is not none
      and any from: (Text, Date, Int) {
        from.0 == to.0
          and before.entries.row(from) is not none
          and after.entries.row(from) is none
          and remembers_same(before, from, after, to, sign)
      })

  if before.entries.has(to) or not after.entries.has(to) { return false }
  before.entries.all().under(to.0).keys().any(from => {
    not after.entries.has(from) and remembers_same(before, from, after, to, sign)
  })
}

fn remembers_same(
  before: State,
  from: (Text, Date, Int),
  after: State,
  to: (Text, Date, Int),
  sign: Sign,
) -> Bool {
  last = before.last_taken_back(from, sign) else return false
  after.last_taken_back(to, sign)
    == TakenBack { ..last, incident_id: lasting_id(last.incident_id, from.1, from.2) }
}

// This doesn't ask entries.stet, so it would catch a mistake in its limit.
fn State.recent_slip(self, key: (Text, Date, Int), sign: Sign, now: Moment) -> TakenBack? {
  last = try @last_taken_back(key, sign)
  if now - last.at >= 10m { return none }
  is_bad_again = @has_incident(key.0, sign, lasting_id(last.incident_id, key.1, key.2))
  if is_bad_again { none } else { some(last) }
}

fn State.has_call_about(self, key: (Text, Date, Int), entry: Entry, sign: Sign) -> Bool {
  (stay_id, date, order) = key
  cells = Slot.all.filter(slot => slot.order == order).map(slot => Cell { date, slot, entry })
  @calls.all().under(stay_id).values().any(stored => {
    stored.read(private_rows.read_as(stored.owner)) is some(call) and call.is_about(sign, cells)
  })
}

fn State.is_due(self, stay_id: Str, reader: Reader, today: Date, call: Call) -> Bool {
  due = alerts.of_stay(self, stay_id, reader, today)
  not call.reasons.is_empty() and call.reasons.all(reason => {
    due.any(alert => alert.condition == reason.condition and alert.evidence == reason.evidence)
  })
}

// This doesn't ask alerts.stet, so it would catch a mistake there.
fn is_repeat(made: [Call], reasons: [Reason]) -> Bool {
  claim result == call_rule.repeats_any(made, reasons)

  // With a loop, other proofs go by the claim. They get lost in this code if it's nested `any`s.
  for earlier in made {
    if earlier.settles() and earlier.is_about_any(reasons) { return true }
  }

  false
}

fn Call.is_about_any(self, reasons: [Reason]) -> Bool {
  reasons.any(reason => @is_about(reason.condition.sign, reason.evidence))
}

// This doesn't ask backups.stet, so it would catch a mistake there.
fn State.was_owner_tried(self, stay_id: Str, reader: Reader, today: Date) -> Bool {
  spec found = alerts.of_stay(self, stay_id, reader, today)
  claim if @calls_about(stay_id, reader) returns so_far {
    result == any alert in found {
      call_rule.was_tried_twice(so_far, alert.condition.sign, alert.evidence)
    }
  }

  made = @calls_about(stay_id, reader)
  alerts.of_stay(self, stay_id, reader, today)
    .any(alert => { has_two_misses(made, alert.condition.sign, alert.evidence) })
}

fn has_two_misses(made: [Call], sign: Sign, cells: [Cell]) -> Bool {
  claim result == call_rule.was_tried_twice(made, sign, cells)

  missed = made.filter(call => call.is_missed_by_owner(sign, cells))
  missed.any(first => missed.any(second => second.at - first.at >= 30m))
}

fn State.backup_for(self, stay_id: Str, reader: Reader) -> Backup? {
  stay = try @stays.get(stay_id)
  stored = try @pets.get(stay.pet_id)
  stored.read(reader)?.profile.backup
}

// This doesn't ask `hold_on`, so it would catch a mistake in its limit.
fn State.is_held_by_another(self, stay_id: Str, user_id: Str, now: Moment) -> Bool {
  @holds.get(stay_id) is some(hold) and hold.staff_id != user_id and now < hold.pressed_at + 15m
}
