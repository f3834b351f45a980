// The calls that are due, and the log of those that were made.
import calls
import time { Date }
import server/backend { Now, Staff, Tx }
import server/private_rows { Private }
import ../share/call_outcome { CallOutcome }
import ../share/conditions { Condition }
import ../share/profile { Backup, Note }
import ../share/shown { ShownReason, Trouble }
import ./access { Holder }
import ./account
import ./alerts { Alert }
import ./backups
import ./call_rule
import ./desk { Guest }
import ./entries
import ./state { Call, Hold, State }

// Who made a call, when, and how it went. `backup` is none for a call to the owner.
pub data CallDetails { outcome: CallOutcome, note: Text, caller: Text, at: Moment, backup: Backup? }

pub data LoggedCall { reasons: List<ShownReason>, details: CallDetails }

pub data DueReason {
  reason: ShownReason,
  length: Int,
  gaps: Int,
  passed_over: Int,
  has_ended: Bool,
  attempts: List<Int>,  // These are the numbers of its card's attempts that were about it.
}

// A call that left its reasons due. `number` is its place among the stay's calls.
pub data Attempt { key number: Int, details: CallDetails }

// All that's due about one pet. `attempts` are oldest first, and `backup` is only there while staff
// may ring them.
pub data Card {
  guest: Guest,
  reasons: List<DueReason>,
  attempts: List<Attempt>,
  holder: Holder?,
  backup: Backup?,
}

// A card stands where its first reason would.
export query due(staff: Staff, db: State, now: Now) -> List<Card> {
  claim if succeeds and access.current_stays(db, staff) returns here {
    is_permutation(result, here.filter_map(stay => card_for(db, staff, stay, now)))
  }

  // Staff are never given someone else's number to ring.
  claim if succeeds {
    every card in result {
      access.is_profile_for(db, card.guest.stay.id, card.guest.profile)
    }
  }

  var cards = access.current_stays(db, staff).filter_map(stay => card_for(db, staff, stay, now))
  prove every card in cards {
    access.is_profile_for(db, card.guest.stay.id, card.guest.profile)
  }

  cards.sort_by(card => place_in_list(card.reasons[0]))
  cards
}

fn card_for(db: State, staff: Staff, stay: access.Stay, now: Moment) -> Card? {
  spec found = alerts.of_stay(db, stay.id, stay.pet.reader, db.today(now))
  claim (result is none) == found.is_empty()
  claim if result is some(card) and db.calls_about(stay.id, stay.pet.reader) returns so_far {
    card.backup == backups.offered(stay.pet.profile, found, so_far)
  }

  claim if result is some(card) { shows_each(card.reasons, found) }
  claim if result is some(card) {
    card.guest.stay.id == stay.id and card.guest.profile == stay.pet.profile
  }

  waiting = alerts.of_stay(db, stay.id, stay.pet.reader, db.today(now))
  if waiting.is_empty() { return none }
  made = db.calls_about(stay.id, stay.pet.reader)
  reasons = in_order(db, waiting, made)
  Card {
    guest: desk.guest(db, stay),
    attempts: attempts_at(db, reasons, made),
    reasons,
    holder: access.card_holder(db, staff.id, stay, now),
    backup: backups.offered(stay.pet.profile, waiting, made),
  }
}

fn attempts_at(db: State, reasons: [DueReason], made: [Call]) -> List<Attempt> {
  numbers = Set.of(reasons.flat_map(due => copy due.attempts))
  var attempts = List<Attempt>()
  for number, call in made {
    if numbers.has(number) {
      attempts.push(Attempt { number, details: details(db, call) })
    }
  }

  attempts
}

fn in_order(db: State, waiting: [Alert], made: [Call]) -> List<DueReason> {
  claim shows_each(result, waiting)

  unsorted = waiting.map(alert => due_reason(db, alert, made))
  var reasons = copy unsorted
  reasons.sort_by(it => place_in_list(it))
  prove is_permutation(reasons, unsorted)
    and every i, due in unsorted { shows(due.reason, waiting[i]) }

  reasons
}

// Those that nobody has tried come first, in the order that their runs began.
fn place_in_list(due: DueReason) -> (Bool, Date, Int) {
  first = due.reason.first_place()
  (not due.attempts.is_empty(), first.date, first.slot.order)
}

// Whether there's one reason for each alert, in some order.
spec fn shows_each(reasons: [DueReason], found: [Alert]) -> Bool {
  any unsorted: List<DueReason> {
    is_permutation(reasons, unsorted)
      and unsorted.size == found.size
      and every i, due in unsorted { shows(due.reason, found[i]) }
  }
}

// Whether staff are shown the alert's own condition, and each of its entries as it was ticked.
spec fn shows(reason: ShownReason, alert: Alert) -> Bool {
  reason.condition == alert.condition
    and reason.evidence.map(it => (it.entry.tick.date, it.entry.tick.slot, it.entry.tick.outcome))
      == alert.evidence.map(cell => (cell.date, cell.slot, cell.entry?.outcome))
}

fn due_reason(db: State, alert: Alert, made: [Call]) -> DueReason {
  claim shows(result.reason, alert)

  var attempts = List<Int>()
  for number, call in made {
    if call.is_about(alert.condition.sign, alert.evidence) { attempts.push(number) }
  }

  DueReason {
    reason: shown_reason(db, alert.condition, alert.evidence),
    length: alert.length,
    gaps: alert.gaps,
    passed_over: alert.passed_over,
    has_ended: alert.has_ended,
    attempts,
  }
}

fn shown_reason(db: State, condition: Condition, evidence: [state.Cell]) -> ShownReason {
  claim result.evidence.map(it => it.entry.id) == evidence.map(cell => cell.entry_id())

  ShownReason {
    condition,
    evidence: evidence.map(cell => Trouble {
      entry: entries.shown(db, cell),
      incident_id: cell.incident(condition.sign).id,
    }),
  }
}

pub fn logged(db: State, call: Call) -> LoggedCall {
  LoggedCall {
    reasons: call.reasons.map(it => shown_reason(db, it.condition, it.evidence)),
    details: details(db, call),
  }
}

fn details(db: State, call: Call) -> CallDetails {
  CallDetails {
    outcome: call.outcome,
    note: call.note,
    caller: account.name_of(db, call.staff_id),
    at: call.at,
    backup: call.backup,
  }
}

pub data RecentCall { guest: Guest, call: LoggedCall }

// The calls about the pets that are here now, newest first.
export query recent(staff: Staff, db: State) -> List<RecentCall> {
  var found = access.current_stays(db, staff).flat_map(stay => {
    db.calls_about(stay.id, stay.pet.reader)
      .map(call => RecentCall { guest: desk.guest(db, stay), call: logged(db, call) })
  })

  found.sort_by(it => it.call.details.at)
  found.reversed()
}

// Takes a free card, or keeps one's own for longer.
export mutation take_card(staff: Staff, edit db: State, edit tx: Tx, stay_id: Text) {
  stay = access.current_stay(db, staff, stay_id)
  access.check_card_is_free_or_own(db, tx.user_id, stay, tx.now)
  if alerts.of_stay(db, stay.id, stay.pet.reader, db.today(tx.now)).is_empty() {
    fail calls.invalid("A call about {stay.pet.profile.name} is no longer due.")
  }

  db.holds.put(stay.id, Hold { staff_id: tx.user_id, pressed_at: tx.now })
}

export mutation let_go(staff: Staff, edit db: State, edit tx: Tx, stay_id: Text) {
  stay = access.current_stay(db, staff, stay_id)
  access.check_card_is_free_or_own(db, tx.user_id, stay, tx.now)
  db.holds.remove(stay.id)
}

// Who was rung. `seen` is the backup that the pet had when the form was opened.
pub type Callee = owner | backup(seen: Backup?)

// `ticked` has the reasons as the caller saw them.
export mutation log(
  staff: Staff,
  edit db: State,
  edit tx: Tx,
  stay_id: Text,
  ticked: List<ShownReason>,
  outcome: CallOutcome,
  note: Note,
  callee: Callee = :owner,
) {
  stay = access.current_stay(db, staff, stay_id)
  if outcome is not :in_person {
    access.check_card_is_free_or_own(db, tx.user_id, stay, tx.now)
  }

  today = db.today(tx.now)
  reasons = reasons_to_save(db, stay, today, ticked)
  backup: Backup? = match callee {
    :owner => none
    :backup(_) if outcome is :in_person =>
      fail calls.invalid("Only the owner can be told in person.")
    :backup(seen) => backup_to_save(db, stay, today, seen)
  }

  call = Call { reasons, outcome, note, staff_id: tx.user_id, at: tx.now, backup }
  db.calls.insert((stay.id, tx.new_id()), Private(stay.pet.owner_id(), call))
  db.holds.remove(stay.id)
}

spec fn are_just_those_ticked(
  db: State,
  saved: [state.SavedReason],
  ticked: [ShownReason],
) -> Bool {
  (every it in saved { ticked.has(shown_reason(db, it.condition, it.evidence)) })
    and (every seen in ticked {
      any it in saved { shown_reason(db, it.condition, it.evidence) == seen }
    })
}

fn backup_to_save(db: State, stay: access.Stay, today: Date, seen: Backup?) -> Backup {
  spec found = alerts.of_stay(db, stay.id, stay.pet.reader, today)
  claim if succeeds and db.calls_about(stay.id, stay.pet.reader) returns so_far {
    any alert in found {
      call_rule.was_tried_twice(so_far, alert.condition.sign, alert.evidence)
    }
  }

  pet = stay.pet.profile
  if seen != pet.backup {
    fail calls.invalid(
      "{pet.name}'s backup has changed since you opened this form. Check who was rung."
    ).with_code("backup_changed")
  }

  if pet.backup is none { fail calls.invalid("{pet.name} has no backup contact.") }
  made = db.calls_about(stay.id, stay.pet.reader)
  still_due = alerts.of_stay(db, stay.id, stay.pet.reader, today)
  backups.offered(pet, still_due, made) else fail calls.invalid(
    "Try the owner twice, at least 30 minutes apart, before you ring the backup."
  )
}

fn reasons_to_save(
  db: State,
  stay: access.Stay,
  today: Date,
  ticked: [ShownReason],
) -> List<state.SavedReason> {
  spec found = alerts.of_stay(db, stay.id, stay.pet.reader, today)

  // It's all or nothing.
  claim succeeds
    == (not ticked.is_empty() and every seen in ticked {
      any alert in found { shown_reason(db, alert.condition, alert.evidence) == seen }
    })

  claim if succeeds {
    not result.is_empty() and are_just_those_ticked(db, result, ticked)
  }

  claim if succeeds {
    every saved in result {
      any alert in found {
        alert.condition == saved.condition and alert.evidence == saved.evidence
      }
    }
  }

  // Each is about the very entries that its caller saw, and not others that look the same.
  claim if succeeds {
    every saved in result {
      any seen in ticked {
        seen.evidence.map(it => it.entry.id) == saved.evidence.map(cell => cell.entry_id())
      }
    }
  }

  claim if succeeds {
    not call_rule.repeats_any(db.calls_about(stay.id, stay.pet.reader), result)
  }

  still_due = alerts.of_stay(db, stay.id, stay.pet.reader, today)
  if ticked.is_empty() { fail calls.invalid("Tick at least one reason.") }
  current = still_due.map(alert => shown_reason(db, alert.condition, alert.evidence))
  if ticked.first_where(seen => not current.has(seen)) is some(stale) {
    fail out_of_date(current, stale)
  }

  still_due
    .filter(alert => ticked.has(shown_reason(db, alert.condition, alert.evidence)))
    .map(alert => state.SavedReason { condition: alert.condition, evidence: alert.evidence })
}

fn out_of_date(current: [ShownReason], seen: ShownReason) -> calls.CallError {
  if current.any(due => due.is_same_run(seen)) {
    calls.invalid("What's behind this call has just changed. Have a look, and then log it again.")
      .with_code("reason_changed")
  } else {
    calls.invalid(
      "A ticked reason is no longer due. Someone has logged it, or an entry or a condition has changed."
    )
  }
}
