// The calls that are due, and the log of those that were made.
import calls
import time { Date }
import server/backend { Now, Staff, Tx }
import server/private_rows { Private }
import ../share/call_outcome { CallOutcome }
import ../share/conditions { Condition }
import ../share/profile { Note }
import ./access { Holder }
import ./account
import ./alerts { Alert }
import ./desk { Guest }
import ./entries { ShownEntry }
import ./state { Call, Hold, State }

// One run that a call is about. Staff send it back, so that what's logged is what they were
// reading.
pub data Reason { condition: Condition, evidence: List<ShownEntry> }

// Who made a call, when, and how it went.
pub data CallDetails { outcome: CallOutcome, note: Text, caller: Text, at: Moment }

pub data LoggedCall { reasons: List<Reason>, details: CallDetails }

pub data DueReason {
  reason: Reason,
  length: Int,
  gaps: Int,
  passed_over: Int,
  has_ended: Bool,
  attempts: List<CallDetails>,
}

// All that's due about one pet.
pub data Card { guest: Guest, reasons: List<DueReason>, holder: Holder? }

// A card stands where its first reason would.
export query due(staff: Staff, db: State, now: Now) -> List<Card> {
  claim if succeeds and access.current_stays(db, staff) returns here {
    is_permutation(result, here.filter_map(stay => card_for(db, staff, stay, now)))
  }

  // Staff are never given someone else's number to ring.
  claim if succeeds {
    every card in result {
      access.is_profile_for(db, card.guest.stay.id, card.guest.profile)
    }
  }

  var cards = access.current_stays(db, staff).filter_map(stay => card_for(db, staff, stay, now))
  prove every card in cards {
    access.is_profile_for(db, card.guest.stay.id, card.guest.profile)
  }

  cards.sort_by(card => place_in_list(card.reasons[0]))
  cards
}

fn card_for(db: State, staff: Staff, stay: access.Stay, now: Moment) -> Card? {
  spec found = due_for(db, stay, db.today(now))
  claim (result is none) == found.is_empty()
  claim if result is some(card) {
    is_permutation(card.reasons, found)
      and card.guest.stay.id == stay.id
      and card.guest.profile == stay.pet.profile
  }

  var reasons = due_for(db, stay, db.today(now))
  if reasons.is_empty() { return none }
  reasons.sort_by(it => place_in_list(it))
  Card { guest: desk.guest(db, stay), reasons, holder: access.card_holder(db, staff, stay, now) }
}

// Those that nobody has tried come first, in the order that their runs began.
fn place_in_list(due: DueReason) -> (Bool, Date, Int) {
  first = due.reason.evidence[0].tick
  (not due.attempts.is_empty(), first.date, first.slot.order)
}

fn due_for(db: State, stay: access.Stay, today: Date) -> List<DueReason> {
  spec found = alerts.of_stay(db, stay.id, stay.pet.reader, today)
  claim result.size == found.size and every i, due in result { shows(due.reason, found[i]) }

  waiting = alerts.of_stay(db, stay.id, stay.pet.reader, today)
  if waiting.is_empty() { return [] }
  made = db.calls_about(stay.id, stay.pet.reader)
  waiting.map(alert => due_reason(db, alert, made))
}

// Whether staff are shown the alert's own condition, and each of its entries as it was ticked.
spec fn shows(shown: Reason, alert: Alert) -> Bool {
  shown.condition == alert.condition
    and shown.evidence.map(it => (it.tick.date, it.tick.slot, it.tick.outcome))
      == alert.evidence.map(cell => (cell.date, cell.slot, cell.entry?.outcome))
}

fn due_reason(db: State, alert: Alert, made: [Call]) -> DueReason {
  claim shows(result.reason, alert)

  attempts = made.filter(call => call.is_about(alert.condition.sign, alert.evidence))
  DueReason {
    reason: reason(db, alert.condition, alert.evidence),
    length: alert.length,
    gaps: alert.gaps,
    passed_over: alert.passed_over,
    has_ended: alert.has_ended,
    attempts: attempts.map(call => details(db, call)),
  }
}

fn reason(db: State, condition: Condition, evidence: [state.Cell]) -> Reason {
  Reason { condition, evidence: evidence.map(cell => entries.shown(db, cell)) }
}

pub fn logged(db: State, call: Call) -> LoggedCall {
  LoggedCall {
    reasons: call.reasons.map(it => reason(db, it.condition, it.evidence)),
    details: details(db, call),
  }
}

fn details(db: State, call: Call) -> CallDetails {
  CallDetails {
    outcome: call.outcome,
    note: call.note,
    caller: account.name_of(db, call.staff_id),
    at: call.at,
  }
}

pub data RecentCall { guest: Guest, call: LoggedCall }

// The calls about the pets that are here now, newest first.
export query recent(staff: Staff, db: State) -> List<RecentCall> {
  var found = access.current_stays(db, staff).flat_map(stay => {
    db.calls_about(stay.id, stay.pet.reader)
      .map(call => RecentCall { guest: desk.guest(db, stay), call: logged(db, call) })
  })

  found.sort_by(it => it.call.details.at)
  found.reversed()
}

// Takes a free card, or keeps one's own for longer.
export mutation take_card(staff: Staff, edit db: State, edit tx: Tx, stay_id: Text) {
  stay = access.current_stay(db, staff, stay_id)
  access.check_card_is_free_or_own(db, staff, stay, tx.now)
  if alerts.of_stay(db, stay.id, stay.pet.reader, db.today(tx.now)).is_empty() {
    fail calls.invalid("A call about {stay.pet.profile.name} is no longer due.")
  }

  db.holds.put(stay.id, Hold { staff_id: tx.user_id, pressed_at: tx.now })
}

export mutation let_go(staff: Staff, edit db: State, now: Now, stay_id: Text) {
  stay = access.current_stay(db, staff, stay_id)
  access.check_card_is_free_or_own(db, staff, stay, now)
  db.holds.remove(stay.id)
}

// `ticked` has the reasons as the caller saw them.
export mutation log(
  staff: Staff,
  edit db: State,
  edit tx: Tx,
  stay_id: Text,
  ticked: List<Reason>,
  outcome: CallOutcome,
  note: Note,
) {
  stay = access.current_stay(db, staff, stay_id)
  if outcome is not :in_person { access.check_card_is_free_or_own(db, staff, stay, tx.now) }
  still_due = alerts.of_stay(db, stay.id, stay.pet.reader, db.today(tx.now))
  reasons = reasons_to_save(db, still_due, ticked)
  call = Call { reasons, outcome, note, staff_id: tx.user_id, at: tx.now }
  db.calls.insert((stay.id, tx.new_id()), Private(stay.pet.owner_id(), call))
  db.holds.remove(stay.id)
}

fn reasons_to_save(db: State, still_due: [Alert], ticked: [Reason]) -> List<state.Reason> {
  if ticked.is_empty() { fail calls.invalid("Tick at least one reason.") }
  current = still_due.map(alert => reason(db, alert.condition, alert.evidence))
  if ticked.first_where(seen => not current.has(seen)) is some(stale) {
    fail out_of_date(still_due, stale)
  }

  still_due
    .filter(alert => ticked.has(reason(db, alert.condition, alert.evidence)))
    .map(alert => state.Reason { condition: alert.condition, evidence: alert.evidence })
}

fn out_of_date(still_due: [Alert], seen: Reason) -> calls.CallError {
  if still_due.any(alert => is_same_run(alert, seen)) {
    calls.invalid("What's behind this call has just changed. Have a look, and then log it again.")
      .with_code("reason_changed")
  } else {
    calls.invalid(
      "A ticked reason is no longer due. Someone has logged it, or an entry or a condition has changed."
    )
  }
}

fn is_same_run(alert: Alert, seen: Reason) -> Bool {
  alert.condition.sign == seen.condition.sign
    and seen.evidence.any(
      entry => alert.evidence.any(cell => cell.is_at(entry.tick.date, entry.tick.slot))
    )
}
