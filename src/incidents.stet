// Keeps track of which incident each bad entry is, as it's ticked, taken back and moved. A call
// covers incidents, so this decides whether trouble is news to the owner. rules/incidents.stet
// checks what this saves.
import ../share/care { Outcome }
import ../share/conditions { Sign }
import ./alerts
import ./state { Entry, EntryKey, State, TakenBack, stay_id_of }

// An entry that's taken back for less than this was a slip of the finger.
const slip_limit = 10m

// The incident that an entry is under each sign, if it's given this outcome now. New trouble gets
// `new_id`.
pub fn ids_for_tick(
  db: State,
  key: EntryKey,
  outcome: Outcome,
  new_id: Str,
  now: Moment,
) -> List<(Sign, Text)> {
  Sign.all
    .filter(sign => alerts.is_bad(sign, outcome))
    .map(sign => (sign, ongoing_incident(db, key, sign, now) else Text(new_id)))
}

// The incident that an entry would still be if it were ticked as bad now, or none for new trouble.
fn ongoing_incident(db: State, key: EntryKey, sign: Sign, now: Moment) -> Text? {
  if db.entries.get(key) is some(entry) and alerts.is_bad(sign, entry.outcome) {
    return entry.saved_incident_id(sign)
  }

  open_slip(db, key, sign, now)?.incident_id
}

// What was taken back here, if a bad tick would still put it right.
fn open_slip(db: State, key: EntryKey, sign: Sign, now: Moment) -> TakenBack? {
  last = try db.last_taken_back(key, sign)
  if now - last.at >= slip_limit { return none }

  // It may have been put right already, in an entry that has been moved.
  is_put_right = db.has_incident(stay_id_of(key), sign, last.incident(key))
  if is_put_right { none } else { some(last) }
}

// Remembers each incident that's about to end, as an entry is given `next` or is cleared.
pub fn take_back(edit db: State, key: EntryKey, next: Outcome?, now: Moment) {
  claim every sign: Sign {
    db.last_taken_back(key, sign)
      == if db.entries.row(key) is some(was) and ends_incident(sign, was, next) {
        some(TakenBack { sign, incident_id: was.saved_incident_id(sign), at: now })
      } else {
        (old db).last_taken_back(key, sign)
      }
  }

  entry = db.entries.get(key) else return
  all = Sign.all.filter_map(sign => {
    if ends_incident(sign, entry, next) {
      some(TakenBack { sign, incident_id: entry.saved_incident_id(sign), at: now })
    } else {
      db.last_taken_back(key, sign)
    }
  })

  if not all.is_empty() { db.taken_back.put(key, all) }
}

fn ends_incident(sign: Sign, entry: Entry, next: Outcome?) -> Bool {
  stays_bad = next is some(outcome) and alerts.is_bad(sign, outcome)
  alerts.is_bad(sign, entry.outcome) and not stays_bad
}

// A tick that corrected a bad entry may have been wrong, or may have been meant for the place that
// it's moved to. So that slip can be put right in either place.
pub fn bring_slips(edit db: State, from: EntryKey, to: EntryKey, outcome: Outcome, now: Moment) {
  claim db.taken_back.differs_only_at((old db).taken_back, to)
  claim every sign: Sign {
    db.last_taken_back(to, sign) == (old db).last_taken_back(to, sign)
      or ((old db).last_taken_back(from, sign) is some(slip)
        and db.last_taken_back(to, sign) == slip.moved_from(from))
  }

  all = Sign.all.filter_map(sign => {
    if not alerts.is_bad(sign, outcome) and open_slip(db, from, sign, now) is some(slip) {
      some(slip.moved_from(from))
    } else {
      db.last_taken_back(to, sign)
    }
  })

  if not all.is_empty() { db.taken_back.put(to, all) }
}
