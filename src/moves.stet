// Moves an entry that landed in the wrong place, unless that would take away a call that's due.
import calls { Edit, Seen }
import time { Date }
import server/backend { Now, Staff, Tx }
import ../share/care { Kind, Slot }
import ../share/conditions { Conditions, Sign }
import ../share/place { Place }
import ../share/profile { Note }
import ../share/shown { ShownEntry }
import ./access
import ./alerts
import ./call_rule
import ./days { Day }
import ./entries
import ./incidents
import ./state { Call, Cell, Entry, EntryKey, State, Stay, entry_key }

// Where a stay's meal or playtime could be moved to, oldest first.
export query empty_places(
  staff: Staff,
  db: State,
  now: Now,
  stay_id: Text,
  kind: Kind,
) -> List<Place> {
  claim if succeeds and db.stays.row(stay_id) is some(saved) {
    every place: Place {
      result.has(place)
        == (place.slot.kind == kind
          and place.date <= db.today(now)
          and saved.has_place(place)
          and db.entries.row(entry_key(stay_id, place)) is none)
    }
  }

  stay = access.current_stay(db, staff, stay_id)
  places_through(stay.saved, db.today(now)).filter(place => {
    place.slot.kind == kind and not db.entries.has(entry_key(stay_id, place))
  })
}

fn places_through(stay: Stay, last: Date) -> List<Place> {
  claim every place: Place {
    result.has(place) == (place.date <= last and stay.has_place(place))
  }

  var places = List<Place>()
  dates = stay.first_day().through(last)
  for at, date in dates {
    invariant every place: Place {
      places.has(place) == (dates[..at].has(place.date) and stay.has_place(place))
    }

    places += Slot.all
      .filter(slot => stay.has_place(Place { date, slot }))
      .map(slot => Place { date, slot })
  }

  places
}

// `change` has the note as it's being typed, which is saved with the move.
export mutation move(
  staff: Staff,
  edit db: State,
  edit tx: Tx,
  stay_id: Text,
  seen: Seen<ShownEntry>,
  to: Place,
  change: Edit<Note>,
) -> Note {
  spec origin = seen.value.tick.place()
  spec source = entry_key(stay_id, origin)
  spec target = entry_key(stay_id, to)
  claim if fails { identical(db, old db) }

  // Nothing is overwritten, doubled or lost, and no other entry changes.
  claim if succeeds {
    (old db).entries.row(target) is none and db.entries.row(source) is none
  }

  claim if succeeds {
    (old db).entries.row(source) is some(was)
      and db.entries.row(target) is some(moved)
      and was.outcome == seen.value.tick.outcome
      and was.note == seen.value.note
      and moved.outcome == was.outcome
      and moved.note == result
      and change.over(was.note) returns typed
      and typed == result
  }

  claim every key: EntryKey {
    key == source or key == target or db.entries.row(key) == (old db).entries.row(key)
  }

  // It's the very entry that was opened, and it's still that one afterward.
  claim if succeeds {
    call_rule.cell_at(old db, stay_id, origin.date, origin.slot).entry_id() == seen.value.id
      and call_rule.cell_at(db, stay_id, to.date, to.slot).entry_id() == seen.value.id
  }

  // Just the same calls are about it, so an owner is neither rung again nor left untold.
  claim if succeeds {
    every sign: Sign {
      was = call_rule.cell_at(old db, stay_id, origin.date, origin.slot)
      moved = call_rule.cell_at(db, stay_id, to.date, to.slot)
      not call_rule.is_bad(sign, was) or moved.incident(sign) == was.incident(sign)
    }
  }

  stay = access.current_stay(db, staff, stay_id)
  from = seen.value.tick.place()
  (from_key, to_key) = (entry_key(stay.id, from), entry_key(stay.id, to))
  saved = db.entries.get(from_key)
    else fail calls.invalid("There's no entry here now. Someone may have moved or cleared it.")

  here = days.cell(db, stay.id, from)
  entries.check_is_opened(here, seen.value)
  seen.check_unchanged(
    entries.shown(db, here),
    message: "That entry has changed since you opened it. Have a look, and then move it again.",
  )

  today = db.today(tx.now)
  if from.date > today {
    fail calls.invalid("That entry can't be moved until its day has come.")
  }

  if to.slot.kind != saved.outcome.kind {
    kind = saved.outcome.kind.name
    fail calls.invalid("A {kind} can only be moved to another {kind}.")
  }

  entries.check_can_be_ticked(stay, to, today)
  if to == from { fail calls.invalid("That's where it is already.") }
  if db.entries.has(to_key) {
    fail calls.invalid("That {to.slot.kind.name} already has an entry. Choose another.")
  }

  check_hides_no_call(db, stay, today, here, to)
  note = change.over(saved.note)
  relocate(edit db, from_key, to_key, note, tx.user_id, tx.now)
  note
}

// The entry keeps its id and its incidents, and so the calls and attempts that covered it.
pub fn relocate(
  edit db: State,
  from: EntryKey,
  to: EntryKey,
  note: Note,
  staff_id: Str,
  now: Moment,
) {
  claim (old db).entries.row(from) is some(was)
    and db.entries.row(to) is some(moved)
    and moved.outcome == was.outcome
    and every sign: Sign {
      not alerts.is_bad(sign, was.outcome) or moved.incident(to, sign) == was.incident(from, sign)
    }

  entry = db.entries.get(from) else panic("only an entry that's there is moved")
  incidents.bring_slips(edit db, from, to, entry.outcome, now)
  db.entries.remove(from)
  db.entries.insert(to, Entry { ..entry.moved_from(from), note, staff_id })
}

// ## A move mustn't take away a call that nobody has made

fn check_hides_no_call(db: State, stay: access.Stay, today: Date, moved: Cell, to: Place) {
  diary = days.so_far(db, stay.id, stay.saved, today)
  made = db.calls_about(stay.id, stay.pet.reader)
  if hides_call(stay.pet.conditions, diary, made, today, moved, to) {
    fail calls.invalid(
      "That would take away a call about {stay.pet.profile.name} that nobody has made. Log the due call first, and then move it."
    )
  }
}

// Whether moving this entry to an empty place would have one logged reason settle a due run, as
// well as the run that the owner was really told of. `made` has the stay's calls.
pub fn hides_call(
  chosen: Conditions,
  diary: [Day],
  made: [Call],
  today: Date,
  moved: Cell,
  to: Place,
) -> Bool {
  chosen.chosen().any(condition => {
    // No entry that the owner was told of is in a due run, so any other stays outside this one.
    was_told_with_another(condition.sign, diary, made, moved)
      and alerts.is_in_due_run(condition, diary, made, today, to)
  })
}

// Whether the owner was told of this entry in one reason with another, and both are still bad.
fn was_told_with_another(sign: Sign, diary: [Day], made: [Call], cell: Cell) -> Bool {
  bad = diary
    .flat_map(day => copy day.cells)
    .filter(it => it.entry is some(entry) and alerts.is_bad(sign, entry.outcome))
  if not bad.has(cell) { return false }
  (own, still_bad) = (cell.incident(sign), Set.of(bad.map(it => it.incident(sign))))
  made.any(
    call => call.settles() and call.reasons.any(reason => {
      told = reason.evidence.map(it => it.incident(sign))
      reason.condition.sign == sign
        and told.has(own)
        and told.any(it => it != own and still_bad.has(it))
    })
  )
}
