// The daily round, on which staff tick off how each meal and playtime went.
import calls { Edit, Seen }
import time { Date }
import server/backend { Now, Staff, Tx }
import ../share/care { Kind, Outcome, Slot }
import ../share/conditions { Sign }
import ../share/place { Place, Tick }
import ../share/profile { Note }
import ./access
import ./account
import ./alerts
import ./call_rule
import ./days
import ./desk { Guest }
import ./incidents
import ./state { Entry, EntryKey, State, TakenBack, entry_key, stay_id_of }

pub data ShownEntry { id: Text?, tick: Tick, note: Note, last_saved_by: Text? }

pub fn shown(db: State, cell: state.Cell) -> ShownEntry {
  tick = Tick { date: cell.date, slot: cell.slot, outcome: cell.entry?.outcome }
  entry = cell.entry else return ShownEntry { id: none, tick, note: "", last_saved_by: none }
  last_saved_by = account.name_of(db, entry.staff_id)
  ShownEntry { id: cell.entry_id(), tick, note: entry.note, last_saved_by }
}

pub data RoundRow { guest: Guest, entries: List<ShownEntry> }
pub data Round { date: Date, today: Date, has_earlier: Bool, rows: List<RoundRow> }

// Gives today's round, unless `day` is an earlier one.
export query round(staff: Staff, db: State, now: Now, day: Date?) -> Round {
  today = db.today(now)
  date = min(day else today, today)
  present = access.current_stays(db, staff).filter(stay => stay.saved.first_day() <= date)
  Round {
    date,
    today,
    has_earlier: present.any(stay => stay.saved.first_day() < date),
    rows: present.map(stay => round_row(db, stay, date)),
  }
}

fn round_row(db: State, stay: access.Stay, date: Date) -> RoundRow {
  RoundRow {
    guest: desk.guest(db, stay),
    entries: days.cells_on(db, stay.id, stay.saved, date).map(cell => shown(db, cell)),
  }
}

// Fills in an entry, or corrects one. Without `_tap`, the page would take a second tap that makes
// the same correction for a repeat of the first, and not send it.
export mutation record(
  staff: Staff,
  edit db: State,
  edit tx: Tx,
  stay_id: Text,
  seen: Seen<Tick>,
  outcome: Outcome,
  _tap: Int = 0,
) {
  stay = access.current_stay(db, staff, stay_id)
  place = seen.value.place()
  check_can_be_ticked(stay, place, db.today(tx.now))
  if outcome.kind != place.slot.kind {
    fail calls.invalid("That isn't how a {place.slot.kind.name} can go.")
  }

  key = entry_key(stay_id, place)
  saved = db.entries.get(key)
  if saved?.outcome == outcome { return }
  seen.check_unchanged(
    Tick { ..seen.value, outcome: saved?.outcome },
    message: "Someone else has just changed that entry. Have a look, and tick it again if it's wrong.",
  )
  new_id = tx.new_id()
  put(edit db, key, outcome, tx.user_id, new_id, tx.now)
}

fn check_can_be_ticked(stay: access.Stay, place: Place, today: Date) {
  name = stay.pet.profile.name
  if place.date > today { fail calls.invalid("That day hasn't come yet.") }
  if place.date < stay.saved.first_day() { fail calls.invalid("{name} wasn't here that day.") }
  if not stay.saved.has_place(place) { fail calls.invalid("{name} isn't booked for that meal.") }
}

pub fn put(
  edit db: State,
  key: EntryKey,
  outcome: Outcome,
  staff_id: Str,
  new_id: Str,
  now: Moment,
) {
  // A correction is the same entry, and a tick in an empty place is a new one.
  claim db.entries.row(key) is some(entry)
    and entry.id == ((old db).entries.row(key)?.id else Text(new_id))

  incident_ids = incidents.ids_for_tick(db, key, outcome, new_id, now)
  was = db.entries.get(key)
  (id, note) = (was?.id else Text(new_id), was?.note else "")
  incidents.take_back(edit db, key, outcome, now)
  db.entries.put(key, Entry { outcome, note, staff_id, incident_ids, id })
}

pub fn remove(edit db: State, key: EntryKey, now: Moment) {
  incidents.take_back(edit db, key, none, now)
  db.entries.remove(key)
}

// Whether a change found the entry that was opened in its place, and left every other alone.
spec fn touches_only(opened: ShownEntry, stay_id: Str, before: State, after: State) -> Bool {
  place = opened.tick.place()
  call_rule.cell_at(before, stay_id, place.date, place.slot).entry_id() == opened.id
    and every key: EntryKey {
      key == entry_key(stay_id, place) or after.entries.row(key) == before.entries.row(key)
    }
}

// `here` is what's now in the place of the entry that a form was opened on.
fn check_is_opened(here: state.Cell, opened: ShownEntry) {
  if here.entry_id() != opened.id {
    fail calls.invalid(
      "Someone has moved or cleared the entry that you opened, so nothing was changed."
    )
  }
}

// Makes an entry missing again, as when it was ticked for the wrong pet.
export mutation clear(
  staff: Staff,
  edit db: State,
  now: Now,
  stay_id: Text,
  seen: Seen<ShownEntry>,
) {
  claim if fails { identical(db, old db) } else { touches_only(seen.value, stay_id, old db, db) }

  stay = access.current_stay(db, staff, stay_id)
  place = seen.value.tick.place()
  here = days.cell(db, stay.id, place)
  check_is_opened(here, seen.value)
  seen.check_unchanged(shown(db, here))
  remove(edit db, entry_key(stay_id, place), now)
}

// If the entry has been corrected since it was seen, the refusal's code is its new outcome's name.
export mutation set_note(
  staff: Staff,
  edit db: State,
  edit tx: Tx,
  stay_id: Text,
  seen: ShownEntry,
  change: Edit<Note>,
) -> Note {
  claim if fails { identical(db, old db) } else { touches_only(seen, stay_id, old db, db) }
  claim if succeeds {
    db.entries.row(entry_key(stay_id, seen.tick.place()))?.outcome == seen.tick.outcome
  }

  stay = access.current_stay(db, staff, stay_id)
  place = seen.tick.place()
  key = entry_key(stay.id, place)
  check_is_opened(days.cell(db, stay.id, place), seen)
  saved = db.entries.get(key) else fail calls.invalid("Tick off how it went before you add a note.")
  if saved.outcome != seen.tick.outcome {
    fail calls.invalid(
      "This entry has been corrected to “{saved.outcome.label}”. Save again if your note still fits."
    ).with_code(saved.outcome.name)
  }

  note = change.over(saved.note)
  if note != saved.note {
    db.entries.put(key, Entry { ..saved, note, staff_id: tx.user_id })
  }

  note
}

// Where a stay's meal or playtime could be moved to, oldest first.
export query empty_places(
  staff: Staff,
  db: State,
  now: Now,
  stay_id: Text,
  kind: Kind,
) -> List<Place> {
  claim if succeeds and db.stays.row(stay_id) is some(saved) {
    every place: Place {
      result.has(place)
        == (place.slot.kind == kind
          and place.date <= db.today(now)
          and saved.has_place(place)
          and db.entries.row(entry_key(stay_id, place)) is none)
    }
  }

  stay = access.current_stay(db, staff, stay_id)
  places_through(stay.saved, db.today(now)).filter(place => {
    place.slot.kind == kind and not db.entries.has(entry_key(stay_id, place))
  })
}

fn places_through(stay: state.Stay, last: Date) -> List<Place> {
  claim every place: Place {
    result.has(place) == (place.date <= last and stay.has_place(place))
  }

  var places = List<Place>()
  dates = stay.first_day().through(last)
  for at, date in dates {
    invariant every place: Place {
      places.has(place) == (dates[..at].has(place.date) and stay.has_place(place))
    }

    places += Slot.all
      .filter(slot => stay.has_place(Place { date, slot }))
      .map(slot => Place { date, slot })
  }

  places
}

// `change` has the note as it's being typed, which is saved with the move.
export mutation move(
  staff: Staff,
  edit db: State,
  edit tx: Tx,
  stay_id: Text,
  seen: Seen<ShownEntry>,
  to: Place,
  change: Edit<Note>,
) -> Note {
  spec source = entry_key(stay_id, seen.value.tick.place())
  spec target = entry_key(stay_id, to)
  claim if fails { identical(db, old db) }

  // Nothing is overwritten, doubled or lost, and no other entry changes.
  claim if succeeds {
    (old db).entries.row(target) is none and db.entries.row(source) is none
  }

  claim if succeeds {
    (old db).entries.row(source) is some(was)
      and db.entries.row(target) is some(moved)
      and was.outcome == seen.value.tick.outcome
      and was.note == seen.value.note
      and moved.outcome == was.outcome
      and moved.note == result
      and change.over(was.note) returns typed
      and typed == result
  }

  claim every key: EntryKey {
    key == source or key == target or db.entries.row(key) == (old db).entries.row(key)
  }

  // It's the very entry that was opened, and it's still that one afterward.
  claim if succeeds {
    Tick { date, slot, .. } = seen.value.tick
    call_rule.cell_at(old db, stay_id, date, slot).entry_id() == seen.value.id
      and call_rule.cell_at(db, stay_id, to.date, to.slot).entry_id() == seen.value.id
  }

  // Just the same calls are about it, so an owner is neither rung again nor left untold.
  claim if succeeds {
    every sign: Sign {
      was = call_rule.cell_at(old db, stay_id, seen.value.tick.date, seen.value.tick.slot)
      moved = call_rule.cell_at(db, stay_id, to.date, to.slot)
      not call_rule.is_bad(sign, was) or moved.incident(sign) == was.incident(sign)
    }
  }

  stay = access.current_stay(db, staff, stay_id)
  from = seen.value.tick.place()
  (from_key, to_key) = (entry_key(stay.id, from), entry_key(stay.id, to))
  saved = db.entries.get(from_key)
    else fail calls.invalid("There's no entry here now. Someone may have moved or cleared it.")

  here = days.cell(db, stay.id, from)
  check_is_opened(here, seen.value)
  seen.check_unchanged(
    shown(db, here),
    message: "That entry has changed since you opened it. Have a look, and then move it again.",
  )

  today = db.today(tx.now)
  if from.date > today {
    fail calls.invalid("That entry can't be moved until its day has come.")
  }

  if to.slot.kind != saved.outcome.kind {
    kind = saved.outcome.kind.name
    fail calls.invalid("A {kind} can only be moved to another {kind}.")
  }

  check_can_be_ticked(stay, to, today)
  if to == from { fail calls.invalid("That's where it is already.") }
  if db.entries.has(to_key) {
    fail calls.invalid("That {to.slot.kind.name} already has an entry. Choose another.")
  }

  check_hides_no_call(db, stay, today, here, to)
  note = change.over(saved.note)
  relocate(edit db, from_key, to_key, note, tx.user_id, tx.now)
  note
}

fn check_hides_no_call(db: State, stay: access.Stay, today: Date, moved: state.Cell, to: Place) {
  diary = days.so_far(db, stay.id, stay.saved, today)
  made = db.calls_about(stay.id, stay.pet.reader)
  if alerts.move_hides_call(stay.pet.conditions, diary, made, today, moved, to) {
    fail calls.invalid(
      "That would take away a call about {stay.pet.profile.name} that nobody has made. Log the due call first, and then move it."
    )
  }
}

// The entry keeps its id and its incidents, and so the calls and attempts that covered it.
pub fn relocate(
  edit db: State,
  from: EntryKey,
  to: EntryKey,
  note: Note,
  staff_id: Str,
  now: Moment,
) {
  entry = db.entries.get(from) else panic("only an entry that's there is moved")
  incidents.bring_slips(edit db, from, to, entry.outcome, now)
  db.entries.remove(from)
  db.entries.insert(to, Entry { ..entry.moved_from(from), note, staff_id })
}
