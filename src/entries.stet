// The daily round, on which staff tick off how each meal and playtime went, add a note to an entry
// or clear it.
import calls { Edit, Seen }
import time { Date }
import server/backend { Now, Staff, Tx }
import ../share/care { Outcome }
import ../share/conditions
import ../share/correction
import ../share/place { Place, Tick }
import ../share/profile { Note }
import ../share/shown { ShownEntry }
import ./access
import ./account
import ./alerts
import ./call_rule
import ./days
import ./desk { Guest }
import ./incidents
import ./state { Entry, EntryKey, State, entry_key }

pub fn shown(db: State, cell: state.Cell) -> ShownEntry {
  tick = Tick { date: cell.date, slot: cell.slot, outcome: cell.entry?.outcome }
  entry = cell.entry else return ShownEntry { id: none, tick, note: "", last_saved_by: none }
  last_saved_by = account.name_of(db, entry.staff_id)
  ShownEntry { id: cell.entry_id(), tick, note: entry.note, last_saved_by }
}

pub data RoundRow { guest: Guest, entries: List<ShownEntry> }
pub data Round { date: Date, today: Date, has_earlier: Bool, rows: List<RoundRow> }

// Gives today's round, unless `day` is an earlier one.
export query round(staff: Staff, db: State, now: Now, day: Date?) -> Round {
  today = db.today(now)
  date = min(day else today, today)
  present = access.current_stays(db, staff).filter(stay => stay.saved.first_day() <= date)
  Round {
    date,
    today,
    has_earlier: present.any(stay => stay.saved.first_day() < date),
    rows: present.map(stay => round_row(db, stay, date)),
  }
}

fn round_row(db: State, stay: access.Stay, date: Date) -> RoundRow {
  RoundRow {
    guest: desk.guest(db, stay),
    entries: days.cells_on(db, stay.id, stay.saved, date).map(cell => shown(db, cell)),
  }
}

// Fills in an entry, or corrects one. Without `_tap`, the page would take a second tap that makes
// the same correction for a repeat of the first, and not send it.
export mutation record(
  staff: Staff,
  edit db: State,
  edit tx: Tx,
  stay_id: Text,
  seen: Seen<Tick>,
  outcome: Outcome,
  _tap: Int = 0,
) {
  stay = access.current_stay(db, staff, stay_id)
  place = seen.value.place()
  check_can_be_ticked(stay, place, db.today(tx.now))
  if outcome.kind != place.slot.kind {
    fail calls.invalid("That isn't how a {place.slot.kind.name} can go.")
  }

  key = entry_key(stay_id, place)
  saved = db.entries.get(key)
  if saved?.outcome == outcome { return }
  seen.check_unchanged(
    Tick { ..seen.value, outcome: saved?.outcome },
    message: "Someone else has just changed that entry. Have a look, and tick it again if it's wrong.",
  )
  new_id = tx.new_id()
  put(edit db, key, outcome, tx.user_id, new_id, tx.now)
}

pub fn check_can_be_ticked(stay: access.Stay, place: Place, today: Date) {
  name = stay.pet.profile.name
  if place.date > today { fail calls.invalid("That day hasn't come yet.") }
  if place.date < stay.saved.first_day() { fail calls.invalid("{name} wasn't here that day.") }
  if not stay.saved.has_place(place) { fail calls.invalid("{name} isn't booked for that meal.") }
}

pub fn put(
  edit db: State,
  key: EntryKey,
  outcome: Outcome,
  staff_id: Str,
  new_id: Str,
  now: Moment,
) {
  // A correction is the same entry, and a tick in an empty place is a new one.
  claim db.entries.row(key) is some(entry)
    and entry.id == ((old db).entries.row(key)?.id else Text(new_id))

  incident_ids = incidents.ids_for_tick(db, key, outcome, new_id, now)
  was = db.entries.get(key)
  (id, note) = (was?.id else Text(new_id), was?.note else "")
  incidents.take_back(edit db, key, outcome, now)
  db.entries.put(key, Entry { outcome, note, staff_id, incident_ids, id })
}

pub fn remove(edit db: State, key: EntryKey, now: Moment) {
  incidents.take_back(edit db, key, none, now)
  db.entries.remove(key)
}

// Whether a change found the entry that was opened in its place, and left every other alone.
spec fn touches_only(opened: ShownEntry, stay_id: Str, before: State, after: State) -> Bool {
  place = opened.tick.place()
  call_rule.cell_at(before, stay_id, place.date, place.slot).entry_id() == opened.id
    and every key: EntryKey {
      key == entry_key(stay_id, place) or after.entries.row(key) == before.entries.row(key)
    }
}

// `here` is what's now in the place of the entry that a form was opened on.
pub fn check_is_opened(here: state.Cell, opened: ShownEntry) {
  if here.entry_id() != opened.id {
    fail calls.invalid(
      "Someone has moved or cleared the entry that you opened, so nothing was changed."
    )
  }
}

// Makes an entry missing again, as when it was ticked for the wrong pet.
export mutation clear(
  staff: Staff,
  edit db: State,
  now: Now,
  stay_id: Text,
  seen: Seen<ShownEntry>,
) {
  claim if fails { identical(db, old db) } else { touches_only(seen.value, stay_id, old db, db) }

  stay = access.current_stay(db, staff, stay_id)
  place = seen.value.tick.place()
  here = days.cell(db, stay.id, place)
  check_is_opened(here, seen.value)
  seen.check_unchanged(shown(db, here))
  remove(edit db, entry_key(stay_id, place), now)
}

export mutation set_note(
  staff: Staff,
  edit db: State,
  edit tx: Tx,
  stay_id: Text,
  seen: ShownEntry,
  change: Edit<Note>,
) -> Note {
  claim if fails { identical(db, old db) } else { touches_only(seen, stay_id, old db, db) }
  claim if succeeds {
    db.entries.row(entry_key(stay_id, seen.tick.place()))?.outcome == seen.tick.outcome
  }

  stay = access.current_stay(db, staff, stay_id)
  place = seen.tick.place()
  key = entry_key(stay.id, place)
  check_is_opened(days.cell(db, stay.id, place), seen)
  saved = db.entries.get(key) else fail calls.invalid("Tick off how it went before you add a note.")
  if saved.outcome != seen.tick.outcome { fail correction.refusal(saved.outcome) }

  note = change.over(saved.note)
  if note != saved.note {
    db.entries.put(key, Entry { ..saved, note, staff_id: tx.user_id })
  }

  note
}
