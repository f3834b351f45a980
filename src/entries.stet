// The daily round, on which staff tick off how each meal and playtime went.
import calls { Edit, Seen }
import time { Date }
import server/backend { Now, Staff, Tx }
import ../share/care { Outcome, Slot }
import ../share/conditions { Sign }
import ../share/profile { Note }
import ./access
import ./account
import ./alerts
import ./days
import ./desk { Guest }
import ./state { Entry, State }

// What's ticked for one meal or playtime. `outcome` is none if the entry is missing.
pub data Tick { date: Date, slot: Slot, outcome: Outcome? }

pub data ShownEntry { tick: Tick, note: Note, last_saved_by: Text? }

pub fn shown(db: State, cell: state.Cell) -> ShownEntry {
  tick = Tick { date: cell.date, slot: cell.slot, outcome: cell.entry?.outcome }
  entry = cell.entry else return ShownEntry { tick, note: "", last_saved_by: none }
  ShownEntry { tick, note: entry.note, last_saved_by: account.name_of(db, entry.staff_id) }
}

pub data RoundRow { guest: Guest, entries: List<ShownEntry> }
pub data Round { date: Date, today: Date, has_earlier: Bool, rows: List<RoundRow> }

// Gives today's round, unless `day` is an earlier one.
export query round(staff: Staff, db: State, now: Now, day: Date?) -> Round {
  today = db.today(now)
  date = min(day else today, today)
  present = access.current_stays(db, staff).filter(stay => stay.saved.first_day() <= date)
  Round {
    date,
    today,
    has_earlier: present.any(stay => stay.saved.first_day() < date),
    rows: present.map(stay => round_row(db, stay, date)),
  }
}

fn round_row(db: State, stay: access.Stay, date: Date) -> RoundRow {
  RoundRow {
    guest: desk.guest(db, stay),
    entries: days.cells_on(db, stay.id, stay.saved, date).map(cell => shown(db, cell)),
  }
}

// Fills in an entry, or corrects one. Without `_tap`, the page would take a second tap that makes
// the same correction for a repeat of the first, and not send it.
export mutation record(
  staff: Staff,
  edit db: State,
  edit tx: Tx,
  stay_id: Text,
  seen: Seen<Tick>,
  outcome: Outcome,
  _tap: Int = 0,
) {
  stay = access.current_stay(db, staff, stay_id)
  Tick { date, slot, .. } = seen.value
  name = stay.pet.profile.name
  if date > db.today(tx.now) { fail calls.invalid("That day hasn't come yet.") }
  if date < stay.saved.first_day() { fail calls.invalid("{name} wasn't here that day.") }
  if not stay.saved.has_slot(date, slot) {
    fail calls.invalid("{name} isn't booked for that meal.")
  }

  if outcome.kind != slot.kind {
    fail calls.invalid("That isn't how a {slot.kind.name} can go.")
  }

  saved = db.entries.get((stay_id, date, slot.order))
  if saved?.outcome == outcome { return }
  seen.check_unchanged(
    Tick { date, slot, outcome: saved?.outcome },
    message: "Someone else has just changed that entry. Have a look, and tick it again if it's wrong.",
  )
  new_id = tx.new_id()
  db.entries.put((stay_id, date, slot.order), ticked(saved, outcome, tx.user_id, new_id))
}

// Under a sign that the entry was already bad under, it's still the same incident.
pub fn ticked(saved: Entry?, outcome: Outcome, staff_id: Str, new_id: Str) -> Entry {
  incident_ids = Sign.all.filter(sign => alerts.is_bad(sign, outcome)).map(sign => {
    if saved is some(entry) and alerts.is_bad(sign, entry.outcome) {
      (sign, entry.incident_id(sign))
    } else {
      (sign, Text(new_id))
    }
  })

  Entry { outcome, note: saved?.note else "", staff_id, incident_ids }
}

// Makes an entry missing again, as when it was ticked for the wrong pet.
export mutation clear(staff: Staff, edit db: State, stay_id: Text, seen: Seen<ShownEntry>) {
  stay = access.current_stay(db, staff, stay_id)
  Tick { date, slot, .. } = seen.value.tick
  seen.check_unchanged(shown(db, days.cell(db, stay.id, date, slot)))
  db.entries.remove((stay_id, date, slot.order))
}

export mutation set_note(
  staff: Staff,
  edit db: State,
  edit tx: Tx,
  stay_id: Text,
  tick: Tick,
  change: Edit<Note>,
) -> Note {
  stay = access.current_stay(db, staff, stay_id)
  key = (stay.id, tick.date, tick.slot.order)
  saved = db.entries.get(key) else fail calls.invalid("Tick off how it went before you add a note.")
  note = change.over(saved.note)
  if note != saved.note {
    db.entries.put(key, Entry { ..saved, note, staff_id: tx.user_id })
  }

  note
}
