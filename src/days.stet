// Lays a stay's entries out by day, with a cell for each meal and playtime, even if it's missing.
import time { Date }
import ../share/care { Slot }
import ../share/place { Place }
import ./call_rule
import ./state { Cell, EntryKey, State, Stay, day_of, entry_key, stay_id_of }

pub data Day { date: Date, cells: List<Cell> }

pub fn cell(db: State, stay_id: Str, place: Place) -> Cell {
  Cell { date: place.date, slot: place.slot, entry: db.entries.get(entry_key(stay_id, place)) }
}

pub fn cells_on(db: State, stay_id: Str, stay: Stay, date: Date) -> List<Cell> {
  claim result
    == call_rule.slots_on(stay, date).map(slot => call_rule.cell_at(db, stay_id, date, slot))

  Slot.all
    .filter(slot => stay.has_place(Place { date, slot }))
    .map(slot => cell(db, stay_id, Place { date, slot }))
}

// The days of a stay so far, from the first.
pub fn so_far(db: State, stay_id: Str, stay: Stay, today: Date) -> List<Day> {
  claim every day in result {
    day.cells == call_rule.slots_on(stay, day.date)
      .map(slot => call_rule.cell_at(db, stay_id, day.date, slot))
  }

  claim if stay.status != :booked {
    result.map(day => day.date) == stay.first_day().through(latest(db, stay_id, stay, today))
  }

  if stay.status is :booked { return [] }

  dates = stay.first_day().through(latest(db, stay_id, stay, today))
  dates.map(date => Day { date, cells: cells_on(db, stay_id, stay, date) })
}

// The last day that a stay has reached. A change of time zone can turn the date back, and that
// mustn't hide what has been written.
pub fn latest(db: State, stay_id: Str, stay: Stay, today: Date) -> Date {
  claim if stay.status is :staying { result >= today and result >= stay.plan.arrives }
  claim stay.status is :home
    or result == today
    or result == stay.plan.arrives
    or any key: EntryKey {
      stay_id_of(key) == stay_id and day_of(key) == result and db.entries.row(key) is not none
    }

  claim every key: EntryKey {
    if stay.status is :staying and stay_id_of(key) == stay_id and db.entries.row(key) is not none {
      day_of(key) <= result
    }
  }

  if stay.status is :home { return stay.plan.leaves }

  last_keys = db.entries.all().under(stay_id).reversed().limit(1).keys()
  last_written = last_keys.first().map(day_of) else today
  max(stay.plan.arrives, max(today, last_written))
}
