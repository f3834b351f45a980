// Lays a stay's entries out by day, with a cell for each meal and playtime, even if it's missing.
import time { Date }
import ../share/care { Slot }
import ./call_rule
import ./state { Cell, State, Stay }

pub data Day { date: Date, cells: List<Cell> }

pub fn cell(db: State, stay_id: Str, date: Date, slot: Slot) -> Cell {
  Cell { date, slot, entry: db.entries.get((stay_id, date, slot.order)) }
}

pub fn cells_on(db: State, stay_id: Str, stay: Stay, date: Date) -> List<Cell> {
  claim result
    == call_rule.slots_on(stay, date).map(slot => call_rule.cell_at(db, stay_id, date, slot))

  Slot.all.filter(slot => stay.has_slot(date, slot)).map(slot => cell(db, stay_id, date, slot))
}

// The days of a stay so far, from the first.
pub fn so_far(db: State, stay_id: Str, stay: Stay, today: Date) -> List<Day> {
  claim every day in result {
    day.cells == call_rule.slots_on(stay, day.date)
      .map(slot => call_rule.cell_at(db, stay_id, day.date, slot))
  }

  claim if stay.status != :booked {
    result.map(day => day.date) == stay.first_day().through(latest(db, stay_id, stay, today))
  }

  if stay.status is :booked { return [] }

  dates = stay.first_day().through(latest(db, stay_id, stay, today))
  dates.map(date => Day { date, cells: cells_on(db, stay_id, stay, date) })
}

// The last day that a stay has reached. A change of time zone can turn the date back, and that
// mustn't hide what has been written.
pub fn latest(db: State, stay_id: Str, stay: Stay, today: Date) -> Date {
  claim if stay.status is :staying { result >= today and result >= stay.plan.arrives }
  claim stay.status is :home
    or result == today
    or result == stay.plan.arrives
    or any key: (Text, Date, Int) {
      key.0 == stay_id and key.1 == result and db.entries.row(key) is not none
    }

  claim every key: (Text, Date, Int) {
    if stay.status is :staying and key.0 == stay_id and db.entries.row(key) is not none {
      key.1 <= result
    }
  }

  if stay.status is :home { return stay.plan.leaves }

  last_keys = db.entries.all().under(stay_id).reversed().limit(1).keys()
  last_written = last_keys.first().map(((_, date, _)) => date) else today
  max(stay.plan.arrives, max(today, last_written))
}
