// call_rule.stet restates the rule, and so could share a mistake with the code. This claims, from
// the owner's side, that a saved entry can't fall through the cracks. Nothing here runs.
import time { Date }
import server/private_rows { Reader }
import ../share/care { Slot }
import ../share/conditions { Condition }
import ./alerts
import ./call_rule { cell_at, is_bad, is_watched, mark_of, steps_of }
import ./days { Day }
import ./runs { Run }
import ./state { Call, Cell, State, Stay }

// The owner wants a call about even one bad meal or playtime of this kind, and hasn't had one.
// A message that was left with their backup may never reach them.
spec fn awaits_first_call(condition: Condition, made: [Call]) -> Bool {
  condition.length == 1 and condition.sign != :days_without_play and every call in made {
    call.outcome is :no_answer
      or (call.backup is not none and call.outcome is :left_message)
      or every reason in call.reasons { reason.condition.sign != condition.sign }
  }
}

// For such an owner, each bad entry of the stay is behind a call that's due, whatever its day or
// slot.
pub proof fn no_bad_entry_is_overlooked(
  db: State,
  stay_id: Str,
  stay: Stay,
  reader: Reader,
  today: Date,
  condition: Condition,
  cell: Cell,
) {
  require db.stays.row(stay_id) == stay and call_rule.applies(condition, db, stay, reader)
  require cell == cell_at(db, stay_id, cell.date, cell.slot) and is_bad(condition.sign, cell)
  require call_rule.slots_on(stay, cell.date).has(cell.slot)
  require is_watched(condition.sign, cell.slot)
  claim if alerts.of_stay(db, stay_id, reader, today) returns due
      and db.calls_about(stay_id, reader) returns made
      and awaits_first_call(condition, made) {
    any alert in due { alert.condition == condition and alert.evidence.has(cell) }
  }

  if alerts.of_stay(db, stay_id, reader, today) returns due
      and db.calls_about(stay_id, reader) returns made
      and awaits_first_call(condition, made) {
    diary = days.so_far(db, stay_id, stay, today)
    prove db.entries.row((stay_id, cell.date, cell.slot.order)) is not none
    prove cell.date <= days.latest(db, stay_id, stay, today)
    prove diary.map(day => day.date).has(cell.date)
    prove every day in diary {
      if day.date == cell.date { day.cells.has(cell) }
    }

    is_listed(condition, diary, made, today, alerts.listed_under(condition, due), cell)
  }
}

proof fn is_listed(
  condition: Condition,
  diary: [Day],
  made: [Call],
  today: Date,
  listed: [List<Cell>],
  cell: Cell,
) {
  require call_rule.are_all_due(condition, diary, made, today, listed)
  require awaits_first_call(condition, made) and any day in diary { day.cells.has(cell) }
  require is_bad(condition.sign, cell) and is_watched(condition.sign, cell.slot)
  claim any entries in listed { entries.has(cell) }

  steps = steps_of(condition.sign, diary)
  marks = steps.map(step => mark_of(condition.sign, step, made, today))
  prove every run: Run {
    if runs.is_due(marks, 1, run) {
      any entries in listed {
        entries == call_rule.entries_behind(steps[run.from..run.to], marks[run.from..run.to])
      }
    }
  }

  if steps.find_where(step => step.size == 1 and step[0] == cell) is some(at) {
    runs.is_in_a_due_run(marks, 1, at, at + 1)
    prove every run: Run {
      if run.from <= at < run.to <= marks.size {
        behind = call_rule.entries_behind(steps[run.from..run.to], marks[run.from..run.to])
        any entry in behind { entry == cell }
      }
    } by {
      is_behind(steps[run.from..run.to], marks[run.from..run.to], at - run.from, cell)
    }
  }
}

proof fn is_behind(steps: [List<Cell>], marks: [runs.Mark], at: Int, cell: Cell) {
  require 0 <= at < steps.size and steps.size == marks.size
  require marks[at] == :bad and steps[at].has(cell) and cell.entry is not none
  claim any entry in call_rule.entries_behind(steps, marks) { entry == cell }

  prove range_list(0, steps.size)[at] == at
}
