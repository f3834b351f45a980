// What NOTES.md says about calls, stated over the rows that are saved. alerts.stet and days.stet
// are proved to agree with this. Nothing here runs, and it mustn't call their code, or a mistake
// there would change the rule too.
import time { Date }
import server/private_rows { Reader }
import ../share/care { Outcome, Slot }
import ../share/conditions { Condition, Conditions, Sign }
import ../share/plan { Meals }
import ./days { Day }
import ./runs { Mark, Run }
import ./state { Call, Cell, Incident, State }

pub spec fn asks_for(chosen: Conditions, condition: Condition) -> Bool {
  some(condition.length) == match condition.sign {
    :refused_meals => chosen.refused_meals
    :poor_meals => chosen.poor_meals
    :sick_meals => chosen.sick_meals
    :days_without_play => chosen.days_without_play
    :upset_playtimes => chosen.upset_playtimes
  }
}

// Whether the pet is here, and its owner wants a call on this condition.
pub spec fn applies(condition: Condition, db: State, stay: state.Stay, reader: Reader) -> Bool {
  stay.status is :staying
    and db.pets.row(stay.pet_id) is some(stored)
    and stored.read(reader) is some(pet)
    and asks_for(pet.conditions, condition)
}

pub spec fn cell_at(db: State, stay_id: Str, date: Date, slot: Slot) -> Cell {
  Cell { date, slot, entry: db.entries.row((stay_id, date, slot.order)) }
}

spec fn slots_of(meals: Meals) -> [Slot] {
  match meals {
    :one => [:morning_play, :afternoon_play, :dinner]
    :two => [:breakfast, :morning_play, :afternoon_play, :dinner]
    :three => [:breakfast, :morning_play, :lunch, :afternoon_play, :dinner]
  }
}

// A day has what was booked for it, and any meal that was kept from an earlier booking.
pub spec fn slots_on(stay: state.Stay, date: Date) -> [Slot] {
  slots_of(:three).filter(slot => {
    stay.meals_on(date) is some(meals)
      and (slots_of(meals).has(slot) or stay.kept_meals.has((date, slot)))
  })
}

pub spec fn is_watched(sign: Sign, slot: Slot) -> Bool {
  (slot is :morning_play | :afternoon_play) == (sign is :days_without_play | :upset_playtimes)
}

// A step is what a condition counts: one meal, one playtime, or both of a day's playtimes.
pub spec fn steps_of(sign: Sign, diary: [Day]) -> [List<Cell>] {
  by_day = diary.map(day => day.cells.filter(cell => is_watched(sign, cell.slot)))
  if sign is :days_without_play {
    by_day
  } else {
    by_day.flat_map(cells => cells.map(cell => [cell]))
  }
}

// A cell with no entry is neither bad nor good.
pub spec fn is_bad(sign: Sign, cell: Cell) -> Bool {
  cell.entry is some(entry) and match sign {
    :refused_meals => entry.outcome is :refused
    :poor_meals => entry.outcome is :ate_some | :refused | :threw_up
    :sick_meals => entry.outcome is :threw_up
    :days_without_play => entry.outcome is :no_play | :distressed
    :upset_playtimes => entry.outcome is :distressed
  }
}

spec fn is_passed_over(sign: Sign, cell: Cell) -> Bool {
  (sign is :refused_meals and cell.entry?.outcome == :threw_up)
    or (sign is :sick_meals and cell.entry?.outcome == :refused)
}

pub spec fn is_good(sign: Sign, cell: Cell) -> Bool {
  cell.entry is not none and not is_bad(sign, cell) and not is_passed_over(sign, cell)
}

pub spec fn is_about(call: Call, sign: Sign, incident: Incident) -> Bool {
  any reason in call.reasons {
    reason.condition.sign == sign
      and any cell in reason.evidence { cell.incident(sign) == incident }
  }
}

// Whether this call let the owner or their backup know of that incident, under this sign.
pub spec fn tells_of(call: Call, sign: Sign, incident: Incident) -> Bool {
  got_through = if call.backup is none {
    call.outcome != :no_answer
  } else {
    call.outcome is :spoke
  }

  got_through and is_about(call, sign, incident)
}

pub spec fn is_missed_by_owner(call: Call, sign: Sign, cells: [Cell]) -> Bool {
  call.backup is none
    and call.outcome is :no_answer
    and any cell in cells { is_about(call, sign, cell.incident(sign)) }
}

// Whether the owner has missed two calls about this run, at least 30 minutes apart.
pub spec fn was_tried_twice(made: [Call], sign: Sign, cells: [Cell]) -> Bool {
  opaque

  any first in made {
    is_missed_by_owner(first, sign, cells) and any second in made {
      is_missed_by_owner(second, sign, cells) and second.at - first.at >= 30m
    }
  }
}

pub spec fn has_old_news(made: [Call], sign: Sign, cells: [Cell]) -> Bool {
  any call in made {
    any cell in cells { tells_of(call, sign, cell.incident(sign)) }
  }
}

pub spec fn repeats_any(made: [Call], reasons: [state.SavedReason]) -> Bool {
  opaque

  any reason in reasons { has_old_news(made, reason.condition.sign, reason.evidence) }
}

pub spec fn mark_of(sign: Sign, step: [Cell], made: [Call], today: Date) -> Mark {
  if any cell in step { is_passed_over(sign, cell) } { return :passed_over }
  if any cell in step { is_good(sign, cell) } { return :good }
  if not any cell in step { is_bad(sign, cell) } { return :missing }
  is_told = any cell in step {
    is_bad(sign, cell) and any call in made { tells_of(call, sign, cell.incident(sign)) }
  }

  if is_told { return :told }

  // A day without play only counts once its afternoon is ticked, or it's over.
  last = step[step.size - 1]
  if last.entry is none and last.date >= today { :missing } else { :bad }
}

pub spec fn entries_behind(steps: [List<Cell>], marks: [Mark]) -> [Cell] {
  range_list(0, steps.size).flat_map(i => if marks[i] is :bad {
    steps[i].filter(cell => cell.entry is not none)
  } else {
    []
  })
}

// `listed` has one item for each run that calls for a call, which is that run's bad entries.
pub spec fn are_all_due(
  condition: Condition,
  diary: [Day],
  made: [Call],
  today: Date,
  listed: [List<Cell>],
) -> Bool {
  opaque

  steps = steps_of(condition.sign, diary)
  marks = steps.map(step => mark_of(condition.sign, step, made, today))
  any found: List<Run> {
    runs.are_all_due(marks, condition.length, found)
      and listed
        == found.map(run => entries_behind(steps[run.from..run.to], marks[run.from..run.to]))
  }
}
