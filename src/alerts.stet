// Checks a stay's entries against the owner's conditions. This decides what each meal,
// playtime or day counts as, and runs.stet then decides which calls are due.
import time { Date }
import server/private_rows { Reader }
import ../share/care { Outcome }
import ../share/conditions { Condition, Sign }
import ../share/place { Place }
import ./call_rule
import ./days { Day }
import ./runs { Mark }
import ./state { Cell, Incident, State }

// A call that's due.
pub data Alert {
  condition: Condition,
  evidence: List<Cell>,  // These are the run's bad entries, oldest first.
  length: Int,  // This counts meals, playtimes or days, as the condition does.
  gaps: Int,  // This many in the middle of the run are missing.
  passed_over: Int,  // And this many there went badly in a way that the condition doesn't count.
  has_ended: Bool,
}

// The incidents that the owner has been called about, under one condition.
type Told = Set<Incident>

// The calls that are due for a stay. `reader` has to be for the pet's owner. Nothing is saved about
// a call until it's logged, so the answer always follows the entries as they are now.
pub fn of_stay(db: State, stay_id: Str, reader: Reader, today: Date) -> List<Alert> {
  // Under each condition that applies, these are just the calls that the rule asks for.
  claim every condition: Condition {
    if db.stays.row(stay_id) is some(saved) and call_rule.applies(condition, db, saved, reader) {
      call_rule.are_all_due(
        condition,
        days.so_far(db, stay_id, saved, today),
        db.calls_about(stay_id, reader),
        today,
        listed_under(condition, result),
      )
    } else {
      listed_under(condition, result).is_empty()
    }
  }

  // No owner is alarmed over something that wasn't recorded, went well, or is old news to them.
  claim every alert in result { is_fair(alert, db.calls_about(stay_id, reader)) }
  claim every alert in result {
    every cell in alert.evidence { cell == call_rule.cell_at(db, stay_id, cell.date, cell.slot) }
  }

  stay = db.stays.get(stay_id) else return []
  if stay.status is not :staying { return [] }

  stored = db.pets.get(stay.pet_id) else panic("a pet that has a stay isn't removed")
  pet = stored.read(reader) else panic("the reader is for the pet's owner")
  diary = days.so_far(db, stay_id, stay, today)
  under_each(pet.conditions.chosen(), diary, db.calls_about(stay_id, reader), today)
}

// The entries behind each of this condition's calls.
pub spec fn listed_under(condition: Condition, found: [Alert]) -> [List<Cell>] {
  found.filter(alert => alert.condition == condition).map(alert => alert.evidence)
}

spec fn is_fair(alert: Alert, made: [state.Call]) -> Bool {
  sign = alert.condition.sign
  alert.evidence.size >= alert.condition.length
    and (every cell in alert.evidence { call_rule.is_bad(sign, cell) })
    and not call_rule.has_old_news(made, sign, alert.evidence)
}

spec fn are_from(diary: [Day], cells: [Cell]) -> Bool {
  every cell in cells {
    any day in diary { day.cells.has(cell) }
  }
}

fn under_each(chosen: [Condition], diary: [Day], made: [state.Call], today: Date) -> List<Alert> {
  proved require every j in 0..chosen.size { not chosen[..j].has(chosen[j]) }
  claim every condition in chosen {
    call_rule.are_all_due(condition, diary, made, today, listed_under(condition, result))
  }

  claim every alert in result { chosen.has(alert.condition) }
  claim every alert in result { is_fair(alert, made) and are_from(diary, alert.evidence) }

  var found = List<Alert>()
  for at, condition in chosen {
    invariant every alert in found { chosen[..at].has(alert.condition) }
    invariant every done in chosen[..at] {
      call_rule.are_all_due(done, diary, made, today, listed_under(done, found))
    }

    found += under(condition, diary, told_about(condition.sign, made), today)
  }

  found
}

spec fn is_all_told(told: Told, sign: Sign, made: [state.Call]) -> Bool {
  every incident: Incident {
    told.has(incident) == any call in made { call_rule.tells_of(call, sign, incident) }
  }
}

fn told_about(sign: Sign, made: [state.Call]) -> Told {
  claim is_all_told(result, sign, made)

  Set.of(made.flat_map(call => told_by(call, sign)))
}

fn told_by(call: state.Call, sign: Sign) -> List<Incident> {
  claim every incident: Incident {
    result.has(incident) == call_rule.tells_of(call, sign, incident)
  }

  if not call.settles() { return [] }
  call.reasons
    .filter(reason => reason.condition.sign == sign)
    .flat_map(reason => reason.evidence.map(cell => cell.incident(sign)))
}

fn under(condition: Condition, diary: [Day], told: Told, today: Date) -> List<Alert> {
  claim every alert in result {
    alert.condition == condition and are_from(diary, alert.evidence)
  }

  claim every made: List<state.Call> {
    if is_all_told(told, condition.sign, made) {
      every alert in result { is_fair(alert, made) }
    }
  }

  claim every made: List<state.Call> {
    if is_all_told(told, condition.sign, made) {
      call_rule.are_all_due(condition, diary, made, today, result.map(alert => alert.evidence))
    }
  }

  steps = steps_of(condition.sign, diary)
  marks = steps.map(step => mark(condition.sign, step, told, today))
  runs.due(marks, condition.length).map(run => Alert {
    condition,
    evidence: bad_entries(steps[run.from..run.to], marks[run.from..run.to]),
    length: marks[run.from..run.to].count(it => it is :bad),
    gaps: count_between(marks[run.from..run.to], :missing),
    passed_over: count_between(marks[run.from..run.to], :passed_over),
    has_ended: run.to < marks.size,
  })
}

// A step is what a condition counts: one meal, one playtime, or all of a day's playtimes.
fn steps_of(sign: Sign, diary: [Day]) -> List<List<Cell>> {
  claim result == call_rule.steps_of(sign, diary)
  claim every step in result { are_from(diary, step) }

  by_day = diary.map(day => day.cells.filter(cell => cell.slot.kind == watched(sign)))
  prove identical(
    by_day,
    diary.map(day => day.cells.filter(cell => call_rule.is_watched(sign, cell.slot))),
  )
  if sign is :days_without_play { return by_day }

  by_day.flat_map(cells => cells.map(cell => List.filled(1, cell)))
}

table watched(sign: Sign) -> care.Kind {
  :refused_meals or :poor_meals or :sick_meals => :meal
  :days_without_play or :upset_playtimes       => :playtime
}

fn mark(sign: Sign, step: [Cell], told: Told, today: Date) -> Mark {
  // Only something that staff have recorded can extend a run or end it.
  claim if step.all(cell => cell.entry is none) { result is :missing }

  // A pet that has kept nothing down hasn't got better.
  claim if watched(sign) is :meal
      and step.all(cell => cell.entry?.outcome is some(:refused) | some(:threw_up)) {
    result != :good
  }

  claim every made: List<state.Call> {
    if is_all_told(told, sign, made) { result == call_rule.mark_of(sign, step, made, today) }
  }

  if step.all(cell => cell.entry is none) { return :missing }
  if step.any(cell => cell.entry is some(entry) and sign.passes_over() == entry.outcome) {
    return :passed_over
  }

  if step.any(cell => cell.entry is some(entry) and not is_bad(sign, entry.outcome)) {
    return :good
  }

  if step.any(cell => cell.entry is not none and told.has(cell.incident(sign))) { return :told }

  // After a quiet morning, the pet may still play this afternoon.
  if step.last() is some(last) and last.entry is none and last.date >= today { return :missing }

  :bad
}

pub table is_bad(sign: Sign, outcome: Outcome) -> Bool {
  :refused_meals     | :refused                           => true
  :poor_meals        | :ate_some or :refused or :threw_up => true
  :sick_meals        | :threw_up                          => true
  :days_without_play | :no_play or :distressed            => true
  :upset_playtimes   | :distressed                        => true
  _                  | _                                  => false
}

fn bad_entries(steps: [List<Cell>], marks: [Mark]) -> List<Cell> {
  require steps.size == marks.size
  claim result == call_rule.entries_behind(steps, marks)
  claim every cell in result {
    cell.entry is not none and any i, step in steps { marks[i] is :bad and step.has(cell) }
  }

  claim if every i, step in steps { marks[i] != :bad or step.any(cell => cell.entry is not none) } {
    result.size >= marks.count(mark => mark == :bad)
  }

  var found = List<Cell>()
  for i, step in steps {
    if marks[i] is :bad { found += step.filter(cell => cell.entry is not none) }
  }

  found
}

// Counts the marks of one kind between a run's first and last bad ones.
fn count_between(run: [Mark], kind: Mark) -> Int {
  first = run.find(:bad) else return 0
  last = run.find_last_where(it => it is :bad) else return 0
  run[first..last].count(it => it == kind)
}

// Whether a call is due for the run that this place is in. A run takes in what's missing on either
// side of its entries, as far as the next good one.
pub fn is_in_due_run(
  condition: Condition,
  diary: [Day],
  made: [state.Call],
  today: Date,
  place: Place,
) -> Bool {
  told = told_about(condition.sign, made)
  steps = steps_of(condition.sign, diary)
  marks = steps.map(step => mark(condition.sign, step, told, today))
  at = steps.find_where(step => step.any(cell => cell.place() == place)) else return false
  runs.due(marks, condition.length).any(run => run.from <= at < run.to)
}
