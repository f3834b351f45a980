import ./kennel { march }
import ./state { Entry }

// Makes a diary that begins on March 1, and fills in two slots of each day.
fn diary_of(slots: [Slot], outcomes: [Outcome?]) -> List<Day> {
  var diary = List<Day>()
  for i, outcome in outcomes {
    date = march(1).plus_days(i / 2) else never
    if i % 2 == 0 { diary.push(Day { date, cells: [] }) }
    entry = outcome.map(it => Entry { outcome: it, note: "", staff_id: "sam" })
    diary[i / 2].cells.push(Cell { date, slot: slots[i % 2], entry })
  }

  diary
}

fn meals(outcomes: [Outcome?]) -> List<Day> { diary_of([:breakfast, :dinner], outcomes) }

fn playtimes(outcomes: [Outcome?]) -> List<Day> {
  diary_of([:morning_play, :afternoon_play], outcomes)
}

// The length of each run for which a call is due.
fn lengths(sign: Sign, length: conditions.RunLength, diary: [Day], today: Int = 31) -> List<Int> {
  under(Condition { sign, length }, diary, Set(), march(today)).map(alert => alert.length)
}

test "each sign counts its own outcomes, and any other ends its run" {
  eaten = meals([:refused, :ate_some, :refused, :refused, :threw_up, :ate_all, :ate_some])
  expect lengths(:refused_meals, 1, eaten) == [1, 2]
  expect lengths(:poor_meals, 1, eaten) == [5, 1]
  expect lengths(:sick_meals, 1, eaten) == [1]

  played = playtimes([:no_play, :distressed, :distressed, :played_a_bit, :no_play, :no_play])
  expect lengths(:upset_playtimes, 1, played) == [2]
  expect lengths(:days_without_play, 1, played) == [1, 1]
}

test "a quiet morning isn't a day without play until the day is over" {
  diary = playtimes([:no_play, :no_play, :no_play, none])
  expect lengths(:days_without_play, 2, diary, today: 2).is_empty()
  expect lengths(:days_without_play, 2, diary, today: 3) == [2]
  expect lengths(:days_without_play, 1, playtimes([none, :no_play]), today: 1) == [1]
}

test "a day with no entries neither extends a run of days nor ends it" {
  diary = playtimes([:no_play, :no_play, none, none, :no_play, :no_play])
  expect lengths(:days_without_play, 2, diary) == [2]
  expect lengths(:days_without_play, 3, diary).is_empty()
}

test "an alert has just its run's entries, and counts only the gaps between them" {
  diary = meals([:ate_all, none, :refused, none, :refused, none, :ate_all, :refused])
  [alert] = under(Condition { sign: :refused_meals, length: 2 }, diary, Set(), march(4)) else never
  expect alert.evidence.map(cell => "{cell.date.day} {cell.slot.name}")
    == ["2 breakfast", "3 breakfast"]
  expect alert.gaps == 1 and alert.has_ended
}

test "this morning isn't among the entries behind a call about yesterday" {
  diary = playtimes([:no_play, :no_play, :no_play, none])
  [alert] =
    under(Condition { sign: :days_without_play, length: 1 }, diary, Set(), march(2)) else never
  expect alert.evidence == diary[0].cells and not alert.has_ended
}

// Refusals are drawn twice as often, to make long runs.
type Meal = eaten | refused | refused_too | unrecorded

// The model is a tally on a whiteboard, which is wiped by each meal that's eaten.
test "whenever staff get round to the calls, they make one for each long run" (
  events: List<(Meal, Bool)>,
) {
  condition = Condition { sign: :refused_meals, length: each(1, 2, 3) }
  var outcomes = List<Outcome?>(), told: Told = Set(), calls_made = 0
  var tally = 0, long_runs = 0
  for (meal, makes_calls) in events {
    match meal {
      :eaten => {
        outcomes.push(:ate_all)
        tally = 0
      }
      :refused | :refused_too => {
        outcomes.push(:refused)
        tally += 1
        if tally == condition.length { long_runs += 1 }
      }
      :unrecorded => outcomes.push(none)
    }

    due = under(condition, meals(outcomes), told, march(1))
    expect calls_made + due.size == long_runs
    if not makes_calls { continue }
    calls_made += due.size
    for cell in due.flat_map(alert => copy alert.evidence) { _ = told.add((cell.date, cell.slot)) }
  }
}
