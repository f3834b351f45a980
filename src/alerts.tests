import random
import server/private_rows { Private }
import ../share/care { Slot }
import ../share/conditions { Conditions }
import ../share/plan { Plan }
import ../share/profile { Profile }
import ./backups
import ./desk
import ./entries
import ./kennel { march }
import ./moves
import ./pets { jo }
import ./state { Entry, EntryKey, entry_key }
import ./stays { in_march }
import ./wall_chart { Chart, ChartCall, ChartPlace }

// Makes a diary that begins on March 1, and fills in two slots of each day.
fn diary_of(slots: [Slot], outcomes: [Outcome?]) -> List<Day> {
  var diary = List<Day>()
  for i, outcome in outcomes {
    date = march(1).plus_days(i / 2) else never
    if i % 2 == 0 { diary.push(Day { date, cells: [] }) }
    entry = outcome.map(it => Entry { outcome: it, note: "", staff_id: "sam" })
    diary[i / 2].cells.push(Cell { date, slot: slots[i % 2], entry })
  }

  diary
}

fn meals(outcomes: [Outcome?]) -> List<Day> { diary_of([:breakfast, :dinner], outcomes) }

fn playtimes(outcomes: [Outcome?]) -> List<Day> {
  diary_of([:morning_play, :afternoon_play], outcomes)
}

// The length of each run for which a call is due.
fn lengths(sign: Sign, length: conditions.RunLength, diary: [Day], today: Int = 31) -> List<Int> {
  under(Condition { sign, length }, diary, Set(), march(today)).map(alert => alert.length)
}

test "each sign counts its own outcomes, and a better one ends its run" {
  eaten = meals([:refused, :ate_some, :refused, :refused, :threw_up, :ate_all, :ate_some])
  expect lengths(:refused_meals, 1, eaten) == [1, 2]
  expect lengths(:poor_meals, 1, eaten) == [5, 1]
  expect lengths(:sick_meals, 1, eaten) == [1]

  played = playtimes([:no_play, :distressed, :distressed, :played_a_bit, :no_play, :no_play])
  expect lengths(:upset_playtimes, 1, played) == [2]
  expect lengths(:days_without_play, 1, played) == [1, 1]
}

test "a quiet morning isn't a day without play until the day is over" {
  diary = playtimes([:no_play, :no_play, :no_play, none])
  expect lengths(:days_without_play, 2, diary, today: 2).is_empty()
  expect lengths(:days_without_play, 2, diary, today: 3) == [2]
  expect lengths(:days_without_play, 1, playtimes([none, :no_play]), today: 1) == [1]
}

test "a day with no entries neither extends a run of days nor ends it" {
  diary = playtimes([:no_play, :no_play, none, none, :no_play, :no_play])
  expect lengths(:days_without_play, 2, diary) == [2]
  expect lengths(:days_without_play, 3, diary).is_empty()
}

test "an alert has just its run's entries, and counts only the gaps between them" {
  diary = meals([:ate_all, none, :refused, none, :refused, none, :ate_all, :refused])
  [alert] = under(Condition { sign: :refused_meals, length: 2 }, diary, Set(), march(4)) else never
  expect alert.evidence.map(cell => "{cell.date.day} {cell.slot.name}")
    == ["2 breakfast", "3 breakfast"]
  expect alert.gaps == 1 and alert.has_ended
}

test "a meal that's passed over is counted apart from the gaps, and only inside the run" {
  (sign, bad, other): (Sign, Outcome, Outcome) =
    each((:refused_meals, :refused, :threw_up), (:sick_meals, :threw_up, :refused))
  diary = meals([other, bad, other, none, other, bad, other])
  [alert] = under(Condition { sign, length: 2 }, diary, Set(), march(4)) else never
  expect alert.evidence == [diary[0].cells[1], diary[2].cells[1]]
  expect (alert.length, alert.passed_over, alert.gaps) == (2, 2, 1) and not alert.has_ended
}

// These entries have no ids, like the oldest that are saved, so only the outcome tells them apart.
test "a refusal that the owner was told of settles nothing once it's corrected to thrown up" {
  told: Told = Set.of([meals([:refused])[0].cells[0].incident(:refused_meals)])
  diary = meals([:threw_up, :refused])
  expect under(Condition { sign: :refused_meals, length: 1 }, diary, told, march(1)).size == 1
}

test "a call covers an entry by its id wherever it is, and one with no id by its place" {
  id = each("", "1")
  entry = Entry { outcome: :refused, note: "", staff_id: "sam", incident_ids: [(:poor_meals, id)] }
  breakfast = Cell { date: march(1), slot: :breakfast, entry }
  told: Told = Set.of([breakfast.incident(:poor_meals)])
  for cell in [
    breakfast,
    Cell { ..breakfast, slot: :dinner },
    Cell { ..breakfast, date: march(2) },
  ] {
    diary = [Day { date: cell.date, cells: [cell] }]
    due = under(Condition { sign: :poor_meals, length: 1 }, diary, told, march(2))
    expect due.is_empty() == (id == "1" or cell == breakfast)
  }
}

test "this morning isn't among the entries behind a call about yesterday" {
  diary = playtimes([:no_play, :no_play, :no_play, none])
  [alert] =
    under(Condition { sign: :days_without_play, length: 1 }, diary, Set(), march(2)) else never
  expect alert.evidence == diary[0].cells and not alert.has_ended
}

test "a quiet morning that the owner was told about settles its run before the day is over" {
  diary = playtimes([:no_play, :no_play, :no_play, none])
  told: Told = Set.of([diary[1].cells[0].incident(:days_without_play)])
  expect under(Condition { sign: :days_without_play, length: 1 }, diary, told, march(2)).is_empty()
}

// Refusals are drawn twice as often, to make long runs.
type Meal = eaten | refused | refused_too | unrecorded

// The model is a tally on a whiteboard, which is wiped by each meal that's eaten.
test "whenever staff get round to the calls, they make one for each long run" (
  events: List<(Meal, Bool)>,
) {
  condition = Condition { sign: :refused_meals, length: each(1, 2, 3) }
  var outcomes = List<Outcome?>(), told: Told = Set(), calls_made = 0
  var tally = 0, long_runs = 0
  for (meal, makes_calls) in events {
    match meal {
      :eaten => {
        outcomes.push(:ate_all)
        tally = 0
      }
      :refused | :refused_too => {
        outcomes.push(:refused)
        tally += 1
        if tally == condition.length { long_runs += 1 }
      }
      :unrecorded => outcomes.push(none)
    }

    due = under(condition, meals(outcomes), told, march(1))
    expect calls_made + due.size == long_runs
    if not makes_calls { continue }
    calls_made += due.size
    for cell in due.flat_map(alert => copy alert.evidence) {
      _ = told.add(cell.incident(condition.sign))
    }
  }
}

// ## Against a chart on the wall

fn stay_like(chart: Chart) -> State {
  var db = State {}
  plan = Plan { ..in_march(1, 9), meals: chart.meals }
  db.stays.put("stay", state.Stay { pet_id: "biscuit", plan, status: :staying })
  choose(edit db, chart.conditions)
  db
}

const biscuit = Profile { name: "Biscuit", phone: "555 010 0199", backup: jo }

fn choose(edit db: State, chosen: Conditions) {
  db.pets.put("biscuit", Private("ann", state.Pet { profile: biscuit, conditions: chosen }))
}

fn place_of(box: ChartPlace) -> Place { Place { date: march(box.day), slot: box.slot } }

fn key_of(box: ChartPlace) -> EntryKey { entry_key("stay", place_of(box)) }

fn due_on(db: State, day: Int) -> List<Alert> {
  of_stay(db, "stay", private_rows.read_as("ann"), march(day))
}

fn hides_call(db: State, chart: Chart, from: ChartPlace, to: ChartPlace) -> Bool {
  (stay, today) = (db.stays.get("stay") else never, march(chart.today))
  moves.hides_call(
    chart.conditions,
    days.so_far(db, "stay", stay, today),
    db.calls_about("stay", private_rows.read_as("ann")),
    today,
    days.cell(db, "stay", place_of(from)),
    place_of(to),
  )
}

fn charted(alert: Alert) -> ChartCall {
  Alert { condition, evidence, length, gaps, passed_over, has_ended } = alert
  places = evidence.map(cell => ChartPlace { day: cell.date.day, slot: cell.slot })
  ChartCall { sign: condition.sign, places, length, gaps, passed_over, has_ended }
}

test "the calls agree with a chart, in whatever order things are ticked, changed and logged" (
  seed: u64,
) {
  var rng = random.new(seed)
  var chart = Chart.drawn(edit rng, each(:one, :two, :three))
  var db = stay_like(chart)
  for turn in 0..150 {
    event = chart.draw_event(edit rng)
    now = Moment.epoch() + 1m * chart.minute
    match event {
      :tick(place, outcome) => entries.put(edit db, key_of(place), outcome, "sam", "{turn}", now)
      :clear(place) => entries.remove(edit db, key_of(place), now)
      :move(from, to) => {
        is_refused = hides_call(db, chart, from, to)
        expect is_refused == chart.refuses_move(from, to)
        if not is_refused {
          moves.relocate(edit db, key_of(from), key_of(to), "", "sam", now)
        }
      }
      :choose(chosen) => choose(edit db, chosen)
      :log(about, outcome, is_to_backup) => {
        reasons = due_on(db, chart.today)
          .filter(alert => about.has(charted(alert)))
          .map(alert => state.SavedReason { condition: alert.condition, evidence: alert.evidence })
        backup = if is_to_backup { some(jo) } else { none }
        call = state.Call { reasons, outcome, note: "", staff_id: "sam", at: now, backup }
        db.calls.insert(("stay", turn.zero_pad(3)), Private("ann", call))
      }
      :out_and_in(next_meals) => {
        plan = Plan { ..in_march(chart.today, 9), meals: next_meals }
        db.stays.put("stay", desk.continued(db, "stay", db.stays.get("stay") else never, plan))
      }
      :pause(_) | :midnight => {}
    }

    chart.apply(event)
    (due, made) = (due_on(db, chart.today), db.calls_about("stay", private_rows.read_as("ann")))
    expect due.map(charted) == chart.due()
    expect (backups.offered(biscuit, due, made) == jo) == chart.offers_backup()
  }
}

test "an entry that was saved with no id is still covered once it's moved, even after a slip" {
  var db = stay_like(Chart { meals: :two, conditions: Conditions { refused_meals: 1 }, today: 5 })
  [first, between, last] =
    [1, 2, 3].map(day => key_of(ChartPlace { day, slot: :dinner })) else never
  now = Moment.epoch()
  db.entries.put(first, Entry { outcome: :refused, note: "", staff_id: "sam" })
  entries.put(edit db, between, :ate_all, "sam", "1", now)
  reasons =
    due_on(db, 5).map(it => state.SavedReason { condition: it.condition, evidence: it.evidence })
  call = state.Call { reasons, outcome: :spoke, note: "", staff_id: "sam", at: now }
  db.calls.insert(("stay", "1"), Private("ann", call))

  if each(false, true) { entries.put(edit db, first, :ate_all, "sam", "2", now) }
  moves.relocate(edit db, first, last, "", "sam", now)
  entries.put(edit db, last, :refused, "sam", "3", now)
  expect due_on(db, 5).is_empty()
  entries.put(edit db, first, :refused, "sam", "4", now)
  expect due_on(db, 5).map(alert => alert.evidence[0].date) == [march(1)]
}

// An older release let the time zone do that while a pet was staying.
test "a time zone that turns the date back hides no call" {
  var db = stay_like(Chart { meals: :two, conditions: Conditions { refused_meals: 2 }, today: 5 })
  for slot in [Slot.breakfast, Slot.dinner] {
    entries.put(
      edit db,
      key_of(ChartPlace { day: 5, slot }),
      :refused,
      "sam",
      slot.name,
      Moment.epoch(),
    )
  }

  expect due_on(db, 4).map(alert => alert.length) == [2]
}
