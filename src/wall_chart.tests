// A slow, plain model of which calls are due, written from NOTES.md. It's a chart on the wall with
// a box for each meal and playtime, in which staff circle what they've told the owner about. It
// mustn't call alerts.stet, days.stet or runs.stet, or it would share their mistakes.
import random
import ../share/call_outcome { CallOutcome }
import ../share/care { Outcome, Slot }
import ../share/conditions { Conditions, Sign }
import ../share/plan { Meals }

// A day of March, and one of its meals or playtimes.
pub data Place { day: Int, slot: Slot }

pub data ChartCall {
  sign: Sign,
  places: List<Place> = [],
  length: Int = 0,
  gaps: Int = 0,
  passed_over: Int = 0,
  has_ended: Bool = false,
}

// The stay began on March 1. `meals` are the latest booking's, and go for any day that isn't in
// `mealtimes_kept`.
pub data Chart {
  meals: Meals,
  conditions: Conditions,
  today: Int,
  mealtimes_kept: Map<Int, List<Slot>> = Map(),
  ticks: Map<Place, Outcome> = Map(),
  circled: List<(Sign, Place)> = [],
  unanswered: List<(Sign, Place)> = [],
  missed_by_owner: List<(Sign, Place, Int)> = [],  // with the minute of each try
  minute: Int = 0,
  last_trouble: Map<(Sign, Place), Int> = Map(),  // the last minute at which a box showed any
  last_touched: Place? = none,
}

pub fn Chart.mealtimes(self, day: Int) -> List<Slot> {
  @mealtimes_kept.get(day) else @booked_mealtimes()
}

fn Chart.booked_mealtimes(self) -> List<Slot> {
  match @meals {
    :one => [:dinner]
    :two => [:breakfast, :dinner]
    :three => [:breakfast, :lunch, :dinner]
  }
}

const playtimes: List<Slot> = [:morning_play, :afternoon_play]

pub type Event =
  | tick(Place, Outcome)
  | clear(Place)
  | choose(Conditions)
  | log(reasons: List<ChartCall>, outcome: CallOutcome, is_to_backup: Bool)
  | out_and_in(Meals)
  | pause(minutes: Int)
  | midnight

pub fn Chart.apply(edit self, event: Event) {
  match event {
    :tick(place, outcome) => @ticks[place] = outcome
    :clear(place) => _ = @ticks.swap_remove(place)
    :choose(chosen) => @conditions = chosen
    :log(reasons, outcome, is_to_backup) => @log(reasons, outcome, is_to_backup)
    :out_and_in(meals) => @rebook(meals)
    :pause(minutes) => @minute += minutes
    :midnight => {
      @today += 1
      @minute += 24 * 60
    }
  }

  if event is :tick(place, _) | :clear(place) { @last_touched = place }
  if event is :log(reasons, _, _) { @last_touched = reasons[0].places[0] }
  for (sign, place) in @circled + @unanswered {
    if @shows_trouble(sign, place) { @last_trouble[(sign, place)] = @minute }
  }

  @circled = @circled.filter(circle => not @has_faded(circle))
  @unanswered = @unanswered.filter(circle => not @has_faded(circle))
  @missed_by_owner = @missed_by_owner.filter(((sign, place, _)) => not @has_faded((sign, place)))
}

fn Chart.log(edit self, reasons: [ChartCall], outcome: CallOutcome, is_to_backup: Bool) {
  boxes = reasons.flat_map(reason => reason.places.map(place => (reason.sign, place)))
  match (outcome, is_to_backup) {
    (:no_answer, false) => {
      @unanswered += boxes
      @missed_by_owner += boxes.map(((sign, place)) => (sign, place, @minute))
    }
    (:no_answer, true) | (:left_message, true) => @unanswered += boxes
    else => @circled += boxes
  }
}

pub fn Chart.offers_backup(self) -> Bool {
  @due().any(reason => {
    tries = @missed_by_owner.filter(
      ((sign, place, _)) => sign == reason.sign and reason.places.has(place)
    )
    minutes = tries.map(((_, _, minute)) => minute)
    (minutes.max() else 0) - (minutes.min() else 0) >= 30
  })
}

// A circle is rubbed out ten minutes after the trouble that it was drawn around.
fn Chart.has_faded(self, circle: (Sign, Place)) -> Bool {
  @minute - (@last_trouble.get(circle) else never) >= 10
}

// The chart stays on the wall, and only today's empty boxes are drawn again.
fn Chart.rebook(edit self, meals: Meals) {
  for day in 1..@today { @mealtimes_kept[day] = @mealtimes(day) }
  @meals = meals
  all: List<Slot> = [:breakfast, :lunch, :dinner]
  @mealtimes_kept[@today] =
    all.filter(slot => @booked_mealtimes().has(slot) or @ticks.has(Place { day: @today, slot }))
}

fn Chart.shows_trouble(self, sign: Sign, place: Place) -> Bool {
  @ticks.get(place) is some(outcome) and match sign {
    :refused_meals => outcome is :refused
    :poor_meals => outcome is :ate_some | :refused | :threw_up
    :sick_meals => outcome is :threw_up
    :days_without_play => outcome is :no_play | :distressed
    :upset_playtimes => outcome is :distressed
  }
}

fn Chart.is_passed_over(self, sign: Sign, place: Place) -> Bool {
  (sign is :refused_meals and @ticks.get(place) == :threw_up)
    or (sign is :sick_meals and @ticks.get(place) == :refused)
}

pub fn Chart.due(self) -> List<ChartCall> {
  Conditions { refused_meals, poor_meals, sick_meals, days_without_play, upset_playtimes } =
    @conditions
  @read_along(:refused_meals, refused_meals)
    + @read_along(:poor_meals, poor_meals)
    + @read_along(:sick_meals, sick_meals)
    + @read_along(:days_without_play, days_without_play)
    + @read_along(:upset_playtimes, upset_playtimes)
}

// The same calls, in the order of the staff's list.
pub fn Chart.listed(self) -> List<ChartCall> {
  @due().sorted_by(call => {
    was_tried = call.places.any(place => @unanswered.has((call.sign, place)))
    (was_tried, call.places[0].day, Int(call.places[0].slot))
  })
}

// Each of these groups of a day's boxes counts as one.
fn Chart.groups(self, sign: Sign, day: Int) -> List<List<Slot>> {
  match sign {
    :days_without_play => [playtimes]
    :upset_playtimes => playtimes.map(slot => List.filled(1, slot))
    else => @mealtimes(day).map(slot => List.filled(1, slot))
  }
}

// Keeps a tally from the first day on.
fn Chart.read_along(self, sign: Sign, wanted: Int?) -> List<ChartCall> {
  needed = wanted else return []
  var tallies = List<ChartCall>(), tally = ChartCall { sign }, blanks = 0, skipped = 0
  for day in 1..=@today {
    for group in @groups(sign, day) {
      ticked = group.map(slot => Place { day, slot }).filter(place => @ticks.has(place))
      may_yet_play = sign is :days_without_play
        and day == @today
        and not @ticks.has(Place { day, slot: :afternoon_play })
      is_circled = ticked.any(place => @circled.has((sign, place)))
      if ticked.any(place => @is_passed_over(sign, place)) {
        skipped += 1
      } else if ticked.any(place => not @shows_trouble(sign, place)) {
        tallies.push(ChartCall { ..tally, has_ended: true })
        tally = ChartCall { sign }
      } else if ticked.is_empty() or (may_yet_play and not is_circled) {
        blanks += 1
      } else {
        if tally.length > 0 {
          tally.gaps += blanks
          tally.passed_over += skipped
        }

        blanks = 0
        skipped = 0
        tally.length += 1
        tally.places += ticked
      }
    }
  }

  tallies.push(tally)
  tallies.filter(
    it => it.length >= needed and not it.places.any(place => @circled.has((sign, place)))
  )
}

// ## Drawing what happens
// There are few days and most entries are bad, so that runs are long and boxes are often changed.

fn one_of<T: Copy>(edit rng: random.Rng, choices: [T]) -> T { choices[rng.below(choices.size)] }

pub fn Chart.drawn(edit rng: random.Rng, meals: Meals) -> Chart {
  Chart { meals, conditions: draw_conditions(edit rng), today: 1 + rng.below(3) }
}

fn draw_conditions(edit rng: random.Rng) -> Conditions {
  lengths: [conditions.RunLength?] = [none, 1, 1, 2, 2, 3]
  Conditions {
    refused_meals: one_of(edit rng, lengths),
    poor_meals: one_of(edit rng, lengths),
    sick_meals: one_of(edit rng, lengths),
    days_without_play: one_of(edit rng, lengths),
    upset_playtimes: one_of(edit rng, lengths),
  }
}

const meal_outcomes: List<Outcome> = [
  :ate_all, :ate_some, :refused, :refused, :refused, :threw_up, :threw_up,
]

const play_outcomes: List<Outcome> = [
  :played, :played_a_bit, :no_play, :no_play, :no_play, :distressed, :distressed, :distressed,
]

// Staff often go back to the box that they've just ticked, cleared or called about.
fn Chart.draw_place(self, edit rng: random.Rng) -> Place {
  if rng.below(3) == 0
      and @last_touched is some(place)
      and (@mealtimes(place.day) + playtimes).has(place.slot) {
    return place
  }

  day = 1 + rng.below(@today)
  slots = if rng.below(2) == 0 { @mealtimes(day) } else { playtimes }
  Place { day, slot: one_of(edit rng, slots) }
}

// One reason is ticked, and each of the others may be.
fn Chart.draw_call(self, edit rng: random.Rng, outcomes: [CallOutcome]) -> Event {
  (due, outcome) = (@due(), one_of(edit rng, outcomes))
  first = one_of(edit rng, due)
  others = due.filter(reason => reason != first and rng.below(3) == 0)
  is_to_backup = @offers_backup() and outcome != :in_person and rng.below(3) > 0
  :log([first] + others, outcome, is_to_backup)
}

pub fn Chart.draw_event(self, edit rng: random.Rng) -> Event {
  place = @draw_place(edit rng)
  outcomes = if playtimes.has(place.slot) { play_outcomes } else { meal_outcomes }
  due = @due()
  match rng.below(50) {
    0 if @today < 5 => :midnight
    1 | 2 => :choose(draw_conditions(edit rng))
    3..=7 if not due.is_empty() => @draw_call(edit rng, CallOutcome.all)
    3..=7 => :out_and_in(one_of(edit rng, Meals.all))
    8..=15 => :clear(place)
    16..=19 => :pause(one_of(edit rng, [1, 5, 9, 10]))
    44..=47 if not due.is_empty() => @draw_call(edit rng, [:no_answer])
    48 | 49 => :pause(one_of(edit rng, [20, 29, 30]))
    else => :tick(place, one_of(edit rng, outcomes))
  }
}
