// A slow, plain model of which calls are due, written from NOTES.md. It's a chart on the wall with
// a box for each meal and playtime. Trouble gets a numbered sticker, which goes wherever its entry
// does, and staff circle those that they've told the owner about. It mustn't call alerts.stet,
// days.stet, entries.stet, incidents.stet, moves.stet or runs.stet, or it would share their
// mistakes.
import random
import ../share/call_outcome { CallOutcome }
import ../share/care { Outcome, Slot }
import ../share/conditions { Conditions, Sign }
import ../share/plan { Meals }

// A day of March, and one of its meals or playtimes.
pub data ChartPlace { day: Int, slot: Slot }

pub data ChartCall {
  sign: Sign,
  places: List<ChartPlace> = [],
  length: Int = 0,
  gaps: Int = 0,
  passed_over: Int = 0,
  has_ended: Bool = false,
}

// The stay began on March 1. `meals` are the latest booking's, and go for any day that isn't in
// `mealtimes_kept`.
pub data Chart {
  meals: Meals,
  conditions: Conditions,
  today: Int,
  mealtimes_kept: Map<Int, List<Slot>> = Map(),
  ticks: Map<ChartPlace, Outcome> = Map(),
  stickers: Map<(Sign, ChartPlace), Int> = Map(),
  stickers_used: Int = 0,
  peeled_off: Map<(Sign, ChartPlace), (Int, Int)> = Map(),  // a box's last sticker, and the minute
  circled: List<List<Int>> = [],                            // one circle for each reason
  unanswered: List<Int> = [],
  missed_by_owner: List<(Int, Int)> = [],  // with the minute of each try
  minute: Int = 0,
  last_touched: List<ChartPlace> = [],
}

pub fn Chart.mealtimes(self, day: Int) -> List<Slot> {
  @mealtimes_kept.get(day) else @booked_mealtimes()
}

fn Chart.booked_mealtimes(self) -> List<Slot> {
  match @meals {
    :one => [:dinner]
    :two => [:breakfast, :dinner]
    :three => [:breakfast, :lunch, :dinner]
  }
}

const playtimes: List<Slot> = [:morning_play, :afternoon_play]

pub type Event =
  | tick(ChartPlace, Outcome)
  | clear(ChartPlace)
  | move(from: ChartPlace, to: ChartPlace)
  | choose(Conditions)
  | log(reasons: List<ChartCall>, outcome: CallOutcome, is_to_backup: Bool)
  | out_and_in(Meals)
  | pause(minutes: Int)
  | midnight

pub fn Chart.apply(edit self, event: Event) {
  match event {
    :tick(place, outcome) => @ticks[place] = outcome
    :clear(place) => _ = @ticks.swap_remove(place)
    :move(from, to) => if not @refuses_move(from, to) { @move(from, to) }
    :choose(chosen) => @conditions = chosen
    :log(reasons, outcome, is_to_backup) => @log(reasons, outcome, is_to_backup)
    :out_and_in(meals) => @rebook(meals)
    :pause(minutes) => @minute += minutes
    :midnight => {
      @today += 1
      @minute += 24 * 60
    }
  }

  if event is :tick(place, _) | :clear(place) {
    for sign in Sign.all { @restick(sign, place) }
    @last_touched = [place]
  }

  if event is :move(from, to) { @last_touched = [from, to] }
  if event is :log(reasons, _, _) { @last_touched = [reasons[0].places[0]] }
}

fn Chart.restick(edit self, sign: Sign, place: ChartPlace) {
  box = (sign, place)
  if not @shows_trouble(sign, place) {
    if @stickers.swap_remove(box) is some(sticker) { @peeled_off[box] = (sticker, @minute) }
  } else if not @stickers.has(box) {
    @stickers_used += 1
    @stickers[box] = @still_sticky(box)?.0 else @stickers_used
  }
}

// A sticker can go back on for ten minutes after it was peeled off, but only in one box.
fn Chart.still_sticky(self, box: (Sign, ChartPlace)) -> (Int, Int)? {
  (sticker, minute) = try @peeled_off.get(box)
  is_loose = not @stickers.values().has(sticker)
  if is_loose and @minute - minute < 10 { some((sticker, minute)) } else { none }
}

fn Chart.move(edit self, from: ChartPlace, to: ChartPlace) {
  @ticks[to] = @ticks.swap_remove(from) else never
  for sign in Sign.all {
    if @stickers.swap_remove((sign, from)) is some(sticker) {
      @stickers[(sign, to)] = sticker
    } else if @still_sticky((sign, from)) is some(peeled) {
      @peeled_off[(sign, to)] = peeled
    }
  }
}

// Whether a circled sticker would join a run that's due, and leave another from its circle outside.
pub fn Chart.refuses_move(self, from: ChartPlace, to: ChartPlace) -> Bool {
  var after = copy self
  after.move(from, to)
  @due().any(call => {
    sticker = @stickers.get((call.sign, from)) else return false
    circle = @circled.first_where(it => it.has(sticker)) else return false
    run = after.runs(call.sign).first_where(it => it.places.has(call.places[0])) else never
    run.places.has(to)
      and after.stickers.any(((_, place), other) => circle.has(other) and not run.places.has(place))
  })
}

fn Chart.stickers_in(self, sign: Sign, places: [ChartPlace]) -> List<Int> {
  places.filter_map(place => @stickers.get((sign, place)))
}

fn Chart.has_circle(self, sign: Sign, places: [ChartPlace]) -> Bool {
  @stickers_in(sign, places).any(sticker => @circled.any(circle => circle.has(sticker)))
}

fn Chart.log(edit self, reasons: [ChartCall], outcome: CallOutcome, is_to_backup: Bool) {
  about = reasons.flat_map(reason => @stickers_in(reason.sign, reason.places))
  match (outcome, is_to_backup) {
    (:no_answer, false) => {
      @unanswered += about
      @missed_by_owner += about.map(sticker => (sticker, @minute))
    }
    (:no_answer, true) | (:left_message, true) => @unanswered += about
    else => @circled += reasons.map(reason => @stickers_in(reason.sign, reason.places))
  }
}

pub fn Chart.offers_backup(self) -> Bool {
  @due().any(reason => {
    own = @stickers_in(reason.sign, reason.places)
    tries = @missed_by_owner.filter(((sticker, _)) => own.has(sticker))
    minutes = tries.map(((_, minute)) => minute)
    (minutes.max() else 0) - (minutes.min() else 0) >= 30
  })
}

// The chart stays on the wall, and only today's empty boxes are drawn again.
fn Chart.rebook(edit self, meals: Meals) {
  for day in 1..@today { @mealtimes_kept[day] = @mealtimes(day) }
  @meals = meals
  all: List<Slot> = [:breakfast, :lunch, :dinner]
  @mealtimes_kept[@today] = all.filter(
    slot => @booked_mealtimes().has(slot) or @ticks.has(ChartPlace { day: @today, slot })
  )
}

fn Chart.shows_trouble(self, sign: Sign, place: ChartPlace) -> Bool {
  @ticks.get(place) is some(outcome) and match sign {
    :refused_meals => outcome is :refused
    :poor_meals => outcome is :ate_some | :refused | :threw_up
    :sick_meals => outcome is :threw_up
    :days_without_play => outcome is :no_play | :distressed
    :upset_playtimes => outcome is :distressed
  }
}

fn Chart.is_passed_over(self, sign: Sign, place: ChartPlace) -> Bool {
  (sign is :refused_meals and @ticks.get(place) == :threw_up)
    or (sign is :sick_meals and @ticks.get(place) == :refused)
}

pub fn Chart.due(self) -> List<ChartCall> {
  Conditions { refused_meals, poor_meals, sick_meals, days_without_play, upset_playtimes } =
    @conditions
  @read_along(:refused_meals, refused_meals)
    + @read_along(:poor_meals, poor_meals)
    + @read_along(:sick_meals, sick_meals)
    + @read_along(:days_without_play, days_without_play)
    + @read_along(:upset_playtimes, upset_playtimes)
}

// The same calls, in the order of the staff's list.
pub fn Chart.listed(self) -> List<ChartCall> {
  @due().sorted_by(call => {
    was_tried = @stickers_in(call.sign, call.places).any(sticker => @unanswered.has(sticker))
    (was_tried, call.places[0].day, Int(call.places[0].slot))
  })
}

// Each of these groups of a day's boxes counts as one.
fn Chart.groups(self, sign: Sign, day: Int) -> List<List<Slot>> {
  match sign {
    :days_without_play => [playtimes]
    :upset_playtimes => playtimes.map(slot => List.filled(1, slot))
    else => @mealtimes(day).map(slot => List.filled(1, slot))
  }
}

fn Chart.read_along(self, sign: Sign, wanted: Int?) -> List<ChartCall> {
  needed = wanted else return []
  @runs(sign).filter(it => it.length >= needed and not @has_circle(sign, it.places))
}

// Keeps a tally from the first day on.
fn Chart.runs(self, sign: Sign) -> List<ChartCall> {
  var tallies = List<ChartCall>(), tally = ChartCall { sign }, blanks = 0, skipped = 0
  for day in 1..=@today {
    for group in @groups(sign, day) {
      ticked = group.map(slot => ChartPlace { day, slot }).filter(place => @ticks.has(place))
      may_yet_play = sign is :days_without_play
        and day == @today
        and not @ticks.has(ChartPlace { day, slot: :afternoon_play })
      is_circled = @has_circle(sign, ticked)
      if ticked.any(place => @is_passed_over(sign, place)) {
        skipped += 1
      } else if ticked.any(place => not @shows_trouble(sign, place)) {
        tallies.push(ChartCall { ..tally, has_ended: true })
        tally = ChartCall { sign }
      } else if ticked.is_empty() or (may_yet_play and not is_circled) {
        blanks += 1
      } else {
        if tally.length > 0 {
          tally.gaps += blanks
          tally.passed_over += skipped
        }

        blanks = 0
        skipped = 0
        tally.length += 1
        tally.places += ticked
      }
    }
  }

  tallies.push(tally)
  tallies
}

// ## Drawing what happens
// There are few days and most entries are bad, so that runs are long and boxes are often changed.

fn one_of<T: Copy>(edit rng: random.Rng, choices: [T]) -> T { choices[rng.below(choices.size)] }

pub fn Chart.drawn(edit rng: random.Rng, meals: Meals) -> Chart {
  Chart { meals, conditions: draw_conditions(edit rng), today: 1 + rng.below(3) }
}

fn draw_conditions(edit rng: random.Rng) -> Conditions {
  lengths: [conditions.RunLength?] = [none, 1, 1, 2, 2, 3]
  Conditions {
    refused_meals: one_of(edit rng, lengths),
    poor_meals: one_of(edit rng, lengths),
    sick_meals: one_of(edit rng, lengths),
    days_without_play: one_of(edit rng, lengths),
    upset_playtimes: one_of(edit rng, lengths),
  }
}

const meal_outcomes: List<Outcome> = [
  :ate_all, :ate_some, :refused, :refused, :refused, :threw_up, :threw_up,
]

const play_outcomes: List<Outcome> = [
  :played, :played_a_bit, :no_play, :no_play, :no_play, :distressed, :distressed, :distressed,
]

// Staff often go back to a box that they've just changed or called about.
fn Chart.draw_place(self, edit rng: random.Rng) -> ChartPlace {
  recent = @last_touched.filter(place => (@mealtimes(place.day) + playtimes).has(place.slot))
  if rng.below(3) == 0 and not recent.is_empty() { return one_of(edit rng, recent) }

  day = 1 + rng.below(@today)
  slots = if rng.below(2) == 0 { @mealtimes(day) } else { playtimes }
  ChartPlace { day, slot: one_of(edit rng, slots) }
}

// The boxes that the entry in `from` could be moved to.
fn Chart.room_for(self, from: ChartPlace) -> List<ChartPlace> {
  var empty = List<ChartPlace>()
  if not @ticks.has(from) { return empty }
  for day in 1..=@today {
    slots = if playtimes.has(from.slot) { playtimes } else { @mealtimes(day) }
    empty += slots.map(slot => ChartPlace { day, slot }).filter(place => not @ticks.has(place))
  }

  empty
}

// One reason is ticked, and each of the others may be.
fn Chart.draw_call(self, edit rng: random.Rng, outcomes: [CallOutcome]) -> Event {
  (due, outcome) = (@due(), one_of(edit rng, outcomes))
  first = one_of(edit rng, due)
  others = due.filter(reason => reason != first and rng.below(3) == 0)
  is_to_backup = @offers_backup() and outcome != :in_person and rng.below(3) > 0
  :log([first] + others, outcome, is_to_backup)
}

pub fn Chart.draw_event(self, edit rng: random.Rng) -> Event {
  place = @draw_place(edit rng)
  outcomes = if playtimes.has(place.slot) { play_outcomes } else { meal_outcomes }
  due = @due()
  room = @room_for(place)
  match rng.below(62) {
    0 if @today < 5 => :midnight
    1 | 2 => :choose(draw_conditions(edit rng))
    3..=7 if not due.is_empty() => @draw_call(edit rng, CallOutcome.all)
    3..=7 => :out_and_in(one_of(edit rng, Meals.all))
    8..=15 => :clear(place)
    16..=19 => :pause(one_of(edit rng, [1, 5, 9, 10]))
    44..=47 if not due.is_empty() => @draw_call(edit rng, [:no_answer])
    48 | 49 => :pause(one_of(edit rng, [20, 29, 30]))
    50..=61 if not room.is_empty() => :move(place, one_of(edit rng, room))
    else => :tick(place, one_of(edit rng, outcomes))
  }
}

// Staff tick most of a day's boxes.
pub fn Chart.draw_round(self, edit rng: random.Rng, day: Int) -> List<Event> {
  var ticks = List<Event>()
  for slot in @mealtimes(day) + playtimes {
    outcomes = if playtimes.has(slot) { play_outcomes } else { meal_outcomes }
    if rng.below(4) > 0 {
      ticks.push(:tick(ChartPlace { day, slot }, one_of(edit rng, outcomes)))
    }
  }

  ticks
}

// Any move is drawn, but mostly one that would leave fewer calls due.
pub fn Chart.draw_move(self, edit rng: random.Rng) -> Event? {
  all = @ticks.keys().flat_map(from => @room_for(from).map(to => (from, to)))
  if all.is_empty() { return none }
  due = @due().size
  risky = all.filter(((from, to)) => {
    var after = copy self
    after.move(from, to)
    after.due().size < due
  })

  (from, to) = one_of(edit rng, if risky.is_empty() or rng.below(4) == 0 { all } else { risky })
  :move(from, to)
}
