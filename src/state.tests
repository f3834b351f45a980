// These tests break each rule in `State.rules` on purpose. The mutations never do, so nothing else
// would notice if a rule were weakened or removed.
import ./kennel { march }
import ./pets { jo, lee }
import ./stays { day_visit, in_march }

// Ann owns Biscuit, who has one stay of each status. Bo owns Moss. It's March 4.
table Person | role: Role {
  ann        | :member
  bo         | :member
  sam        | :staff
  admin      | :admin
}

const biscuit = Pet {
  profile: Profile { name: "Biscuit", phone: "555 010 0199" },
  conditions: Conditions { refused_meals: 1 },
}

fn sample_state() -> State {
  var sample = State {}
  sample.pets.insert("biscuit", Private("ann", biscuit))
  sample.pets.insert("moss", Private("bo", biscuit))
  for status in Status.all { sample.stays.insert(status.name, stay_that_is(status)) }
  sample.entries.insert(dinner_on(2), refusal)
  sample
}

const refusal = Entry { outcome: :refused, note: "", staff_id: "sam" }

fn dinner_on(day: Int, stay_id: Str = "staying") -> EntryKey {
  entry_key(stay_id, Place { date: march(day), slot: :dinner })
}

fn clear_refusal(edit db: State, key: EntryKey) {
  db.entries.remove(key)
  db.taken_back.put(key, taken_back(0s))
}

fn stay_that_is(status: Status) -> Stay {
  plan = if status is :booked { in_march(20, 25) } else { in_march(2, 9) }
  Stay { pet_id: "biscuit", plan, status }
}

fn booking(first: Int, last: Int) -> Stay {
  Stay { pet_id: "biscuit", plan: in_march(first, last), status: :booked }
}

fn call_about(day: Int, outcome: CallOutcome = :spoke, staff_id: Str = "sam") -> Private<Call> {
  Private("ann", Call { ..call_about_each([day]), outcome, staff_id })
}

// The dinner on each of these days is a reason of its own.
fn call_about_each(days: [Int]) -> Call {
  reasons = days.map(day => SavedReason {
    condition: Condition { sign: :refused_meals, length: 1 },
    evidence: [Cell { date: march(day), slot: :dinner, entry: refusal }],
  })

  Call { reasons, outcome: :spoke, note: "", staff_id: "sam", at: Moment.epoch() }
}

// With `first_call`, there has already been a call about the dinner that Biscuit refused.
fn is_allowed(person: Person, first_call: CallOutcome? = none, make_edit: fn(edit State)) -> Bool {
  var before = sample_state()
  if first_call is some(outcome) {
    before.calls.insert(("staying", "1"), call_about(2, outcome))
  }

  is_allowed_from(before, person, make_edit)
}

fn is_allowed_from(before: State, person: Person, make_edit: fn(edit State)) -> Bool {
  var after = copy before
  var tx = saved_state.fake_tx(person.name, march(4).start_of_day(), person.role.rank())
  make_edit(edit after)
  saved_state.run_rules(before, after, edit tx)
  tx.broken_rule is none
}

test "only an admin sets the time zone" {
  person: Person = each(:ann, :sam, :admin)
  expect is_allowed(person, db => { db.time_zone = "Asia/Tokyo" }) == (person is :admin)
}

test "only staff can set someone else's name" {
  expect is_allowed(each(:ann, :sam), db => db.names.put("ann", "Ann"))
  expect not is_allowed(:bo, db => db.names.put("ann", "Ann"))
}

test "only its owner can change a pet or its conditions" {
  person: Person = each(:ann, :bo, :sam, :admin)
  changed = Private("ann", Pet { ..biscuit, conditions: Conditions { sick_meals: 1 } })
  expect is_allowed(person, db => db.pets.put(each("biscuit", "new"), changed)) == (person is :ann)
  expect is_allowed(person, db => db.pets.put("biscuit", Private(person.name, biscuit)))
    == (person is :ann)
}

test "a pet that has a stay isn't removed" {
  expect not is_allowed(:ann, db => db.pets.remove("biscuit"))
}

test "a stay is for a pet that exists" {
  expect not is_allowed(:sam, db => db.stays.put("new", Stay {
    ..booking(26, 28),
    pet_id: "nobody",
  }))
}

test "an owner changes only their own bookings" {
  person: Person = each(:ann, :bo, :sam)
  expect is_allowed(person, db => db.stays.put("new", booking(26, 28))) == (person != :bo)
  expect is_allowed(person, db => db.stays.remove("booked")) == (person != :bo)
  longer = Stay { ..stay_that_is(:staying), plan: in_march(2, 12) }
  expect is_allowed(person, db => db.stays.put("staying", longer)) == (person is :sam)
}

// An account that was already over a limit can still change and remove what it has.
test "no change gives an owner over 100 pets that haven't stayed" {
  had = each(99, 100, 105)
  var before = sample_state()
  for i in 0..had { before.pets.put("{i}", Private("ann", biscuit)) }
  before.stays.put("first", Stay { ..booking(26, 28), pet_id: "1" })

  expect is_allowed_from(before, :ann, db => db.pets.put("new", Private("ann", biscuit)))
    == (had < 100)
  expect is_allowed_from(before, :bo, db => db.pets.put("new", Private("bo", biscuit)))
  relaxed = Private("ann", Pet { profile: biscuit.profile })
  expect is_allowed_from(before, :ann, db => db.pets.put("0", relaxed))
  expect is_allowed_from(before, :ann, db => db.pets.remove("0"))
}

test "no change gives an owner over 600 bookings" {
  (had, person) = (each(599, 600, 605), each(Person.ann, Person.sam))
  var before = sample_state()
  before.pets.put("pepper", Private("ann", biscuit))
  for i in 1..had { before.stays.put("{i}", pepper_visit(i)) }

  expect is_allowed_from(before, person, db => db.stays.put("new", booking(26, 28))) == (had < 600)
  expect is_allowed_from(before, person, db => db.stays.put("1", pepper_visit(999)))
  expect is_allowed_from(before, person, db => db.stays.remove("1"))
}

fn pepper_visit(days_ahead: Int) -> Stay {
  Stay { pet_id: "pepper", plan: day_visit(days_ahead), status: :booked }
}

test "a stay only goes forward" {
  expect not is_allowed(:sam, db => db.stays.remove(each("staying", "home")))
  expect not is_allowed(:sam, db => db.stays.put(each("staying", "home"), booking(26, 28)))
  expect not is_allowed(:sam, db => db.stays.put(each("new", "booked"), stay_that_is(:home)))
  expect not is_allowed(:sam, db => db.stays.put("staying", Stay {
    ..stay_that_is(:staying),
    plan: in_march(3, 9),
  }))

  expect not is_allowed(:sam, db => db.stays.put("booked", Stay {
    ..stay_that_is(:booked),
    pet_id: "moss",
  }))
}

test "a pet's stays may touch, but don't overlap" {
  for (first, last) in [(9, 20), (9, 9), (25, 26)] {
    expect is_allowed(:sam, db => db.stays.put("new", booking(first, last)))
  }

  for (first, last) in [(8, 10), (19, 21), (20, 20), (22, 22), (19, 26)] {
    expect not is_allowed(:sam, db => db.stays.put("new", booking(first, last)))
    for_moss = Stay { ..booking(first, last), pet_id: "moss" }
    expect is_allowed(:sam, db => db.stays.put("new", for_moss))
  }

  longer = Stay { ..stay_that_is(:staying), plan: in_march(2, 21) }
  expect not is_allowed(:sam, db => db.stays.put("staying", longer))
}

test "a pet is checked in for one stay at a time" {
  goes_home_first = each(false, true)
  var before = sample_state()
  before.stays.remove("home")
  before.calls.insert(("staying", "1"), call_about(2))
  is_checked_in = is_allowed_from(before, :sam, db => {
    if goes_home_first { db.stays.put("staying", stay_until(3)) }
    db.stays.put("booked", Stay { ..stay_that_is(:booked), status: :staying })
  })

  expect is_checked_in == goes_home_first
}

fn stay_until(day: Int) -> Stay { Stay { ..stay_that_is(:home), plan: in_march(2, day) } }

fn gone_home_on(day: Int) -> State {
  var sample = sample_state()
  sample.stays.remove("staying")
  sample.stays.put("home", stay_until(day))
  sample
}

// It goes on from March 4, with dinner alone.
fn continuing(last: Stay) -> Stay {
  plan = Plan { ..in_march(4, 9), meals: :one }
  Stay { ..last, plan, status: :staying, earlier_plans: [last.plan] }
}

test "a stay is continued on the day that it ended, and another starts only on a later day" {
  last = each(3, 4)
  before = gone_home_on(last)
  afresh = Stay { ..booking(4, 9), status: :staying }
  expect is_allowed_from(before, :sam, db => db.stays.put("booked", afresh)) == (last == 3)
  reopened = continuing(stay_until(last))
  expect is_allowed_from(before, :sam, db => db.stays.put("home", reopened)) == (last == 4)
  expect not is_allowed_from(before, :ann, db => db.stays.put("home", reopened))
}

test "continuing a stay keeps its earlier days, and hides or changes no entry" {
  var before = gone_home_on(4)
  breakfast = entry_key("home", Place { date: march(4), slot: :breakfast })
  before.entries.put(breakfast, refusal)
  whole = Stay { ..continuing(stay_until(4)), kept_meals: [(march(4), :breakfast)] }
  expect is_allowed_from(before, :sam, db => db.stays.put("home", whole))

  for cut in [Stay { ..whole, kept_meals: [] }, Stay { ..whole, earlier_plans: [] }] {
    expect not is_allowed_from(before, :sam, db => db.stays.put("home", cut))
  }

  expect not is_allowed_from(before, :sam, db => {
    db.stays.put("home", whole)
    clear_refusal(edit db, breakfast)
  })
}

test "only staff write entries, in their own name, during a stay" {
  expect is_allowed(:sam, db => db.entries.put(dinner_on(3), refusal))
  expect not is_allowed(:admin, db => db.entries.put(dinner_on(3), refusal))
  expect not is_allowed(:ann, db => clear_refusal(edit db, dinner_on(2)))
  expect not is_allowed(:sam, db => db.entries.put(dinner_on(3, each("booked", "home")), refusal))
}

test "no entry is added for a day that hasn't come" {
  expect is_allowed(:sam, db => db.entries.put(dinner_on(4), refusal))
  expect not is_allowed(:sam, db => db.entries.put(dinner_on(5), refusal))
}

test "an entry is about one of its stay's meals or playtimes" {
  for outcome in [Outcome.ate_all, Outcome.played] {
    is_corrected = is_allowed(:sam, db => {
      clear_refusal(edit db, dinner_on(2))
      db.entries.put(dinner_on(2), Entry { ..refusal, outcome })
    })

    expect is_corrected == (outcome is :ate_all)
  }

  expect not is_allowed(:sam, db => db.entries.put(dinner_on(1), refusal))
  unbooked = each(care.Slot.lunch.order, 55)
  expect not is_allowed(:sam, db => db.entries.put(("staying", march(3), unbooked), refusal))
}

test "an entry that stays bad is the same incident" {
  expect is_allowed(:sam, db => db.entries.put(dinner_on(2), Entry { ..refusal, note: "Drank." }))
  renumbered = Entry { ..refusal, incident_ids: [(:refused_meals, "2")] }
  expect not is_allowed(:sam, db => db.entries.put(dinner_on(2), renumbered))
}

test "no earlier call covers an entry that has just turned bad" {
  var before = sample_state()
  before.calls.insert(("staying", "1"), call_about(2))
  if each(true, false) {
    before.entries.remove(dinner_on(2))
  } else {
    before.entries.put(dinner_on(2), Entry { ..refusal, outcome: :ate_all })
  }

  another = Entry { ..refusal, incident_ids: [(:refused_meals, "2")] }
  expect is_allowed_from(before, :sam, db => db.entries.put(dinner_on(2), another))
  expect not is_allowed_from(before, :sam, db => db.entries.put(dinner_on(2), refusal))
}

// The refusal of March 2's dinner, as it's saved once it has been moved.
fn moved_refusal() -> Entry {
  id = lasting_id("", march(2), care.Slot.dinner.order)
  Entry { ..refusal, incident_ids: [(:refused_meals, id), (:poor_meals, id)] }
}

test "an entry that's moved keeps its incidents, and leaves no double behind" {
  (keeps_incidents, is_removed) = (each(true, false), each(true, false))
  is_saved = is_allowed(:sam, :spoke, db => {
    if is_removed { db.entries.remove(dinner_on(2)) }
    db.entries.put(dinner_on(3), if keeps_incidents { moved_refusal() } else { refusal })
  })

  expect is_saved == (keeps_incidents == is_removed)
}

// The refusal was taken back this long ago.
fn taken_back(ago: Duration, incident_id: Str = "") -> List<TakenBack> {
  signs: [Sign] = [:refused_meals, :poor_meals]
  signs.map(sign => TakenBack { sign, incident_id, at: march(4).start_of_day() - ago })
}

test "an entry that's taken back is remembered, with its own incident and the right time" {
  remembered = each(taken_back(0s), taken_back(1s), taken_back(0s, incident_id: "2"), [])
  is_cleared = is_allowed(:sam, db => {
    db.entries.remove(dinner_on(2))
    db.taken_back.put(dinner_on(2), remembered)
  })

  expect is_cleared == (remembered == taken_back(0s))
}

fn cleared_after_a_call(ago: Duration) -> State {
  var sample = sample_state()
  sample.calls.insert(("staying", "1"), call_about(2))
  sample.entries.remove(dinner_on(2))
  sample.taken_back.put(dinner_on(2), taken_back(ago))
  sample
}

test "only taking back or moving an entry changes what's remembered" {
  before = cleared_after_a_call(6m)
  expect not is_allowed_from(before, :sam, db => db.taken_back.remove(dinner_on(2)))
  expect not is_allowed_from(before, :sam, db => db.taken_back.put(dinner_on(2), taken_back(0s)))
}

test "a move brings what its old place remembers, and doesn't start the ten minutes again" {
  var before = cleared_after_a_call(6m)
  eaten = Entry { ..refusal, outcome: :ate_all }
  before.entries.put(dinner_on(2), eaten)
  id = moved_refusal().saved_incident_id(:refused_meals)
  brought = each(taken_back(6m, id), taken_back(0s, id), taken_back(6m, "2"))
  is_moved = each(true, false)
  is_saved = is_allowed_from(before, :sam, db => {
    if is_moved { db.entries.remove(dinner_on(2)) }
    db.entries.put(dinner_on(3), eaten)
    db.taken_back.put(dinner_on(3), brought)
  })

  expect is_saved == (is_moved and brought == taken_back(6m, id))
}

test "an entry that's bad again is the same incident for just under ten minutes" {
  ago = each(0s, 10m - 1ms, 10m)
  before = cleared_after_a_call(ago)
  another = Entry { ..refusal, incident_ids: [(:refused_meals, "2")] }
  expect is_allowed_from(before, :sam, db => db.entries.put(dinner_on(2), refusal)) == (ago < 10m)
  expect is_allowed_from(before, :sam, db => db.entries.put(dinner_on(2), another)) == (ago == 10m)
}

test "a logged call is never changed or removed" {
  expect not is_allowed(:sam, :no_answer, db => db.calls.put(("staying", "1"), call_about(2)))
  expect not is_allowed(:admin, :spoke, db => db.calls.remove(("staying", "1")))
}

test "only staff log a call, in their own name, and only one that's due" {
  expect is_allowed(:sam, db => db.calls.put(("staying", "2"), call_about(2)))
  expect not is_allowed(:admin, db => db.calls.put(("staying", "2"), call_about(2)))
  expect not is_allowed(:ann, db => db.calls.put(("staying", "2"), call_about(2, staff_id: "ann")))
  expect not is_allowed(:sam, db => db.calls.put(("staying", "2"), call_about(3)))
}

test "a call has at least one reason, and all of them are due" {
  var before = sample_state()
  before.entries.put(dinner_on(3), Entry { ..refusal, outcome: :ate_all })
  before.entries.put(dinner_on(4), refusal)
  days: List<Int> = each([], [2], [2, 4], [2, 3], [3, 4])
  call = Private("ann", call_about_each(days))
  expect is_allowed_from(before, :sam, db => db.calls.put(("staying", "1"), call))
    == (not days.is_empty() and not days.has(3))
}

test "nobody is called twice about one incident, unless they didn't answer" {
  first: CallOutcome = each(:spoke, :left_message, :in_person, :no_answer)
  expect is_allowed(:sam, first, db => db.calls.put(("staying", "2"), call_about(2)))
    == (first is :no_answer)
}

test "one change doesn't log two calls about an incident" {
  expect not is_allowed(:sam, db => {
    for id in ["1", "2"] { db.calls.put(("staying", id), call_about(2)) }
  })
}

// Jo is Biscuit's backup. Each attempt was about a day's dinner, this long ago, and to whom it
// says.
fn after_attempts(attempts: [(Int, Duration, Backup?)]) -> State {
  var sample = sample_state()
  profile = Profile { ..biscuit.profile, backup: jo }
  sample.pets.put("biscuit", Private("ann", Pet { ..biscuit, profile }))
  for i, (day, ago, backup) in attempts {
    at = march(4).start_of_day() - ago
    missed = Call { ..call_about_each([day]), outcome: :no_answer, at, backup }
    sample.calls.put(("staying", "{i}"), Private("ann", missed))
  }

  sample
}

fn may_ring(before: State, backup: Backup, outcome: CallOutcome = :spoke) -> Bool {
  call = Private("ann", Call { ..call_about_each([2]), outcome, backup })
  is_allowed_from(before, :sam, db => db.calls.put(("staying", "9"), call))
}

test "a backup is rung only once the owner has been tried twice" {
  expect may_ring(after_attempts([(2, 30m, none), (2, 0s, none)]), jo)
  expect not may_ring(after_attempts([(2, 30m - 1ms, none), (2, 0s, none)]), jo)
  expect not may_ring(after_attempts([(2, 2h, none)]), jo)
  expect not may_ring(after_attempts([(2, 30m, none), (2, 0s, jo)]), jo)
  expect not may_ring(after_attempts([(3, 30m, none), (each(2, 3), 0s, none)]), jo)
}

test "a call to a backup is to the pet's own, by phone" {
  before = after_attempts([(2, 30m, none), (2, 0s, none)])
  outcome: CallOutcome = each(CallOutcome.all)
  expect may_ring(before, jo, outcome) == (outcome != :in_person)
  expect not may_ring(before, lee, outcome)
}

// `holder` took Biscuit's card this long ago.
fn held_by(holder: Person, ago: Duration = 0s) -> State {
  var sample = sample_state()
  sample.holds.put("staying", press_by(holder, ago))
  sample
}

fn press_by(person: Person, ago: Duration = 0s) -> Hold {
  Hold { staff_id: person.name, pressed_at: march(4).start_of_day() - ago }
}

test "only a card's holder logs a phone call about its pet" {
  (holder, ago) = (each(Person.sam, Person.admin), each(15m - 1ms, 15m))
  outcome: CallOutcome = each(CallOutcome.all)
  is_logged = is_allowed_from(held_by(holder, ago), :sam, db => {
    db.calls.put(("staying", "1"), call_about(2, outcome))
    db.holds.remove("staying")
  })

  expect is_logged == (holder is :sam or ago == 15m or outcome is :in_person)
}

test "staff take a card as themselves, and not from others" {
  (holder, ago) = (each(Person.sam, Person.admin), each(15m - 1ms, 15m))
  expect is_allowed_from(held_by(holder, ago), :sam, db => db.holds.put("staying", press_by(:sam)))
    == (holder is :sam or ago == 15m)
  expect not is_allowed(:ann, db => db.holds.put("staying", press_by(:ann)))
  expect not is_allowed(:sam, db => db.holds.put("staying", press_by(:admin)))
  expect not is_allowed(:sam, db => db.holds.put("staying", press_by(:sam, ago: -1m)))
}

test "only a call or a check-out frees someone else's card" {
  holder = each(Person.sam, Person.admin)
  expect is_allowed_from(held_by(holder), :sam, db => db.holds.remove("staying"))
    == (holder is :sam)
}

test "a call or a check-out frees the pet's card" {
  (is_check_out, frees) = (each(false, true), each(false, true))
  var before = held_by(:admin)
  if is_check_out { before.entries.remove(dinner_on(2)) }
  is_saved = is_allowed_from(before, :sam, db => {
    if is_check_out {
      db.stays.put("staying", stay_that_is(:home))
    } else {
      db.calls.put(("staying", "1"), call_about(2, :in_person))
    }

    if frees { db.holds.remove("staying") }
  })

  expect is_saved == frees
}

test "no pet is checked out while a call is due" {
  first: CallOutcome = each(:spoke, :no_answer)
  expect is_allowed(:sam, first, db => db.stays.put("staying", stay_that_is(:home)))
    == (first is :spoke)
}

test "a check-out can't slip in an entry that makes a call due, or wipe the diary" {
  adds = each(true, false)
  expect not is_allowed(:sam, :spoke, db => {
    if adds {
      db.entries.put(dinner_on(3), Entry { ..refusal, outcome: :ate_all })
      db.entries.put(dinner_on(4), refusal)
    } else {
      clear_refusal(edit db, dinner_on(2))
    }

    db.stays.put("staying", stay_that_is(:home))
  })
}

test "a stay doesn't end before its last entry" {
  var before = sample_state()
  before.entries.put(dinner_on(4), refusal)
  before.calls.insert(("staying", "1"), call_about(2))
  last = each(3, 4)
  over = Stay { ..stay_that_is(:home), plan: in_march(2, last) }
  expect is_allowed_from(before, :sam, db => db.stays.put("staying", over)) == (last == 4)
}
