// What the server saves. Rows are held in memory, and each change is synced to a log on disk before
// the reply is sent.
part ids
part rules, rules/accounts, rules/stays, rules/entries, rules/incidents, rules/calls, rules/cards

import time { Date }
import tzdata
import zone { Zone }
import server/members
import server/private_rows { Private, Reader }
import server/saved_state
import server/store
import ../share/call_outcome { CallOutcome }
import ../share/care { Outcome, Slot }
import ../share/conditions { Condition, Conditions, Sign }
import ../share/place { Place }
import ../share/plan { Meals, Plan, Status }
import ../share/profile { Backup, Note, Profile }
import ./alerts
import ./call_rule
import ./roles { Role }

// A form shows the message that follows each `where`.
pub type UserName = Text
  where not it.is_blank() and it.char_count() <= 100, "Enter a name of up to 100 characters."

pub data Pet { profile: Profile, conditions: Conditions = Conditions {} }

pub data PetIndexes { owner: store.Index<Text> }

pub PetIndexes is store.Indexes<Text, Private<Pet>> {
  fn add_keys(edit self, _id: Text, pet: Private<Pet>) { @owner.add(pet.owner) }
}

// A check-in on the day of the last check-out reopens that stay, which so keeps its id, its entries
// and its calls. `plan` is then the new booking's, and those before it are in `earlier_plans`,
// oldest first. `kept_meals` were already ticked when a booking that lacks them took over.
pub data Stay {
  pet_id: Text,
  plan: Plan,
  status: Status,
  earlier_plans: List<Plan> = [],
  kept_meals: List<(Date, Slot)> = [],
}

pub fn Stay.first_day(self) -> Date {
  claim every date: Date { (result <= date) == (@meals_on(date) is not none) }

  earliest = @earlier_plans.map(it => it.arrives).min() else @plan.arrives
  min(earliest, @plan.arrives)
}

// The meals that were booked for a day, or none if that's before the stay.
pub fn Stay.meals_on(self, date: Date) -> Meals? {
  // `desk.continued` claims what this gives once there are earlier plans.
  claim if @earlier_plans.is_empty() {
    result == if date < @plan.arrives { none } else { some(@plan.meals) }
  }

  if @plan.arrives <= date { return @plan.meals }
  @earlier_plans.last_where(it => it.arrives <= date)?.meals
}

// Whether this meal or playtime is on the pet's round, and in its diary.
pub fn Stay.has_place(self, place: Place) -> Bool {
  meals = @meals_on(place.date) else return false
  care.is_offered(place.slot, meals) or @kept_meals.has((place.date, place.slot))
}

// `pet` and `staying` are by the pet's id, and `expected` is by the day that a booking begins.
pub data StayIndexes {
  pet: store.Index<Text>,
  staying: store.Index<Text>,
  expected: store.Index<Date>,
}

pub StayIndexes is store.Indexes<Text, Stay> {
  fn add_keys(edit self, _id: Text, stay: Stay) {
    @pet.add(stay.pet_id)
    if stay.status is :staying { @staying.add_unique(stay.pet_id) }
    if stay.status is :booked { @expected.add(stay.plan.arrives) }
  }
}

// How a place in a stay is saved: the stay's id, the day and the slot's order.
pub type EntryKey = (Text, Date, Int)

pub fn entry_key(stay_id: Str, place: Place) -> EntryKey { (stay_id, place.date, place.slot.order) }

pub fn stay_id_of(key: EntryKey) -> Str { key.0 }

pub fn day_of(key: EntryKey) -> Date { key.1 }

// How one meal or playtime went. `staff_id` is whoever last changed it. Save one with
// `entries.put`, which gives it an id that lasts until it's cleared, and an incident's id for each
// sign that it's bad under. Older data lacks these ids, so compare them only as ids.stet does.
pub data Entry {
  outcome: Outcome,
  note: Note,
  staff_id: Text,
  incident_ids: List<(Sign, Text)> = [],
  id: Text = "",
}

// One meal or playtime. `entry` is none if it's missing.
pub data Cell { date: Date, slot: Slot, entry: Entry? }

pub fn Cell.place(self) -> Place { Place { date: @date, slot: @slot } }

// When an entry last stopped being bad under a sign, and the incident that it had been.
pub data TakenBack { sign: Sign, incident_id: Text, at: Moment }

// One run that a call was about. It keeps its condition and its entries as they were, since those
// can change later. The page is sent a `ShownReason`.
pub data SavedReason { condition: Condition, evidence: List<Cell> }

pub fn SavedReason.is_about(self, sign: Sign, cells: [Cell]) -> Bool {
  @condition.sign == sign
    and @evidence.any(own => cells.any(cell => cell.incident(sign) == own.incident(sign)))
}

// `backup` is whom staff rang, as they were then, or none for a call to the owner.
pub data Call {
  reasons: List<SavedReason>,
  outcome: CallOutcome,
  note: Note,
  staff_id: Text,
  at: Moment,
  backup: Backup? = none,
}

pub fn Call.settles(self) -> Bool { @outcome.settles(@backup is not none) }

// Whether the call was about any of these cells' incidents, under this sign.
pub fn Call.is_about(self, sign: Sign, cells: [Cell]) -> Bool {
  claim result == any cell in cells { call_rule.is_about(self, sign, cell.incident(sign)) }

  @reasons.any(reason => reason.is_about(sign, cells))
}

pub fn Call.is_missed_by_owner(self, sign: Sign, cells: [Cell]) -> Bool {
  claim result == call_rule.is_missed_by_owner(self, sign, cells)

  @backup is none and @outcome is :no_answer and @is_about(sign, cells)
}

pub Call is store.Row {
  version = 2

  fn upgrade(take old: CallV1) -> Call {
    Call {
      reasons: [SavedReason { condition: old.condition, evidence: old.evidence }],
      outcome: old.outcome,
      note: old.note,
      staff_id: old.staff_id,
      at: old.at,
    }
  }
}

// A call as it was saved when each had just one reason.
data CallV1 {
  condition: Condition,
  evidence: List<Cell>,
  outcome: CallOutcome,
  note: Note,
  staff_id: Text,
  at: Moment,
}

pub CallV1 is store.Row

// Someone's latest press of "I'm calling" on a card. It stays saved after its time is up.
pub data Hold { staff_id: Text, pressed_at: Moment }

pub fn Hold.until(self) -> Moment { @pressed_at + 15m }

// Each private row belongs to the pet's owner.
pub type State {
  pub time_zone: Text = "UTC",

  // By user id. Show these to others, and not email addresses.
  pub names: store.Table<Text, UserName> = store.Table(),
  pub pets: store.Table<Text, Private<Pet>, store.InMemory, PetIndexes> = store.Table(),
  pub stays: store.Table<Text, Stay, store.InMemory, StayIndexes> = store.Table(),

  // By `entry_key`.
  pub entries: store.Table<(Text, Date, Int), Entry> = store.Table(),

  // By the entry's key. This isn't part of the entry, since it has to outlast one that's cleared.
  pub taken_back: store.Table<(Text, Date, Int), List<TakenBack>> = store.Table(),

  // By the stay, and then an id that sorts in the order they were logged.
  pub calls: store.Table<(Text, Text), Private<Call>> = store.Table(),

  // By the stay. Ask `hold_on` whether one is still in force.
  pub holds: store.Table<Text, Hold> = store.Table(),
}

pub State is store.Tables

pub fn State.zone(self) -> Zone {
  tzdata.load(@time_zone) else panic("only a known time zone is saved")
}

pub fn State.today(self, now: Moment) -> Date { @zone().to_local(now).date }

pub fn State.ticked_places(self, stay_id: Str) -> List<Place> {
  claim every place in result { @entries.row(entry_key(stay_id, place)) is not none }
  claim every place: Place {
    if @entries.row(entry_key(stay_id, place)) is not none { result.has(place) }
  }

  @entries.all().under(stay_id).keys().filter_map(((_, date, order)) => {
    Place { date, slot: try Slot.all.first_where(slot => slot.order == order) }
  })
}

pub fn State.last_taken_back(self, key: EntryKey, sign: Sign) -> TakenBack? {
  all = try @taken_back.get(key)
  copy all.first_where(it => it.sign == sign)
}

pub fn State.hold_on(self, stay_id: Str, now: Moment) -> Hold? {
  hold = try @holds.get(stay_id)
  if now < hold.until() { some(hold) } else { none }
}

// These are in the order that they were logged. `reader` has to be for the pet's owner.
pub fn State.calls_about(self, stay_id: Str, reader: Reader) -> List<Call> {
  claim every call in result {
    any key: (Text, Text) {
      key.0 == stay_id and @calls.row(key) is some(stored) and stored.read(reader) == call
    }
  }

  claim every key: (Text, Text) {
    if key.0 == stay_id and @calls.row(key) is some(stored) {
      any call in result { stored.read(reader) == call }
    }
  }

  @calls.all().under(stay_id).values().map(stored => {
    copy (stored.read(reader) else panic("a call belongs to the pet's owner"))
  })
}

pub const database = saved_state.Database<State>.new()

// Users sign in with an email address that they've shown is theirs. Their session is in a cookie.
pub const store_options: saved_state.Options = saved_state.Options {
  members: members.Options {
    token_transport: :cookie,
    names: :confirmed_emails,
    // So that an admin who leaves can be removed by another.
    top_role: Role.admin.rank(),
  },
}
