// A day's meals and playtimes, and how each can go.
import ./plan { Meals }

pub type Kind = meal | playtime

// `order` is part of a saved entry's key, so it can't change. The gaps are for later slots.
pub table Slot   | order: Int | kind: Kind | label: Str {
  breakfast      | 10         | :meal      | "Breakfast"
  morning_play   | 20         | :playtime  | "Morning play"
  lunch          | 30         | :meal      | "Lunch"
  afternoon_play | 40         | :playtime  | "Afternoon play"
  dinner         | 50         | :meal      | "Dinner"
}

// Two slots with the same order would share their entries.
claim every a: Slot {
  every b: Slot { a == b or a.order != b.order }
}

pub table is_offered(slot: Slot, meals: Meals) -> Bool {
  :breakfast | :one         => false
  :lunch     | :one or :two => false
  _          | _            => true
}

// This only colors an entry. What counts toward a call depends on the owner's conditions.
pub type Tone = good | fair | bad

pub table Outcome | kind: Kind | tone: Tone | label: Str {
  ate_all         | :meal      | :good      | "Ate it all"
  ate_some        | :meal      | :fair      | "Ate some"
  refused         | :meal      | :bad       | "Refused"
  threw_up        | :meal      | :bad       | "Threw up"
  played          | :playtime  | :good      | "Played"
  played_a_bit    | :playtime  | :fair      | "Played a bit"
  no_play         | :playtime  | :bad       | "No play"
  distressed      | :playtime  | :bad       | "Distressed"
}
