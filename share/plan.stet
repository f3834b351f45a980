// When a pet stays, and how often it's fed.
import time { Date }

pub table Meals | label: Str {
  one           | "Dinner only"
  two           | "Breakfast and dinner"
  three         | "Breakfast, lunch and dinner"
}

pub table Status | label: Str {
  booked         | "Booked"
  staying        | "Staying"
  home           | "Back home"
}

pub data Plan { arrives: Date, leaves: Date, meals: Meals = :two }
  where arrives <= leaves, "A stay can't end before it begins."

// One stay may begin on the day that another ends.
pub fn Plan.overlaps(self, other: Plan) -> Bool {
  @arrives == other.arrives or (@arrives < other.leaves and other.arrives < @leaves)
}
