// The conditions on which an owner asks to be called.
import ./care { Outcome }

// What a condition counts.
pub table Sign      | title: Str          | hint: Str {
  refused_meals     | "Refused meals"     | "The bowl comes back untouched."
  poor_meals        | "Poor meals"        | "A meal is left unfinished, refused or thrown up."
  sick_meals        | "Throwing up"       | "A meal doesn't stay down."
  days_without_play | "Days without play" | "A whole day goes by with no play at all."
  upset_playtimes   | "Distress"          | "Hiding, trembling or crying at playtime."
}

pub table Sign.unit(self) -> Str {
  :refused_meals or :poor_meals or :sick_meals => "meal"
  :days_without_play                           => "day"
  :upset_playtimes                             => "playtime"
}

// The outcome that neither extends this sign's run nor ends it, since the pet hasn't got better.
pub table Sign.passes_over(self) -> Outcome? {
  :refused_meals => :threw_up
  :sick_meals    => :refused
  _              => none
}

pub type RunLength = Int where 1 <= it <= 14, "Choose a number from 1 to 14."

pub data Condition { key sign: Sign, length: RunLength }

// Finishes a sentence that begins "Call me if Biscuit".
table phrase_for(sign: Sign, length: RunLength) -> Text {
  :refused_meals     | 1 => "refuses a meal"
  :refused_meals     | _ => "refuses {length} meals in a row"
  :poor_meals        | 1 => "eats poorly at a meal"
  :poor_meals        | _ => "eats poorly at {length} meals in a row"
  :sick_meals        | 1 => "throws up a meal"
  :sick_meals        | _ => "throws up {length} meals in a row"
  :days_without_play | 1 => "goes a day without play"
  :days_without_play | _ => "goes {length} days without play"
  :upset_playtimes   | 1 => "is distressed at a playtime"
  :upset_playtimes   | _ => "is distressed at {length} playtimes in a row"
}

pub fn Condition.phrase(self) -> Text { phrase_for(@sign, @length) }

// How long a run of each sign has to be, or none if the owner doesn't want a call about it.
pub data Conditions {
  refused_meals: RunLength? = none,
  poor_meals: RunLength? = none,
  sick_meals: RunLength? = none,
  days_without_play: RunLength? = none,
  upset_playtimes: RunLength? = none,
}

pub fn Conditions.chosen(self) -> List<Condition> {
  Sign.all.filter_map(sign => Condition { sign, length: try @length_for(sign) })
}

fn Conditions.length_for(self, sign: Sign) -> RunLength? {
  match sign {
    :refused_meals => @refused_meals
    :poor_meals => @poor_meals
    :sick_meals => @sick_meals
    :days_without_play => @days_without_play
    :upset_playtimes => @upset_playtimes
  }
}
