// How a call went.
pub type CallOutcome = spoke | left_message | in_person | no_answer

// One that doesn't settle the matter is an attempt, and leaves its reasons due.
pub table CallOutcome.settles(self, is_to_backup: Bool) -> Bool {
  :spoke                      | _     => true
  :left_message or :in_person | false => true
  _                           | _     => false
}

pub table CallOutcome.label(self, is_to_backup: Bool) -> Str {
  :spoke        | false => "Spoke to the owner"
  :spoke        | true  => "Spoke to the backup"
  :left_message | _     => "Left a message"
  :in_person    | _     => "Told them in person"
  :no_answer    | _     => "No answer"
}
