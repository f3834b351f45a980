// How a call to an owner went. One that doesn't settle the matter leaves the call due.
pub table CallOutcome | settles: Bool | label: Str {
  spoke               | true          | "Spoke to the owner"
  left_message        | true          | "Left a message"
  in_person           | true          | "Told them in person"
  no_answer           | false         | "No answer"
}
