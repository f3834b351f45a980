// The refusal of a note whose entry has been corrected. Its code names the new outcome, since the
// page may not have heard of that yet, and has to send it back for the next press to be saved.
import calls { CallError }
import ./care { Outcome }

pub fn refusal(corrected_to: Outcome) -> CallError {
  calls.invalid(
    "This entry has been corrected to “{corrected_to.label}”. Save again if your note still fits."
  ).with_code(corrected_to.name)
}

// This is none for any other refusal.
pub fn outcome_in(error: CallError) -> Outcome? { Outcome.from_name(try error.code) }

expect outcome_in(refusal(:threw_up)) == :threw_up
expect outcome_in(calls.invalid("No.").with_code("changed_elsewhere")) is none
