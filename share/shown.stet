// Entries and reasons as the page shows them. A form sends them back, so that the server acts on
// what its user was reading. src/state.stet has them as they're saved.
import ./conditions { Condition, Sign }
import ./place { Place, Tick }
import ./profile { Note }

// `id` is none if the entry is missing.
pub data ShownEntry { id: Text?, tick: Tick, note: Note, last_saved_by: Text? }

// One entry going badly, under its reason's sign.
pub data Trouble { entry: ShownEntry, incident_id: Text? }

// It's the same trouble through a correction or a note, but not once it's in another place.
fn Trouble.is_same(self, other: Trouble) -> Bool {
  @entry.id == other.entry.id
    and @incident_id == other.incident_id
    and @entry.tick.place() == other.entry.tick.place()
}

// One run that a call is about. `evidence` is oldest first.
pub data ShownReason { condition: Condition, evidence: List<Trouble> }

pub fn ShownReason.first_place(self) -> Place { @evidence[0].entry.tick.place() }

// Two reasons under a sign are the same run if they share one trouble.
pub fn ShownReason.is_same_run(self, other: ShownReason) -> Bool {
  @condition.sign == other.condition.sign
    and @evidence.any(own => other.evidence.any(it => it.is_same(own)))
}

// This stays the same as later entries join a run.
pub fn ShownReason.run_key(self) -> (Sign, Place, Text?, Text?) {
  first = @evidence[0]
  (@condition.sign, first.entry.tick.place(), first.entry.id, first.incident_id)
}
