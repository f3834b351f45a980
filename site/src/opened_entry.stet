// The entry that a dialog was opened on, and what each of its buttons sends about it.
import calls { Edit }
import ../../share/correction
import ../../share/place { Place, Tick }
import ../../share/profile { Note }
import ../../share/shown { ShownEntry }
import ../../src/entries
import ../../src/moves
import ./unsaved_taps { on_its_way }

// `here` is whatever is in the place now, which may be another entry or none.
pub helper opened_entry(stay_id: Text, here: ShownEntry) {
  var last_here = here
  pub live has_gone: Bool = here.id != @last_here.id

  // The opened entry as it last was. Every button sends its id, so the server refuses them all
  // while it's gone.
  pub live entry: ShownEntry = if @has_gone { @last_here } else { here }

  task follow_entry {
    restart on @entry

    @last_here = @entry
  }

  // A note only has to fit the outcome that its writer knows of. That's the one they opened or had
  // just tapped, until a refusal tells them of a correction.
  var known_outcome = (on_its_way(stay_id, here.tick) else here.tick).outcome

  pub fn save_note(change: Edit<Note>) {
    seen = ShownEntry { ..@entry, tick: Tick { ..@entry.tick, outcome: @known_outcome } }
    await Server.entries.set_note(stay_id, seen, change) catch refusal {
      if correction.outcome_in(refusal) is some(outcome) { @known_outcome = outcome }
      fail refusal
    }
  }

  // A move or a clear takes the whole entry away, so any change to it stops the next press.
  live decision = calls.deciding_on(@entry)

  pub fn move(to: Place, change: Edit<Note>) {
    await Server.moves.move(stay_id, @decision.seen, to, change)
  }

  pub fn clear() { await Server.entries.clear(stay_id, @decision.seen) }
}
