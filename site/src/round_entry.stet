// One pet's line on the round, with a button for each way that the meal or playtime can go.
import calls { Seen }
import icons { Icon }
import ../../share/care { Outcome }
import ../../share/shown { ShownEntry }
import ../../src/desk { Guest }
import ../../src/entries { RoundRow }
import ./due_call_card { CallDueBadge }
import ./entry_dialog { EntryDialog }
import ./outcomes { OutcomeIcon }
import ./portrait { Portrait }
import ./unsaved_taps { on_its_way, send_tap }

pub view RoundEntry(row: RoundRow, entry: ShownEntry) {
  live guest = row.guest
  live name = @guest.profile.name
  var is_open = false

  <li class="round-entry">
    <div class="pet-heading">
      <Portrait profile={@guest.profile}/>
      <hgroup>
        <h3><a href="/stays/{@guest.stay.id}">{@name}</a></h3>
        <p>"{@guest.profile.kind()} · {@guest.owner}"</p>
      </hgroup>
      <CallDueBadge stay_id={@guest.stay.id}/>
    </div>
    <OutcomeButtons guest={@guest} entry={entry}/>
    <button
      class="ghost add-note"
      aria-label="Note for {@name}"
      disabled={entry.tick.outcome is none}
      on.click={@is_open = true}
    >
      <Icon name={icons.pencil_line}/>"Note"
    </button>
    if not @guest.profile.care_notes.is_blank() {
      <p class="note muted">{@guest.profile.care_notes}</p>
    }
    if not entry.note.is_blank() and entry.last_saved_by is some(saver) {
      <p class="note row">
        <span>"“{entry.note}”"</span><small class="muted">"Last saved by {saver}"</small>
      </p>
    }
    if @is_open {
      <EntryDialog guest={@guest} here={entry} on.close={@is_open = false}/>
    }
  </li>
}

view OutcomeButtons(guest: Guest, entry: ShownEntry) {
  live decision = calls.deciding_on(entry.tick)
  live last_sent = on_its_way(guest.stay.id, entry.tick)
  live shown = @last_sent else entry.tick

  // A tick that's still on its way is the one that the next tap corrects.
  fn tick(outcome: Outcome) {
    // allow(unchecked-edit): it's their own last tap, which no refresh can change
    seen = if @last_sent is none { @decision.seen } else { Seen.of(@shown) }
    send_tap(guest, seen, outcome)
  }

  <div class="outcomes" role="group" aria-label="How it went for {guest.profile.name}">
    for outcome in Outcome.all.filter(it => it.kind == entry.tick.slot.kind) key outcome {
      <button
        class="tone-{outcome.tone.name}"
        aria-label="{guest.profile.name}: {outcome.label}"
        aria-pressed={@shown.outcome == outcome}
        on.click={tick(outcome)}
      >
        <OutcomeIcon outcome={outcome}/>{outcome.label}
      </button>
    }
  </div>
}
