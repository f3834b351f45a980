// One pet's line on the round, with a button for each way that the meal or playtime can go.
import calls { Seen }
import editing { Draft }
import icons { Icon }
import widgets/dialog
import ../../share/care { Outcome }
import ../../src/desk { Guest }
import ../../src/entries { RoundRow, ShownEntry, Tick }
import ./due_call_card { CallDueBadge }
import ./outcomes { OutcomeIcon }
import ./portrait { Portrait }

pub view RoundEntry(row: RoundRow, entry: ShownEntry) {
  live guest = row.guest
  live name = @guest.profile.name
  var is_noting = false

  <li class="round-entry">
    <div class="pet-heading">
      <Portrait profile={@guest.profile}/>
      <hgroup>
        <h3><a href="/stays/{@guest.stay.id}">{@name}</a></h3>
        <p>"{@guest.profile.kind()} · {@guest.owner}"</p>
      </hgroup>
      <CallDueBadge stay_id={@guest.stay.id}/>
    </div>
    <OutcomeButtons guest={@guest} entry={entry}/>
    <button
      class="ghost add-note"
      aria-label="Note for {@name}"
      disabled={entry.tick.outcome is none}
      on.click={@is_noting = true}
    >
      <Icon name={icons.pencil_line}/>"Note"
    </button>
    if not @guest.profile.care_notes.is_blank() {
      <p class="note muted">{@guest.profile.care_notes}</p>
    }
    if not entry.note.is_blank() and entry.last_saved_by is some(saver) {
      <p class="note row">
        <span>"“{entry.note}”"</span><small class="muted">"Last saved by {saver}"</small>
      </p>
    }
    if @is_noting {
      <NoteDialog guest={@guest} entry={entry} on.close={@is_noting = false}/>
    }
  </li>
}

var taps = 0

view OutcomeButtons(guest: Guest, entry: ShownEntry) {
  live decision = calls.deciding_on(entry.tick)
  live last_sent = Server.entries.record.pending.last_where(call => {
    Tick { date, slot, .. } = call.args.seen.value
    call.args.stay_id == guest.stay.id and date == entry.tick.date and slot == entry.tick.slot
  })

  live shown = Tick { ..entry.tick, outcome: @last_sent?.args.outcome else entry.tick.outcome }

  // A tick that's still on its way is the one that the next tap corrects.
  fn tick(outcome: Outcome) {
    @taps += 1

    // allow(unchecked-edit): it's their own last tap, which no refresh can change
    seen = if @last_sent is none { @decision.seen } else { Seen.of(@shown) }
    Server.entries.record(guest.stay.id, seen, outcome, @taps)
  }

  <div class="outcomes" role="group" aria-label="How it went for {guest.profile.name}">
    for outcome in Outcome.all.filter(it => it.kind == entry.tick.slot.kind) key outcome {
      <button
        class="tone-{outcome.tone.name}"
        aria-label="{guest.profile.name}: {outcome.label}"
        aria-pressed={@shown.outcome == outcome}
        on.click={tick(outcome)}
      >
        <OutcomeIcon outcome={outcome}/>{outcome.label}
      </button>
    }
  </div>
}

view NoteDialog(guest: Guest, entry: ShownEntry, on.close) {
  live decision = calls.deciding_on(entry)
  var draft = Draft.of(entry.note)

  <dialog.Dialog aria-label="Entry" on.close={on.close()}>
    <form
      edits={edit @draft}
      key={(guest.stay.id, entry.tick.date, entry.tick.slot)}
      on.submit={
        await Server.entries.set_note(guest.stay.id, entry.tick, form)
        on.close()
      }
    >
      <h2>"{guest.profile.name}'s {entry.tick.slot.label.lower_ascii()}"</h2>
      <label>"Note for the diary" <textarea value={edit @draft} autofocus></textarea></label>
      <p class="muted">"{guest.owner} can read this."</p>
      <footer>
        <button
          type="button"
          class="ghost clear"
          on.click={
            await Server.entries.clear(guest.stay.id, @decision.seen)
            on.close()
          }
        >
          "Clear this entry"
        </button>
        <button type="button" on.click={on.close()}>"Cancel"</button>
        <button class="primary">"Save"</button>
      </footer>
    </form>
  </dialog.Dialog>
}
