// One pet's line on the round, with a button for each way that the meal or playtime can go.
import calls { Seen }
import editing { Draft }
import icons { Icon }
import widgets/dialog
import widgets/toasts
import ../../share/care { Kind, Outcome }
import ../../share/place { Place, Tick }
import ../../share/shown { ShownEntry }
import ../../src/desk { Guest }
import ../../src/entries { RoundRow }
import ../../src/moves
import ./dates { describe_place }
import ./due_call_card { CallDueBadge }
import ./outcomes { OutcomeIcon }
import ./place_choices { PlaceChoices }
import ./portrait { Portrait }
import ./unsaved_taps { send_tap }

pub view RoundEntry(row: RoundRow, entry: ShownEntry) {
  live guest = row.guest
  live name = @guest.profile.name
  var is_noting = false

  <li class="round-entry">
    <div class="pet-heading">
      <Portrait profile={@guest.profile}/>
      <hgroup>
        <h3><a href="/stays/{@guest.stay.id}">{@name}</a></h3>
        <p>"{@guest.profile.kind()} · {@guest.owner}"</p>
      </hgroup>
      <CallDueBadge stay_id={@guest.stay.id}/>
    </div>
    <OutcomeButtons guest={@guest} entry={entry}/>
    <button
      class="ghost add-note"
      aria-label="Note for {@name}"
      disabled={entry.tick.outcome is none}
      on.click={@is_noting = true}
    >
      <Icon name={icons.pencil_line}/>"Note"
    </button>
    if not @guest.profile.care_notes.is_blank() {
      <p class="note muted">{@guest.profile.care_notes}</p>
    }
    if not entry.note.is_blank() and entry.last_saved_by is some(saver) {
      <p class="note row">
        <span>"“{entry.note}”"</span><small class="muted">"Last saved by {saver}"</small>
      </p>
    }
    if @is_noting {
      <NoteDialog guest={@guest} here={entry} on.close={@is_noting = false}/>
    }
  </li>
}

// What was last tapped in this tick's place, if that's still on its way.
fn on_its_way(guest: Guest, tick: Tick) -> Tick? {
  last = try Server.entries.record.pending.last_where(call => {
    call.args.stay_id == guest.stay.id and call.args.seen.value.place() == tick.place()
  })

  Tick { ..tick, outcome: last.args.outcome }
}

view OutcomeButtons(guest: Guest, entry: ShownEntry) {
  live decision = calls.deciding_on(entry.tick)
  live last_sent = on_its_way(guest, entry.tick)
  live shown = @last_sent else entry.tick

  // A tick that's still on its way is the one that the next tap corrects.
  fn tick(outcome: Outcome) {
    // allow(unchecked-edit): it's their own last tap, which no refresh can change
    seen = if @last_sent is none { @decision.seen } else { Seen.of(@shown) }
    send_tap(guest, seen, outcome)
  }

  <div class="outcomes" role="group" aria-label="How it went for {guest.profile.name}">
    for outcome in Outcome.all.filter(it => it.kind == entry.tick.slot.kind) key outcome {
      <button
        class="tone-{outcome.tone.name}"
        aria-label="{guest.profile.name}: {outcome.label}"
        aria-pressed={@shown.outcome == outcome}
        on.click={tick(outcome)}
      >
        <OutcomeIcon outcome={outcome}/>{outcome.label}
      </button>
    }
  </div>
}

// `here` is whatever is in the place now. The form stays with the entry that was opened, as that
// last was, so the server refuses each press once it has gone.
view NoteDialog(guest: Guest, here: ShownEntry, on.close) {
  var opened = here
  live has_gone = here.id != @opened.id
  live entry = if @has_gone { @opened } else { here }
  live decision = calls.deciding_on(@entry)
  var draft = Draft.of(@entry.note)
  var is_moving = false
  var to: Place? = none

  // The tick that the note is about. It only changes once they've been told of a correction.
  var noted = on_its_way(guest, here.tick) else here.tick

  task follow_entry {
    restart on @entry

    @opened = @entry
  }

  // Giving up on a move goes back to the note, so that what's typed isn't lost.
  fn stop_moving() {
    @is_moving = false
    @to = none
  }

  <dialog.Dialog aria-label="Entry" on.close={if @is_moving { stop_moving() } else { on.close() }}>
    <form
      edits={edit @draft}
      key={(guest.stay.id, @entry.id)}
      on.submit={
        if @is_moving {
          place = @to else fail calls.invalid("Choose where to move it.")
          await Server.moves.move(guest.stay.id, @decision.seen, place, form)
          toasts.show("Moved to {describe_place(place)}.", kind: :success)
        } else {
          seen = ShownEntry { ..@entry, tick: @noted }
          await Server.entries.set_note(guest.stay.id, seen, form) catch refusal {
            if Outcome.from_name(refusal.code else "") is some(now) { @noted.outcome = now }
            fail refusal
          }
        }

        on.close()
      }
    >
      <h2>"{guest.profile.name}'s {@entry.tick.slot.label.lower_ascii()}"</h2>
      <label>
        "Note for the diary" <textarea value={edit @draft} autofocus={not @is_moving}></textarea>
      </label>
      <p class="muted">"{guest.owner} can read this."</p>
      if @has_gone {
        <p class="danger">"Someone has moved or cleared this entry."</p>
      } else if @is_moving and @entry.tick.outcome is some(outcome) {
        <p>"Move “{outcome.label}” from {describe_place(@entry.tick.place())}, with this note."</p>
      }
      if @is_moving {
        <MoveFields
          guest={guest}
          kind={@entry.tick.slot.kind}
          to={edit @to}
          on.cancel={stop_moving()}
        />
      } else {
        <footer>
          <div class="row entry-actions">
            <button
              type="button"
              class="ghost"
              on.click={
                await Server.entries.clear(guest.stay.id, @decision.seen)
                on.close()
              }
            >
              "Clear this entry"
            </button>
            <button type="button" class="ghost" on.click={@is_moving = true}>
              "Move this entry"
            </button>
          </div>
          <button type="button" on.click={on.close()}>"Cancel"</button>
          <button class="primary">"Save"</button>
        </footer>
      }
    </form>
  </dialog.Dialog>
}

view MoveFields(guest: Guest, kind: Kind, edit to: Place?, on.cancel) {
  live places = Server.moves.empty_places(guest.stay.id, kind)
  live has_choice = @to is not none or @places?.is_empty() == false

  if @has_choice {
    <PlaceChoices places={@places else []} kind={kind} to={edit @to}/>
  } else if @places is not none {
    <p class="alert">
      "There's nowhere to move it. Every {kind.name} of {guest.profile.name}'s stay so far has an entry."
    </p>
  }
  <footer>
    <button type="button" on.click={on.cancel()}>"Don't move it"</button>
    <button class="primary" disabled={not @has_choice}>"Move"</button>
  </footer>
}
