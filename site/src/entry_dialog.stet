// The dialog in which staff add a note to an entry, clear it or move it.
import calls
import editing { Draft }
import widgets/dialog
import widgets/toasts
import ../../share/care { Kind }
import ../../share/place { Place }
import ../../share/shown { ShownEntry }
import ../../src/desk { Guest }
import ../../src/moves
import ./dates { describe_place }
import ./opened_entry { opened_entry }
import ./place_choices { PlaceChoices }

// Noting and moving share one form, since a note that's being typed goes with the move.
pub view EntryDialog(guest: Guest, here: ShownEntry, on.close) {
  live opened = opened_entry(guest.stay.id, here)
  var draft = Draft.of(@opened.entry.note)
  var is_moving = false
  var to: Place? = none

  // Giving up on a move goes back to the note, so that what's typed isn't lost.
  fn stop_moving() {
    @is_moving = false
    @to = none
  }

  tick = @opened.entry.tick

  <dialog.Dialog aria-label="Entry" on.close={if @is_moving { stop_moving() } else { on.close() }}>
    <form
      edits={edit @draft}
      key={(guest.stay.id, @opened.entry.id)}
      on.submit={
        if @is_moving {
          place = @to else fail calls.invalid("Choose where to move it.")
          await @opened.move(place, form)
          toasts.show("Moved to {describe_place(place)}.", kind: :success)
        } else {
          await @opened.save_note(form)
        }

        on.close()
      }
    >
      <h2>"{guest.profile.name}'s {tick.slot.label.lower_ascii()}"</h2>
      <label>
        "Note for the diary" <textarea value={edit @draft} autofocus={not @is_moving}></textarea>
      </label>
      <p class="muted">"{guest.owner} can read this."</p>
      if @opened.has_gone {
        <p class="danger">"Someone has moved or cleared this entry."</p>
      } else if @is_moving and tick.outcome is some(outcome) {
        <p>"Move “{outcome.label}” from {describe_place(tick.place())}, with this note."</p>
      }
      if @is_moving {
        <MoveFields guest={guest} kind={tick.slot.kind} to={edit @to} on.cancel={stop_moving()}/>
      } else {
        <footer>
          <div class="row entry-actions">
            <button
              type="button"
              class="ghost"
              on.click={
                await @opened.clear()
                on.close()
              }
            >
              "Clear this entry"
            </button>
            <button type="button" class="ghost" on.click={@is_moving = true}>
              "Move this entry"
            </button>
          </div>
          <button type="button" on.click={on.close()}>"Cancel"</button>
          <button class="primary">"Save"</button>
        </footer>
      }
    </form>
  </dialog.Dialog>
}

view MoveFields(guest: Guest, kind: Kind, edit to: Place?, on.cancel) {
  live places = Server.moves.empty_places(guest.stay.id, kind)
  live has_choice = @to is not none or @places?.is_empty() == false

  if @has_choice {
    <PlaceChoices places={@places else []} kind={kind} to={edit @to}/>
  } else if @places is not none {
    <p class="alert">
      "There's nowhere to move it. Every {kind.name} of {guest.profile.name}'s stay so far has an entry."
    </p>
  }
  <footer>
    <button type="button" on.click={on.cancel()}>"Don't move it"</button>
    <button class="primary" disabled={not @has_choice}>"Move"</button>
  </footer>
}
