// The form that logs one call about a pet.
import widgets/toasts
import ../../share/call_outcome { CallOutcome }
import ../../share/profile { Note }
import ../../src/phone_calls { Card, Reason }
import ./dates { short_date }

pub view CallForm(card: Card, on.close) {
  // These are kept as they were when they were ticked, so that the server refuses any that changes.
  var ticked = reasons_on(card)

  fn save(outcome: CallOutcome, note: Note) {
    await Server.phone_calls.log(card.guest.stay.id, @ticked, outcome, note) catch refusal {
      if refusal.code == "reason_changed" { await catch_up() }
      fail refusal
    }
  }

  // They've been told to have another look, so the next press is about what's there now.
  fn catch_up() {
    cards = await Server.phone_calls.due()
    latest = cards.first_where(it => it.guest.stay.id == card.guest.stay.id) else return
    @ticked = @ticked.map(seen => as_it_is_now(seen, latest))
  }

  <form
    on.submit={
      await save(form)
      toasts.show("The call is logged.", kind: :success)
      on.close()
    }
  >
    <ReasonChoices card={card} ticked={edit @ticked}/>
    <fieldset name="outcome">
      <legend>"How did it go?"</legend>
      <div class="row">
        for outcome in CallOutcome.all {
          <label>
            <input type="radio" name="outcome" value={outcome.name} required/>{outcome.label}
          </label>
        }
      </div>
    </fieldset>
    <label>
      "What was agreed?"
      <textarea name="note" placeholder="The owner can read this in the diary."></textarea>
    </label>
    <footer>
      <button type="button" on.click={on.close()}>"Cancel"</button>
      <button class="primary">"Save call"</button>
    </footer>
  </form>
}

view ReasonChoices(card: Card, edit ticked: List<Reason>) {
  live due = reasons_on(card)
  live chosen = @ticked.map(seen => as_it_is_now(seen, card))

  // Two that were ticked may since have joined into one run, which is listed once.
  live gone = Map.of(@chosen.filter(it => not @due.has(it)), it => (run_key(it), it)).values()

  fn set_ticked(reason: Reason, is_ticked: Bool) {
    @ticked.retain(seen => as_it_is_now(seen, card) != reason)
    if is_ticked { @ticked.push(reason) }
  }

  <fieldset>
    <legend>"What was it about?"</legend>
    for reason in @due + @gone key run_key(reason) {
      first = reason.evidence[0].tick
      <label>
        <input
          type="checkbox"
          checked={@chosen.has(reason)}
          disabled={@chosen.all(it => it == reason)}
          on.change={set_ticked(reason, checked)}
        />
        <span>
          "{reason.condition.sign.title}, from {short_date(first.date)} · {first.slot.label}"
          if @gone.has(reason) { <strong class="danger">" (no longer due)"</strong> }
        </span>
      </label>
    }
  </fieldset>
}

fn reasons_on(card: Card) -> List<Reason> { card.reasons.map(due => due.reason) }

// The card's reason for the same run, or `seen` itself if that's no longer due.
fn as_it_is_now(seen: Reason, card: Card) -> Reason {
  card.reasons.first_where(due => is_same_run(due.reason, seen))?.reason else seen
}

fn is_same_run(a: Reason, b: Reason) -> Bool {
  a.condition.sign == b.condition.sign and a.evidence.any(own => {
    b.evidence.any(other => other.tick.date == own.tick.date and other.tick.slot == own.tick.slot)
  })
}

// This stays the same as later entries join a run.
pub fn run_key(reason: Reason) -> Text {
  first = reason.evidence[0].tick
  "{reason.condition.sign.name} {first.date} {first.slot.name}"
}
