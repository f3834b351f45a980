// The form that logs one call about a pet.
import widgets/toasts
import ../../share/call_outcome { CallOutcome }
import ../../share/profile { Note }
import ../../share/shown { ShownReason }
import ../../src/phone_calls { Callee, Card }
import ./dates { describe_place }

type Whom = owner | backup

pub view CallForm(card: Card, asks_whom: Bool, on.close) {
  // These two are kept as they were first seen, so that the server refuses the call if they change.
  var ticked = reasons_on(card)
  var seen_backup = card.guest.profile.backup
  var is_to_backup = false

  // `whom` is none if the form didn't ask.
  fn save(whom: Whom?, outcome: CallOutcome, note: Note) {
    callee: Callee = if whom == :backup { :backup(@seen_backup) } else { :owner }
    await Server.phone_calls.log(card.guest.stay.id, @ticked, outcome, note, callee) catch refusal {
      await catch_up(refusal.code else "")
      fail refusal
    }
  }

  // Once they've been told of a change, the next press is about what's there now.
  fn catch_up(code: Text) {
    if code is not "reason_changed" | "backup_changed" { return }
    cards = await Server.phone_calls.due()
    latest = cards.first_where(it => it.guest.stay.id == card.guest.stay.id) else return
    if code == "reason_changed" {
      @ticked = @ticked.map(seen => as_it_is_now(seen, latest))
    } else {
      @seen_backup = latest.guest.profile.backup
    }
  }

  // allow(unchecked-edit): it adds a call, and no named field starts from a saved value
  <form
    on.submit={
      await save(form)
      toasts.show("The call is logged.", kind: :success)
      on.close()
    }
  >
    <ReasonChoices card={card} ticked={edit @ticked}/>

    // The key has it asked afresh about a new backup.
    if asks_whom {
      <WhomChoices key={@seen_backup} card={card} on.choose={@is_to_backup = value == :backup}/>
    } else {
      <p>"This call is to the owner, {card.guest.owner}."</p>
    }
    <fieldset name="outcome">
      <legend>"How did it go?"</legend>
      <div class="row">
        for outcome in CallOutcome.all if not (@is_to_backup and outcome is :in_person) {
          <label>
            <input type="radio" name="outcome" value={outcome.name} required/>
            {outcome.label(@is_to_backup)}
          </label>
        }
      </div>
    </fieldset>
    <label>
      "What was agreed?"
      <textarea name="note" placeholder="The owner can read this in the diary."></textarea>
    </label>
    <footer>
      <button type="button" on.click={on.close()}>"Cancel"</button>
      <button class="primary">"Save call"</button>
    </footer>
  </form>
}

view WhomChoices(card: Card, on.choose: Whom) {
  <fieldset name="whom">
    <legend>"Who was rung?"</legend>
    <div class="row">
      for whom in Whom.all {
        <label>
          <input type="radio" name="whom" value={whom.name} on.change={on.choose(whom)} required/>
          match (whom, card.backup) {
            (:owner, _) => "The owner"
            (:backup, some(backup)) => "The backup, {backup.name}"
            (:backup, none) => "The backup (no longer offered)"
          }
        </label>
      }
    </div>
  </fieldset>
}

view ReasonChoices(card: Card, edit ticked: List<ShownReason>) {
  live due = reasons_on(card)
  live chosen = @ticked.map(seen => as_it_is_now(seen, card))

  // Two that were ticked may since have joined into one run, which is listed once.
  live gone = Map.of(@chosen.filter(it => not @due.has(it)), it => (it.run_key(), it)).values()

  fn set_ticked(reason: ShownReason, is_ticked: Bool) {
    @ticked.retain(seen => as_it_is_now(seen, card) != reason)
    if is_ticked { @ticked.push(reason) }
  }

  <fieldset>
    <legend>"What was it about?"</legend>
    for reason in @due + @gone key reason.run_key() {
      <label>
        <input
          type="checkbox"
          checked={@chosen.has(reason)}
          disabled={@chosen.all(it => it == reason)}
          on.change={set_ticked(reason, checked)}
        />
        <span>
          "{reason.condition.sign.title}, from {describe_place(reason.first_place())}"
          if @gone.has(reason) { <strong class="danger">" (no longer due)"</strong> }
        </span>
      </label>
    }
  </fieldset>
}

fn reasons_on(card: Card) -> List<ShownReason> { card.reasons.map(due => due.reason) }

// The card's reason for the same run, or `seen` itself if that's no longer due.
fn as_it_is_now(seen: ShownReason, card: Card) -> ShownReason {
  card.reasons.first_where(due => due.reason.is_same_run(seen))?.reason else seen
}
