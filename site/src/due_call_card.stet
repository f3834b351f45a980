// A pet's card, with whom to ring, each reason to call, and the entries behind it.
import calls { Seen }
import icons { Icon }
import widgets/relative_time { RelativeTime }
import widgets/toasts
import ../../share/call_outcome { CallOutcome }
import ../../src/phone_calls { Card, DueReason, Reason }
import ./logged_call { Evidence }
import ./outcomes { participle }
import ./pet_facts { PhoneLink }
import ./portrait { Portrait }

pub view DueCallCard(card: Card) {
  live profile = card.guest.profile

  <article class="card stack due-call">
    <header>
      <div class="pet-heading">
        <Portrait profile={@profile}/>
        <hgroup>
          <h2><a href="/stays/{card.guest.stay.id}">{@profile.name}</a></h2>
          <p>"{card.reasons.size.with_noun("reason", "reasons")} to call"</p>
        </hgroup>
      </div>
      <p class="contact">
        <span class="muted">{card.guest.owner}</span><PhoneLink number={@profile.phone}/>
      </p>
    </header>
    <ol class="reasons">
      for due in card.reasons key run_key(due.reason) {
        <ReasonRow due={due} pet_name={@profile.name} stay_id={card.guest.stay.id}/>
      }
    </ol>
  </article>
}

// This stays the same as later entries join a run.
fn run_key(reason: Reason) -> Text {
  first = reason.evidence[0].tick
  "{reason.condition.sign.name} {first.date} {first.slot.name}"
}

view ReasonRow(due: DueReason, pet_name: Str, stay_id: Text) {
  live decision = calls.deciding_on(due.reason)
  var is_logging = false

  <li class="stack reason">
    <div>
      <h3 class="request">"“Call me if {pet_name} {due.reason.condition.phrase()}.”"</h3>
      <p class="muted run">{describe_run(due)}</p>
    </div>
    <Evidence entries={due.reason.evidence}/>
    for i, attempt in due.attempts key i {
      <p class="alert warning attempt">
        <Icon name={icons.phone_missed}/>
        <span>
          "No answer when {attempt.caller} tried ("
          <RelativeTime at={attempt.at} is_past={true}/>
          "). {attempt.note}"
        </span>
      </p>
    }
    if @is_logging {
      <LogForm stay_id={stay_id} seen={@decision.seen} on.close={@is_logging = false}/>
    } else {
      <button
        class="primary end"
        aria-label="Log the call about {pet_name}: {due.reason.condition.sign.title}"
        on.click={@is_logging = true}
      >
        <Icon name={icons.phone}/>"Log the call"
      </button>
    }
  </li>
}

fn describe_run(due: DueReason) -> Text {
  unit = due.reason.condition.sign.unit()
  length = due.length.with_noun(unit, "{unit}s")
  between = describe_between(due)
  if due.has_ended {
    "It lasted {length}{between}, and has since ended."
  } else {
    "That's {length} so far{between}."
  }
}

// What fell between a run's first and last entries, without being part of it.
fn describe_between(due: DueReason) -> Text {
  var counts = List<Text>()
  if due.passed_over > 0 and due.reason.condition.sign.passes_over() is some(outcome) {
    counts.push("{due.passed_over} {participle(outcome)}")
  }

  if due.gaps > 0 { counts.push("{due.gaps} not recorded") }
  if counts.is_empty() { "" } else { ", with {counts.join(" and ")} in between" }
}

view LogForm(stay_id: Text, seen: Seen<Reason>, on.close) {
  <form
    on.submit={
      await Server.phone_calls.log(stay_id, seen, form)
      toasts.show("The call is logged.", kind: :success)
      on.close()
    }
  >
    <fieldset name="outcome">
      <legend>"How did it go?"</legend>
      <div class="row">
        for outcome in CallOutcome.all {
          <label>
            <input type="radio" name="outcome" value={outcome.name} required/>{outcome.label}
          </label>
        }
      </div>
    </fieldset>
    <label>
      "What was agreed?"
      <textarea name="note" placeholder="The owner can read this in the diary."></textarea>
    </label>
    <footer>
      <button type="button" on.click={on.close()}>"Cancel"</button>
      <button class="primary">"Save call"</button>
    </footer>
  </form>
}

// Marks a pet in a list while a call about it is due.
pub view CallDueBadge(stay_id: Text) {
  live due = Server.phone_calls.due()

  if @due is some(waiting) and waiting.any(card => card.guest.stay.id == stay_id) {
    <a class="badge danger call-due" href="/calls"><Icon name={icons.phone}/>"Call due"</a>
  }
}
