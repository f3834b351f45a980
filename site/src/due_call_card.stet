// A call that's due, with whom to ring, the entries behind it, and the form that logs it.
import calls { Seen }
import icons { Icon }
import widgets/relative_time { RelativeTime }
import widgets/toasts
import ../../share/call_outcome { CallOutcome }
import ../../src/phone_calls { DueCall, Reason }
import ./logged_call { Evidence }
import ./outcomes { participle }
import ./pet_facts { PhoneLink }
import ./portrait { Portrait }

pub view DueCallCard(call: DueCall) {
  live decision = calls.deciding_on(call.reason)
  live profile = call.guest.profile
  var is_logging = false

  <article class="card stack due-call">
    <header>
      <div class="pet-heading">
        <Portrait profile={@profile}/>
        <hgroup>
          <h2><a href="/stays/{call.guest.stay.id}">{@profile.name}</a></h2>
          <p class="request">"“Call me if {@profile.name} {call.reason.condition.phrase()}.”"</p>
        </hgroup>
      </div>
      <p class="contact">
        <span class="muted">{call.guest.owner}</span><PhoneLink number={@profile.phone}/>
      </p>
    </header>
    <Evidence entries={call.reason.evidence}/>
    for i, attempt in call.attempts key i {
      <p class="alert warning attempt">
        <Icon name={icons.phone_missed}/>
        <span>
          "No answer when {attempt.caller} tried ("
          <RelativeTime at={attempt.at} is_past={true}/>
          "). {attempt.note}"
        </span>
      </p>
    }
    <div class="row">
      <p class="muted run">{describe_run(call)}</p>
      if not @is_logging {
        <button
          class="primary end"
          aria-label="Log the call about {@profile.name}: {call.reason.condition.sign.title}"
          on.click={@is_logging = true}
        >
          <Icon name={icons.phone}/>"Log the call"
        </button>
      }
    </div>
    if @is_logging {
      <LogForm seen={@decision.seen} on.close={@is_logging = false}/>
    }
  </article>
}

fn describe_run(call: DueCall) -> Text {
  unit = call.reason.condition.sign.unit()
  length = call.length.with_noun(unit, "{unit}s")
  between = describe_between(call)
  if call.has_ended {
    "It lasted {length}{between}, and has since ended."
  } else {
    "That's {length} so far{between}."
  }
}

// What fell between a run's first and last entries, without being part of it.
fn describe_between(call: DueCall) -> Text {
  var counts = List<Text>()
  if call.passed_over > 0 and call.reason.condition.sign.passes_over() is some(outcome) {
    counts.push("{call.passed_over} {participle(outcome)}")
  }

  if call.gaps > 0 { counts.push("{call.gaps} not recorded") }
  if counts.is_empty() { "" } else { ", with {counts.join(" and ")} in between" }
}

view LogForm(seen: Seen<Reason>, on.close) {
  <form
    on.submit={
      await Server.phone_calls.log(seen, form)
      toasts.show("The call is logged.", kind: :success)
      on.close()
    }
  >
    <fieldset name="outcome">
      <legend>"How did it go?"</legend>
      <div class="row">
        for outcome in CallOutcome.all {
          <label>
            <input type="radio" name="outcome" value={outcome.name} required/>{outcome.label}
          </label>
        }
      </div>
    </fieldset>
    <label>
      "What was agreed?"
      <textarea name="note" placeholder="The owner can read this in the diary."></textarea>
    </label>
    <footer>
      <button type="button" on.click={on.close()}>"Cancel"</button>
      <button class="primary">"Save call"</button>
    </footer>
  </form>
}

// Marks a pet in a list while a call about it is due.
pub view CallDueBadge(stay_id: Text) {
  live due = Server.phone_calls.due()

  if @due is some(waiting) and waiting.any(call => call.reason.stay_id == stay_id) {
    <a class="badge danger call-due" href="/calls"><Icon name={icons.phone}/>"Call due"</a>
  }
}
