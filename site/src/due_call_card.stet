// A pet's card, with whom to ring, each reason to call, and the entries behind it.
import icons { Icon }
import locale
import widgets/relative_time { RelativeTime }
import ../../share/shown { ShownReason }
import ../../src/phone_calls { CallDetails, Card, DueReason }
import ./call_form { CallForm }
import ./dates { describe_place }
import ./logged_call { Evidence, describe_backup }
import ./outcomes { participle }
import ./pet_facts { PhoneLink }
import ./portrait { Portrait }

pub view DueCallCard(card: Card) {
  live profile = card.guest.profile
  var is_logging = false

  // Whoever has seen the backup's number may be ringing it, even once the offer has ended.
  var has_shown_backup = false

  task remember_backup {
    run while card.backup is not none

    @has_shown_backup = true
  }

  <article class="card stack due-call">
    <header>
      <div class="pet-heading">
        <Portrait profile={@profile}/>
        <hgroup>
          <h2><a href="/stays/{card.guest.stay.id}">{@profile.name}</a></h2>
          <p>"{card.reasons.size.with_noun("reason", "reasons")} to call"</p>
        </hgroup>
      </div>
      <p class="contact">
        <span class="muted">{card.guest.owner}</span><PhoneLink number={@profile.phone}/>
      </p>
      if card.backup is some(backup) {
        <p class="contact backup">
          <span class="muted">"Backup: {backup.name}"</span><PhoneLink number={backup.phone}/>
        </p>
      }
    </header>
    <Taking card={card}/>
    <ol class="reasons">
      for due in card.reasons key due.reason.run_key() {
        <ReasonRow due={due} pet_name={@profile.name}/>
      }
    </ol>
    if not card.attempts.is_empty() { <Attempts card={card}/> }
    <div class="stack actions">
      if @is_logging {
        <CallForm card={card} asks_whom={@has_shown_backup} on.close={@is_logging = false}/>
      } else {
        <div class="row">
          <button
            class="primary end"
            aria-label="Log the call about {@profile.name}"
            on.click={@is_logging = true}
          >
            <Icon name={icons.phone}/>"Log the call"
          </button>
        </div>
      }
    </div>
  </article>
}

// Who has the card, with the buttons that take it and let it go.
view Taking(card: Card) {
  live name = card.guest.profile.name
  live until = card.holder?.until

  // Nothing is saved when the time is up, so the server won't say.
  task show_when_free {
    restart on @until

    if @until is some(moment) {
      await sleep(moment - Clock.now())
      Server.refresh()
    }
  }

  <div class="row taking">
    if card.holder?.is_me != false {
      <button
        aria-label="I'm calling about {@name}"
        on.click={await Server.phone_calls.take_card(card.guest.stay.id)}
      >
        <Icon name={icons.phone_outgoing}/>"I'm calling"
      </button>
    }
    if card.holder is some(holder) {
      who = if holder.is_me { "You have" } else { "{holder.name} has" }
      if holder.is_me {
        <button
          class="ghost"
          aria-label="Let it go: {@name}'s card"
          on.click={await Server.phone_calls.let_go(card.guest.stay.id)}
        >
          "Let it go"
        </button>
      }
      <p class="alert holder" class.success={holder.is_me} class.warning={not holder.is_me}>
        <Icon name={icons.phone_call}/>
        <span>"{who} this card until {locale.moment_time(holder.until)}."</span>
      </p>
    }
  </div>
}

view ReasonRow(due: DueReason, pet_name: Str) {
  <li class="stack reason">
    <div>
      <h3 class="request">"“Call me if {pet_name} {due.reason.condition.phrase()}.”"</h3>
      <p class="muted run">{describe_run(due)}</p>
    </div>
    <Evidence reason={due.reason}/>
  </li>
}

view Attempts(card: Card) {
  live names = reasons_by_attempt(card)

  <ol class="attempts" aria-label="Earlier attempts">
    for attempt in card.attempts {
      about = @names.get(attempt.number) else panic("an attempt is about one of its card's reasons")
      <li class="attempt">
        <Icon name={icons.phone_missed}/>
        <span>
          "{describe_attempt(attempt.details)} ("
          <RelativeTime at={attempt.details.at} is_past={true}/>
          "). "
          if about.size < card.reasons.size { "About {about.join(", ")}. " }
          {attempt.details.note}
        </span>
      </li>
    }
  </ol>
}

// The names of the reasons that each attempt was about, by its number.
fn reasons_by_attempt(card: Card) -> Map<Int, List<Text>> {
  var names = Map<Int, List<Text>>()
  for due in card.reasons {
    name = name_on(card, due.reason)
    for number in due.attempts { names.get_or_insert(number, []).push(name) }
  }

  names
}

// Two runs under one condition are told apart by where they begin.
fn name_on(card: Card, reason: ShownReason) -> Text {
  sign = reason.condition.sign
  title = sign.title.lower_ascii()
  if card.reasons.count(due => due.reason.condition.sign == sign) == 1 { return title }
  "{title} from {describe_place(reason.first_place())}"
}

fn describe_attempt(attempt: CallDetails) -> Text {
  backup = attempt.backup else return "No answer when {attempt.caller} tried"
  if attempt.outcome is :left_message {
    "{attempt.caller} left a message with {describe_backup(backup)}"
  } else {
    "No answer when {attempt.caller} tried {describe_backup(backup)}"
  }
}

fn describe_run(due: DueReason) -> Text {
  unit = due.reason.condition.sign.unit()
  length = due.length.with_noun(unit, "{unit}s")
  between = describe_between(due)
  if due.has_ended {
    "It lasted {length}{between}, and has since ended."
  } else {
    "That's {length} so far{between}."
  }
}

// What fell between a run's first and last entries, without being part of it.
fn describe_between(due: DueReason) -> Text {
  var counts = List<Text>()
  if due.passed_over > 0 and due.reason.condition.sign.passes_over() is some(outcome) {
    counts.push("{due.passed_over} {participle(outcome)}")
  }

  if due.gaps > 0 { counts.push("{due.gaps} not recorded") }
  if counts.is_empty() { "" } else { ", with {counts.join(" and ")} in between" }
}

// Marks a pet in a list while a call about it is due.
pub view CallDueBadge(stay_id: Text) {
  live due = Server.phone_calls.due()

  if @due is some(waiting) and waiting.any(card => card.guest.stay.id == stay_id) {
    <a class="badge danger call-due" href="/calls"><Icon name={icons.phone}/>"Call due"</a>
  }
}
