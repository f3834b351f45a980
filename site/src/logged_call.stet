// A call that was made, as both the staff and the owner see it.
import locale
import ../../share/profile { Backup }
import ../../share/shown { ShownReason }
import ../../src/phone_calls { CallDetails, LoggedCall }
import ./dates { describe_place }
import ./outcomes { OutcomeIcon }

pub view LoggedCallRow(call: LoggedCall, pet_name: Str) {
  CallDetails { outcome, note, caller, at, backup } = call.details
  is_settled = settles(call)
  titles = call.reasons.map(reason => reason.condition.sign.title.lower_ascii())

  <li class="logged-call">
    <div class="stack">
      <p class="row">
        <strong>"{pet_name}: {titles.join(", ")}"</strong>
        <span class="badge" class.success={is_settled} class.warning={not is_settled}>
          {outcome.label(backup is not none)}
        </span>
        <small class="muted end">"{caller}, {locale.date_time(at)}"</small>
      </p>
      if backup is some(rung) { <p class="note rung">"To {describe_backup(rung)}"</p> }
      if not note.is_blank() { <p class="note">{note}</p> }
      <details>
        <summary>"The entries behind it"</summary>
        for i, reason in call.reasons key i {
          if call.reasons.size > 1 { <h3 class="eyebrow">{reason.condition.sign.title}</h3> }
          <Evidence reason={reason}/>
        }
      </details>
    </div>
  </li>
}

pub fn settles(call: LoggedCall) -> Bool {
  call.details.outcome.settles(call.details.backup is not none)
}

pub fn describe_backup(backup: Backup) -> Text { "the backup, {backup.name}, on {backup.phone}" }

// The entries behind a call.
pub view Evidence(reason: ShownReason) {
  <ol class="evidence">
    for trouble in reason.evidence key trouble.entry.tick.place() {
      entry = trouble.entry
      outcome = entry.tick.outcome else continue
      <li class="tone-{outcome.tone.name}">
        <small>{describe_place(entry.tick.place())}</small>
        <strong><OutcomeIcon outcome={outcome}/>{outcome.label}</strong>
        if not entry.note.is_blank() { <span class="note">{entry.note}</span> }
      </li>
    }
  </ol>
}
