// A call that was made, as both the staff and the owner see it.
import locale
import ../../src/entries { ShownEntry }
import ../../src/phone_calls { LoggedCall }
import ./dates { short_date }
import ./outcomes { OutcomeIcon }

pub view LoggedCallRow(call: LoggedCall, pet_name: Str) {
  <li class="logged-call">
    <div class="stack">
      <p class="row">
        <strong>"{pet_name}: {call.reason.condition.sign.title.lower_ascii()}"</strong>
        <span
          class="badge"
          class.success={call.outcome.settles}
          class.warning={not call.outcome.settles}
        >
          {call.outcome.label}
        </span>
        <small class="muted end">"{call.caller}, {locale.date_time(call.at)}"</small>
      </p>
      if not call.note.is_blank() { <p class="note">{call.note}</p> }
      <details>
        <summary>"The entries behind it"</summary>
        <Evidence entries={call.reason.evidence}/>
      </details>
    </div>
  </li>
}

// The entries behind a call.
pub view Evidence(entries: List<ShownEntry>) {
  <ol class="evidence">
    for entry in entries key (entry.tick.date, entry.tick.slot) {
      outcome = entry.tick.outcome else continue
      <li class="tone-{outcome.tone.name}">
        <small>"{short_date(entry.tick.date)} · {entry.tick.slot.label}"</small>
        <strong><OutcomeIcon outcome={outcome}/>{outcome.label}</strong>
        if not entry.note.is_blank() { <span class="note">{entry.note}</span> }
      </li>
    }
  </ol>
}
