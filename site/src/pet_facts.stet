// What the kennel needs to know about a pet: when to call, whom to call, and how to look after it.
import ../../src/pets { PetDetails }
import ./condition_list { ConditionList }

pub const when_backup_is_rung = "We only ring your backup once we've tried you twice, at least 30 minutes apart, with no answer, about something that still needs a call."

pub view PetFacts(pet: PetDetails) {
  <aside class="card stack">
    <ConditionList pet={pet}/>
    <div>
      <h3 class="eyebrow">"Number to call"</h3>
      <p>"{pet.owner}, " <PhoneLink number={pet.profile.phone}/></p>
    </div>
    <div class="backup">
      <h3 class="eyebrow">"Backup contact"</h3>
      if pet.profile.backup is some(backup) {
        <p class="note">"{backup.name}, " <PhoneLink number={backup.phone}/></p>
      } else {
        <p>"None"</p>
      }
      if pet.is_mine { <small class="muted">{when_backup_is_rung}</small> }
    </div>
    if not pet.profile.care_notes.is_blank() {
      <div>
        <h3 class="eyebrow">"Care notes"</h3>
        <p class="note">{pet.profile.care_notes}</p>
      </div>
    }
  </aside>
}

pub view PhoneLink(number: Str) {
  <a class="phone" href={dial_link(number)}>{number}</a>
}

// A (0) after a country code isn't dialed. The plus sign would be escaped if it were in a hole.
fn dial_link(number: Str) -> Href {
  has_country_code = not digits_of(number.cut_text("(0)").0).is_empty()
  digits = if has_country_code { digits_of(number.replace("(0)", "")) } else { digits_of(number) }
  if number.has('+') { "tel:+{digits}" } else { "tel:{digits}" }
}

fn digits_of(text: Str) -> Text { text.bytes.filter(byte => byte.is_digit()).utf8_lossy() }
