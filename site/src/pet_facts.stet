// What the kennel needs to know about a pet: when to call, whom to call, and how to look after it.
import ../../src/pets { PetDetails }
import ./condition_list { ConditionList }

pub view PetFacts(pet: PetDetails) {
  <aside class="card stack">
    <ConditionList pet={pet}/>
    <div>
      <h3 class="eyebrow">"Number to call"</h3>
      <p>"{pet.owner}, " <PhoneLink number={pet.profile.phone}/></p>
    </div>
    if not pet.profile.care_notes.is_blank() {
      <div>
        <h3 class="eyebrow">"Care notes"</h3>
        <p class="note">{pet.profile.care_notes}</p>
      </div>
    }
  </aside>
}

pub view PhoneLink(number: Str) {
  <a class="phone" href="tel:{number.replace(" ", "")}">{number}</a>
}
