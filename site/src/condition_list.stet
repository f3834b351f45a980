// A pet's conditions in words, with a way for its owner to change them.
import icons { Icon }
import ../../share/conditions { Sign }
import ../../src/pets { PetDetails }

pub view ConditionList(pet: PetDetails) {
  live chosen = pet.conditions.chosen()
  live whom = if pet.is_mine { "me" } else { pet.owner }

  <div class="conditions">
    <h3 class="eyebrow">"Call {@whom} if {pet.profile.name}…"</h3>
    if @chosen.is_empty() {
      <p class="alert warning">"No conditions are chosen, so no call will come up."</p>
    } else {
      <ul>
        for condition in @chosen {
          <li><SignIcon sign={condition.sign}/>{condition.phrase()}</li>
        }
      </ul>
    }
    if pet.is_mine {
      <a href="/pets/{pet.id}/conditions">
        if @chosen.is_empty() { "Choose conditions" } else { "Change conditions" }
      </a>
    }
  </div>
}

pub view SignIcon(sign: Sign) {
  match sign {
    :refused_meals => <Icon name={icons.utensils_crossed}/>
    :poor_meals => <Icon name={icons.soup}/>
    :sick_meals => <Icon name={icons.thermometer}/>
    :days_without_play => <Icon name={icons.volleyball}/>
    :upset_playtimes => <Icon name={icons.cloud_rain}/>
  }
}
