// How an entry is drawn. Each outcome has its own icon, so that color isn't all that tells them
// apart.
import icons { Icon }
import ../../share/care { Outcome }

pub view OutcomeTile(outcome: Outcome?, ...span) {
  <span class="tile tone-{outcome?.tone.name else "missing"}" ...>
    if outcome is some(known) { <OutcomeIcon outcome={known}/> }
  </span>
}

pub view OutcomeIcon(outcome: Outcome) {
  match outcome {
    :ate_all => <Icon name={icons.circle_check}/>
    :ate_some => <Icon name={icons.contrast}/>
    :refused => <Icon name={icons.circle_x}/>
    :threw_up => <Icon name={icons.thermometer}/>
    :played => <Icon name={icons.laugh}/>
    :played_a_bit => <Icon name={icons.meh}/>
    :no_play => <Icon name={icons.moon}/>
    :distressed => <Icon name={icons.cloud_rain}/>
  }
}

// Finishes "a meal that's".
pub fn participle(outcome: Outcome) -> Text {
  if outcome is :threw_up { "thrown up" } else { outcome.label.lower_ascii() }
}
