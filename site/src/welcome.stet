// What a visitor sees.
import icons { Icon }
import ../../share/conditions { Conditions }
import ./condition_list { SignIcon }
import ./sign_in { SignInForm }

const examples = Conditions { refused_meals: 3, sick_meals: 1, days_without_play: 2 }

pub view Welcome() {
  <main class="welcome">
    <div class="stack">
      <span class="mark"><Icon name={icons.paw_print}/></span>
      <h1>"Call me if my pet…"</h1>
      <ul>
        for condition in examples.chosen() {
          <li><SignIcon sign={condition.sign}/>{condition.phrase()}</li>
        }
      </ul>
      <p class="muted">
        "You choose what's worth a phone call while you're away. Every meal and playtime goes in a diary, for whenever you want to look."
      </p>
    </div>
    <SignInForm/>
  </main>
}
