// The staff's first screen, with the calls that are due and those that were made.
import icons { Icon }
import ../../src/phone_calls
import ./due_call_card { DueCallCard }
import ./layout { Shell }
import ./logged_call { LoggedCallRow }

view CallsScreen() at "/calls" in Shell {
  live due = await Server.phone_calls.due()
  live recent = await Server.phone_calls.recent()

  <title>"Calls to make ({@due.size})"</title>
  <hgroup>
    <h1>"Calls to make"</h1>
    <p>"A call comes up when a pet's entries meet one of its owner's conditions."</p>
  </hgroup>
  <div class="stack" tabindex="-1">
    if @due.is_empty() {
      <div class="empty">
        <Icon name={icons.phone_off}/>
        <h2>"Nobody needs a call"</h2>
        <a href="/round">"Go to the daily round"</a>
      </div>
    }
    for card in @due key card.guest.stay.id { <DueCallCard card={card}/> }
  </div>
  if not @recent.is_empty() {
    <section>
      <h2>"Calls made about current guests"</h2>
      <ul class="list">
        for i, made in @recent key @recent.size - i {
          <LoggedCallRow call={made.call} pet_name={made.guest.profile.name}/>
        }
      </ul>
    </section>
  }
}
