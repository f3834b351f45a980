// The front desk, where staff check pets in and out.
import calls
import locale
import time { Date }
import widgets/dialog
import ../../src/account
import ../../src/desk { Guest }
import ./dates { progress, span_of }
import ./due_call_card { CallDueBadge }
import ./layout { Shell }
import ./portrait { Portrait }
import ./stay_forms { ChangeStayButton }

view DeskScreen() at "/desk" in Shell {
  live overview = await Server.desk.overview()
  live is_admin = await Server.account.is_admin()

  <title>"Front desk"</title>
  <header>
    <hgroup><h1>"Front desk"</h1><p>{locale.date(@overview.today, :full)}</p></hgroup>
    <div class="row">
      <a class="button" href="/all-pets">"All pets"</a>
      <a class="button" href="/people">"People"</a>
      if @is_admin { <a class="button" href="/time-zone">"Time zone"</a> }
    </div>
  </header>
  <section id="expected">
    <h2>"Expected this week"</h2>
    if @overview.expected.is_empty() {
      <p class="empty">"Nobody is due in the next seven days."</p>
    }
    <ul class="list">
      for guest in @overview.expected key guest.stay.id {
        <Arrival guest={guest} today={@overview.today}/>
      }
    </ul>
  </section>
  <section id="staying">
    <h2>"Staying now"</h2>
    if @overview.staying.is_empty() { <p class="empty">"Nobody is staying right now."</p> }
    <ul class="list">
      for guest in @overview.staying key guest.stay.id {
        <Departure guest={guest} today={@overview.today}/>
      }
    </ul>
  </section>
}

view Arrival(guest: Guest, today: Date) {
  live decision = calls.deciding_on(guest.stay)
  live name = guest.profile.name
  live plan = guest.stay.plan

  <GuestRow guest={guest} today={today} is_due={@plan.arrives <= today}>
    <button
      aria-label="Check in {@name}"
      on.click={
        detail = "The booking is for {span_of(@plan)}. The diary will start today, or carry on if {@name} was checked out today."
        if await dialog.confirm("Has {@name} arrived?", detail: detail, accept: "Check in now") {
          await Server.desk.check_in(@decision.seen)
        }
      }
    >
      "Check in"
    </button>
  </GuestRow>
}

view Departure(guest: Guest, today: Date) {
  live decision = calls.deciding_on(guest.stay)
  live name = guest.profile.name
  live plan = guest.stay.plan

  <GuestRow guest={guest} today={today} is_due={@plan.leaves <= today}>
    <button
      aria-label="Check out {@name}"
      on.click={
        detail = "The diary can't be changed afterward, unless {@name} is checked in again today."
        if await dialog.confirm("Is {@name} going home?", detail: detail, accept: "Check out now") {
          await Server.desk.check_out(@decision.seen)
        }
      }
    >
      "Check out"
    </button>
  </GuestRow>
}

view GuestRow(guest: Guest, today: Date, is_due: Bool, children: view()) {
  <li tabindex="-1">
    <div class="pet-heading">
      <Portrait profile={guest.profile}/>
      <hgroup>
        <h3><a href="/pets/{guest.pet_id}">{guest.profile.name}</a></h3>
        <p>"{guest.profile.kind()} · {guest.owner}"</p>
      </hgroup>
      <CallDueBadge stay_id={guest.stay.id}/>
    </div>
    <span class="row">
      <span class="when badge" class.primary={is_due}>{progress(guest.stay, today)}</span>
      <ChangeStayButton stay={guest.stay} pet_name={guest.profile.name}/>
      children()
    </span>
  </li>
}
