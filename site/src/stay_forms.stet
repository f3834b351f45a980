// Booking a stay, and changing or canceling one.
import calls
import editing { Draft }
import widgets/dialog
import ../../share/plan { Meals, Plan }
import ../../src/pets { PetDetails }
import ../../src/stays { StaySummary }
import ./dates { short_date, span_of }
import ./layout { Field }

pub view BookingDialog(pet: PetDetails, on.close) {
  var draft = Draft<Plan>.blank()

  <dialog.Dialog aria-label="New stay" on.close={on.close()}>
    <form
      edits={edit @draft}
      key={pet.id}
      on.submit={
        _ = await Server.stays.book(pet.id, form)
        on.close()
      }
    >
      <h2>"When is {pet.profile.name} coming?"</h2>
      <PlanFields plan={edit @draft} has_begun={false}/>
      <footer>
        <button type="button" on.click={on.close()}>"Close"</button>
        <button class="primary">"Book"</button>
      </footer>
    </form>
  </dialog.Dialog>
}

pub view ChangeStayButton(stay: StaySummary, pet_name: Str) {
  var is_open = false

  <button
    class="ghost small"
    aria-label="Change {pet_name}'s stay from {short_date(stay.plan.arrives)}"
    on.click={@is_open = true}
  >
    "Change"
  </button>
  if @is_open {
    <PlanDialog stay={stay} pet_name={pet_name} on.close={@is_open = false}/>
  }
}

view PlanDialog(stay: StaySummary, pet_name: Str, on.close) {
  var draft = Draft.of(stay.plan)

  <dialog.Dialog aria-label="Change a stay" on.close={on.close()}>
    <form
      edits={edit @draft}
      key={stay.id}
      on.submit={
        await Server.stays.replan(stay.id, form)
        on.close()
      }
    >
      <h2>"Change {pet_name}'s stay"</h2>
      <PlanFields plan={edit @draft} has_begun={stay.status != :booked}/>
      <footer>
        <button type="button" on.click={on.close()}>"Close"</button>
        <button class="primary">"Save"</button>
      </footer>
    </form>
  </dialog.Dialog>
}

view PlanFields(edit plan: Draft<Plan>, has_begun: Bool) {
  <div class="field-pair">
    <Field label="Arrives" type="date" value={edit @plan.arrives} disabled={has_begun} required/>
    <Field label="Goes home" type="date" value={edit @plan.leaves} required/>
  </div>
  <label>
    "Meals"
    <select value={edit @plan.meals} disabled={has_begun}>
      for meals in Meals.all { <option value={meals.name}>{meals.label}</option> }
    </select>
  </label>
}

pub view CancelStayButton(stay: StaySummary, pet_name: Str) {
  live decision = calls.deciding_on(stay)

  <button
    class="ghost small"
    aria-label="Cancel {pet_name}'s stay from {short_date(stay.plan.arrives)}"
    on.click={
      is_sure = await dialog.confirm(
        "Cancel {pet_name}'s stay?",
        detail: span_of(stay.plan),
        accept: "Cancel the stay",
        decline: "Keep it",
        is_destructive: true,
      )
      if is_sure { await Server.stays.cancel(@decision.seen) }
    }
  >
    "Cancel"
  </button>
}
