// One pet and its stays, as its owner and the staff see them.
import router
import widgets/dialog
import ../../share/plan { Status }
import ../../src/pets { PetDetails }
import ../../src/stays { StaySummary }
import ./dates { length_of, span_of, whole_of }
import ./layout { Shell }
import ./pet_facts { PetFacts }
import ./pet_forms { EditPetDialog }
import ./portrait { Portrait }
import ./stay_forms { BookingDialog, CancelStayButton, ChangeStayButton }

view PetScreen(id: Text) at "/pets/{id}" in Shell {
  live pet = await Server.pets.one(id)
  var is_editing = false
  var is_booking = false

  <title>{@pet.profile.name}</title>
  <header>
    <div class="pet-heading">
      <Portrait profile={@pet.profile}/>
      <hgroup><h1>{@pet.profile.name}</h1><p>{@pet.profile.kind()}</p></hgroup>
    </div>
    <div class="row">
      if @pet.is_mine {
        if @pet.stays.is_empty() { <RemoveButton pet={@pet}/> }
        <button on.click={@is_editing = true}>"Edit details"</button>
      }
      <button class="primary" on.click={@is_booking = true}>"Book a stay"</button>
    </div>
  </header>
  <div class="with-aside">
    <section class="stack">
      <h2>"Stays"</h2>
      if @pet.stays.is_empty() { <p class="empty">"No stays are booked yet."</p> }
      <ul class="list">
        for stay in @pet.stays { <StayRow stay={stay} pet_name={@pet.profile.name}/> }
      </ul>
    </section>
    <PetFacts pet={@pet}/>
  </div>
  if @is_editing {
    <EditPetDialog pet={@pet} on.close={@is_editing = false}/>
  }
  if @is_booking {
    <BookingDialog pet={@pet} on.close={@is_booking = false}/>
  }
}

view StayRow(stay: StaySummary, pet_name: Str) {
  <li>
    <div>
      <span class="row">
        <strong class="stay-dates">{span_of(whole_of(stay))}</strong>
        <StatusBadge status={stay.status}/>
      </span>
      <small>"{length_of(whole_of(stay))} · {stay.plan.meals.label}"</small>
    </div>
    if stay.status is :booked {
      <ChangeStayButton stay={stay} pet_name={pet_name}/>
      <CancelStayButton stay={stay} pet_name={pet_name}/>
    } else {
      <a class="button small" href="/stays/{stay.id}">"Read the diary"</a>
    }
  </li>
}

view StatusBadge(status: Status) {
  <span class="badge" class.success={status is :staying}>{status.label}</span>
}

view RemoveButton(pet: PetDetails) {
  <button
    class="ghost"
    on.click={
      name = pet.profile.name
      if await dialog.confirm(
        "Remove {name} from your pets?",
        accept: "Remove {name}",
        is_destructive: true,
      ) {
        await Server.pets.remove(pet.id)
        router.replace("/pets")
      }
    }
  >
    "Remove"
  </button>
}
