// An owner's first screen, with a card for each of their pets.
import icons { Icon }
import time { Date }
import ../../src/diary
import ../../src/kennel
import ../../src/pets { PetDetails }
import ./condition_list { ConditionList }
import ./dates { progress }
import ./diary_summary { Glance }
import ./layout { Shell }
import ./pet_forms { NewPetDialog }
import ./portrait { Portrait }

view MyPetsScreen() at "/pets" in Shell {
  live my_pets = await Server.pets.mine()
  live today = await Server.kennel.today()
  var is_adding = false

  <title>"My pets"</title>
  <header>
    <h1>"My pets"</h1>
    <button class.primary={@my_pets.is_empty()} on.click={@is_adding = true}>
      <Icon name={icons.plus}/>"Add a pet"
    </button>
  </header>
  if @my_pets.is_empty() {
    <div class="empty">
      <Icon name={icons.paw_print}/>
      <h2>"Who's coming to stay?"</h2>
      <p>"Add your pet, choose what's worth a phone call, and book their stay."</p>
    </div>
  }
  <div class="pet-cards">
    for pet in @my_pets { <PetCard pet={pet} today={@today}/> }
  </div>
  if @is_adding { <NewPetDialog on.close={@is_adding = false}/> }
}

view PetCard(pet: PetDetails, today: Date) {
  <article class="card stack pet-card">
    <div class="pet-heading">
      <Portrait profile={pet.profile}/>
      <hgroup>
        <h2><a href="/pets/{pet.id}">{pet.profile.name}</a></h2><p>{pet.profile.kind()}</p>
      </hgroup>
      if pet.stays.first() is some(stay) {
        <span class="badge" class.success={stay.status is :staying}>{progress(stay, today)}</span>
      }
    </div>
    if pet.stays.first() is some(stay) and stay.status is :staying {
      <LatestDays stay_id={stay.id}/>
    }
    <ConditionList pet={pet}/>
    <footer class="row">
      if pet.stays.first_where(it => it.status != :booked) is some(stay) {
        <a
          class="button"
          class.primary={stay.status is :staying}
          href="/stays/{stay.id}"
          aria-label="Read {pet.profile.name}'s diary"
        >
          <Icon name={icons.book_open}/>"Read the diary"
        </a>
      }
      <a class="button" href="/pets/{pet.id}">"Details and stays"</a>
    </footer>
  </article>
}

view LatestDays(stay_id: Text) {
  live report = Server.diary.of_stay(stay_id)

  days = @report?.days else return

  <Glance days={days[max(0, days.size - 3)..]}/>
}
