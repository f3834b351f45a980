// An owner's first screen, with a card for each of their pets.
import icons { Icon }
import ../../src/pets { PetDetails }
import ./condition_list { ConditionList }
import ./layout { Shell }
import ./pet_forms { NewPetDialog }
import ./portrait { Portrait }

view MyPetsScreen() at "/pets" in Shell {
  live my_pets = await Server.pets.mine()
  var is_adding = false

  <title>"My pets"</title>
  <header>
    <h1>"My pets"</h1>
    <button class.primary={@my_pets.is_empty()} on.click={@is_adding = true}>
      <Icon name={icons.plus}/>"Add a pet"
    </button>
  </header>
  if @my_pets.is_empty() {
    <div class="empty">
      <Icon name={icons.paw_print}/>
      <h2>"Who's coming to stay?"</h2>
      <p>"Add your pet, choose what's worth a phone call, and book their stay."</p>
    </div>
  }
  <div class="pet-cards">
    for pet in @my_pets { <PetCard pet={pet}/> }
  </div>
  if @is_adding { <NewPetDialog on.close={@is_adding = false}/> }
}

view PetCard(pet: PetDetails) {
  <article class="card stack pet-card">
    <div class="pet-heading">
      <Portrait profile={pet.profile}/>
      <hgroup>
        <h2><a href="/pets/{pet.id}">{pet.profile.name}</a></h2><p>{pet.profile.kind()}</p>
      </hgroup>
    </div>
    <ConditionList pet={pet}/>
  </article>
}
