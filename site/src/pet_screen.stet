// One pet, as its owner and the staff see it.
import ../../src/pets
import ./layout { Shell }
import ./pet_facts { PetFacts }
import ./pet_forms { EditPetDialog }
import ./portrait { Portrait }

view PetScreen(id: Text) at "/pets/{id}" in Shell {
  live pet = await Server.pets.one(id)
  var is_editing = false

  <title>{@pet.profile.name}</title>
  <header>
    <div class="pet-heading">
      <Portrait profile={@pet.profile}/>
      <hgroup><h1>{@pet.profile.name}</h1><p>{@pet.profile.kind()}</p></hgroup>
    </div>
    if @pet.is_mine {
      <button on.click={@is_editing = true}>"Edit details"</button>
    }
  </header>
  <PetFacts pet={@pet}/>
  if @is_editing {
    <EditPetDialog pet={@pet} on.close={@is_editing = false}/>
  }
}
