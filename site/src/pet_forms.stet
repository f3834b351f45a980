// The forms for a pet's details.
import editing { Draft }
import widgets/dialog
import ../../share/profile { Profile, Species }
import ../../src/pets
import ./layout { Field }

pub view NewPetDialog(on.close) {
  var draft = Draft<Profile>.blank()

  <dialog.Dialog aria-label="New pet" on.close={on.close()}>
    <form
      edits={edit @draft}
      key={1}
      on.submit={
        _ = await Server.pets.add(form)
        on.close()
      }
    >
      <h2>"Tell us about your pet"</h2>
      <ProfileFields profile={edit @draft}/>
      <footer>
        <button type="button" on.click={on.close()}>"Cancel"</button>
        <button class="primary">"Add pet"</button>
      </footer>
    </form>
  </dialog.Dialog>
}

view ProfileFields(edit profile: Draft<Profile>) {
  <Field label="Name" value={edit @profile.name} required autofocus/>
  <div class="field-pair">
    <label>
      "Animal"
      <select value={edit @profile.species}>
        for species in Species.all { <option value={species.name}>{species.label}</option> }
      </select>
    </label>
    <Field label="Breed" value={edit @profile.breed}/>
  </div>
  <Field label="Number to call" type="tel" autocomplete="tel" value={edit @profile.phone} required/>
  <label>
    "Care notes"
    <textarea
      placeholder="Food, medicine, favorite games…"
      value={edit @profile.care_notes}
    ></textarea>
  </label>
}
