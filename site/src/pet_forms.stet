// The forms for a pet's details.
import editing { Draft }
import router
import widgets/dialog
import ../../share/profile { Profile, Species }
import ../../src/pets { PetDetails }
import ./layout { Field }
import ./pet_facts { when_backup_is_rung }

pub view NewPetDialog(on.close) {
  var draft = Draft<Profile>.blank()

  <dialog.Dialog aria-label="New pet" on.close={on.close()}>
    <form
      edits={edit @draft}
      key={1}
      on.submit={
        id = await Server.pets.add(form)
        router.push("/pets/{id}/conditions")
      }
    >
      <h2>"Tell us about your pet"</h2>
      <ProfileFields profile={edit @draft}/>
      <footer>
        <button type="button" on.click={on.close()}>"Cancel"</button>
        <button class="primary">"Add pet"</button>
      </footer>
    </form>
  </dialog.Dialog>
}

pub view EditPetDialog(pet: PetDetails, on.close) {
  var draft = Draft.of(pet.profile)

  <dialog.Dialog aria-label="Pet details" on.close={on.close()}>
    <form
      edits={edit @draft}
      key={pet.id}
      on.submit={
        await Server.pets.set_profile(pet.id, form)
        on.close()
      }
    >
      <h2>"About {pet.profile.name}"</h2>
      <ProfileFields profile={edit @draft}/>
      <footer>
        <button type="button" on.click={on.close()}>"Cancel"</button>
        <button class="primary">"Save"</button>
      </footer>
    </form>
  </dialog.Dialog>
}

view ProfileFields(edit profile: Draft<Profile>) {
  <Field label="Name" value={edit @profile.name} required autofocus/>
  <div class="field-pair">
    <label>
      "Animal"
      <select value={edit @profile.species}>
        for species in Species.all { <option value={species.name}>{species.label}</option> }
      </select>
    </label>
    <Field label="Breed" value={edit @profile.breed}/>
  </div>
  <Field label="Number to call" type="tel" autocomplete="tel" value={edit @profile.phone} required/>
  <label>
    "Care notes"
    <textarea
      placeholder="Food, medicine, favorite games…"
      value={edit @profile.care_notes}
    ></textarea>
  </label>
  <BackupFields profile={edit @profile}/>
}

view BackupFields(edit profile: Draft<Profile>) {
  // Clearing both fields removes the backup.
  fn follow_typing() {
    is_blank = @profile.backup.name.text().is_blank() and @profile.backup.phone.text().is_blank()
    @profile.backup.switch(not is_blank)
  }

  <fieldset>
    <legend>"Backup contact (optional)"</legend>
    <small class="muted">{when_backup_is_rung}</small>
    <div class="field-pair">
      <Field
        label="Backup's name"
        autocomplete="off"
        value={edit @profile.backup.name}
        on.input={follow_typing()}
      />
      <Field
        label="Backup's number"
        type="tel"
        value={edit @profile.backup.phone}
        on.input={follow_typing()}
      />
    </div>
  </fieldset>
}
