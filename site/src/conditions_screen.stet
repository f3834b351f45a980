// Where an owner chooses what's worth a phone call.
import editing { Draft }
import router
import ../../share/conditions { Condition, RunLength, Sign }
import ../../src/pets { PetDetails }
import ./layout { Shell }
import ./outcomes { participle }

view ConditionsScreen(id: Text) at "/pets/{id}/conditions" in Shell {
  live pet = await Server.pets.one(id)

  <title>"{@pet.profile.name}'s conditions"</title>
  if @pet.is_mine {
    <hgroup>
      <h1>"Call me if {@pet.profile.name}…"</h1>
      <p>"Switch on what's worth a phone call. Everything else goes in the diary."</p>
    </hgroup>
    <ConditionsForm pet={@pet}/>
  } else {
    <h1>"Only {@pet.profile.name}'s owner can change these conditions."</h1>
  }
}

view ConditionsForm(pet: PetDetails) {
  var draft = Draft.of(pet.conditions)

  <form
    edits={edit @draft}
    key={pet.id}
    on.submit={
      await Server.pets.set_conditions(pet.id, form)
      router.push("/pets/{pet.id}")
    }
  >
    <Choice sign={:refused_meals} suggested={3} length={edit @draft.refused_meals}/>
    <Choice sign={:poor_meals} suggested={4} length={edit @draft.poor_meals}/>
    <Choice sign={:sick_meals} suggested={1} length={edit @draft.sick_meals}/>
    <Choice sign={:days_without_play} suggested={2} length={edit @draft.days_without_play}/>
    <Choice sign={:upset_playtimes} suggested={2} length={edit @draft.upset_playtimes}/>
    <p class="muted">
      "We'll call {pet.profile.phone} once for each unbroken run, under each condition. If we miss an entry, that neither adds to a run nor ends it."
    </p>
    <footer>
      <button type="button" on.click={router.push("/pets/{pet.id}")}>"Cancel"</button>
      <button class="primary">"Save conditions"</button>
    </footer>
  </form>
}

view Choice(sign: Sign, suggested: RunLength, edit length: Draft<RunLength?>) {
  <div class="card choice" class.chosen={@length.is_on()}>
    <div>
      <label>
        <input
          type="checkbox"
          role="switch"
          checked={edit @length}
          on.change={if checked and @length.text().is_blank() { @length.set(suggested) }}
        />
        {sign.title}
      </label>
      <small class="muted">{sign.hint}</small>
      if sign.passes_over() is some(outcome) {
        <small class="muted passed-over">
          "A meal that's {participle(outcome)} neither adds to this run nor ends it. Only “Ate it all” or “Ate some” ends it."
        </small>
      }
    </div>
    // The field stays while the switch is off, since clearing it to type another number turns that
    // off.
    <div class="length">
      <input
        inputmode="numeric"
        aria-label="{sign.title}: how many in a row"
        placeholder="–"
        value={edit @length}
      />
      <span class="muted">"in a row"</span>
    </div>
  </div>
}
