// Where an admin says when the kennel's day begins.
import editing { Draft }
import locale
import text_search
import widgets/combobox { Option }
import widgets/toasts
import ../../src/kennel
import ./layout { Shell }

view TimeZoneScreen() at "/time-zone" in Shell {
  live zones = await Server.kennel.time_zones()
  live today = await Server.kennel.today()
  var draft = Draft.of(some(@zones.chosen))
  var search = ""
  live options = @zones.all.map(option_for).filter(it => text_search.contains(it.label, @search))

  <title>"Time zone"</title>
  <hgroup>
    <h1>"Time zone"</h1>
    <p>"At the kennel, it's {locale.date(@today, :full)}."</p>
  </hgroup>
  <form
    class="card"
    edits={edit @draft}
    key={1}
    on.submit={
      await Server.kennel.set_time_zone(form)
      toasts.show("The time zone is saved.", kind: :success)
    }
  >
    <label>
      "The kennel's time zone"
      <combobox.SelectField
        value={edit @draft}
        options={@options}
        saved={option_for(@zones.chosen)}
        on.search={@search = value}
        placeholder="Type a large city nearby"
      />
    </label>
    <footer><button class="primary">"Save"</button></footer>
  </form>
}

fn option_for(zone: Text) -> Option { Option { value: zone, label: zone.replace("_", " ") } }
