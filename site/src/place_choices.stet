// The fields that choose where an entry is moved to.
import locale
import time { Date }
import ../../share/care { Kind, Slot }
import ../../share/place { Place }

// `places` are the empty ones, oldest first. A choice that someone else fills stays, marked, so
// that the next press is refused and doesn't move the entry somewhere else.
pub view PlaceChoices(places: List<Place>, kind: Kind, edit to: Place?) {
  var day: Date? = none
  live days = days_of(places, @day)

  fn slots_on(date: Date) -> List<Slot> {
    Slot.all.filter(slot => places.has(Place { date, slot }) or @to == Place { date, slot })
  }

  <label>
    "Day"
    <select value={edit @day} on.change={@to = none} required autofocus>
      <option value="">"Choose a day"</option>
      for date in @days key date { <option value="{date}">{locale.date(date, :full)}</option> }
    </select>
  </label>
  if @day is some(date) {
    <fieldset key={date}>
      <legend>"Which {kind.name}?"</legend>
      <div class="row">
        for slot in slots_on(date) key slot {
          place = Place { date, slot }
          <label>
            <input type="radio" name="slot" value={slot.name} on.change={@to = place} required/>
            <span>
              {slot.label}
              if not places.has(place) { <strong class="danger">" (no longer empty)"</strong> }
            </span>
          </label>
        }
      </div>
    </fieldset>
  }
}

// Newest first, since an entry seldom has far to go.
fn days_of(places: [Place], chosen: Date?) -> List<Date> {
  var days = Set.of(places.map(it => it.date))
  if chosen is some(date) { _ = days.add(date) }
  days.into_list().sorted().reversed()
}
