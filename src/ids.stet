// How entries and incidents are told apart. Older data has "" for their ids, so each of those goes
// by where it is. Only this file knows that, so compare an `entry_id` or an `Incident`, and never
// the ids as they're saved.
part of state

// An entry or an incident with no id goes by its day and its slot's order.
fn lasting_id(id: Str, date: Date, order: Int) -> Text {
  claim not result.is_empty() and (id.is_empty() or result == id)

  if id.is_empty() { "{date} {order}" } else { Text(id) }
}

fn lasting_id_at(id: Str, key: EntryKey) -> Text {
  (_, date, order) = key
  lasting_id(id, date, order)
}

// This tells an entry from any other that has its place later, however alike they look.
pub fn Cell.entry_id(self) -> Text? { @entry.map(it => lasting_id(it.id, @date, @slot.order)) }

// ## Incidents

// One meal or playtime going badly, which is what an owner is told of. If its entry is taken back
// for ten minutes or more and then ticked as bad again, that's another incident, with another id.
// It's the same incident wherever in the stay its entry is.
pub data Incident { id: Text? }

// This may be "", so it's only for saving again in the same place.
pub fn Entry.saved_incident_id(self, sign: Sign) -> Text {
  @incident_ids.first_where(it => it.0 == sign).map(it => Text(it.1)) else ""
}

pub fn Cell.incident(self, sign: Sign) -> Incident {
  Incident { id: @entry.map(it => lasting_id(it.saved_incident_id(sign), @date, @slot.order)) }
}

pub fn Entry.incident(self, key: EntryKey, sign: Sign) -> Incident {
  Incident { id: lasting_id_at(@saved_incident_id(sign), key) }
}

pub fn TakenBack.incident(self, key: EntryKey) -> Incident {
  Incident { id: lasting_id_at(@incident_id, key) }
}

// Whether one of a stay's entries is this incident now.
pub fn State.has_incident(self, stay_id: Str, sign: Sign, incident: Incident) -> Bool {
  claim result == any key: EntryKey {
    stay_id_of(key) == stay_id
      and @entries.row(key) is some(entry)
      and alerts.is_bad(sign, entry.outcome)
      and entry.incident(key, sign) == incident
  }

  not @keys_of(stay_id, sign, incident).is_empty()
}

fn State.keys_of(self, stay_id: Str, sign: Sign, incident: Incident) -> List<EntryKey> {
  @entries.all().under(stay_id).keys().filter(key => {
    @entries.get(key) is some(entry)
      and alerts.is_bad(sign, entry.outcome)
      and entry.incident(key, sign) == incident
  })
}

// ## Leaving a place
// What went by its place has that saved as its id, so that it's still the same one elsewhere.

pub fn Entry.moved_from(self, key: EntryKey) -> Entry {
  claim result.outcome == @outcome
  claim every sign: Sign {
    not alerts.is_bad(sign, @outcome) or @incident(key, sign).id == result.saved_incident_id(sign)
  }

  incident_ids = Sign.all
    .filter(sign => alerts.is_bad(sign, @outcome))
    .map(sign => (sign, lasting_id_at(@saved_incident_id(sign), key)))
  Entry { ..self, incident_ids, id: lasting_id_at(@id, key) }
}

pub fn TakenBack.moved_from(self, key: EntryKey) -> TakenBack {
  claim result.sign == @sign and result.at == @at and @incident(key).id == result.incident_id

  TakenBack { ..self, incident_id: lasting_id_at(@incident_id, key) }
}
