// Which incident each bad entry is, and so which calls cover it.
part of state

fn incident_rules(change: Change, edit tx: saved_state.Tx) {
  var kept =
    tx.keeps_rule("an entry that stays bad is the same incident", change.bad_entry_keeps_incident())
  proved require kept

  tx.guard_rule("two entries are never the same incident", change.no_incident_is_doubled())

  kept =
    tx.keeps_rule("an entry that's taken back is remembered", change.taking_back_is_remembered())
  proved require kept

  kept = tx.keeps_rule(
    "only taking back or moving an entry changes what's remembered",
    change.nothing_else_is_remembered(),
  )
  proved require kept

  kept = tx.keeps_rule(
    "an entry that's bad again in ten minutes is the same incident",
    change.slip_keeps_incident(),
  )
  proved require kept

  tx.guard_rule(
    "no earlier call covers any other entry that turns bad",
    change.no_call_covers_new_trouble(),
  )
}

// Otherwise a note or a correction could bring a second call.
fn Change.bad_entry_keeps_incident(self) -> Bool {
  @after.entries.all_changes(@before.entries, (_, was, now) => {
    (some(earlier), some(later)) = (was, now) else return true
    Sign.all.all(sign => {
      not (is_bad(sign, was) and is_bad(sign, now))
        or later.saved_incident_id(sign) == earlier.saved_incident_id(sign)
    })
  })
}

// Otherwise a call about one entry would settle another.
fn Change.no_incident_is_doubled(self) -> Bool {
  @after.entries.all_changes(@before.entries, (key, was, now) => {
    entry = now else return true
    Sign.all.all(sign => {
      is_bad(sign, was)
        or not is_bad(sign, now)
        or @after.keys_of(stay_id_of(key), sign, entry.incident(key, sign)).size == 1
    })
  })
}

fn is_bad(sign: Sign, entry: Entry?) -> Bool {
  entry is some(saved) and alerts.is_bad(sign, saved.outcome)
}

fn is_taken_back(sign: Sign, was: Entry?, now: Entry?) -> Bool {
  is_bad(sign, was) and not is_bad(sign, now)
}

// ## Slips
// Between them, the next three rules keep a slip of the finger from bringing a second call. An
// entry that's moved isn't taken back, and doesn't turn bad, since its incident goes with it.

fn Change.taking_back_is_remembered(self) -> Bool {
  @after.entries.all_changes(@before.entries, (key, was, now) => {
    entry = was else return true
    Sign.all.all(sign => {
      ended = TakenBack { sign, incident_id: entry.saved_incident_id(sign), at: @moment }
      not is_taken_back(sign, was, now)
        or @after.last_taken_back(key, sign) == ended
        or @after.has_incident(stay_id_of(key), sign, entry.incident(key, sign))
    })
  })
}

fn Change.nothing_else_is_remembered(self) -> Bool {
  @after.taken_back.all_changes(@before.taken_back, (key, _, _) => {
    Sign.all.all(sign => {
      is_taken_back(sign, @before.entries.get(key), @after.entries.get(key))
        or @after.last_taken_back(key, sign) == @before.last_taken_back(key, sign)
        or is_brought_by_move(@before, @after, key, sign)
    })
  })
}

// Whether an entry has arrived at `to`, which now remembers what a place that was emptied did.
fn is_brought_by_move(before: State, after: State, to: EntryKey, sign: Sign) -> Bool {
  claim result
    == (before.entries.row(to) is none
      and after.entries.row(to) is not none
      and any from: EntryKey {
        stay_id_of(from) == stay_id_of(to)
          and before.entries.row(from) is not none
          and after.entries.row(from) is none
          and remembers_same(before, from, after, to, sign)
      })

  if before.entries.has(to) or not after.entries.has(to) { return false }
  before.entries.all().under(stay_id_of(to)).keys().any(from => {
    not after.entries.has(from) and remembers_same(before, from, after, to, sign)
  })
}

// This doesn't ask `moved_from`, so it would catch a mistake there.
fn remembers_same(before: State, from: EntryKey, after: State, to: EntryKey, sign: Sign) -> Bool {
  last = before.last_taken_back(from, sign) else return false
  brought = after.last_taken_back(to, sign) else return false
  brought.at == last.at and last.incident(from).id == brought.incident_id
}

fn Change.slip_keeps_incident(self) -> Bool {
  @after.entries.all_changes(@before.entries, (key, was, now) => {
    entry = now else return true
    Sign.all.all(sign => {
      slip = @before.recent_slip(key, sign, @moment) else return true
      is_bad(sign, was)
        or not is_bad(sign, now)
        or entry.saved_incident_id(sign) == slip.incident_id
        or @before.has_incident(stay_id_of(key), sign, entry.incident(key, sign))
    })
  })
}

// This doesn't ask src/incidents.stet, so it would catch a mistake in its limit.
fn State.recent_slip(self, key: EntryKey, sign: Sign, now: Moment) -> TakenBack? {
  last = try @last_taken_back(key, sign)
  if now - last.at >= 10m { return none }
  is_bad_again = @has_incident(stay_id_of(key), sign, last.incident(key))
  if is_bad_again { none } else { some(last) }
}

// ## New trouble

fn Change.no_call_covers_new_trouble(self) -> Bool {
  @after.entries.all_changes(@before.entries, (key, was, now) => {
    entry = now else return true
    Sign.all.all(sign => {
      is_bad(sign, was)
        or not is_bad(sign, now)
        or @before.recent_slip(key, sign, @moment) is not none
        or not @before.has_call_about(key, entry, sign)
        or @before.has_incident(stay_id_of(key), sign, entry.incident(key, sign))
    })
  })
}

fn State.has_call_about(self, key: EntryKey, entry: Entry, sign: Sign) -> Bool {
  (stay_id, date, order) = key
  cells = Slot.all.filter(slot => slot.order == order).map(slot => Cell { date, slot, entry })
  @calls.all().under(stay_id).values().any(stored => {
    stored.read(private_rows.read_as(stored.owner)) is some(call) and call.is_about(sign, cells)
  })
}
