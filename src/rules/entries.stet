// Who writes an entry, and where it may be.
part of state

fn entry_rules(change: Change, edit tx: saved_state.Tx) {
  var kept = tx.keeps_rule(
    "only staff write entries, as themselves, during a stay",
    change.only_staff_write_entries(),
  )
  proved require kept

  kept = tx.keeps_rule("no entry is added for a day that hasn't come", change.entry_day_has_come())
  proved require kept

  kept = tx.keeps_rule(
    "an entry is about one of its stay's meals or playtimes",
    change.entry_fits_stay(),
  )
  proved require kept
}

fn Change.only_staff_write_entries(self) -> Bool {
  @after.entries.all_changes(@before.entries, ((stay_id, _, _), _, entry) => {
    is_signed = entry is none or entry?.staff_id == @user_id
    is_staying = @before.stays.get(stay_id)?.status == :staying
      and @after.stays.get(stay_id)?.status == :staying
    @is_by_staff() and is_signed and is_staying
  })
}

fn Change.entry_day_has_come(self) -> Bool {
  @after.entries.all_changes(@before.entries, ((_, date, _), was, _) => {
    was is not none or date <= @today
  })
}

// An entry that has no place in the diary would never count toward a call.
fn Change.entry_fits_stay(self) -> Bool {
  @after.entries.all_changes(@before.entries, ((stay_id, date, order), was, now) => {
    entry = now else return true
    was?.outcome == entry.outcome
      or (@after.stays.get(stay_id) is some(stay) and fits(stay, date, order, entry.outcome))
  })
}

fn fits(stay: Stay, date: Date, order: Int, outcome: Outcome) -> Bool {
  Slot.all.any(slot => {
    slot.order == order and slot.kind == outcome.kind and stay.has_place(Place { date, slot })
  })
}
