// The rules that every change has to follow. Each subject has its own file in rules/, which lists
// its rules and then has a function for each. The server checks them all on every write, and a
// `proved require` line also has `stet prove` show that no mutation can break the rule above it.
part of state

pub State is saved_state.Stored {
  keeps_members = true
  keeps_jobs = true
  staff_role = Role.staff.rank()  // The lowest rank for an export that takes `Staff`.

  // This runs after every change, whichever mutation, job or sign-up made it. If a rule is broken,
  // nothing is saved.
  fn rules(before: State, after: State, edit tx: saved_state.Tx) {
    // A new table won't compile until it's listed here. Give it its rules first.
    State {
      time_zone: _,
      names: _,
      pets: _,
      stays: _,
      entries: _,
      taken_back: _,
      calls: _,
      holds: _,
    } = after

    change = Change {
      before,
      after,
      user_id: tx.user_id,
      role: tx.role,
      moment: tx.now,
      today: before.today(tx.now),
    }

    account_rules(change, edit tx)
    stay_rules(change, edit tx)
    entry_rules(change, edit tx)
    incident_rules(change, edit tx)
    call_rules(change, edit tx)
    card_rules(change, edit tx)

    // The time zone's rules are here, since a function only passes `proved require` lines on to the
    // mutations if it has one of its own (stet doc SPEC.18.2).
    var kept = tx.keeps_rule("only an admin sets the time zone", change.only_admin_sets_time_zone())
    proved require kept

    kept = tx.keeps_rule(
      "a new time zone puts no check-in or entry in the future",
      change.time_zone_puts_nothing_in_future(),
    )
    proved require kept
  }
}

// What a rule judges. `today` is the kennel's date before the change.
type Change {
  before: read State,
  after: read State,
  user_id: Text,
  role: Int,
  moment: Moment,
  today: Date,
}

fn Change.is_by_staff(self) -> Bool { @role >= Role.staff.rank() }

// ## The time zone

fn Change.only_admin_sets_time_zone(self) -> Bool {
  @after.time_zone == @before.time_zone or @role >= Role.admin.rank()
}

fn Change.time_zone_puts_nothing_in_future(self) -> Bool {
  @after.time_zone == @before.time_zone or not @after.has_guest_ahead_of(@after.today(@moment))
}

// Whether a pet that's staying was checked in, or has an entry, on a later day.
fn State.has_guest_ahead_of(self, day: Date) -> Bool {
  @stays
    .all_by(it => it.staying)
    .to_list()
    .any(((id, stay)) => { stay.plan.arrives > day or @has_entry_after(id, day) })
}
