// The rules that every change has to follow. Each subject has its own file in rules/, which lists
// its rules and then has a function for each. The server checks them all on every write, and a
// `proved require` line also has `stet prove` show that no mutation can break the rule above it.
part of state

pub State is saved_state.Stored {
  keeps_members = true
  keeps_jobs = true
  staff_role = Role.staff.rank()  // The lowest rank for an export that takes `Staff`.

  // This runs after every change, whichever mutation, job or sign-up made it. If a rule is broken,
  // nothing is saved.
  fn rules(before: State, after: State, edit tx: saved_state.Tx) {
    // A new table won't compile until it's listed here. Give it its rules first.
    State {
      time_zone: _,
      names: _,
      pets: _,
      stays: _,
      entries: _,
      taken_back: _,
      calls: _,
      holds: _,
    } = after

    change = Change {
      before,
      after,
      user_id: tx.user_id,
      role: tx.role,
      moment: tx.now,
      today: before.today(tx.now),
    }

    account_rules(change, edit tx)
    stay_rules(change, edit tx)
    entry_rules(change, edit tx)
    incident_rules(change, edit tx)
    call_rules(change, edit tx)
    card_rules(change, edit tx)

    // Without this line, the others wouldn't be passed on to the mutations (stet doc SPEC.18.2).
    proved require true
  }
}

// What a rule judges. `today` is the kennel's date before the change.
type Change {
  before: read State,
  after: read State,
  user_id: Text,
  role: Int,
  moment: Moment,
  today: Date,
}

fn Change.is_by_staff(self) -> Bool { @role >= Role.staff.rank() }
