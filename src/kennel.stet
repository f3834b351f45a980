// The kennel's time zone, which decides what day it is for everyone.
import calls { Edit }
import time { Date }
import tzdata
import server/backend { Now, Staff, User }
import ./days
import ./roles
import ./state { EntryKey, State, day_of, stay_id_of }

export query today(_: User, db: State, now: Now) -> Date { db.today(now) }

pub data TimeZones { chosen: Text, all: List<Text> }

export query time_zones(staff: Staff, db: State) -> TimeZones {
  roles.check_at_least(staff.role, :admin)
  TimeZones { chosen: db.time_zone, all: tzdata.names() }
}

export mutation set_time_zone(
  staff: Staff,
  edit db: State,
  now: Now,
  change: Edit<Text?>,
) -> Text? {
  roles.check_at_least(staff.role, :admin)
  name = change.over(some(db.time_zone)) else ""
  if tzdata.load(name) is none { fail calls.invalid("Choose a time zone from the list.") }
  if name == db.time_zone { return name }

  old_zone = db.zone()
  db.time_zone = name
  new_today = db.today(now)
  reached = latest_day(db, new_today)
  if reached > new_today {
    when = old_zone.format("%H:%M %Z on %B %-d", db.zone().start_of_day(reached))
    fail calls.invalid(
      "That would make today earlier than the check-in or an entry of a pet that's staying. Try again after {when}."
    )
  }

  name
}

// The last day that any current stay has reached, which is never before `date`.
fn latest_day(db: State, date: Date) -> Date {
  claim every id: Text {
    if db.stays.row(id) is some(stay) and stay.status is :staying { stay.plan.arrives <= result }
  }

  claim every key: EntryKey {
    if db.stays.row(stay_id_of(key))?.status == :staying and db.entries.row(key) is not none {
      day_of(key) <= result
    }
  }

  current = db.stays.all_by(it => it.staying).to_list()
  current.map(((id, stay)) => days.latest(db, id, stay, date)).max() else date
}
