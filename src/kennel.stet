// The kennel's time zone, which decides what day it is for everyone.
import calls { Edit }
import time { Date }
import tzdata
import server/backend { Now, Staff, User }
import ./roles
import ./state { State }

export query today(_: User, db: State, now: Now) -> Date { db.today(now) }

pub data TimeZones { chosen: Text, all: List<Text> }

export query time_zones(staff: Staff, db: State) -> TimeZones {
  roles.check_at_least(staff.role, :admin)
  TimeZones { chosen: db.time_zone, all: tzdata.names() }
}

export mutation set_time_zone(staff: Staff, edit db: State, change: Edit<Text?>) -> Text? {
  roles.check_at_least(staff.role, :admin)
  name = change.over(some(db.time_zone)) else ""
  if tzdata.load(name) is none { fail calls.invalid("Choose a time zone from the list.") }
  db.time_zone = name
  name
}
