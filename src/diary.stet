// The diary of one stay, which the pet's owner and the staff can read.
import time { Date }
import server/backend { Now, User }
import ../share/conditions { Condition }
import ../share/shown { ShownEntry }
import ./access
import ./alerts
import ./days
import ./entries
import ./pets { PetDetails }
import ./phone_calls { LoggedCall }
import ./state { State }
import ./stays { StaySummary }

pub data DiaryDay { key date: Date, entries: List<ShownEntry> }

// `days` and `calls` are oldest first, and `due` has the conditions under which a call is due.
pub data Diary {
  pet: PetDetails,
  stay: StaySummary,
  today: Date,
  days: List<DiaryDay>,
  calls: List<LoggedCall>,
  due: List<Condition>,
}

export query of_stay(user: User, db: State, now: Now, id: Text) -> Diary {
  stay = access.stay(db, user, id)
  today = db.today(now)
  waiting = alerts.of_stay(db, id, stay.pet.reader, today)
  Diary {
    pet: pets.details(db, user, stay.pet),
    stay: stays.summary(id, stay.saved),
    today,
    days: diary_days(db, stay, today),
    calls: logged_calls(db, stay),
    due: stay.pet.conditions.chosen().filter(it => waiting.any(alert => alert.condition == it)),
  }
}

fn diary_days(db: State, stay: access.Stay, today: Date) -> List<DiaryDay> {
  days.so_far(db, stay.id, stay.saved, today).map(day => DiaryDay {
    date: day.date,
    entries: day.cells.map(cell => entries.shown(db, cell)),
  })
}

fn logged_calls(db: State, stay: access.Stay) -> List<LoggedCall> {
  db.calls_about(stay.id, stay.pet.reader).map(call => phone_calls.logged(db, call))
}
