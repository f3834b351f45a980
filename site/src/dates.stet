// Days and stays in words. `today` is always the kennel's, and not the device's.
import locale
import time { Date }
import ../../share/place { Place }
import ../../share/plan { Plan }
import ../../src/stays { StaySummary }

pub fn short_date(day: Date) -> Text { locale.date(day, :month_and_day) }

// As in "Mar 5 · Breakfast".
pub fn describe_place(place: Place) -> Text { "{short_date(place.date)} · {place.slot.label}" }

// From a stay's first day to its last, however many bookings that took.
pub fn whole_of(stay: StaySummary) -> Plan {
  Plan { ..stay.plan, arrives: stay.continued_from else stay.plan.arrives }
}

pub fn span_of(plan: Plan) -> Text {
  last = locale.date(plan.leaves)
  if plan.arrives == plan.leaves { last } else { "{short_date(plan.arrives)} – {last}" }
}

pub fn length_of(plan: Plan) -> Text {
  nights = time.days_between(plan.arrives, plan.leaves)
  if nights == 0 { "Day visit" } else { nights.with_noun("night", "nights") }
}

// What happens next in a stay.
pub fn progress(stay: StaySummary, today: Date) -> Text {
  Plan { arrives, leaves, .. } = stay.plan
  match stay.status {
    :booked if arrives < today => "Was due in {nearby_date(arrives, today)}"
    :booked => "Arrives {nearby_date(arrives, today)}"
    :staying if leaves < today => "Was due home {nearby_date(leaves, today)}"
    :staying => "Goes home {nearby_date(leaves, today)}"
    :home => "Back home"
  }
}

fn nearby_date(day: Date, today: Date) -> Text {
  if time.days_between(today, day).abs() <= 1 {
    locale.relative_date(day, today)
  } else {
    short_date(day)
  }
}
