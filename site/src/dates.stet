// Days and stays in words. `today` is always the kennel's, and not the device's.
import locale
import time { Date }
import ../../share/plan { Plan }

pub fn short_date(day: Date) -> Text { locale.date(day, :month_and_day) }

pub fn span_of(plan: Plan) -> Text {
  last = locale.date(plan.leaves)
  if plan.arrives == plan.leaves { last } else { "{short_date(plan.arrives)} – {last}" }
}

pub fn length_of(plan: Plan) -> Text {
  nights = time.days_between(plan.arrives, plan.leaves)
  if nights == 0 { "Day visit" } else { nights.with_noun("night", "nights") }
}
