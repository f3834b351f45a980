// Days and stays in words. `today` is always the kennel's, and not the device's.
import locale
import time { Date }
import ../../share/plan { Plan }

pub fn short_date(day: Date) -> Text { locale.date(day, :month_and_day) }

pub fn span_of(plan: Plan) -> Text {
  last = locale.date(plan.leaves)
  if plan.arrives == plan.leaves { last } else { "{short_date(plan.arrives)} – {last}" }
}

pub fn length_of(plan: Plan) -> Text {
  nights = time.days_between(plan.arrives, plan.leaves)
  if nights == 0 { "Day visit" } else { nights.with_noun("night", "nights") }
}

pub fn arrival(plan: Plan, today: Date) -> Text {
  verb = if plan.arrives < today { "Was due in" } else { "Arrives" }
  "{verb} {nearby_date(plan.arrives, today)}"
}

pub fn departure(plan: Plan, today: Date) -> Text {
  verb = if plan.leaves < today { "Was due home" } else { "Goes home" }
  "{verb} {nearby_date(plan.leaves, today)}"
}

fn nearby_date(day: Date, today: Date) -> Text {
  if time.days_between(today, day).abs() <= 1 {
    locale.relative_date(day, today)
  } else {
    short_date(day)
  }
}
