// How a stay is going, at a glance.
import locale
import ../../share/care { Kind, Outcome }
import ../../src/diary { Diary, DiaryDay }
import ./dates { short_date }
import ./logged_call
import ./outcomes { OutcomeTile }

pub view Totals(report: Diary) {
  live meals = recorded(report.days, :meal)
  live playtimes = recorded(report.days, :playtime)

  <dl class="stats">
    <div>
      <dt>"Meals finished"</dt><dd>"{@meals.count(it => it is :ate_all)} of {@meals.size}"</dd>
    </div>
    <div>
      <dt>"Playtimes joined"</dt>
      <dd>"{@playtimes.count(it => it is :played | :played_a_bit)} of {@playtimes.size}"</dd>
    </div>
    <div>
      <dt>"Calls made"</dt><dd>"{report.calls.count(call => logged_call.settles(call))}"</dd>
    </div>
  </dl>
}

fn recorded(days: [DiaryDay], kind: Kind) -> List<Outcome> {
  outcomes = days.flat_map(day => day.entries.filter_map(entry => entry.tick.outcome))
  outcomes.filter(outcome => outcome.kind == kind)
}

// A strip of meals above a strip of playtimes, so that a run shows as a row of red.
pub view Glance(days: List<DiaryDay>) {
  <div class="glance">
    <div class="glance-day" aria-hidden="true">
      <small></small><small>"Meals"</small><small>"Play"</small>
    </div>
    for day in days {
      <div class="glance-day">
        <small>"{locale.date(day.date, :short_weekday)} {day.date.day}"</small>
        <Strip day={day} kind={:meal}/>
        <Strip day={day} kind={:playtime}/>
      </div>
    }
  </div>
}

view Strip(day: DiaryDay, kind: Kind) {
  <div class="strip">
    for entry in day.entries.filter(it => it.tick.slot.kind == kind) key entry.tick.slot {
      label = "{short_date(day.date)}, {entry.tick.slot.label}: {entry.tick.outcome?.label else "Not recorded"}"
      <OutcomeTile outcome={entry.tick.outcome} role="img" aria-label={label} data-tip={label}/>
    }
  </div>
}
