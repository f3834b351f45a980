// The diary of one stay.
import icons { Icon }
import locale
import ../../share/shown { ShownEntry }
import ../../src/diary { Diary, DiaryDay }
import ./dates { short_date, span_of, whole_of }
import ./diary_summary { Glance, Totals }
import ./layout { Shell }
import ./logged_call { LoggedCallRow }
import ./outcomes { OutcomeTile }
import ./pet_facts { PetFacts }
import ./portrait { Portrait }

view DiaryScreen(id: Text) at "/stays/{id}" in Shell {
  live report = await Server.diary.of_stay(id)
  live name = @report.pet.profile.name

  <title>"{@name}'s diary"</title>
  <header>
    <div class="pet-heading">
      <Portrait profile={@report.pet.profile}/>
      <hgroup>
        <h1>"{@name}'s diary"</h1>
        <p>"{span_of(whole_of(@report.stay))} · {@report.stay.status.label}"</p>
      </hgroup>
    </div>
    <a class="button" href="/pets/{@report.pet.id}">"Details and stays"</a>
  </header>
  for condition in @report.due {
    <p class="alert warning due">
      <Icon name={icons.phone}/>"A call is due: “Call me if {@name} {condition.phrase()}.”"
    </p>
  }
  <div class="with-aside">
    if @report.days.is_empty() {
      <p class="empty">"The diary starts when {@name} is checked in."</p>
    } else {
      <Pages report={@report}/>
    }
    <PetFacts pet={@report.pet}/>
  </div>
}

view Pages(report: Diary) {
  <div class="stack pages">
    <Totals report={report}/>
    <Glance days={report.days}/>
    if not report.calls.is_empty() {
      <section>
        <h2>"Phone calls"</h2>
        <ul class="list">
          for i, call in report.calls.reversed() key report.calls.size - i {
            <LoggedCallRow call={call} pet_name={report.pet.profile.name}/>
          }
        </ul>
      </section>
    }
    for day in report.days.reversed() {
      <DayPage day={day} is_open={day.date >= report.today and report.stay.status is :staying}/>
    }
  </div>
}

view DayPage(day: DiaryDay, is_open: Bool) {
  <section class="day">
    <h2>"{locale.date(day.date, :weekday)}, {short_date(day.date)}"</h2>
    <ul>
      for entry in day.entries key entry.tick.slot { <EntryLine entry={entry} is_open={is_open}/> }
    </ul>
  </section>
}

view EntryLine(entry: ShownEntry, is_open: Bool) {
  <li>
    <span class="muted">{entry.tick.slot.label}</span>
    <OutcomeTile outcome={entry.tick.outcome}/>
    <div>
      match entry.tick.outcome {
        some(outcome) => <strong class="how">{outcome.label}</strong>
        none => <span class="how muted">
          if is_open { "Nothing yet" } else { "Not recorded" }
        </span>
      }
      if not entry.note.is_blank() { <p class="note">"“{entry.note}”"</p> }
    </div>
    if entry.last_saved_by is some(saver) {
      <small class="muted wide-only">"Last saved by {saver}"</small>
    }
  </li>
}
