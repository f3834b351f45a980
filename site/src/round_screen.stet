// The daily round, on which staff go from pet to pet, one meal or playtime at a time.
import icons { Icon }
import locale
import router
import time { Date }
import widgets/tabs
import ../../share/care { Slot }
import ../../share/shown { ShownEntry }
import ../../src/entries { Round }
import ./layout { Shell }
import ./round_entry { RoundEntry }

view RoundScreen(day: Date? = none) at "/round" in Shell {
  live round = await Server.entries.round(day)
  live is_today = @round.date == @round.today

  fn step(days: Int) {
    date = @round.date.plus_days(days) else return
    if date >= @round.today { router.push("/round") } else { router.push("/round?day={date}") }
  }

  <title>"Daily round"</title>
  <header>
    <hgroup><h1>"Daily round"</h1><p>{locale.date(@round.date, :full)}</p></hgroup>
    <div class="row">
      <button
        class="icon"
        aria-label="Day before"
        disabled={not @round.has_earlier}
        on.click={step(-1)}
      >
        <Icon name={icons.chevron_left}/>
      </button>
      <button class="icon" aria-label="Day after" disabled={@is_today} on.click={step(1)}>
        <Icon name={icons.chevron_right}/>
      </button>
    </div>
  </header>
  if not @is_today {
    <p class="alert warning">
      <span>"You're filling in an earlier day. " <a href="/round">"Back to today"</a></span>
    </p>
  }
  if @round.rows.is_empty() {
    <div class="empty">
      <h2>"Nobody to look after"</h2>
      <p>
        "Pets join the round once they're checked in at the " <a href="/desk">"front desk"</a> "."
      </p>
    </div>
  } else {
    <Slots round={@round} key={@round.date}/>
  }
}

view Slots(round: Round) {
  var selected = next_slot(round)

  <tabs.Tabs
    id="slots"
    class="slots"
    aria-label="Meals and playtimes"
    items={Slot.all.filter(slot => slot == @selected or not entries_at(round, slot).is_empty())}
    selected={@selected}
    on.select={@selected = value}
  >
    view label(slot) {
      all = entries_at(round, slot)
      {slot.label}
      <span class="badge progress" class.success={0 < all.size == all.count(is_ticked)}>
        "{all.count(is_ticked)}/{all.size}"
      </span>
    }
  </tabs.Tabs>
  <tabs.Panel id="slots">
    if entries_at(round, @selected).is_empty() {
      <p class="empty">"Nobody is booked for this meal."</p>
    }
    <ul class="list">
      for row in round.rows key row.guest.stay.id {
        entry = row.entries.first_where(it => it.tick.slot == @selected) else continue
        <RoundEntry row={row} entry={entry} key={@selected}/>
      }
    </ul>
  </tabs.Panel>
  <p class="muted">
    "To correct an entry, tick another outcome. To clear or move one, open its note."
  </p>
}

fn entries_at(round: Round, slot: Slot) -> List<ShownEntry> {
  round.rows.flat_map(row => row.entries.filter(entry => entry.tick.slot == slot))
}

fn is_ticked(entry: ShownEntry) -> Bool { entry.tick.outcome is not none }

// Where the round has got to. A gap earlier in the day, as for a pet that came at noon, is passed
// over.
fn next_slot(round: Round) -> Slot {
  begun = Slot.all.last_where(slot => entries_at(round, slot).any(is_ticked)) else :breakfast
  Slot.all.first_where(
    slot => slot.order >= begun.order and not entries_at(round, slot).all(is_ticked)
  ) else begun
}
