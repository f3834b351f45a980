// Sends the round's taps, and warns of each one that wasn't saved.
import calls { Seen }
import json { Json }
import storage
import ../../share/care { Outcome }
import ../../share/place { Place, Tick }
import ../../src/desk { Guest }
import ./dates { describe_place }
import ../../src/entries

// A tap is written down before it's sent, so the defaults are for one that a reload has cut off.
data Tap {
  key number: Int,
  place: Text,
  description: Text,
  problem: Text = "The page was reloaded before the server answered.",
  may_be_saved: Bool = true,
}

Tap is Json

// Open tabs have taps stored with this text as their `place`, so it can't change.
fn stored_place(stay_id: Str, place: Place) -> Text { "{stay_id} {place.date} {place.slot.name}" }

// If the device has no room for these, they still last until a reload.
live taps = storage.slot("taps", List<Tap>(), area: :session, shows_notice: false)
live failed = @taps.value.filter(tap => not send.running_for(tap.number))

pub fn send_tap(guest: Guest, seen: Seen<Tick>, outcome: Outcome) {
  place = seen.value.place()
  tap = Tap {
    number: Random.below(1 << 50),
    place: stored_place(guest.stay.id, place),
    description: "“{outcome.label}” for {guest.profile.name}, {describe_place(place)}",
  }

  send(tap.number, tap, guest.stay.id, seen, outcome)
}

action send(number: Int, tap: Tap, stay_id: Text, seen: Seen<Tick>, outcome: Outcome) {
  skip if running for number

  @taps.change(all => all.push(tap))
  await Server.entries.record(stay_id, seen, outcome, number) catch error {
    // The same tap needs only its latest warning.
    forget(
      [tap] + @failed.filter(it => it.place == tap.place and it.description == tap.description)
    )
    warning = Tap { ..tap, problem: error.message, may_be_saved: error.kind is :uncertain }
    @taps.change(all => all.push(warning))
    return
  }

  forget([tap] + @failed.filter(it => it.place == tap.place))
}

// What was last tapped in this tick's place, if that's still on its way.
pub fn on_its_way(stay_id: Str, tick: Tick) -> Tick? {
  last = try Server.entries.record.pending.last_where(call => {
    call.args.stay_id == stay_id and call.args.seen.value.place() == tick.place()
  })

  Tick { ..tick, outcome: last.args.outcome }
}

fn forget(gone: List<Tap>) { @taps.change(all => all.retain(tap => not gone.has(tap))) }

pub view UnsavedTaps() {
  if not @failed.is_empty() {
    <div class="stack unsaved-taps" tabindex="-1">
      for tap in @failed.reversed() {
        <div class="alert danger unsaved-tap" role="alert">
          <p>
            <strong>
              "{if tap.may_be_saved { "May not be saved" } else { "Not saved" }}: {tap.description}."
            </strong>
            " {tap.problem}"
          </p>
          <button aria-label="Dismiss: {tap.description}" on.click={forget([tap])}>
            "Dismiss"
          </button>
        </div>
      }
    </div>
  }
}
