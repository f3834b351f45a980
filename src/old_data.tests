// test/old_kennel is the data folder of the last release in which a call had just one reason. Ann's
// Biscuit refused both meals on March 4. On March 5, Sam logged a call about the refusals at 9:00,
// and one about poor meals at 9:01. Nobody answered about that morning's distress at 10:00 or
// 11:00.
import calls { Edit, Seen }
import server/scenarios { wait }
import ../share/care { Slot }
import ./account { signed_in }
import ./desk { Boarder }
import ./diary
import ./entries { on_round }
import ./main { play_with_files }
import ./moves { moving }
import ./pets { jo, set_backup }
import ./phone_calls

with scenarios

const first_journal: [u8] = embed "../test/old_kennel/state.0"
const second_journal: [u8] = embed "../test/old_kennel/state.1"
const journal_end: [u8] = embed "../test/old_kennel/state.end"

// The scene begins at noon on March 5.
fn play_on_old_data(scene: fn()) {
  files: [(Str, [u8])] = [
    ("data/state.0", first_journal),
    ("data/state.1", second_journal),
    ("data/state.end", journal_end),
  ]

  play_with_files(files, () => {
    wait(99h)
    scene()
  })
}

test "calls that an older release logged stay separate, and cover what they did" {
  play_on_old_data(() => {
    (ann, sam) = (signed_in("ann"), signed_in("sam"))
    [biscuit] = ann.send(Server.pets.mine()) else never
    diary = ann.send(Server.diary.of_stay(biscuit.stays[0].id))
    expect diary.calls.map(call => call.reasons.map(it => it.condition.sign))
      == [[:refused_meals], [:poor_meals], [:upset_playtimes], [:upset_playtimes]]
    expect diary.calls.map(call => call.details.outcome)
      == [:spoke, :left_message, :no_answer, :no_answer]

    [first, second, ..] = diary.calls else never
    expect (first.details.caller, first.details.note) == ("sam", "Try warm chicken.")
    expect first.reasons[0].evidence.map(it => it.entry.tick.outcome) == [:refused, :refused]
    expect 1m <= second.details.at - first.details.at < 61s

    expect diary.due.map(it => it.sign) == [:upset_playtimes]
    expect sam.send(Server.phone_calls.due())[0].reasons[0].attempts.size == 2
  })
}

test "older calls were to the owner, and count toward a backup as soon as there is one" {
  play_on_old_data(() => {
    (ann, sam) = (signed_in("ann"), signed_in("sam"))
    [biscuit] = ann.send(Server.pets.mine()) else never
    expect biscuit.profile.backup is none and sam.send(Server.phone_calls.due())[0].backup is none
    expect sam.send(Server.phone_calls.recent()).count(it => it.call.details.backup is none) == 4
    set_backup(ann, biscuit.id, jo)
    expect sam.send(Server.phone_calls.due())[0].backup == jo
  })
}

test "an older release's calls still cover their entries once those are moved" {
  play_on_old_data(() => {
    (ann, sam) = (signed_in("ann"), signed_in("sam"))
    [pet] = ann.send(Server.pets.mine()) else never
    biscuit = Boarder { pet_id: pet.id, stay_id: pet.stays[0].id }
    for (day, slot) in [(4, Slot.breakfast), (4, Slot.dinner), (5, Slot.morning_play)] {
      // A scene wrote this folder, so it has already seen the keys that a scene's client makes up.
      press = sam.with_header("idempotency-key", "move-{slot.name}")
      _ = press.send(moving(sam, biscuit, (day, slot), (day - 1, slot)))
    }

    [card] = sam.send(Server.phone_calls.due()) else never
    expect card.reasons.map(it => it.reason.condition.sign) == [:upset_playtimes]
    expect card.attempts.size == 2
  })
}

test "an older release's entry isn't taken for a look-alike that's moved into its place" {
  play_on_old_data(() => {
    (ann, sam) = (signed_in("ann"), signed_in("sam"))
    [pet] = ann.send(Server.pets.mine()) else never
    biscuit = Boarder { pet_id: pet.id, stay_id: pet.stays[0].id }
    opened = on_round(sam, biscuit, 4, :breakfast)
    noting = Server.entries.set_note(biscuit.stay_id, opened, Edit.of(opened.note, "Drank water."))
    _ = sam.with_header("idempotency-key", "off")
      .send(moving(sam, biscuit, (4, :breakfast), (3, :dinner)))
    _ = sam.with_header("idempotency-key", "on")
      .send(moving(sam, biscuit, (4, :dinner), (4, :breakfast)))

    expect on_round(sam, biscuit, 3, :dinner).id == opened.id
    expect sam.with_header("idempotency-key", "note").send(noting) fails e
      and e.message.contains("moved or cleared")
    clearing = Server.entries.clear(biscuit.stay_id, Seen.of(opened))
    expect sam.with_header("idempotency-key", "clear").send(clearing) fails e
      and e.message.contains("moved or cleared")
  })
}
