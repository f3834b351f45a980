// A kennel in the middle of an ordinary week, to test with and to take screenshots of.
import calls { Seen }
import test_tabs { css }
import server/scenarios { TestClient, wait }
import ../share/care { Outcome, Slot }
import ../share/conditions { Conditions }
import ../share/profile { Profile }
import ./account { joined }
import ./desk { Boarder }
import ./entries { tick_off }
import ./main { play }
import ./people { invited }
import ./pets { choose }
import ./phone_calls { first_call }
import ./stays { booked, in_march }

pub data Week { owner: TestClient, staff: TestClient, biscuit: Boarder }

const profiles: List<Profile> = [
  Profile {
    name: "Biscuit",
    breed: "Beagle",
    phone: "555 010 0142",
    care_notes: "One cup of his own kibble. Joint tablet with dinner.",
  },
  Profile { name: "Moss", species: :cat, breed: "Maine Coon", phone: "555 010 0177" },
  Profile { name: "Juniper", breed: "Border collie", phone: "555 010 0177" },
  Profile { name: "Clover", species: :rabbit, phone: "555 010 0142" },
]

// It's Thursday morning when this returns.
pub fn sample_week() -> Week {
  (maya, tomas, sam) = (joined("Maya"), joined("Tomas"), invited("Sam", :staff).0)
  biscuit = admit(maya, sam, profiles[0], Conditions { refused_meals: 3, days_without_play: 2 })
  moss = admit(tomas, sam, profiles[1], Conditions { poor_meals: 4, days_without_play: 2 })
  juniper = admit(tomas, sam, profiles[2], Conditions { sick_meals: 1 })
  _ = booked(maya, maya.send(Server.pets.add(profiles[3])), in_march(4, 8))
  wait(72h)

  fill(sam, juniper, 1, [:ate_all, :played, :played, :threw_up, :ate_all, :played])
  sam.send(first_call(sam, :spoke, note: "She bolts her food. Tomas says to use the slow bowl."))
  fill(sam, moss, 1, [:ate_some, :played_a_bit, :no_play, :ate_all])
  fill(sam, moss, 2, [:ate_some, :distressed, :no_play, :ate_some, :ate_all, :no_play, :no_play])
  sam.send(first_call(sam, :no_answer, note: "I'll try again after lunch."))
  fill(sam, biscuit, 1, [:ate_all, :played, :played, :ate_all])
  fill(sam, biscuit, 2, [
    :ate_some, :played, :played_a_bit, :refused, none, :played_a_bit, :no_play,
  ])
  tick_off(sam, biscuit, 3, :dinner, :refused, note: "Sniffed it and walked off.")
  tick_off(sam, biscuit, 4, :breakfast, :refused, note: "Drinking well, and still wagging.")
  Week { owner: maya, staff: sam, biscuit }
}

fn admit(owner: TestClient, staff: TestClient, profile: Profile, chosen: Conditions) -> Boarder {
  pet_id = owner.send(Server.pets.add(profile))
  choose(owner, pet_id, chosen)
  stay = booked(owner, pet_id, in_march(1, 8))
  staff.send(Server.desk.check_in(Seen.of(stay)))
  Boarder { pet_id, stay_id: stay.id }
}

// Ticks off each meal and playtime in turn, from the breakfast of `day`.
fn fill(staff: TestClient, pet: Boarder, day: Int, outcomes: [Outcome?]) {
  slots: [Slot] = [:breakfast, :morning_play, :afternoon_play, :dinner]
  for i, outcome in outcomes {
    if outcome is some(known) { tick_off(staff, pet, day + i / 4, slots[i % 4], known) }
  }
}

test "each pet is judged by its own conditions, on every staff screen" with scenarios, test_tabs {
  play(() => {
    tab = sample_week().staff.open_tab("/calls")
    expect tab.texts(css(".due-call h2")) == ["Biscuit", "Moss"]
    for screen in ["Daily round", "Front desk"] {
      tab.click(screen)
      expect tab.texts(css("li:has(.call-due) h3")) == ["Biscuit", "Moss"]
    }
  })
}
