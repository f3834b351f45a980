import calls { Edit, Seen }
import server/access_test { Customer }
import server/scenarios { Reply, TestClient, anonymous }
import server/two_worlds
import ../share/conditions { Conditions }
import ./account { joined, signed_in }
import ./desk { Boarder, checked_in, stay_of }
import ./entries { correct, on_round, tick_off }
import ./main { play }
import ./moves { moving }
import ./people { invited }
import ./pets
import ./phone_calls { first_call }
import ./stays { booked, in_march }
import ./diary

// This fails if a user can see or change what's another's, or use what's only for staff. It finds
// each export by itself.
test "each route keeps users apart" with scenarios {
  set_time_limit(5m)
  access_test.run(play, set_up_users, [
    :shared("/_calls/account/join"),
    :shared("/_calls/reset/*"),
  ])
}

// The test above lets a `:shared` route send anything. This one plays a scene twice, changing only
// a secret, and fails if any route then sends an outsider something different.
test "only staff can tell what a member's email address is" with scenarios {
  set_time_limit(5m)
  two_worlds.run(play, worlds => {
    (admin, (bo, _)) = (signed_in("admin"), invited("bo"))
    _ = worlds.secretly_either(
      owner: admin,
      outsiders: [bo, anonymous()],
      () => admin.post_call(Server.people.invite("Ann", "ann@example.com", :member)),
      () => admin.post_call(Server.people.invite("Ann", "amy@example.com", :member)),
    )
  })
}

// In one world the condition makes a call due, and in the other it doesn't. Bo is given the ids.
test "another owner can't tell what a pet's conditions are" with scenarios {
  set_time_limit(5m)
  two_worlds.run(play, worlds => {
    (ann, bo, admin) = (joined("ann"), joined("bo"), signed_in("admin"))
    was = Conditions { poor_meals: 1 }
    (biscuit, _) = (checked_in(ann, admin, "Biscuit", was), checked_in(bo, admin, "Moss"))
    tick_off(admin, biscuit, 1, :breakfast, :refused)
    (logging, stay) = (first_call(admin), stay_of(ann, biscuit.pet_id))
    (anxious, relaxed) = (Conditions { refused_meals: 1 }, Conditions { refused_meals: 5 })
    _ = worlds.secretly_either(
      owner: ann,
      outsiders: [copy bo, anonymous()],
      () => ann.post_call(Server.pets.set_conditions(biscuit.pet_id, Edit.of(was, anxious))),
      () => ann.post_call(Server.pets.set_conditions(biscuit.pet_id, Edit.of(was, relaxed))),
    )

    _ = bo.post_call(Server.pets.set_conditions(biscuit.pet_id, Edit.of(anxious, relaxed)))
    _ = bo.post_call(Server.desk.check_out(Seen.of(stay)))
    _ = bo.post_call(Server.stays.cancel(Seen.of(stay)))
    _ = bo.post_call(logging)
  })
}

// Each is one thing that staff write about Biscuit, in the first world only. Some of them start,
// end or settle a call.
type Secret = entry | correction | clearing | note | unanswered_call | settled_call

fn write_secret(secret: Secret, staff: TestClient, pet: Boarder) -> Reply {
  [breakfast, .., dinner] = staff.send(Server.diary.of_stay(pet.stay_id)).days[0].entries else never
  match secret {
    :entry => staff.post_call(Server.entries.record(pet.stay_id, Seen.of(dinner.tick), :threw_up))
    :correction =>
      staff.post_call(Server.entries.record(pet.stay_id, Seen.of(breakfast.tick), :ate_all))
    :clearing => staff.post_call(Server.entries.clear(pet.stay_id, Seen.of(breakfast)))
    :note =>
      staff.post_call(Server.entries.set_note(pet.stay_id, breakfast, Edit.of("", "Limping.")))
    :unanswered_call => staff.post_call(first_call(staff, :no_answer))
    :settled_call => staff.post_call(first_call(staff, :spoke, note: "Ann will ring the vet."))
  }
}

// Bo's Moss has the same conditions and the same breakfast, so a mix-up would show in its diary.
test "another owner can't tell what's written about a pet, or whether its owner was called"
    with scenarios {
  set_time_limit(10m)
  secret: Secret = each(Secret.all)
  two_worlds.run(play, worlds => {
    (ann, bo, admin) = (joined("ann"), joined("bo"), signed_in("admin"))
    chosen = Conditions { refused_meals: 1, sick_meals: 1 }
    (biscuit, moss) =
      (checked_in(ann, admin, "Biscuit", chosen), checked_in(bo, admin, "Moss", chosen))
    for pet in [biscuit, moss] { tick_off(admin, pet, 1, :breakfast, :refused) }
    (logging, stay) = (first_call(admin), stay_of(ann, biscuit.pet_id))
    _ = worlds.secretly(
      owner: ann,
      outsiders: [copy bo, anonymous()],
      () => write_secret(secret, admin, biscuit),
    )

    _ = bo.post_call(Server.diary.of_stay(moss.stay_id))
    _ = bo.post_call(Server.diary.of_stay(biscuit.stay_id))
    _ = bo.post_call(Server.desk.check_out(Seen.of(stay)))
    _ = bo.post_call(Server.stays.cancel(Seen.of(stay)))
    _ = bo.post_call(logging)
  })
}

test "no owner can tell that someone has a pet's card, not even its own" with scenarios {
  set_time_limit(5m)
  two_worlds.run(play, worlds => {
    (ann, admin) = (joined("ann"), signed_in("admin"))
    biscuit = checked_in(ann, admin, "Biscuit", Conditions { refused_meals: 1 })
    tick_off(admin, biscuit, 1, :breakfast, :refused)
    (logging, stay) = (first_call(admin), stay_of(ann, biscuit.pet_id))
    taking = Server.phone_calls.take_card(biscuit.stay_id)
    move = moving(admin, biscuit, (1, :breakfast), (1, :dinner))
    entry = on_round(admin, biscuit, 1, :breakfast)
    _ = worlds.secretly(owner: admin, outsiders: [copy ann], () => admin.post_call(taking))
    _ = ann.post_call(Server.diary.of_stay(biscuit.stay_id))
    _ = ann.post_call(Server.desk.check_out(Seen.of(stay)))
    _ = ann.post_call(taking)
    _ = ann.post_call(move)
    _ = ann.post_call(Server.entries.set_note(biscuit.stay_id, entry, Edit.of("", "Limping.")))
    _ = ann.post_call(Server.entries.clear(biscuit.stay_id, Seen.of(entry)))
    _ = ann.post_call(Server.moves.empty_places(biscuit.stay_id, :meal))
    _ = ann.post_call(logging)
  })
}

// List what a lower role may use after `except`, so that a route that's added later is refused too.
const only_for_admins = """
  /_calls/people/* /_calls/kennel/* except /_calls/people/list /_calls/people/invite
  /_calls/people/withdraw /_calls/people/set_disabled /_calls/kennel/today
  """

// This is called for each of two users, on one server. If the test can't make an export work, it
// prints a line to add here, and a release waits for that.
fn set_up_users(name: Str) -> Customer {
  (user, signed_out, admin) = (joined(name), joined("old-{name}"), signed_in("admin"))
  expect signed_out.post("/_calls/sign_out", "").status() == 204
  ((clerk, _), (leaver, leaver_id)) =
    (invited("clerk-{name}", :staff), invited("left-{name}", :staff))
  pet = checked_in(user, clerk, "{name}'s dog", Conditions { refused_meals: 1, poor_meals: 1 })
  tick_off(clerk, pet, 1, :breakfast, :refused, note: "Waiting for {name}.")
  tick_off(clerk, pet, 1, :morning_play, :played)
  correct(clerk, pet, 1, :morning_play, none)
  next = booked(user, pet.pet_id, in_march(20, 22))
  _ = user.send(Server.stays.replan(next.id, Edit.of(next.plan, in_march(20, 23))))
  Customer {
    people: [user],
    staff: [copy admin, copy clerk],  // They may see every user's data.
    staff_only: [
      "/_calls/desk/*",
      "/_calls/entries/*",
      "/_calls/moves/*",
      "/_calls/people/*",
      "/_calls/phone_calls/*",
      "/_calls/kennel/* except /_calls/kennel/today",
    ],
    refused: [(signed_out, "/_calls/account/my_name"), (clerk, only_for_admins)],
    leavers: [(leaver, admin.new_call(Server.people.set_disabled(leaver_id, true)))],
  }
}
