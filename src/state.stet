// What the server saves, and the rules that it follows. Rows are held in memory, and each change is
// synced to a log on disk before the reply is sent.
import time { Date }
import tzdata
import server/members
import server/private_rows { Private }
import server/saved_state
import server/store
import ../share/care { Outcome }
import ../share/conditions { Conditions }
import ../share/plan { Plan, Status }
import ../share/profile { Note, Profile }
import ./roles { Role }

// A form shows the message that follows each `where`.
pub type UserName = Text
  where not it.is_blank() and it.char_count() <= 100, "Enter a name of up to 100 characters."

pub data Pet { profile: Profile, conditions: Conditions = Conditions {} }

pub data PetIndexes { owner: store.Index<Text> }

pub PetIndexes is store.Indexes<Text, Private<Pet>> {
  fn add_keys(edit self, _id: Text, pet: Private<Pet>) { @owner.add(pet.owner) }
}

pub data Stay { pet_id: Text, plan: Plan, status: Status }

// `pet` and `staying` are by the pet's id, and `expected` is by the day that a booking begins.
pub data StayIndexes {
  pet: store.Index<Text>,
  staying: store.Index<Text>,
  expected: store.Index<Date>,
}

pub StayIndexes is store.Indexes<Text, Stay> {
  fn add_keys(edit self, _id: Text, stay: Stay) {
    @pet.add(stay.pet_id)
    if stay.status is :staying { @staying.add_unique(stay.pet_id) }
    if stay.status is :booked { @expected.add(stay.plan.arrives) }
  }
}

// How one meal or playtime went. `staff_id` is whoever last changed it.
pub data Entry { outcome: Outcome, note: Note, staff_id: Text }

// Each private row belongs to the pet's owner.
pub type State {
  pub time_zone: Text = "UTC",

  // By user id. Show these to others, and not email addresses.
  pub names: store.Table<Text, UserName> = store.Table(),
  pub pets: store.Table<Text, Private<Pet>, store.InMemory, PetIndexes> = store.Table(),
  pub stays: store.Table<Text, Stay, store.InMemory, StayIndexes> = store.Table(),

  // By the stay, the day and the slot's order.
  pub entries: store.Table<(Text, Date, Int), Entry> = store.Table(),
}

pub State is store.Tables

pub fn State.today(self, now: Moment) -> Date {
  zone = tzdata.load(@time_zone) else panic("only a known time zone is saved")
  zone.to_local(now).date
}

pub const database = saved_state.Database<State>.new()

// Users sign in with an email address that they've shown is theirs. Their session is in a cookie.
pub const store_options: saved_state.Options = saved_state.Options {
  members: members.Options {
    token_transport: :cookie,
    names: :confirmed_emails,
    // So that an admin who leaves can be removed by another.
    top_role: Role.admin.rank(),
  },
}

pub State is saved_state.Stored {
  keeps_members = true
  keeps_jobs = true
  staff_role = Role.staff.rank()  // The lowest rank for an export that takes `Staff`.

  // This runs after every change, whichever mutation, job or sign-up made it. If a rule is broken,
  // nothing is saved.
  fn rules(before: State, after: State, edit tx: saved_state.Tx) {
    State { time_zone, names, pets, stays, entries } = after
    is_staff = tx.role >= Role.staff.rank()

    kept_time_zone = tx.keeps_rule(
      "only an admin sets the time zone",
      time_zone == before.time_zone or tx.role >= Role.admin.rank(),
    )
    proved require kept_time_zone

    only_own_name = names.all_changes(before.names, (member_id, _, _) => member_id == tx.user_id)
    tx.guard_rule("only staff can set someone else's name", only_own_name or is_staff)

    only_own_pets = pets.all_old_rows(before.pets, pet => pet.owner == tx.user_id)
      and pets.all_new_values(before.pets, pet => pet.owner, id => id == tx.user_id)
    kept_pets = tx.keeps_rule("only its owner can change a pet or its conditions", only_own_pets)
    proved require kept_pets

    only_own_bookings = stays.all_changes(before.stays, (_, was, now) => {
      before.is_own_booking(tx.user_id, was) and before.is_own_booking(tx.user_id, now)
    })

    kept_bookings =
      tx.keeps_rule("an owner changes only their own bookings", is_staff or only_own_bookings)
    proved require kept_bookings

    stays_go_forward = stays.all_changes(before.stays, (_, was, now) => may_follow(was, now))
    kept_stays = tx.keeps_rule("a stay only goes forward", stays_go_forward)
    proved require kept_stays

    entries_by_staff = entries.all_changes(before.entries, ((stay_id, _, _), _, entry) => {
      is_staff
        and before.stays.get(stay_id)?.status == :staying
        and (entry is none or entry?.staff_id == tx.user_id)
    })

    kept_entries =
      tx.keeps_rule("only staff write entries, in their own name, during a stay", entries_by_staff)
    proved require kept_entries

    days_have_come = entries.all_changes(before.entries, ((_, date, _), was, _) => {
      was is not none or date <= before.today(tx.now)
    })

    kept_days = tx.keeps_rule("no entry is added for a day that hasn't come", days_have_come)
    proved require kept_days
  }
}

// `stay` is none before it's booked and after it's canceled.
fn State.is_own_booking(self, user_id: Str, stay: Stay?) -> Bool {
  booking = stay else return true
  booking.status is :booked and @pets.get(booking.pet_id)?.owner == user_id
}

fn may_follow(was: Stay?, now: Stay?) -> Bool {
  earlier = was else return now?.status == :booked
  later = now else return earlier.status is :booked
  earlier.pet_id == later.pet_id and match earlier.status {
    :booked => later.status != :home
    :staying => later.status != :booked
      and later.plan.arrives == earlier.plan.arrives
      and later.plan.meals == earlier.plan.meals
    :home => false
  }
}
