// These tests break each rule in `State.rules` on purpose. The mutations never do, so nothing else
// would notice if a rule were weakened or removed.

// Ann owns Biscuit, and Bo is another owner.
table Person | role: Role {
  ann        | :member
  bo         | :member
  sam        | :staff
  admin      | :admin
}

const biscuit = Pet { profile: Profile { name: "Biscuit", phone: "555 010 0199" } }

fn sample_state() -> State {
  var sample = State {}
  sample.pets.insert("biscuit", Private("ann", biscuit))
  sample
}

fn is_allowed(person: Person, make_edit: fn(edit State)) -> Bool {
  before = sample_state()
  var after = copy before, tx = saved_state.fake_tx(person.name, Moment.epoch(), person.role.rank())
  make_edit(edit after)
  saved_state.run_rules(before, after, edit tx)
  tx.broken_rule is none
}

test "only an admin sets the time zone" {
  person: Person = each(:ann, :sam, :admin)
  expect is_allowed(person, db => { db.time_zone = "Asia/Tokyo" }) == (person is :admin)
}

test "only staff can set someone else's name" {
  expect is_allowed(each(:ann, :sam), db => db.names.put("ann", "Ann"))
  expect not is_allowed(:bo, db => db.names.put("ann", "Ann"))
}

test "only its owner can change a pet or its conditions" {
  person: Person = each(:ann, :bo, :sam, :admin)
  changed = Private("ann", Pet { ..biscuit, conditions: Conditions { sick_meals: 1 } })
  expect is_allowed(person, db => db.pets.put(each("biscuit", "new"), changed)) == (person is :ann)
  expect is_allowed(person, db => db.pets.put("biscuit", Private(person.name, biscuit)))
    == (person is :ann)
}
