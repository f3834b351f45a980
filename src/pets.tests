import calls { Seen }
import test_tabs { css }
import server/scenarios { TestClient, wait }
import ../share/profile { Backup }
import ./account { joined, signed_in }
import ./desk
import ./main { play }
import ./people { invited }
import ./stays { booked, in_march }

with scenarios

pub fn add_pet(owner: TestClient, name: Str, conditions: Conditions = Conditions {}) -> Text {
  id = owner.send(Server.pets.add(Profile { name, phone: "555 010 0199" }))
  choose(owner, id, conditions)
  id
}

pub fn choose(owner: TestClient, id: Str, conditions: Conditions) {
  saved = owner.send(Server.pets.one(id)).conditions
  _ = owner.send(Server.pets.set_conditions(id, Edit.of(saved, conditions)))
}

pub fn set_backup(owner: TestClient, id: Str, backup: Backup?) {
  saved = owner.send(Server.pets.one(id)).profile
  _ = owner.send(Server.pets.set_profile(id, Edit.of(saved, Profile { ..saved, backup })))
}

pub const jo = Backup { name: "Jo", phone: "555 010 0111" }
pub const lee = Backup { name: "Lee", phone: "555 010 0122" }

test "a pet needs a phone number, and is added once if the reply is lost" with test_tabs {
  play(() => {
    ann = joined("ann")
    tab = ann.open_tab("/")
    tab.click("Add a pet")
    tab.type("Name", "Biscuit")
    tab.type("Number to call", "ask my mum")
    tab.click("Add pet")
    expect tab.is_visible("Enter a phone number, such as 555 010 0199.")

    tab.type("Number to call", "555 010 0123")
    tab.set_network(:lost_reply(1))
    tab.click("Add pet")
    wait(45s)
    expect ann.send(Server.pets.mine()).map(pet => pet.profile)
      == [Profile { name: "Biscuit", phone: "555 010 0123" }]
  })
}

test "one account can't add pets without end" with test_tabs {
  play(() => {
    (rescue, bo) = (joined("rescue"), joined("bo"))
    for i in 0..100 {
      _ = rescue.send(Server.pets.add(Profile { name: "{i}", phone: "555 0199" }))
    }

    tab = rescue.open_tab("/")
    tab.click("Add a pet")
    tab.type("Name", "Biscuit")
    tab.type("Number to call", "555 010 0123")
    tab.click("Add pet")
    expect tab.has_text(css("dialog"), "100 pets that haven't stayed with us yet")
    _ = add_pet(bo, "Moss")

    // A pet that has been here no longer counts, so a rescue never runs out of room.
    stay = booked(rescue, rescue.send(Server.pets.mine())[0].id, in_march(1, 2))
    signed_in("admin").send(Server.desk.check_in(Seen.of(stay)))
    _ = add_pet(rescue, "Biscuit")
  })
}

test "an owner's list has only their own pets" with test_tabs {
  play(() => {
    (ann, bo) = (joined("ann"), joined("bo"))
    _ = (add_pet(ann, "Biscuit"), add_pet(bo, "Moss"), add_pet(ann, "Pepper"))
    expect ann.open_tab("/").texts(css(".pet-card h2")) == ["Biscuit", "Pepper"]
  })
}

test "an owner chooses conditions, and reads them back" with test_tabs {
  play(() => {
    ann = joined("ann")
    tab = ann.open_tab("/pets/{add_pet(ann, "Biscuit")}")
    tab.click("Choose conditions")
    for title in ["Refused meals", "Poor meals", "Throwing up", "Days without play", "Distress"] {
      tab.click(css("label", text: title))
    }

    tab.type("Distress: how many in a row", "0")
    tab.click("Save conditions")
    expect tab.is_visible("Choose a number from 1 to 14.")
    tab.type("Distress: how many in a row", "5")
    tab.click("Save conditions")
    expect tab.texts(css(".conditions li")) == [
      "refuses 3 meals in a row",
      "eats poorly at 4 meals in a row",
      "throws up a meal",
      "goes 2 days without play",
      "is distressed at 5 playtimes in a row",
    ]

    tab.click("Change conditions")
    for title in ["Poor meals", "Throwing up", "Distress"] { tab.click(css("label", text: title)) }
    tab.click("Save conditions")
    expect tab.texts(css(".conditions li"))
      == ["refuses 3 meals in a row", "goes 2 days without play"]
  })
}

test "a new phone number leaves the conditions as they were" with test_tabs {
  play(() => {
    ann = joined("ann")
    tab = ann.open_tab("/pets/{add_pet(ann, "Biscuit", Conditions { sick_meals: 2 })}")
    tab.click("Edit details")
    tab.type("Number to call", "555 010 0777")
    tab.click("Save")
    expect tab.is_visible("555 010 0777") and tab.is_visible("throws up 2 meals in a row")
  })
}

test "a number with a country code dials as it should" with test_tabs {
  play(() => {
    ann = joined("ann")
    id = ann.send(Server.pets.add(Profile { name: "Biscuit", phone: "+44 (0)20 7946-0958" }))
    expect ann.open_tab("/pets/{id}").attribute(css(".phone"), "href") == "tel:+442079460958"
  })
}

test "however a number is written, its link dials the same digits" with test_tabs {
  set_time_limit(2m)
  play(() => {
    ann = joined("ann")
    beginnings: [(Str, Str)] = [
      ("0", "0"), ("(0)", "0"), ("+44", "+44"), ("(+44)", "+44"), ("+44 (0)", "+44"),
      ("0044 (0)", "0044"),
    ]
    for (written, dialed) in beginnings {
      for gap in ["", " ", "-", "."] {
        phone = " {written} 20 7946 0958".replace(" ", gap)
        tab = ann.open_tab("/pets/{ann.send(Server.pets.add(Profile { name: "Biscuit", phone }))}")
        expect tab.attribute(css(".phone"), "href") == "tel:{dialed}2079460958"
        tab.close()
      }
    }
  })
}

test "staff can read conditions but not change them, and other owners can do neither"
    with test_tabs {
  play(() => {
    (ann, bo) = (joined("ann"), joined("bo"))
    chosen = Conditions { refused_meals: 3 }
    id = add_pet(ann, "Biscuit", chosen)
    clearing = Server.pets.set_conditions(id, Edit.of(chosen, Conditions {}))
    expect bo.send(Server.pets.one(id)) fails e and e.kind is :not_found
    expect bo.send(clearing) fails e and e.kind is :not_found
    for staff in [invited("sam", :staff).0, signed_in("admin")] {
      tab = staff.open_tab("/pets/{id}")
      expect tab.is_visible("refuses 3 meals in a row") and not tab.is_visible("Change conditions")
      expect staff.send(clearing) fails e and e.message == "Only Biscuit's owner can change that."
    }
  })
}

test "a screen that's out of date doesn't undo newer conditions" {
  play(() => {
    ann = joined("ann")
    id = add_pet(ann, "Biscuit", Conditions { refused_meals: 3 })
    late = Edit.of(Conditions {}, Conditions { sick_meals: 1 })
    expect ann.send(Server.pets.set_conditions(id, late)) fails e and e.code == "changed_elsewhere"
  })
}

// ## The backup contact

test "a backup needs both a name and a number, and goes when both are cleared" with test_tabs {
  play(() => {
    ann = joined("ann")
    id = add_pet(ann, "Biscuit")
    tab = ann.open_tab("/pets/{id}")
    expect tab.texts(css(".backup p")) == ["None"]
    expect tab.has_text(css(".backup"), "twice, at least 30 minutes apart")
    tab.click("Edit details")
    expect tab.has_text(css("dialog"), "twice, at least 30 minutes apart")
    wrong: List<(Text, Text)> = [
      ("Jo", ""),
      ("", jo.phone),
      (" ", jo.phone),
      ("é".repeat(101), jo.phone),
    ]
    for (name, phone) in wrong {
      tab.type("Backup's name", name)
      tab.type("Backup's number", phone)
      tab.click("Save")
      expect tab.count(css(".field-error")) == 1
      expect ann.send(Server.pets.one(id)).profile.backup is none
    }

    tab.type("Backup's name", "é".repeat(100))
    tab.click("Save")
    expect tab.texts(css(".backup p")) == ["{"é".repeat(100)}, 555 010 0111"]

    tab.click("Edit details")
    for field in ["Backup's name", "Backup's number"] { tab.type(field, "") }
    tab.click("Save")
    expect tab.texts(css(".backup p")) == ["None"] and tab.count(css("dialog")) == 0
  })
}

test "a new pet can be given a backup" with test_tabs {
  play(() => {
    ann = joined("ann")
    tab = ann.open_tab("/")
    tab.click("Add a pet")
    tab.type("Name", "Biscuit")
    tab.type("Number to call", "555 010 0123")
    tab.type("Backup's name", jo.name)
    tab.type("Backup's number", jo.phone)
    tab.click("Add pet")
    expect ann.send(Server.pets.mine())[0].profile.backup == jo
  })
}

test "the server refuses half a backup, whatever the page sends" {
  play(() => {
    ann = joined("ann")
    adding =
      ann.new_call(Server.pets.add(Profile { name: "Biscuit", phone: "555 0199", backup: jo }))
    body = adding.body.replace(each("Jo", "555 010 0111"), "")
    expect ann.post(adding.path, body).status() == 400
    expect ann.send(Server.pets.mine()).is_empty()
  })
}

test "staff can read a backup but not change it, and other owners can do neither" with test_tabs {
  play(() => {
    (ann, bo, sam) = (joined("ann"), joined("bo"), invited("sam", :staff).0)
    id = add_pet(ann, "Biscuit")
    set_backup(ann, id, jo)
    expect sam.open_tab("/pets/{id}").texts(css(".backup p")) == ["Jo, 555 010 0111"]
    expect bo.send(Server.pets.one(id)) fails e and e.kind is :not_found

    saved = ann.send(Server.pets.one(id)).profile
    changed = Profile { ..saved, backup: each(some(lee), none) }
    changing = Server.pets.set_profile(id, Edit.of(saved, changed))
    expect bo.send(changing) fails e and e.kind is :not_found
    expect sam.send(changing) fails e and e.kind is :forbidden
    expect ann.send(Server.pets.one(id)).profile.backup == jo
  })
}
