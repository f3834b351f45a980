import test_tabs { css }
import server/scenarios { TestClient, wait }
import ./account { joined }
import ./main { play }

with scenarios

pub fn add_pet(owner: TestClient, name: Str) -> Text {
  owner.send(Server.pets.add(Profile { name, phone: "555 010 0199" }))
}

test "a pet needs a phone number, and is added once if the reply is lost" with test_tabs {
  play(() => {
    ann = joined("ann")
    tab = ann.open_tab("/")
    tab.click("Add a pet")
    tab.type("Name", "Biscuit")
    tab.type("Number to call", "ask my mum")
    tab.click("Add pet")
    expect tab.is_visible("Enter a phone number, such as 555 010 0199.")

    tab.type("Number to call", "555 010 0123")
    tab.set_network(:lost_reply(1))
    tab.click("Add pet")
    wait(45s)
    expect ann.send(Server.pets.mine()).map(pet => pet.profile)
      == [Profile { name: "Biscuit", phone: "555 010 0123" }]
  })
}

test "an owner's list has only their own pets" with test_tabs {
  play(() => {
    (ann, bo) = (joined("ann"), joined("bo"))
    _ = (add_pet(ann, "Biscuit"), add_pet(bo, "Moss"), add_pet(ann, "Pepper"))
    expect ann.open_tab("/").texts(css(".pet-card h2")) == ["Biscuit", "Pepper"]
  })
}
