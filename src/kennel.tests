import test_tabs
import server/scenarios { TestClient, wait }
import ./account { joined, signed_in }
import ./desk { checked_in }
import ./entries
import ./main { play }
import ./people { invited }

with scenarios

// Every scene starts on March 1, just after 09:00 UTC.
pub fn march(day: Int) -> Date { Date.of(2027, 3, day) else panic("March has no such day") }

test "the date follows the time zone that an admin chooses" with test_tabs {
  play(() => {
    ann = joined("ann")
    expect ann.send(Server.kennel.today()) == march(1)
    tab = signed_in("admin").open_tab("/desk")
    tab.click("Time zone")
    tab.type("The kennel's time zone", "honol")
    tab.click("Pacific/Honolulu")
    tab.click("Save")
    expect tab.is_visible("At the kennel, it's Sunday, February 28, 2027.")
    expect "{ann.send(Server.kennel.today())}" == "2027-02-28"
  })
}

test "staff can't set the time zone, and nobody can make one up" {
  play(() => {
    (sam, admin) = (invited("sam", :staff).0, signed_in("admin"))
    expect sam.send(Server.kennel.set_time_zone(Edit.of(some("UTC"), some("Asia/Tokyo")))) fails e
      and e.kind is :forbidden
    expect admin.send(Server.kennel.set_time_zone(Edit.of(some("UTC"), some("Narnia")))) fails e
      and e.message == "Choose a time zone from the list."
  })
}

pub fn set_zone(admin: TestClient, name: Text) {
  was = admin.send(Server.kennel.time_zones()).chosen
  _ = admin.send(Server.kennel.set_time_zone(Edit.of(some(was), some(name))))
}

test "a time zone that would take a pet off the round has to wait until it wouldn't" {
  play(() => {
    admin = signed_in("admin")
    _ = checked_in(joined("ann"), admin, "Biscuit")
    expect set_zone(admin, "Pacific/Honolulu") fails e and e.message.contains("Try again")
    expect admin.send(Server.entries.round(none)).rows.size == 1
    set_zone(admin, "America/New_York")
    wait(61m)
    set_zone(admin, "Pacific/Honolulu")
    expect admin.send(Server.entries.round(none)).rows.size == 1
  })
}
