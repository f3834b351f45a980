import test_tabs
import server/scenarios
import ./account { joined, signed_in }
import ./main { play }
import ./people { invited }

with scenarios

// Every scene starts on March 1, just after 09:00 UTC.
pub fn march(day: Int) -> Date { Date.of(2027, 3, day) else panic("March has no such day") }

test "the date follows the time zone that an admin chooses" with test_tabs {
  play(() => {
    ann = joined("ann")
    expect ann.send(Server.kennel.today()) == march(1)
    tab = signed_in("admin").open_tab("/desk")
    tab.click("Time zone")
    tab.type("The kennel's time zone", "honol")
    tab.click("Pacific/Honolulu")
    tab.click("Save")
    expect tab.is_visible("At the kennel, it's Sunday, February 28, 2027.")
    expect "{ann.send(Server.kennel.today())}" == "2027-02-28"
  })
}

test "staff can't set the time zone, and nobody can make one up" {
  play(() => {
    (sam, admin) = (invited("sam", :staff).0, signed_in("admin"))
    expect sam.send(Server.kennel.set_time_zone(Edit.of(some("UTC"), some("Asia/Tokyo")))) fails e
      and e.kind is :forbidden
    expect admin.send(Server.kennel.set_time_zone(Edit.of(some("UTC"), some("Narnia")))) fails e
      and e.message == "Choose a time zone from the list."
  })
}
