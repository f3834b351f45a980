import test_tabs { css }
import server/scenarios { TestClient, wait }
import ./account { joined, signed_in }
import ./desk { checked_in, checked_in_again, send_home }
import ./entries { correct }
import ./main { play }
import ./people { invited }

with scenarios

// Every scene starts on March 1, just after 09:00 UTC.
pub fn march(day: Int) -> Date { Date.of(2027, 3, day) else panic("March has no such day") }

test "the date follows the time zone that an admin chooses" with test_tabs {
  play(() => {
    ann = joined("ann")
    expect ann.send(Server.kennel.today()) == march(1)
    tab = signed_in("admin").open_tab("/desk")
    tab.click("Time zone")
    tab.type("The kennel's time zone", "honol")
    tab.click("Pacific/Honolulu")
    tab.click("Save")
    expect tab.is_visible("At the kennel, it's Sunday, February 28, 2027.")
    expect "{ann.send(Server.kennel.today())}" == "2027-02-28"
  })
}

test "staff can't set the time zone, and nobody can make one up" {
  play(() => {
    (sam, admin) = (invited("sam", :staff).0, signed_in("admin"))
    expect sam.send(Server.kennel.set_time_zone(Edit.of(some("UTC"), some("Asia/Tokyo")))) fails e
      and e.kind is :forbidden
    expect admin.send(Server.kennel.set_time_zone(Edit.of(some("UTC"), some("Narnia")))) fails e
      and e.message == "Choose a time zone from the list."
  })
}

pub fn set_zone(admin: TestClient, name: Text) {
  was = admin.send(Server.kennel.time_zones()).chosen
  _ = admin.send(Server.kennel.set_time_zone(Edit.of(some(was), some(name))))
}

test "a time zone that would take a pet off the round has to wait until it wouldn't" {
  play(() => {
    admin = signed_in("admin")
    _ = checked_in(joined("ann"), admin, "Biscuit")
    expect set_zone(admin, "Pacific/Honolulu") fails e and e.message.contains("Try again")
    expect admin.send(Server.entries.round(none)).rows.size == 1
    set_zone(admin, "America/New_York")
    wait(61m)
    set_zone(admin, "Pacific/Honolulu")
    expect admin.send(Server.entries.round(none)).rows.size == 1
  })
}

test "a pet that came yesterday holds the date only by an entry or a new check-in" {
  play(() => {
    admin = signed_in("admin")
    biscuit = checked_in(joined("ann"), admin, "Biscuit")
    wait(24h)
    correct(admin, biscuit, 2, :breakfast, :ate_all)
    expect set_zone(admin, "Pacific/Honolulu") fails e
      and e.message.contains("10:00 UTC on March 2")
    correct(admin, biscuit, 2, :breakfast, none)
    for name in ["Pacific/Honolulu", "UTC"] { set_zone(admin, name) }

    send_home(admin, biscuit)
    _ = checked_in_again(admin, biscuit)
    expect set_zone(admin, "Pacific/Honolulu") fails e
      and e.message.contains("10:00 UTC on March 2")
  })
}

test "an admin is told when to try again, by the kennel's clock" with test_tabs {
  play(() => {
    admin = signed_in("admin")
    set_zone(admin, "America/New_York")
    _ = checked_in(joined("ann"), admin, "Biscuit")
    wait(59m)
    tab = admin.open_tab("/time-zone")
    tab.type("The kennel's time zone", "honol")
    tab.click("Pacific/Honolulu")
    tab.click("Save")
    expect tab.has_text(css("form.card"), "Try again after 05:00 EST on March 1.")
    expect admin.send(Server.kennel.time_zones()).chosen == "America/New_York"
    wait(1m)
    tab.click("Save")
    expect admin.send(Server.kennel.time_zones()).chosen == "Pacific/Honolulu"
  })
}
