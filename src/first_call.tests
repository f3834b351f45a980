// README.md's example, step by step. If a label changes here, change it there too.
import test_tabs { css, open_tab }
import server/scenarios
import ./account { join_by_form, sign_in_by_form }
import ./main { play }

test "a newcomer gets from an empty kennel to a logged call" with scenarios, test_tabs {
  set_time_limit(2m)
  play(() => {
    staff = open_tab("/")
    sign_in_by_form(staff, "admin", "a-password")
    for step in ["Front desk", "Time zone"] { staff.click(step) }
    staff.type("The kennel's time zone", "london")
    for step in ["Europe/London", "Save"] { staff.click(step) }

    ann = open_tab("/", browser: "private window")
    join_by_form(ann, "Ann")
    ann.click("Add a pet")
    ann.type("Name", "Biscuit")
    ann.type("Number to call", "555 010 0199")
    ann.click("Add pet")
    ann.click(css("label", text: "Refused meals"))
    ann.type("Refused meals: how many in a row", "2")
    for step in ["Save conditions", "Book a stay"] { ann.click(step) }
    ann.type("Arrives", "2027-03-01")
    ann.type("Goes home", "2027-03-02")
    ann.click("Book")

    for step in ["Front desk", "Check in Biscuit", "Check in now", "Daily round"] {
      staff.click(step)
    }

    staff.click("Biscuit: Refused")
    expect staff.count(css(".call-due")) == 0
    staff.click(css("[role=tab]:nth-child(4)"))
    staff.click("Biscuit: Refused")
    staff.click("Call due")
    expect staff.is_visible("“Call me if Biscuit refuses 2 meals in a row.”")
    expect staff.is_visible("555 010 0199") and staff.count(css(".evidence li")) == 2

    for step in ["I'm calling about Biscuit", "Log the call about Biscuit", "Spoke to the owner"] {
      staff.click(step)
    }

    staff.type("What was agreed?", "Try warm chicken.")
    staff.click("Save call")
    expect staff.is_visible("Nobody needs a call")

    for step in ["My pets", "Read Biscuit's diary"] { ann.click(step) }
    expect ann.is_visible("Spoke to the owner") and ann.is_visible("Try warm chicken.")
  })
}
