// The example in README.md, step by step. Change the two together.
import test_tabs { css, open_tab }
import server/scenarios { wait }
import ./clients { join_by_form, sign_in_by_form }
import ./main { play }

test "the README's example ends in a published report with one quotation"
    with scenarios, test_tabs {
  play(() => {
    (staff, hine) = (open_tab("/"), open_tab("/", browser: "private"))
    staff.click("Sign in or join")
    sign_in_by_form(staff, "admin", "a-password")
    staff.click("New consultation")
    staff.type("Title", "River plan")
    staff.type("What the council is asking", "How should we care for the awa?")
    staff.type("Last day to raise a point", "2027-03-12")
    staff.click("Open the consultation")

    wait(5s)
    hine.click("Have your say on River plan")
    hine.click("Sign in to have your say")
    join_by_form(hine, "Hine")
    hine.type("Your point", "The weir is unsafe.")
    hine.click("Send this point")

    wait(5s)
    for button in ["Select 1", "Move to a theme", "A new theme…"] { staff.click(button) }
    staff.type("Title", "Water")
    for button in ["Add it and move them", "Themes", "Water"] { staff.click(button) }
    staff.type("The council's response", "We will fix the weir.")
    staff.click("Save")
    staff.click("Quote point 1")
    staff.type("Before the quotation", "One said")
    staff.click("Ask for approval")

    wait(5s)
    hine.click(css("nav a", showing: "My points"))
    for button in ["Read the quotation of point 1", "Use my name", "Approve"] { hine.click(button) }

    for button in ["Details", "Close early", "Close it now", "What's left"] { staff.click(button) }
    expect staff.texts(css(".verdict")) == ["Done", "Done", "Done"]
    for button in ["Report", "Publish", "Publish it", "Open the public page"] {
      staff.click(button)
    }

    visitor = open_tab(staff.address(), browser: "visitor")
    expect visitor.texts(css("section:has(.response) :is(h2, h3, p, .raised-by)")) == [
      "Water",
      "One said “The weir is unsafe.” (Hine)",
      "The council's response to point 1",
      "Raised by fewer than 5 contributors.",
      "We will fix the weir.",
    ]
  })
}
