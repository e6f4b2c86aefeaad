import test_tabs { css, open_tab }
import server/scenarios { TestClient, anonymous }
import ./account { joined, signed_in }
import ./main { play }

with scenarios

// A scene starts at 10 pm on 1 March 2027, New Zealand time.
pub fn march(day: Int) -> Date { Date.of(2027, 3, day) else panic("March has no such day") }

pub fn river_plan(last_day: Int = 12) -> Details {
  Details {
    title: "River plan",
    question: "How should we care for the awa?",
    last_day: march(last_day),
  }
}

test "staff open a consultation, and a visitor sees it" with test_tabs {
  play(() => {
    visitor = open_tab("/")
    expect visitor.is_visible("The council hasn't opened a consultation yet.")

    tab = signed_in("admin").open_tab("/")
    tab.click("New consultation")
    tab.type("Title", "River plan")
    tab.type("What the council is asking", "How should we care for the awa?")
    tab.type("Last day to raise a point", "2027-02-28")
    tab.click("Open the consultation")
    expect tab.is_visible("That day has already passed.")
    tab.type("Last day to raise a point", "2027-03-12")
    tab.click("Open the consultation")

    visitor.reload()
    expect visitor.texts(css(".cards h3")) == ["River plan"]
    expect visitor.texts(css(".cards .badge")) == ["Open until 12 March 2027"]
    expect not visitor.is_visible("New consultation")
  })
}

test "only staff can open a consultation" {
  play(() => {
    opening = Server.consultations.open(river_plan())
    expect joined("hine").send(opening) fails e and e.kind is :forbidden
    expect anonymous().send(opening) fails e and e.kind is :signed_out
  })
}
