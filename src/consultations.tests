import test_tabs { css, open_tab }
import server/scenarios { anonymous }
import ./clients { joined, signed_in }
import ./main { play }
import ./scenes { raising, river_plan, with_points }

with scenarios

test "staff open a consultation, and a visitor sees it" with test_tabs {
  play(() => {
    visitor = open_tab("/")
    expect visitor.is_visible("The council hasn't opened a consultation yet.")

    tab = signed_in("admin").open_tab("/")
    tab.click("New consultation")
    tab.type("Title", "River plan")
    tab.type("What the council is asking", "How should we care for the awa?")
    tab.type("Last day to raise a point", "2027-02-28")
    tab.click("Open the consultation")
    expect tab.is_visible("That day has already passed.")
    tab.type("Last day to raise a point", "2027-03-12")
    tab.click("Open the consultation")

    visitor.reload()
    expect visitor.texts(css(".cards h3")) == ["River plan"]
    expect visitor.texts(css(".cards .badge")) == ["Open until 12 March 2027"]
    expect not visitor.is_visible("New consultation")
  })
}

test "only staff can open a consultation" {
  play(() => {
    opening = Server.consultations.open(river_plan())
    expect joined("hine").send(opening) fails e and e.kind is :forbidden
    expect anonymous().send(opening) fails e and e.kind is :signed_out
  })
}

test "only staff are offered the form for a new consultation" with test_tabs {
  play(() => {
    tab = joined("Hine").open_tab("/new")
    expect tab.is_visible("Only council staff can open a consultation.")
    expect tab.count(css("form")) == 0
    expect open_tab("/new").texts(css("form button")) == ["Sign in"]
  })
}

test "a question can be corrected until someone answers it" {
  play(() => {
    staff = signed_in("admin")
    id = staff.send(Server.consultations.open(river_plan()))
    corrected = Details { ..river_plan(), question: "What does the awa need?" }
    _ = staff.send(Server.consultations.change(id, Edit.of(river_plan(), corrected)))
    _ = joined("Hine").send(raising(id, "Shade", asked: corrected))
    expect staff.send(Server.consultations.change(id, Edit.of(corrected, river_plan()))) fails e
      and e.message == "People have answered this question, so its wording can't be changed."
    expect anonymous().send(Server.consultations.one(id)).details == corrected
  })
}

test "staff close a consultation early, and open it again with a later day" with test_tabs {
  play(() => {
    (scene, hine, _) = with_points()
    tab = scene.staff.open_tab("/desk/{scene.id}/details")
    tab.click("Close early")
    tab.click("Close it now")
    expect tab.value("Last day to raise a point") == "2027-03-01"
    tab.click("Save")
    expect tab.is_visible("Report being written")
    expect hine.send(raising(scene.id, "One more")) fails e and e.message.contains("has closed")

    tab.type("Last day to raise a point", "2027-03-20")
    tab.click("Save")
    expect tab.is_visible("Open until 20 March 2027")
    expect hine.send(raising(scene.id, "One more")) == 4
  })
}

test "a last day is read back as it was chosen, when the clocks change or far in the future" {
  play(() => {
    staff = signed_in("admin")
    for text in ["2027-04-03", "2027-04-04", "2027-09-26", "9999-12-30"] {
      last_day = Date.parse(text) else panic("that's a date")
      id = staff.send(Server.consultations.open(Details { ..river_plan(), last_day }))
      expect staff.send(Server.consultations.one(id)).details.last_day == last_day
    }
  })
}
