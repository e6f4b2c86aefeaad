import calls { Edit }
import tasks
import test_tabs { css, open_tab }
import server/scenarios { anonymous, kill, start, wait }
import ./clients { join_by_form, joined, signed_in }
import ./consultations { Details }
import ./main { play }
import ./scenes { Scene, account_for_all, parking, raising, rewrite, river_plan, tuna, with_points }

with scenarios

test "a visitor joins, comes back to the consultation, and raises a point" with test_tabs {
  play(() => {
    (scene, _, _) = with_points()
    tab = open_tab("/")
    tab.click("Have your say on River plan")
    tab.click("Sign in to have your say")
    join_by_form(tab, "Mere")
    expect tab.address() == "/consultations/{scene.id}"

    tab.type("Your point", "\u{a0}")
    tab.click("Send this point")
    expect tab.is_visible("Write your point, in up to 3,000 characters.")
    tab.type("Your point", "Plant the banks.")
    tab.click("Send this point")
    expect tab.texts(css(".own-point .voice")) == ["Plant the banks."]
    expect tab.is_visible("Point 4") and tab.is_visible("Raised on 1 March 2027")
    expect tab.value("Your point") == ""
  })
}

test "a point is saved once whatever the network does, and outlasts a restart" with test_tabs {
  play(() => {
    (Scene { id, .. }, _, tama) = with_points()
    tab = tama.open_tab("/consultations/{id}")
    tab.type("Your point", "Plant the banks.")
    tab.set_network(each(:lost_request(1), :lost_reply(1), :repeat(5s)))
    tab.click("Send this point")
    wait(45s)
    kill()
    start([])
    expect tama.send(Server.points.mine(id)).map(point => point.number) == [2, 4]
  })
}

test "a point isn't saved under a question that was reworded as it was written" with test_tabs {
  play(() => {
    (staff, hine) = (signed_in("admin"), joined("Hine"))
    asked = Details { ..river_plan(), question: "Should we build the outfall?" }
    id = staff.send(Server.consultations.open(asked))
    tab = hine.open_tab("/consultations/{id}")
    tab.type("Your point", "No.")

    // The change may reach the page first, or overtake the point on its way to the server.
    is_overtaken = each(false, true)
    if is_overtaken {
      tab.set_network(:late_request(2s))
      tab.click("Send this point")
    }

    reworded = each(
      Details { ..asked, question: "Should we scrap the outfall?" },
      Details { ..asked, title: "Harbour plan" },
    )
    _ = staff.send(Server.consultations.change(id, Edit.of(asked, reworded)))
    wait(10s)
    if not is_overtaken { tab.click("Send this point") }
    expect hine.send(Server.points.mine(id)).is_empty()
    expect tab.has_text(css("body"), "has changed since") and tab.value("Your point") == "No."

    tab.set_network(:ok)
    tab.type("Your point", "Yes.")
    tab.click("Send this point")
    expect hine.send(Server.points.mine(id)).map(point => point.text) == ["Yes."]
  })
}

test "a point is stopped once if the question changes, even if the form went away meanwhile"
    with test_tabs {
  play(() => {
    (staff, hine) = (signed_in("admin"), joined("Hine"))
    id = staff.send(Server.consultations.open(river_plan()))
    tab = hine.open_tab("/consultations/{id}")
    staff.send(Server.consultations.close_now(id))
    wait(1m)
    reworded = Details { ..river_plan(), question: "Should we scrap the outfall?" }
    _ = staff.send(Server.consultations.change(id, Edit.of(river_plan(last_day: 1), reworded)))
    wait(5s)
    tab.type("Your point", "No.")
    for count in [0, 1] {
      tab.click("Send this point")
      expect hine.send(Server.points.mine(id)).size == count
    }
  })
}

test "points that are raised at the same time each get a number of their own" {
  play(() => {
    (Scene { id, .. }, hine, tama) = with_points()
    people = [copy hine, copy tama, hine, tama]
    numbers = tasks.map_index(people.size, i => people[i].send(raising(id, "Point {i}")))
    expect numbers.sorted() == [4, 5, 6, 7]
  })
}

test "one account can't bury a consultation in points, even by withdrawing them" {
  set_time_limit(2m)
  play(() => {
    (Scene { id, staff }, hine, tama) = with_points()
    for count in 2..500 { _ = tama.send(raising(id, "Point {count}")) }
    tama.send(Server.points.withdraw(id, 2))
    replies = tasks.map_index(3, i => tama.post_call(raising(id, "The last, try {i}")))
    expect replies.map(reply => reply.status()).sorted() == [200, 400, 400]
    expect tama.send(raising(id, "One more")) fails e and e.message.contains("raised 500 points")

    expect hine.send(raising(id, "I have more to say")) == 503
    expect tama.send(raising(staff.send(Server.consultations.open(river_plan())), "Shade")) == 1
  })
}

test "a consultation closes at midnight in New Zealand, though it's still that day in UTC" {
  play(() => {
    id = signed_in("admin").send(Server.consultations.open(river_plan(last_day: 1)))
    hine = joined("Hine")
    wait(119m)
    expect hine.send(raising(id, "Just in time")) == 1
    wait(1m)
    expect hine.send(raising(id, "Too late")) fails e
      and e.message == "This consultation has closed, so it isn't taking new points."
    expect anonymous().send(Server.consultations.one(id)).stage is :drafting
  })
}

test "only the person who raised a point can withdraw it" with test_tabs {
  play(() => {
    (Scene { id, staff }, hine, tama) = with_points()
    for other in [staff, tama] {
      expect other.send(Server.points.withdraw(id, 1)) fails e and e.kind is :not_found
    }

    tab = hine.open_tab("/consultations/{id}")
    expect tab.texts(css(".own-point .voice")) == [tuna, parking]
    tab.click("Withdraw point 1")
    tab.click("Withdraw it")
    expect tab.texts(css(".own-point .voice")) == [parking]
    expect tab.is_visible("You withdrew this point.")
  })
}

test "a contributor sees where each of their own points went, and nobody else's" with test_tabs {
  play(() => {
    (scene, hine, _) = with_points()
    tab = hine.open_tab("/my-points")
    expect tab.texts(css(".outcome strong")) == ["Received", "Received"]

    water = account_for_all(scene)
    wait(5s)
    expect tab.texts(css(".own-point .voice")) == [tuna, parking]
    expect tab.texts(css(".outcome strong"))
      == ["Draft answer under “Water”", "Set aside in the draft"]
    expect tab.texts(css(".outcome p")) == ["We will not build it.", "Passed to the roading team."]

    rewrite(scene, water, writing => { writing.response = " " })
    wait(5s)
    expect tab.is_visible("Grouped under “Water”")
    expect joined("Mere").open_tab("/my-points").is_visible("You haven't raised a point yet.")
  })
}
