import test_tabs { BrowserTab, css }
import server/scenarios { wait }
import ../share/places { Placed }
import ./main { play }
import ./points
import ./scenes { account_for_all, ask_hine, drains, parking, put, tuna, unquote, with_points }
import ./themes

with scenarios

test "staff sort points into a theme, set one aside, and answer the rest" with test_tabs {
  play(() => {
    (scene, _, _) = with_points()
    tab = scene.staff.open_tab("/")
    tab.click("Work on River plan")
    expect tab.texts(css(".point-text p")) == [tuna, drains, parking]
    tab.click("Select 1")
    tab.click("Move to a theme")
    tab.click("A new theme…")
    tab.type("Title", "Water")
    tab.click("Add it and move them")
    expect tab.texts(css("td .badge")) == ["No response yet", "Not sorted", "Not sorted"]

    tab.click("Select 2")
    tab.click("Move to a theme")
    tab.click(css("[role=menuitem]", text: "Water"))
    tab.click("Select 3")
    tab.click("Set aside…")
    tab.type("Reason", "\u{200b}")
    tab.click("Set aside with this reason")
    expect tab.is_visible("Give a reason, in up to 1,000 characters.")
    tab.type("Reason", "Passed to the roading team.")
    tab.click("Set aside with this reason")

    tab.click("Themes")
    expect tab.texts(css(".theme-row small")) == ["2 points, 2 contributors"]
    tab.click("Water")
    expect tab.texts(css(".staff-point .voice")) == [tuna, drains]
    expect tab.texts(css(".staff-point small")) == ["Hine, for Te Puna Marae", "Tama"]
    tab.type("The council's response", "We will not build it.")
    tab.click("Save")
    tab.click("Points")
    expect tab.texts(css("td .badge")) == ["Answered", "Answered", "Set aside"]
  })
}

test "a new theme isn't added if its points can't move, so staff can try again" with test_tabs {
  play(() => {
    (scene, _, _) = with_points()
    _ = ask_hine(scene)
    tab = scene.staff.open_tab("/desk/{scene.id}/points")
    tab.click("Select 1")
    tab.click("Move to a theme")
    tab.click("A new theme…")
    tab.type("Title", "Tuna")
    tab.click("Add it and move them")
    expect tab.has_text(css("dialog"), "Remove its quotation before you move it.")
    expect scene.staff.send(Server.themes.list(scene.id)).size == 1

    unquote(scene, 1)
    tab.click("Add it and move them")
    expect scene.staff.send(Server.sorting.list(scene.id))[0].theme_title == "Tuna"
  })
}

type Destination = theme | new_theme | not_sorted | aside

// Takes every step but the last, and returns the button that would move the ticked points.
fn get_ready_to_move(tab: BrowserTab, to: Destination) -> Text {
  tab.click(if to is :aside { "Set aside…" } else { "Move to a theme" })
  match to {
    :theme => css("[role=menuitem]", text: "Roads")
    :not_sorted => css("[role=menuitem]", text: "Back to not sorted")
    :new_theme => {
      tab.click("A new theme…")
      tab.type("Title", "Access")
      css("dialog .primary")
    }
    :aside => {
      tab.type("Reason", "Out of scope.")
      css("dialog .primary")
    }
  }
}

test "a move is stopped just if someone else has moved a point since it was ticked" with test_tabs {
  to = each(Destination.theme, Destination.new_theme, Destination.not_sorted, Destination.aside)
  moved_number = each(1, 2, 3)
  play(() => {
    (scene, _, _) = with_points()
    _ = account_for_all(scene)
    _ = scene.staff.send(Server.themes.add(scene.id, "Roads"))
    tab = scene.staff.open_tab("/desk/{scene.id}/points")
    tab.click("Select 1")
    tab.click("Select 2")
    button = get_ready_to_move(tab, to)
    put(scene, moved_number, :set_aside("Already fixed."))
    wait(5s)
    before = scene.staff.send(Server.sorting.list(scene.id))
    tab.click(button)
    is_stopped = scene.staff.send(Server.sorting.list(scene.id)) == before
    expect is_stopped == (moved_number != 3)
    expect tab.has_text(css("body"), "has changed since") == is_stopped
  })
}

test "staff who are writing a reason don't undo a colleague's move" with test_tabs {
  play(() => {
    (scene, _, _) = with_points()
    tab = scene.staff.open_tab("/desk/{scene.id}/points")
    tab.click("Select 2")
    tab.click("Set aside…")
    tab.type("Reason", "Out of scope.")
    _ = account_for_all(scene)
    wait(5s)
    tab.click("Set aside with this reason")
    expect scene.staff.send(Server.sorting.list(scene.id))[1].standing is :answered
    expect tab.has_text(css("dialog"), "has changed since")

    tab.click("Set aside with this reason")
    expect scene.staff.send(Server.sorting.list(scene.id))[1].place == :set_aside("Out of scope.")
  })
}

test "nothing moves if one of the points has been moved or withdrawn meanwhile" {
  play(() => {
    (scene, _, tama) = with_points()
    both: List<Placed> = [
      Placed { number: 1, place: :unsorted },
      Placed { number: 2, place: :unsorted },
    ]
    moving = Server.sorting.move(scene.id, Seen.of(both), :set_aside("Out of scope"))
    put(scene, 2, :set_aside("Already fixed"))
    expect scene.staff.send(moving) fails e and e.message.contains("has just moved point 2")
    tama.send(Server.points.withdraw(scene.id, 2))
    expect scene.staff.send(moving) fails e and e.message == "Point 2 has been withdrawn."

    listed = scene.staff.send(Server.sorting.list(scene.id))
    expect listed.map(point => point.standing) == [:unsorted, :withdrawn, :unsorted]
    expect listed[1].text == "" and listed[1].author == ""
  })
}

test "staff can't withdraw a point, or lose it in a theme that's gone" {
  play(() => {
    (scene, _, _) = with_points()
    expect put(scene, 1, :withdrawn) fails e and e.kind is :forbidden
    expect put(scene, 1, :in_theme("gone")) fails e and e.message == "That theme has been removed."

    water = account_for_all(scene)
    writing = scene.staff.send(Server.themes.one(scene.id, water)).writing
    expect scene.staff.send(Server.themes.remove(scene.id, water, Seen.of(writing))) fails e
      and e.message == "Move this theme's points somewhere else before you remove it."
  })
}
