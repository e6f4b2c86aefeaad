import test_tabs { css }
import unicode
import server/scenarios
import ./clients { invited, signed_in }
import ./main { play }
import ./scenes {
  Scene, answer_points, make_record, not_saved, opened_by, put, rewrite, said_by, with_points,
}

with scenarios

test "staff add themes, respond to one and remove another" with test_tabs {
  play(() => {
    (scene, _, _) = with_points()
    tab = scene.staff.open_tab("/desk/{scene.id}/themes")
    for title in ["Water", "Access", "Roads", "water "] {
      tab.type("New theme", title)
      tab.click("Add theme")
    }

    expect tab.is_visible("There's already a theme with that title.")
    tab.click("Access")
    tab.type("The council's response", "We will build a path.")
    tab.click("Save")
    tab.click("Themes")
    tab.click("Roads")
    tab.click("Remove this theme")
    tab.click("Remove it")
    expect tab.texts(css(".theme-row a")) == ["Water", "Access"]
    expect tab.texts(css(".theme-row .badge")) == ["Needs a response", "Has a response"]
  })
}

test "removing a theme is stopped once if it changes while staff are being asked" with test_tabs {
  play(() => {
    scene = opened_by(signed_in("admin"))
    water = answer_points(scene, [])
    tab = invited("sam", :staff).0.open_tab("/desk/{scene.id}/themes/{water}")
    tab.click("Remove this theme")
    rewrite(scene, water, writing => { writing.response = "We will fence it." })
    scenarios.wait(5s)
    tab.click("Remove it")
    expect tab.is_visible(not_saved) and scene.staff.send(Server.themes.list(scene.id)).size == 1

    tab.click("Remove this theme")
    tab.click("Remove it")
    expect scene.staff.send(Server.themes.list(scene.id)).is_empty()
  })
}

test "staff's list gives each theme's contributors exactly, unless it has none" with test_tabs {
  play(() => {
    (scene, _, _) = with_points()
    for _ in 4..=5 { _ = make_record(scene, said_by("Koro")) }
    ids = ["A", "B", "C", "D"].map(title => scene.staff.send(Server.themes.add(scene.id, title)))
    for i, theme in [0, 1, 0, 2, 2] { put(scene, i + 1, :in_theme(ids[theme])) }
    tab = scene.staff.open_tab("/desk/{scene.id}/themes")
    expect tab.texts(css(".theme-row small"))
      == ["2 points, 1 contributor", "1 point, 1 contributor", "2 points", "0 points"]

    for number in [2, 4] { put(scene, number, :in_theme(ids[0])) }
    scenarios.wait(5s)
    expect tab.texts(css(".theme-row small"))
      == ["4 points, 2 contributors", "0 points", "1 point", "0 points"]
  })
}

// The register names a point's section by its title.
test "a theme can't be renamed to another's title" {
  play(() => {
    (scene, _, _) = with_points()
    ids = ["Wāhi tapu", "Roads"].map(title => scene.staff.send(Server.themes.add(scene.id, title)))
    for title in ["Wāhi tapu", " WA\u{304}HI TAPU"] {
      expect rewrite(scene, ids[1], writing => { writing.title = title }) fails e
        and e.message == "There's already a theme with that title."
    }

    rewrite(scene, ids[0], writing => { writing.title = "Wāhi Tapu" })
  })
}

test "a theme's title has to be seen, and to read differently from the others" {
  play(() => {
    (Scene { id, staff }, _, _) = with_points()
    _ = staff.send(Server.themes.add(id, "Clean water"))
    (title, refusal) = each(
      ("Clean  water", "There's already a theme with that title."),
      ("Clean\u{a0}water", "There's already a theme with that title."),
      ("\u{3164}", "Enter a title."),
    )
    expect staff.send(Server.themes.add(id, title)) fails e and e.message == refusal
  })
}

test "no space or hidden character makes a title new, though a macron does" {
  var db = State {}
  db.themes.put(("awa", "first"), Theme { title: "Mana wai" })
  for code in 0..=0x10ffff {
    char = Char.of(code) else continue
    if not (char.is_space() or unicode.is_default_ignorable(char)) { continue }
    for title in ["{char}Mana wai{char}", "Mana {char}wai", "Mana{char} wai", "{char}"] {
      expect check_title_is_free(db, "awa", "second", title) fails _
    }
  }

  for title in ["Māna wai", "Manawai"] { check_title_is_free(db, "awa", "second", title) }
}

test "a theme that's already saved with a look-alike title can still be written" {
  var db = State {}
  db.themes.put(("awa", "first"), Theme { title: "Mana wai" })
  db.themes.put(("awa", "second"), Theme { title: "Mana  wai" })
  check_title_is_free(db, "awa", "second", "Mana  wai")
}

test "themes stay in the order that staff put them in" {
  play(() => {
    (Scene { id, staff }, _, _) = with_points()
    ids = ["A", "B", "C"].map(title => staff.send(Server.themes.add(id, title)))
    staff.send(Server.themes.move(id, ids[2], ids[0]))
    staff.send(Server.themes.move(id, ids[0], none))
    _ = staff.send(Server.themes.add(id, "D"))
    expect staff.send(Server.themes.list(id)).map(theme => theme.writing.title).join("") == "CBAD"
  })
}

test "one writer doesn't overwrite another's response" with test_tabs {
  play(() => {
    (Scene { id, staff }, _, _) = with_points()
    water = staff.send(Server.themes.add(id, "Water"))
    address = "/desk/{id}/themes/{water}"
    (first, second) = (staff.open_tab(address), invited("sam", :staff).0.open_tab(address))
    first.type("The council's response", "We will fence it.")
    second.type("The council's response", "We will plant it.")
    first.click("Save")
    second.click("Save")
    expect second.has_text(css("body"), "while you were editing")
    expect staff.send(Server.themes.one(id, water)).writing.response == "We will fence it."
  })
}

test "a theme that's moved on the page stays where it was dropped" with test_tabs {
  play(() => {
    (Scene { id, staff }, _, _) = with_points()
    for title in ["Water", "Access", "Roads"] { _ = staff.send(Server.themes.add(id, title)) }
    tab = staff.open_tab("/desk/{id}/themes")
    tab.set_network(:late_request(2s))
    tab.press_in(css(".outline li:last-of-type button"), "space")
    tab.press("up")
    tab.press("space")
    expect tab.texts(css(".theme-row a")) == ["Water", "Roads", "Access"]
    scenarios.wait(10s)
    expect staff.send(Server.themes.list(id))[1].writing.title == "Roads"
  })
}
