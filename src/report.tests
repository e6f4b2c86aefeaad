import calls { Seen }
import test_tabs { BrowserTab, css, open_tab }
import server/scenarios { TestClient, anonymous, checkpoint, kill, start, wait }
import ../share/places { Placed }
import ./clients { disable_as, id_of, joined, mail_to, signed_in }
import ./confirming
import ./consultations
import ./main { play }
import ./points
import ./scenes {
  Scene, account_for_all, answer_points, at_hui, consents, correcting, drains, get_ready,
  make_linked_record, make_record, opened_by, put, quote, raising, said_by, set_consent,
  try_to_publish, tuna_quoted, with_points,
}
import ./sorting
import ./themes

with scenarios, test_tabs

test "a visitor reads a report that accounts for every point" {
  play(() => {
    (scene, hine, _) = with_points()
    mere = joined("Mere")
    for text in ["Never mind.", "Open the gate."] { _ = mere.send(raising(scene.id, text)) }
    mere.send(Server.points.withdraw(scene.id, 4))
    water = get_ready(scene, hine)
    _ = scene.staff.send(Server.themes.add(scene.id, "Unused"))
    gates = answer_points(scene, [5], title: "Access", response: "It opens in May.")
    scene.staff.send(Server.themes.move(scene.id, gates, water))
    expect try_to_publish(scene) == ""

    tab = open_tab("/")
    tab.click("Read the report on River plan")
    expect tab.texts(css(".totals dt"))
      == ["Contributors", "Points raised", "Answered", "Set aside", "Withdrawn"]
    expect tab.texts(css(".totals dd")) == ["Fewer than 5", "5", "3", "1", "1"]
    expect tab.texts(css("section h2")) == ["Access", "Water", "Every point raised"]
    expect tab.texts(css(".response h3"))
      == ["The council's response to point 5", "The council's response to points 1 and 2"]
    expect tab.texts(css(".response p")) == ["It opens in May.", "We will not build it."]
    expect tab.texts(css(".quoted-paragraph"))
      == ["One marae said: “{tuna_quoted}” (Hine) Others agreed."]
    expect tab.texts(css("td .wraps")).chunks(3).map(row => row.join(" | ")) == [
      "1 | Answered | Under “Water”",
      "2 | Answered | Under “Water”",
      "3 | Set aside | Passed to the roading team.",
      "4 | Withdrawn | By the person who raised it",
      "5 | Answered | Under “Access”",
    ]
    for private in [drains, "tuna", "Tama", "Mere", "Te Puna", "You raised"] {
      expect not tab.screen().contains(private)
    }
  })
}

test "a contributor is told which of a report's points are theirs, and gets the final answers" {
  play(() => {
    (scene, hine, _) = with_points()
    _ = get_ready(scene, hine)
    expect open_tab("/reports/{scene.id}").is_visible("This report hasn't been published yet.")
    expect try_to_publish(scene) == ""

    tab = hine.open_tab("/reports/{scene.id}")
    expect tab.is_visible("You raised points 1 and 3. Only you see this note.")
    tab.click("See what became of your kōrero")
    expect tab.texts(css(".outcome strong")) == ["Answered under “Water”", "Set aside"]
    expect not tab.is_visible("Withdraw point 1")
    tab.click("See the quotation of point 1")
    expect not tab.is_visible("Decline")
  })
}

test "a long report has every point on the page at once, for a reader to find or copy" {
  set_time_limit(2m)
  play(() => {
    (scene, hine, tama) = with_points()
    var later = List<Placed>()
    for _ in 4..=150 {
      number = tama.send(raising(scene.id, "Plant the banks."))
      later.push(Placed { number, place: :unsorted })
    }

    scene.staff.send(
      Server.sorting.move(scene.id, Seen.of(later), :set_aside("For the parks plan."))
    )
    _ = get_ready(scene, hine)
    expect try_to_publish(scene) == ""
    tab = open_tab("/reports/{scene.id}")
    expect tab.texts(css("td:first-child .wraps")) == List.filled_by(150, i => "{i + 1}")
  })
}

// A closed consultation with six points that are set aside, from this many people.
fn with_contributors(count: Int) -> Scene {
  scene = opened_by(signed_in("admin"))
  people = List.filled_by(count, i => joined("person{i}of{count}"))
  for i in 0..6 {
    put(
      scene,
      people[i % count].send(raising(scene.id, "Plant the banks.")),
      :set_aside("For the parks plan."),
    )
  }

  scene.staff.send(Server.consultations.close_now(scene.id))
  scene
}

test "a report and its preview only count their contributors from five" {
  (count, shown, sent) =
    each((1, "Fewer than 5", none), (4, "Fewer than 5", none), (5, "5", some(5)))
  play(() => {
    scene = with_contributors(count)
    expect scene.staff.open_tab("/desk/{scene.id}/report").texts(css(".totals dd"))[0] == shown
    expect try_to_publish(scene) == ""
    expect open_tab("/reports/{scene.id}").texts(css(".totals dd"))[0] == shown
    expect anonymous().send(Server.report.published(scene.id)).contributor_count == sent
  })
}

test "a response's heading lists ten points, and only counts eleven" {
  play(() => {
    (scene, _, tama) = with_points()
    water = account_for_all(scene)
    for _ in 4..=10 { _ = tama.send(raising(scene.id, "Plant the banks.")) }
    for number in 3..=10 { put(scene, number, :in_theme(water)) }
    tab = scene.staff.open_tab("/desk/{scene.id}/report")
    expect tab.texts(css(".response h3"))
      == ["The council's response to points 1, 2, 3, 4, 5, 6, 7, 8, 9 and 10"]

    put(scene, tama.send(raising(scene.id, "Open the gate.")), :in_theme(water))
    wait(5s)
    expect tab.texts(css(".response h3")) == ["The council's response to 11 points"]
    expect tab.texts(css("td:first-child .wraps")) == List.filled_by(11, i => "{i + 1}")
  })
}

type PointCount = Int where 11 <= it <= 120

test "no heading grows with its points, and their author is still told each number" (
  count: PointCount,
) {
  set_time_limit(2m)
  play(() => {
    (scene, hine, tama) = with_points()
    numbers = List.filled_by(count, _ => tama.send(raising(scene.id, "Plant the banks.")))
    placed = numbers.map(number => Placed { number, place: :unsorted })
    scene.staff.send(
      Server.sorting.move(scene.id, Seen.of(placed), :in_theme(get_ready(scene, hine)))
    )
    expect try_to_publish(scene) == ""
    tab = tama.open_tab("/reports/{scene.id}")
    expect tab.texts(css(".report :is(h1, h2, h3)")).all(heading => heading.size <= 40)
    expect tab.texts(css(".response h3")) == ["The council's response to {count + 2} points"]
    expect tab.has_text(css(".request"), numbers[..count - 1].map(it => "{it}").join(", "))
  })
}

// ## Records

test "the totals count standing records, and a speaker once they've confirmed one" {
  play(() => {
    (scene, hine, tama) = at_hui()
    mere = joined("Mere")
    Scene { id, staff } = scene
    for person in [copy hine, tama, joined("Ana"), joined("Pita")] {
      _ = person.send(raising(id, "Plant the banks."))
    }

    for name in ["Mere", "Mere", "Mere", "Hine"] { _ = make_linked_record(scene, name) }
    _ = make_record(scene, said_by("Rewi"))
    tab = staff.open_tab("/desk/{id}/report")
    expect tab.texts(css(".totals dt")).join(", ")
      == "Contributors, Points raised, Answered, Set aside, Withdrawn, Recorded by staff, Not confirmed"
    expect tab.texts(css(".totals dd")) == ["Fewer than 5", "9", "0", "0", "0", "5", "5"]

    for (speaker, call, totals) in [
      (copy hine, Server.confirming.confirm(id, 8), "Fewer than 5, 9, 0, 0, 0, 5, 4"),
      (copy mere, Server.confirming.confirm(id, 5), "5, 9, 0, 0, 0, 5, 3"),
      (copy mere, Server.points.withdraw(id, 6), "5, 9, 0, 0, 1, 4, 2"),
    ] {
      speaker.send(call)
      wait(5s)
      expect tab.texts(css(".totals dd")).join(", ") == totals
    }

    expect tab.texts(css("td .wraps")).chunks(4).map(row => row.join(" | "))[3..7] == [
      "4 | Not sorted |  | ",
      "5 | Not sorted |  | Recorded by staff, confirmed by its speaker",
      "6 | Withdrawn | By the person who raised it | ",
      "7 | Not sorted |  | Recorded by staff, not confirmed",
    ]
    expect mere.send(Server.points.my_numbers(id)) == [5]
  })
}

test "a speaker who withdraws their only record is counted just if they'd confirmed it" {
  (confirms, shown) = each((true, "5"), (false, "Fewer than 5"))
  play(() => {
    (scene, mere) = (with_contributors(4), joined("Mere"))
    number = make_linked_record(scene, "Mere")
    if confirms { mere.send(Server.confirming.confirm(scene.id, number)) }
    mere.send(Server.points.withdraw(scene.id, number))
    tab = scene.staff.open_tab("/desk/{scene.id}/report")
    expect tab.texts(css(".totals dd")) == [shown, "7", "0", "6", "1"]
    expect tab.texts(css("article.report")).map(text => text.contains("Record")) == [false]
  })
}

test "unconfirmed records are a warning, and the report says what they are and no more" {
  play(() => {
    (scene, _, _) = at_hui()
    Scene { id, staff } = scene
    _ = (make_record(scene, said_by("Rewi")), make_linked_record(scene, "Hine"))
    staff.send(Server.consultations.close_now(id))
    expect try_to_publish(scene) == "Point 1 hasn't been answered or set aside."
    water = answer_points(scene, [1])
    expect try_to_publish(scene) == "Point 2 hasn't been answered or set aside."
    put(scene, 2, :in_theme(water))

    office = staff.open_tab("/desk/{id}/checklist")
    expect office.texts(css(".verdict")) == ["Done", "Done", "Done", "Warning"]
    expect office.texts(css(".unconfirmed small")) == ["Point 1, from Rewi", "Point 2, from Hine"]
    office.click("Read the report")
    office.click("Publish")
    expect office.has_text(css("dialog"), "2 records aren't confirmed")
    office.click("Publish it")

    expect open_tab("/reports/{id}").texts(css("td .wraps")).chunks(4).map(it => it.join(" | "))
      == [
        "1 | Answered | Under “Water” | Recorded by staff, not confirmed",
        "2 | Answered | Under “Water” | Recorded by staff, not confirmed",
      ]
    sent = anonymous().post_call(Server.report.published(id))
    expect ["Rewi", "Hine", "clerk", "tuna", "Te Puna", "02-28"].all(it => not sent.contains(it))
  })
}

test "a confirmation stops a publish that was decided on the old count" {
  play(() => {
    (scene, hine, _) = at_hui()
    _ = answer_points(scene, [make_linked_record(scene, "Hine")])
    scene.staff.send(Server.consultations.close_now(scene.id))
    office = scene.staff.open_tab("/desk/{scene.id}/report")
    office.click("Publish")
    expect office.has_text(css("dialog"), "1 record isn't confirmed")
    hine.send(Server.confirming.confirm(scene.id, 1))
    wait(5s)
    office.click("Publish it")
    expect office.has_text(css("body"), "has changed since")
    office.click("Publish")
    expect office.is_visible("Anyone will be able to read it, and it can never be changed.")
  })
}

// ## How many people raised each theme

// "Water" has points 1 to 8 from Hine, and 9 to 12 from Tama, Mere, Rewi and Aroha. "Access" has
// points 13 to 18, from those four, Pita and Kiri. This returns Hine and the id of "Water" too.
fn with_two_themes() -> (Scene, TestClient, Text) {
  (scene, hine, tama) = at_hui()
  id = scene.id
  others = [tama] + ["Mere", "Rewi", "Aroha", "Pita", "Kiri"].map(name => joined(name))
  for person in List.filled(8, hine) + others[..4] + others {
    _ = person.send(raising(id, "Plant the banks."))
  }

  water = answer_points(scene, List.filled_by(12, i => i + 1))
  _ = answer_points(scene, List.filled_by(6, i => i + 13), title: "Access")
  (scene, hine, water)
}

fn preview_of(scene: Scene) -> BrowserTab { scene.staff.open_tab("/desk/{scene.id}/report") }

// Each section's line, once the tab has caught up.
fn lines(tab: BrowserTab) -> List<Text> {
  wait(5s)
  tab.texts(css(".response h3 + .raised-by"))
}

fn theme_rows(scene: Scene) -> List<Text> {
  scene.staff.open_tab("/desk/{scene.id}/themes").texts(css(".theme-row small"))
}

fn expect_two_themes(tab: BrowserTab) {
  expect tab.texts(css(".response h3"))[0] == "The council's response to 12 points"
  expect lines(tab) == ["Raised by 5 contributors.", "Raised by 6 contributors."]
  expect tab.texts(css(".totals dd"))[..2] == ["7", "18"]
  expect tab.has_text(
    css("article.report"),
    "how to be named. A contributor may be counted under more than one theme.",
  )
}

test "each section counts its people once, in the preview and the report, and after a restart" {
  play(() => {
    (scene, _, _) = with_two_themes()
    expect_two_themes(preview_of(scene))
    scene.staff.send(Server.consultations.close_now(scene.id))
    expect try_to_publish(scene) == ""
    expect_two_themes(open_tab("/reports/{scene.id}"))
    kill()
    start([])
    expect_two_themes(open_tab("/reports/{scene.id}"))
  })
}

test "staff's list and the preview both follow a point that's moved" {
  play(() => {
    (scene, _, water) = with_two_themes()
    _ = scene.staff.send(Server.themes.add(scene.id, "Cost"))
    tab = preview_of(scene)
    expect theme_rows(scene)
      == ["12 points, 5 contributors", "6 points, 6 contributors", "0 points"]
    expect tab.texts(css("section h2")) == ["Water", "Access", "Every point raised"]

    put(scene, 17, :in_theme(water))
    expect theme_rows(scene)
      == ["13 points, 6 contributors", "5 points, 5 contributors", "0 points"]
    expect lines(tab) == ["Raised by 6 contributors.", "Raised by 5 contributors."]
    expect tab.texts(css(".totals dd"))[0] == "7"
  })
}

test "a section counts a disabled account, but no point that has left its theme" {
  play(() => {
    (scene, hine, _) = with_two_themes()
    tab = preview_of(scene)
    hine.send(Server.points.withdraw(scene.id, 1))
    put(scene, 2, :set_aside("For the parks plan."))
    disable_as(scene.staff, id_of(scene.staff, "Pita"))
    expect lines(tab) == ["Raised by 5 contributors.", "Raised by 6 contributors."]

    signed_in("Kiri").send(Server.points.withdraw(scene.id, 18))
    expect lines(tab) == ["Raised by 5 contributors.", "Raised by 5 contributors."]
    expect tab.texts(css(".totals dd"))[0] == "7"
  })
}

test "a record counts its speaker in a section once they've confirmed it" {
  play(() => {
    (scene, hine, water) = with_two_themes()
    (pitas, hines) = (make_linked_record(scene, "Pita"), make_linked_record(scene, "Hine"))
    for number in [pitas, hines, make_record(scene, said_by("Koro"))] {
      put(scene, number, :in_theme(water))
    }

    tab = preview_of(scene)
    expect lines(tab) == [
      "Raised by 5 contributors. 3 of its points were recorded by staff and not confirmed.",
      "Raised by 6 contributors.",
    ]
    signed_in("Pita").send(Server.confirming.confirm(scene.id, pitas))
    expect lines(tab)[0]
      == "Raised by 6 contributors. 2 of its points were recorded by staff and not confirmed."
    hine.send(Server.confirming.confirm(scene.id, hines))
    expect lines(tab)[0]
      == "Raised by 6 contributors. 1 of its points was recorded by staff and not confirmed."
  })
}

test "a section of nothing but unconfirmed records says only that" {
  play(() => {
    (scene, _, _) = with_two_themes()
    sacred = scene.staff.send(Server.themes.add(scene.id, "Wāhi tapu"))
    for _ in 0..2 {
      put(scene, make_record(scene, said_by("Koro")), :in_theme(sacred))
    }

    tab = preview_of(scene)
    expect lines(tab)[2] == "2 of its points were recorded by staff and not confirmed."
    expect theme_rows(scene)[2] == "2 points"

    put(scene, 1, :in_theme(sacred))
    expect lines(tab)[2]
      == "Raised by fewer than 5 contributors. 2 of its points were recorded by staff and not confirmed."
  })
}

test "a change in a section's line cancels no approval" {
  play(() => {
    (scene, hine, water) = with_two_themes()
    quote(scene, 1)
    set_consent(scene, hine, :approved("Hine"))
    tab = preview_of(scene)
    wait(20s)
    (since, number) = (checkpoint(), make_linked_record(scene, "Kiri"))
    put(scene, number, :in_theme(water))
    expect lines(tab)[0]
      == "Raised by 5 contributors. 1 of its points was recorded by staff and not confirmed."
    expect consents(scene.staff, scene.id) == [:approved("Hine")]

    _ = signed_in("Kiri").send(correcting(scene.id, number, "The tuna are back."))
    expect lines(tab)[0] == "Raised by 5 contributors."
    expect consents(scene.staff, scene.id) == [:approved("Hine")]

    put(scene, number, :in_theme(water))
    expect lines(tab)[0] == "Raised by 6 contributors."
    expect consents(scene.staff, scene.id) == [:approved("Hine")]
    expect mail_to("Hine", since).is_empty()
  })
}

// With only Hine's points left in it, an exact count would say who gave the unnamed quotation.
test "a section only counts its contributors from five, though its report has seven" {
  (last_kept, row) = each((8, "8 points, 1 contributor"), (11, "11 points, 4 contributors"))
  play(() => {
    (scene, hine, _) = with_two_themes()
    for number in last_kept + 1..=12 { put(scene, number, :set_aside("For the parks plan.")) }
    for (number, credit) in [(1, "Hine"), (2, "")] {
      quote(scene, number)
      set_consent(scene, hine, :approved(credit), number: number)
    }

    shown: List<Text> = ["Raised by fewer than 5 contributors.", "Raised by 6 contributors."]
    expect lines(preview_of(scene)) == shown and theme_rows(scene)[0] == row
    scene.staff.send(Server.consultations.close_now(scene.id))
    expect try_to_publish(scene) == ""
    expect lines(open_tab("/reports/{scene.id}")) == shown
    sent = anonymous().send(Server.report.published(scene.id))
    expect sent.sections.map(it => it.contributor_count) == [none, some(6)]
  })
}
