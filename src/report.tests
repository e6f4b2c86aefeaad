import calls { Seen }
import test_tabs { css, open_tab }
import server/scenarios { anonymous, wait }
import ./account { joined, signed_in }
import ./consultations { river_plan }
import ./main { play }
import ./points { Scene, drains, raising, with_points }
import ./publishing { get_ready, try_to_publish }
import ./quoting { tuna_quoted }
import ./sorting { Placed, answer_all, put }
import ./themes { rewrite }

with scenarios, test_tabs

test "a visitor reads a report that accounts for every point" {
  play(() => {
    scene = with_points()
    mere = joined("Mere")
    for text in ["Never mind.", "Open the gate."] { _ = mere.send(raising(scene.id, text)) }
    mere.send(Server.points.withdraw(scene.id, 4))
    water = get_ready(scene)
    _ = scene.staff.send(Server.themes.add(scene.id, "Unused"))
    gates = scene.staff.send(Server.themes.add(scene.id, "Access"))
    put(scene, 5, :in_theme(gates))
    rewrite(scene, gates, writing => { writing.response = "It opens in May." })
    scene.staff.send(Server.themes.move(scene.id, gates, water))
    expect try_to_publish(scene) == ""

    tab = open_tab("/")
    tab.click("Read the report on River plan")
    expect tab.texts(css(".totals dt"))
      == ["Contributors", "Points raised", "Answered", "Set aside", "Withdrawn"]
    expect tab.texts(css(".totals dd")) == ["Fewer than 5", "5", "3", "1", "1"]
    expect tab.texts(css("section h2")) == ["Access", "Water", "Every point raised"]
    expect tab.texts(css(".response h3"))
      == ["The council's response to point 5", "The council's response to points 1 and 2"]
    expect tab.texts(css(".response p")) == ["It opens in May.", "We will not build it."]
    expect tab.texts(css(".quoted-paragraph"))
      == ["One marae said: “{tuna_quoted}” (Hine) Others agreed."]
    expect tab.texts(css("td .wraps")).chunks(3).map(row => row.join(" | ")) == [
      "1 | Answered | Under “Water”",
      "2 | Answered | Under “Water”",
      "3 | Set aside | Passed to the roading team.",
      "4 | Withdrawn | By the person who raised it",
      "5 | Answered | Under “Access”",
    ]
    for private in [drains, "tuna", "Tama", "Mere", "Te Puna", "You raised"] {
      expect not tab.screen().contains(private)
    }
  })
}

test "a contributor is told which of a report's points are theirs, and gets the final answers" {
  play(() => {
    scene = with_points()
    _ = get_ready(scene)
    expect open_tab("/reports/{scene.id}").is_visible("This report hasn't been published yet.")
    expect try_to_publish(scene) == ""

    tab = scene.hine.open_tab("/reports/{scene.id}")
    expect tab.is_visible("You raised points 1 and 3. Only you see this note.")
    tab.click("See what became of your kōrero")
    expect tab.texts(css(".outcome strong")) == ["Answered under “Water”", "Set aside"]
    expect not tab.is_visible("Withdraw point 1")
    tab.click("See the quotation of point 1")
    expect not tab.is_visible("Decline")
  })
}

test "a long report has every point on the page at once, for a reader to find or copy" {
  set_time_limit(2m)
  play(() => {
    scene = with_points()
    var later = List<Placed>()
    for _ in 4..=150 {
      number = scene.tama.send(raising(scene.id, "Plant the banks."))
      later.push(Placed { number, place: :unsorted })
    }

    scene.staff.send(
      Server.sorting.move(scene.id, Seen.of(later), :set_aside("For the parks plan."))
    )
    _ = get_ready(scene)
    expect try_to_publish(scene) == ""
    tab = open_tab("/reports/{scene.id}")
    expect tab.texts(css("td:first-child .wraps")) == List.filled_by(150, i => "{i + 1}")
  })
}

// A closed consultation with six points that are set aside, from this many people.
fn with_contributors(count: Int) -> Scene {
  staff = signed_in("admin")
  id = staff.send(Server.consultations.open(river_plan()))
  scene = Scene { id, staff, hine: anonymous(), tama: anonymous() }
  people = List.filled_by(count, i => joined("person{i}of{count}"))
  for i in 0..6 {
    put(
      scene,
      people[i % count].send(raising(id, "Plant the banks.")),
      :set_aside("For the parks plan."),
    )
  }

  scene.staff.send(Server.consultations.close_now(id))
  scene
}

test "a report and its preview only count their contributors from five" {
  (count, shown, sent) =
    each((1, "Fewer than 5", none), (4, "Fewer than 5", none), (5, "5", some(5)))
  play(() => {
    scene = with_contributors(count)
    expect scene.staff.open_tab("/desk/{scene.id}/report").texts(css(".totals dd"))[0] == shown
    expect try_to_publish(scene) == ""
    expect open_tab("/reports/{scene.id}").texts(css(".totals dd"))[0] == shown
    expect anonymous().send(Server.report.published(scene.id)).contributor_count == sent
  })
}

test "a response's heading lists ten points, and only counts eleven" {
  play(() => {
    scene = with_points()
    water = answer_all(scene)
    for _ in 4..=10 { _ = scene.tama.send(raising(scene.id, "Plant the banks.")) }
    for number in 3..=10 { put(scene, number, :in_theme(water)) }
    tab = scene.staff.open_tab("/desk/{scene.id}/report")
    expect tab.texts(css(".response h3"))
      == ["The council's response to points 1, 2, 3, 4, 5, 6, 7, 8, 9 and 10"]

    put(scene, scene.tama.send(raising(scene.id, "Open the gate.")), :in_theme(water))
    wait(5s)
    expect tab.texts(css(".response h3")) == ["The council's response to 11 points"]
    expect tab.texts(css("td:first-child .wraps")) == List.filled_by(11, i => "{i + 1}")
  })
}

type PointCount = Int where 11 <= it <= 120

test "no heading grows with its points, and their author is still told each number" (
  count: PointCount,
) {
  set_time_limit(2m)
  play(() => {
    scene = with_points()
    numbers = List.filled_by(count, _ => scene.tama.send(raising(scene.id, "Plant the banks.")))
    placed = numbers.map(number => Placed { number, place: :unsorted })
    scene.staff.send(Server.sorting.move(scene.id, Seen.of(placed), :in_theme(get_ready(scene))))
    expect try_to_publish(scene) == ""
    tab = scene.tama.open_tab("/reports/{scene.id}")
    expect tab.texts(css(".report :is(h1, h2, h3)")).all(heading => heading.size <= 40)
    expect tab.texts(css(".response h3")) == ["The council's response to {count + 2} points"]
    expect tab.has_text(css(".request"), numbers[..count - 1].map(it => "{it}").join(", "))
  })
}
