import calls { Edit }
import test_tabs { css }
import server/scenarios { TestClient }
import ./clients { joined, signed_in }
import ./consultations { Details }
import ./main { play }
import ./recording { NewRecord }
import ./scenes {
  Scene, account_for_all, ask_hine, at_hui, make_record, opened_by, put, quote, raising, rewrite,
  river_plan, said_by, set_consent, try_to_publish, tuna, with_points, with_quoted_point,
}
import ./sorting
import ./themes

with scenarios

test "staff can't paste a point into any of the report's own text" {
  play(() => {
    (scene, _, _) = with_points()
    water = ask_hine(scene)
    refusal = "“The tuna are gone from our awa and we do” is from point 1 of “River plan”. Put it in your own words, or ask to quote it."
    expect scene.staff.send(Server.themes.add(scene.id, tuna)) fails e and e.message == refusal
    expect rewrite(scene, water, it => { it.summary = tuna }) fails e and e.message == refusal
    expect rewrite(scene, water, it => { it.response = tuna }) fails e and e.message == refusal
    expect quote(scene, 1, it => { it.lead_in = tuna }) fails e and e.message == refusal
    expect quote(scene, 1, it => { it.follow_on = tuna }) fails e and e.message == refusal
    expect put(scene, 2, :set_aside(tuna)) fails e and e.message == refusal
  })
}

test "a contributor who repeats a draft response doesn't stop staff from editing it" {
  play(() => {
    (scene, _, tama) = with_points()
    water = account_for_all(scene)
    response = "The council will end the discharge to the river before the end of 2032."
    rewrite(scene, water, it => { it.response = response })
    _ = tama.send(raising(scene.id, "{response} That's too slow."))
    rewrite(scene, water, it => { it.response = "{response} We'll try for sooner." })
  })
}

const urupa = "Our whānau urupā lies north of the old pā beside the second bend of the awa."

fn coast_plan() -> Details { Details { ..river_plan(), title: "Coast plan" } }

test "a point can't become a new consultation's question, or another one's summary" {
  play(() => {
    (scene, hine, _) = with_points()
    _ = hine.send(raising(scene.id, urupa))
    if each(true, false) {
      opening = Server.consultations.open(Details { ..coast_plan(), question: urupa })
      expect scene.staff.send(opening) fails e and e.kind is :invalid
    } else {
      coast = opened_by(scene.staff, asked: coast_plan())
      dunes = coast.staff.send(Server.themes.add(coast.id, "Dunes"))
      expect rewrite(coast, dunes, it => { it.summary = urupa }) fails e and e.kind is :invalid
    }
  })
}

// Each place where staff write.
type Slot =
  | new_title
  | new_question
  | changed_title
  | changed_question
  | new_heading
  | heading
  | summary
  | response
  | lead_in
  | follow_on
  | reason

// In a Desk, point 1 is under a theme and point 2 isn't sorted. The consultation
// `empty_id` has no points.
data Desk { scene: Scene, theme_id: Text, empty_id: Text }

fn coast_desk(staff: TestClient, tama: TestClient) -> Desk {
  (scene, theme_id) = with_quoted_point(staff, tama, asked: coast_plan())
  _ = tama.send(raising(scene.id, "Open the gate.", asked: coast_plan()))
  Desk { scene, theme_id, empty_id: opened_by(staff, asked: coast_plan()).id }
}

fn Desk.save(self, slot: Slot, text: Str) {
  staff = @scene.staff
  was = staff.send(Server.consultations.one(@empty_id)).details
  match slot {
    :new_title => _ = staff.send(Server.consultations.open(Details { ..coast_plan(), title: text }))
    :new_question =>
      _ = staff.send(Server.consultations.open(Details { ..coast_plan(), question: text }))
    :changed_title => _ = staff.send(Server.consultations.change(@empty_id, Edit.of(was, Details {
      ..was,
      title: text,
    })))
    :changed_question => _ = staff.send(
      Server.consultations.change(@empty_id, Edit.of(was, Details { ..was, question: text }))
    )
    :new_heading => _ = staff.send(Server.themes.add(@scene.id, text))
    :heading => rewrite(@scene, @theme_id, it => { it.title = text })
    :summary => rewrite(@scene, @theme_id, it => { it.summary = text })
    :response => rewrite(@scene, @theme_id, it => { it.response = text })
    :lead_in => quote(@scene, 1, it => { it.lead_in = text })
    :follow_on => quote(@scene, 1, it => { it.follow_on = text })
    :reason => put(@scene, 2, :set_aside(text))
  }
}

test "ten words of a point are refused everywhere, even once it's published, and nine aren't" {
  play(() => {
    (staff, hine, tama) = (signed_in("admin"), joined("Hine"), joined("Tama"))
    (river, _) = with_quoted_point(staff, hine, text: urupa)
    set_consent(river, hine, :approved("Hine"))
    staff.send(Server.consultations.close_now(river.id))
    if each(false, true) { expect try_to_publish(river) == "" }
    coast = coast_desk(staff, tama)
    id = coast.scene.id
    asked = staff.send(Server.consultations.list())
    (listed, points) = (staff.send(Server.themes.list(id)), staff.send(Server.sorting.list(id)))
    for slot in Slot.all {
      expect coast.save(slot, urupa) fails e and e.message.contains("point 1 of “River plan”")
    }

    expect staff.send(Server.consultations.list()) == asked
    expect staff.send(Server.themes.list(id)) == listed
      and staff.send(Server.sorting.list(id)) == points
    for slot in Slot.all {
      coast.save(slot, "{slot.name}: Our whānau urupā lies north of the old pā")
    }
  })
}

test "the form for a new consultation says where its words came from" with test_tabs {
  play(() => {
    (river, _) = with_quoted_point(signed_in("admin"), joined("Hine"), text: urupa)
    tab = river.staff.open_tab("/new")
    tab.type("Title", "Coast plan")
    tab.type("What the council is asking", urupa)
    tab.type("Last day to raise a point", "2027-03-12")
    tab.click("Open the consultation")
    expect tab.has_text(css("form"), "is from point 1 of “River plan”")
  })
}

test "a record's words are protected, and recording them again doesn't make them the council's" {
  play(() => {
    (river, _, tama) = at_hui()
    expect make_record(river, said_by("Rewi", text: urupa)) == 1
    (coast, water) =
      (coast_desk(river.staff, tama), river.staff.send(Server.themes.add(river.id, "Water")))
    for number in [2, 3] {
      expect rewrite(river, water, it => { it.summary = urupa }) fails e
        and e.message.contains("point 1 of “River plan”")
      expect coast.save(:summary, urupa) fails e and e.message.contains("point 1 of “River plan”")

      // Nor do a record's other fields.
      again = NewRecord { ..said_by(urupa, text: urupa), speaks_for: urupa, occasion: urupa }
      expect make_record(river, again) == number
    }
  })
}

// ## The council's own words

test "a contributor who repeats a reason doesn't stop staff from giving it to others" {
  play(() => {
    (scene, hine, tama) = with_points()
    coast = coast_desk(scene.staff, tama)
    reason = "This is a matter for the regional council, and we have passed it on to them."
    her_own = "They say that the stopbank is yours and that you must fix it."
    put(scene, 3, :set_aside(reason))
    _ = hine.send(raising(scene.id, "You told me: {reason} {her_own}"))
    put(scene, 2, :set_aside(reason))
    coast.save(:reason, reason)
    expect put(scene, 2, :set_aside(her_own)) fails e and e.message.contains("point 4 of")
  })
}

test "whatever staff have saved can be used anywhere else, after a point has repeated it" {
  set_time_limit(2m)
  first = Slot.all[each(0..Slot.all.size)]
  play(() => {
    (scene, hine, tama) = with_points()
    (coast, harbour) = (coast_desk(scene.staff, tama), coast_desk(scene.staff, tama))
    for next in Slot.all {
      text = List.filled_by(10, i => "w{Int(next)}x{i}").join(" ")
      coast.save(first, text)
      _ = hine.send(raising(scene.id, "You said {text} to us."))
      harbour.save(next, text)
    }
  })
}

test "wording stops being the council's once it no longer stands anywhere" {
  play(() => {
    (scene, hine, tama) = with_points()
    _ = ask_hine(scene)
    lead_in = "We heard the same thing from every marae that is on the river:"
    quote(scene, 1, it => { it.lead_in = lead_in })
    set_consent(scene, hine, :approved("Hine"))
    _ = tama.send(raising(scene.id, lead_in))
    quote(scene, 1, it => { it.lead_in = "We heard:" })
    expect put(scene, 2, :set_aside(lead_in)) fails e and e.message.contains("point 4 of")
  })
}
