import calls { Edit, Seen }
import server/access_test { Customer }
import server/request_search
import server/scenarios { TestClient, anonymous }
import server/two_worlds
import ../share/places { Placed }
import ./approvals
import ./clients { id_of, invited, joined, signed_in }
import ./confirming
import ./consultations
import ./main { play }
import ./paragraphs { Paragraph, Proposal }
import ./people
import ./points
import ./quoting
import ./recording { NewRecord }
import ./saved_rows { Passage }
import ./scenes {
  Scene, account_for_all, ask_hine, correcting, drains, get_ready, make_linked_record, make_record,
  march, opened_by, parking, publishing_call, put, quote, raising, recording_call, river_plan,
  said_by, set_consent, shown_to, try_to_publish, tuna, tuna_quoted, with_points, with_quoted_point,
}
import ./sorting
import ./themes

// This finds each export by itself, and fails if a contributor can see or change what's another's,
// or use what's only for staff. What the app means to share is listed.
test "each route keeps users apart" with scenarios {
  set_time_limit(5m)
  access_test.run(play, set_up_users, [
    :shared("/_calls/account/join"),
    :shared("/_calls/reset/*"),
    :shared("/_calls/consultations/list"),
    :shared("/_calls/consultations/one"),
    :shared("/_calls/report/published"),
    :shared_input("/_calls/points/raise", "consultation_id"),  // Anyone may answer a consultation.
  ])
}

// Some rules are only checked as the server runs, so a mutation that forgot one would give a 500.
test "no request breaks a rule or panics" (seed: request_search.Seed) with scenarios {
  set_time_limit(5m)

  // The search can't come by a mailed code or an open invitation. reset.tests and people.tests
  // have those two calls.
  out_of_reach: [Str] = ["POST /_calls/reset/set_password", "POST /_calls/people/withdraw"]
  request_search.run(play, seed, set_up_users, except: out_of_reach, requests: 300)
}

// ## Secrets
// Each of these tests plays a scene twice, changing only a secret, and fails if any route then
// sends an outsider something different.

test "only staff can tell what a member's email address is" with scenarios {
  set_time_limit(5m)
  two_worlds.run(play, worlds => {
    (admin, (bo, _)) = (signed_in("admin"), invited("bo"))
    _ = worlds.secretly_either(
      owner: admin,
      outsiders: [copy bo, anonymous()],
      () => admin.post_call(Server.people.invite("Ann", "ann@example.com", :contributor)),
      () => admin.post_call(Server.people.invite("Ann", "amy@example.com", :contributor)),
    )
    pry(bo, admin.send(Server.consultations.open(river_plan())), 1)
  })
}

test "only staff can tell what a point says, even once the report is out" with scenarios {
  set_time_limit(5m)
  two_worlds.run(play, worlds => {
    (scene, hine, tama) = with_points()
    _ = worlds.secretly_either(
      owner: hine,
      outsiders: [copy tama, anonymous()],
      () => hine.post_call(raising(scene.id, "The urupā is north")),
      () => hine.post_call(raising(scene.id, "The urupā is south")),
    )
    pry_until_published(scene, hine, tama, 4)
  })
}

test "only staff can tell whom a point speaks for, even once it's quoted" with scenarios {
  set_time_limit(5m)
  two_worlds.run(play, worlds => {
    (scene, hine, tama) = (opened_by(signed_in("admin")), joined("Hine"), joined("Tama"))
    id = scene.id
    _ = worlds.secretly_either(
      owner: hine,
      outsiders: [copy tama, anonymous()],
      () => hine.post_call(raising(id, tuna, speaks_for: "Ngāti Awa")),
      () => hine.post_call(raising(id, tuna)),
    )
    for text in [drains, parking] { _ = tama.send(raising(id, text)) }
    pry_until_published(scene, hine, tama, 1)
  })
}

// Hine and Mere each have a point in both worlds. In the next test, Mere only has one in one of
// them.
test "only staff can tell who raised a point, even once the report is out" with scenarios {
  set_time_limit(5m)
  two_worlds.run(play, worlds => {
    (scene, hine, tama) = with_points()
    mere = joined("Mere")
    put(scene, mere.send(raising(scene.id, "Plant the banks.")), :set_aside("For the parks plan."))
    complaint = raising(scene.id, "The council has ignored us.")
    _ = worlds.secretly_either(
      owner: scene.staff,
      outsiders: [copy tama, anonymous()],
      () => hine.post_call(complaint),
      () => mere.post_call(complaint),
    )
    pry_until_published(scene, hine, tama, 5)
  })
}

test "only staff can tell how many people answered, if it's fewer than five" with scenarios {
  set_time_limit(5m)
  two_worlds.run(play, worlds => {
    (scene, hine, tama) = with_points()
    mere = joined("Mere")
    complaint = raising(scene.id, "The council has ignored us.")
    _ = worlds.secretly_either(
      owner: scene.staff,
      outsiders: [copy tama, anonymous()],
      () => hine.post_call(complaint),
      () => mere.post_call(complaint),
    )
    pry_until_published(scene, hine, tama, 4)
  })
}

// Five people answer in both worlds, so the report gives its total. Two or three raise "Water".
test "only staff can tell how many people raised a theme, if it's fewer than five" with scenarios {
  set_time_limit(5m)
  two_worlds.run(play, worlds => {
    (scene, hine, tama) = with_points()
    others = ["Mere", "Ana", "Pita"].map(name => joined(name))
    for person in others {
      put(scene, person.send(raising(scene.id, "Plant the banks.")), :set_aside("Not ours."))
    }

    complaint = raising(scene.id, "The council has ignored us.")
    _ = worlds.secretly_either(
      owner: scene.staff,
      outsiders: [copy tama, anonymous()],
      () => hine.post_call(complaint),
      () => others[0].post_call(complaint),
    )
    pry_until_published(scene, hine, tama, 7)
  })
}

test "only staff can read the draft response to someone else's point" with scenarios {
  set_time_limit(5m)
  two_worlds.run(play, worlds => {
    (scene, hine, tama) = with_points()
    _ = account_for_all(scene)
    roads = scene.staff.send(Server.themes.add(scene.id, "Roads"))
    put(scene, 3, :in_theme(roads))
    was = scene.staff.send(Server.themes.one(scene.id, roads)).writing
    draft = themes.Writing { title: "Safety", summary: "It's a worry.", response: "We'll fix it." }
    _ = worlds.secretly(
      owner: hine,
      outsiders: [copy tama, anonymous()],
      () => scene.staff.post_call(Server.themes.write(scene.id, roads, Edit.of(was, draft))),
    )
    pry(tama, scene.id, 3)
  })
}

test "only staff can tell where someone else's point went in a draft, or why" with scenarios {
  set_time_limit(5m)
  two_worlds.run(play, worlds => {
    (scene, hine, tama) = with_points()
    water = scene.staff.send(Server.themes.add(scene.id, "Water"))
    put(scene, 2, :in_theme(water))
    hines = Seen<List<Placed>>.of([Placed { number: 1, place: :unsorted }])
    _ = worlds.secretly_either(
      owner: hine,
      outsiders: [copy tama, anonymous()],
      () => scene.staff.post_call(Server.sorting.move(scene.id, hines, :in_theme(water))),
      () => scene.staff.post_call(Server.sorting.move(scene.id, hines, :set_aside("Not ours."))),
    )
    pry(tama, scene.id, 1)
  })
}

test "only staff can tell whether someone has approved a quotation in a draft" with scenarios {
  set_time_limit(5m)
  two_worlds.run(play, worlds => {
    (scene, hine, tama) = with_points()
    _ = ask_hine(scene)
    seen = Seen.of(shown_to(scene, hine))
    _ = worlds.secretly_either(
      owner: hine,
      outsiders: [copy tama, anonymous()],
      () => hine.post_call(Server.approvals.approve(scene.id, 1, seen, "Hine")),
      () => hine.post_call(Server.approvals.decline(scene.id, 1, seen, "Kāo.")),
    )
    pry(tama, scene.id, 1)
  })
}

test "only staff and its speaker can tell what a record says, or who said it, where or when"
    with scenarios {
  set_time_limit(5m)
  two_worlds.run(play, worlds => {
    (scene, hine, tama) = with_points()
    hines = NewRecord { ..said_by("Hine"), account_id: id_of(scene.staff, "Hine") }
    rewis = NewRecord {
      text: "The urupā is north",
      speaker_name: "Rewi",
      speaks_for: "Ngāti Awa",
      occasion: "A letter",
      day: march(1),
    }

    _ = worlds.secretly_either(
      owner: scene.staff,
      outsiders: [copy tama, anonymous()],
      () => scene.staff.post_call(recording_call(scene.id, hines)),
      () => scene.staff.post_call(recording_call(scene.id, rewis)),
    )
    pry_until_published(scene, hine, tama, 4)
  })
}

test "someone who has disowned a record can't tell what its speaker makes of it" with scenarios {
  set_time_limit(5m)
  two_worlds.run(play, worlds => {
    (scene, hine, tama) = with_points()
    tama.send(Server.confirming.disown(scene.id, make_linked_record(scene, "Tama")))
    scene.staff.send(Server.recording.link(scene.id, 4, id_of(scene.staff, "Hine")))
    _ = worlds.secretly(
      owner: hine,
      outsiders: [copy tama, anonymous()],
      () => hine.post_call(correcting(scene.id, 4, "The urupā is north")),
    )
    pry(tama, scene.id, 4)
  })
}

// A contributor and a visitor make the calls whose arguments two_worlds can't find.
fn pry(contributor: TestClient, id: Str, number: Int) {
  meddle_with_point(contributor, id, number)
  _ = invited("rewi")  // The visitor sets a password, which takes a mailed code.
}

// They guess the paragraph in `ask_hine`, and Hine's answer, in case a refusal confirms a guess.
fn meddle_with_point(contributor: TestClient, id: Str, number: Int) {
  paragraph = Paragraph {
    heading: "Water",
    summary: "",
    lead_in: "One marae said:",
    quoted: tuna_quoted,
    follow_on: "Others agreed.",
  }

  guess = Seen.of(Proposal { paragraph, consent: :approved("Hine") })
  passage = Passage { lead_in: "They said:", kept: [true], follow_on: "" }
  unsorted = Seen<List<Placed>>.of([Placed { number, place: :unsorted }])
  for outsider in [copy contributor, anonymous()] {
    replies = [
      outsider.post_call(Server.approvals.approve(id, number, guess, "")),
      outsider.post_call(Server.approvals.decline(id, number, guess, "")),
      outsider.post_call(Server.points.withdraw(id, number)),
      outsider.post_call(Server.points.one_of_mine(id, number)),
      outsider.post_call(Server.quoting.save(id, number, Edit.of(passage, passage))),
      outsider.post_call(Server.quoting.remove(id, number, guess)),
      outsider.post_call(Server.sorting.move_to_new_theme(id, unsorted, "Mine")),
      outsider.post_call(recording_call(id, said_by("Rewi"))),
      outsider.post_call(Server.recording.link(id, number, "")),
      outsider.post_call(Server.confirming.confirm(id, number)),
      outsider.post_call(correcting(id, number, "Mine")),
      outsider.post_call(Server.confirming.disown(id, number)),
    ]
    expect replies.all(reply => 400 <= reply.status() < 500)
  }
}

// Outsiders pry into a point in the draft, and again in the report, which quotes Hine unnamed.
fn pry_until_published(scene: Scene, hine: TestClient, tama: TestClient, number: Int) {
  water = get_ready(scene, hine)
  put(scene, number, :in_theme(water))
  set_consent(scene, hine, :approved(""))
  meddle_with_point(tama, scene.id, number)
  expect try_to_publish(scene) == ""
  pry(tama, scene.id, number)
  for outsider in [copy tama, anonymous()] {
    expect 400 <= outsider.post_call(Server.themes.one(scene.id, water)).status() < 500
    expect 400 <= outsider.post_call(Server.sorting.in_theme(scene.id, water)).status() < 500
  }
}

// ## The access test's set-up

// List what a lower role may use after `except`, so that a route that's added later is refused too.
const only_for_admins = """
  /_calls/people/* except /_calls/people/list /_calls/people/invite /_calls/people/withdraw
  /_calls/people/record_count /_calls/people/approval_count /_calls/people/disable
  /_calls/people/enable
  """

// This is called for each of two users, on one server. If the test can't make an export work, it
// prints a line to add here, and a release waits for that.
fn set_up_users(name: Str) -> Customer {
  (user, signed_out, admin) = (joined(name), joined("old-{name}"), signed_in("admin"))
  expect signed_out.post("/_calls/sign_out", "").status() == 204
  ((clerk, clerk_id), (leaver, leaver_id)) =
    (invited("clerk-{name}"), invited("left-{name}", :staff))
  admin.send(Server.people.set_role(clerk_id, :staff))
  give_records(admin, user, name)
  quote_twice(admin, user, name)
  publish_empty_report(admin)
  Customer {
    people: [user],
    staff: [copy admin, copy clerk],  // They may see every user's data.
    staff_only: [
      "/_calls/people/*",
      "/_calls/consultations/open",
      "/_calls/consultations/for_staff",
      "/_calls/consultations/change",
      "/_calls/consultations/close_now",
      "/_calls/recording/*",
      "/_calls/themes/*",
      "/_calls/publishing/*",
      "/_calls/quoting/*",
      "/_calls/sorting/*",
    ],
    refused: [(signed_out, "/_calls/account/my_name"), (clerk, only_for_admins)],
    leavers: [(leaver, admin.new_call(Server.people.disable(leaver_id, Seen.of(0))))],
  }
}

// Gives a contributor a quotation that they decline and then approve, and one that's left waiting.
fn quote_twice(staff: TestClient, contributor: TestClient, name: Str) {
  (scene, _) =
    with_quoted_point(staff, contributor, text: "What {name} thinks", lead_in: "As {name} said:")
  quote(scene, 1, passage => { passage.kept[0] = false })
  set_consent(scene, contributor, :declined("Not {name}"))
  set_consent(scene, contributor, :approved(name))

  // The test can't make up this call, whose arguments have to agree with a saved theme.
  spare = themes.Writing { title: "Spare", summary: "", response: "" }
  spare_id = staff.send(Server.themes.add(scene.id, spare.title))
  staff.send(Server.themes.remove(scene.id, spare_id, Seen.of(spare)))

  _ = with_quoted_point(
    staff,
    contributor,
    text: "What else {name} thinks",
    lead_in: "As {name} added:",
  )
}

// Has a contributor confirm, correct and disown a record, and leaves one to confirm and one to
// link.
fn give_records(staff: TestClient, contributor: TestClient, name: Str) {
  scene = opened_by(staff)
  id = scene.id
  said = "What {name} said"
  for _ in 1..=3 { _ = make_linked_record(scene, name, text: said) }
  for _ in 4..=5 { _ = make_record(scene, said_by(name, text: said)) }
  staff.send(Server.recording.link(id, 4, id_of(staff, name)))
  contributor.send(Server.confirming.confirm(id, 1))
  _ = contributor.send(correcting(id, 2, "What {name} meant", was: said))
  contributor.send(Server.confirming.disown(id, 3))
}

fn publish_empty_report(staff: TestClient) {
  scene = opened_by(staff)
  staff.send(Server.consultations.close_now(scene.id))
  staff.send(publishing_call(scene))
}
