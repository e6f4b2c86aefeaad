import calls { Seen }
import server/access_test { Customer }
import server/scenarios { TestClient, anonymous }
import server/two_worlds
import ./account { joined, signed_in }
import ./consultations { river_plan }
import ./points { Scene, raising, with_points }
import ./publishing { get_ready, try_to_publish }
import ./quoting { ask_hine, hine_approves, requote, shown_to_hine }
import ./sorting { put }
import ./themes
import ./approvals
import ./main { play }
import ./people { invited }

// This finds each export by itself, and fails if a contributor can see or change what's another's,
// or use what's only for staff. What the app means to share is listed.
test "each route keeps users apart" with scenarios {
  set_time_limit(5m)
  access_test.run(play, set_up_users, [
    :shared("/_calls/account/join"),
    :shared("/_calls/reset/*"),
    :shared("/_calls/consultations/list"),
    :shared("/_calls/consultations/one"),
    :shared("/_calls/report/published"),
    :shared_input("/_calls/points/raise", "consultation_id"),  // Anyone may answer a consultation.
  ])
}

// The next three tests each play a scene twice, changing only a secret, and fail if any route then
// sends an outsider something different.

test "only staff can tell what a member's email address is" with scenarios {
  set_time_limit(5m)
  two_worlds.run(play, worlds => {
    (admin, (bo, _)) = (signed_in("admin"), invited("bo"))
    _ = worlds.secretly_either(
      owner: admin,
      outsiders: [bo, anonymous()],
      () => admin.post_call(Server.people.invite("Ann", "ann@example.com", :contributor)),
      () => admin.post_call(Server.people.invite("Ann", "amy@example.com", :contributor)),
    )
  })
}

test "only staff can tell what a point says, even once the report is out" with scenarios {
  set_time_limit(5m)
  two_worlds.run(play, worlds => {
    scene = with_points()
    _ = worlds.secretly_either(
      owner: scene.hine,
      outsiders: [copy scene.tama, anonymous()],
      () => scene.hine.post_call(raising(scene.id, "The urupā is north")),
      () => scene.hine.post_call(raising(scene.id, "The urupā is south")),
    )
    put(scene, 4, :in_theme(get_ready(scene)))
    expect try_to_publish(scene) == ""
  })
}

test "only staff can tell whether someone has approved a quotation in a draft" with scenarios {
  set_time_limit(5m)
  two_worlds.run(play, worlds => {
    scene = with_points()
    _ = ask_hine(scene)
    seen = Seen.of(shown_to_hine(scene))
    _ = worlds.secretly_either(
      owner: scene.hine,
      outsiders: [copy scene.tama, anonymous()],
      () => scene.hine.post_call(Server.approvals.approve(scene.id, 1, seen, "Hine")),
      () => scene.hine.post_call(Server.approvals.decline(scene.id, 1, seen, "Kāo.")),
    )
  })
}

// List what a lower role may use after `except`, so that a route that's added later is refused too.
const only_for_admins = """
  /_calls/people/* except /_calls/people/list /_calls/people/invite /_calls/people/withdraw
  /_calls/people/set_disabled
  """

// This is called for each of two users, on one server. If the test can't make an export work, it
// prints a line to add here, and a release waits for that.
fn set_up_users(name: Str) -> Customer {
  (user, signed_out, admin) = (joined(name), joined("old-{name}"), signed_in("admin"))
  expect signed_out.post("/_calls/sign_out", "").status() == 204
  ((clerk, _), (leaver, leaver_id)) =
    (invited("clerk-{name}", :staff), invited("left-{name}", :staff))
  raise_and_answer(admin, user, name)
  publish_empty_report(admin)
  Customer {
    people: [user],
    staff: [copy admin, copy clerk],  // They may see every user's data.
    staff_only: [
      "/_calls/people/*",
      "/_calls/consultations/open",
      "/_calls/consultations/for_staff",
      "/_calls/consultations/change",
      "/_calls/consultations/close_now",
      "/_calls/themes/*",
      "/_calls/publishing/*",
      "/_calls/quoting/*",
      "/_calls/sorting/*",
    ],
    refused: [(signed_out, "/_calls/account/my_name"), (clerk, only_for_admins)],
    leavers: [(leaver, admin.new_call(Server.people.set_disabled(leaver_id, true)))],
  }
}

// Gives a contributor a point that's quoted, and has them decline that and then approve it.
fn raise_and_answer(staff: TestClient, contributor: TestClient, name: Str) {
  id = staff.send(Server.consultations.open(river_plan()))
  _ = contributor.send(raising(id, "What {name} thinks"))
  scene = Scene { id, staff, hine: contributor, tama: anonymous() }
  put(scene, 1, :in_theme(staff.send(Server.themes.add(id, "Water"))))
  requote(scene, passage => {
    passage.lead_in = "As {name} said:"
    passage.kept[0] = false
  })

  contributor.send(Server.approvals.decline(id, 1, Seen.of(shown_to_hine(scene)), "Not {name}"))
  hine_approves(scene, credit: name)

  // The test can't make up this call, whose arguments have to agree with a saved theme.
  spare = themes.Writing { title: "Spare", summary: "", response: "" }
  staff.send(
    Server.themes.remove(id, staff.send(Server.themes.add(id, spare.title)), Seen.of(spare))
  )
}

fn publish_empty_report(staff: TestClient) {
  id = staff.send(Server.consultations.open(river_plan()))
  staff.send(Server.consultations.close_now(id))
  version = staff.send(Server.publishing.preview(id)).version
  staff.send(Server.publishing.publish(id, Seen.of(version)))
}
