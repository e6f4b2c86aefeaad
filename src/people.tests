import tasks
import test_tabs { css, open_tab }
import server/scenarios { TestClient, anonymous, checkpoint, kill, start, wait }
import ./account
import ./approvals
import ./clients { disable_as, id_of, invited, mail_to, mailed_code, signed_in }
import ./consultations
import ./main { play, play_with_old_data }
import ./points
import ./pressing {
  accepting_button, are_side_by_side, press_repeatedly, screen_sizes, screen_widths,
}
import ./publishing
import ./recording { NewRecord }
import ./saved_rows { Consent }
import ./report
import ./reset
import ./scenes {
  Scene, answer_points, ask_hine, at_hui, consents, get_ready, make_linked_record, make_record, put,
  quote, said_by, seen_by_staff, set_consent, shown_to, try_to_publish, with_points,
  with_quoted_point,
}

test "an admin invites someone as staff, demotes them, and disables them"
    with scenarios, test_tabs {
  play(() => {
    (office, since) = (signed_in("admin").open_tab("/account"), checkpoint())
    office.click("People")
    office.type("Their name", "ann")
    office.type("Their email", "ann@example.com")
    office.type("Their role", "staff")
    office.click("Invite")
    anonymous().send(Server.reset.set_password(mailed_code("ann", since), "a-password"))

    ann = signed_in("ann")
    expect ann.send(Server.people.list()).size == 2
    office.click("Make ann@example.com contributor")
    office.click("Change it")
    expect ann.send(Server.people.list()) fails e and e.kind is :forbidden
    office.click("Disable ann@example.com")
    expect office.is_visible("They won't be able to sign in.")
    office.click("Disable it")
    expect ann.send(Server.people.list()) fails e and e.kind is :signed_out
  })
}

test "staff can't give a role, or change their equals or an admin" with scenarios {
  play(() => {
    ((ann, _), _) = (invited("ann", :staff), invited("bo", :staff))
    inviting = Server.people.invite("cy", "cy@example.com", :staff)
    expect ann.send(inviting) fails e and e.kind is :forbidden
    for person in ann.send(Server.people.list()) {
      expect disable_as(ann, person.id) fails e and e.kind is :forbidden
      expect ann.send(Server.people.enable(person.id)) fails e and e.kind is :forbidden
    }
  })
}

test "an admin can disable another, even the first, but not themselves" with scenarios {
  play(() => {
    ((ann, ann_id), first) = (invited("ann", :admin), signed_in("admin"))
    disable_as(ann, id_of(ann, "admin"))
    expect first.send(Server.people.list()) fails e and e.kind is :signed_out
    expect disable_as(ann, ann_id) fails e and e.kind is :forbidden
  })
}

test "an invitation can be withdrawn, but only until it's accepted" with scenarios {
  play(() => {
    (admin, since) = (signed_in("admin"), checkpoint())
    admin.send(Server.people.invite("ann", "ann@example.com", :contributor))
    code = mailed_code("ann", since)
    admin.send(Server.people.withdraw(id_of(admin, "ann")))
    expect anonymous().send(Server.reset.set_password(code, "a-password")) fails e
      and e.code == "bad-link"

    (bo, bo_id) = invited("bo")
    expect admin.post_call(Server.people.withdraw(bo_id)).status() == 409
    expect bo.send(Server.account.my_name()) == "bo"
  })
}

// ## Inviting an address again

// Mere is invited at her whānau's address, and has point 1. Returns the code that she was mailed.
fn invite_mere(scene: Scene) -> Text {
  since = checkpoint()
  scene.staff.send(Server.people.invite("Mere", "whanau@example.com", :contributor))
  code = mailed_code("whanau", since)
  _ = make_record(scene, NewRecord { ..said_by("Mere"), account_id: id_of(scene.staff, "whanau") })
  wait(20s)
  code
}

fn expect_meres_account(scene: Scene, code: Str) {
  anonymous().send(Server.reset.set_password(code, "a-password"))
  mere = signed_in("whanau")
  expect mere.send(Server.account.my_name()) == "Mere"
  expect mere.send(Server.points.mine(scene.id)).map(point => point.number) == [1]
}

test "an address that's invited can't be invited under another name" with scenarios, test_tabs {
  play(() => {
    (scene, _, _) = at_hui()
    code = invite_mere(scene)
    (office, since) = (scene.staff.open_tab("/people"), checkpoint())
    office.type("Their name", "Rewi")
    office.type("Their email", "Whanau@Example.com")
    office.click("Invite")
    expect office.is_visible(
      "That address is already invited, as Mere. Each person needs their own address."
    )
    wait(20s)
    expect since.outgoing_calls("MAIL").is_empty()
    expect office.has_text(css("table"), "Mere") and not office.has_text(css("table"), "Rewi")
    expect_meres_account(scene, code)
  })
}

test "inviting the same person again mails one new link to the same account" with scenarios {
  play(() => {
    (scene, _, _) = at_hui()
    first_code = invite_mere(scene)
    since = checkpoint()
    scene.staff.send(Server.people.invite("mere", "Whanau@Example.com", :contributor))
    wait(20s)
    expect since.outgoing_calls("MAIL").size == 1
    expect anonymous().send(Server.reset.set_password(first_code, "a-password")) fails e
      and e.code == "bad-link"
    expect_meres_account(scene, mailed_code("whanau", since))
  })
}

test "a refusal only gives an invited name to someone who could invite that person again"
    with scenarios {
  play(() => {
    (admin, (clerk, _), _) = (signed_in("admin"), invited("clerk", :staff), invited("joined"))
    for (name, role) in [("mere", Role.contributor), ("locked", :contributor), ("senior", :staff)] {
      admin.send(Server.people.invite(name, "{name}@example.com", role))
    }

    disable_as(admin, id_of(admin, "locked"))
    for (inviter, address, role, status, is_named) in [
      (copy clerk, "mere", Role.contributor, 400, true),
      (copy admin, "senior", Role.contributor, 400, true),
      (copy clerk, "senior", Role.contributor, 403, false),
      (copy clerk, "mere", Role.staff, 403, false),
      (copy clerk, " mere", Role.contributor, 400, false),
      (copy clerk, "locked", Role.contributor, 409, false),
      (copy clerk, "joined", Role.contributor, 409, false),
    ] {
      reply = inviter.post_call(Server.people.invite("Rewi", "{address}@example.com", role))
      expect (reply.status(), reply.contains("already invited, as")) == (status, is_named)
    }
  })
}

// Each list has the ways that one person's name might be typed.
const spellings: List<List<Text>> = [
  ["Mere", " MERE\u{a0}"],
  ["Mere Kōtare", "mere  KO\u{304}TARE"],
  ["Mere Kotare"],
  ["Rewi"],
]

test "an invitation only ever leads to the records of the person whom it names" with scenarios {
  (first, second) = (each(0..spellings.size), each(0..spellings.size))
  is_deleted_between = each(false, true)
  play(() => {
    (scene, _, _) = at_hui()
    staff = scene.staff
    first_name = spellings[first][0]
    staff.send(Server.people.invite(first_name, "whanau@example.com", :contributor))
    first_id = id_of(staff, "whanau")
    _ = make_record(scene, NewRecord { ..said_by(first_name), account_id: first_id })
    if is_deleted_between { staff.send(Server.people.withdraw(first_id)) }
    wait(20s)

    (before, since) = (staff.send(Server.people.list()), checkpoint())
    second_name = spellings[second][each(0..spellings[second].size)]
    inviting = Server.people.invite(second_name, "whanau@example.com", :contributor)
    if first != second and not is_deleted_between {
      expect staff.send(inviting) fails e and e.message.contains("invited, as {first_name}.")
      expect staff.send(Server.people.list()) == before
      expect mail_to("whanau", since).is_empty()
    } else {
      staff.send(inviting)
      anonymous().send(Server.reset.set_password(mailed_code("whanau", since), "a-password"))
      expect signed_in("whanau").send(Server.points.mine(scene.id)).is_empty() == is_deleted_between
    }
  })
}

test "if two people are invited at one address at once, just one of them is" with scenarios {
  play(() => {
    (admin, names) = (signed_in("admin"), ["Mere", "Rewi"])
    simulate(only: [], () => {
      replies = tasks.map_index(2, i => {
        admin.post_call(Server.people.invite(names[i], "whanau@example.com", :contributor))
      })

      listed = admin.send(Server.people.list()).map(person => person.name)
      expect listed.size == 2
      for i in 0..2 { expect (replies[i].status() == 200) == listed.has(names[i]) }
    })
  })
}

// ## Pressing again

test "Delete asks about the person and their records, and takes nobody else's invitation"
    with scenarios, test_tabs {
  set_time_limit(2m)
  play(() => {
    (scene, _, _) = at_hui()
    since = checkpoint()
    for name in ["aroha", "awhina"] {
      scene.staff.send(Server.people.invite(name, "{name}@example.com", :contributor))
    }

    code = mailed_code("awhina", since)
    numbers = ["aroha", "aroha", "awhina"].map(name => make_linked_record(scene, name))
    everyone = scene.staff.send(Server.people.list())
    office = scene.staff.open_tab("/people")
    (width, height) = screen_sizes[each(0..3)]
    office.resize(width, height)
    office.click("Delete aroha@example.com")
    expect office.has_text(css("dialog"), "Delete aroha's invitation?")
    expect office.has_text(css("dialog"), "This will unlink 2 records")
    office.click("Cancel")
    expect scene.staff.send(Server.people.list()) == everyone

    office.click("Delete aroha@example.com")
    press_repeatedly(office, accepting_button(), 2)
    expect scene.staff.send(Server.people.list()) == everyone.filter(it => it.name != "aroha")
    expect numbers.map(number => seen_by_staff(scene, number).record?.account else "")
      == ["", "", "awhina"]
    anonymous().send(Server.reset.set_password(code, "a-password"))
  })
}

test "Delete only mentions the records that it will unlink" with scenarios, test_tabs {
  play(() => {
    (scene, _, _) = at_hui()
    scene.staff.send(Server.people.invite("rewi", "rewi@example.com", :contributor))
    _ = answer_points(scene, [make_linked_record(scene, "rewi")])
    office = scene.staff.open_tab("/people")
    office.click("Delete rewi@example.com")
    expect office.has_text(css("dialog"), "This will unlink 1 record from")
    office.click("Cancel")

    scene.staff.send(Server.consultations.close_now(scene.id))
    expect try_to_publish(scene) == ""
    office.click("Delete rewi@example.com")
    expect not office.has_text(css("dialog"), "unlink")
  })
}

test "Delete goes ahead if another record is linked while staff are being asked"
    with scenarios, test_tabs {
  play(() => {
    (scene, _, _) = at_hui()
    scene.staff.send(Server.people.invite("Aroha", "Aroha@example.com", :contributor))
    _ = make_linked_record(scene, "Aroha")
    office = signed_in("admin").open_tab("/people")
    office.click("Delete Aroha@example.com")
    expect office.has_text(css("dialog"), "This will unlink 1 record from their account.")
    _ = make_linked_record(scene, "Aroha")
    wait(5s)
    office.click("Delete it")
    office.visit("/desk/{scene.id}/points")
    expect office.count(css(".record small", text: "No account")) == 2
  })
}

test "a change of role asks first, and a second press changes nothing" with scenarios, test_tabs {
  set_time_limit(2m)
  play(() => {
    (_, _, admin) = (invited("pita", :staff), invited("rewi", :staff), signed_in("admin"))
    office = admin.open_tab("/people")
    (width, height) = screen_sizes[each(0..3)]
    office.resize(width, height)
    office.click("Make pita@example.com contributor")
    expect office.has_text(css("dialog"), "Change pita's role to contributor?")
    office.click("Cancel")
    expect admin.send(Server.people.list()).map(it => it.role) == [:admin, :staff, :staff]

    office.click("Make pita@example.com contributor")
    press_repeatedly(office, accepting_button(), 2)
    expect admin.send(Server.people.list()).map(it => it.role) == [:admin, :contributor, :staff]
  })
}

test "a question stays about its person if the rows move while it's open"
    with scenarios, test_tabs {
  play(() => {
    admin = signed_in("admin")
    admin.send(Server.people.invite("bo", "bo@example.com", :contributor))
    office = admin.open_tab("/people")
    office.click("Delete bo@example.com")
    admin.send(Server.people.invite("ann", "ann@example.com", :contributor))
    wait(5s)
    office.click("Delete it")
    expect admin.send(Server.people.list()).map(person => person.name) == ["Admin", "ann"]
  })
}

// Rows and their buttons move after any change, so a second press may land on any of them.
test "every button in the list of people names its person, and does nothing until it's accepted"
    with scenarios, test_tabs {
  play(() => {
    admin = signed_in("admin")
    _ = (invited("bo"), invited("cy", :staff), invited("di", :admin))
    disable_as(admin, invited("ed").1)
    admin.send(Server.people.invite("flo", "flo@example.com", :contributor))
    everyone = admin.send(Server.people.list())
    office = admin.open_tab("/people")
    for position, name in ["bo", "cy", "di", "ed", "flo"] {
      buttons: Text = "tbody tr:nth-child({position + 2}) button"
      expect office.count(css(buttons)) >= 3
      for nth in 1..=office.count(css(buttons)) {
        office.click(css("{buttons}:nth-of-type({nth})"))
        expect admin.send(Server.people.list()) == everyone
        expect office.has_text(css("dialog h2"), "{name}'s")
        office.click("Cancel")
        expect admin.send(Server.people.list()) == everyone
      }
    }
  })
}

test "at any width, Invite is never above or below the button that accepts a question"
    with scenarios, test_tabs {
  set_time_limit(2m)
  play(() => {
    _ = invited("bo")
    office = signed_in("admin").open_tab("/people")
    for width in screen_widths {
      office.resize(width, 800)
      invite = office.bounding_box("Invite")
      office.click("Disable bo@example.com")
      expect are_side_by_side(invite, office.bounding_box(accepting_button()))
      office.click("Cancel")
    }
  })
}

// ## Disabling someone who is quoted

test "staff can't lock an approval in by disabling its author" with scenarios {
  play(() => {
    (scene, hine, _) = with_points()
    _ = get_ready(scene, hine)
    disable_as(scene.staff, id_of(scene.staff, "Hine"))
    expect try_to_publish(scene) == "The quotation from point 1 hasn't been approved."
  })
}

// A closed consultation whose only point is Tama's, and whose quotation he has approved or
// declined.
fn closed_with(staff: TestClient, tama: TestClient, consent: Consent) -> Scene {
  (scene, _) = with_quoted_point(staff, tama)
  set_consent(scene, tama, consent)
  staff.send(Server.consultations.close_now(scene.id))
  scene
}

test "disabling cancels someone's approvals in drafts, and enabling asks for them again"
    with scenarios, test_tabs {
  play(() => {
    (hines, hine, tama) = with_points()
    _ = get_ready(hines, hine)
    staff = hines.staff
    drafts = [closed_with(staff, tama, :approved("Tama")), closed_with(staff, tama, :approved(""))]
    (declined, published) =
      (closed_with(staff, tama, :declined("Kāo.")), closed_with(staff, tama, :approved("Tama")))
    expect try_to_publish(published) == ""
    report = staff.send(Server.report.published(published.id))
    wait(20s)

    (office, since) = (staff.open_tab("/people"), checkpoint())
    office.click("Disable Tama@example.com")
    expect office.has_text(css("dialog"), "This will cancel 2 approvals")
    office.click("Cancel")
    expect consents(staff, drafts[0].id) == [:approved("Tama")]
    office.click("Disable Tama@example.com")
    office.click("Disable it")
    for draft in drafts {
      expect try_to_publish(draft) == "The quotation from point 1 hasn't been approved."
      expect staff.open_tab("/desk/{draft.id}/checklist").texts(css(".unapproved .badge"))
        == ["Their account is disabled", "Waiting for approval"]
    }

    expect mail_to("Tama", since).is_empty()
    expect consents(staff, declined.id) == [:declined("Kāo.")]
    expect staff.send(Server.publishing.checklist(declined.id)).waiting_on_disabled.is_empty()
    expect staff.send(Server.report.published(published.id)) == report
    expect consents(staff, hines.id) == [:approved("Hine")]

    office.click("Enable Tama@example.com")
    office.click("Enable it")
    staff.send(Server.people.enable(id_of(staff, "Tama")))  // A colleague presses it too.
    mails = mail_to("Tama", since)
    expect mails.size == 2
    for draft in drafts {
      expect mails.any(text => text.contains("/my-points/{draft.id}/1"))
      expect staff.open_tab("/desk/{draft.id}/checklist").texts(css(".unapproved .badge"))
        == ["Waiting for approval"]
    }

    tab = signed_in("Tama").open_tab("/my-points/{drafts[0].id}/1")
    expect tab.has_text(css(".alert"), "cancelled when your account was disabled")
    tab.click("Approve")
    expect try_to_publish(drafts[0]) == "" and consents(staff, drafts[1].id) == [:waiting]
  })
}

test "a request that's made while an account is disabled is only mailed once it's enabled"
    with scenarios, test_tabs {
  play(() => {
    (scene, hine, _) = with_points()
    water = ask_hine(scene)
    set_consent(scene, hine, :approved("Hine"))
    wait(20s)
    (hine_id, since) = (id_of(scene.staff, "Hine"), checkpoint())
    disable_as(scene.staff, hine_id)
    quote(scene, 1, passage => { passage.follow_on = "Nobody agreed." })
    put(scene, 3, :in_theme(water))
    quote(scene, 3)
    expect mail_to("Hine", since).is_empty()

    scene.staff.send(Server.people.enable(hine_id))
    expect mail_to("Hine", since).size == 2
    tab = signed_in("Hine").open_tab("/my-points/{scene.id}/1")
    expect tab.texts(css(".card del")) == ["Others"] and tab.texts(css(".card ins")) == ["Nobody"]
  })
}

test "Disable is stopped if it would cancel an approval that staff weren't told of"
    with scenarios, test_tabs {
  play(() => {
    (scene, hine, _) = with_points()
    _ = ask_hine(scene)
    office = scene.staff.open_tab("/people")
    office.click("Disable Hine@example.com")
    set_consent(scene, hine, :approved("Hine"))
    office.click("Disable it")
    expect office.has_text(css("body"), "Press Disable again")
    expect shown_to(scene, hine).consent == :approved("Hine")
    office.click("Disable Hine@example.com")
    expect office.has_text(css("dialog"), "This will cancel 1 approval that")
  })
}

test "if an approval races with disabling its author, just one of them succeeds" with scenarios {
  play(() => {
    (scene, hine, _) = with_points()
    _ = ask_hine(scene)
    racers = [
      (copy hine, Server.approvals.approve(scene.id, 1, Seen.of(shown_to(scene, hine)), "")),
      (copy scene.staff, Server.people.disable(id_of(scene.staff, "Hine"), Seen.of(0))),
    ]
    simulate(only: [], () => {
      replies = tasks.map_index(2, i => racers[i].0.post_call(racers[i].1))
      expect replies.count(reply => reply.status() == 200) == 1
    })

    is_disabled = scene.staff.send(Server.people.list()).any(person => person.is_disabled)
    expect is_disabled == (consents(scene.staff, scene.id) == [:waiting])
  })
}

test "an approval that an earlier release locked in is cancelled at the start" with scenarios {
  play_with_old_data(() => {
    (scene, hine, tama) = with_points()
    _ = get_ready(scene, hine)
    (draft, published) =
      (closed_with(scene.staff, tama, :approved("")), closed_with(scene.staff, tama, :approved("")))
    expect try_to_publish(published) == ""
    tama_id = id_of(scene.staff, "Tama")
    kill()
    start(["DISABLED={tama_id}"])
    expect [draft, published, copy scene].flat_map(it => consents(scene.staff, it.id))
      == [:waiting, :approved(""), :approved("Hine")]
  })
}
