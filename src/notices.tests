import server/scenarios { anonymous, checkpoint, kill, start, wait }
import ./approvals
import ./clients { disable_as, id_of, mail_to, mailed_code, signed_in }
import ./confirming
import ./consultations
import ./main { play }
import ./people
import ./points
import ./reset
import ./scenes {
  Scene, answer_points, ask_hine, at_hui, consents, get_ready, link_as, make_linked_record,
  make_record, opened_by, quote, rewrite, said_by, seen_by_staff, set_consent, shown_to,
  try_to_publish, with_points,
}

with scenarios

test "a contributor is mailed a link when they're asked, and again if their answer is cancelled" {
  play(() => {
    (scene, hine, _) = with_points()
    since = checkpoint()
    water = ask_hine(scene)
    quote(scene, 1, passage => { passage.follow_on = "" })
    mails = mail_to("Hine", since)
    expect mails.size == 1 and mails[0].contains("https://app.example/my-points/{scene.id}/1")
    expect not mails[0].contains("outfall")

    set_consent(scene, hine, :approved("Hine"))
    quote(scene, 1, passage => { passage.follow_on = "Many agreed." })
    set_consent(scene, hine, :approved("Hine"))
    rewrite(scene, water, writing => { writing.title = "Wai" })
    expect mail_to("Hine", since).size == 3 and mail_to("Tama", since).is_empty()
  })
}

test "nobody is mailed about a new response, or a theme that's saved unchanged" {
  play(() => {
    (scene, hine, _) = with_points()
    water = ask_hine(scene)
    rewrite(scene, water, writing => { writing.summary = "Most opposed the outfall." })
    set_consent(scene, hine, :approved("Hine"))
    wait(20s)
    since = checkpoint()
    rewrite(scene, water, writing => { writing.response = "We will fence it." })
    rewrite(scene, water, _ => {})
    expect mail_to("Hine", since).is_empty() and shown_to(scene, hine).consent == :approved("Hine")
  })
}

test "each contributor is told once that the report is out" {
  play(() => {
    (scene, hine, _) = with_points()
    _ = get_ready(scene, hine)
    wait(20s)
    since = checkpoint()
    expect try_to_publish(scene) == ""
    for name in ["Hine", "Tama"] {
      mails = mail_to(name, since)
      expect mails.size == 1 and mails[0].contains("https://app.example/reports/{scene.id}")
    }
  })
}

// ## Records

test "a speaker is mailed one link when a record is linked to them, then or later" {
  play(() => {
    (scene, _, _) = at_hui()
    since = checkpoint()
    _ = make_linked_record(scene, "Hine")
    _ = make_record(scene, said_by("Tama"))
    expect mail_to("Tama", since).is_empty()
    link_as(scene.staff, scene.id, 2, "Tama")
    for (name, number) in [("Hine", 1), ("Tama", 2)] {
      mails = mail_to(name, since)
      expect mails.size == 1
      expect mails[0].contains("https://app.example/my-points/{scene.id}/{number}/record\n")
      expect not mails[0].contains("tuna") and not mails[0].contains("Te Puna")
    }
  })
}

test "an invited speaker is mailed too, and confirms once they've chosen a password" {
  play(() => {
    (scene, _, _) = at_hui()
    since = checkpoint()
    scene.staff.send(Server.people.invite("rewi", "rewi@example.com", :contributor))
    code = mailed_code("rewi", since)
    _ = make_linked_record(scene, "rewi")
    expect mail_to("rewi", since).count(text => text.contains("/1/record")) == 1
    anonymous().send(Server.reset.set_password(code, "a-password"))
    signed_in("rewi").send(Server.confirming.confirm(scene.id, 1))
  })
}

test "disabling leaves a confirmation standing, and enabling mails what's left to answer" {
  restarts = each(false, true)
  play(() => {
    (scene, hine, _) = at_hui()
    Scene { id, staff } = scene
    for _ in 1..=3 { _ = make_linked_record(scene, "Hine") }
    _ = answer_points(scene, [1])
    hine.send(Server.confirming.confirm(id, 1))
    hine.send(Server.points.withdraw(id, 3))
    quote(scene, 1)
    set_consent(scene, hine, :approved("Hine"))

    published = opened_by(staff)
    _ = answer_points(published, [make_linked_record(published, "Hine")])
    staff.send(Server.consultations.close_now(published.id))
    wait(20s)
    since = checkpoint()
    expect try_to_publish(published) == ""  // She isn't told, since it may not be her record.

    disable_as(staff, id_of(staff, "Hine"))
    if restarts {
      kill()
      start([])
    }

    expect consents(staff, id) == [:waiting] and mail_to("Hine", since).is_empty()
    expect [1, 2].map(number => seen_by_staff(scene, number).record?.confirmation)
      == [some(:confirmed), some(:unconfirmed)]

    staff.send(Server.people.enable(id_of(staff, "Hine")))
    mails = mail_to("Hine", since)
    expect mails.size == 2
    expect ["/{id}/1\n", "/{id}/2/record\n"].all(link => mails.any(text => text.contains(link)))
    expect signed_in("Hine").send(Server.approvals.waiting_count()) == 2
  })
}

test "a link that's still queued isn't mailed to a disabled account" {
  play(() => {
    (scene, _, _) = at_hui()
    scenarios.set_peer("smtp", :down)
    _ = make_linked_record(scene, "Hine")
    wait(5s)
    disable_as(scene.staff, id_of(scene.staff, "Hine"))
    scenarios.set_peer("smtp", :ok)
    since = checkpoint()
    wait(15m)
    expect mail_to("Hine", since).is_empty()
    scene.staff.send(Server.people.enable(id_of(scene.staff, "Hine")))
    expect mail_to("Hine", since).size == 1
  })
}

test "a speaker who hasn't confirmed isn't told that the report is out" {
  play(() => {
    (scene, _, _) = at_hui()
    _ = answer_points(scene, [make_linked_record(scene, "Hine")])
    scene.staff.send(Server.consultations.close_now(scene.id))
    wait(20s)
    since = checkpoint()
    expect try_to_publish(scene) == ""
    expect mail_to("Hine", since).is_empty()
  })
}

test "a speaker who has confirmed is told that the report is out" {
  play(() => {
    (scene, hine, _) = at_hui()
    _ = answer_points(scene, [
      make_linked_record(scene, "Hine"),
      make_record(scene, said_by("Rewi")),
    ])
    hine.send(Server.confirming.confirm(scene.id, 1))
    scene.staff.send(Server.consultations.close_now(scene.id))
    wait(20s)
    since = checkpoint()
    expect try_to_publish(scene) == ""
    expect mail_to("Hine", since).map(text => text.contains("/reports/{scene.id}")) == [true]
  })
}
