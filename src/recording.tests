import calls { Edit }
import tasks
import test_tabs { BrowserTab, css }
import server/scenarios { anonymous, becomes_true, wait }
import ./clients { disable_as, id_of, invited, signed_in }
import ./confirming
import ./consultations { Details }
import ./main { play }
import ./people
import ./points
import ./report
import ./scenes {
  Scene, answer_points, at_hui, at_the_marae, correcting, link_as, make_linked_record, make_record,
  march, not_saved, opened_by, put, quote, raising, recording_call, river_plan, said_by,
  seen_by_staff, try_to_publish, tuna_gone,
}
import ./sorting

with scenarios

test "a record takes the next number, and can be sorted but not quoted" {
  play(() => {
    (scene, _, tama) = at_hui()
    _ = tama.send(raising(scene.id, "Plant the banks."))
    expect make_record(scene, said_by("Rewi")) == 2
    _ = answer_points(scene, [2])
    point = seen_by_staff(scene, 2)
    expect (point.text, point.author, point.theme_title) == (tuna_gone, "Rewi", "Water")
    expect quote(scene, 2) fails e
      and e.message == "Point 2 can't be quoted until its speaker has confirmed it."
    expect scene.staff.send(Server.points.withdraw(scene.id, 2)) fails e and e.kind is :not_found
  })
}

test "a record that's refused takes no number" {
  play(() => {
    (scene, _, tama) = at_hui()
    heard = said_by("Rewi")
    expect tama.send(recording_call(scene.id, heard)) fails e and e.kind is :forbidden
    expect anonymous().send(recording_call(scene.id, heard)) fails e and e.kind is :signed_out
    for (bad, reason) in [
      (NewRecord { ..heard, day: march(2) }, "That day hasn't come yet."),
      (NewRecord { ..heard, occasion: "\u{2800}" }, "Enter the occasion."),
      (NewRecord { ..heard, speaker_name: "\u{3164}" }, "Enter the speaker's name."),
    ] {
      expect make_record(scene, bad) fails e and e.message == reason
    }

    disable_as(scene.staff, id_of(scene.staff, "Hine"))
    expect make_linked_record(scene, "Hine") fails e and e.message == "That account is disabled."
    expect make_linked_record(scene, "clerk") fails e and e.message.contains("your own account")
    expect make_record(scene, NewRecord { ..heard, account_id: "nobody" }) fails e
      and e.message == "There's no such account."

    longest = NewRecord { ..heard, text: "ā".repeat(3_000), occasion: "ā".repeat(120) }
    expect make_record(scene, longest) == 1
  })
}

test "staff can record after closing, for a day on which it was open, until it's published" {
  play(() => {
    _ = at_hui()
    id = signed_in("clerk").send(Server.consultations.open(river_plan(last_day: 1)))
    wait(74h)
    scene = Scene { id, staff: signed_in("clerk") }
    expect make_record(scene, NewRecord { ..said_by("Rewi"), day: march(2) }) fails e
      and e.message == "That's after the consultation's last day."
    expect make_record(scene, NewRecord { ..said_by("Rewi"), day: march(1) }) == 1

    expect try_to_publish(scene) == "Point 1 hasn't been answered or set aside."
    put(scene, 1, :set_aside("Recorded twice."))
    expect try_to_publish(scene) == ""
    expect make_record(scene, said_by("Rewi")) fails e and e.message.contains("has been published")
    expect link_as(scene.staff, id, 1, "Hine") fails e and e.message.contains("has been published")
  })
}

test "today is New Zealand's, though it's still yesterday in UTC" {
  play(() => {
    (scene, _, _) = at_hui()
    heard = NewRecord { ..said_by("Rewi"), day: march(2) }
    wait(118m)
    expect make_record(scene, heard) fails e and e.message == "That day hasn't come yet."
    wait(2m)
    expect make_record(scene, heard) == 1
  })
}

test "a record is only saved under the question that staff were shown, and then fixes it" {
  play(() => {
    (scene, _, _) = at_hui()
    reworded = Details { ..river_plan(), question: "What does the awa need?" }
    rewording = Server.consultations.change(scene.id, Edit.of(river_plan(), reworded))
    _ = scene.staff.send(rewording)
    expect make_record(scene, said_by("Rewi")) fails e and e.message.contains("has changed since")

    _ = scene.staff.send(Server.consultations.change(scene.id, Edit.of(reworded, river_plan())))
    expect make_record(scene, said_by("Rewi")) == 1
    expect scene.staff.send(rewording) fails e and e.message.contains("can't be changed")
  })
}

test "records and points that arrive at the same time each get a number of their own" {
  play(() => {
    (scene, _, tama) = at_hui()
    senders = [
      (copy scene.staff, recording_call(scene.id, said_by("Rewi"))),
      (signed_in("admin"), recording_call(scene.id, said_by("Mere"))),
      (copy tama, raising(scene.id, "Plant the banks.")),
    ]
    expect tasks.map_index(3, i => senders[i].0.send(senders[i].1)).sorted() == [1, 2, 3]
  })
}

// ## The speaker's account

test "staff link a record later, but not to themselves or its recorder, and only once" {
  play(() => {
    (scene, hine, tama) = at_hui()
    admin = signed_in("admin")
    _ = make_record(scene, said_by("Hine"))
    _ = tama.send(raising(scene.id, "Plant the banks."))
    expect link_as(admin, scene.id, 1, "admin") fails e and e.message.contains("your own account")
    expect link_as(admin, scene.id, 1, "clerk") fails e and e.message.contains("who recorded it")
    expect link_as(admin, scene.id, 2, "Hine") fails e and e.message == "Point 2 isn't a record."
    expect hine.send(Server.points.mine(scene.id)).is_empty()

    link_as(admin, scene.id, 1, "Hine")
    expect hine.send(Server.points.mine(scene.id)).map(point => point.text) == [tuna_gone]
    expect link_as(admin, scene.id, 1, "Tama") fails e and e.message.contains("already linked")
  })
}

test "if two staff link a record at the same time, just one person gets it" {
  play(() => {
    (scene, hine, tama) = at_hui()
    _ = make_record(scene, said_by("Hine"))
    racers = [
      (copy scene.staff, Server.recording.link(scene.id, 1, id_of(scene.staff, "Hine"))),
      (signed_in("admin"), Server.recording.link(scene.id, 1, id_of(scene.staff, "Tama"))),
    ]
    statuses = tasks.map_index(2, i => racers[i].0.post_call(racers[i].1).status())
    expect statuses.sorted() == [200, 400]
    expect [copy hine, copy tama].map(it => it.send(Server.points.mine(scene.id)).size)
      == statuses.map(status => if status == 200 { 1 } else { 0 })
  })
}

test "withdrawing an invitation unlinks its records, and leaves a published report alone" {
  play(() => {
    (draft, _, _) = at_hui()
    published = opened_by(draft.staff)
    draft.staff.send(Server.people.invite("Rewi", "Rewi@example.com", :contributor))
    for scene in [copy draft, copy draft, copy published] { _ = make_linked_record(scene, "Rewi") }
    _ = answer_points(published, [1])
    draft.staff.send(Server.consultations.close_now(published.id))
    expect try_to_publish(published) == ""
    report = anonymous().send(Server.report.published(published.id))

    draft.staff.send(Server.people.withdraw(id_of(draft.staff, "Rewi")))
    expect anonymous().send(Server.report.published(published.id)) == report
    for number in [1, 2] {
      expect seen_by_staff(draft, number).author == "Rewi"
      link_as(draft.staff, draft.id, number, "Hine")
    }
  })
}

// ## Through the page

fn fill_in(tab: BrowserTab, speaker_name: Str, text: Str) {
  tab.type("What they said", text)
  tab.type("Speaker's name", speaker_name)
}

fn pick_account(tab: BrowserTab, label: Str, name: Str) {
  tab.type(label, name)
  tab.click(css("[role=option]", text: "{name} ({name}@example.com)"))
}

test "the form keeps the occasion and the day for the next record, and nothing else"
    with test_tabs {
  play(() => {
    (scene, _, tama) = at_hui()
    _ = tama.send(raising(scene.id, "Plant the banks."))
    tab = scene.staff.open_tab("/desk/{scene.id}/points")
    tab.click("Record")
    tab.type("Occasion", at_the_marae)
    tab.type("Day", "2027-02-28")
    fill_in(tab, "Hine", tuna_gone)
    group = "Iwi, hapū, marae or group they speak for (optional)"
    tab.type(group, "Ngāti Awa")
    pick_account(tab, "Speaker's account (optional)", "Hine")
    tab.set_network(each(:ok, :lost_reply(1)))
    tab.click("Record this point")
    expect becomes_true(45s, () => tab.is_visible("Recorded as point 2."))
    expect (tab.value("Occasion"), tab.value("Day")) == (at_the_marae, "2027-02-28")
    for label in ["What they said", "Speaker's name", group, "Speaker's account (optional)"] {
      expect tab.value(label) == ""
    }

    fill_in(tab, "Rewi", "Open the gate.")
    tab.click("Record this point")
    saved = [2, 3].filter_map(number => seen_by_staff(scene, number).record)
    expect saved.map(it => "{it.occasion}, {it.day}, {it.account else "none"}")
      == ["{at_the_marae}, 2027-02-28, Hine", "{at_the_marae}, 2027-02-28, none"]
    expect seen_by_staff(scene, 2).speaks_for == "Ngāti Awa"
  })
}

test "the form says what's wrong with a record, and saves nothing" with test_tabs {
  play(() => {
    (scene, _, _) = at_hui()
    tab = scene.staff.open_tab("/desk/{scene.id}/record")
    too_long = "Write your point, in up to 3,000 characters."
    no_occasion = "Say what the occasion was, in up to 120 characters."
    for (label, text, reason) in [
      ("What they said", "ā".repeat(3_001), too_long),
      ("Occasion", "ā".repeat(121), no_occasion),
      ("Occasion", "\u{200b}", no_occasion),
      ("Speaker's name", "\u{200b}", "Enter a name of up to 100 characters."),
      ("Day", "2027-03-02", "That day hasn't come yet."),
      ("Speaker's account (optional)", "Hi", "Choose one of the options."),
      (
        "Speaker's account (optional)",
        "clerk (clerk@example.com)",
        "You can't link a record to your own account.",
      ),
    ] {
      tab.type("Occasion", at_the_marae)
      tab.type("Day", "2027-03-01")
      fill_in(tab, "Rewi", tuna_gone)
      tab.type(label, text)
      tab.press_in("Speaker's name", "enter")
      expect tab.texts(css(".field-error")) == [reason]
    }

    expect scene.staff.send(Server.sorting.list(scene.id)).is_empty()
  })
}

test "a record is stopped once if the question is reworded as it's typed" with test_tabs {
  play(() => {
    scene = opened_by(signed_in("admin"))
    tab = invited("sam", :staff).0.open_tab("/desk/{scene.id}/record")
    tab.type("Occasion", at_the_marae)
    tab.type("Day", "2027-02-28")
    fill_in(tab, "Rewi", "The tuna are gone.")
    reworded = Details { ..river_plan(), question: "What does the awa need?" }
    _ = scene.staff.send(Server.consultations.change(scene.id, Edit.of(river_plan(), reworded)))
    expect becomes_true(10s, () => tab.is_visible(reworded.question))

    tab.click("Record this point")
    expect tab.is_visible(not_saved) and tab.value("What they said") == "The tuna are gone."
    expect scene.staff.send(Server.sorting.list(scene.id)).is_empty()
    tab.click("Record this point")
    expect tab.is_visible("Recorded as point 1.")
  })
}

test "staff see each record's state, filter by it, and link one that was disowned" with test_tabs {
  play(() => {
    (scene, hine, tama) = at_hui()
    Scene { id, staff } = scene
    _ = tama.send(raising(id, "Plant the banks."))
    tab = staff.open_tab("/desk/{id}/points")
    expect tab.count(css("th", text: "Record")) == 0

    _ = hine.send(correcting(id, make_linked_record(scene, "Hine"), "The tuna are few."))
    tama.send(Server.confirming.disown(id, make_linked_record(scene, "Tama")))
    _ = make_record(scene, said_by("Rewi", text: "Open the gate."))
    wait(5s)
    expect tab.texts(css(".record .badge")) == ["Confirmed", "Not confirmed", "Not confirmed"]
    details = "{at_the_marae}, 28 February 2027 | Recorded by clerk"
    expect tab.texts(css(".record small")).join(" | ")
      == [
        "Corrected by its speaker | {details} | Linked to Hine",
        "Disowned by someone it was linked to | {details} | No account",
        "{details} | No account",
      ].join(" | ")

    tab.click("Link point 3")
    pick_account(tab, "Speaker's account", "Tama")
    tab.click("Link it")
    expect tab.is_visible("They've said that this wasn't them.")
    pick_account(tab, "Speaker's account", "Hine")
    tab.click("Link it")
    expect seen_by_staff(scene, 3).record?.account == "Hine" and not tab.is_visible("Link it")

    tab.click("Filter by Record")
    tab.click(css("label", text: "Not confirmed 2"))
    expect tab.texts(css(".point-text p")) == [tuna_gone, "Open the gate."]
  })
}

test "staff sort a corrected record again, and are only offered confirmed ones to quote"
    with test_tabs {
  play(() => {
    (scene, hine, _) = at_hui()
    water =
      answer_points(scene, [make_linked_record(scene, "Hine"), make_linked_record(scene, "Tama")])
    _ = hine.send(correcting(scene.id, 1, "The tuna are few."))
    tab = scene.staff.open_tab("/desk/{scene.id}/points")
    tab.click("Select 1")
    tab.click("Move to a theme")
    tab.click(css("[role=menuitem]", text: "Water"))
    tab.visit("/desk/{scene.id}/themes/{water}")
    expect tab.texts(css(".staff-point .voice")) == ["The tuna are few.", tuna_gone]
    expect tab.is_visible("Quote point 1") and not tab.is_visible("Quote point 2")
  })
}
