import calls { Seen }
import tasks
import test_tabs { BrowserTab, css }
import server/scenarios { TestClient, anonymous, wait }
import ../share/places { Placed }
import ./clients { id_of, joined, signed_in }
import ./consultations
import ./main { play }
import ./people
import ./points
import ./publishing
import ./recording { NewRecord }
import ./scenes {
  Scene, answer_points, at_hui, consents, correcting, link_as, make_linked_record, make_record,
  quote, raising, said_by, seen_by_staff, try_to_publish, tuna_gone, with_quoted_point,
}
import ./sorting

with scenarios

const support = "We support the outfall."
const oppose = "We do not support the outfall."

// They can't confirm, correct or disown the point, and are told this.
fn expect_unable_to_confirm(client: TestClient, id: Str, number: Int, reason: Str) {
  expect client.send(Server.confirming.confirm(id, number)) fails e and e.message.contains(reason)
  expect client.send(correcting(id, number, "No.")) fails e and e.message.contains(reason)
  expect client.send(Server.confirming.disown(id, number)) fails e and e.message.contains(reason)
}

test "only its speaker answers a record, and it can then be quoted where it is" {
  play(() => {
    (scene, hine, tama) = at_hui()
    Scene { id, staff } = scene
    _ = tama.send(raising(id, "Plant the banks."))
    _ = answer_points(scene, [make_linked_record(scene, "Hine")])
    expect quote(scene, 2) fails e and e.message.contains("has confirmed it")
    for other in [copy staff, signed_in("admin"), copy tama] {
      expect_unable_to_confirm(other, id, 2, "You haven't raised a point with that number.")
      expect other.send(Server.points.withdraw(id, 2)) fails e and e.kind is :not_found
    }

    expect_unable_to_confirm(tama, id, 1, "isn't waiting for you")
    hine.send(Server.confirming.confirm(id, 2))
    expect seen_by_staff(scene, 2).theme_title == "Water"
    expect_unable_to_confirm(hine, id, 2, "isn't waiting for you")
    quote(scene, 2)
    expect consents(staff, id) == [:waiting]
  })
}

test "corrected words replace the recorded ones, and have to be sorted again" {
  play(() => {
    (scene, hine, _) = at_hui()
    Scene { id, staff } = scene
    _ = answer_points(scene, [make_linked_record(scene, "Hine", text: support)])
    staff.send(Server.consultations.close_now(id))
    expect staff.send(Server.publishing.preview(id)).is_ready

    _ = hine.send(correcting(id, 1, oppose, was: support))
    point = seen_by_staff(scene, 1)
    expect (point.text, point.place, point.record?.confirmation) == (oppose, :unsorted, :reworded)
    expect try_to_publish(scene) == "Point 1 hasn't been answered or set aside."
    for reply in [
      staff.post_call(Server.sorting.list(id)),
      staff.post_call(Server.publishing.checklist(id)),
      hine.post_call(Server.points.all_mine()),
    ] {
      expect reply.contains(oppose) and not reply.contains(support)
    }

    expect_unable_to_confirm(hine, id, 1, "isn't waiting for you")
  })
}

test "correcting only whom it speaks for confirms a record, and keeps its theme" {
  play(() => {
    (scene, hine, _) = at_hui()
    _ = answer_points(scene, [make_linked_record(scene, "Hine")])
    _ = hine.send(correcting(scene.id, 1, tuna_gone, speaks_for: "Ngāti Awa"))
    point = seen_by_staff(scene, 1)
    expect (point.speaks_for, point.theme_title, point.record?.confirmation)
      == ("Ngāti Awa", "Water", :confirmed)
  })
}

test "a move that was decided on the old words doesn't sort the corrected ones" {
  play(() => {
    (scene, hine, _) = at_hui()
    _ = make_linked_record(scene, "Hine", text: support)
    water = answer_points(scene, [])
    _ = hine.send(correcting(scene.id, 1, oppose, was: support))
    ticked = Placed { number: 1, place: :unsorted }
    expect scene.staff.send(
      Server.sorting.move(scene.id, Seen.of([ticked]), :in_theme(water))
    ) fails e and e.message.contains("has just corrected point 1")
    reread = Placed { ..ticked, is_reworded: true }
    scene.staff.send(Server.sorting.move(scene.id, Seen.of([reread]), :in_theme(water)))
  })
}

test "a disowned record keeps its place, and can be linked to anyone else" {
  play(() => {
    (scene, hine, tama) = at_hui()
    admin = signed_in("admin")
    id = scene.id
    _ = answer_points(scene, [make_linked_record(scene, "Tama")])
    tama.send(Server.confirming.disown(id, 1))
    expect tama.send(Server.points.all_mine()).is_empty()
    expect tama.send(Server.points.one_of_mine(id, 1)) fails e and e.kind is :not_found
    expect tama.send(Server.points.withdraw(id, 1)) fails e and e.kind is :not_found
    point = seen_by_staff(scene, 1)
    expect (point.text, point.theme_title, point.record?.was_disowned) == (tuna_gone, "Water", true)
    expect not admin.post_call(Server.sorting.list(id)).contains("Tama")

    expect link_as(admin, id, 1, "clerk") fails e and e.message.contains("who recorded it")
    expect link_as(admin, id, 1, "admin") fails e and e.message.contains("your own account")
    admin.send(Server.people.invite("Rewi", "Rewi@example.com", :contributor))
    link_as(admin, id, 1, "Rewi")
    expect seen_by_staff(scene, 1).record?.account == "Rewi"
    admin.send(Server.people.withdraw(id_of(admin, "Rewi")))
    expect seen_by_staff(scene, 1) == point
    expect link_as(admin, id, 1, "Tama") fails e and e.message.contains("this wasn't them")

    link_as(admin, id, 1, "Hine")
    hine.send(Server.confirming.confirm(id, 1))
    expect seen_by_staff(scene, 1).author == "Hine"
  })
}

test "a record that its speaker has withdrawn has no details, and takes no other answer" {
  play(() => {
    (scene, hine, _) = at_hui()
    hine.send(Server.points.withdraw(scene.id, make_linked_record(scene, "Hine")))
    point = seen_by_staff(scene, 1)
    expect (point.text, point.author) == ("", "") and point.record is none
    expect_unable_to_confirm(hine, scene.id, 1, "isn't waiting for you")
  })
}

test "a record isn't part of anyone's 500" {
  set_time_limit(2m)
  play(() => {
    (scene, hine, _) = at_hui()
    id = scene.id
    for count in 0..499 { _ = hine.send(raising(id, "Point {count}")) }
    hine.send(Server.confirming.confirm(id, make_linked_record(scene, "Hine")))
    expect hine.send(raising(id, "The last")) == 501
    expect hine.send(raising(id, "One more")) fails e and e.message.contains("raised 500 points")
    hine.send(Server.confirming.confirm(id, make_linked_record(scene, "Hine")))
  })
}

test "if a correction races with publishing, just one of them succeeds" {
  play(() => {
    (scene, hine, _) = at_hui()
    Scene { id, staff } = scene
    _ = answer_points(scene, [make_linked_record(scene, "Hine")])
    staff.send(Server.consultations.close_now(id))
    version = staff.send(Server.publishing.preview(id)).version
    simulate(only: [], () => {
      replies = tasks.map_index(2, i => match i {
        0 => staff.post_call(Server.publishing.publish(id, Seen.of(version)))
        else => hine.post_call(correcting(id, 1, oppose))
      })

      expect replies.count(reply => reply.status() == 200) == 1
    })

    is_published = anonymous().send(Server.consultations.one(id)).stage is :published
    expect is_published == (seen_by_staff(scene, 1).text == tuna_gone)
  })
}

// ## Through the page

test "a speaker finds a record among their things to answer, and confirms it" with test_tabs {
  play(() => {
    (scene, hine, tama) = at_hui()
    _ = tama.send(raising(scene.id, "Plant the banks."))
    _ = answer_points(scene, [make_linked_record(scene, "Hine")])
    for other in [copy tama, anonymous()] {
      for path in ["/my-points", "/consultations/{scene.id}", "/my-points/{scene.id}/2/record"] {
        screen = other.open_tab(path).screen()
        expect ["tuna", "Te Puna", "clerk", "to answer"].all(it => not screen.contains(it))
      }
    }

    tab = hine.open_tab("/my-points")
    expect tab.texts(css("nav .badge")) == ["1 to answer"]
    expect tab.texts(css(".own-point .voice")) == [tuna_gone]
    expect tab.is_visible("Said on 28 February 2027")
    expect tab.texts(css(".record-note span"))
      == ["Staff's record, made by clerk. Occasion: Hui at Te Puna Marae", "Not confirmed"]

    tab.click("Read the record of point 2")
    tab.click("Confirm")
    expect tab.texts(css(".record-note .badge")) == ["Confirmed"]
    expect tab.texts(css(".outcome strong")) == ["Draft answer under “Water”"]
    expect tab.count(css("nav .badge")) == 0 and not tab.is_visible("Correct it")
  })
}

test "a record to confirm is listed above a quotation to approve, and both are counted"
    with test_tabs {
  play(() => {
    hine = joined("Hine")
    (scene, _) = with_quoted_point(signed_in("admin"), hine)
    _ = make_linked_record(scene, "Hine", text: "The tuna are gone.")
    tab = hine.open_tab("/my-points")
    expect tab.texts(css("nav .badge")) == ["2 to answer"]
    expect tab.texts(css(".request :is(strong, p, a)")) == [
      "Staff have recorded something that you said",
      "River plan, point 2",
      "Read the record",
      "The council would like to quote you",
      "River plan, point 1",
      "Read the quotation",
    ]
  })
}

test "a speaker corrects a record, once whatever the network does" with test_tabs {
  play(() => {
    (scene, hine, _) = at_hui()
    _ = answer_points(scene, [make_linked_record(scene, "Hine", text: support)])
    tab = hine.open_tab("/consultations/{scene.id}")
    tab.click("Answer the record of point 1")
    tab.click("Correct it")
    expect tab.value("What you said") == support
    tab.type("What you said", oppose)
    tab.set_network(each(:ok, :lost_reply(1)))
    tab.click("Save and confirm")
    wait(45s)
    expect tab.texts(css(".own-point .voice")) == [oppose] and not tab.screen().contains(support)
    expect tab.texts(css(".outcome strong")) == ["Received"] and tab.is_visible("Confirmed")
    expect not tab.screen().contains("isn't waiting")
  })
}

test "a speaker says that it wasn't them, or withdraws it, and it has gone" with test_tabs {
  play(() => {
    (scene, _, tama) = at_hui()
    path = "/my-points/{scene.id}/{make_linked_record(scene, "Tama")}/record"
    tab = tama.open_tab(path)
    if each(true, false) {
      tab.click("This wasn't me")
      tab.click("It wasn't me")
      expect tab.address() == "/my-points" and tab.is_visible("You haven't raised a point yet.")
    } else {
      tab.click("Withdraw point 1")
      tab.click("I said this, withdraw it")
      expect tab.is_visible("You withdrew this point.")
    }

    tab.visit(path)
    expect ["tuna", "Te Puna", "Confirm", "to answer"].all(it => not tab.screen().contains(it))
  })
}

test "once the report is out, a record can be read but is no longer to answer" with test_tabs {
  play(() => {
    (scene, hine, _) = at_hui()
    _ = answer_points(scene, [make_linked_record(scene, "Hine")])
    scene.staff.send(Server.consultations.close_now(scene.id))
    expect try_to_publish(scene) == ""
    expect_unable_to_confirm(hine, scene.id, 1, "has been published")
    expect hine.send(Server.points.withdraw(scene.id, 1)) fails e
      and e.message.contains("has been published")

    tab = hine.open_tab("/my-points/{scene.id}/1/record")
    expect tab.has_text(css(".alert"), "wasn't confirmed") and not tab.is_visible("Confirm")
    tab.click("Back to my points")
    expect tab.texts(css(".own-point .voice")) == [tuna_gone]
    expect tab.count(css("nav .badge, .request, .record-note a")) == 0
  })
}

// ## Withdrawing a record that may be someone else's

fn expect_warning_of_record(tab: BrowserTab) {
  for warning in ["Staff recorded", "erases it for everyone", "Only the person who said it"] {
    expect tab.has_text(css("dialog"), warning)
  }

  expect tab.texts(css("dialog button")) == ["Cancel", "This wasn't me", "I said this, withdraw it"]
}

test "someone with another's record is warned before they erase it, and can disown it instead"
    with test_tabs {
  play(() => {
    (scene, _, tama) = at_hui()
    koros = NewRecord { ..said_by("Koro"), account_id: id_of(scene.staff, "Tama") }
    _ = answer_points(scene, [make_record(scene, koros), make_record(scene, koros)])
    recorded = seen_by_staff(scene, 1)
    tab = tama.open_tab("/my-points")
    tab.click("Withdraw point 1")
    expect_warning_of_record(tab)
    tab.click("Cancel")
    expect seen_by_staff(scene, 1) == recorded and not tab.is_visible(css("dialog"))

    tab.click("Withdraw point 1")
    tab.click("This wasn't me")
    expect tab.count(css(".own-point")) == 1 and not tab.is_visible("Point 1")
    expect (seen_by_staff(scene, 1).text, seen_by_staff(scene, 1).record?.was_disowned)
      == (tuna_gone, true)

    tab.click("Withdraw point 2")
    tab.click("I said this, withdraw it")
    expect seen_by_staff(scene, 2).place == :withdrawn
    expect tama.send(Server.points.my_numbers(scene.id)).is_empty()
  })
}

test "the question about whose record it is goes once they've confirmed it elsewhere"
    with test_tabs {
  play(() => {
    (scene, hine, _) = at_hui()
    _ = make_linked_record(scene, "Hine")
    tab = hine.open_tab("/my-points")
    tab.click("Withdraw point 1")
    hine.send(Server.confirming.confirm(scene.id, 1))
    wait(5s)
    expect not tab.is_visible(css("dialog"))
    tab.click("Withdraw point 1")
    expect tab.texts(css("dialog button")) == ["Cancel", "Withdraw it"]
  })
}

type Origin = raised | recorded | confirmed | corrected

test "on every screen, Withdraw calls a point theirs only if they raised or confirmed it"
    with test_tabs {
  origin = Origin.all[each(0..Origin.all.size)]
  play(() => {
    (scene, hine, _) = at_hui()
    id = scene.id
    _ = if origin is :raised {
      hine.send(raising(id, tuna_gone))
    } else {
      make_linked_record(scene, "Hine")
    }

    if origin is :confirmed { hine.send(Server.confirming.confirm(id, 1)) }
    if origin is :corrected { _ = hine.send(correcting(id, 1, oppose)) }
    path = each("/my-points", "/consultations/{id}", "/my-points/{id}/1/record")
    tab = hine.open_tab(path)
    tab.click("Withdraw point 1")
    if origin is not :recorded {
      expect tab.has_text(css("dialog"), "Your words and any quotation of them will be removed")
      expect tab.texts(css("dialog button")) == ["Cancel", "Withdraw it"]
      return
    }

    expect_warning_of_record(tab)
    expect not tab.has_text(css("dialog"), "Your words")
    is_theirs = each(true, false)
    tab.click(
      css(
        "dialog button",
        text: if is_theirs { "I said this, withdraw it" } else { "This wasn't me" },
      )
    )
    expect seen_by_staff(scene, 1).text == if is_theirs { "" } else { tuna_gone }
    expect not tab.screen().contains(tuna_gone) and not tab.is_visible(css("dialog"))
    expect tab.address()
      == if is_theirs or not path.ends_with("/record") { path } else { "/my-points" }
  })
}
