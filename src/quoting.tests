import tasks
import test_tabs { BrowserTab, css }
import server/scenarios { wait }
import ./approvals
import ./clients { invited, joined }
import ./main { play }
import ./points
import ./scenes {
  Scene, account_for_all, ask_hine, consents, not_saved, put, quote, rewrite, seen_by_staff,
  set_consent, shown_to, tuna_quoted, with_points, with_quoted_point,
}
import ./sorting
import ./themes { Writing }

with scenarios

test "the contributor is shown the quotation in its paragraph, under its heading" {
  play(() => {
    (scene, hine, _) = with_points()
    _ = ask_hine(scene)
    expect shown_to(scene, hine) == Proposal {
      paragraph: paragraphs.Paragraph {
        heading: "Water",
        summary: "",
        lead_in: "One marae said:",
        quoted: tuna_quoted,
        follow_on: "Others agreed.",
      },
      consent: :waiting,
    }
  })
}

test "changing the quotation, its paragraph, its heading or its summary cancels the approval" {
  play(() => {
    (scene, hine, _) = with_points()
    water = ask_hine(scene)
    set_consent(scene, hine, :approved("Hine"))
    match each(0..5) {
      0 => quote(scene, 1, passage => { passage.kept[10] = false })
      1 => quote(scene, 1, passage => { passage.lead_in = "Only one marae said:" })
      2 => quote(scene, 1, passage => { passage.follow_on = "Nobody agreed." })
      3 => rewrite(scene, water, writing => { writing.summary = "Few people minded." })
      else => rewrite(scene, water, writing => { writing.title = "Minor complaints" })
    }

    expect shown_to(scene, hine).consent is :waiting
  })
}

test "putting the old words back doesn't bring the approval back" {
  play(() => {
    (scene, hine, _) = with_points()
    _ = ask_hine(scene)
    set_consent(scene, hine, :approved("Hine"))
    quote(scene, 1, passage => { passage.follow_on = "Nobody agreed." })
    quote(scene, 1, passage => { passage.follow_on = "Others agreed." })
    expect shown_to(scene, hine).consent is :waiting
  })
}

test "an approval outlasts a save that changes nothing, and a new response" {
  play(() => {
    (scene, hine, _) = with_points()
    water = ask_hine(scene)
    set_consent(scene, hine, :approved("Hine"))
    quote(scene, 1, _ => {})
    rewrite(scene, water, writing => { writing.response = "We will fence it." })
    expect shown_to(scene, hine).consent == :approved("Hine")
  })
}

test "only the person who is quoted can answer, and only to what they were shown" {
  play(() => {
    (scene, hine, tama) = with_points()
    _ = ask_hine(scene)
    seen = Seen.of(shown_to(scene, hine))
    answering = if each(true, false) {
      Server.approvals.approve(scene.id, 1, seen, "")
    } else {
      Server.approvals.decline(scene.id, 1, seen, "")
    }

    expect scene.staff.send(answering) fails e and e.kind is :not_found
    expect tama.send(answering) fails e and e.kind is :not_found

    quote(scene, 1, passage => { passage.kept[10] = false })
    expect hine.send(answering) fails e and e.message.contains("changed since you read it")
    expect shown_to(scene, hine).consent is :waiting
  })
}

test "if an approval races with a new heading or summary, it never counts for that" {
  play(() => {
    (scene, hine, _) = with_points()
    water = ask_hine(scene)
    seen = Seen.of(shown_to(scene, hine))
    was = scene.staff.send(Server.themes.one(scene.id, water)).writing
    written =
      each(Writing { ..was, title: "Minor complaints" }, Writing { ..was, summary: "Few minded." })
    simulate(only: [], () => {
      _ = tasks.map_index(2, racer => if racer == 0 {
        _ = hine.post_call(Server.approvals.approve(scene.id, 1, seen, "Hine"))
      } else {
        _ = scene.staff.send(Server.themes.write(scene.id, water, Edit.of(was, written)))
      })
    })

    shown = shown_to(scene, hine)
    expect shown.paragraph.heading == written.title and shown.paragraph.summary == written.summary
    expect shown.consent is :waiting
  })
}

test "an approval that arrives late doesn't undo a refusal" {
  play(() => {
    (scene, hine, _) = with_points()
    _ = ask_hine(scene)
    seen = Seen.of(shown_to(scene, hine))
    hine.send(Server.approvals.decline(scene.id, 1, seen, "Kāo."))
    expect hine.send(Server.approvals.approve(scene.id, 1, seen, "")) fails e
      and e.code == "changed_elsewhere"
    expect shown_to(scene, hine).consent == :declined("Kāo.")
  })
}

test "a declined quotation has to be changed before staff ask again" {
  play(() => {
    (scene, hine, _) = with_points()
    _ = ask_hine(scene)
    set_consent(scene, hine, :declined(""))
    expect quote(scene, 1, _ => {}) fails e and e.message.contains("has been declined")
    quote(scene, 1, passage => passage.kept.fill(true))
    expect shown_to(scene, hine).consent is :waiting
  })
}

test "a quotation needs a theme, a lead-in and some of its point's words" {
  play(() => {
    (scene, _, _) = with_points()
    expect quote(scene, 1, _ => {}) fails e and e.message.contains("under a theme")
    _ = ask_hine(scene)
    expect quote(scene, 1, passage => { passage.lead_in = " " }) fails e
      and e.message.contains("lead in")
    expect quote(scene, 1, passage => passage.kept.fill(false)) fails e
      and e.message.contains("own words")
    expect quote(scene, 1, passage => passage.kept.push(true)) fails e
      and e.message.contains("own words")
  })
}

test "a quoted point can't be moved, and withdrawing it takes the quotation too" {
  play(() => {
    (scene, hine, _) = with_points()
    _ = ask_hine(scene)
    set_consent(scene, hine, :approved("Hine"))
    expect put(scene, 1, :unsorted) fails e and e.message.contains("Remove its quotation")
    hine.send(Server.points.withdraw(scene.id, 1))
    expect scene.staff.send(Server.sorting.list(scene.id))[0].quotation is none
  })
}

// ## Through the page

test "staff pick the words to quote, change the paragraph, and remove it" with test_tabs {
  play(() => {
    (scene, hine, _) = with_points()
    tab = scene.staff.open_tab("/desk/{scene.id}/themes/{account_for_all(scene)}")
    tab.click("Quote point 1")
    tab.type("Before the quotation", "We heard that")
    tab.click("Leave all out")
    for word in ["The", "tuna", "are", "gone", "Puna."] { tab.click(word) }
    expected = "We heard that “The tuna are gone […] Puna.”"
    expect tab.texts(css("dialog .quoted-paragraph")) == ["{expected} (name as they choose)"]
    tab.click("Ask for approval")
    expect tab.texts(css(".quotation-card .badge")) == ["Waiting for approval"]

    set_consent(scene, hine, :approved("Hine"))
    wait(5s)
    expect tab.texts(css(".quoted-paragraph")) == ["{expected} (Hine)"]
    tab.click("Edit the quotation of point 1")
    expect tab.is_visible("Hine has approved this. Any change cancels that approval.")
    tab.click("Puna.")
    tab.click("Ask for approval")
    expect tab.texts(css(".quotation-card .badge")) == ["Changed, so needs approval again"]

    // Hine answered while this screen was open, so the first press is stopped.
    tab.click("Remove the quotation of point 1")
    tab.click("Remove it")
    expect tab.has_text(css("body"), "has changed since")
    tab.click("Remove the quotation of point 1")
    tab.click("Remove it")
    expect tab.is_visible("Nobody is quoted in this theme.")
  })
}

test "Remove is stopped once if the quotation is approved while staff are being asked"
    with test_tabs {
  play(() => {
    (sam, hine) = (invited("sam", :staff).0, joined("Hine"))
    (scene, water) = with_quoted_point(sam, hine)
    tab = sam.open_tab("/desk/{scene.id}/themes/{water}")
    tab.click("Remove the quotation of point 1")
    set_consent(scene, hine, :approved("Hine"))
    wait(5s)
    expect tab.texts(css(".quotation-card .badge")) == ["Approved"]
    tab.click("Remove it")
    expect tab.is_visible(not_saved) and consents(sam, scene.id) == [:approved("Hine")]

    tab.click("Remove the quotation of point 1")
    tab.click("Remove it")
    expect consents(sam, scene.id).is_empty() and seen_by_staff(scene, 1).standing is :answered
  })
}

test "staff are warned about the summary, and see it in what they're asking to have approved"
    with test_tabs {
  play(() => {
    (scene, _, _) = with_points()
    tab = scene.staff.open_tab("/desk/{scene.id}/themes/{account_for_all(scene)}")
    expect tab.has_text(
      css(".field", showing: "What we heard"),
      "Changing this summary cancels the approval",
    )
    tab.type("What we heard", "Most opposed the outfall.")
    tab.click("Save")
    tab.click("Quote point 1")
    expect tab.texts(css("dialog .summary")) == ["Most opposed the outfall."]
  })
}

test "a shift-click leaves out a whole run of words" with test_tabs {
  play(() => {
    (scene, _, _) = with_points()
    tab = scene.staff.open_tab("/desk/{scene.id}/themes/{account_for_all(scene)}")
    tab.click("Quote point 1")
    (first, second) = each(("from", "Te"), ("Te", "from"))
    tab.click(first)
    tab.key_down("shift")
    tab.click(second)
    tab.key_up("shift")
    expect tab.texts(css(".quoted")) == ["“The tuna are gone […] Puna.”"]
  })
}

test "Escape asks before it drops what was typed in the editor" with test_tabs {
  play(() => {
    (scene, _, _) = with_points()
    tab = scene.staff.open_tab("/desk/{scene.id}/themes/{ask_hine(scene)}")
    tab.click("Edit the quotation of point 1")
    tab.click("Puna.")
    tab.type("After the quotation (optional)", "Many agreed.")
    tab.press("escape")
    expect tab.is_visible("Discard your changes?")
    tab.click("Keep editing")
    expect tab.value("After the quotation (optional)") == "Many agreed."
    expect tab.texts(css("dialog .quoted")) == ["“{tuna_quoted} Puna.”"]
  })
}

// Everything that can be entered in a dialog.
type Entry = lead_in | follow_on | words | reason | theme_title

fn open_dialog(scene: Scene, theme_id: Str, entry: Entry) -> BrowserTab {
  if entry is :lead_in | :follow_on | :words {
    tab = scene.staff.open_tab("/desk/{scene.id}/themes/{theme_id}")
    tab.click(each("Edit the quotation of point 1", "Quote point 2"))
    return tab
  }

  tab = scene.staff.open_tab("/desk/{scene.id}/points")
  tab.click("Select 2")
  tab.click(if entry is :reason { "Set aside…" } else { "Move to a theme" })
  if entry is :theme_title { tab.click("A new theme…") }
  tab
}

table field_of(entry: Entry) -> Str? {
  :lead_in     => "Before the quotation"
  :follow_on   => "After the quotation (optional)"
  :words       => none
  :reason      => "Reason"
  :theme_title => "Title"
}

test "a dialog asks before it closes just if something in it is unsaved" with test_tabs {
  set_time_limit(2m)
  (entry, is_changed, is_by_key) =
    (Entry.all[each(0..Entry.all.size)], each(false, true), each(false, true))
  play(() => {
    (scene, _, _) = with_points()
    tab = open_dialog(scene, ask_hine(scene), entry)
    saved = scene.staff.send(Server.sorting.list(scene.id))
    if is_changed {
      if field_of(entry) is some(label) {
        tab.type(label, "Unsaved")
      } else {
        tab.click("Leave all out")
      }

      if is_by_key { tab.press("escape") } else { tab.click("Cancel") }
      expect tab.is_visible("Discard your changes?")
      if is_by_key { tab.press("escape") } else { tab.click("Keep editing") }
      if field_of(entry) is some(label) {
        expect tab.value(label) == "Unsaved"
      } else {
        expect tab.texts(css("dialog .quoted")) == ["“”"]
      }
    }

    if is_by_key { tab.press("escape") } else { tab.click("Cancel") }
    if is_changed { tab.click("Discard them") }
    expect tab.count(css("dialog")) == 0
      and scene.staff.send(Server.sorting.list(scene.id)) == saved
  })
}
