import test_tabs { BoundingBox, BrowserTab, css }
import server/scenarios { TestClient, checkpoint, wait }
import ./clients { joined, mail_to, signed_in }
import ./consultations
import ./main { play }
import ./pressing {
  accepting_button, are_side_by_side, places_of, press_again, press_repeatedly, screen_sizes,
  screen_widths,
}
import ./saved_rows { Consent }
import ./scenes {
  Scene, answer_points, ask_hine, consents, quote, rewrite, set_consent, shown_to, try_to_publish,
  tuna_quoted, unquote, with_points, with_quoted_point,
}

with scenarios, test_tabs

test "a contributor reads the paragraph, approves it unnamed, and then changes their mind" {
  play(() => {
    (scene, hine, tama) = with_points()
    water = ask_hine(scene)
    tab = hine.open_tab("/my-points")
    expect tab.texts(css("nav .badge")) == ["1 to answer"]
    expect tama.open_tab("/").count(css("nav .badge")) == 0

    tab.click("Read the quotation of point 1")
    expect tab.texts(css(".paper h2")) == ["Water"]
    expect tab.texts(css(".credit")) == ["(a contributor)"]
    tab.click("Use my name")
    expect tab.texts(css(".quoted-paragraph"))
      == ["One marae said: “{tuna_quoted}” (Hine, Te Puna Marae) Others agreed."]
    expect tab.texts(css(".source del")).join(" ")
      == "The tuna are gone from our awa, and at Te Puna."
    tab.type("Name me as", "")
    expect tab.texts(css(".credit")) == ["(a contributor)"]
    tab.click("Approve")
    expect shown_to(scene, hine).consent == :approved("")
    expect tab.count(css("nav .badge")) == 0

    tab.type("Tell staff why (optional)", "Keep the tuna in.")
    tab.click("Decline")
    office = scene.staff.open_tab("/desk/{scene.id}/themes/{water}")
    expect office.is_visible("Declined") and office.is_visible("Hine says: Keep the tuna in.")
  })
}

test "both forms keep their places, and show the consent that stands until it's cancelled" {
  set_time_limit(2m)
  play(() => {
    hine = joined("Hine")
    (scene, water) = with_quoted_point(signed_in("admin"), hine)
    set_consent(scene, hine, :approved("A kuia"))
    tab = hine.open_tab("/my-points/{scene.id}/1")
    (name, note) = ("Name me as", "Tell staff why (optional)")
    expect tab.is_visible("You've approved this")
    expect tab.value(name) == "A kuia" and tab.attribute(name, "readonly") is not none
    expect tab.is_disabled("Approve") and tab.is_disabled("Use my name")
    expect_forms_in_place(tab)

    tab.type(note, "Not me, please")
    tab.click("Decline")
    expect tab.is_visible("You've declined this")
    expect tab.value(note) == "Not me, please" and tab.attribute(note, "readonly") is not none
    expect tab.is_disabled("Decline") and tab.value(name) == ""
    expect_forms_in_place(tab)

    rewrite(scene, water, writing => { writing.title = "Wai" })
    wait(5s)
    expect tab.is_visible("Staff changed this after you answered, so your answer no longer counts.")
    for field in [name, note] {
      expect tab.value(field) == "" and tab.attribute(field, "readonly") is none
    }

    expect not tab.is_disabled("Approve") and not tab.is_disabled("Decline")
    expect_forms_in_place(tab)
  })
}

// Decline's form is on the left of a wide screen, and below Approve's on a phone.
fn expect_forms_in_place(tab: BrowserTab) {
  (declining, approving) = (css("form:has(textarea)"), css("form:has(.primary)"))
  tab.resize(390, 800)
  expect tab.bounding_box(declining).y > tab.bounding_box(approving).y
  tab.resize(1200, 900)
  expect tab.bounding_box(declining).x < tab.bounding_box(approving).x
}

test "after a change, a contributor is shown what changed, and keeps the name that they chose" {
  credit = each("", "A kuia")
  play(() => {
    (scene, hine, _) = with_points()
    _ = ask_hine(scene)
    set_consent(scene, hine, :approved(credit))
    quote(scene, 1, passage => { passage.follow_on = "Nobody agreed." })
    tab = hine.open_tab("/my-points/{scene.id}/1")
    expect tab.is_visible("Changed, so needs approval again")
    expect tab.has_text(css(".card del"), "Others") and tab.has_text(css(".card ins"), "Nobody")
    expect tab.value("Name me as") == credit
  })
}

test "a contributor approves under the summary, and is asked again when it changes" {
  play(() => {
    (scene, hine, tama) = with_points()
    Scene { id, staff } = scene
    water = ask_hine(scene)
    rewrite(scene, water, writing => { writing.summary = "Most opposed the outfall." })
    _ = answer_points(scene, [2], title: "Drains", response: "We will fix them.")
    quote(scene, 2)
    set_consent(scene, tama, :approved("Tama"), number: 2)
    staff.send(Server.consultations.close_now(id))

    tab = hine.open_tab("/my-points/{id}/1")
    expect tab.texts(css(".paper > h2, .paper > p")) == [
      "Water",
      "Most opposed the outfall.",
      "One marae said: “{tuna_quoted}” (a contributor) Others agreed.",
    ]
    tab.click("Approve")
    wait(20s)

    since = checkpoint()
    rewrite(scene, water, writing => { writing.summary = "A few opposed the outfall." })
    expect mail_to("Hine", since).size == 1
    expect consents(staff, id) == [:waiting, :approved("Tama")]
    expect tab.texts(css(".card del")) == ["Most"] and tab.texts(css(".card ins")) == ["A few"]
    expect try_to_publish(scene) == "The quotation from point 1 hasn't been approved."

    rewrite(scene, water, writing => { writing.summary = "Most opposed the outfall." })
    expect consents(staff, id) == [:waiting, :approved("Tama")]
    expect mail_to("Hine", since).size == 1 and mail_to("Tama", since).is_empty()
  })
}

test "someone who chose not to be named isn't named when they're asked afresh" {
  play(() => {
    (scene, hine, _) = with_points()
    _ = ask_hine(scene)
    set_consent(scene, hine, :approved(""))
    if each(true, false) { set_consent(scene, hine, :declined("")) } else { unquote(scene, 1) }

    quote(scene, 1, passage => { passage.lead_in = "We heard:" })
    hine.open_tab("/my-points/{scene.id}/1").click("Approve")
    expect shown_to(scene, hine).consent == :approved("")
  })
}

// What can happen while Hine has a tab open. She gives these answers on her phone.
type Step = approve_unnamed | approve_as_kuia | decline | reword | retitle | sum_up | quote_afresh
type Steps = List<Step> where it.size <= 5
type NewWording = Step where it is :reword | :retitle | :sum_up | :quote_afresh

// `turn` makes each new wording differ from those before it.
fn take_step(scene: Scene, hine: TestClient, theme_id: Str, step: Step, turn: Int) {
  match step {
    :approve_unnamed => set_consent(scene, hine, :approved(""))
    :approve_as_kuia => set_consent(scene, hine, :approved("A kuia"))
    :decline => set_consent(scene, hine, :declined(""))
    :reword => quote(scene, 1, passage => { passage.lead_in = "Lead-in {turn}" })
    :retitle => rewrite(scene, theme_id, writing => { writing.title = "Heading {turn}" })
    :sum_up => rewrite(scene, theme_id, writing => { writing.summary = "Summary {turn}" })
    :quote_afresh => {
      unquote(scene, 1)
      wait(5s)
      quote(scene, 1, passage => { passage.lead_in = "Lead-in {turn}" })
    }
  }

  wait(5s)
}

test "the form never offers a name other than the one that was last chosen" (steps: Steps) {
  set_time_limit(2m)
  play(() => {
    (scene, hine, _) = with_points()
    water = ask_hine(scene)
    tab = hine.open_tab("/my-points/{scene.id}/1")
    var chosen = ""
    set_consent(scene, hine, :approved(chosen))
    for turn, step in steps {
      take_step(scene, hine, water, step, turn)
      if shown_to(scene, hine).consent is :approved(credit) {
        chosen = credit
      } else {
        expect tab.value("Name me as") == chosen or tab.value("Name me as") == ""
      }
    }
  })
}

test "one press never approves other wording than the tab was opened on" (
  earlier: Step?,
  steps: Steps,
  last: NewWording,
) {
  set_time_limit(2m)
  play(() => {
    (scene, hine, _) = with_points()
    water = ask_hine(scene)
    if earlier is some(step) { take_step(scene, hine, water, step, -1) }
    tab = hine.open_tab("/my-points/{scene.id}/1")
    for turn, step in steps { take_step(scene, hine, water, step, turn) }
    take_step(scene, hine, water, last, steps.size)
    expect_stopped_once(scene, hine, tab)
  })
}

test "one press never approves wording that came with the reply to her own answer" {
  play(() => {
    (scene, hine, _) = with_points()
    water = ask_hine(scene)
    tab = hine.open_tab("/my-points/{scene.id}/1")
    tab.set_network(:lost_reply(1))
    tab.click(each("Approve", "Decline"))
    take_step(scene, hine, water, each(Step.reword, :retitle, :sum_up, :quote_afresh), 0)
    wait(45s)
    expect_stopped_once(scene, hine, tab)
  })
}

fn expect_stopped_once(scene: Scene, hine: TestClient, tab: BrowserTab) {
  tab.click("Approve")
  expect shown_to(scene, hine).consent is :waiting
  expect tab.has_text(css("body"), "has changed since")
  tab.click("Approve")
  expect shown_to(scene, hine).consent is :approved(_)
}

test "Approve is stopped once if the paragraph changes while it's being read" {
  play(() => {
    (scene, hine, _) = with_points()
    _ = ask_hine(scene)
    tab = hine.open_tab("/my-points/{scene.id}/1")
    quote(scene, 1, passage => { passage.kept[10] = false })
    wait(5s)
    expect tab.texts(css(".quoted")) == ["“[…] we do […] support another outfall […]”"]
    expect_stopped_once(scene, hine, tab)
  })
}

test "Approve is stopped once if the summary changes, and the old summary can't be approved" {
  play(() => {
    (scene, hine, _) = with_points()
    water = ask_hine(scene)
    tab = hine.open_tab("/my-points/{scene.id}/1")
    stale = Server.approvals.approve(scene.id, 1, Seen.of(shown_to(scene, hine)), "")
    rewrite(scene, water, writing => { writing.summary = "A few opposed the outfall." })
    wait(5s)
    expect hine.send(stale) fails e and e.message.contains("changed since you read it")
    expect_stopped_once(scene, hine, tab)
  })
}

test "Approve is stopped once if the quotation is removed and replaced while it's open" {
  play(() => {
    (scene, hine, _) = with_points()
    _ = ask_hine(scene)
    tab = hine.open_tab("/my-points/{scene.id}/1")
    unquote(scene, 1)
    wait(1m)
    quote(scene, 1, passage => { passage.lead_in = "Only one marae said:" })
    wait(5s)
    expect_stopped_once(scene, hine, tab)
  })
}

test "Approve is stopped once if a quotation that she'd approved is replaced while it's open" {
  play(() => {
    (scene, hine, _) = with_points()
    _ = ask_hine(scene)
    set_consent(scene, hine, :approved("Hine"))
    tab = hine.open_tab("/my-points/{scene.id}/1")
    unquote(scene, 1)
    wait(each(0s, 1m))
    quote(scene, 1, passage => { passage.lead_in = "A crank said" })
    wait(5s)
    expect_stopped_once(scene, hine, tab)
  })
}

test "an approval that's overtaken by an edit is refused, and the next goes ahead" {
  play(() => {
    (scene, hine, _) = with_points()
    _ = ask_hine(scene)
    tab = hine.open_tab("/my-points/{scene.id}/1")
    tab.set_network(:late_request(2s))
    tab.click("Approve")
    quote(scene, 1, passage => { passage.lead_in = "Only one marae said:" })
    wait(10s)
    expect tab.has_text(css("body"), "This has changed since you read it.")
    expect shown_to(scene, hine).consent is :waiting
    tab.set_network(:ok)
    tab.click("Approve")
    expect shown_to(scene, hine).consent is :approved(_)
  })
}

test "nobody else can open a contributor's quotation" {
  play(() => {
    (scene, _, tama) = with_points()
    _ = ask_hine(scene)
    tab = tama.open_tab("/my-points/{scene.id}/1")
    expect tab.is_visible("You haven't raised a point with that number.")
  })
}

// ## Pressing again

const refusal = "Please do not quote me"

test "a quotation stays declined, with its note, however often Decline's spot is pressed" {
  set_time_limit(5m)
  play(() => {
    (scene, hine, _) = with_points()
    _ = ask_hine(scene)
    scene.staff.send(Server.consultations.close_now(scene.id))
    if each(false, true) { set_consent(scene, hine, :approved("Hine")) }
    tab = hine.open_tab("/my-points/{scene.id}/1")
    (width, height) = screen_sizes[each(0..3)]
    tab.resize(width, height)
    tab.type("Tell staff why (optional)", refusal)
    press_repeatedly(tab, "Decline", 3, gap: each(600ms, 1s, 3s))
    expect shown_to(scene, hine).consent == :declined(refusal)
    expect try_to_publish(scene) == "The quotation from point 1 hasn't been approved."
  })
}

test "approving a quotation that stands declined asks first" {
  play(() => {
    (scene, hine, _) = with_points()
    _ = ask_hine(scene)
    tab = hine.open_tab("/my-points/{scene.id}/1")
    tab.type("Tell staff why (optional)", refusal)
    tab.click("Decline")
    tab.type("Name me as", "Hine")
    tab.click("Approve")
    expect shown_to(scene, hine).consent == :declined(refusal)
    tab.click("Cancel")
    expect shown_to(scene, hine).consent == :declined(refusal)
    tab.click("Approve")
    tab.click("Approve it")
    expect shown_to(scene, hine).consent == :approved("Hine")
  })
}

test "an approval is stopped if the paragraph changes while she's asked whether she's sure" {
  play(() => {
    (scene, hine, _) = with_points()
    water = ask_hine(scene)
    set_consent(scene, hine, :declined(""))
    tab = hine.open_tab("/my-points/{scene.id}/1")
    tab.click("Approve")
    step = each(Step.reword, :quote_afresh)
    take_step(scene, hine, water, step, 0)

    // The question goes when its quotation is removed.
    tab.click(if step is :reword { "Approve it" } else { "Approve" })
    expect shown_to(scene, hine).consent is :waiting
    expect tab.has_text(css("body"), "has changed since")
  })
}

test "whichever answer is given, and whatever came before, pressing again leaves it" {
  set_time_limit(5m)
  play(() => {
    (scene, hine, _) = with_points()
    water = ask_hine(scene)
    (earlier, button, answer): (List<Step>, Str, Consent) = each(
      ([], "Approve", :approved("")),
      ([], "Decline", :declined("")),
      ([:approve_as_kuia], "Decline", :declined("")),
      ([:decline], "Approve", :approved("")),
      ([:approve_as_kuia, :reword], "Approve", :approved("A kuia")),
      ([:approve_as_kuia, :reword], "Decline", :declined("")),
    )
    for turn, step in earlier { take_step(scene, hine, water, step, turn) }
    tab = hine.open_tab("/my-points/{scene.id}/1")
    (width, height) = screen_sizes[each(0..3)]
    tab.resize(width, height)
    press_repeatedly(tab, button, 1)
    if tab.is_visible(accepting_button()) { press_repeatedly(tab, accepting_button(), 1) }
    for _ in 0..3 {
      expect shown_to(scene, hine).consent == answer
      press_again(tab)
    }

    expect shown_to(scene, hine).consent == answer
  })
}

test "at any width, nothing that approves is ever above or below where Decline has been" {
  set_time_limit(5m)
  play(() => {
    (scene, hine, _) = with_points()
    water = ask_hine(scene)
    tab = hine.open_tab("/my-points/{scene.id}/1")
    tab.resize(screen_widths[each(0..screen_widths.size)], 800)
    var approving = List<BoundingBox>(), declining = List<BoundingBox>()
    for turn, step in [Step.reword, :approve_as_kuia, :reword, :decline] {
      take_step(scene, hine, water, step, turn)
      approving.append(places_of(tab, css(".consent-forms button", text: "Approve")))
      declining.append(places_of(tab, css(".consent-forms button", text: "Decline")))
    }

    expect approving.size >= 3 and declining.size >= 3
    tab.visit("/my-points/{scene.id}/1")
    tab.click("Approve")
    approving.append(places_of(tab, accepting_button()))
    expect approving.all(yes => declining.all(no => are_side_by_side(yes, no)))
  })
}
