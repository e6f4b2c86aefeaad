import test_tabs { css }
import server/scenarios { wait }
import ./main { play }
import ./points { Scene, with_points }
import ./quoting {
  ask_hine, hine_approves, hine_declines, requote, shown_to_hine, tuna_quoted, unquote,
}
import ./themes { rewrite }

with scenarios, test_tabs

test "a contributor reads the paragraph, approves it unnamed, and then changes their mind" {
  play(() => {
    scene = with_points()
    water = ask_hine(scene)
    tab = scene.hine.open_tab("/my-points")
    expect tab.texts(css("nav .badge")) == ["1 to answer"]
    expect scene.tama.open_tab("/").count(css("nav .badge")) == 0

    tab.click("Read the quotation of point 1")
    expect tab.texts(css(".paper h2")) == ["Water"]
    expect tab.texts(css(".credit")) == ["(a contributor)"]
    tab.click("Use my name")
    expect tab.texts(css(".quoted-paragraph"))
      == ["One marae said: “{tuna_quoted}” (Hine, Te Puna Marae) Others agreed."]
    expect tab.texts(css(".source del")).join(" ")
      == "The tuna are gone from our awa, and at Te Puna."
    tab.type("Name me as", "")
    expect tab.texts(css(".credit")) == ["(a contributor)"]
    tab.click("Approve")
    expect shown_to_hine(scene).consent == :approved("")
    expect tab.count(css("nav .badge")) == 0

    tab.type("Tell staff why (optional)", "Keep the tuna in.")
    tab.click("Decline")
    office = scene.staff.open_tab("/desk/{scene.id}/themes/{water}")
    expect office.is_visible("Declined") and office.is_visible("Hine says: Keep the tuna in.")
  })
}

test "after a change, a contributor is shown what changed, and keeps the name that they chose" {
  credit = each("", "A kuia")
  play(() => {
    scene = with_points()
    _ = ask_hine(scene)
    hine_approves(scene, credit: credit)
    requote(scene, passage => { passage.follow_on = "Nobody agreed." })
    tab = scene.hine.open_tab("/my-points/{scene.id}/1")
    expect tab.is_visible("Changed, so needs approval again")
    expect tab.has_text(css(".card del"), "Others") and tab.has_text(css(".card ins"), "Nobody")
    expect tab.value("Name me as") == credit
  })
}

test "someone who chose not to be named isn't named when they're asked afresh" {
  play(() => {
    scene = with_points()
    _ = ask_hine(scene)
    hine_approves(scene, credit: "")
    if each(true, false) { hine_declines(scene) } else { unquote(scene) }
    requote(scene, passage => { passage.lead_in = "We heard:" })
    scene.hine.open_tab("/my-points/{scene.id}/1").click("Approve")
    expect shown_to_hine(scene).consent == :approved("")
  })
}

// What can happen while Hine has a tab open. She gives these answers on her phone.
type Step = approve_unnamed | approve_as_kuia | decline | reword | retitle | quote_afresh
type Steps = List<Step> where it.size <= 5
type NewWording = Step where it is :reword | :retitle | :quote_afresh

// `turn` makes each new wording differ from those before it.
fn take_step(scene: Scene, theme_id: Str, step: Step, turn: Int) {
  match step {
    :approve_unnamed => hine_approves(scene, credit: "")
    :approve_as_kuia => hine_approves(scene, credit: "A kuia")
    :decline => hine_declines(scene)
    :reword => requote(scene, passage => { passage.lead_in = "Lead-in {turn}" })
    :retitle => rewrite(scene, theme_id, writing => { writing.title = "Heading {turn}" })
    :quote_afresh => {
      unquote(scene)
      wait(5s)
      requote(scene, passage => { passage.lead_in = "Lead-in {turn}" })
    }
  }

  wait(5s)
}

test "the form never offers a name other than the one that was last chosen" (steps: Steps) {
  set_time_limit(2m)
  play(() => {
    scene = with_points()
    water = ask_hine(scene)
    tab = scene.hine.open_tab("/my-points/{scene.id}/1")
    var chosen = ""
    hine_approves(scene, credit: chosen)
    for turn, step in steps {
      take_step(scene, water, step, turn)
      if shown_to_hine(scene).consent is :approved(credit) {
        chosen = credit
      } else {
        expect tab.value("Name me as") == chosen or tab.value("Name me as") == ""
      }
    }
  })
}

test "one press never approves other wording than the tab was opened on" (
  steps: Steps,
  last: NewWording,
) {
  set_time_limit(2m)
  play(() => {
    scene = with_points()
    water = ask_hine(scene)
    tab = scene.hine.open_tab("/my-points/{scene.id}/1")
    for turn, step in steps { take_step(scene, water, step, turn) }
    take_step(scene, water, last, steps.size)
    tab.click("Approve")
    expect shown_to_hine(scene).consent is :waiting
    tab.click("Approve")
    expect shown_to_hine(scene).consent is :approved(_)
  })
}

test "Approve is stopped once if the paragraph changes while it's being read" {
  play(() => {
    scene = with_points()
    _ = ask_hine(scene)
    tab = scene.hine.open_tab("/my-points/{scene.id}/1")
    requote(scene, passage => { passage.kept[10] = false })
    wait(5s)
    expect tab.texts(css(".quoted")) == ["“[…] we do […] support another outfall […]”"]
    tab.click("Approve")
    expect tab.has_text(css("body"), "has changed since")
    expect shown_to_hine(scene).consent is :waiting
    tab.click("Approve")
    expect shown_to_hine(scene).consent is :approved(_)
  })
}

test "Approve is stopped once if the quotation is removed and replaced while it's open" {
  play(() => {
    scene = with_points()
    _ = ask_hine(scene)
    tab = scene.hine.open_tab("/my-points/{scene.id}/1")
    unquote(scene)
    wait(1m)
    requote(scene, passage => { passage.lead_in = "Only one marae said:" })
    wait(5s)
    tab.click("Approve")
    expect shown_to_hine(scene).consent is :waiting
    expect tab.has_text(css("body"), "has changed since")
    tab.click("Approve")
    expect shown_to_hine(scene).consent is :approved(_)
  })
}

test "an approval that's overtaken by an edit is refused" {
  play(() => {
    scene = with_points()
    _ = ask_hine(scene)
    tab = scene.hine.open_tab("/my-points/{scene.id}/1")
    tab.set_network(:late_request(2s))
    tab.click("Approve")
    requote(scene, passage => { passage.lead_in = "Only one marae said:" })
    wait(10s)
    expect tab.has_text(css("body"), "This has changed since you read it.")
    expect shown_to_hine(scene).consent is :waiting
  })
}

test "nobody else can open a contributor's quotation" {
  play(() => {
    scene = with_points()
    _ = ask_hine(scene)
    tab = scene.tama.open_tab("/my-points/{scene.id}/1")
    expect tab.is_visible("You haven't raised a point with that number.")
  })
}
