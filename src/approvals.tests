import test_tabs { css }
import server/scenarios { wait }
import ./main { play }
import ./points { with_points }
import ./quoting {
  ask_hine, hine_approves, hine_declines, requote, shown_to_hine, tuna_quoted, unquote,
}
import ./themes { rewrite }

with scenarios, test_tabs

test "a contributor reads the paragraph, approves it unnamed, and then changes their mind" {
  play(() => {
    scene = with_points()
    water = ask_hine(scene)
    tab = scene.hine.open_tab("/my-points")
    expect tab.texts(css("nav .badge")) == ["1 to answer"]
    expect scene.tama.open_tab("/").count(css("nav .badge")) == 0

    tab.click("Read the quotation of point 1")
    expect tab.texts(css(".paper h2")) == ["Water"]
    expect tab.texts(css(".credit")) == ["(a contributor)"]
    tab.click("Use my name")
    expect tab.texts(css(".quoted-paragraph"))
      == ["One marae said: “{tuna_quoted}” (Hine, Te Puna Marae) Others agreed."]
    expect tab.texts(css(".source del")).join(" ")
      == "The tuna are gone from our awa, and at Te Puna."
    tab.type("Name me as", "")
    expect tab.texts(css(".credit")) == ["(a contributor)"]
    tab.click("Approve")
    expect shown_to_hine(scene).consent == :approved("")
    expect tab.count(css("nav .badge")) == 0

    tab.type("Tell staff why (optional)", "Keep the tuna in.")
    tab.click("Decline")
    office = scene.staff.open_tab("/desk/{scene.id}/themes/{water}")
    expect office.is_visible("Declined") and office.is_visible("Hine says: Keep the tuna in.")
  })
}

test "after a change, a contributor is shown what changed, and keeps the name that they chose" {
  credit = each("", "A kuia")
  play(() => {
    scene = with_points()
    _ = ask_hine(scene)
    hine_approves(scene, credit: credit)
    requote(scene, passage => { passage.follow_on = "Nobody agreed." })
    tab = scene.hine.open_tab("/my-points/{scene.id}/1")
    expect tab.is_visible("Changed, so needs approval again")
    expect tab.has_text(css(".card del"), "Others") and tab.has_text(css(".card ins"), "Nobody")
    expect tab.value("Name me as") == credit
  })
}

test "someone who chose not to be named isn't named when they're asked afresh" {
  play(() => {
    scene = with_points()
    _ = ask_hine(scene)
    hine_approves(scene, credit: "")
    if each(true, false) { hine_declines(scene) } else { unquote(scene) }
    requote(scene, passage => { passage.lead_in = "We heard:" })
    scene.hine.open_tab("/my-points/{scene.id}/1").click("Approve")
    expect shown_to_hine(scene).consent == :approved("")
  })
}

type Step = approve_unnamed | approve_as_kuia | decline | reword | retitle | quote_afresh
type Steps = List<Step> where it.size <= 5

// Hine answers on her phone, and has this tab open all along.
test "the form never offers a name other than the one that was last chosen" (steps: Steps) {
  set_time_limit(2m)
  play(() => {
    scene = with_points()
    water = ask_hine(scene)
    tab = scene.hine.open_tab("/my-points/{scene.id}/1")
    var chosen = ""
    hine_approves(scene, credit: chosen)
    for i, step in steps {
      match step {
        :approve_unnamed | :approve_as_kuia => {
          chosen = if step is :approve_as_kuia { "A kuia" } else { "" }
          hine_approves(scene, credit: chosen)
        }
        :decline => hine_declines(scene)
        :reword => requote(scene, passage => { passage.lead_in = "Lead-in {i}" })
        :retitle => rewrite(scene, water, writing => { writing.title = "Heading {i}" })
        :quote_afresh => {
          unquote(scene)
          requote(scene, passage => { passage.lead_in = "Lead-in {i}" })
        }
      }

      wait(5s)
      if shown_to_hine(scene).consent is :approved(_) { continue }
      expect tab.value("Name me as") == chosen or tab.value("Name me as") == ""
    }
  })
}

test "Approve is stopped once if the paragraph changes while it's being read" {
  play(() => {
    scene = with_points()
    _ = ask_hine(scene)
    tab = scene.hine.open_tab("/my-points/{scene.id}/1")
    requote(scene, passage => { passage.kept[10] = false })
    wait(5s)
    expect tab.texts(css(".quoted")) == ["“[…] we do […] support another outfall […]”"]
    tab.click("Approve")
    expect tab.has_text(css("body"), "has changed since")
    expect shown_to_hine(scene).consent is :waiting
    tab.click("Approve")
    expect shown_to_hine(scene).consent is :approved(_)
  })
}

test "Approve is stopped once if the quotation is removed and replaced while it's open" {
  play(() => {
    scene = with_points()
    _ = ask_hine(scene)
    tab = scene.hine.open_tab("/my-points/{scene.id}/1")
    unquote(scene)
    wait(1m)
    requote(scene, passage => { passage.lead_in = "Only one marae said:" })
    wait(5s)
    tab.click("Approve")
    expect shown_to_hine(scene).consent is :waiting
    expect tab.has_text(css("body"), "has changed since")
    tab.click("Approve")
    expect shown_to_hine(scene).consent is :approved(_)
  })
}

test "an approval that's overtaken by an edit is refused" {
  play(() => {
    scene = with_points()
    _ = ask_hine(scene)
    tab = scene.hine.open_tab("/my-points/{scene.id}/1")
    tab.set_network(:late_request(2s))
    tab.click("Approve")
    requote(scene, passage => { passage.lead_in = "Only one marae said:" })
    wait(10s)
    expect tab.has_text(css("body"), "This has changed since you read it.")
    expect shown_to_hine(scene).consent is :waiting
  })
}

test "nobody else can open a contributor's quotation" {
  play(() => {
    scene = with_points()
    _ = ask_hine(scene)
    tab = scene.tama.open_tab("/my-points/{scene.id}/1")
    expect tab.is_visible("You haven't raised a point with that number.")
  })
}
