import server/scenarios
import ./consultations { Details, river_plan }
import ./main { play }
import ./points { Scene, raising, tuna, with_points }
import ./quoting { ask_hine, requote }
import ./sorting { answer_all, put }
import ./themes { rewrite }

with scenarios

test "staff can't paste a point into any of the report's own text" {
  play(() => {
    scene = with_points()
    water = ask_hine(scene)
    refusal = "“The tuna are gone from our awa and we do” is from point 1. Put it in your own words, or ask to quote it."
    expect scene.staff.send(Server.themes.add(scene.id, tuna)) fails e and e.message == refusal
    expect rewrite(scene, water, it => { it.summary = tuna }) fails e and e.message == refusal
    expect rewrite(scene, water, it => { it.response = tuna }) fails e and e.message == refusal
    expect requote(scene, it => { it.lead_in = tuna }) fails e and e.message == refusal
    expect requote(scene, it => { it.follow_on = tuna }) fails e and e.message == refusal
    expect put(scene, 2, :set_aside(tuna)) fails e and e.message == refusal
  })
}

test "a contributor who repeats a draft response doesn't stop staff from editing it" {
  play(() => {
    scene = with_points()
    water = answer_all(scene)
    response = "The council will end the discharge to the river before the end of 2032."
    rewrite(scene, water, it => { it.response = response })
    _ = scene.tama.send(raising(scene.id, "{response} That's too slow."))
    rewrite(scene, water, it => { it.response = "{response} We'll try for sooner." })
  })
}

const urupa = "Our whānau urupā lies north of the old pā beside the second bend of the awa."

fn coast_plan() -> Details { Details { ..river_plan(), title: "Coast plan" } }

test "a point can't become a new consultation's question, or another one's summary" {
  play(() => {
    scene = with_points()
    _ = scene.hine.send(raising(scene.id, urupa))
    if each(true, false) {
      opening = Server.consultations.open(Details { ..coast_plan(), question: urupa })
      expect scene.staff.send(opening) fails e and e.kind is :invalid
    } else {
      coast = Scene { ..scene, id: scene.staff.send(Server.consultations.open(coast_plan())) }
      dunes = coast.staff.send(Server.themes.add(coast.id, "Dunes"))
      expect rewrite(coast, dunes, it => { it.summary = urupa }) fails e and e.kind is :invalid
    }
  })
}
