import calls { Edit }
import tasks
import test_tabs { BrowserTab, css }
import server/scenarios { TestClient, anonymous, kill, start, wait }
import ./approvals
import ./clients { joined, signed_in }
import ./consultations { Stage }
import ./main { play }
import ./points
import ./quoting
import ./report
import ./scenes {
  Scene, ask_hine, get_ready, publishing_call, put, quote, raising, rewrite, river_plan,
  set_consent, shown_to, try_to_publish, with_points, with_quoted_point,
}
import ./themes

with scenarios

test "a report isn't published while any one thing is outstanding" {
  play(() => {
    (scene, hine, _) = with_points()
    water = get_ready(scene, hine)
    reason = match each(0..5) {
      0 => {
        put(scene, 3, :unsorted)
        "Point 3 hasn't been answered or set aside."
      }
      1 => {
        rewrite(scene, water, writing => { writing.response = "\u{a0}" })
        "Point 1 hasn't been answered or set aside."
      }
      2 => {
        quote(scene, 1, passage => { passage.follow_on = "" })
        "The quotation from point 1 hasn't been approved."
      }
      3 => {
        set_consent(scene, hine, :declined(""))
        "The quotation from point 1 hasn't been approved."
      }
      else => {
        extended = Edit.of(river_plan(last_day: 1), river_plan())
        _ = scene.staff.send(Server.consultations.change(scene.id, extended))
        "People can still raise points, so the report can't be published yet."
      }
    }

    expect try_to_publish(scene) == reason
    expect anonymous().send(Server.report.published(scene.id)) fails e and e.kind is :not_found
  })
}

test "a quotation isn't published under a summary that was written after it was approved" {
  play(() => {
    (scene, hine, _) = with_points()
    water = get_ready(scene, hine)
    set_consent(scene, hine, :approved(""))
    rewrite(scene, water, it => { it.summary = "Hine, who always complains, told us this:" })
    expect try_to_publish(scene) == "The quotation from point 1 hasn't been approved."
  })
}

test "a character that draws nothing doesn't pass for a response, a reason or a lead-in" {
  blank = each("\u{3164}", "\u{2800}", "\u{fe0f}")
  play(() => {
    (scene, hine, _) = with_points()
    water = get_ready(scene, hine)
    expect put(scene, 3, :set_aside(blank)) fails e and e.message == "Give a reason."
    expect quote(scene, 1, it => { it.lead_in = blank }) fails e and e.message.contains("lead in")
    rewrite(scene, water, writing => { writing.response = blank })
    expect try_to_publish(scene) == "Point 1 hasn't been answered or set aside."
  })
}

test "another consultation's points neither hold a report up nor appear in it" {
  play(() => {
    (scene, hine, tama) = with_points()
    other = scene.staff.send(Server.consultations.open(river_plan()))
    _ = tama.send(raising(other, "Something else"))
    _ = get_ready(scene, hine)
    expect try_to_publish(scene) == ""
    expect anonymous().send(Server.report.published(scene.id)).register.size == 3
  })
}

test "only staff can publish, and only the report that they've read" {
  play(() => {
    (scene, hine, _) = with_points()
    water = get_ready(scene, hine)
    call = publishing_call(scene)
    expect hine.send(call) fails e and e.kind is :forbidden
    rewrite(scene, water, writing => { writing.response = "We will build it." })
    expect scene.staff.send(call) fails e and e.message.contains("has changed since you read it")
  })
}

test "any change that shows in the report stops a publish that was decided before it" {
  play(() => {
    (scene, hine, tama) = with_points()
    water = get_ready(scene, hine)
    call = publishing_call(scene)
    match each(0..5) {
      0 => set_consent(scene, hine, :approved(""))
      1 => tama.send(Server.points.withdraw(scene.id, 2))
      2 => put(scene, 3, :set_aside("Not ours."))
      3 => {
        rewrite(scene, water, writing => { writing.summary = "Few people minded." })
        set_consent(scene, hine, :approved("Hine"))
      }
      else => {
        quote(scene, 1, passage => { passage.kept[10] = false })
        set_consent(scene, hine, :approved("Hine"))
      }
    }

    expect scene.staff.send(call) fails e and e.message.contains("has changed since you read it")
    expect try_to_publish(scene) == ""
  })
}

test "if a refusal races with publishing, just one of them succeeds" {
  play(() => {
    (scene, hine, _) = with_points()
    _ = get_ready(scene, hine)
    racers = [
      (copy scene.staff, publishing_call(scene)),
      (copy hine, Server.approvals.decline(scene.id, 1, Seen.of(shown_to(scene, hine)), "")),
    ]
    simulate(only: [], () => {
      replies = tasks.map_index(2, i => racers[i].0.post_call(racers[i].1))
      expect replies.count(reply => reply.status() == 200) == 1
    })

    is_published = anonymous().send(Server.consultations.one(scene.id)).stage is :published
    expect is_published == (shown_to(scene, hine).consent is :approved(_))
  })
}

test "nothing changes a published report, and it outlasts a restart" {
  play(() => {
    (scene, hine, _) = with_points()
    Scene { id, staff } = scene
    water = get_ready(scene, hine)
    expect try_to_publish(scene) == ""
    first_read = anonymous().send(Server.report.published(id))

    too_late = "The report has been published, so this can no longer be changed."
    seen = Seen.of(shown_to(scene, hine))
    expect try_to_publish(scene) == too_late
    expect put(scene, 2, :unsorted) fails e and e.message == too_late
    expect quote(scene, 1, _ => {}) fails e and e.message == too_late
    expect rewrite(scene, water, _ => {}) fails e and e.message == too_late
    expect staff.send(Server.themes.add(id, "More")) fails e and e.message == too_late
    expect staff.send(Server.themes.move(id, water, none)) fails e and e.message == too_late
    expect staff.send(Server.quoting.remove(id, 1, seen)) fails e and e.message == too_late
    expect hine.send(Server.approvals.decline(id, 1, seen, "")) fails e and e.message == too_late
    expect hine.send(Server.points.withdraw(id, 1)) fails e and e.message == too_late
    expect hine.send(raising(id, "One more")) fails e and e.message.contains("has closed")

    kill()
    start([])
    expect anonymous().send(Server.report.published(id)) == first_read
  })
}

// ## Through the page

test "staff are shown what's left, and publish when nothing is" with test_tabs {
  play(() => {
    (scene, hine, tama) = with_points()
    _ = ask_hine(scene)
    for text in ["Open the gate.", "Plant the banks."] { _ = tama.send(raising(scene.id, text)) }

    put(scene, 4, :in_theme(scene.staff.send(Server.themes.add(scene.id, "Access"))))

    tab = scene.staff.open_tab("/desk/{scene.id}/report")
    expect not tab.is_visible("Publish") and tab.count(css(".quoted")) == 0
    tab.click("See what's left")
    expect tab.texts(css(".meter strong")) == ["3 of 5", "0 of 1"]
    expect tab.texts(css(".unanswered p")) == ["Open the gate.", "Plant the banks."]
    expect tab.texts(css(".unanswered .badge")) == ["No response yet", "Not sorted"]
    expect tab.texts(css(".unapproved small")) == ["Point 1, from Hine"]
    expect tab.texts(css(".verdict")) == ["Not yet", "Not yet", "Not yet"]

    for number in [4, 5] { put(scene, number, :set_aside("For the parks plan.")) }
    set_consent(scene, hine, :approved("Hine"))
    scene.staff.send(Server.consultations.close_now(scene.id))
    wait(5s)
    expect tab.texts(css(".meter strong")) == ["5 of 5", "1 of 1"]
    expect not tab.is_visible("Not yet")
    tab.click("Read the report")
    tab.click("Publish")
    tab.set_network(:lost_reply(1))
    tab.click("Publish it")
    wait(45s)
    expect tab.is_visible("This report has been published, and can't be changed.")
  })
}

test "once the report is out, nobody is offered a form to approve or to record" with test_tabs {
  play(() => {
    hine = joined("Hine")
    (scene, water) = with_quoted_point(signed_in("admin"), hine)
    set_consent(scene, hine, :approved("Hine"))
    put(scene, hine.send(raising(scene.id, "Plant the banks.")), :in_theme(water))
    scene.staff.send(Server.consultations.close_now(scene.id))
    expect try_to_publish(scene) == ""

    tab = hine.open_tab("/my-points/{scene.id}/1")
    expect tab.is_visible("The report has been published with this quotation, as you approved it.")
    expect tab.count(css("form")) == 0
    tab.visit("/my-points/{scene.id}/2")
    expect tab.is_visible("The council isn't asking to quote this point.")
    office = scene.staff.open_tab("/desk/{scene.id}/record")
    expect office.is_visible("The report has been published, so nothing more can be recorded.")
    expect office.count(css("form")) == 0
  })
}

test "Publish is stopped if the report changes while staff are asked whether they're sure"
    with test_tabs {
  play(() => {
    (scene, hine, _) = with_points()
    _ = get_ready(scene, hine)
    tab = scene.staff.open_tab("/desk/{scene.id}/report")
    tab.click("Publish")
    put(scene, 2, :set_aside("Not ours."))
    wait(5s)
    tab.click("Publish it")
    expect tab.has_text(css("body"), "has changed since")
    expect anonymous().send(Server.consultations.one(scene.id)).stage is :drafting
  })
}

test "Publish is stopped once if the report changes, even if the button went away meanwhile"
    with test_tabs {
  play(() => {
    (scene, hine, _) = with_points()
    _ = get_ready(scene, hine)
    tab = scene.staff.open_tab("/desk/{scene.id}/report")
    if each(false, true) {
      put(scene, 2, :unsorted)
      wait(1m)
    }

    put(scene, 2, :set_aside("Not ours."))
    wait(5s)
    for stage in [Stage.drafting, Stage.published] {
      tab.click("Publish")
      tab.click("Publish it")
      expect anonymous().send(Server.consultations.one(scene.id)).stage == stage
    }
  })
}

// Presses Publish and accepts its question, and returns whether a visitor can then read the report.
fn publishes(scene: Scene, tab: BrowserTab) -> Bool {
  wait(5s)
  tab.click("Publish")
  tab.click("Publish it")
  anonymous().post_call(Server.report.published(scene.id)).status() == 200
}

test "Publish is stopped once if the report changes, even if it wasn't ready when it was opened"
    with test_tabs {
  (is_approval_last, is_rewritten) = each((true, true), (true, false), (false, true))
  play(() => {
    (scene, hine, _) = with_points()
    water = ask_hine(scene)
    closing = Server.consultations.close_now(scene.id)
    if is_approval_last {
      scene.staff.send(closing)
    } else {
      set_consent(scene, hine, :approved("Hine"))
    }

    tab = scene.staff.open_tab("/desk/{scene.id}/report")
    if is_rewritten {
      rewrite(scene, water, it => { it.response = "We will do nothing." })
    }

    wait(5s)
    if is_approval_last {
      set_consent(scene, hine, :approved("Hine"))
    } else {
      scene.staff.send(closing)
    }

    expect not publishes(scene, tab)
    expect tab.has_text(css("body"), "The report has changed")
    expect publishes(scene, tab)
  })
}

test "a try that a change has overtaken is refused, and the next goes ahead" with test_tabs {
  play(() => {
    (scene, hine, _) = with_points()
    _ = get_ready(scene, hine)
    tab = scene.staff.open_tab("/desk/{scene.id}/report")
    tab.set_network(:late_request(2s))
    expect not publishes(scene, tab)
    put(scene, 2, :set_aside("Not ours."))
    wait(10s)
    expect tab.has_text(css("body"), "The report has changed")
    tab.set_network(:ok)
    expect publishes(scene, tab)
  })
}

// What others can do to a report. Some of these undo one another, and some change nothing.
type Step = respond | unsort | set_aside | approve | decline | close | reopen

fn take_step(scene: Scene, hine: TestClient, theme_id: Str, step: Step) {
  match step {
    :respond => rewrite(scene, theme_id, writing => { writing.response = "We will do nothing." })
    :unsort => put(scene, 3, :unsorted)
    :set_aside => put(scene, 3, :set_aside("Not ours."))
    :approve => set_consent(scene, hine, :approved("Hine"))
    :decline => set_consent(scene, hine, :declined(""))
    :close => scene.staff.send(Server.consultations.close_now(scene.id))
    :reopen => {
      was = scene.staff.send(Server.consultations.one(scene.id)).details
      _ = scene.staff.send(Server.consultations.change(scene.id, Edit.of(was, river_plan())))
    }
  }

  wait(5s)
}

test "the first try publishes exactly when the report has stayed as it was opened" with test_tabs {
  set_time_limit(5m)
  finishing: List<Step> = [:set_aside, :approve, :close]
  play(() => {
    (scene, hine, _) = with_points()
    water = ask_hine(scene)
    for step in finishing + [Step.all[each(0..Step.all.size)]] {
      take_step(scene, hine, water, step)
    }

    tab = scene.staff.open_tab("/desk/{scene.id}/report")
    opened = scene.staff.send(Server.publishing.preview(scene.id)).report
    var has_changed = false
    for step in [Step.all[each(0..Step.all.size)]] + finishing {
      take_step(scene, hine, water, step)
      if scene.staff.send(Server.publishing.preview(scene.id)).report != opened {
        has_changed = true
      }
    }

    if has_changed {
      expect not publishes(scene, tab)
      expect tab.has_text(css("body"), "has changed since")
    }

    expect publishes(scene, tab)
  })
}
