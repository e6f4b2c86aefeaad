import server/scenarios { Checkpoint, checkpoint, wait }
import ./main { play }
import ./points { with_points }
import ./publishing { get_ready, try_to_publish }
import ./quoting { ask_hine, hine_approves, requote, shown_to_hine }
import ./themes { rewrite }

with scenarios

pub fn mail_to(name: Str, since: Checkpoint) -> List<Text> {
  wait(20s)
  since.outgoing_calls("MAIL {name}@example.com").map(call => call.body)
}

test "a contributor is mailed a link when they're asked, and again if their answer is cancelled" {
  play(() => {
    (scene, since) = (with_points(), checkpoint())
    water = ask_hine(scene)
    requote(scene, passage => { passage.follow_on = "" })
    mails = mail_to("Hine", since)
    expect mails.size == 1 and mails[0].contains("https://app.example/my-points/{scene.id}/1")
    expect not mails[0].contains("outfall")

    hine_approves(scene)
    requote(scene, passage => { passage.follow_on = "Many agreed." })
    hine_approves(scene)
    rewrite(scene, water, writing => { writing.title = "Wai" })
    expect mail_to("Hine", since).size == 3 and mail_to("Tama", since).is_empty()
  })
}

test "nobody is mailed about a new response, or a theme that's saved unchanged" {
  play(() => {
    scene = with_points()
    water = ask_hine(scene)
    rewrite(scene, water, writing => { writing.summary = "Most opposed the outfall." })
    hine_approves(scene)
    wait(20s)
    since = checkpoint()
    rewrite(scene, water, writing => { writing.response = "We will fence it." })
    rewrite(scene, water, _ => {})
    expect mail_to("Hine", since).is_empty() and shown_to_hine(scene).consent == :approved("Hine")
  })
}

test "each contributor is told once that the report is out" {
  play(() => {
    scene = with_points()
    _ = get_ready(scene)
    wait(20s)
    since = checkpoint()
    expect try_to_publish(scene) == ""
    for name in ["Hine", "Tama"] {
      mails = mail_to(name, since)
      expect mails.size == 1 and mails[0].contains("https://app.example/reports/{scene.id}")
    }
  })
}
