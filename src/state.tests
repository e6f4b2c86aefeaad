// These tests break each rule on purpose. The mutations never do, so nothing else would notice if
// one were weakened or removed.

const closing_time = Moment.epoch() + 24h

fn sample_state() -> State {
  var sample = State {}
  sample.consultations.put("awa", Consultation {
    title: "River",
    question: "How?",
    closes_at: closing_time,
  })

  sample
}

// Returns the name of the rule that this edit breaks, or "" if it's allowed. Only "staff" is staff.
fn broken_by(
  user_id: Str,
  before: State = sample_state(),
  now: Moment = Moment.epoch(),
  make_edit: fn(edit State),
) -> Text {
  role = if user_id == "staff" { Role.staff } else { Role.contributor }
  var after = copy before, tx = saved_state.fake_tx(user_id, now, role.rank())
  make_edit(edit after)
  saved_state.run_rules(before, after, edit tx)
  if tx.broken_rule is some(rule) { "{rule.text()}" } else { "" }
}

test "only staff can set someone else's name" {
  expect broken_by(each("hine", "staff"), db => db.names.put("hine", "Hine")) == ""
  expect broken_by("tama", db => db.names.put("hine", "Hine"))
    == "only staff can set someone else's name"
}

test "only staff run a consultation" {
  another = Consultation { title: "Roads", question: "Where?", closes_at: closing_time }
  expect broken_by("staff", db => db.consultations.put("roads", another)) == ""
  expect broken_by("hine", db => db.consultations.put("roads", another))
    == "only staff run a consultation"
}
