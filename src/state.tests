// These tests break each rule on purpose. The mutations never do, so nothing else would notice if
// one were weakened or removed.

import time
import ../share/confirmation { Confirmation }
import ./saved_rows

const closing_time = Moment.epoch() + 24h

fn sample_state() -> State {
  var sample = State {}
  sample.consultations.put("awa", Consultation {
    title: "River",
    question: "How?",
    closes_at: closing_time,
  })

  sample.themes.put(("awa", "water"), Theme { title: "Water", response: "We won't." })
  add_point(edit sample, 1, "hine")
  move_point(edit sample, 1, :in_theme("water"))
  sample
}

fn words_of(author_id: Str, text: Str) -> Private<Submission> {
  Private(author_id, Submission { text, speaks_for: "" })
}

fn add_point(edit db: State, number: Int, author_id: Str) {
  db.points.put(("awa", number), Point { author_id, raised_at: Moment.epoch() })
  db.submissions.put(("awa", number), words_of(author_id, "We do not agree."))
}

fn move_point(edit db: State, number: Int, place: Place) {
  _ = db.points.update(("awa", number), point => { point.place = place })
}

fn withdraw_point(edit db: State, number: Int) {
  move_point(edit db, number, :withdrawn)
  db.submissions.remove(("awa", number))
}

// Returns the name of the rule that this edit breaks, or "" if it's allowed. Only "staff" is staff.
fn broken_by(
  user_id: Str,
  before: State = sample_state(),
  now: Moment = Moment.epoch(),
  make_edit: fn(edit State),
) -> Text {
  role = if user_id == "staff" { Role.staff } else { Role.contributor }
  var after = copy before, tx = saved_state.fake_tx(user_id, now, role.rank())
  make_edit(edit after)
  saved_state.run_rules(before, after, edit tx)
  if tx.broken_rule is some(rule) { "{rule.text()}" } else { "" }
}

test "only staff can set someone else's name" {
  expect broken_by(each("hine", "staff"), db => db.names.put("hine", "Hine")) == ""
  expect broken_by("tama", db => db.names.put("hine", "Hine"))
    == "only staff can set someone else's name"
}

test "an account is never renamed" {
  var named = sample_state()
  named.names.put("mere", "Mere")
  expect broken_by("staff", before: named, db => db.names.remove("mere")) == ""
  expect broken_by(each("staff", "mere"), before: named, db => db.names.put("mere", "Rewi"))
    == "an account is never renamed"
}

test "only staff run a consultation" {
  (user_id, rule) = each(("staff", ""), ("hine", "only staff run a consultation"))
  another = Consultation { title: "Roads", question: "Where?", closes_at: closing_time }
  expect broken_by(user_id, db => db.consultations.put("roads", another)) == rule
  expect broken_by(user_id, db => move_point(edit db, 1, :set_aside("Not ours"))) == rule
  expect broken_by(user_id, db => db.themes.put(("awa", "new"), Theme { title: "New" })) == rule
}

test "a point is never lost, or put in someone else's name" {
  rule = "a point is never lost, or put in someone else's name"
  expect broken_by("tama", db => add_point(edit db, 2, "tama")) == ""
  expect broken_by("staff", db => add_point(edit db, 2, "tama")) == rule
  expect broken_by("tama", db => add_point(edit db, 1, "tama")) == rule
  expect broken_by("staff", db => db.points.remove(("awa", 1))) == rule
}

test "a point is only raised while its consultation is open" {
  expect broken_by("tama", now: closing_time - 1ms, db => add_point(edit db, 2, "tama")) == ""
  expect broken_by("tama", now: closing_time, db => add_point(edit db, 2, "tama"))
    == "a point is only raised while its consultation is open"
}

test "nobody buries a consultation in points" {
  var full = sample_state()
  for number in 2..=500 { add_point(edit full, number, "hine") }
  expect broken_by("tama", before: full, db => add_point(edit db, 501, "tama")) == ""
  expect broken_by("hine", before: full, db => add_point(edit db, 501, "hine"))
    == "nobody buries a consultation in points"

  add_point(edit full, 501, "hine")
  expect broken_by("staff", before: full, db => move_point(edit db, 501, :in_theme("water"))) == ""
}

test "only its author withdraws a point, and that's final" {
  rule = "only its author withdraws a point, and that's final"
  expect broken_by("hine", db => withdraw_point(edit db, 1)) == ""
  expect broken_by(each("staff", "tama"), db => withdraw_point(edit db, 1)) == rule

  var withdrawn = sample_state()
  withdraw_point(edit withdrawn, 1)
  expect broken_by("staff", before: withdrawn, db => move_point(edit db, 1, :unsorted)) == rule
}

test "only a speaker's correction changes a point's words" {
  (rule, user_id) = ("only a speaker's correction changes a point's words", each("hine", "staff"))
  expect broken_by(user_id, db => db.submissions.put(("awa", 1), words_of("hine", "We agree.")))
    == rule
  expect broken_by(user_id, db => db.submissions.remove(("awa", 1))) == rule
}

test "a point has its author's words until it's withdrawn" {
  rule = "a point has its author's words until it's withdrawn"
  wordless = Point { author_id: "tama", raised_at: Moment.epoch() }
  expect broken_by("tama", db => db.points.put(("awa", 2), wordless)) == rule
  expect broken_by("hine", db => move_point(edit db, 1, :withdrawn)) == rule
}

test "a question that has been answered isn't changed" {
  rule = "a question that has been answered isn't changed"
  reworded = Consultation { title: "River", question: "Why not?", closes_at: closing_time }
  expect broken_by("staff", db => db.consultations.put("awa", reworded)) == rule
  expect broken_by("staff", db => db.consultations.remove("awa")) == rule
}

test "a point's theme exists" {
  rule = "a point's theme exists"
  expect broken_by("staff", db => move_point(edit db, 1, :in_theme("gone"))) == rule
  expect broken_by("staff", db => db.themes.remove(("awa", "water"))) == rule
}

// ## Records

// Point 2 is an unconfirmed record.
fn add_record(edit db: State, account_id: Text?, recorder_id: Str = "staff") {
  recording = saved_rows.Recording { recorder_id }
  hearing = saved_rows.Hearing {
    speaker_name: "Tama",
    occasion: "A hui",
    day: time.date(Moment.epoch()),
  }

  submission = Submission { text: "We agree.", speaks_for: "", hearing }
  db.points.put(("awa", 2), Point { author_id: account_id, raised_at: Moment.epoch(), recording })
  db.submissions.put(("awa", 2), Private(account_id else "", submission))
}

// The clerk has recorded point 2, and it's under the theme.
fn recorded_state(account_id: Text?) -> State {
  var db = sample_state()
  add_record(edit db, account_id, recorder_id: "clerk")
  move_point(edit db, 2, :in_theme("water"))
  db
}

fn edit_recording(edit db: State, change: fn(edit saved_rows.Recording)) {
  _ = db.points.update(("awa", 2), point => {
    if edit point.recording is some(recording) { change(edit recording) }
  })
}

test "only staff make a record, which they can do after closing" {
  expect broken_by("staff", now: closing_time, db => add_record(edit db, none)) == ""
  expect broken_by("tama", db => add_record(edit db, none, recorder_id: "tama"))
    == "only staff run a consultation"
}

test "a record starts unconfirmed, and says who made it" {
  rule = "a record starts unconfirmed, and says who made it"
  expect broken_by("staff", db => add_record(edit db, none, recorder_id: "clerk")) == rule
  expect broken_by("staff", db => {
    add_record(edit db, none)
    edit_recording(edit db, it => { it.confirmation = :confirmed })
  }) == rule

  expect broken_by("staff", before: recorded_state("tama"), db => {
    _ = db.points.update(("awa", 2), point => { point.recording = none })
  }) == rule
}

fn relink(edit db: State, account_id: Text?) {
  submission = submission_at(db, ("awa", 2)) else panic("point 2 has words")
  _ = db.points.update(("awa", 2), point => { point.author_id = account_id })
  db.submissions.put(("awa", 2), Private(account_id else "", submission))
}

test "a record is never linked to its linker, its recorder or a disowner, or taken from anyone" {
  rule = "a record is never linked to its linker, its recorder or a disowner, or taken from anyone"
  var unlinked = recorded_state(none)
  edit_recording(edit unlinked, it => it.disowned_by.push("tama"))
  expect broken_by("staff", before: unlinked, db => relink(edit db, each("staff", "clerk", "tama")))
    == rule
  expect broken_by("staff", db => add_record(edit db, "staff")) == rule
  expect broken_by("staff", before: recorded_state("tama"), db => relink(edit db, "hine")) == rule
}

test "a confirmed record is never put in someone else's name" {
  var before = recorded_state("tama")
  confirm(edit before)
  expect broken_by(each("staff", "tama"), before: before, db => relink(edit db, none))
    == "a point is never lost, or put in someone else's name"
}

fn confirm(edit db: State) {
  edit_recording(edit db, it => { it.confirmation = :confirmed })
}

fn disown(edit db: State) {
  relink(edit db, none)
  edit_recording(edit db, it => it.disowned_by.push("tama"))
}

test "only its speaker confirms or disowns a record, and that's final" {
  refused = "only its speaker confirms or disowns a record, and that's final"
  (user_id, rule) = each(("tama", ""), ("hine", refused), ("staff", refused))
  expect broken_by(user_id, before: recorded_state("tama"), db => confirm(edit db)) == rule
  expect broken_by(user_id, before: recorded_state("tama"), db => disown(edit db)) == rule
  expect broken_by("", before: recorded_state(none), db => confirm(edit db)) == refused

  var answered = recorded_state("tama")
  if each(true, false) { confirm(edit answered) } else { disown(edit answered) }
  expect broken_by(user_id, before: answered, db => {
    edit_recording(edit db, it => { it = saved_rows.Recording { recorder_id: "clerk" } })
  }) == refused
}

fn resubmit(edit db: State, change: fn(edit Submission)) {
  var submission = submission_at(db, ("awa", 2)) else panic("point 2 has words")
  change(edit submission)
  db.submissions.put(("awa", 2), Private(db.points.get(("awa", 2))?.author_id else "", submission))
}

test "a record's words only change as its speaker confirms it, and it's then not sorted" {
  (user_id, was_confirmed) = (each("tama", "staff"), each(false, true))
  (confirms, unsorts, keeps_details) = (each(true, false), each(true, false), each(true, false))
  var before = recorded_state("tama")
  if was_confirmed { confirm(edit before) }
  broken = broken_by(user_id, before: before, db => {
    resubmit(edit db, it => { it.text = "We do not agree." })
    if not keeps_details {
      resubmit(edit db, it => { it.hearing = none })
    }

    if confirms { confirm(edit db) }
    if unsorts { move_point(edit db, 2, :unsorted) }
  })

  is_allowed = user_id == "tama" and not was_confirmed and confirms and unsorts and keeps_details
  expect broken
    == if is_allowed { "" } else { "only a speaker's correction changes a point's words" }
}

test "a speaker can't reword a record as they disown it, or sort it as they confirm it" {
  expect broken_by("tama", before: recorded_state("tama"), db => {
    disown(edit db)
    resubmit(edit db, it => { it.text = "No." })
  }) == "only a speaker's correction changes a point's words"

  expect broken_by("tama", before: recorded_state("tama"), db => {
    confirm(edit db)
    move_point(edit db, 2, :set_aside("Not ours"))
  }) == "only staff run a consultation"
}

type Account = usable | disabled | gone

test "a record is linked to a usable account, until it's disowned or the account is gone" {
  (account, is_linking) = (Account.all[each(0..3)], each(true, false))
  var tx = saved_state.fake_tx("staff", Moment.epoch(), Role.staff.rank())
  id = members.add_account(edit tx, "tama", members.no_password(), database).id
  if account is :disabled {
    members.disable(edit tx, id, members.allowed_by_app(), database)
  }

  if account is :gone {
    members.remove_account(edit tx, id, members.allowed_by_app(), database)
  }

  before = recorded_state(if is_linking { none } else { some(copy id) })
  var after = copy before
  relink(edit after, if is_linking { some(id) } else { none })
  saved_state.run_rules(before, after, edit tx)
  rule = "a record is linked to a usable account, until it's disowned or the account is gone"
  is_allowed = if is_linking { account is :usable } else { account is :gone }
  expect tx.broken_rule.map(it => "{it.text()}") == if is_allowed { none } else { some(rule) }
}

test "a record isn't quoted until it's confirmed" {
  (confirmation, rule) = each(
    (Confirmation.unconfirmed, "a record isn't quoted until it's confirmed"),
    (Confirmation.confirmed, ""),
  )
  var before = recorded_state("tama")
  edit_recording(edit before, it => { it.confirmation = confirmation })
  passage = Passage { lead_in: "He said", kept: [true, true], follow_on: "" }
  expect broken_by("staff", before: before, db => {
    db.quotations.put(("awa", 2), Quotation { theme_id: "water", passage })
  }) == rule
}

// ## Quotations and the report

// Hine's point is quoted, and she has answered as `consent` says.
fn quoted_state(consent: saved_rows.Consent) -> State {
  var db = sample_state()
  passage = saved_rows.Passage {
    lead_in: "She said",
    kept: [true, true, true, true],
    follow_on: "",
  }

  db.quotations.put(("awa", 1), Quotation { theme_id: "water", passage, consent })
  db
}

fn broken_by_editing_quotation(
  user_id: Str,
  consent: saved_rows.Consent,
  change: fn(edit Quotation),
) -> Text {
  broken_by(user_id, before: quoted_state(consent), db => {
    _ = db.quotations.update(("awa", 1), change)
  })
}

test "only the person who is quoted can answer" {
  refused = "only the person who is quoted can answer"
  (user_id, rule) = each(("hine", ""), ("tama", refused), ("staff", refused))
  expect broken_by_editing_quotation(user_id, :waiting, it => { it.consent = :approved("") })
    == rule
  expect broken_by_editing_quotation(user_id, :approved(""), it => {
    it.consent = :approved("Hine")
  }) == rule
}

test "changing a quotation or its paragraph cancels its approval" {
  rule = "changing a quotation or its paragraph cancels its approval"
  expect broken_by_editing_quotation("staff", :approved(""), it => { it.passage.kept[2] = false })
    == rule
  expect broken_by_editing_quotation("staff", :approved(""), it => {
    it.passage.follow_on = "Odd."
  }) == rule

  expect broken_by_editing_quotation("staff", :waiting, it => { it.passage.follow_on = "Odd." })
    == ""
  expect broken_by_editing_quotation("hine", :waiting, it => { it.passage.follow_on = "Odd." })
    == "only staff run a consultation"
}

test "changing a heading or a summary cancels the approvals under it" {
  refused = "changing a heading or a summary cancels the approvals under it"
  (theme, rule) = each(
    (Theme { title: "Minor complaints" }, refused),
    (Theme { title: "Water", summary: "Few minded." }, refused),
    (Theme { title: "Water", response: "We will." }, ""),
  )
  expect broken_by(
    "staff",
    before: quoted_state(:waiting),
    db => db.themes.put(("awa", "water"), theme),
  ) == ""
  expect broken_by(
    "staff",
    before: quoted_state(each(:approved(""), :declined(""))),
    db => db.themes.put(("awa", "water"), theme),
  ) == rule
}

test "a disabled account has no approval in a draft" {
  (consent, is_published, is_disabled) = (
    each(saved_rows.Consent.approved(""), :declined(""), :waiting),
    each(false, true),
    each(false, true),
  )
  var tx = saved_state.fake_tx("staff", closing_time, Role.staff.rank())
  id = members.add_account(edit tx, "tama", members.no_password(), database).id
  if is_disabled {
    members.disable(edit tx, id, members.allowed_by_app(), database)
  }

  var db = quoted_state(consent)
  add_point(edit db, 1, id)
  move_point(edit db, 1, :in_theme("water"))
  if is_published { publish(edit db) }
  saved_state.run_rules(db, db, edit tx)
  is_locked_in = consent is :approved(_) and is_disabled and not is_published
  expect tx.broken_rule.map(rule => "{rule.text()}")
    == if is_locked_in { some("a disabled account has no approval in a draft") } else { none }
}

test "a quotation is under its point's theme, and fits its source" {
  expect broken_by("staff", before: quoted_state(:waiting), db => move_point(edit db, 1, :unsorted))
    == "a quotation is under its point's theme"
  expect broken_by_editing_quotation("staff", :waiting, it => it.passage.kept.push(true))
    == "a quotation fits its source"
}

fn publish(edit db: State) {
  _ = db.consultations.update("awa", it => { it.published_at = closing_time })
}

fn broken_by_publishing(before: State) -> Text {
  broken_by("staff", before: before, now: closing_time, db => publish(edit db))
}

test "a report accounts for every point" {
  var db = sample_state()
  expect broken_by_publishing(db) == ""
  add_point(edit db, 2, "tama")
  expect broken_by_publishing(db) == "a report accounts for every point"
  move_point(edit db, 2, :set_aside("\u{3164}"))
  expect broken_by_publishing(db) == "a report accounts for every point"
  move_point(edit db, 2, :set_aside("Not ours"))
  expect broken_by_publishing(db) == ""
  db.themes.put(("awa", "water"), Theme { title: "Water", response: " " })
  expect broken_by_publishing(db) == "a report accounts for every point"
}

test "a report's quotations are all approved" {
  expect broken_by_publishing(quoted_state(:approved(""))) == ""
  expect broken_by_publishing(quoted_state(each(:waiting, :declined(""))))
    == "a report's quotations are all approved"
}

test "a report waits for its consultation to close" {
  expect broken_by("staff", now: closing_time - 1ms, db => publish(edit db))
    == "a report waits for its consultation to close"
}

test "what's published never changes" {
  var published = quoted_state(:approved(""))
  publish(edit published)
  broken = broken_by("staff", before: published, db => match each(0..4) {
    0 => {
      _ = db.consultations.update("awa", it => { it.published_at = none })
    }
    1 => db.themes.put(("awa", "water"), Theme { title: "Water", response: "We will." })
    2 => db.quotations.remove(("awa", 1))
    else => add_point(edit db, 2, "staff")
  })

  expect broken == "what's published never changes"
}

type Slot = title | question | heading | summary | response | lead_in | follow_on | reason

fn type_in(edit db: State, slot: Slot, text: Str) {
  _ = db.consultations.update("coast", it => {
    if slot is :title { it.title = text }
    if slot is :question { it.question = text }
  })

  _ = db.themes.update(("awa", "water"), it => {
    if slot is :heading { it.title = text }
    if slot is :summary { it.summary = text }
    if slot is :response { it.response = text }
  })

  _ = db.quotations.update(("awa", 1), it => {
    if slot is :lead_in { it.passage.lead_in = text }
    if slot is :follow_on { it.passage.follow_on = text }
  })

  if slot is :reason {
    _ = db.points.update(("awa", 2), it => { it.place = :set_aside(text) })
  }
}

const ten_words = "a b c d e f g h i j"

// Point 2 of "awa" has the ten words, and nobody has answered "coast".
fn state_to_paste_in() -> State {
  var db = quoted_state(:waiting)
  add_point(edit db, 2, "tama")
  db.submissions.put(("awa", 2), words_of("tama", ten_words))
  db.consultations.put("coast", Consultation {
    title: "Coast",
    question: "How?",
    closes_at: closing_time,
  })

  db
}

test "staff don't paste a contributor's words" {
  slot = Slot.all[each(0..8)]
  var db = state_to_paste_in()
  if each(false, true) {
    db.submissions.put(("awa", 2), words_of("tama", "No."))
    db.submissions.put(("elsewhere", 1), words_of("tama", ten_words))
  }

  expect broken_by("staff", before: db, it => type_in(edit it, slot, ten_words))
    == "staff don't paste a contributor's words"
  expect broken_by("staff", before: db, it => type_in(edit it, slot, "a b c d e f g h i")) == ""
}

test "staff may use words that they'd already saved, but not ones that arrive in the same change" {
  (first, next) = (Slot.all[each(0..8)], Slot.all[each(0..8)])
  var db = state_to_paste_in()
  expect broken_by("staff", before: db, it => {
    for slot in [first, next] { type_in(edit it, slot, ten_words) }
  }) == "staff don't paste a contributor's words"

  type_in(edit db, first, ten_words)
  expect broken_by("staff", before: db, it => type_in(edit it, next, ten_words)) == ""
}
