// What each rule in rules.stet asks of a change. These are written apart from the mutations' own
// checks, so that a slip in one of those isn't in the rule too.
part of state

// How the tables agree with one another. The claims about the report start from this, and
// `State.invariants` proves that it's true of whatever the server has saved.
pub spec fn State.is_valid(self) -> Bool {
  every key: PointKey {
    point = @points.row(key)
    @submissions.row(key)?.owner == owner_of_words(point)
      and (if point?.place is some(:in_theme(theme_id)) { @themes.has((key.0, theme_id)) })
      and (if @quotations.row(key) is some(quotation) {
        point?.place == :in_theme(quotation.theme_id)
          and point?.recording?.confirmation != :unconfirmed
      })
  }
}

pub proof fn new_state_is_valid() { claim State {}.is_valid() }

// ## Accounts

// Staff go by an account's name, so a new one would give its records to someone else.
fn keeps_names(before: State, after: State) -> Bool {
  after.names.all_changes(before.names, (_, old_name, new_name) => {
    old_name is none or new_name is none or old_name == new_name
  })
}

// ## Points

fn keeps_authors(before: State, after: State, user_id: Str) -> Bool {
  after.points.all_changes(before.points, (_, old_point, new_point) => {
    point = new_point else return false
    was = old_point else return point.author_id == user_id or point.recording is not none
    point.author_id == was.author_id or (is_open_record(was) and is_open_record(point))
  })
}

fn is_raised_in_time(before: State, after: State, now: Moment) -> Bool {
  after.points.all_changes(before.points, (key, old_point, new_point) => {
    old_point is not none
      or (before.consultations.get(key.0) is some(asked)
        and (now < asked.closes_at or new_point?.recording is not none))
  })
}

// Someone who is already over the limit keeps their points, and staff can still sort them.
fn limits_each_author(before: State, after: State) -> Bool {
  after.points.all_changes(before.points, (key, old_point, new_point) => {
    (none, some(point)) = (old_point, new_point) else return true
    (some(author_id), none) = (point.author_id, point.recording) else return true
    theirs = after.points.all_with_key(it => it.author, author_id).keys()
    theirs.count(other => other.0 == key.0 and after.points.get(other)?.recording is none)
      <= saved_rows.max_points_each
  })
}

fn is_withdrawn_by_author(before: State, after: State, user_id: Str) -> Bool {
  after.points.all_changes(before.points, (_, old_point, new_point) => {
    old_point?.place != :withdrawn
      and (new_point?.place != :withdrawn or new_point?.author_id == user_id)
  })
}

// Words arrive with their point, and only go when it's withdrawn. Until a record is confirmed, its
// words follow it from one account to another, and its speaker may change them.
fn keeps_words(before: State, after: State, user_id: Str) -> Bool {
  after.submissions.all_changes(before.submissions, (key, _, new_words) => {
    words = new_words else return after.points.get(key)?.place == :withdrawn
    point = after.points.get(key) else return false
    was = before.points.get(key) else return words.owner == user_id or point.recording is not none
    (some(recorded), some(saved)) =
      (submission_at(before, key), submission_at(after, key)) else return false
    is_open_record(was)
      and (saved == recorded
        or (was.author_id == user_id and is_speakers_change(recorded, saved, point)))
  })
}

// A speaker who disowns a record takes the name off it. One who confirms it may correct it, and new
// words have to be sorted again.
fn is_speakers_change(recorded: Submission, saved: Submission, point: Point) -> Bool {
  if point.author_id is none {
    nameless = recorded.hearing.map(was => saved_rows.Hearing { ..was, speaker_name: none })
    return saved == Submission { ..recorded, hearing: nameless }
  }

  saved.hearing == recorded.hearing
    and point.recording?.confirmation != :unconfirmed
    and (saved.text == recorded.text or point.place == :unsorted)
}

fn has_points_words(before: State, after: State) -> Bool {
  after.points.all_changes(before.points, (key, _, _) => has_own_words(after, key))
    and after.submissions.all_changes(before.submissions, (key, _, _) => has_own_words(after, key))
}

fn has_own_words(db: State, key: PointKey) -> Bool {
  db.submissions.read(key, stored => copy stored.owner) == owner_of_words(db.points.get(key))
}

// This is none where there should be no words.
fn owner_of_words(row: Point?) -> Text? {
  point = try row
  if point.place is :withdrawn { return none }
  point.author_id else saved_rows.no_owner
}

fn keeps_question_of_points(before: State, after: State) -> Bool {
  after.consultations.all_changes(before.consultations, (id, old_row, new_row) => {
    was = old_row else return true
    new_row is some(row)
      and (before.points.count_under(id) == 0
        or (row.title == was.title and row.question == was.question))
  })
}

fn has_points_themes(before: State, after: State) -> Bool {
  is_put_in_theme = after.points.all_changes(before.points, (key, old_point, point) => {
    some(:in_theme(theme_id)) = point?.place else return true
    old_point?.place == point?.place or after.themes.has((key.0, theme_id))
  })

  is_put_in_theme and after.themes.all_changes(before.themes, (key, _, theme) => {
    theme is not none or after.points.count_by(it => it.theme, key) == 0
  })
}

// ## Records

// It's still staff's record, which its speaker has neither confirmed nor withdrawn.
fn is_open_record(point: Point) -> Bool {
  point.recording?.confirmation == :unconfirmed and point.place != :withdrawn
}

// A record starts unconfirmed, and always says who made it. No other point becomes one.
fn marks_records(before: State, after: State, user_id: Str) -> Bool {
  after.points.all_changes(before.points, (_, old_point, new_point) => {
    recording = new_point?.recording
    if old_point is some(was) { return was.recording?.recorder_id == recording?.recorder_id }
    recording is none
      or (recording?.recorder_id == user_id and recording?.confirmation == :unconfirmed)
  })
}

// Only the account that a record is linked to can confirm or disown it, and neither is undone.
fn is_confirmed_or_disowned_by_speaker(before: State, after: State, user_id: Str) -> Bool {
  after.points.all_changes(before.points, (_, old_point, new_point) => {
    (some(was), some(point)) = (old_point, new_point) else return true
    (some(recorded), some(saved)) = (was.recording, point.recording) else return true
    saved == recorded
      or (is_open_record(was)
        and was.author_id == user_id
        and recorded.disowned_by.all(id => saved.disowned_by.has(id)))
  })
}

fn links_only_speakers(before: State, after: State, user_id: Str) -> Bool {
  after.points.all_changes(before.points, (_, old_point, new_point) => {
    (some(id), some(recording)) = (new_point?.author_id, new_point?.recording) else return true
    old_point?.author_id == id
      or (old_point?.author_id is none
        and id != user_id
        and id != recording.recorder_id
        and not recording.disowned_by.has(id))
  })
}

// A record is linked to an account that isn't disabled, and stays so until it's disowned or that
// account is gone.
fn follows_accounts(before: State, after: State, accounts: members.Members) -> Bool {
  after.points.all_changes(before.points, (_, old_point, new_point) => {
    recording = new_point?.recording else return true
    match (old_point?.author_id, new_point?.author_id) {
      (none, some(id)) => accounts.get(id)?.disabled == false
      (some(id), none) => recording.disowned_by.has(id) or accounts.get(id) is none
      else => true
    }
  })
}

fn quotes_only_confirmed(before: State, after: State) -> Bool {
  after.quotations.all_changes(before.quotations, (key, old_quotation, _) => {
    old_quotation is not none or is_confirmed_if_quoted(after, key)
  })
    and after.points.all_changes(before.points, (key, old_point, _) => {
      was = old_point else return true
      was.recording?.confirmation == :unconfirmed or is_confirmed_if_quoted(after, key)
    })
}

fn is_confirmed_if_quoted(db: State, key: PointKey) -> Bool {
  not db.quotations.has(key) or db.points.get(key)?.recording?.confirmation != :unconfirmed
}

// ## Quotations

fn has_consent_only_from_author(before: State, after: State, user_id: Str) -> Bool {
  after.quotations.all_changes(before.quotations, (key, old_quotation, new_quotation) => {
    quotation = new_quotation else return true
    quotation.consent is :waiting
      or old_quotation?.consent == quotation.consent
      or before.points.get(key)?.author_id == user_id
  })
}

fn cancels_when_reworded(before: State, after: State) -> Bool {
  after.quotations.all_changes(before.quotations, (_, old_quotation, new_quotation) => {
    quotation = new_quotation else return true
    quotation.consent is :waiting
      or (old_quotation is some(was)
        and was.passage == quotation.passage
        and was.theme_id == quotation.theme_id)
  })
}

fn cancels_when_reframed(before: State, after: State) -> Bool {
  after.themes.all_changes(before.themes, (key, old_theme, new_theme) => {
    (some(was), some(theme)) = (old_theme, new_theme) else return true
    (was.title == theme.title and was.summary == theme.summary)
      or after.quotations.count_by(it => it.approved_or_declined, key) == 0
  })
}

// A quotation that stands approved or declined after a change has the paragraph that it had before,
// under the same theme. Only the response, which comes after the quotations, may differ.
spec fn keeps_paragraphs_with_consent(before: State, after: State) -> Bool {
  every key: PointKey {
    if after.quotations.row(key) is some(quotation) and quotation.consent is not :waiting {
      before.quotations.row(key) is some(was)
        and was.passage == quotation.passage
        and before.themes.row((key.0, was.theme_id)) is some(old_theme)
        and after.themes.row((key.0, quotation.theme_id)) is some(theme)
        and theme == Theme { ..old_theme, response: theme.response }
        and identical(before.submissions.row(key), after.submissions.row(key))
    }
  }
}

// Everyone who has an approval in a draft can still sign in to take it back.
fn has_no_locked_approval(db: State, accounts: members.Members) -> Bool {
  drafts = db.consultations.all().keys().filter(id => is_unpublished(db, id))
  drafts.flat_map(id => db.quotations.all().under(id).keys()).all(key => {
    author_id = db.points.get(key)?.author_id else return true
    accounts.get(author_id)?.disabled != true
      or db.quotations.get(key)?.consent is not some(:approved(_))
  })
}

fn has_quotations_in_place(before: State, after: State) -> Bool {
  after.quotations.all_changes(before.quotations, (key, old_quotation, quotation) => {
    old_quotation?.theme_id == quotation?.theme_id or is_in_place(after, key)
  })
    and after.points.all_changes(
      before.points,
      (key, old_point, point) => old_point is none
        or old_point?.place == point?.place
        or is_in_place(after, key),
    )
}

fn is_in_place(db: State, key: PointKey) -> Bool {
  quotation = db.quotations.get(key) else return true
  db.points.get(key)?.place == :in_theme(quotation.theme_id)
}

fn has_quotations_that_fit(before: State, after: State) -> Bool {
  after.quotations.all_changes(before.quotations, (key, _, _) => fits_source(after, key))
    and after.submissions.all_changes(before.submissions, (key, _, _) => fits_source(after, key))
}

fn fits_source(db: State, key: PointKey) -> Bool {
  quotation = db.quotations.get(key) else return true
  excerpt.quote(source_text(db, key), quotation.passage.kept) is not none
}

// A withdrawn point has no text.
fn source_text(db: State, key: PointKey) -> Text { submission_at(db, key)?.text else "" }

fn submission_at(db: State, key: PointKey) -> Submission? {
  stored = try db.submissions.get(key)
  stored.read(private_rows.read_as(stored.owner))
}

// ## The report

// Every report that has been published is still finished. `State.rules` proves that this stays
// true.
pub spec fn State.has_only_finished_reports(self) -> Bool {
  every id: Text {
    if @consultations.row(id)?.published_at is not none { progress.is_finished(self, id) }
  }
}

pub proof fn new_state_has_no_unfinished_report() { claim State {}.has_only_finished_reports() }

// Whether `is_fit` is true of each consultation that this change publishes.
fn is_published_only_if(before: State, after: State, is_fit: fn(Text) -> Bool) -> Bool {
  after.consultations.all_changes(before.consultations, (id, _, consultation) => {
    consultation?.published_at is none or is_fit(id)
  })
}

fn accounts_for_every_point(db: State, id: Text) -> Bool {
  keys = db.points.all().under(id).keys()
  keys.all(key => db.points.get(key) is some(point) and is_accounted_for(db, id, point.place))
}

fn is_accounted_for(db: State, id: Text, place: Place) -> Bool {
  match place {
    :unsorted => false
    :in_theme(theme_id) =>
      db.themes.get((id, theme_id)) is some(theme) and can_be_seen(theme.response)
    :set_aside(reason) => can_be_seen(reason)
    :withdrawn => true
  }
}

fn has_every_approval(db: State, id: Text) -> Bool {
  db.quotations.all().under(id).to_list().all(row => row.1.consent is :approved(_))
}

fn has_closed(db: State, id: Text, now: Moment) -> Bool {
  db.consultations.get(id) is some(consultation) and consultation.closes_at <= now
}

fn has_no_pasted_words(before: State, after: State) -> Bool {
  // Hundreds of points may be set aside for one reason, which only needs one search.
  var verdicts = Map<List<Text>, Bool>()
  after.consultations.all_new_values(
    before.consultations,
    typed_in_consultation,
    it => not brings_in_point(before, it),
  )
    and after.themes.all_new_values(
      before.themes,
      typed_in_theme,
      it => not brings_in_point(before, it),
    )
    and after.quotations.all_new_values(
      before.quotations,
      typed_around,
      it => not brings_in_point(before, it),
    )
    and after.points.all_new_values(before.points, typed_as_reason, it => {
      is_pasted = verdicts.get(it) else brings_in_point(before, it)
      verdicts[it] = is_pasted
      not is_pasted
    })
}

fn brings_in_point(db: State, fields: [Text]) -> Bool {
  if text_rules.new_phrases(fields, []).is_empty() { return false }
  phrases = text_rules.new_phrases(fields, typed_by_staff(db))
  not phrases.is_empty()
    and db.submissions.all().keys().any(key => phrases.any_is_in(source_text(db, key)))
}

fn typed_by_staff(db: State) -> List<List<Text>> {
  var reasons = Set<List<Text>>()
  for row in db.points.all() { _ = reasons.add(typed_as_reason(row.value())) }
  db.consultations.all().map(row => typed_in_consultation(row.value()))
    + db.themes.all().map(row => typed_in_theme(row.value()))
    + db.quotations.all().map(row => typed_around(row.value()))
    + reasons.keys()
}

// These name every field, so a new one won't compile until the rule has been told of it.
fn typed_in_consultation(consultation: Consultation) -> List<Text> {
  Consultation { title, question, closes_at: _, published_at: _, theme_order: _ } = consultation
  [title, question]
}

fn typed_in_theme(theme: Theme) -> List<Text> {
  Theme { title, summary, response } = theme
  [title, summary, response]
}

fn typed_around(quotation: Quotation) -> List<Text> {
  Passage { lead_in, kept: _, follow_on } = quotation.passage
  [lead_in, follow_on]
}

fn typed_as_reason(point: Point) -> List<Text> {
  if point.place is :set_aside(reason) { [reason] } else { [] }
}

fn leaves_published_alone(before: State, after: State) -> Bool {
  after.consultations.all_changes(before.consultations, (id, _, _) => is_unpublished(before, id))
    and after.points.all_changes(before.points, (key, _, _) => is_unpublished(before, key.0))
    and after.submissions.all_changes(
      before.submissions,
      (key, _, _) => is_unpublished(before, key.0),
    )
    and after.themes.all_changes(before.themes, (key, _, _) => is_unpublished(before, key.0))
    and after.quotations.all_changes(
      before.quotations,
      (key, _, _) => is_unpublished(before, key.0),
    )
}

fn is_unpublished(db: State, id: Str) -> Bool { db.consultations.get(id)?.published_at is none }

// Without staff, a point can only be raised or withdrawn, a record confirmed, corrected or
// disowned, and a quotation approved or declined.
fn leaves_staff_work(before: State, after: State) -> Bool {
  after.consultations.all_changes(before.consultations, (_, _, _) => false)
    and after.themes.all_changes(before.themes, (_, _, _) => false)
    and after.points.all_changes(before.points, (_, old_point, point) => {
      was = old_point else return point?.place == :unsorted and point?.recording is none
      point?.place == :withdrawn
        or (point?.recording != was.recording
          and (point?.place == was.place or point?.place == :unsorted))
    })
    and after.quotations.all_changes(before.quotations, (key, old_quotation, new_quotation) => {
      quotation = new_quotation else return after.points.get(key)?.place == :withdrawn
      old_quotation?.passage == quotation.passage
    })
}
