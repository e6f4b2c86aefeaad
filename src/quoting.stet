// Staff choose a passage from a point, and write the paragraph around it.
import calls { Edit, Seen }
import server/backend { Staff, Tx }
import ../share/excerpt
import ../share/texts { has_content }
import ./access
import ./notices
import ./own_words
import ./paragraphs { Proposal }
import ./saved_rows { Cancellation, EarlierConsent, Passage, PointKey, Quotation, Theme, ThemeKey }
import ./state { State }

// The saved passage, or else the one that a new quotation starts from, which keeps every word.
pub fn passage_for(db: State, key: PointKey, source: Str) -> Passage {
  db.quotations.get(key)?.passage
    else Passage { lead_in: "", kept: excerpt.words_of(source).map(_ => true), follow_on: "" }
}

// Proposes a quotation, or changes the one that the point has.
export mutation save(
  staff: Staff,
  edit db: State,
  edit tx: Tx,
  consultation_id: Text,
  number: Int,
  edited: Edit<Passage>,
) -> Passage {
  key: PointKey = (consultation_id, number)
  _ = access.consultation_to_change(db, staff, consultation_id)
  source = source_of(db, staff, key)
  point = access.any_point(db, staff, key)
  if point.is_unconfirmed() {
    fail calls.invalid("Point {number} can't be quoted until its speaker has confirmed it.")
  }

  :in_theme(theme_id) =
    point.place else fail calls.invalid("Put point {number} under a theme before you quote it.")
  passage = edited.over(passage_for(db, key, source))
  check_passage(passage, source)
  own_words.check_writing(db, staff, passage.writing())

  was_waiting = db.quotations.get(key)?.consent == :waiting
  var quotation = db.quotations.get(key) else Quotation { theme_id, passage }
  if quotation.passage != passage {
    cancel_consent(edit quotation, access.theme(db, staff, (consultation_id, theme_id)), :rewording)
    quotation.passage = passage
  } else if quotation.consent is :declined(_) {
    fail calls.invalid("This wording has been declined. Change it before you ask again.")
  }

  db.quotations.put(key, quotation)
  if quotation.consent is :waiting and not was_waiting {
    notices.ask_for_approval(db, edit tx, key)
  }

  passage
}

export mutation remove(
  staff: Staff,
  edit db: State,
  consultation_id: Text,
  number: Int,
  seen: Seen<Proposal>,
) {
  key: PointKey = (consultation_id, number)
  _ = access.consultation_to_change(db, staff, consultation_id)
  request = paragraphs.request(db, key, source_of(db, staff, key)) else return
  seen.check_unchanged(request.current)
  db.quotations.remove(key)
}

// People approve a theme's heading and summary too, so a change to either means asking them all
// again.
pub fn cancel_consents_under(edit db: State, edit tx: Tx, theme: ThemeKey, was: Theme) {
  for key in db.quotations.all_with_key(it => it.approved_or_declined, theme).keys() {
    _ = db.quotations.update(key, quotation => cancel_consent(edit quotation, was, :rewording))
    notices.ask_for_approval(db, edit tx, key)
  }

  // This can't happen. The prover doesn't follow the index through the loop, so this line is how it
  // knows that no consent outlasts a new heading or summary.
  if db.quotations.count_by(it => it.approved_or_declined, theme) != 0 {
    panic("the loop has cancelled every consent")
  }
}

// The approvals that someone could still take back.
pub fn approved_in_drafts(db: State, author_id: Text) -> List<PointKey> {
  claim every key: PointKey { result.has(key) == is_draft_approval(db, author_id, key) }

  db.points.all_with_key(it => it.author, author_id).keys().filter(key => {
    db.quotations.get(key)?.consent is some(:approved(_))
      and db.consultations.get(key.0)?.published_at is none
  })
}

spec fn is_draft_approval(db: State, author_id: Text, key: PointKey) -> Bool {
  db.points.row(key)?.author_id == author_id
    and db.quotations.row(key)?.consent is some(:approved(_))
    and db.consultations.row(key.0)?.published_at is none
}

// Someone who can't sign in can't change their mind, so their approvals can't be relied on.
pub fn cancel_approvals_by(edit db: State, author_id: Text) {
  claim every key: PointKey {
    if is_draft_approval(old db, author_id, key) {
      db.quotations.row(key)?.consent == :waiting
    } else {
      identical(db.quotations.row(key), old db.quotations.row(key))
    }
  }

  for key in approved_in_drafts(db, author_id) {
    var quotation = db.quotations.get(key) else panic("an approved quotation exists")
    theme = db.themes.get((key.0, quotation.theme_id)) else panic("a quoted point's theme exists")
    cancel_consent(edit quotation, theme, :disabling)
    db.quotations.put(key, quotation)
  }
}

// Call this before the change, since it keeps the old wording for the contributor to compare.
fn cancel_consent(edit quotation: Quotation, theme: Theme, cancelled_by: Cancellation) {
  if quotation.consent is :waiting { return }
  quotation.earlier = EarlierConsent {
    heading: theme.title,
    summary: theme.summary,
    passage: quotation.passage,
    consent: quotation.consent,
    cancelled_by,
  }

  quotation.consent = :waiting
}

fn source_of(db: State, staff: Staff, key: PointKey) -> Text {
  _ = access.any_point(db, staff, key)
  access.any_submission(db, staff, key)?.text
    else fail calls.invalid("Point {key.1} has been withdrawn.")
}

fn check_passage(passage: Passage, source: Str) {
  if excerpt.quote(source, passage.kept) is none {
    fail calls.invalid("Choose at least one of the point's own words to quote.")
  }

  if not has_content(passage.lead_in) {
    fail calls.invalid("Write the words that lead in to the quotation.", field: "lead_in")
  }
}
