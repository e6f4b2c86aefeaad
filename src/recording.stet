// Staff record what someone said at a hui or wrote on paper.
import calls { Seen }
import time { Date }
import server/backend { Staff, Tx }
import server/private_rows
import server/private_rows { Private }
import ../share/texts { has_content }
import ./access
import ./consultations { Wording }
import ./notices
import ./nz_time
import ./points
import ./saved_rows { Consultation, Hearing, Point, PointKey, Recording, Submission, no_owner }
import ./state { State }

pub data NewRecord {
  text: saved_rows.PointText,
  speaker_name: saved_rows.UserName,
  speaks_for: saved_rows.Affiliation,
  occasion: saved_rows.Occasion,
  day: Date,
  account_id: Text? = none,
}

// Returns the point's number. Nothing here is checked for pasting, since people sign the same
// letter, and so none of it ever counts as the council's wording.
export mutation record(
  staff: Staff,
  edit db: State,
  edit tx: Tx,
  consultation_id: Text,
  seen: Seen<Wording>,
  heard: NewRecord,
) -> Int {
  // What's saved is what staff typed, under the very question that they were shown.
  claim if succeeds {
    db.consultations.row(consultation_id) is some(asked)
      and asked.title == seen.value.title
      and asked.question == seen.value.question
  }

  claim if succeeds {
    db.points.row((consultation_id, result))?.author_id == heard.account_id
      and words_at(db, (consultation_id, result)) == heard.text
  }

  consultation = access.consultation_to_change(db, staff, consultation_id)
  consultations.check_wording(
    consultation,
    seen,
    "The question has changed since you read it. Please read it again before you record.",
  )
  check_details(heard, consultation, tx.now)

  NewRecord { text, speaker_name, speaks_for, occasion, day, account_id } = heard
  recording = Recording { recorder_id: tx.user_id }
  point = Point { author_id: none, raised_at: tx.now, recording }
  submission = Submission { text, speaks_for, hearing: Hearing { speaker_name, occasion, day } }
  number = points.add(edit db, consultation_id, point, submission)
  if account_id is some(id) { link(staff, edit db, edit tx, consultation_id, number, id) }
  number
}

export mutation link(
  staff: Staff,
  edit db: State,
  edit tx: Tx,
  consultation_id: Text,
  number: Int,
  account_id: Text,
) {
  spec linked = (consultation_id, number)
  claim if succeeds {
    db.points.row(linked)?.author_id == account_id
      and words_at(db, linked) == words_at(old db, linked)
  }

  key: PointKey = (consultation_id, number)
  point = access.record_to_link(db, staff, tx, key, account_id)
  set_account(edit db, staff, key, point, account_id)
  notices.ask_for_confirmation(edit tx, account_id, key)
}

spec fn words_at(db: State, key: PointKey) -> Text? {
  stored = try db.submissions.row(key)
  stored.read(private_rows.read_as(stored.owner))?.text
}

// For an invitation that's being withdrawn. A published consultation never changes, so its records
// keep the id of an account that's gone.
pub fn unlink_from(edit db: State, staff: Staff, account_id: Text) {
  for key in db.points.all_with_key(it => it.author, account_id).keys() {
    // The rule on a point's words needs this, since each record has a row in two tables.
    invariant every other: PointKey { is_kept_or_unlinked(old db, db, other) }

    if not access.is_to_confirm(db, key) { continue }
    prove is_kept_or_unlinked(old db, db, key)
    set_account(edit db, staff, key, access.any_point(db, staff, key), none)
    prove is_kept_or_unlinked(old db, db, key)
  }
}

spec fn is_kept_or_unlinked(before: State, after: State, key: PointKey) -> Bool {
  (identical(after.points.row(key), before.points.row(key))
      and identical(after.submissions.row(key), before.submissions.row(key)))
    or (before.points.row(key) is some(was)
      and was.awaits_speaker()
      and after.points.row(key) == Point { ..was, author_id: none }
      and before.submissions.row(key) is some(stored)
      and stored.read(private_rows.read_as(stored.owner)) is some(submission)
      and identical(after.submissions.row(key), some(Private(no_owner, submission))))
}

fn set_account(edit db: State, staff: Staff, key: PointKey, point: Point, account_id: Text?) {
  submission = access.any_submission(db, staff, key) else panic("a standing record has its words")
  db.points.put(key, Point { ..point, author_id: account_id })
  db.submissions.put(key, Private(account_id else no_owner, submission))
}

fn check_details(heard: NewRecord, consultation: Consultation, now: Moment) {
  if not has_content(heard.speaker_name) {
    fail calls.invalid("Enter the speaker's name.", field: "speaker_name")
  }

  if not has_content(heard.occasion) {
    fail calls.invalid("Enter the occasion.", field: "occasion")
  }

  if heard.day > nz_time.date_at(now) {
    fail calls.invalid("That day hasn't come yet.", field: "day")
  }

  if heard.day > nz_time.last_day_before(consultation.closes_at) {
    fail calls.invalid("That's after the consultation's last day.", field: "day")
  }
}
