// Staff record what someone said at a hui or wrote on paper.
import calls { Seen }
import time { Date }
import server/backend { Staff, Tx }
import server/private_rows { Private }
import ../share/texts { has_content }
import ./access
import ./consultations { Wording }
import ./notices
import ./nz_time
import ./records { Consultation, Hearing, Point, PointKey, Recording, Submission, no_owner }
import ./state { State }

pub data NewRecord {
  text: records.PointText,
  speaker_name: records.UserName,
  speaks_for: records.Affiliation,
  occasion: records.Occasion,
  day: Date,
  account_id: Text? = none,
}

// Returns the point's number. Nothing here is checked for pasting, since people sign the same
// letter, and so none of it ever counts as the council's wording.
export mutation record(
  staff: Staff,
  edit db: State,
  edit tx: Tx,
  consultation_id: Text,
  seen: Seen<Wording>,
  heard: NewRecord,
) -> Int {
  consultation = access.consultation_to_change(db, staff, consultation_id)
  seen.check_unchanged(
    Wording { title: consultation.title, question: consultation.question },
    message: "The question has changed since you read it. Please read it again before you record.",
  )
  check_details(heard, consultation, tx.now)

  NewRecord { text, speaker_name, speaks_for, occasion, day, account_id } = heard
  number = db.points.count_under(consultation_id) + 1
  key: PointKey = (consultation_id, number)
  recording = Recording { recorder_id: tx.user_id }
  submission = Submission { text, speaks_for, hearing: Hearing { speaker_name, occasion, day } }
  db.points.insert(key, Point { author_id: none, raised_at: tx.now, recording })
  db.submissions.insert(key, Private(no_owner, submission))
  if account_id is some(id) { link(staff, edit db, edit tx, consultation_id, number, id) }
  number
}

export mutation link(
  staff: Staff,
  edit db: State,
  edit tx: Tx,
  consultation_id: Text,
  number: Int,
  account_id: Text,
) {
  key: PointKey = (consultation_id, number)
  point = access.record_to_link(db, staff, tx, key, account_id)
  set_account(edit db, staff, key, point, account_id)
  notices.ask_for_confirmation(edit tx, account_id, key)
}

// For an invitation that's being withdrawn. A published consultation never changes, so its records
// keep the id of an account that's gone.
pub fn unlink_from(edit db: State, staff: Staff, account_id: Text) {
  for key in access.records_to_answer(db, account_id) {
    set_account(edit db, staff, key, access.any_point(db, staff, key), none)
  }
}

fn set_account(edit db: State, staff: Staff, key: PointKey, point: Point, account_id: Text?) {
  submission = access.any_submission(db, staff, key) else panic("a standing record has its words")
  db.points.put(key, Point { ..point, author_id: account_id })
  db.submissions.put(key, Private(account_id else no_owner, submission))
}

fn check_details(heard: NewRecord, consultation: Consultation, now: Moment) {
  if not has_content(heard.speaker_name) {
    fail calls.invalid("Enter the speaker's name.", field: "speaker_name")
  }

  if not has_content(heard.occasion) {
    fail calls.invalid("Enter the occasion.", field: "occasion")
  }

  if heard.day > nz_time.date_at(now) {
    fail calls.invalid("That day hasn't come yet.", field: "day")
  }

  if heard.day > nz_time.last_day_before(consultation.closes_at) {
    fail calls.invalid("That's after the consultation's last day.", field: "day")
  }
}
