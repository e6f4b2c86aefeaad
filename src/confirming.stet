// A speaker confirms, corrects or disowns what staff have recorded for them. They withdraw it as
// they would any point.
import calls { Edit }
import server/backend { User }
import server/private_rows
import server/private_rows { Private }
import ./access
import ./points { NewPoint }
import ./saved_rows { Hearing, Point, PointKey, Recording, Submission, no_owner }
import ./state { State }

// Only the speaker can change a record's words, and that confirms it. So these are the words that
// they were shown.
export mutation confirm(user: User, edit db: State, consultation_id: Text, number: Int) {
  spec record_key = (consultation_id, number)
  claim succeeds == may_confirm(old db, user.id, record_key)
  claim if succeeds {
    db.points.row(record_key)?.recording?.confirmation == :confirmed
      and db.points.row(record_key)?.place == old db.points.row(record_key)?.place
  }

  key: PointKey = (consultation_id, number)
  (point, recording) = access.own_record_to_confirm(db, user.id, key)
  confirmed = Recording { ..recording, confirmation: :confirmed }
  db.points.put(key, Point { ..point, recording: confirmed })
}

// Staff sorted and answered the old words, so new ones go back to them.
export mutation correct(
  user: User,
  edit db: State,
  consultation_id: Text,
  number: Int,
  edited: Edit<NewPoint>,
) -> NewPoint {
  spec record_key = (consultation_id, number)
  claim if succeeds {
    may_confirm(old db, user.id, record_key)
      and db.points.row(record_key)?.recording?.confirmation is some(:confirmed | :reworded)
      and db.submissions.row(record_key) is some(stored)
      and stored.read(private_rows.read_as(user.id))?.text == result.text
  }

  key: PointKey = (consultation_id, number)
  (point, recording) = access.own_record_to_confirm(db, user.id, key)
  recorded = words_of(db, user, key)
  corrected = edited.over(NewPoint { text: recorded.text, speaks_for: recorded.speaks_for })
  if corrected.text == recorded.text {
    confirm(user, edit db, consultation_id, number)
  } else {
    // This can't happen, but that's another rule, which a proof can't assume. With this line, it's
    // proved that no quotation is left behind in the theme that the point leaves.
    if db.quotations.has(key) { panic("an unconfirmed record isn't quoted") }
    reworded = Recording { ..recording, confirmation: :reworded }
    db.points.put(key, Point { ..point, place: :unsorted, recording: reworded })
  }

  submission = Submission { ..recorded, text: corrected.text, speaks_for: corrected.speaks_for }
  db.submissions.put(key, Private(user.id, submission))
  corrected
}

// Somebody may still have said it, so the report still has to account for it.
export mutation disown(user: User, edit db: State, consultation_id: Text, number: Int) {
  spec record_key = (consultation_id, number)
  claim succeeds == may_confirm(old db, user.id, record_key)
  claim if succeeds {
    db.points.row(record_key) is some(saved)
      and saved.author_id is none
      and saved.place == old db.points.row(record_key)?.place
      and saved.recording?.disowned_by.has(user.id) == true
  }

  key: PointKey = (consultation_id, number)
  (point, recording) = access.own_record_to_confirm(db, user.id, key)
  recorded = words_of(db, user, key)
  disowned = Recording { ..recording, disowned_by: recording.disowned_by + [user.id] }
  hearing = recorded.hearing.map(was => Hearing { ..was, speaker_name: none })
  db.points.put(key, Point { ..point, author_id: none, recording: disowned })
  db.submissions.put(key, Private(no_owner, Submission { ..recorded, hearing }))
}

fn words_of(db: State, user: User, key: PointKey) -> Submission {
  access.own_submission(db, user, key) else panic("a standing record has its words")
}

// It's linked to them, it's neither confirmed nor withdrawn, and the report is still a draft.
// That's also when they may correct or disown it.
spec fn may_confirm(db: State, user_id: Text, key: PointKey) -> Bool {
  db.points.row(key) is some(point)
    and point.author_id == user_id
    and point.recording?.confirmation == :unconfirmed
    and point.place != :withdrawn
    and db.consultations.row(key.0) is some(consultation)
    and consultation.published_at is none
}
