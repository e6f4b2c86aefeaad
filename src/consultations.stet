// What the council is asking, and until when.
import calls { Edit, Seen }
import time { Date }
import server/backend { Now, Staff, Tx }
import ./access
import ./nz_time
import ./own_words
import ./progress
import ./saved_rows { Consultation, Question, Title }
import ./state { State }

pub type Stage = open | drafting | published

pub data Details { title: Title, question: Question, last_day: Date }
pub data Overview { key id: Text, details: Details, stage: Stage }

// What someone reads before they raise a point or record one.
pub data Wording { title: Text, question: Text }

pub data DeskOverview {
  consultation: Overview,
  point_count: Int,
  unanswered_count: Int,
  quotation_count: Int,
  unapproved_count: Int,
}

fn details_of(saved: Consultation) -> Details {
  last_day = nz_time.last_day_before(saved.closes_at)
  Details { title: saved.title, question: saved.question, last_day }
}

// Refuses a point or a record that was written under another title or question.
pub fn check_wording(saved: Consultation, seen: Seen<Wording>, message: Str) {
  seen.check_unchanged(Wording { title: saved.title, question: saved.question }, message: message)
}

pub fn overview(id: Str, saved: Consultation, now: Moment) -> Overview {
  stage: Stage = if saved.published_at is not none {
    :published
  } else if now < saved.closes_at {
    :open
  } else {
    :drafting
  }

  Overview { id, details: details_of(saved), stage }
}

// The newest come first.
export query list(db: State, now: Now) -> List<Overview> by anyone {
  db.consultations.all().reversed().map(row => overview(row.key(), row.value(), now))
}

export query one(db: State, now: Now, id: Text) -> Overview by anyone {
  overview(id, access.consultation(db, id), now)
}

export query for_staff(_staff: Staff, db: State, now: Now, id: Text) -> DeskOverview {
  consultation = overview(id, access.consultation(db, id), now)
  DeskOverview {
    consultation,
    point_count: db.points.count_under(id),
    unanswered_count: progress.unanswered(db, id).size,
    quotation_count: db.quotations.count_under(id),
    unapproved_count: progress.unapproved(db, id).size,
  }
}

export mutation open(staff: Staff, edit db: State, edit tx: Tx, details: Details) -> Text {
  closes_at = deadline(details.last_day, tx.now)
  id = tx.new_id()
  consultation = Consultation { title: details.title, question: details.question, closes_at }
  own_words.check_writing(db, staff, consultation.writing())
  db.consultations.insert(id, consultation)
  id
}

export mutation change(
  staff: Staff,
  edit db: State,
  now: Now,
  id: Text,
  edited: Edit<Details>,
) -> Details {
  var saved = access.consultation_to_change(db, staff, id)
  was = details_of(saved)
  details = edited.over(was)
  is_reworded = details.title != was.title or details.question != was.question
  if is_reworded and db.points.count_under(id) > 0 {
    fail calls.invalid("People have answered this question, so its wording can't be changed.")
  }

  saved.title = details.title
  saved.question = details.question
  if is_reworded { own_words.check_writing(db, staff, saved.writing()) }

  // Saving the form on the day of an early closing mustn't open it again.
  if details.last_day != was.last_day { saved.closes_at = deadline(details.last_day, now) }
  db.consultations.put(id, saved)
  details
}

export mutation close_now(staff: Staff, edit db: State, now: Now, id: Text) {
  saved = access.consultation_to_change(db, staff, id)
  if now < saved.closes_at {
    db.consultations.put(id, Consultation { ..saved, closes_at: now })
  }
}

fn deadline(last_day: Date, now: Moment) -> Moment {
  closes_at =
    nz_time.end_of(last_day) else fail calls.invalid("Choose an earlier day.", field: "last_day")
  if closes_at <= now {
    fail calls.invalid("That day has already passed.", field: "last_day")
  }

  closes_at
}
