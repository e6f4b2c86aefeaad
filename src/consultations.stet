// What the council is asking, and until when.
import calls
import time { Date }
import server/backend { Now, Staff, Tx }
import ./access
import ./nz_time
import ./records { Consultation, Question, Title }
import ./state { State }

pub type Stage = open | drafting | published

pub data Details { title: Title, question: Question, last_day: Date }
pub data Overview { key id: Text, details: Details, stage: Stage }

fn details_of(saved: Consultation) -> Details {
  last_day = nz_time.last_day_before(saved.closes_at)
  Details { title: saved.title, question: saved.question, last_day }
}

pub fn overview(id: Str, saved: Consultation, now: Moment) -> Overview {
  stage: Stage = if saved.published_at is not none {
    :published
  } else if now < saved.closes_at {
    :open
  } else {
    :drafting
  }

  Overview { id, details: details_of(saved), stage }
}

// The newest come first.
export query list(db: State, now: Now) -> List<Overview> by anyone {
  db.consultations.all().reversed().map(row => overview(row.key(), row.value(), now))
}

export query one(db: State, now: Now, id: Text) -> Overview by anyone {
  overview(id, access.consultation(db, id), now)
}

export mutation open(_staff: Staff, edit db: State, edit tx: Tx, details: Details) -> Text {
  closes_at = deadline(details.last_day, tx.now)
  id = tx.new_id()
  db.consultations.insert(id, Consultation {
    title: details.title,
    question: details.question,
    closes_at,
  })

  id
}

fn deadline(last_day: Date, now: Moment) -> Moment {
  closes_at =
    nz_time.end_of(last_day) else fail calls.invalid("Choose an earlier day.", field: "last_day")
  if closes_at <= now {
    fail calls.invalid("That day has already passed.", field: "last_day")
  }

  closes_at
}
