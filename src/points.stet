// What a contributor does with their own points. Nothing here depends on anyone else's words.
import calls { Seen }
import time { Date }
import server/backend { Now, Tx, User }
import server/private_rows
import server/private_rows { Private }
import ./access
import ./account
import ./consultations
import ./consultations { Wording }
import ./nz_time
import ./approvals
import ./paragraphs
import ./progress { Outcome }
import ./saved_rows { Hearing, Point, PointKey, Submission, no_owner }
import ./report { Report }
import ./state { State }

pub data NewPoint { text: saved_rows.PointText, speaks_for: saved_rows.Affiliation }

pub data OwnPoint {
  key number: Int,
  text: Text,
  speaks_for: Text,
  raised_on: Date,
  outcome: Outcome,
  quotation: paragraphs.Request?,
  record: OwnRecord?,  // none once it's withdrawn
}

// This leaves out the name that staff typed, which is someone else's if the link was a mistake.
pub data OwnRecord { is_confirmed: Bool, occasion: Text, day: Date, recorder: Text }

pub data Contribution { consultation: consultations.Overview, points: List<OwnPoint> }

// Returns the point's number, by which the report will account for it.
export mutation raise(
  user: User,
  edit db: State,
  edit tx: Tx,
  consultation_id: Text,
  seen: Seen<Wording>,
  point: NewPoint,
) -> Int {
  // What's saved is their own words, under the very question that they were shown.
  claim if succeeds {
    db.consultations.row(consultation_id) is some(asked)
      and asked.title == seen.value.title
      and asked.question == seen.value.question
  }

  claim if succeeds {
    db.submissions.row((consultation_id, result)) is some(stored)
      and stored.read(private_rows.read_as(tx.user_id))?.text == point.text
  }

  access.check_open(db, consultation_id, tx.now)
  access.check_may_raise_another(db, user, consultation_id)
  consultations.check_wording(
    access.consultation(db, consultation_id),
    seen,
    "The question has changed since you read it. Please read it again before you answer.",
  )

  submission = Submission { text: point.text, speaks_for: point.speaks_for }
  add(edit db, consultation_id, Point { author_id: tx.user_id, raised_at: tx.now }, submission)
}

// Saves a new point or record with its words, and returns the number that it takes.
pub fn add(
  edit db: State,
  consultation_id: Text,
  take point: Point,
  take words: Submission,
) -> Int {
  number = db.points.count_under(consultation_id) + 1
  key: PointKey = (consultation_id, number)
  db.submissions.insert(key, Private(point.author_id else no_owner, words))
  db.points.insert(key, point)
  number
}

export query mine(user: User, db: State, consultation_id: Text) -> List<OwnPoint> {
  claim succeeds and every number: Int {
    result.any(point => point.number == number)
      == (db.points.row((consultation_id, number))?.author_id == user.id)
  }

  claim succeeds and every point in result { agrees_with_report(db, consultation_id, point) }

  keys = access.own_point_keys(db, user).filter(key => key.0 == consultation_id)
  found = keys.map(key => own_point(db, user, key))
  prove found.size == keys.size and every i, key in keys { found[i].number == key.1 }
  prove every number: Int {
    keys.has((consultation_id, number))
      == (db.points.row((consultation_id, number))?.author_id == user.id)
  }

  found
}

// The points that they've raised or confirmed. A visitor has none.
export query my_numbers(user: User?, db: State, consultation_id: Text) -> List<Int> by anyone {
  caller = user else return []
  access.own_point_keys(db, caller)
    .filter(key => key.0 == consultation_id and db.points.get(key)?.is_unconfirmed() == false)
    .map(key => key.1)
}

export query one_of_mine(user: User, db: State, consultation_id: Text, number: Int) -> OwnPoint {
  spec key = (consultation_id, number)
  claim succeeds == (db.points.row(key)?.author_id == user.id)
  claim if succeeds {
    result.number == number and agrees_with_report(db, consultation_id, result)
  }

  // The approval screen is sent the same paragraph that the report would print.
  claim if succeeds and result.quotation is some(request) {
    paragraphs.stands_as(db, key, request.current.paragraph, request.current.consent)
  }

  claim if succeeds and db.submissions.row(key)?.owner == user.id {
    result.quotation?.kept == db.quotations.row(key)?.passage.kept
  }

  own_point(db, user, (consultation_id, number))
}

// The newest consultation comes first.
export query all_mine(user: User, db: State, now: Now) -> List<Contribution> {
  claim succeeds and every it in result {
    every point in it.points { agrees_with_report(db, it.consultation.id, point) }
  }

  everything = consultations.list(db, now)
    .map(consultation => Contribution { consultation, points: mine(user, db, consultation.id) })
  everything.filter(contribution => not contribution.points.is_empty())
}

fn own_point(db: State, user: User, key: PointKey) -> OwnPoint {
  claim if succeeds {
    result.number == key.1 and agrees_with_report(db, key.0, result)
  }

  point = access.own_point(db, user.id, key)
  submission = access.own_submission(db, user, key)
  OwnPoint {
    number: key.1,
    text: submission?.text else "",
    speaks_for: submission?.speaks_for else "",
    raised_on: nz_time.date_at(point.raised_at),
    outcome: progress.outcome(db, key.0, point.place),
    quotation: approvals.own_request(db, user, key),
    record: own_record(db, point, submission?.hearing),
  }
}

fn own_record(db: State, point: Point, hearing: Hearing?) -> OwnRecord? {
  (recording, heard) = (try point.recording, try hearing)
  OwnRecord {
    is_confirmed: recording.confirmation.is_confirmed,
    occasion: heard.occasion,
    day: heard.day,
    recorder: account.name_of(db, recording.recorder_id),
  }
}

// A contributor is told what the report says about their point. `report.compose` claims that each
// report is faithful, whether it's a draft or published.
spec fn agrees_with_report(db: State, consultation_id: Text, told: OwnPoint) -> Bool {
  opaque

  every shown: Report {
    if report.is_faithful(db, consultation_id, shown) {
      (every line in shown.register {
        if line.number == told.number { agrees_with_line(told.outcome, line) }
      })
        and every section in shown.sections {
          if section.point_numbers.has(told.number) { agrees_with_section(told.outcome, section) }
        }
    }
  }
}

spec fn agrees_with_line(told: Outcome, line: report.Entry) -> Bool {
  match told {
    :unsorted => line.standing is :unsorted
    :unanswered(title) => line.standing is :unanswered and line.detail == title
    :answered(title, _) => line.standing is :answered and line.detail == title
    :set_aside(reason) => line.standing is :set_aside and line.detail == reason
    :withdrawn => line.standing is :withdrawn
  }
}

spec fn agrees_with_section(told: Outcome, section: report.Section) -> Bool {
  told == :answered(section.title, section.response) or told == :unanswered(section.title)
}

// The words are removed, and the number stays so that the report can still account for it.
export mutation withdraw(edit db: State, edit tx: Tx, consultation_id: Text, number: Int) {
  key: PointKey = (consultation_id, number)
  point = access.own_point_to_change(db, tx.user_id, key)
  db.points.put(key, Point { ..point, place: :withdrawn })
  db.submissions.remove(key)
  db.quotations.remove(key)
}
