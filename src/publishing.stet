// What still stands in the way of a report, and publishing it.
import calls { Seen }
import codec
import json
import sha256
import server/backend { Now, Request, Staff, Tx }
import ./access
import ./notices
import ./progress
import ./saved_rows { Consultation }
import ./report { Report }
import ./sorting { StaffPoint }
import ./state { State, database }

pub data Checklist {
  is_open: Bool,
  unanswered: List<StaffPoint>,
  unapproved: List<StaffPoint>,
  waiting_on_disabled: List<Int>,  // the points whose authors can't sign in to approve
  unconfirmed: List<StaffPoint>,   // These don't hold the report up.
}

// `version` stands for everything in the report, which may be too long to send back.
pub data Preview { report: Report, version: Text, is_ready: Bool }

// A query that took `db` couldn't read the accounts.
export query checklist(staff: Staff, request: Request, now: Now, id: Text) -> Checklist {
  accounts = database.members()
  database.read(request, db => {
    unapproved = progress.unapproved(db, id)
    on_disabled = unapproved.filter(key => {
      db.quotations.get(key)?.consent == :waiting
        and access.any_point(db, staff, key).author_id is some(author_id)
        and accounts.get(author_id)?.disabled == true
    })

    Checklist {
      is_open: now < access.consultation(db, id).closes_at,
      unanswered: progress.unanswered(db, id).map(key => sorting.staff_point(db, staff, key)),
      unapproved: unapproved.map(key => sorting.staff_point(db, staff, key)),
      waiting_on_disabled: on_disabled.map(key => key.1),
      unconfirmed: progress.unconfirmed(db, id).map(key => sorting.staff_point(db, staff, key)),
    }
  })
}

export query preview(staff: Staff, db: State, now: Now, id: Text) -> Preview {
  draft = report.compose(db, access.draft_report(db, staff, id))
  is_ready = obstacle(db, id, access.consultation(db, id), now) is none
  Preview { version: version_of(draft), report: draft, is_ready }
}

export mutation publish(
  staff: Staff,
  edit db: State,
  edit tx: Tx,
  id: Text,
  seen_version: Seen<Text>,
) {
  // A finished report can always be published, but only by someone who has previewed it as it is.
  claim succeeds
    == (old db.consultations.row(id) is some(asked)
      and asked.published_at is none
      and asked.closes_at <= tx.now
      and progress.is_finished(old db, id)
      and seen_version.value == preview(staff, old db, tx.now, id).version)
  claim if succeeds { db.consultations.row(id)?.published_at == tx.now }

  consultation = access.consultation_to_change(db, staff, id)
  if obstacle(db, id, consultation, tx.now) is some(reason) { fail calls.invalid(reason) }
  seen_version.check_unchanged(
    version_of(report.compose(db, access.draft_report(db, staff, id))),
    message: "The report has changed since you read it. Read it again before you publish.",
  )
  db.consultations.put(id, Consultation { ..consultation, published_at: tx.now })
  notices.announce_report(db, edit tx, id)
}

// Returns the first reason that the report can't be published, if there is one.
fn obstacle(db: State, id: Text, consultation: Consultation, now: Moment) -> Text? {
  // The rules would hold if no report were ever published, so this says exactly when one may be.
  claim (result is none) == (consultation.closes_at <= now and progress.is_finished(db, id))

  if now < consultation.closes_at {
    return "People can still raise points, so the report can't be published yet."
  }

  if progress.unanswered(db, id).first() is some(key) {
    return "Point {key.1} hasn't been answered or set aside."
  }

  if progress.unapproved(db, id).first() is some(key) {
    return "The quotation from point {key.1} hasn't been approved."
  }

  none
}

fn version_of(draft: Report) -> Text { codec.hex(sha256.sha256(json.encode(draft))) }
