// A contributor approves or declines a quotation of their words. They can change their mind until
// the report is published.
import calls { Seen }
import server/backend { User }
import ./access
import ./paragraphs { Proposal }
import ./saved_rows { Consent, Credit, Note, PointKey, Quotation }
import ./state { State }

// The quotations that they've yet to approve or decline, and the records that they've yet to
// confirm.
export query waiting_count(user: User?, db: State) -> Int by anyone {
  caller = user else return 0
  access.own_point_keys(db, caller).count(key => db.quotations.get(key)?.consent == :waiting)
    + access.records_to_confirm(db, caller.id).size
}

export mutation approve(
  user: User,
  edit db: State,
  consultation_id: Text,
  number: Int,
  seen: Seen<Proposal>,
  credit: Credit,
) {
  spec key = (consultation_id, number)
  claim succeeds == may_approve_or_decline(old db, user.id, key, seen.value)
  claim if succeeds {
    paragraphs.stands_as(db, key, seen.value.paragraph, :approved(credit))
  }

  claim db.quotations.differs_only_at(old db.quotations, key)

  save_consent(user, edit db, (consultation_id, number), seen, :approved(credit))
}

export mutation decline(
  user: User,
  edit db: State,
  consultation_id: Text,
  number: Int,
  seen: Seen<Proposal>,
  note: Note,
) {
  spec key = (consultation_id, number)
  claim succeeds == may_approve_or_decline(old db, user.id, key, seen.value)
  claim if succeeds {
    paragraphs.stands_as(db, key, seen.value.paragraph, :declined(note))
  }

  claim db.quotations.differs_only_at(old db.quotations, key)

  save_consent(user, edit db, (consultation_id, number), seen, :declined(note))
}

// `seen` has their consent as well as the paragraph, so an approval that arrives late can't undo
// a refusal that they've made since.
fn save_consent(
  user: User,
  edit db: State,
  key: PointKey,
  seen: Seen<Proposal>,
  take consent: Consent,
) {
  _ = access.own_point_to_change(db, user.id, key)
  quotation =
    db.quotations.get(key) else fail calls.not_found("This point is no longer being quoted.")
  request = own_request(db, user, key) else panic("a quoted point has its words")
  seen.check_unchanged(
    request.current,
    message: "This has changed since you read it. Please read it again before you answer.",
  )
  db.quotations.put(key, Quotation { ..quotation, consent, earlier: none })
}

pub fn own_request(db: State, user: User, key: PointKey) -> paragraphs.Request? {
  submission = try access.own_submission(db, user, key)
  paragraphs.request(db, key, submission.text)
}

// It's their own point, the report is still a draft, and what they saw is what's saved.
spec fn may_approve_or_decline(db: State, user_id: Text, key: PointKey, seen: Proposal) -> Bool {
  db.points.row(key)?.author_id == user_id
    and db.submissions.row(key)?.owner == user_id
    and db.consultations.row(key.0) is some(consultation)
    and consultation.published_at is none
    and paragraphs.stands_as(db, key, seen.paragraph, seen.consent)
}
