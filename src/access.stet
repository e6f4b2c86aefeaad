// Who may see and do what. An export that takes `Staff` refuses anyone else, and Stet's accounts
// refuse a change to someone who outranks the caller. Every other refusal that depends on who is
// calling is here.
import calls
import server/backend { Staff, Tx, User }
import server/members { Member }
import server/private_rows
import ./paragraphs { Credited }
import ./saved_rows {
  Consultation, Point, PointKey, Recording, Submission, Theme, ThemeKey, max_points_each,
}
import ./roles { Role }
import ./state { State }

// ## Consultations

// Anyone may read what the council is asking.
pub fn consultation(db: State, id: Str) -> Consultation {
  db.consultations.get(id) else fail calls.not_found("There's no such consultation.")
}

pub fn consultation_to_change(db: State, _staff: Staff, id: Str) -> Consultation {
  unpublished(db, id)
}

fn unpublished(db: State, id: Str) -> Consultation {
  found = consultation(db, id)
  if found.published_at is not none {
    fail calls.invalid("The report has been published, so this can no longer be changed.")
  }

  found
}

pub fn check_open(db: State, id: Str, now: Moment) {
  claim succeeds
    == (db.consultations.row(id) is some(asked)
      and asked.published_at is none
      and now < asked.closes_at)

  found = consultation(db, id)
  if found.published_at is not none or now >= found.closes_at {
    fail calls.invalid("This consultation has closed, so it isn't taking new points.")
  }
}

// ## A contributor's own points

pub fn own_point_keys(db: State, user: User) -> List<PointKey> {
  claim every key: PointKey {
    result.has(key) == (db.points.row(key)?.author_id == user.id)
  }

  db.points.all_with_key(it => it.author, user.id).keys()
}

pub fn check_may_raise_another(db: State, user: User, consultation_id: Str) {
  raised_count = own_point_keys(db, user)
    .count(key => key.0 == consultation_id and db.points.get(key)?.recording is none)
  if raised_count >= max_points_each {
    fail calls.invalid(
      "You've raised {max_points_each} points here, which is the most that one account can."
    )
  }
}

// Someone else's point gets the same reply as one that doesn't exist.
pub fn own_point(db: State, user_id: Str, key: PointKey) -> Point {
  claim succeeds == (db.points.row(key)?.author_id == user_id)

  if db.points.get(key) is some(point) and point.author_id == user_id { return point }
  fail calls.not_found("You haven't raised a point with that number.")
}

pub fn own_point_to_change(db: State, user_id: Str, key: PointKey) -> Point {
  point = own_point(db, user_id, key)
  _ = unpublished(db, key.0)
  point
}

pub fn own_submission(db: State, user: User, key: PointKey) -> Submission? {
  claim (result is not none) == (db.submissions.row(key)?.owner == user.id)

  stored = try db.submissions.get(key)
  stored.read(private_rows.read_as(user.id))
}

// The records that an account can still confirm, correct or disown.
pub fn records_to_confirm(db: State, account_id: Text) -> List<PointKey> {
  db.points.all_with_key(it => it.author, account_id).keys().filter(key => is_to_confirm(db, key))
}

pub fn is_to_confirm(db: State, key: PointKey) -> Bool {
  db.points.get(key) is some(point)
    and point.awaits_speaker()
    and db.consultations.get(key.0)?.published_at is none
}

pub fn own_record_to_confirm(db: State, user_id: Str, key: PointKey) -> (Point, Recording) {
  point = own_point_to_change(db, user_id, key)
  if point.awaits_speaker() and point.recording is some(recording) { return (point, recording) }
  fail calls.invalid("This point isn't waiting for you to confirm it.")
}

// ## What staff work on

pub fn theme(db: State, _staff: Staff, key: ThemeKey) -> Theme {
  db.themes.get(key) else fail calls.not_found("That theme has been removed.")
}

pub fn theme_to_change(db: State, staff: Staff, key: ThemeKey) -> Theme {
  _ = unpublished(db, key.0)
  theme(db, staff, key)
}

pub fn any_point(db: State, _staff: Staff, key: PointKey) -> Point {
  db.points.get(key) else fail calls.not_found("There's no point with that number.")
}

// This is none once the point has been withdrawn.
pub fn any_submission(db: State, staff: Staff, key: PointKey) -> Submission? {
  claim if result is not none { staff.role >= Role.staff.rank() }

  if staff.role < Role.staff.rank() { return none }
  stored = try db.submissions.get(key)
  stored.read(private_rows.read_as(stored.owner))
}

// Whoever records or links could otherwise confirm a record, and approve its quotation, alone.
pub fn record_to_link(db: State, staff: Staff, tx: Tx, key: PointKey, account_id: Str) -> Point {
  _ = unpublished(db, key.0)
  point = any_point(db, staff, key)
  recording = point.recording else fail calls.invalid("Point {key.1} isn't a record.")
  if point.author_id is not none or not point.awaits_speaker() {
    fail calls.invalid("Point {key.1} is already linked to an account.")
  }

  account = tx.members.get(account_id) else fail bad_link("There's no such account.")
  if account.disabled { fail bad_link("That account is disabled.") }
  if account_id == tx.user_id {
    fail bad_link("You can't link a record to your own account.")
  }

  if account_id == recording.recorder_id {
    fail bad_link("A record can't be linked to the person who recorded it.")
  }

  if recording.disowned_by.has(account_id) { fail bad_link("They've said that this wasn't them.") }
  point
}

fn bad_link(reason: Str) -> calls.CallError { calls.invalid(reason, field: "account_id") }

// ## Accounts

// Staff can change those of a lower rank, and admins can also change each other.
pub fn may_change_account(staff: Staff, member: Member) -> Bool {
  member.role < staff.role
    or (member.role == staff.role and staff.role >= Role.admin.rank() and member.id != staff.id)
}

pub fn check_may_give_roles(staff: Staff) { roles.check_at_least(staff.role, :admin) }

// ## Reports

// The right to read one consultation's report. Only this module can make one.
pub check ReportPass { pub readonly consultation_id: Text }

pub fn published_report(db: State, id: Str) -> ReportPass {
  claim succeeds == (db.consultations.row(id)?.published_at is not none)
  claim if succeeds { result.consultation_id == id }

  if consultation(db, id).published_at is none {
    fail calls.not_found("This report hasn't been published yet.")
  }

  ReportPass { consultation_id: id }
}

pub fn draft_report(db: State, _staff: Staff, id: Str) -> ReportPass {
  _ = consultation(db, id)
  ReportPass { consultation_id: id }
}

// This is the only way for a contributor's words to get into a report.
pub fn approved_quotation(db: State, pass: ReportPass, number: Int) -> Credited? {
  spec quoted_key = (pass.consultation_id, number)
  spec consent = db.quotations.row(quoted_key)?.consent
  claim (result is not none) == (consent is some(:approved(_)) and db.submissions.has(quoted_key))
  claim if result is some(shown) {
    consent == :approved(shown.credit)
      and paragraphs.is_paragraph_of(db, quoted_key, shown.paragraph)
  }

  key: PointKey = (pass.consultation_id, number)
  stored = try db.submissions.get(key)
  submission = try stored.read(private_rows.read_as(stored.owner))
  proposal = (try paragraphs.request(db, key, submission.text)).current
  :approved(credit) = proposal.consent else return none
  Credited { paragraph: proposal.paragraph, credit }
}
