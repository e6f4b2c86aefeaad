// Staff read the points, and put each under a theme or set it aside.
import calls { Seen }
import time { Date }
import server/backend { Staff, Tx }
import ../share/confirmation { Confirmation }
import ../share/places { Place, Placed }
import ../share/texts { has_content }
import ./access
import ./account
import ./own_words
import ./paragraphs
import ./progress { Standing }
import ./quoting
import ./saved_rows { Hearing, Point, PointKey, Title }
import ./state { State }
import ./themes

pub data StaffPoint {
  key number: Int,
  text: Text,
  author: Text,
  speaks_for: Text,
  place: Place,
  standing: Standing,
  theme_title: Text,
  passage: saved_rows.Passage,
  quotation: paragraphs.Request?,
  record: StaffRecord?,  // none once it's withdrawn
}

// `account` is the name on the account that it's linked to.
pub data StaffRecord {
  confirmation: Confirmation,
  occasion: Text,
  day: Date,
  recorder: Text,
  account: Text?,
  was_disowned: Bool,
}

pub fn staff_point(db: State, staff: Staff, key: PointKey) -> StaffPoint {
  point = access.any_point(db, staff, key)
  submission = access.any_submission(db, staff, key)
  text: Text = submission?.text else ""
  StaffPoint {
    number: key.1,
    text,
    author: if point.place is :withdrawn {
      ""
    } else {
      author_name(db, point, submission?.hearing)
    },
    speaks_for: submission?.speaks_for else "",
    place: point.place,
    standing: progress.standing(db, key.0, point.place),
    theme_title: progress.theme_of(db, key.0, point.place)?.title else "",
    passage: quoting.passage_for(db, key, text),
    quotation: paragraphs.request(db, key, text),
    record: staff_record(db, point, submission?.hearing),
  }
}

fn staff_record(db: State, point: Point, hearing: Hearing?) -> StaffRecord? {
  (recording, heard) = (try point.recording, try hearing)
  StaffRecord {
    confirmation: recording.confirmation,
    occasion: heard.occasion,
    day: heard.day,
    recorder: account.name_of(db, recording.recorder_id),
    account: if point.author_id is some(id) { db.names.get(id) } else { none },
    was_disowned: not recording.disowned_by.is_empty(),
  }
}

// Until its speaker confirms it, a record goes by the name that staff typed, if it still has that.
fn author_name(db: State, point: Point, hearing: Hearing?) -> Text {
  if point.is_unconfirmed() and hearing?.speaker_name is some(name) { return name }
  author_id = point.author_id else return "an unknown speaker"
  account.name_of(db, author_id)
}

export query list(staff: Staff, db: State, consultation_id: Text) -> List<StaffPoint> {
  db.points.all().under(consultation_id).keys().map(key => staff_point(db, staff, key))
}

export query in_theme(
  staff: Staff,
  db: State,
  consultation_id: Text,
  theme_id: Text,
) -> List<StaffPoint> {
  keys = db.points.all_with_key(it => it.theme, (consultation_id, theme_id)).keys()
  keys.map(key => staff_point(db, staff, key))
}

// Either all of the points move, or none does.
export mutation move(
  staff: Staff,
  edit db: State,
  consultation_id: Text,
  points: Seen<List<Placed>>,
  to: Place,
) {
  _ = access.consultation_to_change(db, staff, consultation_id)
  if to is :withdrawn {
    fail calls.forbidden("Only the person who raised a point can withdraw it.")
  }

  if to is :in_theme(theme_id) { _ = access.theme(db, staff, (consultation_id, theme_id)) }
  if to is :set_aside(reason) {
    if not has_content(reason) { fail calls.invalid("Give a reason.", field: "reason") }
    own_words.check_writing(db, staff, [reason])
  }

  for seen in points.value {
    key: PointKey = (consultation_id, seen.number)
    point = movable_point(db, staff, key, seen)
    if point.place == to { continue }
    if db.quotations.has(key) {
      fail calls.invalid(
        "Point {key.1} is quoted in its theme. Remove its quotation before you move it."
      )
    }

    db.points.put(key, Point { ..point, place: to })
  }
}

// This is one change, so a move that's refused doesn't leave the theme behind.
export mutation move_to_new_theme(
  staff: Staff,
  edit db: State,
  edit tx: Tx,
  consultation_id: Text,
  points: Seen<List<Placed>>,
  title: Title,
) {
  theme_id = themes.add(staff, edit db, edit tx, consultation_id, title)
  move(staff, edit db, consultation_id, points, :in_theme(theme_id))
}

fn movable_point(db: State, staff: Staff, key: PointKey, seen: Placed) -> Point {
  (point, number) = (access.any_point(db, staff, key), key.1)
  if point.place is :withdrawn { fail calls.invalid("Point {number} has been withdrawn.") }
  saved = Placed(number, point.place, point.recording?.confirmation)
  if saved.is_reworded != seen.is_reworded {
    fail calls.invalid("Its speaker has just corrected point {number}. Read it, and try again.")
  }

  if saved.place != seen.place {
    fail calls.invalid(
      "Someone else has just moved point {number}. Check where it is, and try again."
    )
  }

  point
}
