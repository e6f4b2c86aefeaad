// What a contributor does with their own points. Nothing here depends on anyone else's words.
import calls
import time { Date }
import server/backend { Tx, User }
import server/private_rows { Private }
import ./access
import ./nz_time
import ./records { Point, PointKey, Submission }
import ./state { State }

pub data NewPoint { text: records.PointText, speaks_for: records.Affiliation }

pub data OwnPoint { key number: Int, text: Text, speaks_for: Text, raised_on: Date }

// Returns the point's number, by which the report will account for it.
export mutation raise(edit db: State, edit tx: Tx, consultation_id: Text, point: NewPoint) -> Int {
  access.check_open(db, consultation_id, tx.now)
  number = db.points.count_under(consultation_id) + 1
  key: PointKey = (consultation_id, number)
  submission = Submission { text: point.text, speaks_for: point.speaks_for }
  db.points.insert(key, Point { author_id: tx.user_id, raised_at: tx.now })
  db.submissions.insert(key, Private(tx.user_id, submission))
  number
}

export query mine(user: User, db: State, consultation_id: Text) -> List<OwnPoint> {
  keys = access.own_point_keys(db, user).filter(key => key.0 == consultation_id)
  keys.map(key => own_point(db, user, key))
}

fn own_point(db: State, user: User, key: PointKey) -> OwnPoint {
  point = access.own_point(db, user.id, key)
  submission = access.own_submission(db, user, key)
  OwnPoint {
    number: key.1,
    text: submission?.text else "",
    speaks_for: submission?.speaks_for else "",
    raised_on: nz_time.date_at(point.raised_at),
  }
}

// The words are removed, and the number stays so that the report can still account for it.
export mutation withdraw(edit db: State, edit tx: Tx, consultation_id: Text, number: Int) {
  key: PointKey = (consultation_id, number)
  point = access.own_point_to_change(db, tx.user_id, key)
  db.points.put(key, Point { ..point, place: :withdrawn })
  db.submissions.remove(key)
}
