// Proves that a contributor's screens give away nothing of someone else's point. Nothing calls this
// code. Each proof gets a reply, changes a secret, and shows that the reply is the same.
import calls { CallError }
import error
import server/backend { User }
import server/private_rows { Private }
import ./approvals
import ./points { OwnPoint }
import ./saved_rows { PointKey, Quotation, Submission, Theme, ThemeKey }
import ./state { State }

// Add a case for each new query that a contributor may call. `points.all_mine` calls `mine` for
// each consultation, which is too much for the prover, so it is left to the tests in access.tests.
pub type Query =
  | mine(id: Text)
  | one_of_mine(id: Text, number: Int)
  | my_numbers(id: Text)
  | waiting_count

type Reply =
  | own_points(List<OwnPoint>)
  | own_point(OwnPoint)
  | numbers(List<Int>)
  | count(Int)
  | refused(CallError)
  | failed(error.Error)

fn reply_to(db: State, user: User, asked: Query) -> Reply {
  try_reply_to(db, user, asked) catch refusal {
    match refusal {
      CallError(e) => :refused(e)
      error.Error(e) => :failed(e)
    }
  }
}

fn try_reply_to(db: State, user: User, asked: Query) -> Reply {
  match asked {
    :mine(id) => :own_points(points.mine(user, db, id))
    :one_of_mine(id, number) => :own_point(points.one_of_mine(user, db, id, number))
    :my_numbers(id) => :numbers(points.my_numbers(user, db, id))
    :waiting_count => :count(approvals.waiting_count(user, db))
  }
}

// What someone else wrote, and whom they speak for.
pub fn hides_words(
  edit db: State,
  user: User,
  asked: Query,
  key: PointKey,
  other: Private<Submission>,
) -> ProofOnly<Bool> fails nothing {
  claim result

  if db.points.get(key)?.author_id == user.id { return proof_only(true) }
  before = reply_to(db, user, asked)
  db.submissions.put(key, other)
  after = reply_to(db, user, asked)
  prove identical(before, after) by { cases asked }
  proof_only(identical(before, after))
}

// Whether someone else is quoted, in what paragraph, and whether they've approved it.
pub fn hides_quotation(
  edit db: State,
  user: User,
  asked: Query,
  key: PointKey,
  other: Quotation,
) -> ProofOnly<Bool> fails nothing {
  claim result

  if db.points.get(key)?.author_id == user.id { return proof_only(true) }
  before = reply_to(db, user, asked)
  db.quotations.put(key, other)
  after = reply_to(db, user, asked)
  prove identical(before, after) by { cases asked }
  proof_only(identical(before, after))
}

// The title, summary and response of a theme that has none of the user's points.
pub fn hides_theme(
  edit db: State,
  user: User,
  asked: Query,
  key: ThemeKey,
  other: Theme,
) -> ProofOnly<Bool> fails nothing {
  claim result

  spec is_secret = db.is_valid() and every number: Int {
    if db.points.row((key.0, number)) is some(point) and point.author_id == user.id {
      point.place != :in_theme(key.1)
    }
  }

  before = reply_to(db, user, asked)
  db.themes.put(key, other)
  after = reply_to(db, user, asked)
  prove if is_secret { identical(before, after) } by { cases asked }
  proof_only(not is_secret or identical(before, after))
}
