// Staff have to write in their own words, wherever a contributor or the public can read it.
import calls
import server/backend { Staff }
import ./access
import ./pasting { Runs }
import ./state { State }

// Refuses a row's fields if they bring in a passage from someone's point, in any consultation.
pub fn check_writing(db: State, staff: Staff, fields: [Text]) {
  var runs = pasting.runs_in(fields)
  allow_councils_words(edit runs, db)
  if runs.is_empty() { return }

  for key in db.submissions.all().keys() {
    submission = access.any_submission(db, staff, key) else continue
    if runs.first_in(submission.text) is some(words) {
      title = access.consultation(db, key.0).title
      fail calls.invalid(
        "“{words}” is from point {key.1} of “{title}”. Put it in your own words, or ask to quote it."
      )
    }
  }
}

// Otherwise a contributor who repeated the council's words could stop it from using them. A passage
// doesn't hold the words that it quotes, so those never count.
fn allow_councils_words(edit runs: Runs, db: State) {
  if runs.is_empty() { return }
  for row in db.consultations.all() { runs.allow(row.value().writing()) }
  for row in db.themes.all() { runs.allow(row.value().writing()) }
  for row in db.quotations.all() { runs.allow(row.value().passage.writing()) }

  var reasons = Set<Text>()
  for row in db.points.all() {
    if row.value().place is :set_aside(reason) and reasons.add(reason) { runs.allow([reason]) }
  }
}
