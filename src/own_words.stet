// Staff have to write in their own words, wherever a contributor or the public can read it.
import calls
import server/backend { Staff }
import ./access
import ./pasting
import ./state { State }

// Refuses an edit from `was` to `text` if it brings in a passage from someone's point.
pub fn check_edit(db: State, staff: Staff, consultation_id: Str, was: Str, text: Str) {
  asked = access.consultation(db, consultation_id)
  runs = pasting.new_runs(text, [asked.writing(), was])
  if runs.is_empty() { return }

  for key in db.submissions.all().under(consultation_id).keys() {
    submission = access.any_submission(db, staff, key) else continue
    if runs.first_in(submission.text) is some(words) {
      fail calls.invalid(
        "“{words}” is from point {key.1}. Put it in your own words, or ask to quote it."
      )
    }
  }
}
