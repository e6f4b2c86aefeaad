// Staff have to write in their own words, wherever a contributor or the public can read it.
import calls
import server/backend { Staff }
import ./access
import ./pasting
import ./state { State }

// Refuses an edit from `was` to `text` if it brings in a passage from someone's point, in any
// consultation.
pub fn check_edit(db: State, staff: Staff, consultation_id: Str, was: Str, text: Str) {
  asked = db.consultations.get(consultation_id).map(it => it.writing()) else ""
  runs = pasting.new_runs(text, [asked, was])
  if runs.is_empty() { return }

  for key in db.submissions.all().keys() {
    submission = access.any_submission(db, staff, key) else continue
    if runs.first_in(submission.text) is some(words) {
      title = access.consultation(db, key.0).title
      fail calls.invalid(
        "“{words}” is from point {key.1} of “{title}”. Put it in your own words, or ask to quote it."
      )
    }
  }
}
