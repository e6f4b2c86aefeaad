// Who may see and do what. Queries and mutations get their rows from these functions, and don't
// test the caller themselves.
import calls
import server/backend { Staff }
import ./records { Consultation }
import ./state { State }

// ## Consultations

// Anyone may read what the council is asking.
pub fn consultation(db: State, id: Str) -> Consultation {
  db.consultations.get(id) else fail calls.not_found("There's no such consultation.")
}

pub fn consultation_to_change(db: State, _staff: Staff, id: Str) -> Consultation {
  unpublished(db, id)
}

fn unpublished(db: State, id: Str) -> Consultation {
  found = consultation(db, id)
  if found.published_at is not none {
    fail calls.invalid("The report has been published, so this can no longer be changed.")
  }

  found
}
