// How far the report has got with each point.
import ../share/texts { has_content }
import ./records { Place }
import ./state { State }

pub type Standing = unsorted | unanswered | answered | set_aside | withdrawn

pub fn standing(db: State, consultation_id: Str, place: Place) -> Standing {
  match place {
    :unsorted => :unsorted
    :in_theme(theme_id) => {
      theme = db.themes.get((consultation_id, theme_id)) else return :unsorted
      if has_content(theme.response) { :answered } else { :unanswered }
    }
    :set_aside(_) => :set_aside
    :withdrawn => :withdrawn
  }
}

pub fn theme_of(db: State, consultation_id: Str, place: Place) -> records.Theme? {
  :in_theme(theme_id) = place else return none
  db.themes.get((consultation_id, theme_id))
}
