// How far the report has got with each point.
import json { Json }
import ../share/places { Place }
import ../share/texts { has_content }
import ./saved_rows { PointKey, Theme }
import ./state { State }
import ./text_rules { can_be_seen }

// Where a point went.
pub type Outcome =
  | unsorted
  | unanswered(theme_title: Text)
  | answered(theme_title: Text, response: Text)
  | set_aside(reason: Text)
  | withdrawn

// An Outcome without its words.
pub type Standing = unsorted | unanswered | answered | set_aside | withdrawn

pub Standing is Json

pub fn outcome(db: State, consultation_id: Str, place: Place) -> Outcome {
  match place {
    :unsorted => :unsorted
    :in_theme(theme_id) => {
      theme = db.themes.get((consultation_id, theme_id)) else return :unsorted
      Theme { title, response, .. } = take theme
      if has_content(response) { :answered(title, response) } else { :unanswered(title) }
    }
    :set_aside(reason) => if has_content(reason) { :set_aside(reason) } else { :unsorted }
    :withdrawn => :withdrawn
  }
}

pub fn standing(db: State, consultation_id: Str, place: Place) -> Standing {
  claim (result is :unsorted | :unanswered) == needs_answer(db, consultation_id, place)

  match outcome(db, consultation_id, place) {
    :unsorted => :unsorted
    :unanswered(_) => :unanswered
    :answered(_, _) => :answered
    :set_aside(_) => :set_aside
    :withdrawn => :withdrawn
  }
}

pub fn theme_of(db: State, consultation_id: Str, place: Place) -> Theme? {
  :in_theme(theme_id) = place else return none
  db.themes.get((consultation_id, theme_id))
}

// The points that are neither answered nor set aside.
pub fn unanswered(db: State, consultation_id: Text) -> List<PointKey> {
  claim every key: PointKey {
    result.has(key)
      == (key.0 == consultation_id
        and db.points.row(key) is some(point)
        and needs_answer(db, key.0, point.place))
  }

  rows = db.points.all().under(consultation_id).to_list()
  rows
    .filter(row => standing(db, consultation_id, row.1.place) is :unsorted | :unanswered)
    .map(row => row.0)
}

pub spec fn needs_answer(db: State, consultation_id: Text, place: Place) -> Bool {
  match place {
    :unsorted => true
    :in_theme(theme_id) => not (db.themes.row((consultation_id, theme_id)) is some(theme)
      and can_be_seen(theme.response))
    :set_aside(reason) => not can_be_seen(reason)
    :withdrawn => false
  }
}

// The points whose quotations are waiting for approval, or have been declined.
pub fn unapproved(db: State, consultation_id: Text) -> List<PointKey> {
  rows = db.quotations.all().under(consultation_id).to_list()
  rows.filter(row => row.1.consent is not :approved(_)).map(row => row.0)
}

// The standing records that their speakers haven't confirmed.
pub fn unconfirmed(db: State, consultation_id: Text) -> List<PointKey> {
  rows = db.points.all().under(consultation_id).to_list()
  rows.filter(row => row.1.awaits_speaker()).map(row => row.0)
}

// No point needs an answer, and every quotation is approved.
pub spec fn is_finished(db: State, id: Text) -> Bool {
  every number: Int {
    (if db.points.row((id, number)) is some(point) { not needs_answer(db, id, point.place) })
      and (if db.quotations.row((id, number)) is some(quotation) {
        quotation.consent is :approved(_)
      })
  }
}
