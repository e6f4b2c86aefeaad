// The themes that staff group points under, each with the council's response.
import calls { Edit, Seen }
import server/backend { Staff, Tx }
import ../share/texts { as_read, has_content }
import ./access
import ./own_words
import ./quoting
import ./saved_rows { Consultation, Prose, Theme, ThemeKey, Title, count_contributors }
import ./state { State }

pub data Writing { title: Title, summary: Prose, response: Prose }

pub data ListedTheme {
  key id: Text,
  writing: Writing,
  has_response: Bool,
  point_count: Int,
  contributor_count: Int,
}

fn writing_of(theme: Theme) -> Writing {
  Writing { title: theme.title, summary: theme.summary, response: theme.response }
}

fn listed(db: State, key: ThemeKey, theme: Theme) -> ListedTheme {
  ListedTheme {
    id: key.1,
    writing: writing_of(theme),
    has_response: has_content(theme.response),
    point_count: db.points.count_by(it => it.theme, key),
    contributor_count: count_contributors(db.points.all_with_key(it => it.theme, key).values()),
  }
}

// A consultation's themes and their ids, in the report's order.
pub fn in_order(db: State, consultation_id: Text) -> List<(Text, Theme)> {
  claim every (id, theme) in result { db.themes.row((consultation_id, id)) == theme }
  claim every id: Text {
    if db.themes.has((consultation_id, id)) {
      any row in result { row.0 == id }
    }
  }

  claim result.all_distinct(row => row.0)

  saved = db.themes.all().under(consultation_id).to_list()
  prove every row in saved { row.0.0 == consultation_id }
  rows = saved.map(((key, theme)) => (key.1, theme))
  order = db.consultations.get(consultation_id)?.theme_order else []
  rows.sorted_by(row => order.find(row.0) else order.size)
}

export query list(_staff: Staff, db: State, consultation_id: Text) -> List<ListedTheme> {
  in_order(db, consultation_id).map(((id, theme)) => listed(db, (consultation_id, id), theme))
}

export query one(staff: Staff, db: State, consultation_id: Text, id: Text) -> ListedTheme {
  listed(db, (consultation_id, id), access.theme(db, staff, (consultation_id, id)))
}

export mutation add(
  staff: Staff,
  edit db: State,
  edit tx: Tx,
  consultation_id: Text,
  title: Title,
) -> Text {
  _ = access.consultation_to_change(db, staff, consultation_id)
  id = tx.new_id()
  check_title_is_free(db, consultation_id, id, title)
  theme = Theme { title }
  own_words.check_writing(db, staff, theme.writing())
  db.themes.insert((consultation_id, id), theme)
  id
}

export mutation write(
  staff: Staff,
  edit db: State,
  edit tx: Tx,
  consultation_id: Text,
  id: Text,
  edited: Edit<Writing>,
) -> Writing {
  saved = access.theme_to_change(db, staff, (consultation_id, id))
  writing = edited.over(writing_of(saved))
  check_title_is_free(db, consultation_id, id, writing.title)
  Writing { title, summary, response } = writing
  theme = Theme { title, summary, response }
  own_words.check_writing(db, staff, theme.writing())
  if title != saved.title or summary != saved.summary {
    quoting.cancel_consents_under(edit db, edit tx, (consultation_id, id), saved)
  }

  db.themes.put((consultation_id, id), theme)
  writing
}

// Puts a theme in front of `next_id`, or last if there's no such theme.
export mutation move(
  staff: Staff,
  edit db: State,
  consultation_id: Text,
  id: Text,
  next_id: Text?,
) {
  consultation = access.consultation_to_change(db, staff, consultation_id)
  _ = access.theme(db, staff, (consultation_id, id))
  var ids = in_order(db, consultation_id).map(row => row.0).filter(other => other != id)
  ids.insert(ids.find_where(other => next_id == other) else ids.size, id)
  db.consultations.put(consultation_id, Consultation { ..consultation, theme_order: ids })
}

export mutation remove(
  staff: Staff,
  edit db: State,
  consultation_id: Text,
  id: Text,
  seen: Seen<Writing>,
) {
  saved = access.theme_to_change(db, staff, (consultation_id, id))
  seen.check_unchanged(writing_of(saved))
  if db.points.count_by(it => it.theme, (consultation_id, id)) > 0 {
    fail calls.invalid("Move this theme's points somewhere else before you remove it.")
  }

  db.themes.remove((consultation_id, id))
}

// Contributors are told where a point went by its theme's title, so no two may share one.
fn check_title_is_free(db: State, consultation_id: Str, id: Str, title: Str) {
  // A saved title may always stay, since changing it would cancel the approvals under it.
  if db.themes.get((consultation_id, id))?.title == title { return }
  if not has_content(title) { fail calls.invalid("Enter a title.", field: "title") }
  for (other_id, other) in in_order(db, consultation_id) {
    if other_id != id and as_read(other.title) == as_read(title) {
      fail calls.invalid("There's already a theme with that title.", field: "title")
    }
  }
}
