// What each rule in rules.stet asks of a change. These don't call the mutations' helpers, so that a
// slip in one of those isn't in the rule too.
part of state

// ## Points

fn keeps_authors(before: State, after: State, user_id: Str) -> Bool {
  after.points.all_changes(before.points, (_, old_point, new_point) => {
    new_point is some(point) and point.author_id == (old_point?.author_id else user_id)
  })
}

fn is_raised_in_time(before: State, after: State, now: Moment) -> Bool {
  after.points.all_changes(before.points, (key, old_point, _) => {
    old_point is not none
      or (before.consultations.get(key.0) is some(asked) and now < asked.closes_at)
  })
}

fn is_withdrawn_by_author(before: State, after: State, user_id: Str) -> Bool {
  after.points.all_changes(before.points, (_, old_point, new_point) => {
    old_point?.place != :withdrawn
      and (new_point?.place != :withdrawn or new_point?.author_id == user_id)
  })
}

// Words arrive with their point, and only go when it's withdrawn.
fn keeps_words(before: State, after: State, user_id: Str) -> Bool {
  after.submissions.all_changes(before.submissions, (key, _, new_words) => {
    words = new_words else return after.points.get(key)?.place == :withdrawn
    words.owner == user_id and not before.points.has(key) and after.points.has(key)
  })
}

fn keeps_answered_question(before: State, after: State) -> Bool {
  after.consultations.all_changes(before.consultations, (id, old_row, new_row) => {
    was = old_row else return true
    new_row is some(row)
      and (before.points.count_under(id) == 0
        or (row.title == was.title and row.question == was.question))
  })
}

fn has_points_themes(before: State, after: State) -> Bool {
  is_put_in_theme = after.points.all_changes(before.points, (key, _, point) => {
    some(:in_theme(theme_id)) = point?.place else return true
    after.themes.has((key.0, theme_id))
  })

  is_put_in_theme and after.themes.all_changes(before.themes, (key, _, theme) => {
    theme is not none or after.points.count_by(it => it.theme, key) == 0
  })
}

// ## The report

fn leaves_staff_work(before: State, after: State) -> Bool {
  after.consultations.all_changes(before.consultations, (_, _, _) => false)
    and after.themes.all_changes(before.themes, (_, _, _) => false)
    and after.points.all_changes(before.points, (_, old_point, point) => {
      point?.place == (if old_point is none { Place.unsorted } else { Place.withdrawn })
    })
}
