// What it means for a report to be a faithful account. This goes by the saved rows alone, and not
// by the indexes or the helpers that the report is made with.
part of report

pub spec fn is_faithful(db: State, id: Text, shown: Report) -> Bool {
  db.consultations.row(id) is some(asked)
    and shown.title == asked.title
    and shown.question == asked.question
    and has_every_point_once(db, id, shown.register)
    and (every line in shown.register { is_true_entry(db, id, line) })
    and has_each_sorted_point_once(db, id, shown.sections)
    and (every it in shown.sections { is_true_section(db, id, it) })
}

// ## The register

spec fn has_every_point_once(db: State, id: Text, lines: [Entry]) -> Bool {
  (every number: Int {
    if db.points.has((id, number)) { lines.any(it => it.number == number) }
  })
    and every j in 0..lines.size {
      every i in 0..j { lines[i].number < lines[j].number }
    }
}

spec fn is_true_entry(db: State, id: Text, line: Entry) -> Bool {
  point = db.points.row((id, line.number)) else return false
  if not says_if_confirmed(point, line) { return false }
  match point.place {
    :unsorted => line.standing is :unsorted and line.detail == ""
    :in_theme(theme_id) => {
      theme = db.themes.row((id, theme_id)) else return false
      standing: Standing = if can_be_seen(theme.response) { :answered } else { :unanswered }
      line.standing == standing and line.detail == theme.title
    }
    :set_aside(reason) => {
      standing: Standing = if can_be_seen(reason) { :set_aside } else { :unsorted }
      line.standing == standing and line.detail == reason
    }
    :withdrawn => line.standing is :withdrawn and line.detail == ""
  }
}

// A withdrawn record's line is like any withdrawn point's.
spec fn says_if_confirmed(point: Point, line: Entry) -> Bool {
  match (point.place, point.recording?.confirmation) {
    (:withdrawn, _) | (_, none) => line.recorded is none
    (_, some(:unconfirmed)) => line.recorded == :unconfirmed
    (_, some(:confirmed | :reworded)) => line.recorded == :confirmed
  }
}

// ## The sections

// A point that has a theme is in exactly one section, and any other is in none.
spec fn has_each_sorted_point_once(db: State, id: Text, shown: [Section]) -> Bool {
  every number: Int {
    has_theme = db.points.row((id, number))?.place is some(:in_theme(_))
    sections_with(shown, number) == if has_theme { 1 } else { 0 }
  }
}

spec fn sections_with(shown: [Section], number: Int) -> Int {
  shown.count(it => it.point_numbers.has(number))
}

spec fn is_in_theme(db: State, key: PointKey, theme_id: Text) -> Bool {
  db.points.row(key)?.place == :in_theme(theme_id)
}

spec fn is_true_section(db: State, id: Text, shown: Section) -> Bool {
  opaque

  not shown.point_numbers.is_empty()
    and (every number in shown.point_numbers { has_theme_of(db, (id, number), shown) })
    and are_approved_quotations(db, id, shown.point_numbers, shown.quotations)
    and has_true_counts(db, id, shown)
    and every quotation in shown.quotations {
      quotation.paragraph.heading == shown.title and quotation.paragraph.summary == shown.summary
    }
}

// The section has the heading, the summary and the response of this point's own theme.
spec fn has_theme_of(db: State, key: PointKey, shown: Section) -> Bool {
  db.points.row(key)?.place is some(:in_theme(theme_id))
    and db.themes.row((key.0, theme_id)) is some(theme)
    and shown.title == theme.title
    and shown.summary == theme.summary
    and shown.response == theme.response
}

// `shown` has the approved quotations of these points, each once and in their order, and no others.
// None is of words that staff recorded and their speaker never confirmed.
spec fn are_approved_quotations(db: State, id: Text, numbers: [Int], shown: [Credited]) -> Bool {
  approved =
    numbers.filter(number => db.quotations.row((id, number))?.consent is some(:approved(_)))
  shown.size == approved.size and every i, quotation in shown {
    db.quotations.row((id, approved[i]))?.consent is some(:approved(credit))
      and quotation.credit == credit
      and db.points.row((id, approved[i]))?.recording?.confirmation != :unconfirmed
      and paragraphs.is_paragraph_of(db, (id, approved[i]), quotation.paragraph)
  }
}

// ## How many people raised a section

// It counts the different people behind the section's own points, and says so from five up.
spec fn has_true_counts(db: State, id: Text, shown: Section) -> Bool {
  numbers = shown.point_numbers
  people = SpecSet.of(numbers.filter_map(number => raiser_of(db, (id, number))))
  unconfirmed = numbers.count(number => is_unconfirmed_record(db, (id, number)))
  if shown.unconfirmed_count != unconfirmed { return false }
  if people.size() < 5 { return shown.contributor_count is none }
  shown.contributor_count == people.size()
}

spec fn raiser_of(db: State, key: PointKey) -> Text? {
  if is_unconfirmed_record(db, key) { none } else { db.points.row(key)?.author_id }
}

spec fn is_unconfirmed_record(db: State, key: PointKey) -> Bool {
  db.points.row(key)?.recording?.confirmation == :unconfirmed
}

// It gives no count below five, and never more people than it has points that someone stands by.
spec fn has_safe_count(shown: Section) -> Bool {
  if shown.contributor_count is some(count) {
    5 <= count <= shown.point_numbers.size - shown.unconfirmed_count
  }
}
