// The report. It's worked out from its consultation's rows, which can't change once it's published.
part report_claims

import json { Json }
import time { Date }
import ../share/confirmation { Recorded }
import ../share/counting { fewest_counted }
import ./access { ReportPass }
import ./nz_time
import ./paragraphs { Credited }
import ./progress { Standing }
import ./saved_rows { Point, PointKey, Theme, count_contributors }
import ./state { State }
import ./text_rules { can_be_seen }
import ./themes

pub data Section {
  title: Text,
  summary: Text,
  quotations: List<Credited>,
  response: Text,
  point_numbers: List<Int>,
  contributor_count: Int?,  // none if there are too few to count
  unconfirmed_count: Int,   // the points that are records which their speakers haven't confirmed
}

// What became of one point. `detail` is its theme's title, or the reason that it was set aside.
// `recorded` is none unless it's a standing record.
pub data Entry { number: Int, standing: Standing, detail: Text, recorded: Recorded? }

pub data Report {
  title: Text,
  question: Text,
  last_day: Date,
  published_on: Date?,
  contributor_count: Int?,  // none if there are too few to count
  sections: List<Section>,
  register: List<Entry>,
}

pub Section is Json
pub Entry is Json
pub Report is Json

export query published(db: State, id: Text) -> Report by anyone {
  claim succeeds == (db.consultations.row(id)?.published_at is not none)
  claim if succeeds and db.is_valid() { is_faithful(db, id, result) }
  claim if succeeds and result.contributor_count is some(count) { count >= 5 }
  claim if succeeds {
    every shown in result.sections { has_safe_count(shown) }
  }

  // The public never reads a report that has left someone's point unanswered.
  claim if succeeds and db.is_valid() and db.has_only_finished_reports() {
    every line in result.register { line.standing is :answered | :set_aside | :withdrawn }
  }

  compose(db, access.published_report(db, id))
}

pub fn compose(db: State, pass: ReportPass) -> Report {
  claim succeeds == db.consultations.has(pass.consultation_id)
  claim if succeeds and db.is_valid() { is_faithful(db, pass.consultation_id, result) }
  claim if succeeds {
    every shown in result.sections { has_safe_count(shown) }
  }

  id = pass.consultation_id
  consultation = access.consultation(db, id)
  Report {
    title: consultation.title,
    question: consultation.question,
    last_day: nz_time.last_day_before(consultation.closes_at),
    published_on: consultation.published_at.map(nz_time.date_at),
    contributor_count: public_count(db.points.all().under(id).values()),
    sections: sections(db, pass),
    register: register(db, id),
  }
}

fn public_count(points: [Point]) -> Int? {
  count = count_contributors(points)
  if count >= fewest_counted { count } else { none }
}

// A theme with no points is left out.
fn sections(db: State, pass: ReportPass) -> List<Section> {
  spec id = pass.consultation_id
  claim if db.is_valid() {
    every shown in result { is_true_section(db, id, shown) }
  }

  claim if db.is_valid() { has_each_sorted_point_once(db, id, result) }
  claim every shown in result { has_safe_count(shown) }

  ordered = themes.in_order(db, pass.consultation_id)
  var found = List<Section>()
  for done, (theme_id, theme) in ordered {
    invariant every number: Int {
      sections_with(found, number)
        == if any row in ordered[..done] { is_in_theme(db, (id, number), row.0) } { 1 } else { 0 }
    }

    next = section(db, pass, theme_id, theme)
    if not next.point_numbers.is_empty() { found.push(next) }
  }

  found
}

fn section(db: State, pass: ReportPass, theme_id: Text, theme: Theme) -> Section {
  spec id = pass.consultation_id
  claim every number: Int {
    result.point_numbers.has(number) == is_in_theme(db, (id, number), theme_id)
  }

  claim if db.is_valid()
      and db.themes.row((id, theme_id)) == theme
      and not result.point_numbers.is_empty() {
    is_true_section(db, id, result)
  }

  claim has_safe_count(result)

  point_numbers = numbers_in(db, pass.consultation_id, theme_id)
  points = point_numbers.filter_map(number => db.points.get((pass.consultation_id, number)))
  prove points.size == point_numbers.size
  prove every i, number in point_numbers { db.points.row((id, number)) == points[i] }
  Section {
    title: theme.title,
    summary: theme.summary,
    quotations: quotations_of(db, pass, point_numbers),
    response: theme.response,
    point_numbers,
    contributor_count: public_count(points),
    unconfirmed_count: points.count(point => point.is_unconfirmed()),
  }
}

fn numbers_in(db: State, id: Text, theme_id: Text) -> List<Int> {
  claim every number: Int {
    result.has(number) == is_in_theme(db, (id, number), theme_id)
  }

  claim every i in 1..result.size { result[i - 1] < result[i] }

  db.points.all_with_key(it => it.theme, (id, theme_id)).keys().map(key => key.1)
}

fn quotations_of(db: State, pass: ReportPass, numbers: [Int]) -> List<Credited> {
  claim if db.is_valid() {
    are_approved_quotations(db, pass.consultation_id, numbers, result)
  }

  numbers.filter_map(number => access.approved_quotation(db, pass, number))
}

fn register(db: State, id: Text) -> List<Entry> {
  claim has_every_point_once(db, id, result)
  claim if db.is_valid() {
    every line in result { is_true_entry(db, id, line) }
  }

  db.points.all().under(id).to_list().map(((key, point)) => entry(db, id, key.1, point))
}

fn entry(db: State, id: Str, number: Int, point: Point) -> Entry {
  detail: Text = match point.place {
    :set_aside(reason) => reason
    else => progress.theme_of(db, id, point.place)?.title else ""
  }

  Entry {
    number,
    standing: progress.standing(db, id, point.place),
    detail,
    recorded: recorded(point),
  }
}

fn recorded(point: Point) -> Recorded? {
  if point.place is :withdrawn { none } else { point.recording?.confirmation.recorded }
}
