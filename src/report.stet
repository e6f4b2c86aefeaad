// The report. It's worked out from its consultation's rows, which can't change once it's published.
import json { Json }
import time { Date }
import ./access { ReportPass }
import ./nz_time
import ./paragraphs { Credited }
import ./progress { Standing }
import ./records { Point, Theme }
import ./state { State }
import ./themes

pub data Section {
  title: Text,
  summary: Text,
  quotations: List<Credited>,
  response: Text,
  point_numbers: List<Int>,
}

// What became of one point. `detail` is its theme's title, or the reason that it was set aside.
pub data Entry { number: Int, standing: Standing, detail: Text }

pub data Report {
  title: Text,
  question: Text,
  last_day: Date,
  published_on: Date?,
  contributor_count: Int,
  sections: List<Section>,
  register: List<Entry>,
}

pub Section is Json
pub Entry is Json
pub Report is Json

export query published(db: State, id: Text) -> Report by anyone {
  compose(db, access.published_report(db, id))
}

pub fn compose(db: State, pass: ReportPass) -> Report {
  id = pass.consultation_id
  consultation = access.consultation(db, id)
  authors = db.points.all().under(id).map(row => row.value().author_id)
  sections = themes.in_order(db, id).map(((theme_id, theme)) => section(db, pass, theme_id, theme))
  Report {
    title: consultation.title,
    question: consultation.question,
    last_day: nz_time.last_day_before(consultation.closes_at),
    published_on: consultation.published_at.map(nz_time.date_at),
    contributor_count: Set.of(authors).size,
    sections: sections.filter(it => not it.point_numbers.is_empty()),
    register: register(db, id),
  }
}

fn section(db: State, pass: ReportPass, theme_id: Str, theme: Theme) -> Section {
  keys = db.points.all_with_key(it => it.theme, (pass.consultation_id, theme_id)).keys()
  point_numbers = keys.map(key => key.1)
  Section {
    title: theme.title,
    summary: theme.summary,
    quotations: point_numbers.filter_map(number => access.approved_quotation(db, pass, number)),
    response: theme.response,
    point_numbers,
  }
}

fn register(db: State, id: Text) -> List<Entry> {
  // The report lists every point that was raised.
  claim every number: Int {
    if db.points.has((id, number)) { result.any(it => it.number == number) }
  }

  db.points.all().under(id).to_list().map(((key, point)) => entry(db, id, key.1, point))
}

fn entry(db: State, id: Str, number: Int, point: Point) -> Entry {
  detail: Text = match point.place {
    :set_aside(reason) => reason
    else => progress.theme_of(db, id, point.place)?.title else ""
  }

  Entry { number, standing: progress.standing(db, id, point.place), detail }
}
