// A quotation in its paragraph. Staff, the person who is quoted and the report all get their
// paragraphs from here, so they read the same words.
import json { Json }
import server/private_rows
import ../share/excerpt
import ./saved_rows { Cancellation, Consent, Passage, PointKey, Quotation }
import ./state { State }

// The heading and the summary are its theme's, and are printed above it.
pub data Paragraph { heading: Text, summary: Text, lead_in: Text, quoted: Text, follow_on: Text }

// A paragraph, and what the person who is quoted has said to it.
pub data Proposal { paragraph: Paragraph, consent: Consent }

// `earlier` is what they last approved or declined, if that has been cancelled since.
pub data Request {
  current: Proposal,
  kept: List<Bool>,
  earlier: Proposal?,
  cancelled_by: Cancellation?,
}

// A paragraph that has been approved, and the name to print with it.
pub data Credited { paragraph: Paragraph, credit: Text }

pub Paragraph is Json
pub Credited is Json

pub fn paragraph(heading: Str, summary: Str, passage: Passage, source: Str) -> Paragraph {
  claim excerpt.quote(source, passage.kept) == result.quoted
  claim result.heading == heading
    and result.summary == summary
    and result.lead_in == passage.lead_in
    and result.follow_on == passage.follow_on

  quoted = excerpt.quote(source, passage.kept) else panic("a saved quotation fits its source")
  Paragraph { heading, summary, lead_in: passage.lead_in, quoted, follow_on: passage.follow_on }
}

// Returns none if the point isn't quoted.
pub fn request(db: State, key: PointKey, source: Str) -> Request? {
  Quotation { theme_id, passage, consent, earlier } = try db.quotations.get(key)
  theme = db.themes.get((key.0, theme_id)) else panic("a quoted point's theme exists")
  Request {
    current: Proposal {
      paragraph: paragraph(theme.title, theme.summary, passage, source),
      consent,
    },
    kept: passage.kept,
    earlier: earlier.map(was => Proposal {
      paragraph: paragraph(was.heading, was.summary, was.passage, source),
      consent: was.consent,
    }),
    cancelled_by: earlier?.cancelled_by,
  }
}

// ## What the claims mean by a quotation's paragraph

// Whether `shown` is the saved paragraph of this point: its theme's heading and summary, the text
// that staff wrote around it, and the chosen words of that point's own submission.
pub spec fn is_paragraph_of(db: State, key: PointKey, shown: Paragraph) -> Bool {
  db.quotations.row(key) is some(saved)
    and db.themes.row((key.0, saved.theme_id))?.title == shown.heading
    and db.themes.row((key.0, saved.theme_id))?.summary == shown.summary
    and saved.passage.lead_in == shown.lead_in
    and saved.passage.follow_on == shown.follow_on
    and db.submissions.row(key) is some(stored)
    and stored.read(private_rows.read_as(stored.owner)) is some(submission)
    and excerpt.quote(submission.text, saved.passage.kept) == shown.quoted
}

// Whether that's the point's paragraph, and `consent` is what its author has said to it.
pub spec fn stands_as(db: State, key: PointKey, shown: Paragraph, consent: Consent) -> Bool {
  is_paragraph_of(db, key, shown) and db.quotations.row(key)?.consent == consent
}
