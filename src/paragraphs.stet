// A quotation in its paragraph. Staff, the person who is quoted and the report all get their
// paragraphs from here, so they read the same words.
import json { Json }
import ../share/excerpt
import ./records { Consent, Passage, PointKey, Quotation }
import ./state { State }

pub data Paragraph { heading: Text, lead_in: Text, quoted: Text, follow_on: Text }

// A paragraph, and what the person who is quoted has said to it.
pub data Proposal { paragraph: Paragraph, consent: Consent }

// `earlier` is what they last answered, if the paragraph has been changed since.
pub data Request { current: Proposal, kept: List<Bool>, earlier: Proposal? }

// A paragraph that has been approved, and the name to print with it.
pub data Credited { paragraph: Paragraph, credit: Text }

pub Paragraph is Json
pub Credited is Json

pub fn paragraph(heading: Str, passage: Passage, source: Str) -> Paragraph {
  claim excerpt.quote(source, passage.kept) == result.quoted
  claim result.heading == heading
    and result.lead_in == passage.lead_in
    and result.follow_on == passage.follow_on

  quoted = excerpt.quote(source, passage.kept) else panic("a saved quotation fits its source")
  Paragraph { heading, lead_in: passage.lead_in, quoted, follow_on: passage.follow_on }
}

// Returns none if the point isn't quoted.
pub fn request(db: State, key: PointKey, source: Str) -> Request? {
  Quotation { theme_id, passage, consent, earlier } = try db.quotations.get(key)
  theme = db.themes.get((key.0, theme_id)) else panic("a quoted point's theme exists")
  Request {
    current: Proposal { paragraph: paragraph(theme.title, passage, source), consent },
    kept: passage.kept,
    earlier: earlier.map(was => Proposal {
      paragraph: paragraph(was.heading, was.passage, source),
      consent: was.consent,
    }),
  }
}
