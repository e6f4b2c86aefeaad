// Every kind of row that the server saves. A form shows the message that follows each `where`.
import time { Date }
import ../share/confirmation { Confirmation }
import ../share/places { Place }
import ../share/texts { is_filled_in }

pub type UserName = Text where is_filled_in(it, 100), "Enter a name of up to 100 characters."
pub type Title = Text where is_filled_in(it, 120), "Enter a title of up to 120 characters."

pub type Question = Text
  where is_filled_in(it, 4_000), "Say what the council is asking, in up to 4,000 characters."

pub type PointText = Text
  where is_filled_in(it, 3_000), "Write your point, in up to 3,000 characters."

pub type Prose = Text where it.char_count() <= 6_000, "Keep this to 6,000 characters."
pub type Note = Text where it.char_count() <= 1_000, "Keep this to 1,000 characters."
pub type Credit = Text where it.char_count() <= 250, "Keep this to 250 characters."
pub type Affiliation = Text where it.char_count() <= 100, "Keep this to 100 characters."

pub type Occasion = Text
  where is_filled_in(it, 120), "Say what the occasion was, in up to 120 characters."

pub data Consultation {
  title: Title,
  question: Question,
  closes_at: Moment,  // the first instant at which a point is too late
  published_at: Moment? = none,
  theme_order: List<Text> = [],  // Themes that aren't listed come last, from the oldest.
}

// A consultation's id, and a point's number in it, which counts from 1.
pub type PointKey = (Text, Int)

// Every point has to be answered, and staff can't delete one. So with no limit, one stranger could
// keep a report from being published. This is for each consultation, and counts withdrawn points
// but not records.
pub const max_points_each = 500

// What a contributor wrote, or what staff heard them say. It's saved apart from its Point, so that
// it can be kept private.
pub data Submission { text: PointText, speaks_for: Affiliation, hearing: Hearing? = none }

// The private details of a record. It loses its speaker's name if it's disowned.
pub data Hearing { speaker_name: UserName?, occasion: Occasion, day: Date }

// A Submission's owner while its point has no account. No user has this id.
pub const no_owner = ""

// A point that staff typed for its speaker is a record, and has a `recording`. Its author is the
// account that it's linked to, if there is one.
pub data Point {
  author_id: Text?,
  raised_at: Moment,
  place: Place = :unsorted,
  recording: Recording? = none,
}

pub data Recording {
  recorder_id: Text,
  confirmation: Confirmation = :unconfirmed,
  disowned_by: List<Text> = [],
}

pub fn Point.is_unconfirmed(self) -> Bool { @recording?.confirmation == :unconfirmed }

pub fn Point.awaits_speaker(self) -> Bool { @is_unconfirmed() and @place is not :withdrawn }

// Whoever raised it or confirmed it, even if they've withdrawn it since.
pub fn Point.contributor_id(self) -> Text? {
  if @is_unconfirmed() { none } else { @author_id }
}

// Each person counts once, however many of these points are theirs.
pub fn count_contributors(points: [Point]) -> Int {
  claim result == SpecSet.of(points.filter_map(point => point.contributor_id())).size()
  claim result <= points.size - points.count(point => point.is_unconfirmed())

  Set.of(points.filter_map(point => point.contributor_id())).size
}

// A consultation's id, and a theme's.
pub type ThemeKey = (Text, Text)

// One section of the report.
pub data Theme { title: Title, summary: Prose = "", response: Prose = "" }

// A paragraph of the report. `kept` says, for each word of a point, whether it's quoted. The words
// themselves are only ever saved in the Submission, so a quotation can't differ from them.
pub data Passage { lead_in: Prose, kept: List<Bool>, follow_on: Prose }

// `credit` is the name that they asked to be quoted under. If it's blank, they aren't named.
pub type Consent = waiting | approved(credit: Credit) | declined(note: Note)

// An approval or a decline that has been cancelled, with the wording that it was given to. One that
// was saved with no summary was given without seeing any.
pub data EarlierConsent {
  heading: Text,
  summary: Text = "",
  passage: Passage,
  consent: Consent,
  cancelled_by: Cancellation = :rewording,
}

pub type Cancellation = rewording | disabling

// A point has at most one, which is saved under the point's key.
pub data Quotation {
  theme_id: Text,
  passage: Passage,
  consent: Consent = :waiting,
  earlier: EarlierConsent? = none,
}

// ## Each field that staff have typed, in each kind of row

pub fn Consultation.writing(self) -> List<Text> { [@title, @question] }
pub fn Theme.writing(self) -> List<Text> { [@title, @summary, @response] }
pub fn Passage.writing(self) -> List<Text> { [@lead_in, @follow_on] }
