import ./text_rules

const point = "Human waste must pass through Papatūānuku before it ever reaches the water."

test "ten words in a row are found, whatever their case, macrons or punctuation" {
  typed = "One said: “WASTE must pass through Papatuanuku, before it ever reaches the…”"
  expect runs_in([typed]).first_in(point)
    == "WASTE must pass through Papatuanuku before it ever reaches the"
}

test "nine words aren't, and nor are ten that the council had already written" {
  expect not is_refused(["So waste must pass through Papatūānuku before it ever reaches us"], point)
  expect not is_refused(["We agree. {point}"], point, saved: [[point]])
}

expect runs_in([""]).is_empty()

// Whether the mutations refuse a row's fields. The store's rule has to say the same, or staff would
// get a 500.
fn is_refused(fields: List<Text>, source: Str, saved: [List<Text>] = []) -> Bool {
  var runs = runs_in(fields)
  for row in saved { runs.allow(row) }
  is_found = runs.first_in(source) is not none
  expect text_rules.new_phrases(fields, saved).any_is_in(source) == is_found
  is_found
}

test "a character that can't be seen doesn't hide a paste, whichever side has it" {
  disguised = point.replace(
    "pass through",
    each(
      "pass thr\u{ad}ough",
      "pa\u{200b}ss through",
      "pass\u{fe0f} through",
      "pass\u{3164}through",
      "pass \u{34f} through",
    ),
  )
  expect is_refused([disguised], point) and is_refused([point], disguised)
}

test "the end of one saved text and the start of another don't add up to a known run" {
  (start, end) = ("Human waste must pass through", "Papatūānuku before it ever reaches the water")
  expect is_refused([point], point, saved: [[start], [end]])
  expect is_refused([point], point, saved: [[start, end]])
}

test "a paste can't be split between two fields, unless a saved row already reads that way" {
  fields: List<Text> = [
    "Human waste must pass through",
    "Papatūānuku before it ever reaches the water",
  ]
  expect is_refused(fields, point)
  expect not is_refused(fields, point, saved: [fields])
  expect is_refused(fields + [Text(point)], point, saved: [fields])
}

type Spelling = plain | capitals | no_macron | loose_macron | soft_hyphen

table Gap  | text: Str {
  space    | " "
  comma    | ", "
  dash     | "—"
  new_line | ".”\r\n"
  filler   | "\u{3164}"
}

type Start = Int where 0 <= it <= 6
type Length = Int where 0 <= it <= 13

// Words are numbers, and a text is a few stretches of them, so that long runs are often shared.
data Stretch { start: Start, length: Length, spelling: Spelling, gap: Gap }
type Sample = List<Stretch> where it.size <= 4

fn numbers_of(sample: [Stretch]) -> List<Int> {
  sample.flat_map(it => List.filled_by(it.length, i => it.start + i))
}

fn written(sample: [Stretch]) -> Text {
  var text = ""
  for stretch in sample {
    stem = match stretch.spelling {
      :plain => "kōrero"
      :capitals => "KŌRERO"
      :no_macron => "korero"
      :loose_macron => "ko\u{304}rero"
      :soft_hyphen => "kō\u{ad}rero"
    }

    for number in numbers_of([stretch]) { text.add("{stem}{number}{stretch.gap.text}") }
  }

  text
}

fn tens(sample: [Stretch]) -> List<List<Int>> {
  numbers = numbers_of(sample)
  List.filled_by(max(0, numbers.size - 9), start => numbers[start..start + 10].list())
}

type Row = List<Sample> where it.size <= 2
type Rows = List<Row> where it.size <= 3

fn tens_within(row: [Sample]) -> List<List<Int>> { row.flat_map(field => tens(field)) }
fn tens_across(row: [Sample]) -> List<List<Int>> { tens(row.flat_map(field => field)) }
fn fields_of(row: [Sample]) -> List<Text> { row.map(field => written(field)) }

test "a row is refused just if it has ten of the source's words in a row that are new" (
  row: Row,
  source: Sample,
  saved: Rows,
) {
  (within, across) = (saved.flat_map(it => tens_within(it)), saved.flat_map(it => tens_across(it)))
  fresh = tens_within(row).filter(run => not within.has(run))
    + tens_across(row).filter(run => not across.has(run))
  expect is_refused(fields_of(row), written(source), saved: saved.map(it => fields_of(it)))
    == fresh.any(run => tens(source).has(run))
}

test "the mutations and the rule read any characters alike" (odd: Text, other: Text) {
  text = point.replace("through", "thr{odd}ough")
  expect is_refused([text], text)
  _ = is_refused([text], each(Text(point), point.replace("through", "thr{other}ough")))
}
