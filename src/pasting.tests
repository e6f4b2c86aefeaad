import ./text_rules

const point = "Human waste must pass through Papatūānuku before it ever reaches the water."

test "ten words in a row are found, whatever their case, macrons or punctuation" {
  typed = "One said: “WASTE must pass through Papatuanuku, before it ever reaches the…”"
  expect new_runs(typed, []).first_in(point)
    == "WASTE must pass through Papatuanuku before it ever reaches the"
}

test "nine words aren't, and nor are ten that the council had already written" {
  expect new_runs("So waste must pass through Papatūānuku before it ever reaches us", [])
      .first_in(point)
    is none
  expect new_runs("We agree. {point}", [point]).first_in(point) is none
}

expect new_runs("", []).is_empty()

// Whether the mutations refuse `text`. The store's rule has to say the same, or staff would get
// a 500.
fn is_refused(text: Str, source: Str, question: Str = "", was: Str = "") -> Bool {
  is_found = new_runs(text, [question, was]).first_in(source) is not none
  expect text_rules.new_phrases(text, question, was).any_is_in(source) == is_found
  is_found
}

test "a character that can't be seen doesn't hide a paste, whichever side has it" {
  disguised = point.replace(
    "pass through",
    each(
      "pass thr\u{ad}ough",
      "pa\u{200b}ss through",
      "pass\u{fe0f} through",
      "pass\u{3164}through",
      "pass \u{34f} through",
    ),
  )
  expect is_refused(disguised, point) and is_refused(point, disguised)
}

test "the end of the question and the start of the old text don't add up to a known run" {
  (question, was) =
    ("Human waste must pass through", "Papatūānuku before it ever reaches the water")
  expect is_refused(point, point, question: question, was: was)
}

type Spelling = plain | capitals | no_macron | loose_macron | soft_hyphen

table Gap  | text: Str {
  space    | " "
  comma    | ", "
  dash     | "—"
  new_line | ".”\r\n"
  filler   | "\u{3164}"
}

type Start = Int where 0 <= it <= 6
type Length = Int where 0 <= it <= 13

// Words are numbers, and a text is a few stretches of them, so that long runs are often shared.
data Stretch { start: Start, length: Length, spelling: Spelling, gap: Gap }
type Sample = List<Stretch> where it.size <= 4

fn numbers_of(sample: [Stretch]) -> List<Int> {
  sample.flat_map(it => List.filled_by(it.length, i => it.start + i))
}

fn written(sample: [Stretch]) -> Text {
  var text = ""
  for stretch in sample {
    stem = match stretch.spelling {
      :plain => "kōrero"
      :capitals => "KŌRERO"
      :no_macron => "korero"
      :loose_macron => "ko\u{304}rero"
      :soft_hyphen => "kō\u{ad}rero"
    }

    for number in numbers_of([stretch]) { text.add("{stem}{number}{stretch.gap.text}") }
  }

  text
}

fn tens(sample: [Stretch]) -> List<List<Int>> {
  numbers = numbers_of(sample)
  List.filled_by(max(0, numbers.size - 9), start => numbers[start..start + 10].list())
}

test "a text is refused just if it has ten of the source's words in a row that are new" (
  text: Sample,
  source: Sample,
  question: Sample,
  was: Sample,
) {
  known = tens(question) + tens(was)
  expect is_refused(written(text), written(source), question: written(question), was: written(was))
    == tens(text).any(run => tens(source).has(run) and not known.has(run))
}

test "the mutations and the rule read any characters alike" (odd: Text, other: Text) {
  text = point.replace("through", "thr{odd}ough")
  expect is_refused(text, text)
  _ = is_refused(text, each(Text(point), point.replace("through", "thr{other}ough")))
}
