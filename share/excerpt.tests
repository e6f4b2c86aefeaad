// In a pattern, "x" keeps a word and "." leaves it out.
pub fn keeping(pattern: Str) -> List<Bool> { pattern.bytes.map(byte => byte == 'x') }

const sentence = "We do not support this."

expect quote(sentence, keeping("xxxxx")) == "We do not support this."
expect quote(sentence, keeping("xx.xx")) == "We do […] support this."
expect quote(sentence, keeping("..xx.")) == "[…] not support […]"
expect quote(sentence, keeping("x...x")) == "We […] this."

test "a choice has to fit its source, and keep something" {
  expect quote(sentence, keeping(each("", ".....", "xxxx", "xxxxxx"))) is none
}

test "macrons, punctuation and a contributor's own dots are left as they were written" {
  expect quote("Kāo… tēnā, e hoa!", keeping("xx.x")) == "Kāo… tēnā, […] hoa!"
}

// Saved quotations depend on this, as `words_of` explains.
test "words are split at any space, and nowhere else" {
  expect words_of(" Te\u{a0}Awa—tapu,\r\n\tmate-kai ") == ["Te", "Awa—tapu,", "mate-kai"]
}

// Unicode's spaces, and the byte order mark. They're written out so that a test fails if a later
// version of the library splits at others.
const spaces = "\t\n\u{b}\u{c}\r \u{85}\u{a0}\u{1680}\u{2000}\u{2001}\u{2002}\u{2003}\u{2004}"
  + "\u{2005}\u{2006}\u{2007}\u{2008}\u{2009}\u{200a}\u{2028}\u{2029}\u{202f}\u{205f}\u{3000}\u{feff}"

test "every character either is a space, or stays in its word just as it was" {
  for code in 0..=0x10ffff {
    char = Char.of(code) else continue
    text = "{char}a{char}{char}b{char}"
    expect words_of(text) == if spaces.contains("{char}") { ["a", "b"] } else { [text] }
  }
}

test "a quotation is its source with each run of omitted words marked" (choices: List<(u8, Bool)>) {
  source = choices.map(((number, _)) => "kupu{number}").join(" ")
  kept = choices.map(((_, is_kept)) => is_kept)
  var expected =
    choices.map(((number, is_kept)) => if is_kept { "kupu{number}" } else { "[…]" }).join(" ")
  while expected.contains("[…] […]") { expected = expected.replace("[…] […]", "[…]") }
  expect quote(source, kept) == if kept.has(true) { some(expected) } else { none }
}
