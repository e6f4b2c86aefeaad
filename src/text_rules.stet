// How the rules and the claims judge text. The mutations have code of their own for that, and
// mustn't call this, or one slip would change both a mutation and the rule that checks it.
import text_search
import unicode
import ../share/texts

// ## Blank text

// This goes by Unicode's properties, where `texts.has_content` lists the characters.
pub fn can_be_seen(text: Str) -> Bool { text.char_list().any(char => leaves_ink(char)) }

fn leaves_ink(char: Char) -> Bool {
  is_control = char < ' ' or '\u{7f}' <= char <= '\u{9f}'
  is_braille_blank = char == '\u{2800}'
  not (char.is_space() or is_control or unicode.is_default_ignorable(char) or is_braille_blank)
}

pub proof fn agrees_on_what_is_blank(text: Str) {
  claim texts.has_content(text) == can_be_seen(text)
}

// ## Pasted words

// `first_words` is only for speed.
pub type Phrases { all: Set<Text> = Set(), first_words: Set<Text> = Set() }

// Each ten words in a row that one of these fields has and no saved field does, or that they have
// when they're read one after another and no saved row does.
pub fn new_phrases(fields: [Text], saved: [List<Text>]) -> Phrases {
  var found = Phrases {}
  found.add_new(fields, saved.flat_map(row => row))
  found.add_new([fields.join(" ")], saved.map(row => row.join(" ")))
  found
}

fn Phrases.add_new(edit self, written: [Text], saved: [Text]) {
  var fresh = Set.of(written.flat_map(text => phrases_in(text)))
  for text in saved {
    if fresh.is_empty() { return }
    for phrase in phrases_in(text) { _ = fresh.swap_remove(phrase) }
  }

  for phrase in fresh {
    _ = @first_words.add(phrase.cut(' ').0)
    _ = @all.add(phrase)
  }
}

pub fn Phrases.is_empty(self) -> Bool { @all.is_empty() }

pub fn Phrases.any_is_in(self, text: Str) -> Bool {
  plain = plain_letters(text)
  words = plain.words().list()
  for at in 0..words.size - 9 {
    if @first_words.has(words[at]) and @all.has(words[at..at + 10].join(" ")) { return true }
  }

  false
}

fn phrases_in(text: Str) -> List<Text> {
  plain = plain_letters(text)
  words = plain.words().list()
  List.filled_by(max(0, words.size - 9), at => words[at..at + 10].join(" "))
}

// The text in lower case, with no macrons or hidden characters, and spaces for its punctuation.
fn plain_letters(text: Str) -> Text {
  var spaced = ""
  for char in text.chars {
    if not unicode.is_default_ignorable(char) {
      spaced.push_char(if unicode.is_word_char(char) { char } else { ' ' })
    } else if unicode.is_letter(char) {
      spaced.push(' ')  // An invisible letter leaves a gap.
    }
  }

  text_search.fold(spaced)
}
