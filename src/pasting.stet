// Spots a contributor's words in text that staff have typed, which would quote them without asking.
// It finds copying, and not paraphrase.
import text_search
import unicode

// Shorter runs match by chance, as when two people name the same Act.
const run_length = 10

// The runs of words in what staff have typed, by their keys.
pub type Runs { by_key: Map<Text, Run> }

data Run { typed: Text, spans_fields: Bool }

// A row's fields are read as one text, so that a paste can't be split between two of them.
pub fn runs_in(fields: [Text]) -> Runs {
  words = words_in(fields)
  var by_key = Map<Text, Run>()
  for start, key in keys_of(words) {
    run = words[start..start + run_length]
    if not by_key.has(key) or not spans_fields(run) {
      by_key[key] = Run {
        typed: run.map(word => word.typed).join(" "),
        spans_fields: spans_fields(run),
      }
    }
  }

  Runs { by_key }
}

// Drops the runs that a saved row already has. Where they're split between its fields, staff never
// wrote them as one passage, so they may only be split again.
pub fn Runs.allow(edit self, fields: [Text]) {
  if @is_empty() { return }
  words = words_in(fields)
  for start, key in keys_of(words) {
    is_split = spans_fields(words[start..start + run_length])
    if @by_key.get(key) is some(run) and (run.spans_fields or not is_split) {
      _ = @by_key.swap_remove(key)
    }
  }
}

// Returns the first of these runs that's also in `source`, as it was typed.
pub fn Runs.first_in(self, source: Str) -> Text? {
  key = try keys_of(comparable_words(source, 0)).first_where(it => @by_key.has(it))
  @by_key.get(key)?.typed
}

pub fn Runs.is_empty(self) -> Bool { @by_key.size == 0 }

data Word { typed: Str, folded: Text, field: Int }

fn spans_fields(run: [Word]) -> Bool { run.first()?.field != run.last()?.field }

fn words_in(fields: [Text]) -> List<Word> {
  var words = List<Word>()
  for field, text in fields { words.append(comparable_words(text, field)) }
  words
}

// Folding ignores case and macrons, and whatever can't be seen inside a word, such as a soft
// hyphen.
fn comparable_words(text: Str, field: Int) -> List<Word> {
  unicode.split_where(text, parts_words)
    .map(typed => Word { typed, folded: fold(typed), field })
    .filter(word => not word.folded.is_empty())
}

// Hangul's fillers count as letters, but look like spaces.
fn parts_words(char: Char) -> Bool {
  char is '\u{115f}' | '\u{1160}' | '\u{3164}' | '\u{ffa0}'
    or not (unicode.is_word_char(char) or unicode.is_default_ignorable(char))
}

fn fold(word: Str) -> Text {
  for char in word.chars {
    if unicode.is_default_ignorable(char) {
      return text_search.fold(unicode.split_where(word, unicode.is_default_ignorable).join(""))
    }
  }

  text_search.fold(word)
}

// Gives a key for the run that starts at each word.
fn keys_of(words: [Word]) -> List<Text> {
  folded = words.map(word => word.folded[..])
  List.filled_by(
    max(0, words.size - run_length + 1),
    start => folded[start..start + run_length].join(" "),
  )
}
