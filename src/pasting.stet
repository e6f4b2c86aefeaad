// Spots a contributor's words in text that staff have typed, which would quote them without asking.
// It finds copying, and not paraphrase.
import text_search
import unicode

// Shorter runs match by chance, as when two people name the same Act.
const run_length = 10

// The runs of words that an edit brings in, each as it was typed, by its key.
pub type Runs { typed: Map<Text, Text> }

// Leaves out the runs that are in `known`, which is what the council had already written. Otherwise
// a contributor who repeated the council's words could stop it from using them.
pub fn new_runs(text: Str, known: [Str]) -> Runs {
  known_keys = Set.of(known.flat_map(earlier => keys_of(comparable_words(earlier))))
  words = comparable_words(text)
  var typed = Map<Text, Text>()
  for start, key in keys_of(words) {
    if not known_keys.has(key) {
      typed[key] = words[start..start + run_length].map(word => word.typed).join(" ")
    }
  }

  Runs { typed }
}

// Returns the first of these runs that's also in `source`.
pub fn Runs.first_in(self, source: Str) -> Text? {
  key = try keys_of(comparable_words(source)).first_where(it => @typed.has(it))
  @typed.get(key)
}

pub fn Runs.is_empty(self) -> Bool { @typed.size == 0 }

data Word { typed: Str, folded: Text }

// Folding ignores case and macrons, and whatever can't be seen inside a word, such as a soft
// hyphen.
fn comparable_words(text: Str) -> List<Word> {
  unicode.split_where(text, parts_words)
    .map(typed => Word { typed, folded: fold(typed) })
    .filter(word => not word.folded.is_empty())
}

// Hangul's fillers count as letters, but look like spaces.
fn parts_words(char: Char) -> Bool {
  char is '\u{115f}' | '\u{1160}' | '\u{3164}' | '\u{ffa0}'
    or not (unicode.is_word_char(char) or unicode.is_default_ignorable(char))
}

fn fold(word: Str) -> Text {
  for char in word.chars {
    if unicode.is_default_ignorable(char) {
      return text_search.fold(unicode.split_where(word, unicode.is_default_ignorable).join(""))
    }
  }

  text_search.fold(word)
}

// Gives a key for the run that starts at each word.
fn keys_of(words: [Word]) -> List<Text> {
  folded = words.map(word => word.folded[..])
  List.filled_by(
    max(0, words.size - run_length + 1),
    start => folded[start..start + run_length].join(" "),
  )
}
