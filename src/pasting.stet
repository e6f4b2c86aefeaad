// Spots a contributor's words in text that staff have typed, which would quote them without asking.
// It finds copying, and not paraphrase.
import text_search
import unicode

// Shorter runs match by chance, as when two people name the same Act.
const run_length = 10

// The runs of words that an edit brings in, each as it was typed, by its key.
pub type Runs { typed: Map<Text, Text> }

// Leaves out the runs that are in `known`, which is what the council had already written. Otherwise
// a contributor who repeated the council's words could stop it from using them.
pub fn new_runs(text: Str, known: Str) -> Runs {
  known_keys = Set.of(keys_of(comparable_words(known)))
  words = comparable_words(text)
  var typed = Map<Text, Text>()
  for start, key in keys_of(words) {
    if not known_keys.has(key) { typed[key] = words[start..start + run_length].join(" ") }
  }

  Runs { typed }
}

// Returns the first of these runs that's also in `source`.
pub fn Runs.first_in(self, source: Str) -> Text? {
  key = try keys_of(comparable_words(source)).first_where(it => @typed.has(it))
  @typed.get(key)
}

pub fn Runs.is_empty(self) -> Bool { @typed.size == 0 }

fn comparable_words(text: Str) -> List<Str> {
  unicode
    .split_where(text, char => not unicode.is_word_char(char))
    .filter(word => not word.is_empty())
}

// Gives a key for the run that starts at each word. It ignores case and macrons.
fn keys_of(words: [Str]) -> List<Text> {
  folded = words.map(word => text_search.fold(word))
  List.filled_by(
    max(0, words.size - run_length + 1),
    start => folded[start..start + run_length].join(" "),
  )
}
