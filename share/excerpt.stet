// How a quotation is made from its source. Nobody types one. Staff say which of the source's words
// to keep, and the text is always worked out from that here, on the page and on the server.
import unicode

// A contributor may write "…" themselves, so the council's omissions are in brackets.
pub const omission_mark = "[…]"

// A word is given by its position in the source.
pub type Piece = word(Int) | omission

// A word is whatever stands between spaces, with its punctuation. Saved quotations refer to these
// by position, so splitting text in another way would change quotations that have been approved.
pub fn words_of(text: Str) -> List<Text> { unicode.words(text).map(word => Text(word)) }

// `kept` has a Bool for each of the source's words.
pub fn pieces(kept: [Bool]) -> List<Piece> {
  // Every word in the quotation is one that was chosen.
  claim every piece in result {
    if piece is :word(at) { 0 <= at < kept.size and kept[at] }
  }

  // Every word that was chosen is in the quotation.
  claim every at in 0..kept.size {
    if kept[at] { result.has(:word(at)) }
  }

  // No word is moved or repeated.
  claim every j in 0..result.size {
    every i in 0..j {
      if result[i] is :word(first) and result[j] is :word(second) { first < second }
    }
  }

  // Nothing is left out without a mark, whether between two words, at the start or at the end.
  claim every i in 1..result.size {
    if result[i - 1] is :word(left) and result[i] is :word(right) { right == left + 1 }
  }

  claim if result.first() is some(:word(at)) { at == 0 }
  claim if result.last() is some(:word(at)) { at == kept.size - 1 }

  // A mark always stands for something that was left out, and no gap is marked twice.
  claim every i in 1..result.size {
    match (result[i - 1], result[i]) {
      (:word(at), :omission) => kept.get(at + 1) == false
      (:omission, :word(at)) => at > 0 and not kept[at - 1]
      (:omission, :omission) => false
      (:word(_), :word(_)) => true
    }
  }

  // If nothing is left out, the pieces are just the words.
  claim if not kept.has(false) {
    result.size == kept.size and every at in 0..kept.size { result[at] == :word(at) }
  }

  var found = List<Piece>()
  for position, is_kept in kept {
    if is_kept {
      found.push(:word(position))
    } else if position == 0 or kept[position - 1] {
      found.push(:omission)
    }
  }

  found
}

// Returns none unless `kept` has a Bool for each word, and keeps at least one.
pub fn quote(source: Str, kept: [Bool]) -> Text? {
  claim (result is not none) == (kept.size == words_of(source).size and kept.has(true))

  // The text is those pieces and nothing else, with one space between each and the next.
  claim if result is some(text) { text == spelled_out(pieces(kept), words_of(source)) }

  // Someone who is quoted in full has all of their words, and no mark.
  claim if result is some(text) and not kept.has(false) { text == words_of(source).join(" ") }

  words = words_of(source)
  if kept.size != words.size or not kept.has(true) { return none }
  shown = pieces(kept).map(piece => match piece {
    :word(at) => words[at]
    :omission => Text(omission_mark)
  })

  shown.join(" ")
}

spec fn spelled_out(chosen: [Piece], words: [Text]) -> [u8] {
  chosen.map(piece => if piece is :word(at) { words.get(at) else "" } else { "[…]" }).join(" ")
}
