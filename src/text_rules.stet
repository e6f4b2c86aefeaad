// How the rules and the claims judge text. The mutations have code of their own for that, and
// mustn't call this, or one slip would change both a mutation and the rule that checks it.
import unicode
import ../share/texts

// This goes by Unicode's properties, where `texts.has_content` lists the characters.
pub fn can_be_seen(text: Str) -> Bool { text.char_list().any(char => leaves_ink(char)) }

fn leaves_ink(char: Char) -> Bool {
  is_control = char < ' ' or '\u{7f}' <= char <= '\u{9f}'
  is_braille_blank = char == '\u{2800}'
  not (char.is_space() or is_control or unicode.is_default_ignorable(char) or is_braille_blank)
}

pub proof fn agrees_on_what_is_blank(text: Str) {
  claim texts.has_content(text) == can_be_seen(text)
}
