// Text as a reader sees it: whether anything is written at all, and whether two names read alike. A
// character that can't be seen mustn't pass for a reason, or make a name or a title a new one.
import unicode

pub fn has_content(text: Str) -> Bool {
  text.char_list().any(char => not is_invisible(char) and not is_rare_blank(char))
}

// Saved types use this, so making it stricter could leave a saved row unreadable. It lets the rare
// blanks through, so where a rule depends on the text, test `has_content` too.
pub fn is_filled_in(text: Str, max_chars: Int) -> Bool {
  text.char_count() <= max_chars and text.char_list().any(char => not is_invisible(char))
}

// For comparing names or titles. This leaves out their case, their spacing and their hidden
// characters, and keeps their macrons.
pub fn as_read(name: Str) -> Text {
  visible = unicode.split_where(name, unicode.is_default_ignorable).join("")
  unicode.name_key(unicode.words(visible).join(" "))
}

// These are Unicode's controls, spaces and common zero-width marks.
fn is_invisible(char: Char) -> Bool {
  char is '\u{0}'..=' ' | '\u{7f}'..='\u{a0}' | '\u{ad}' | '\u{1680}' | '\u{2000}'..='\u{200f}'
    | '\u{2028}'..='\u{202f}' | '\u{205f}'..='\u{206f}' | '\u{3000}' | '\u{feff}'
}

// These are the fillers, joiners, selectors and tags that also draw nothing, and Braille's blank.
fn is_rare_blank(char: Char) -> Bool {
  char is '\u{34f}' | '\u{61c}' | '\u{115f}'..='\u{1160}' | '\u{17b4}'..='\u{17b5}'
    | '\u{180b}'..='\u{180f}' | '\u{2800}' | '\u{3164}' | '\u{fe00}'..='\u{fe0f}' | '\u{ffa0}'
    | '\u{fff0}'..='\u{fff8}' | '\u{1bca0}'..='\u{1bca3}' | '\u{1d173}'..='\u{1d17a}'
    | '\u{e0000}'..='\u{e0fff}'
}

expect is_filled_in("Āe", 2) and not is_filled_in("Kāo", 2)
expect not has_content("") and not has_content(" \n\u{a0}\u{200b}")
expect has_content("\u{3164}ā") and not has_content("\u{3164} \u{2800}\u{fe0f}")
