// What counts as having written something. A reason that is only a no-break space, or some other
// character that can't be seen, mustn't pass for a reason.

pub fn is_filled_in(text: Str, max_chars: Int) -> Bool {
  text.char_count() <= max_chars and has_content(text)
}

pub fn has_content(text: Str) -> Bool { text.char_list().any(char => not is_invisible(char)) }

// These are Unicode's controls, spaces and common zero-width marks.
fn is_invisible(char: Char) -> Bool {
  char is '\u{0}'..=' ' | '\u{7f}'..='\u{a0}' | '\u{ad}' | '\u{1680}' | '\u{2000}'..='\u{200f}'
    | '\u{2028}'..='\u{202f}' | '\u{205f}'..='\u{206f}' | '\u{3000}' | '\u{feff}'
}

expect is_filled_in("Āe", 2) and not is_filled_in("Kāo", 2)
expect not has_content("") and not has_content(" \n\u{a0}\u{200b}")
