// The invisible direction marks that come with pasted Hebrew or Arabic.
import unicode

pub fn has_direction_mark(text: Str) -> Bool {
  not text.is_ascii() and text.chars.any(is_direction_mark)
}

pub fn without_direction_marks(text: Str) -> Text {
  unicode.split_where(text, is_direction_mark).join("")
}

fn is_direction_mark(c: Char) -> Bool { c is '\u{200e}' | '\u{200f}' | '\u{61c}' }
