// The invisible direction marks that come with pasted Hebrew or Arabic.

pub fn without_direction_marks(text: Str) -> Text {
  if text.is_ascii() { return text }
  text.replace("\u{200e}", "").replace("\u{200f}", "").replace("\u{61c}", "")
}
