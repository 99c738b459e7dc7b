// Dietary needs, and when a dish's labels meet them.
import unicode
import ./marks { has_direction_mark, without_direction_marks }

// A dietary need, such as "vegan" or "sesame-free". Any words will do, since no fixed list has
// every allergy.
pub type Need { key: Text }

// Labels that read the same are the same need, whatever their case and however their words are
// joined.
pub fn Need.new(label: Str) -> Need {
  key = if label.is_ascii() { label.lower_ascii() } else { plain_form(label) }
  words = unicode.split_where(key, joins_words).filter(word => not word.is_empty())
  Need { key: words.join("-") }
}

const dot_above = '\u{307}'
const minus_sign = '\u{2212}'
const hyphen_bullet = '\u{2043}'

// Folding case isn't enough for Turkish, which pairs i with İ and ı with I, or for Greek, which
// drops its accents in capitals. Other accents stay, since they can tell one food from another.
fn plain_form(label: Str) -> Text {
  folded = if has_direction_mark(label) {
    unicode.name_key(without_direction_marks(label))
  } else {
    unicode.name_key(label)
  }

  // Most labels have nothing more to change, and taking their accents apart is slow.
  if not folded.chars.any(c => c is '’' | 'ı' or c == dot_above or is_greek(c)) { return folded }

  var plain = "", letter: Char = ' '
  for c in unicode.nfd(folded.replace("’", "'").replace("ı", "i")).chars {
    if unicode.category(c) != :nonspacing_mark { letter = c }
    if (letter == 'i' and c == dot_above) or (is_greek(letter) and is_accent(c)) { continue }
    plain.push_char(c)
  }

  unicode.nfc(plain)
}

// These are Unicode's two blocks for Greek.
fn is_greek(c: Char) -> Bool {
  c is '\u{370}'..='\u{3ff}' | '\u{1f00}'..='\u{1fff}' and unicode.is_letter(c)
}

// These run from the grave accent to the Greek circumflex, and include the breathings.
fn is_accent(c: Char) -> Bool { c is '\u{300}'..='\u{342}' }

// Pasted text has spaces and hyphens that only look like a keyboard's, such as the no-break ones.
fn joins_words(c: Char) -> Bool {
  c.is_space()
    or c == minus_sign
    or c == hyphen_bullet
    or unicode.category(c) is :dash_punctuation | :connector_punctuation
}

pub Need is Ordered

pub Need is Shown, FromText {
  misfit = "must name a dietary need"

  fn text(self) -> Text { @key }

  fn read(text: Str) -> Need? {
    need = Need(text)
    if need.key.is_empty() { none } else { need }
  }
}

// A need is only met by a label that says so, so a forgotten or misspelled label withholds a dish
// and never serves one. The one inference is that vegan food is vegetarian. Nothing is inferred
// about an allergy, since a vegan dish may still have traces of milk or egg.
pub spec fn is_met(need: Need, labels: [Need]) -> Bool {
  any label in labels {
    label == need or (label.key == "vegan" and need.key == "vegetarian")
  }
}

// Neither order nor repeats make a different diet.
pub spec fn is_same_diet(needs: [Need], others: [Need]) -> Bool {
  (every need in needs { others.has(need) }) and every need in others { needs.has(need) }
}

pub fn Need.is_met_by(self, labels: [Need]) -> Bool {
  claim result == is_met(self, labels)

  labels.has(self) or (@key == "vegetarian" and labels.any(label => label.key == "vegan"))
}
