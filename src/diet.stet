// Dietary needs, and when a dish's labels meet them.
import unicode

// A dietary need, such as "vegan" or "sesame-free". Any words will do, since no fixed list has
// every allergy.
pub type Need { key: Text }

// Case doesn't matter, and nor does whether words are joined by spaces, hyphens or underscores.
pub fn Need.new(label: Str) -> Need {
  key = unicode.name_key(label)
  words = unicode.split_where(key, joins_words).filter(word => not word.is_empty())
  Need { key: words.join("-") }
}

// Pasted text has spaces and hyphens that only look like a keyboard's, such as the no-break ones.
fn joins_words(c: Char) -> Bool {
  c.is_space() or unicode.category(c) is :dash_punctuation | :connector_punctuation
}

pub Need is Ordered

pub Need is Shown, FromText {
  misfit = "must name a dietary need"

  fn text(self) -> Text { @key }

  fn read(text: Str) -> Need? {
    need = Need(text)
    if need.key.is_empty() { none } else { need }
  }
}

// A need is only met by a label that says so, so a forgotten or misspelled label withholds a dish
// and never serves one. The one inference is that vegan food is vegetarian. Nothing is inferred
// about an allergy, since a vegan dish may still have traces of milk or egg.
pub spec fn is_met(need: Need, labels: [Need]) -> Bool {
  any label in labels {
    label == need or (label.key == "vegan" and need.key == "vegetarian")
  }
}

// Neither order nor repeats make a different diet.
pub spec fn is_same_diet(needs: [Need], others: [Need]) -> Bool {
  (every need in needs { others.has(need) }) and every need in others { needs.has(need) }
}

pub fn Need.is_met_by(self, labels: [Need]) -> Bool {
  claim result == is_met(self, labels)

  labels.has(self) or (@key == "vegetarian" and labels.any(label => label.key == "vegan"))
}
