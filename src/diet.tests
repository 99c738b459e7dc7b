test "a need is the same however it's typed" {
  label = each("gluten-free", "Gluten Free", " GLUTEN_FREE ", "gluten - free")
  expect Need(label) == Need("gluten-free")
  expect "{Need(label)}" == "gluten-free"
}

test "a blank need isn't read" { expect Need.read(each("", "  ", "-", "\u{2011}")) is none }

test "a need isn't met by a label that only resembles it" {
  expect not Need("nut-free").is_met_by([Need("peanut-free"), Need("nut"), Need("nut-fre")])
}

test "vegan food is vegetarian, and nothing else is inferred" {
  expect Need("vegetarian").is_met_by([Need("vegan")])
  expect not Need("vegan").is_met_by([Need("vegetarian")])
  expect not Need("dairy-free").is_met_by([Need("vegan")])
}

type Word = nut | peanut | nuts | free | vegan
type Joiner = space | hyphen | underscore | spaced_hyphen
data Typed { word: Word, is_upper: Bool, after: Joiner }
type Label = List<Typed> where it.size <= 3

fn spell(label: Label) -> Text {
  var text = ""
  for typed in label {
    text.add(if typed.is_upper { typed.word.name.upper_ascii() } else { typed.word.name })
    text.add([" ", "-", "_", " - "][Int(typed.after)])
  }

  text
}

// Every claim compares needs, so two that were wrongly taken for one would get past them all.
test "two needs are the same only if they have the same words in order" (a: Label, b: Label) {
  expect (Need(spell(a)) == Need(spell(b)))
    == (a.map(typed => typed.word) == b.map(typed => typed.word))
  expect "{Need(spell(a))}" == a.map(typed => typed.word.name).join("-")
}

// Needs are pasted from menus and mail, so a character that isn't on a keyboard may join their
// words.
test "every space, dash and underscore joins words, and no other character does" {
  var joiners = Set<Int>()
  for kind in ["White_Space", "Dash_Punctuation", "Connector_Punctuation"] {
    ranges = unicode.property_ranges(kind) else panic("Unicode has no {kind}")
    for range in ranges.chunks(2) {
      for code in range[0]..=range[1] { _ = joiners.add(code) }
    }
  }

  nut_free = Need("nut-free")
  var wrong = List<Text>()
  for code in 0..=0x10ffff {
    c = Char.of(u32(code)) else continue
    if (Need("nut{c}free") == nut_free) != joiners.has(code) { wrong.push("U+{code.hex(4)}") }
  }

  expect wrong == []
}

test "digits and letters outside ASCII tell needs apart" {
  expect Need("e220-free") != Need("e621-free")
  expect Need("без орехов") != Need("без глютена")
  expect Need("БЕЗ ОРЕХОВ") == Need("без-орехов")
}
