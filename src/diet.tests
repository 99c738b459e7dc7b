import ./amounts { Price }
import ./bill { Rates }
import ../catering { Event }
import ./guests { Party }
import ./menu { Dish }
import ./pages { page_for }
import ./samples { dinner, dish, family }

test "a need is the same however it's typed" {
  label = each("gluten-free", "Gluten Free", " GLUTEN_FREE ", "gluten - free")
  expect Need(label) == Need("gluten-free")
  expect "{Need(label)}" == "gluten-free"
}

test "a blank need isn't read" { expect Need.read(each("", "  ", "-", "\u{2011}")) is none }

test "a need isn't met by a label that only resembles it" {
  expect not Need("nut-free").is_met_by([Need("peanut-free"), Need("nut"), Need("nut-fre")])
}

test "vegan food is vegetarian, and nothing else is inferred" {
  expect Need("vegetarian").is_met_by([Need("vegan")])
  expect not Need("vegan").is_met_by([Need("vegetarian")])
  expect not Need("dairy-free").is_met_by([Need("vegan")])
}

// Returns the trays of Turkey, which has this label, and of Lamb, which meets the need. Then the
// total.
fn turkey_and_lamb(need: Str, label: Str) -> (Int, Int, Price) {
  quoted = catering.quote(Event {
    guests: [Party { name: "Family", adults: 20, needs: [Need(need)] }],
    menu: [
      Dish { name: "Turkey", course: :main, serves: 10, price: 100, suits: [Need(label)] },
      Dish { name: "Lamb", course: :main, serves: 10, price: 300, suits: [Need(need)] },
    ],
    rates: Rates { staff: none },
  })

  (quoted.orders[0].trays, quoted.orders[1].trays, quoted.bill.total)
}

test "a label that was pasted with a no-break space or hyphen still meets the need" {
  expect turkey_and_lamb("nut-free", each("nut\u{a0}free", "nut\u{2011}free")) == (1, 1, 400)
}

test "a label that reads the same as a need meets it" {
  (need, label) = each(
    ("glutensiz", "GLUTENSİZ"),
    ("fındıksız", "FINDIKSIZ"),
    ("χωρίς γλουτένη", "ΧΩΡΙΣ ΓΛΟΥΤΕΝΗ"),
    ("sans lait d'amande", "sans lait d’amande"),
    ("nut-free", "nut\u{2212}free"),
    ("nut-free", "nut\u{2043}free"),
    ("nut-free", "\u{200f}nut-free"),
  )
  expect turkey_and_lamb(need, label) == (1, 1, 400)
}

test "any other difference withholds the dish" {
  expect turkey_and_lamb("không cá", "không cà") == (0, 2, 600)
  expect turkey_and_lamb("nut-free", each("nut-fre", "peanut-free")) == (0, 2, 600)
}

test "a need with a comma in it is one need" {
  theo = Party { name: "Theo", adults: 1, needs: [Need("vegan, nut-free")] }
  squash = dish("Squash", :main, price: 60, suits: "vegan nut-free")
  page = page_for(dinner([family, theo], [squash]))
  expect page.notes == ["WARNING: no main course for Theo (1 adult; vegan,-nut-free)"]
  expect page.trays == ["main | Squash | 8.00 | 10 | 1 | $60.00"]
  expect page.total() == "$60.00"
}

test "a blank need that a calling program makes withholds dishes" {
  ann = Party { name: "Ann", adults: 1, needs: [Need("")] }
  page = page_for(dinner([ann], [dish("Turkey", :main)]))
  expect page.notes == ["WARNING: no main course for Ann (1 adult; )"]
  expect page.trays == ["main | Turkey | 0.00 | 10 | 0 | $0.00"]
  expect page.total() == "$0.00"
}

type Word = nut | peanut | nuts | free | vegan
type Joiner = space | hyphen | underscore | spaced_hyphen
data Typed { word: Word, is_upper: Bool, after: Joiner }
type Label = List<Typed> where it.size <= 3

fn spell(label: Label) -> Text {
  var text = ""
  for typed in label {
    text.add(if typed.is_upper { typed.word.name.upper_ascii() } else { typed.word.name })
    text.add([" ", "-", "_", " - "][Int(typed.after)])
  }

  text
}

// Every claim compares needs, so two that were wrongly taken for one would get past them all.
test "two needs are the same only if they have the same words in order" (a: Label, b: Label) {
  expect (Need(spell(a)) == Need(spell(b)))
    == (a.map(typed => typed.word) == b.map(typed => typed.word))
  expect "{Need(spell(a))}" == a.map(typed => typed.word.name).join("-")
}

// Needs are pasted from menus and mail, so a character that isn't on a keyboard may join their
// words.
test "every space, dash and underscore joins words, and no other character does" {
  var joiners = Set<Int>.of([0x2212, 0x2043])  // the minus sign and the hyphen bullet
  for kind in ["White_Space", "Dash_Punctuation", "Connector_Punctuation"] {
    ranges = unicode.property_ranges(kind) else panic("Unicode has no {kind}")
    for range in ranges.chunks(2) {
      for code in range[0]..=range[1] { _ = joiners.add(code) }
    }
  }

  nut_free = Need("nut-free")
  var wrong = List<Text>()
  for code in 0..=0x10ffff {
    c = Char.of(u32(code)) else continue
    if (Need("nut{c}free") == nut_free) != joiners.has(code) { wrong.push("U+{code.hex(4)}") }
  }

  expect wrong == []
}

test "digits and letters outside ASCII tell needs apart" {
  expect Need("e220-free") != Need("e621-free")
  expect Need("без орехов") != Need("без глютена")
  expect Need("БЕЗ ОРЕХОВ") == Need("без-орехов")
}

// Each row has the ways to write one character. No two rows are the same character.
const spellings: List<List<Text>> = [
  ["i", "ı", "İ", "I", "I\u{307}", "i\u{307}"],
  ["í", "Í", "i\u{301}", "ı\u{301}"],
  ["î", "Î"],
  ["a", "A"],
  ["á", "Á", "a\u{301}", "a\u{200e}\u{301}"],
  ["à", "À"],
  ["z", "Z"],
  ["ż", "Ż", "z\u{307}"],
  ["α", "Α", "ά", "Ά", "α\u{301}", "ὰ", "ᾶ", "Ἄ", "ἁ"],
  ["ι", "Ι", "ί", "ϊ", "Ϊ", "ΐ"],
  ["σ", "ς", "Σ"],
  ["и", "И"],
  ["й", "Й"],
  ["'", "’"],
  ["‘"],
]

type Mark = unmarked | left_to_right | right_to_left | arabic
data Spelled { row: u8, way: u8, mark: Mark }

fn Spelled.write(self) -> Text {
  ways = spellings[@row % spellings.size]
  ["", "\u{200e}", "\u{200f}", "\u{61c}"][Int(@mark)] + ways[@way % ways.size]
}

// Needs are the same just when they print the same, so this also keeps the rows apart.
test "a need is the plain form of each of its characters, however they're written" (
  word: List<Spelled>,
) {
  need = Need(word.map(spelled => spelled.write()).join(""))
  expect "{need}" == word.map(spelled => spellings[spelled.row % spellings.size][0]).join("")
}

test "every letter is the same need in capitals and in lower case" {
  for range in (unicode.category_ranges("LC") else panic("no cased letters")).chunks(2) {
    for code in range[0]..=range[1] {
      letter = "{Char.of(u32(code)) else continue}"
      expect Need(unicode.upper(letter)) == Need(unicode.lower(letter))
    }
  }
}

test "a need reads back from how it's printed" (label: Text) {
  expect Need("{Need(label)}") == Need(label)
}
