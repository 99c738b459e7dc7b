// Reads a printed quote back, as the host would.
import ../catering { Event }
import ../report { render }

// A table's rows don't include its heading, and their cells are joined by " | ".
pub data Page {
  notes: List<Text> = [],  // with the warnings, just as they're printed
  trays: List<Text> = [],
  hire: List<Text> = [],
  bill: List<Text> = [],
  room: List<Text> = [],
}

pub fn read_page(printed: Str) -> Page {
  var page = Page {}
  for section in printed.split_text("\n\n") {
    lines = section.lines()
    match section.cut(' ').0 {
      "Catering" => expect lines.size == 1
      "WARNING:" | "Note:" => {
        expect page == Page {}  // They come together, before any table.
        page.notes = lines.map(line => Text(line))
      }
      "Course" => page.trays.append(lines[1..].map(row_of))
      "Staff" => page.hire.append(lines[1..].map(row_of))
      "Food" => page.bill.append(lines.map(row_of))
      "Room" => page.room.append(lines[1..].map(row_of))
      else => panic("an unknown section: {section}")
    }
  }

  page
}

// Turns a line of a table into a row. Its cells are at least two spaces apart.
pub fn row_of(line: Str) -> Text {
  line.split_text("  ").filter(cell => not cell.is_blank()).map(cell => cell.trim()).join(" | ")
}

// The page has a warning just when the quote flags someone, so a test of its notes covers both.
pub fn page_for(event: Event) -> Page {
  quote = catering.quote(event)
  page = read_page(render(quote))
  expect quote.is_anyone_unfed() == page.notes.any(note => note.starts_with("WARNING"))
  page
}

pub fn Page.total(self) -> Str {
  (@bill.last() else "").strip_prefix("Total | ") else panic("the bill doesn't end with a total")
}

// Reads the amount that ends a row.
pub fn cents_on(row: Str) -> Int {
  amount = row.cut_last('$').1 else panic("no amount in {row}")
  (dollars, cents) = amount.cut('.')
  expect cents is some(digits) and digits.size == 2
  (dollars.replace(",", "") + (cents else "")).to_int() else panic("a bad amount in {row}")
}
