// Lays a quote out for the host to read.
pub module

part src/proofs/report

import printf
import unicode
import ./src/amounts { Price }
import ./src/bill { Bill, Percent, Rates, adds_up }
import ./catering { Event, Quote }
import ./src/diet { Need }
import ./src/gaps { Gap, has_gap }
import ./src/guests { Headcount, Party }
import ./src/marks { without_direction_marks }
import ./src/menu { Course, Dish }
import ./src/trays { Order }

pub fn render(quote: Quote) -> Text {
  claim every gap in quote.gaps {
    result.contains(gap_line(quote.event.guests[gap.party], gap))
  }

  spec bill = bill_table(bill_lines(quote.event.rates, quote.bill))
  claim result.contains(bill)

  sections = [
    "Catering quote for {people(quote.headcount)}\n",
    notes_section(quote),
    trays_section(quote.orders),
    hire_section(quote),
    bill_table(bill_lines(quote.event.rates, quote.bill)),
    room_section(quote),
  ]
  shown = sections.filter(section => not section.is_empty())
  page = shown.join("\n")

  // The prover doesn't know that a table is never empty. An empty bill would be left out, but every
  // page contains the empty text.
  prove page.contains(bill) by {
    prove appears_at(page, "", 0)
    if not bill.is_empty() { joined_contains(shown, "\n", bill, bill) }
  }

  page
}

// Anyone who is served no main course is warned about by name in the printed quote.
pub proof fn unfed_guests_are_shown(event: Event, party: Party) {
  require event.guests.has(party), has_gap(party, :main, event.menu)
  claim if catering.quote(event) returns quote and render(quote) returns page {
    page.contains(warning_about(party))
  }

  if catering.quote(event) returns quote and render(quote) returns page {
    if event.guests.find(party) is some(at) {
      gap = quote.gaps.first_where(gap => gap.party == at and gap.course == :main) else never
      contains_start(page, gap_line(party, gap), warning_about(party))
    }
  }
}

// The same goes for a note about any other course in which they're served nothing.
pub proof fn missed_courses_are_shown(event: Event, party: Party, course: Course) {
  require event.guests.has(party), course != :main, has_gap(party, course, event.menu)
  claim if catering.quote(event) returns quote and render(quote) returns page {
    page.contains(note_about(party, course))
  }

  if catering.quote(event) returns quote and render(quote) returns page {
    if event.guests.find(party) is some(at) {
      gap = quote.gaps.first_where(gap => gap.party == at and gap.course == course) else never
      contains_start(page, gap_line(party, gap), note_about(party, course))
    }
  }
}

// The printed quote has a bill whose total is the sum of the lines above it.
pub proof fn shown_total_is_the_sum(event: Event) {
  claim if catering.quote(event) returns quote and render(quote) returns page {
    lines = bill_lines(event.rates, quote.bill)
    page.contains(bill_table(lines)) and ends_with_sum(lines, quote.bill)
  }
}

spec fn warning_about(party: Party) -> [u8] {
  "WARNING: no main course for " + printable(party.name) + " ("
}

spec fn note_about(party: Party, course: Course) -> [u8] {
  "Note: no " + course.name + " for " + printable(party.name) + " ("
}

// The warnings come first, which are the gaps in the main course. Then come the notes, about the
// other gaps, the reserved dishes that can't be eaten, and the extra trays.
fn notes_section(quote: Quote) -> Text {
  claim every gap in quote.gaps {
    result.contains(gap_line(quote.event.guests[gap.party], gap))
  }

  event = quote.event
  gaps = quote.gaps.sorted_by(gap => gap.course != :main)
  gap_lines = gaps.map(gap => gap_line(event.guests[gap.party], gap))
  clash_lines =
    quote.clashes.map(clash => clash_line(event.menu[clash.dish], event.guests[clash.party]))
  extra_trays_lines = quote.orders.filter_map(order => extra_trays_line(order))
  gap_lines.join("") + clash_lines.join("") + extra_trays_lines.join("")
}

fn extra_trays_line(order: Order) -> Text? {
  if order.extra_trays == 0 { return none }
  trays = order.extra_trays.with_noun("extra tray", "extra trays")
  "Note: the top-up buys {trays} of {printable(order.dish.name)}\n"
}

fn clash_line(dish: Dish, party: Party) -> Text {
  dish_name = printable(dish.name)
  party_name = printable(party.name)
  "Note: {dish_name} is reserved for {party_name}, who can't eat it\n"
}

fn gap_line(party: Party, gap: Gap) -> Text {
  claim result.size > 0
  claim if gap.course == :main { result.starts_with(warning_about(party)) }
  claim if gap.course != :main { result.starts_with(note_about(party, gap.course)) }

  course = gap.course
  problem = if course == :main { "WARNING: no main course" } else { "Note: no {course.name}" }
  name = printable(party.name)
  size = people(Headcount { adults: gap.adults, children: gap.children })
  diet = printable(diet_name(party.needs))
  "{problem} for {name} ({size}; {diet})\n"
}

// Returns the text as a table would show it, where it can't add a line.
fn printable(text: Str) -> Text {
  // Most text has nothing to change, and rebuilding it is slow. This test finds direction marks
  // too, since they count as unsafe to print.
  if not text.chars.any(c => c.is_unsafe_to_print()) { return text }
  printf.replace_control_chars(without_direction_marks(text))
}

fn trays_section(orders: [Order]) -> Text {
  var rows: List<List<Text>> = [["Course", "Dish", "Portions", "Per tray", "Trays", "Cost"]]
  for course in Course.all {
    for order in orders {
      if order.dish.course != course { continue }
      dish = order.dish
      rows.push([
        course.name,
        dish.name,
        "{order.portions}",
        "{dish.serves}",
        "{order.trays}",
        money(order.cost),
      ])
    }
  }

  unicode.format_table(rows, [:left, :left, :right, :right, :right, :right])
}

fn hire_section(quote: Quote) -> Text {
  var rows: List<List<Text>> = [["Staff and rentals", "Count", "Cost"]]
  if quote.event.rates.staff is some(staff) {
    hours = staff.hours.text().without_trailing_zeros()
    rows.push(["Server, {hours} h", "{quote.crew.servers}", money(quote.crew.cost)])
  }

  for rental in quote.rentals {
    rows.push([rental.name, "{rental.quantity}", money(rental.cost)])
  }

  if rows.size == 1 { "" } else { unicode.format_table(rows, [:left, :right, :right]) }
}

data BillLine { label: Text, amount: Price }

// The last line is the bill's total, and the lines above it add up to that.
spec fn ends_with_sum(lines: [BillLine], bill: Bill) -> Bool {
  last = lines.last() else return false
  last.label == "Total"
    and last.amount == bill.total
    and last.amount.units == lines[..lines.size - 1].sum(line => line.amount.units)
}

// A charge of nothing is shown too, so that a rate that was left out gets noticed.
fn bill_lines(rates: Rates, bill: Bill) -> List<BillLine> {
  claim if adds_up(bill, rates) { ends_with_sum(result, bill) }

  top_up = if rates.food_minimum > 0 {
    "Top-up to the {money(rates.food_minimum)} food minimum"
  } else {
    "No food minimum"
  }

  [
    BillLine { label: "Food", amount: bill.food },
    BillLine { label: top_up, amount: bill.top_up },
    BillLine { label: "Staff", amount: bill.staff },
    BillLine { label: "Rentals", amount: bill.rentals },
    BillLine { label: "Delivery", amount: bill.delivery },
    BillLine { label: "Service at {percent(rates.service_percent)}", amount: bill.service },
    BillLine { label: "Tax at {percent(rates.tax_percent)}", amount: bill.tax },
    BillLine { label: "Total", amount: bill.total },
  ]
}

// The table has a row for each line, with its label and its amount, and no other rows.
spec fn are_rows_of(rows: [List<Text>], lines: [BillLine]) -> Bool {
  rows.size == lines.size and every at, line in lines {
    rows[at].size == 2
      and rows[at][0] == line.label
      and rows[at][1].bytes == in_dollars(line.amount.units)
  }
}

fn bill_table(lines: [BillLine]) -> Text {
  claim any unicode.format_table(rows, _) returned table {
    result == table and are_rows_of(rows, lines)
  }

  rows: List<List<Text>> = lines.map(line => [line.label, money(line.amount)])
  unicode.format_table(rows, [:left, :right])
}

fn room_section(quote: Quote) -> Text {
  var rows: List<List<Text>> = [["Room for more guests (any one row)", "Adults", "Limited by"]]
  for room in quote.room {
    limit = if room.first_to_run_out is some(at) {
      quote.orders[at].dish.name
    } else {
      "no main course"
    }

    who = if room.joining is some(at) {
      "joining {quote.event.guests[at].name}"
    } else {
      diet_name(room.needs)
    }

    rows.push([who, "{room.adults}", limit])
  }

  unicode.format_table(rows, [:left, :right, :left])
}

fn people(headcount: Headcount) -> Text {
  adults = headcount.adults.with_noun("adult", "adults")
  children = headcount.children.with_noun("child", "children")
  if headcount.children == 0 { return adults }
  if headcount.adults == 0 { children } else { "{adults} and {children}" }
}

fn diet_name(needs: [Need]) -> Text {
  if needs.is_empty() { "no dietary needs" } else { needs.map(need => need.text()).join(", ") }
}

spec fn in_dollars(cents: Int) -> [u8] {
  "$"
    + decimal_with_commas(cents / 100)
    + "."
    + signed_decimal(cents / 10 % 10)
    + signed_decimal(cents % 10)
}

fn money(amount: Price) -> Text {
  claim result.bytes == in_dollars(amount.units)

  "${(amount.units / 100).with_commas()}.{(amount.units % 100).zero_pad(2)}"
}

fn percent(rate: Percent) -> Text { "{rate.text().without_trailing_zeros()}%" }
