// Lays a quote out for the host to read.
part proofs/report

import printf
import unicode
import ./amounts { Price }
import ./bill { Bill, Percent, Rates }
import ./catering { Event, Quote }
import ./diet { Need }
import ./gaps { Gap, goes_without }
import ./guests { Headcount, Party }
import ./menu { Course }
import ./trays { Order }

// `quote` has to be this event's, since it refers to guests and dishes by their positions.
pub fn render(event: Event, quote: Quote) -> Text {
  claim every gap in quote.gaps {
    result.contains(gap_line(event.guests[gap.party], gap.course))
  }

  sections = [
    "Catering quote for {people(quote.headcount)}\n",
    gaps_section(event, quote),
    trays_section(quote.orders),
    hire_section(event.rates, quote),
    bill_section(event.rates, quote.bill),
    room_section(quote),
  ]
  shown = sections.filter(section => not section.is_empty())
  page = shown.join("\n")
  prove every gap in quote.gaps {
    page.contains(gap_line(event.guests[gap.party], gap.course))
  } by {
    line = gap_line(event.guests[gap.party], gap.course)
    prove sections[1].contains(line)
    prove shown.has(sections[1])
    joined_contains(shown, "\n", sections[1], line)
  }

  page
}

// Anyone who can eat no main course is warned about by name in the printed quote.
pub proof fn unfed_guests_are_shown(event: Event, party: Party) {
  require event.guests.has(party), goes_without(party, :main, event.menu)
  claim if catering.quote(event) returns quote and render(event, quote) returns page {
    page.contains(warning_about(party))
  }

  if catering.quote(event) returns quote and render(event, quote) returns page {
    if event.guests.find(party) is some(at) {
      prove quote.gaps.has(Gap { party: at, course: :main })
      contains_start(page, gap_line(party, :main), warning_about(party))
    }
  }
}

spec fn warning_about(party: Party) -> [u8] {
  "WARNING: no main course for " + printf.replace_control_chars(party.name) + " ("
}

// Those who have no main course come first.
fn gaps_section(event: Event, quote: Quote) -> Text {
  claim every gap in quote.gaps {
    result.contains(gap_line(event.guests[gap.party], gap.course))
  }

  gaps = quote.gaps.sorted_by(gap => gap.course != :main)
  lines = gaps.map(gap => gap_line(event.guests[gap.party], gap.course))
  text = lines.join("")
  prove every gap in quote.gaps {
    text.contains(gap_line(event.guests[gap.party], gap.course))
  } by {
    line = gap_line(event.guests[gap.party], gap.course)
    prove gaps.has(gap)
    prove lines.has(line)
    prove appears_at(line, line, 0)
    joined_contains(lines, "", line, line)
  }

  text
}

fn gap_line(party: Party, course: Course) -> Text {
  claim result.size > 0
  claim if course == :main { result.starts_with(warning_about(party)) }

  problem = if course == :main { "WARNING: no main course" } else { "Note: no {course.name}" }
  name = printf.replace_control_chars(party.name)
  size = people(Headcount { adults: party.adults, children: party.children })
  diet = printf.replace_control_chars(diet_name(party.needs))
  "{problem} for {name} ({size}; {diet})\n"
}

fn trays_section(orders: [Order]) -> Text {
  var rows: List<List<Text>> = [["Course", "Dish", "Portions", "Per tray", "Trays", "Cost"]]
  for course in Course.all {
    for order in orders {
      if order.dish.course != course { continue }
      dish = order.dish
      rows.push([
        course.name,
        dish.name,
        "{order.portions}",
        "{dish.serves}",
        "{order.trays}",
        money(order.cost),
      ])
    }
  }

  unicode.format_table(rows, [:left, :left, :right, :right, :right, :right])
}

fn hire_section(rates: Rates, quote: Quote) -> Text {
  var rows: List<List<Text>> = [["Staff and rentals", "Count", "Cost"]]
  if rates.staff is some(staff) {
    hours = staff.hours.text().without_trailing_zeros()
    rows.push(["Server, {hours} h", "{quote.crew.servers}", money(quote.crew.cost)])
  }

  for rental in quote.rentals {
    rows.push([rental.name, "{rental.quantity}", money(rental.cost)])
  }

  if rows.size == 1 { "" } else { unicode.format_table(rows, [:left, :right, :right]) }
}

// A charge of nothing is shown too, so that a rate that was left out gets noticed.
fn bill_section(rates: Rates, bill: Bill) -> Text {
  top_up = if rates.food_minimum > 0 {
    "Top-up to the {money(rates.food_minimum)} food minimum"
  } else {
    "No food minimum"
  }

  rows: List<List<Text>> = [
    ["Food", money(bill.food)],
    [top_up, money(bill.top_up)],
    ["Staff", money(bill.staff)],
    ["Rentals", money(bill.rentals)],
    ["Delivery", money(bill.delivery)],
    ["Service at {percent(rates.service_percent)}", money(bill.service)],
    ["Tax at {percent(rates.tax_percent)}", money(bill.tax)],
    ["Total", money(bill.total)],
  ]
  unicode.format_table(rows, [:left, :right])
}

fn room_section(quote: Quote) -> Text {
  var rows: List<List<Text>> = [["Room for more guests (any one row)", "Adults", "Limited by"]]
  for room in quote.room {
    limit = if room.first_to_run_out is some(at) {
      quote.orders[at].dish.name
    } else {
      "no main course"
    }

    rows.push([diet_name(room.needs), "{room.adults}", limit])
  }

  unicode.format_table(rows, [:left, :right, :left])
}

fn people(headcount: Headcount) -> Text {
  adults = headcount.adults.with_noun("adult", "adults")
  children = headcount.children.with_noun("child", "children")
  if headcount.children == 0 { return adults }
  if headcount.adults == 0 { children } else { "{adults} and {children}" }
}

fn diet_name(needs: [Need]) -> Text {
  if needs.is_empty() { "no dietary needs" } else { needs.map(need => need.text()).join(", ") }
}

fn money(amount: Price) -> Text { "${amount.text().with_commas()}" }

fn percent(rate: Percent) -> Text { "{rate.text().without_trailing_zeros()}%" }
