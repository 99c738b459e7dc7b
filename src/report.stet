// Lays a quote out for the host to read.
import printf
import unicode
import ./amounts { Price }
import ./bill { Bill, Percent, Rates }
import ./catering { Event, Quote }
import ./diet { Need }
import ./guests { Headcount }
import ./menu { Course }
import ./trays { Order }

// `quote` has to be this event's, since it refers to guests and dishes by their positions.
pub fn render(event: Event, quote: Quote) -> Text {
  sections = [
    "Catering quote for {people(quote.headcount)}\n",
    gaps_section(event, quote),
    trays_section(quote.orders),
    hire_section(event.rates, quote),
    bill_section(event.rates, quote.bill),
    room_section(quote),
  ]
  sections.filter(section => not section.is_empty()).join("\n")
}

// Those who have no main course come first.
fn gaps_section(event: Event, quote: Quote) -> Text {
  var text = ""
  for gap in quote.gaps.sorted_by(gap => gap.course != :main) {
    party = event.guests[gap.party]
    problem = if gap.course == :main {
      "WARNING: no main course"
    } else {
      "Note: no {gap.course.name}"
    }

    size = people(Headcount { adults: party.adults, children: party.children })
    line = "{problem} for {party.name} ({size}; {diet_name(party.needs)})"
    text.add("{printf.replace_control_chars(line)}\n")
  }

  text
}

fn trays_section(orders: [Order]) -> Text {
  var rows: List<List<Text>> = [["Course", "Dish", "Portions", "Per tray", "Trays", "Cost"]]
  for course in Course.all {
    for order in orders {
      if order.dish.course != course { continue }
      dish = order.dish
      rows.push([
        course.name,
        dish.name,
        "{order.portions}",
        "{dish.serves}",
        "{order.trays}",
        money(order.cost),
      ])
    }
  }

  unicode.format_table(rows, [:left, :left, :right, :right, :right, :right])
}

fn hire_section(rates: Rates, quote: Quote) -> Text {
  var rows: List<List<Text>> = [["Staff and rentals", "Count", "Cost"]]
  if rates.staff is some(staff) {
    hours = staff.hours.text().without_trailing_zeros()
    rows.push(["Server, {hours} h", "{quote.crew.servers}", money(quote.crew.cost)])
  }

  for rental in quote.rentals {
    rows.push([rental.name, "{rental.quantity}", money(rental.cost)])
  }

  if rows.size == 1 { "" } else { unicode.format_table(rows, [:left, :right, :right]) }
}

// A charge of nothing is shown too, so that a rate that was left out gets noticed.
fn bill_section(rates: Rates, bill: Bill) -> Text {
  top_up = if rates.food_minimum > 0 {
    "Top-up to the {money(rates.food_minimum)} food minimum"
  } else {
    "No food minimum"
  }

  rows: List<List<Text>> = [
    ["Food", money(bill.food)],
    [top_up, money(bill.top_up)],
    ["Staff", money(bill.staff)],
    ["Rentals", money(bill.rentals)],
    ["Delivery", money(bill.delivery)],
    ["Service at {percent(rates.service_percent)}", money(bill.service)],
    ["Tax at {percent(rates.tax_percent)}", money(bill.tax)],
    ["Total", money(bill.total)],
  ]
  unicode.format_table(rows, [:left, :right])
}

fn room_section(quote: Quote) -> Text {
  var rows: List<List<Text>> = [["Room for more guests (any one row)", "Adults", "Limited by"]]
  for room in quote.room {
    limit = if room.first_to_run_out is some(at) {
      quote.orders[at].dish.name
    } else {
      "no main course"
    }

    rows.push([diet_name(room.needs), "{room.adults}", limit])
  }

  unicode.format_table(rows, [:left, :right, :left])
}

fn people(headcount: Headcount) -> Text {
  adults = headcount.adults.with_noun("adult", "adults")
  children = headcount.children.with_noun("child", "children")
  if headcount.children == 0 { return adults }
  if headcount.adults == 0 { children } else { "{adults} and {children}" }
}

fn diet_name(needs: [Need]) -> Text {
  if needs.is_empty() { "no dietary needs" } else { needs.map(need => need.text()).join(", ") }
}

fn money(amount: Price) -> Text { "${amount.text().with_commas()}" }

fn percent(rate: Percent) -> Text { "{rate.text().without_trailing_zeros()}%" }
