// These tests read the printed quote back, as the host would.
import ./src/generated { Coin, SmallEvent }
import ./src/model
import ./src/pages { Page, cents_on, page_for, read_page, row_of }
import ./src/rentals { RentalRate }
import ./src/samples { dinner, dish, family, no_rates, party }

test "the printed total is the sum of the printed lines" (small: SmallEvent, coin: Coin) {
  event = small.event(coin)
  quote = catering.quote(event)
  page = page_for(event)
  lines = page.bill
  expect lines.size == 8
  expect lines[..7].sum(line => cents_on(line)) == cents_on(lines[7])

  bill = quote.bill
  labeled: [(Str, Price); 8] = [
    ("Food", bill.food),
    (if small.minimum_coins > 0 { "Top-up" } else { "No food minimum" }, bill.top_up),
    ("Staff", bill.staff),
    ("Rentals", bill.rentals),
    ("Delivery", bill.delivery),
    ("Service at {small.service_percent.text().without_trailing_zeros()}%", bill.service),
    ("Tax at {small.tax_percent.text().without_trailing_zeros()}%", bill.tax),
    ("Total", bill.total),
  ]
  for at, (label, amount) in labeled {
    expect lines[at].starts_with(label)
    expect cents_on(lines[at]) == amount.units
  }

  // The itemized tables come to the bill's lines for food, and for staff and rentals.
  expect page.trays.sum(row => cents_on(row)) == cents_on(lines[0])
  expect page.hire.size == small.rentals.size + Int(small.hourly_cents is not none)
  expect page.hire.sum(row => cents_on(row)) == cents_on(lines[2]) + cents_on(lines[3])
}

test "each dish, server, rental and diet has a row with its own numbers" (
  small: SmallEvent,
  coin: Coin,
) {
  event = small.event(coin)
  quote = catering.quote(event)
  page = page_for(event)

  expect page.trays.size == small.menu.size
  for at, order in quote.orders {
    food = small.menu[at]
    numbers = "{order.portions} | {food.serves} | {order.trays} | {money(order.cost)}"
    expect page.trays.has("{food.course.name} | Dish {at} | {numbers}")
  }

  expect page.hire.has("Server, 4.25 h | {quote.crew.servers} | {money(quote.crew.cost)}")
    == (small.hourly_cents is not none)
  for at, rental in quote.rentals {
    name = printable(small.rentals[at].name)
    expect page.hire.has(row_of("{name}  {rental.quantity}  {money(rental.cost)}"))
  }

  expect page.room.size == quote.room.size
  for at, room in quote.room {
    limit = room.first_to_run_out.map(full => "Dish {full}") else "no main course"
    who = room.joining.map(party => "joining Party {party}") else diet_name(room.needs)
    expect page.room[at] == "{who} | {room.adults} | {limit}"
  }
}

test "the table of trays goes by course, and a tie for room goes by the menu" {
  page = page_for(dinner([family], [dish("Pie", :dessert, price: 30), dish("Turkey", :main)]))
  expect page.trays
    == ["main | Turkey | 8.00 | 10 | 1 | $100.00", "dessert | Pie | 8.00 | 10 | 1 | $30.00"]
  expect page.total() == "$130.00"
  expect page.room == ["no dietary needs | 2 | Pie"]
}

test "an empty menu's table of trays has just its heading" {
  expect render(catering.quote(dinner([family], [])))
    .contains("\n\nCourse  Dish  Portions  Per tray  Trays  Cost\n\n")
}

test "a rental may be called Total" {
  rates = Rates { ..no_rates, rentals: [RentalRate { name: "Total", price: 5, per: :event }] }
  page = page_for(dinner([family], [dish("Turkey", :main)], rates))
  expect page.hire == ["Total | 1 | $5.00"]
  expect page.total() == "$105.00"
}

test "just the guests with no main course are warned about, before any note" (
  small: SmallEvent,
  surname: Text,
) {
  var event = small.event()
  for edit party in event.guests { party.name += " {surname}" }
  for edit food in event.menu {
    food.name += " {surname}"
    if food.reserved_for is some(names) {
      food.reserved_for = names.map(name => "{name} {surname}")
    }
  }

  var warnings = List<Text>(), notes = List<Text>()
  for at in 0..small.guests.size {
    for course in Course.all {
      adults = model.unserved(small, at, :adults, course)
      children = model.unserved(small, at, :children, course)
      if adults + children == 0 { continue }
      name = printable(event.guests[at].name)
      who = "{name} ({people(Headcount { adults, children })}; "
      if course == :main {
        warnings.push("WARNING: no main course for {who}")
      } else if small.menu.any(food => food.course == course) {
        notes.push("Note: no {course.name} for {who}")
      }
    }
  }

  for dish_at, food in small.menu {
    for at, party in small.guests {
      if not small.owners(food).has(at) or model.can_eat(party.diet, food.diet) { continue }
      note = "Note: Dish {dish_at} {surname} is reserved for Party {at} {surname}, who can't eat it"
      notes.push(printable(note))
    }
  }

  quote = catering.quote(event)
  for at, order in quote.orders {
    if order.extra_trays == 0 { continue }
    trays = if order.extra_trays == 1 { "tray" } else { "trays" }
    note = "Note: the top-up buys {order.extra_trays} extra {trays} of Dish {at} {surname}"
    notes.push(printable(note))
  }

  printed = page_for(event).notes
  expect printed.size == warnings.size + notes.size
  for at, start in warnings + notes { expect printed[at].starts_with(start) }
}

// The party and the dishes have this name, which is in two tables, a warning and each kind of note.
fn expect_one_reading(middle: Str) {
  name = "<{middle}>"
  printed = render(catering.quote(Event {
    guests: [Party { name, adults: 1, needs: [Need("vegan")] }, Party { name: "Hall", adults: 1 }],
    menu: [
      Dish { name, course: :main, serves: 1, price: 1, fill_to: 2 },
      Dish { name, course: :side, serves: 1, price: 1, reserved_for: [name] },
    ],
    rates: Rates { staff: none, food_minimum: 2 },
  }))

  // A name may have a run of spaces, so it's taken from its row as that's printed.
  row = printed.lines().first_where(line => line.starts_with("main ")) else panic("no main")
  shown = "<{(row.cut('<').1 else panic("no name in {row}")).cut_last('>').0}>"
  expect not shown.chars.any(c => c.is_unsafe_to_print())
  expect (printed.lines().last() else "").starts_with("joining {shown}  ")
  expect read_page(printed).notes == [
    "WARNING: no main course for {shown} (1 adult; vegan)",
    "Note: no side for {shown} (1 adult; vegan)",
    "Note: no side for Hall (1 adult; no dietary needs)",
    "Note: {shown} is reserved for {shown}, who can't eat it",
    "Note: the top-up buys 1 extra tray of {shown}",
  ]
}

test "any name reads the same in warnings and notes as in the tables" (name: Text) {
  expect_one_reading(name)
}

test "so does a name with any control, invisible or spacing character" {
  for kind in ["Cc", "Cf", "Z"] {
    for range in (unicode.category_ranges(kind) else panic("Unicode has no {kind}")).chunks(2) {
      for code in range[0]..=range[1] { expect_one_reading("{Char.of(u32(code)) else continue}") }
    }
  }
}

// Two vegans go without the only dish, and the top-up buys an extra tray of it.
fn brisket_page(party_name: Str, dish_name: Str) -> Page {
  guests: List<Party> = [party(2, diet: "vegan", name: party_name), party(6)]
  brisket = Dish { ..dish(dish_name, :main), fill_to: 2 }
  page_for(dinner(guests, [brisket], Rates { ..no_rates, food_minimum: 200 }))
}

test "a pasted name's direction mark is left out of warnings and notes" {
  mark = each("\u{200f}", "\u{200e}", "\u{61c}")
  page = brisket_page("{mark}Cohen", "{mark}Brisket")
  expect page.notes == [
    "WARNING: no main course for Cohen (2 adults; vegan)",
    "Note: the top-up buys 1 extra tray of Brisket",
  ]
  expect page.trays == ["main | Brisket | 6.00 | 10 | 2 | $200.00"]
}

test "a line break in a name is replaced" {
  expect brisket_page("A\nB", "Brisket").notes[0]
    == "WARNING: no main course for A\u{fffd}B (2 adults; vegan)"
}

fn expect_no_forgery(event: Event) {
  printed = render(catering.quote(event))
  expect printed.count("\nTotal") == 1 and not printed.has(0x1b)
}

test "a name can't forge a line of the quote" {
  forger = party(7, diet: "\u{1b}[2J", name: "A\nTotal $1")
  expect_no_forgery(dinner([forger], [dish("B\nTotal $1", :main)]))
}

test "the names in a reservation can't forge a line of the quote" {
  name = "A\nTotal $1\u{1b}"
  menu = [
    dish("Turkey", :main, suits: "nut-free"),
    Dish { ..dish("B\nTotal $1", :main), reserved_for: [name] },
  ]
  expect_no_forgery(dinner([family, party(1, diet: "nut-free", name: name)], menu))
}

test money {
  0                         => "$0.00"
  0.05                      => "$0.05"
  999.9                     => "$999.90"
  1000                      => "$1,000.00"
  1_234_567.89              => "$1,234,567.89"
  92_233_720_368_547_758.07 => "$92,233,720,368,547,758.07"
}

test people {
  Headcount { adults: 1, children: 0 }    => "1 adult"
  Headcount { adults: 0, children: 1 }    => "1 child"
  Headcount { adults: 1200, children: 2 } => "1,200 adults and 2 children"
}
