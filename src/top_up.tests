import ./amounts { Positive }
import ./bill { Bill, Rates }
import ../catering { Event }
import ./generated { SmallEvent }
import ./menu { Dish, FillLimit }
import ./model
import ./pages { Page, page_for }
import ./samples { dinner, dish, family, feast, no_rates, orders_for, party }

fn side(price: Price, fill_to: FillLimit?) -> Dish {
  Dish { ..dish("Side", :side), price, fill_to }
}

// Returns the extra trays of each dish, for 8 adults who need one tray of each.
fn extras(dishes: [Dish], minimum: Price, rentals: [RentalRate] = []) -> List<Int> {
  var orders = orders_for([party(8)], dishes)
  spend_top_up(edit orders, minimum, rentals)
  orders.map(order => order.extra_trays)
}

test "the top-up only buys a tray that it pays for in full" {
  expect extras([side(100, 5)], each(0, 99.99, 100, 199.99)) == [0]
  expect extras([side(100, 5)], each(200, 299.99)) == [1]
  expect extras([side(100, 5)], 300) == [2]
}

test "fill_to counts the trays that the portions need" {
  expect extras([side(100, 1), side(100, 2), side(100, none), side(100, 5)], 9000) == [0, 1, 0, 4]
}

test "an earlier dish takes all that it can, and a later one may use what's left" {
  expect extras([side(100, 9), side(100, 9), side(30, 9)], 500) == [2, 0, 2]
}

test "the trays that later dishes need are paid for first" {
  expect extras([side(10, 9), side(100, none)], 125) == [1, 0]
}

test "a dish that's free, or that nobody is served, takes none" {
  for_children = Dish { ..side(10, 9), only_for: :children }
  expect extras([side(0, 9), for_children, side(10, 9)], 30) == [0, 0, 2]
}

test "the largest minimum doesn't overflow" {
  minimum = Price.units(Int.max_value())
  expect extras([side(0.01, 1000), side(Price.units(1 << 61), 1000)], minimum) == [999, 2]
}

fn item(per: Basis, covers: Positive, price: Price = 9) -> RentalRate {
  RentalRate { name: "Item", price, per, covers }
}

test "the rental with the fewest places left stops a dish, unless it's free" {
  rentals = [item(:tray, 8), item(:tray, 4), item(:tray, 2, price: 0), item(:guest, 1)]
  expect extras([side(10, 9)], 9000, rentals) == [3]
}

test "a hot tray takes a place on both kinds of rental, and a cold one on just one" {
  hot = Dish { ..side(10, 9), is_hot: true }
  rentals = [item(:tray, 7), item(:hot_tray, 3)]
  expect extras([hot, side(10, 9)], 9000, rentals) == [2, 3]
  expect extras([side(10, 5), hot], 9000, rentals) == [4, 1]
}

test "an item that covers the most trays doesn't overflow" {
  expect extras([side(1, 1000)], 9000, [item(:tray, Int.max_value())]) == [999]
}

// Returns the printed quote for a family of 8 adults.
fn family_page(menu: [Dish], food_minimum: Price, rentals: [RentalRate] = []) -> Page {
  page_for(dinner([family], menu, Rates { ..no_rates, food_minimum, rentals }))
}

const turkey = Dish { ..dish("Turkey", :main), fill_to: 5 }

test "a top-up can be spent to the last cent" {
  page = family_page([turkey], 300)
  expect page.notes == ["Note: the top-up buys 2 extra trays of Turkey"]
  expect page.trays == ["main | Turkey | 8.00 | 10 | 3 | $300.00"]
  expect page.bill[..2] == ["Food | $300.00", "Top-up to the $300.00 food minimum | $0.00"]
  expect page.total() == "$300.00"
  expect page.room == ["no dietary needs | 22 | Turkey"]
}

test "a top-up that's a cent short buys one tray fewer" {
  page = family_page([turkey], 299.99)
  expect page.notes == ["Note: the top-up buys 1 extra tray of Turkey"]
  expect page.trays == ["main | Turkey | 8.00 | 10 | 2 | $200.00"]
  expect page.bill[..2] == ["Food | $200.00", "Top-up to the $299.99 food minimum | $99.99"]
  expect page.total() == "$299.99"
  expect page.room == ["no dietary needs | 12 | Turkey"]
}

test "with no top-up, there's no extra tray and no note" {
  page = family_page([turkey], each(100, 0))
  expect page.notes == []
  expect page.trays == ["main | Turkey | 8.00 | 10 | 1 | $100.00"]
  expect page.bill[0] == "Food | $100.00"
}

fn pie(fill_to: FillLimit) -> Dish { Dish { ..dish("Pie", :dessert, 8, price: 30), fill_to } }

test "a dish that the top-up can't pay for leaves it to the next" {
  page = family_page([turkey, pie(each(5, 1000))], 200)
  expect page.notes == ["Note: the top-up buys 2 extra trays of Pie"]
  expect page.trays
    == ["main | Turkey | 8.00 | 10 | 1 | $100.00", "dessert | Pie | 8.00 | 8 | 3 | $90.00"]
  expect page.bill[..2] == ["Food | $190.00", "Top-up to the $200.00 food minimum | $10.00"]
  expect page.total() == "$200.00"
  expect page.room == ["no dietary needs | 2 | Turkey"]
}

test "a dish that's already at its fill_to takes none" {
  page = family_page([turkey, pie(1)], 200)
  expect page.notes == []
  expect page.trays
    == ["main | Turkey | 8.00 | 10 | 1 | $100.00", "dessert | Pie | 8.00 | 8 | 1 | $30.00"]
  expect page.bill[..2] == ["Food | $130.00", "Top-up to the $200.00 food minimum | $70.00"]
  expect page.total() == "$200.00"
  expect page.room == ["no dietary needs | 0 | Pie"]
}

test "fill_to takes no tray away, and adds none that's free or served to nobody" {
  menu = [
    Dish { ..turkey, fill_to: 2 },
    Dish { ..dish("Macaroni", :main, price: 45), only_for: :children, fill_to: 4 },
    Dish { ..dish("Rolls", :side, serves: 30, price: 0), fill_to: 4 },
  ]
  page = page_for(dinner([party(25)], menu, Rates { ..no_rates, food_minimum: 1000 }))
  expect page.notes == []
  expect page.trays == [
    "main | Turkey | 25.00 | 10 | 3 | $300.00",
    "main | Macaroni | 0.00 | 10 | 0 | $0.00",
    "side | Rolls | 25.00 | 30 | 1 | $0.00",
  ]
  expect page.bill[..2] == ["Food | $300.00", "Top-up to the $1,000.00 food minimum | $700.00"]
  expect page.total() == "$1,000.00"
  expect page.room == ["no dietary needs | 5 | Turkey"]
}

// The top-up could pay for 79 extra trays of rolls, but every tray goes on a platter.
fn rolls_page(price: Price, covers: Positive) -> Page {
  menu = [dish("Turkey", :main), Dish { ..dish("Rolls", :side, price: 5), fill_to: 1000 }]
  family_page(menu, 500, [RentalRate { name: "Platter", price, per: :tray, covers }])
}

test "there's no extra tray, and no note, if each would need a platter" {
  page = rolls_page(price: 9, covers: 1)
  expect page.notes == []
  expect page.trays[1] == "side | Rolls | 8.00 | 10 | 1 | $5.00"
  expect page.hire == ["Platter | 2 | $18.00"]
  expect page.bill[1] == "Top-up to the $500.00 food minimum | $395.00"
  expect page.total() == "$518.00"
}

test "extra trays fill a platter that's rented anyway" {
  page = rolls_page(price: 9, covers: 5)
  expect page.notes == ["Note: the top-up buys 3 extra trays of Rolls"]
  expect page.hire == ["Platter | 1 | $9.00"]
  expect page.total() == "$509.00"
}

test "a free platter stops nothing" {
  page = rolls_page(price: 0, covers: 1)
  expect page.notes == ["Note: the top-up buys 79 extra trays of Rolls"]
  expect page.hire == ["Platter | 81 | $0.00"]
  expect page.total() == "$500.00"
}

test "an extra tray counts as any other does, on the bill, for rentals and for room" {
  quoted = catering.quote(Event {
    guests: [party(8)],
    menu: [Dish { ..dish("Turkey", :main), is_hot: true, fill_to: 5 }],
    rates: Rates {
      staff: none,
      rentals: [
        RentalRate { name: "Spoon", price: 0, per: :tray },
        RentalRate { name: "Chafing dish", price: 9, per: :hot_tray, covers: 3 },
      ],
      food_minimum: 350,
      service_percent: 20,
    },
  })

  order = quoted.orders[0]
  expect ("{order.portions}", order.trays, order.extra_trays) == ("8.00", 3, 2)
  expect quoted.rentals.map(rental => rental.quantity) == [3, 1]
  expect quoted.room[0].adults == 22
  expect quoted.bill == Bill {
    food: 300,
    top_up: 50,
    staff: 0,
    rentals: 9,
    delivery: 0,
    service: 70,
    tax: 0,
    total: 429,
  }
}

// Returns what's new in examples/feast.txt when these dishes have a `fill_to`. Every other line is
// as it was, so a test that doesn't list the rentals or the total expects them to stay the same.
fn feast_changes(limits: [(Str, FillLimit)]) -> List<Text> {
  var event = feast()
  for (name, limit) in limits {
    for edit food in event.menu {
      if food.name == name { food.fill_to = limit }
    }
  }

  before = page_for(feast())
  after = page_for(event)
  expect after.notes[..before.notes.size] == before.notes
  var changes = copy after.notes[before.notes.size..]
  old_rows = before.trays + before.hire + before.bill + before.room
  new_rows = after.trays + after.hire + after.bill + after.room
  expect new_rows.size == old_rows.size
  for at, row in new_rows {
    if row != old_rows[at] { changes.push(row) }
  }

  changes
}

test "the sample's top-up buys more pie" {
  expect feast_changes([("Pumpkin pie", 9)]) == [
    "Note: the top-up buys 2 extra trays of Pumpkin pie",
    "dessert | Pumpkin pie | 48.50 | 8 | 9 | $252.00",
    "Food | $1,393.50",
    "Top-up to the $1,500.00 food minimum | $106.50",
    "no dietary needs | 8 | Green beans",
    "vegetarian | 8 | Green beans",
  ]
}

test "the sample's top-up buys beans, and then pie with what's left" {
  expect feast_changes([("Green beans", 5), ("Pumpkin pie", 20)]) == [
    "Note: the top-up buys 2 extra trays of Green beans",
    "Note: the top-up buys 2 extra trays of Pumpkin pie",
    "side | Green beans | 51.50 | 20 | 5 | $212.50",
    "dessert | Pumpkin pie | 48.50 | 8 | 9 | $252.00",
    "Food | $1,478.50",
    "Top-up to the $1,500.00 food minimum | $21.50",
    "no dietary needs | 9 | Squash soup",
    "vegetarian | 9 | Squash soup",
  ]
}

test "the sample's soup takes the one spare place on a chafing dish, and no more" {
  expect feast_changes([("Squash soup", 5)]) == [
    "Note: the top-up buys 1 extra tray of Squash soup",
    "starter | Squash soup | 50.50 | 20 | 4 | $240.00",
    "Food | $1,397.50",
    "Top-up to the $1,500.00 food minimum | $102.50",
  ]
}

test "the sample's potatoes stop before they'd need a seventh chafing dish" {
  expect feast_changes([("Mashed potatoes", 6)]) == [
    "Note: the top-up buys 1 extra tray of Mashed potatoes",
    "side | Mashed potatoes | 49.50 | 20 | 4 | $192.00",
    "Food | $1,385.50",
    "Top-up to the $1,500.00 food minimum | $114.50",
  ]
}

test "a dish that a rental stops leaves the top-up to later ones" {
  expect feast_changes([("Squash soup", 5), ("Mashed potatoes", 6), ("Pumpkin pie", 9)]) == [
    "Note: the top-up buys 1 extra tray of Squash soup",
    "Note: the top-up buys 2 extra trays of Pumpkin pie",
    "starter | Squash soup | 50.50 | 20 | 4 | $240.00",
    "dessert | Pumpkin pie | 48.50 | 8 | 9 | $252.00",
    "Food | $1,453.50",
    "Top-up to the $1,500.00 food minimum | $46.50",
    "no dietary needs | 8 | Green beans",
    "vegetarian | 8 | Green beans",
  ]
}

test "extra trays match a model that buys one at a time" (small: SmallEvent) {
  quoted = catering.quote(small.event())
  trays = model.topped_up_trays(small)
  expect quoted.orders.map(order => order.trays) == trays
  expect quoted.bill.top_up.units == model.top_up(small, trays)
}

test "the portions and the total are the same with fill_to as without it" (small: SmallEvent) {
  var event = small.event()
  filled = catering.quote(event)
  for edit food in event.menu { food.fill_to = none }
  plain = catering.quote(event)

  for at, order in filled.orders {
    expect order.trays - order.extra_trays == plain.orders[at].trays
    expect order.shares == plain.orders[at].shares
    expect "{order.portions}" == "{plain.orders[at].portions}"
  }

  expect filled.bill.total == plain.bill.total
}
