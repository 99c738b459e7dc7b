import ./amounts { Positive }
import ./guests { Appetites }
import ./menu { Dish, FillLimit }
import ./samples { dish, party }
import ./serving { Menu }
import ./trays { order_trays }

fn side(price: Price, fill_to: FillLimit?) -> Dish {
  Dish { ..dish("Side", :side), price, fill_to }
}

// Returns the extra trays of each dish, for 8 adults who need one tray of each.
fn extras(dishes: [Dish], minimum: Price, rentals: [RentalRate] = []) -> List<Int> {
  var orders = order_trays([party(8)], Menu(dishes), Appetites {})
  spend_top_up(edit orders, minimum, rentals)
  orders.map(order => order.extra_trays)
}

test "the top-up only buys a tray that it pays for in full" {
  expect extras([side(100, 5)], each(0, 99.99, 100, 199.99)) == [0]
  expect extras([side(100, 5)], each(200, 299.99)) == [1]
  expect extras([side(100, 5)], 300) == [2]
}

test "fill_to counts the trays that the portions need" {
  expect extras([side(100, 1), side(100, 2), side(100, none), side(100, 5)], 9000) == [0, 1, 0, 4]
}

test "an earlier dish takes all that it can, and a later one may use what's left" {
  expect extras([side(100, 9), side(100, 9), side(30, 9)], 500) == [2, 0, 2]
}

test "the trays that later dishes need are paid for first" {
  expect extras([side(10, 9), side(100, none)], 125) == [1, 0]
}

test "a dish that's free, or that nobody is served, takes none" {
  for_children = Dish { ..side(10, 9), only_for: :children }
  expect extras([side(0, 9), for_children, side(10, 9)], 30) == [0, 0, 2]
}

test "the largest minimum doesn't overflow" {
  minimum = Price.units(Int.max_value())
  expect extras([side(0.01, 1000), side(Price.units(1 << 61), 1000)], minimum) == [999, 2]
}

fn item(per: Basis, covers: Positive, price: Price = 9) -> RentalRate {
  RentalRate { name: "Item", price, per, covers }
}

test "the rental with the fewest places left stops a dish, unless it's free" {
  rentals = [item(:tray, 8), item(:tray, 4), item(:tray, 2, price: 0), item(:guest, 1)]
  expect extras([side(10, 9)], 9000, rentals) == [3]
}

test "a hot tray takes a place on both kinds of rental, and a cold one on just one" {
  hot = Dish { ..side(10, 9), is_hot: true }
  rentals = [item(:tray, 7), item(:hot_tray, 3)]
  expect extras([hot, side(10, 9)], 9000, rentals) == [2, 3]
  expect extras([side(10, 5), hot], 9000, rentals) == [4, 1]
}

test "an item that covers the most trays doesn't overflow" {
  expect extras([side(1, 1000)], 9000, [item(:tray, Int.max_value())]) == [999]
}
