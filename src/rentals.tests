import ./menu { Dish }
import ./samples { dish, orders_for, party }

// Rents for 30 adults and 3 children, who need 4 hot trays and 2 cold ones.
fn rent(per: Basis, covers: Positive = 1) -> Rental {
  parties = [party(30, 3)]
  dishes = [Dish { ..dish("Turkey", :main), is_hot: true }, dish("Pie", :dessert, serves: 16)]
  rate = RentalRate { name: "Item", price: 2.50, per, covers }
  rate.rent_for(Headcount.of(parties), orders_for(parties, dishes))
}

test "an item is counted by guests, adults, children, trays, hot trays or the event" {
  expect Basis.all.map(per => rent(per).quantity) == [33, 30, 3, 6, 4, 1]
}

test "a shared item is rounded up" {
  expect rent(:guest, covers: 8) == Rental { name: "Item", quantity: 5, cost: 12.50 }
  expect rent(:guest, covers: 11).quantity == 3
}
