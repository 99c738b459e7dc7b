// Shows that extra trays that fit in an item's spare places don't change what it costs.
part of rentals

import ../places { extras_for, needed_for, spare_places }
import ../trays { needed_trays }

// `plain` has just the trays that `orders` needs.
pub proof fn spare_places_are_free(
  rate: RentalRate,
  rental: Rental,
  plain_rental: Rental,
  headcount: Headcount,
  orders: [Order],
  plain: [Order],
) {
  require is_rental_for(rental, rate, headcount, orders)
  require is_rental_for(plain_rental, rate, headcount, plain)
  require orders.size == plain.size
  require every at, order in orders {
    plain[at].trays == needed_trays(order) and plain[at].dish.is_hot == order.dish.is_hot
  }

  require rate.price == 0 or extras_for(rate.per, orders) <= spare_places(rate, orders)
  claim rental.cost == plain_rental.cost

  if rate.per is :tray | :hot_tray and rate.price > 0 {
    needed = needed_for(rate.per, orders)
    prove number_to_cover(rate.per, headcount, plain) == needed
    prove number_to_cover(rate.per, headcount, orders) == needed + extras_for(rate.per, orders)
  }
}
