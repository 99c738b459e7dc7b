// How many plates, tables and chafing dishes to rent.
part proofs/rentals

import ./amounts { Count, Positive, Price, TooLarge, cost_of, total }
import ./guests { Headcount }
import ./menu { Dish }
import ./ordinary { most_cents, most_dishes, most_guests, most_portions }
import ./trays { Order }

// What the number of an item goes by.
pub type Basis = guest | adult | child | tray | hot_tray | event

pub data RentalRate {
  name: Text,
  price: Price,
  per: Basis,
  covers: Positive = 1,  // such as 8, for a table that seats 8 guests
}

pub data Rental { name: Text, quantity: Count, cost: Price }

spec fn number_to_cover(per: Basis, headcount: Headcount, orders: [Order]) -> Int {
  match per {
    :guest => headcount.adults + headcount.children
    :adult => headcount.adults
    :child => headcount.children
    :tray => orders.sum(order => order.trays)
    :hot_tray => orders.filter(order => order.dish.is_hot).sum(order => order.trays)
    :event => 1
  }
}

// There are enough of the item, one fewer wouldn't do, and each is charged at its price.
pub spec fn is_rental_for(
  rental: Rental,
  rate: RentalRate,
  headcount: Headcount,
  orders: [Order],
) -> Bool {
  needed = number_to_cover(rate.per, headcount, orders)
  rental.name == rate.name
    and (rental.quantity - 1) * rate.covers < needed <= rental.quantity * rate.covers
    and rental.cost.units == rental.quantity * rate.price.units
}

pub fn RentalRate.rent_for(self, headcount: Headcount, orders: [Order]) -> Rental fails TooLarge {
  claim if @price.units <= most_cents
      and headcount.adults + headcount.children <= most_guests
      and orders.sum(order => order.trays) <= most_dishes * most_portions {
    succeeds and result.cost.units <= most_dishes * most_portions * most_cents
  }

  claim if succeeds { is_rental_for(result, self, headcount, orders) }

  needed = match @per {
    :guest => headcount.guests()
    :adult => headcount.adults
    :child => headcount.children
    :tray => total(orders, order => order.trays)
    :hot_tray => total(orders, order => if order.dish.is_hot { order.trays } else { 0 })
    :event => 1
  }

  quantity = needed.ceil_div(@covers)
  Rental { name: @name, quantity, cost: cost_of(quantity, @price) }
}

pub fn Basis.counts_trays_of(self, dish: Dish) -> Bool {
  self == :tray or (self == :hot_tray and dish.is_hot)
}
