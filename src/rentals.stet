// How many plates, tables and chafing dishes to rent.
part proofs/rentals

import ./amounts { Count, Positive, Price, TooLarge, cost_of, total }
import ./guests { Headcount }
import ./menu { Dish }
import ./ordinary { most_cents, most_dishes, most_guests, most_portions }
import ./trays { Order, needed_trays }

// What the number of an item goes by.
pub type Basis = guest | adult | child | tray | hot_tray | event

pub data RentalRate {
  name: Text,
  price: Price,
  per: Basis,
  covers: Positive = 1,  // such as 8, for a table that seats 8 guests
}

pub data Rental { name: Text, quantity: Count, cost: Price }

spec fn number_to_cover(per: Basis, headcount: Headcount, orders: [Order]) -> Int {
  match per {
    :guest => headcount.adults + headcount.children
    :adult => headcount.adults
    :child => headcount.children
    :tray => orders.sum(order => order.trays)
    :hot_tray => orders.filter(order => order.dish.is_hot).sum(order => order.trays)
    :event => 1
  }
}

// There are enough of the item, one fewer wouldn't do, and each is charged at its price.
pub spec fn is_rental_for(
  rental: Rental,
  rate: RentalRate,
  headcount: Headcount,
  orders: [Order],
) -> Bool {
  needed = number_to_cover(rate.per, headcount, orders)
  rental.name == rate.name
    and (rental.quantity - 1) * rate.covers < needed <= rental.quantity * rate.covers
    and rental.cost.units == rental.quantity * rate.price.units
}

pub fn RentalRate.rent_for(self, headcount: Headcount, orders: [Order]) -> Rental fails TooLarge {
  claim if @price.units <= most_cents
      and headcount.adults + headcount.children <= most_guests
      and orders.sum(order => order.trays) <= most_dishes * most_portions {
    succeeds and result.cost.units <= most_dishes * most_portions * most_cents
  }

  claim if succeeds { is_rental_for(result, self, headcount, orders) }

  needed = match @per {
    :guest => headcount.guests()
    :adult => headcount.adults
    :child => headcount.children
    :tray => total(orders, order => order.trays)
    :hot_tray => total(orders, order => if order.dish.is_hot { order.trays } else { 0 })
    :event => 1
  }

  quantity = needed.ceil_div(@covers)
  Rental { name: @name, quantity, cost: cost_of(quantity, @price) }
}

pub fn Basis.counts_trays_of(self, dish: Dish) -> Bool {
  self == :tray or (self == :hot_tray and dish.is_hot)
}

// Of the trays that the portions need, how many an item that goes by `per` has to cover.
pub spec fn needed_for(per: Basis, orders: [Order]) -> Int {
  orders.sum(order => if per.counts_trays_of(order.dish) { needed_trays(order) } else { 0 })
}

pub spec fn extras_for(per: Basis, orders: [Order]) -> Int {
  orders.sum(order => if per.counts_trays_of(order.dish) { order.extra_trays } else { 0 })
}

// How many extra trays are covered by the items that the needed trays call for.
pub spec fn spare_places(rate: RentalRate, orders: [Order]) -> Int {
  (-needed_for(rate.per, orders)).floor_mod(rate.covers)
}

// With `used` places taken, `left` is the fewest that remain on any item that goes by `per` and
// isn't free. It's none if there's no such item.
pub spec fn is_fewest_left(
  left: Count?,
  used: Int,
  per: Basis,
  rates: [RentalRate],
  orders: [Order],
) -> Bool {
  places = left else return every rate in rates { rate.per != per or rate.price == 0 }
  (every rate in rates {
    if rate.per == per and rate.price > 0 { used + places <= spare_places(rate, orders) }
  })
    and any rate in rates {
      rate.per == per and rate.price > 0 and used + places == spare_places(rate, orders)
    }
}

// Returns how many trays can be added before the items that go by `per` cost more, or none if they
// never would.
pub fn places_left(per: Basis, rates: [RentalRate], orders: [Order]) -> Count? {
  proved require every order in orders { order.extra_trays == 0 }
  claim if orders.sum(order => order.trays) <= Int.max_value() { succeeds }
  claim if succeeds { is_fewest_left(result, 0, per, rates, orders) }

  charged = rates.filter(rate => rate.per == per and rate.price > 0)
  if charged.is_empty() { return none }
  trays = total(orders, order => if per.counts_trays_of(order.dish) { order.trays } else { 0 })
  charged.map(rate => (-trays).floor_mod(rate.covers)).min()
}
