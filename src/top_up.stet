// Spends the top-up to the food minimum on extra trays.
part proofs/top_up, proofs/same_trays

import ./amounts { Count, Price, total }
import ./ordinary { is_ordinary_order, most_cents, most_dishes, most_portions }
import ./places {
  Limit, are_limits, extras_fit_rentals, extras_for, find_limits, is_stopped, needed_for,
  spare_places, take_places, trays_that_fit,
}
import ./rentals { Basis, RentalRate }
import ./trays { Order, is_same_but_for_extras, needed_trays }

pub spec fn needed_cents(order: Order) -> Int { needed_trays(order) * order.dish.price.units }
pub spec fn extra_cents(order: Order) -> Int { order.extra_trays * order.dish.price.units }

// The dish has as many extra trays as its `fill_to` allows and `cents_left` pays for in full. It
// only has fewer if a rental stopped it.
spec fn has_its_extras(order: Order, cents_left: Int, was_stopped: Bool) -> Bool {
  limit = order.dish.fill_to else return order.extra_trays == 0
  price = order.dish.price.units
  if order.shares.is_empty() or price == 0 { return order.extra_trays == 0 }
  (order.extra_trays == 0 or (order.trays <= limit and extra_cents(order) <= cents_left))
    and (order.trays >= limit or cents_left - extra_cents(order) < price or was_stopped)
}

// Each dish in turn has taken its extra trays from what the earlier ones left of the top-up, and of
// the places on the rentals. `done` is the start of the menu, as far as the turns have got.
// `orders` is all of it, since the trays that later dishes need also decide how many places are
// spare.
spec fn took_turns(done: [Order], top_up: Int, rentals: [RentalRate], orders: [Order]) -> Bool {
  every at, order in done {
    has_its_extras(
      order,
      top_up - done[..at].sum(earlier => extra_cents(earlier)),
      is_stopped(order.dish, done[..at + 1], rentals, orders),
    )
  }
}

pub spec fn is_topped_up(orders: [Order], minimum: Price, rentals: [RentalRate]) -> Bool {
  took_turns(orders, minimum.units - orders.sum(order => needed_cents(order)), rentals, orders)
    and extras_fit_rentals(orders, rentals)
}

// Either there are no extra trays, or the food is within the minimum.
pub spec fn extras_are_paid_for(orders: [Order], minimum: Price) -> Bool {
  (every order in orders { order.extra_trays == 0 })
    or orders.sum(order => order.cost.units) <= minimum.units
}

// Earlier dishes get the first choice.
pub fn spend_top_up(edit orders: List<Order>, minimum: Price, rentals: [RentalRate]) {
  proved require every order in orders { order.extra_trays == 0 }

  spec before = old orders
  claim if before.size <= most_dishes and every order in before { is_ordinary_order(order) } {
    succeeds and every order in orders { is_ordinary_order(order) }
  }

  claim if succeeds {
    orders.size == before.size
      and every at, order in orders { is_same_but_for_extras(order, before[at]) }
  }

  claim if succeeds {
    is_topped_up(orders, minimum, rentals) and extras_are_paid_for(orders, minimum)
  }

  prove if before.size <= most_dishes and every order in before { is_ordinary_order(order) } {
    orders.sum(order => order.cost.units) <= most_dishes * most_portions * most_cents
      and orders.sum(order => order.trays) <= most_dishes * most_portions
  } by {
    sum_bounds(orders, order => order.trays, 0, most_portions)
    sum_bounds(orders, order => order.cost.units, 0, most_portions * most_cents)
  }

  top_up = minimum.units - total(orders, order => order.cost.units)
  var cents_left = top_up
  var limits = find_limits(rentals, orders)
  for at, edit order in orders {
    invariant orders.size == before.size and orders[at..] == before[at..]
    invariant every done in 0..at { is_same_but_for_extras(orders[done], before[done]) }
    invariant cents_left == top_up - orders[..at].sum(done => extra_cents(done))
    invariant cents_left <= top_up
    invariant cents_left >= 0 or every done in orders[..at] { done.extra_trays == 0 }
    invariant are_limits(limits, orders[..at], rentals, before)
    invariant took_turns(orders[..at], top_up, rentals, before)

    extra = trays_to_add(order, cents_left, limits)
    order.add_extra_trays(extra)
    cents_left -= extra * order.dish.price.units
    take_places(edit limits, order.dish, extra)
  }

  proof needed_cost_is_plain_cost(before, orders)
  proof cost_is_needed_plus_extra(orders)
  prove every rate in rentals { spare_places(rate, orders) == spare_places(rate, before) } by {
    same_trays_are_needed(rate.per, before, orders)
  }
}

// Returns as many trays as the dish's `fill_to`, the money and the rentals all allow. `cents_left`
// is negative if the food is over the minimum.
fn trays_to_add(order: Order, cents_left: Int, limits: [Limit]) -> Count {
  claim result == 0 or result * order.dish.price.units <= cents_left

  fill_to = order.dish.fill_to else return 0
  price = order.dish.price.units
  if order.shares.is_empty() or price == 0 or order.trays >= fill_to or cents_left < price {
    return 0
  }

  trays_that_fit(limits, order.dish, wanted: min(fill_to - order.trays, cents_left / price))
}
