// How the rentals limit the extra trays. An item that covers several trays has a place for each,
// and an extra tray may only take a place that the needed trays leave spare, unless the item is
// free.
import ./amounts { Count, Positive, total }
import ./menu { Dish }
import ./rentals { Basis, RentalRate }
import ./trays { Order, needed_trays }

// Of the trays that the portions need, how many an item that goes by `per` has to cover.
pub spec fn needed_for(per: Basis, orders: [Order]) -> Int {
  orders.sum(order => if per.counts_trays_of(order.dish) { needed_trays(order) } else { 0 })
}

pub spec fn extras_for(per: Basis, orders: [Order]) -> Int {
  orders.sum(order => if per.counts_trays_of(order.dish) { order.extra_trays } else { 0 })
}

// The needed trays fall this far short of a multiple of `covers`, which leaves places on the last
// item. For example, 7 trays on racks of 5 leave 3, and -7 floor_mod 5 is 3.
pub spec fn spare_places(rate: RentalRate, orders: [Order]) -> Int {
  (-needed_for(rate.per, orders)).floor_mod(rate.covers)
}

// The places that are still spare once the dishes in `done` have their extra trays. Here and below,
// `done` is the start of the menu, and `orders` is all of it.
spec fn places_left(rate: RentalRate, done: [Order], orders: [Order]) -> Int {
  spare_places(rate, orders) - extras_for(rate.per, done)
}

// Once the dish has had its turn, as the last of `done`, one more tray of it would need another of
// an item that isn't free.
pub spec fn is_stopped(dish: Dish, done: [Order], rentals: [RentalRate], orders: [Order]) -> Bool {
  any rate in rentals {
    rate.price > 0
      and rate.per.counts_trays_of(dish)
      and extras_for(rate.per, done) == spare_places(rate, orders)
  }
}

// The extra trays need no more of any item, unless it's free.
pub spec fn extras_fit_rentals(orders: [Order], rentals: [RentalRate]) -> Bool {
  every rate in rentals {
    if rate.price > 0 { extras_for(rate.per, orders) <= spare_places(rate, orders) }
  }
}

// A tray takes a place on all the items that go by `per` at once, so the one with the fewest places
// left stands for them all.
pub data Limit { per: Basis, places: Count }

// No item that goes by the limit's basis has fewer places left, and some item has just that many.
// Free items don't count.
spec fn is_tightest(limit: Limit, done: [Order], rentals: [RentalRate], orders: [Order]) -> Bool {
  (every rate in rentals {
    if rate.price > 0 and rate.per == limit.per { limit.places <= places_left(rate, done, orders) }
  })
    and any rate in rentals {
      rate.price > 0 and rate.per == limit.per and limit.places == places_left(rate, done, orders)
    }
}

// Each limit is right, and there's one for every item that goes by trays and isn't free.
pub spec fn are_limits(
  limits: [Limit],
  done: [Order],
  rentals: [RentalRate],
  orders: [Order],
) -> Bool {
  (every limit in limits { is_tightest(limit, done, rentals, orders) }) and every rate in rentals {
    if rate.price > 0 and rate.per is :tray | :hot_tray {
      any limit in limits { limit.per == rate.per }
    }
  }
}

pub fn find_limits(rentals: [RentalRate], orders: [Order]) -> List<Limit> {
  proved require every order in orders { order.extra_trays == 0 }
  claim if orders.sum(order => order.trays) <= Int.max_value() { succeeds }
  claim if succeeds { are_limits(result, [], rentals, orders) }

  [Basis.tray, Basis.hot_tray].filter_map(per => find_limit(per, rentals, orders))
}

// Returns none if nothing that goes by `per` is charged for.
fn find_limit(per: Basis, rentals: [RentalRate], orders: [Order]) -> Limit? {
  proved require every order in orders { order.extra_trays == 0 }
  claim if orders.sum(order => order.trays) <= Int.max_value() { succeeds }
  claim if succeeds {
    match result {
      some(limit) => limit.per == per and is_tightest(limit, [], rentals, orders)
      none => every rate in rentals { rate.per != per or rate.price == 0 }
    }
  }

  charged = rentals.filter(rate => rate.per == per and rate.price > 0)
  if charged.is_empty() { return none }
  trays = total(orders, order => if per.counts_trays_of(order.dish) { order.trays } else { 0 })
  Limit { per, places: try charged.map(rate => places_on_last_item(trays, rate.covers)).min() }
}

// This is `trays.round_up(covers) - trays`, in a form that can't overflow.
fn places_on_last_item(trays: Count, covers: Positive) -> Count { (-trays).floor_mod(covers) }

// Returns how many of the wanted trays of the dish have a place under every limit.
pub fn trays_that_fit(limits: [Limit], dish: Dish, wanted: Count) -> Count {
  claim result <= wanted
  claim every limit in limits {
    if limit.per.counts_trays_of(dish) { result <= limit.places }
  }

  claim result == wanted
    or any limit in limits { limit.per.counts_trays_of(dish) and limit.places == result }

  var trays: Count = wanted
  for limit in limits {
    if limit.per.counts_trays_of(dish) { trays = min(trays, limit.places) }
  }

  trays
}

pub fn take_places(edit limits: List<Limit>, dish: Dish, trays: Count) {
  proved require every limit in limits {
    if limit.per.counts_trays_of(dish) { trays <= limit.places }
  }

  claim limits.size == (old limits).size and every at, limit in old limits {
    limits[at].per == limit.per
      and limits[at].places
        == limit.places - if limit.per.counts_trays_of(dish) { trays } else { 0 }
  }

  for edit limit in limits {
    if limit.per.counts_trays_of(dish) { limit.places -= trays }
  }
}
