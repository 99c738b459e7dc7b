// Shows that guests who fit in the extra trays don't change what's ordered.
part of top_up

// `after` has the same dish, whose portions have grown but still fit in the trays of `before`.
pub spec fn grows_within(before: Order, after: Order) -> Bool {
  after.dish == before.dish
    and needed_trays(before) <= needed_trays(after) <= before.trays
    and after.shares.is_empty() == before.shares.is_empty()
}

// The extra trays that are now needed cost just what the top-up has shrunk by. So each of the first
// `count` dishes ends up with the same trays as before.
pub proof fn same_trays_are_bought(
  before: [Order],
  after: [Order],
  minimum: Price,
  rentals: [RentalRate],
  count: Int,
) {
  require before.size == after.size, 0 <= count <= before.size
  require every at, order in before { grows_within(order, after[at]) }
  require is_topped_up(before, minimum, rentals), is_topped_up(after, minimum, rentals)
  require extras_are_paid_for(before, minimum)
  decreases count
  claim every at in 0..count { after[at].trays == before[at].trays }

  if count > 0 {
    at = count - 1
    same_trays_are_bought(before, after, minimum, rentals, at)
    same_trays_cost_the_same(before[..at], after[..at])
    needs_grow_within_cost(before[count..], after[count..])

    // Both orders of this dish follow the rule, each with what its own quote leaves for it.
    turn_of(before, minimum, rentals, at)

    // The new quote leaves it no more than the old one did, but enough for the old trays.
    turn_of(after, minimum, rentals, at)

    // The same goes for the places on each rental.
    prove every rate in rentals {
      if rate.price > 0 and rate.per.counts_trays_of(before[at].dish) {
        (if extras_for(rate.per, before[..count]) == spare_places(rate, before) {
          after[at].trays <= before[at].trays
        })
          and if extras_for(rate.per, after[..count]) == spare_places(rate, after) {
            after[at].trays >= before[at].trays
          }
      }
    } by {
      rental_stops_both(rate, before, after, at)
    }

    same_turn(
      before[at],
      after[at],
      left_for(before, minimum, at),
      left_for(after, minimum, at),
      is_stopped(before[at].dish, before[..count], rentals, before),
      is_stopped(after[at].dish, after[..count], rentals, after),
    )
  }
}

// What the minimum leaves for all of a dish's trays, after all those of the earlier dishes and the
// needed ones of the later.
spec fn left_for(orders: [Order], minimum: Price, at: Int) -> Int {
  require 0 <= at < orders.size

  minimum.units
    - orders[..at].sum(order => order.cost.units)
    - orders[at + 1..].sum(order => needed_cents(order))
}

proof fn turn_of(orders: [Order], minimum: Price, rentals: [RentalRate], at: Int) {
  require 0 <= at < orders.size, is_topped_up(orders, minimum, rentals)
  claim has_its_extras(
    orders[at],
    left_for(orders, minimum, at) - needed_cents(orders[at]),
    is_stopped(orders[at].dish, orders[..at + 1], rentals, orders),
  )

  cost_is_needed_plus_extra(orders[..at])
}

proof fn same_trays_cost_the_same(before: [Order], after: [Order]) {
  require before.size == after.size
  require every at, order in before {
    after[at].dish == order.dish and after[at].trays == order.trays
  }

  claim after.sum(order => order.cost.units) == before.sum(order => order.cost.units)
}

proof fn needs_grow_within_cost(before: [Order], after: [Order]) {
  require before.size == after.size, every at, order in before { grows_within(order, after[at]) }
  decreases before.size
  claim before.sum(order => needed_cents(order)) <= after.sum(order => needed_cents(order))
  claim after.sum(order => needed_cents(order)) <= before.sum(order => order.cost.units)

  if before.size > 0 {
    last = before.size - 1
    needs_grow_within_cost(before[..last], after[..last])
    prove needed_cents(before[last]) <= needed_cents(after[last]) <= before[last].cost.units
  }
}

proof fn same_turn(
  before: Order,
  after: Order,
  left_before: Int,
  left_after: Int,
  stopped_before: Bool,
  stopped_after: Bool,
) {
  require grows_within(before, after), left_after <= left_before
  require has_its_extras(before, left_before - needed_cents(before), stopped_before)
  require has_its_extras(after, left_after - needed_cents(after), stopped_after)
  require if stopped_before { after.trays <= before.trays }
  require if stopped_after { after.trays >= before.trays }
  require before.extra_trays == 0 or before.cost.units <= left_after
  claim after.trays == before.trays
}

// Both quotes rent as many of the item. So if it stops the dish in one, it allows no more in the
// other.
proof fn rental_stops_both(rate: RentalRate, before: [Order], after: [Order], at: Int) {
  require before.size == after.size, 0 <= at < before.size
  require every i, order in before { grows_within(order, after[i]) }
  require every i in 0..at { after[i].trays == before[i].trays }
  require extras_for(rate.per, before) <= spare_places(rate, before)
  require extras_for(rate.per, after) <= spare_places(rate, after)
  require rate.per.counts_trays_of(before[at].dish)
  claim if extras_for(rate.per, before[..at + 1]) == spare_places(rate, before) {
    after[at].trays <= before[at].trays
  }

  claim if extras_for(rate.per, after[..at + 1]) == spare_places(rate, after) {
    after[at].trays >= before[at].trays
  }

  per = rate.per
  split_counts(per, after, at)
  needs_grow_within_trays(per, before, after)
  needs_grow_within_trays(per, before[at + 1..], after[at + 1..])
  same_trays_count_the_same(per, before[..at], after[..at])
  spare_is_used_up(needed_for(per, before), needed_for(per, after), rate.covers)
}

proof fn split_counts(per: Basis, orders: [Order], at: Int) {
  require 0 <= at < orders.size, per.counts_trays_of(orders[at].dish)
  claim needed_for(per, orders)
    == needed_for(per, orders[..at]) + needed_trays(orders[at]) + needed_for(per, orders[at + 1..])
  claim extras_for(per, orders[..at + 1]) == extras_for(per, orders[..at]) + orders[at].extra_trays
  claim extras_for(per, orders)
    == extras_for(per, orders[..at + 1]) + extras_for(per, orders[at + 1..])
  claim extras_for(per, orders[at + 1..]) >= 0
}

proof fn needs_grow_within_trays(per: Basis, before: [Order], after: [Order]) {
  require before.size == after.size, every at, order in before { grows_within(order, after[at]) }
  claim needed_for(per, before) <= needed_for(per, after)
  claim needed_for(per, after) <= needed_for(per, before) + extras_for(per, before)
}

proof fn same_trays_count_the_same(per: Basis, before: [Order], after: [Order]) {
  require before.size == after.size
  require every at, order in before {
    after[at].dish == order.dish and after[at].trays == order.trays
  }

  claim needed_for(per, after) + extras_for(per, after)
    == needed_for(per, before) + extras_for(per, before)
}

proof fn spare_is_used_up(trays: Int, more: Int, covers: Int) {
  require covers > 0, trays <= more <= trays + (-trays).floor_mod(covers)
  claim more + (-more).floor_mod(covers) == trays + (-trays).floor_mod(covers)
}
