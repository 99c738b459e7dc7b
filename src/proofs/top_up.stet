// Shows that guests who fit in the extra trays don't change what's ordered.
part of top_up

proof fn extras_add_to_cost(before: [Order], after: [Order]) {
  require before.size == after.size, every order in before { order.extra_trays == 0 }
  require every at, order in after { is_same_but_for_extras(order, before[at]) }
  claim after.sum(order => needed_cents(order)) == before.sum(order => order.cost.units)
  claim after.sum(order => order.cost.units)
    == before.sum(order => order.cost.units) + after.sum(order => extra_cents(order))
}

// `after` has the same dish, whose portions have grown but still fit in the trays of `before`.
pub spec fn grows_within(before: Order, after: Order) -> Bool {
  after.dish == before.dish
    and needed_trays(before) <= needed_trays(after) <= before.trays
    and after.shares.is_empty() == before.shares.is_empty()
}

// The extra trays that are now needed cost just what the top-up has shrunk by. So each of the first
// `count` dishes ends up with the same trays as before.
pub proof fn same_trays_are_bought(
  before: [Order],
  after: [Order],
  minimum: Price,
  rentals: [RentalRate],
  count: Int,
) {
  require before.size == after.size, 0 <= count <= before.size
  require every at, order in before { grows_within(order, after[at]) }
  require is_topped_up(before, minimum, rentals), is_topped_up(after, minimum, rentals)
  require extras_are_paid_for(before, minimum)
  decreases count
  claim every at in 0..count { after[at].trays == before[at].trays }

  if count > 0 {
    at = count - 1
    same_trays_are_bought(before, after, minimum, rentals, at)
    same_trays_cost_the_same(before[..at], after[..at])
    needs_grow_within_cost(before[count..], after[count..])

    // Both orders of this dish follow the rule, each with what its own quote leaves for it.
    turn_of(before, minimum, rentals, at)

    // The new quote leaves it no more than the old one did, but enough for the old trays.
    turn_of(after, minimum, rentals, at)
    same_turn(
      before[at],
      after[at],
      left_for(before, minimum, at),
      left_for(after, minimum, at),
      is_stopped_by_rental(before, at, rentals),
      is_stopped_by_rental(after, at, rentals),
    )
  }
}

// What the minimum leaves for all of a dish's trays, after all those of the earlier dishes and the
// needed ones of the later.
spec fn left_for(orders: [Order], minimum: Price, at: Int) -> Int {
  require 0 <= at < orders.size

  minimum.units
    - orders[..at].sum(order => order.cost.units)
    - orders[at + 1..].sum(order => needed_cents(order))
}

proof fn turn_of(orders: [Order], minimum: Price, rentals: [RentalRate], at: Int) {
  require 0 <= at < orders.size, is_topped_up(orders, minimum, rentals)
  claim has_its_extras(
    orders[at],
    left_for(orders, minimum, at) - needed_cents(orders[at]),
    is_stopped_by_rental(orders, at, rentals),
  )

  cost_has_two_parts(orders[..at])
}

proof fn cost_has_two_parts(orders: [Order]) {
  claim orders.sum(order => order.cost.units)
    == orders.sum(order => needed_cents(order)) + orders.sum(order => extra_cents(order))
}

proof fn same_trays_cost_the_same(before: [Order], after: [Order]) {
  require before.size == after.size
  require every at, order in before {
    after[at].dish == order.dish and after[at].trays == order.trays
  }

  claim after.sum(order => order.cost.units) == before.sum(order => order.cost.units)
}

proof fn needs_grow_within_cost(before: [Order], after: [Order]) {
  require before.size == after.size, every at, order in before { grows_within(order, after[at]) }
  decreases before.size
  claim before.sum(order => needed_cents(order)) <= after.sum(order => needed_cents(order))
  claim after.sum(order => needed_cents(order)) <= before.sum(order => order.cost.units)

  if before.size > 0 {
    last = before.size - 1
    needs_grow_within_cost(before[..last], after[..last])
    prove needed_cents(before[last]) <= needed_cents(after[last]) <= before[last].cost.units
  }
}

proof fn same_turn(
  before: Order,
  after: Order,
  left_before: Int,
  left_after: Int,
  was_stopped: Bool,
  is_stopped: Bool,
) {
  require grows_within(before, after), left_after <= left_before
  require has_its_extras(before, left_before - needed_cents(before), was_stopped)
  require has_its_extras(after, left_after - needed_cents(after), is_stopped)
  require if was_stopped { after.trays <= before.trays }
  require if is_stopped { after.trays >= before.trays }
  require before.extra_trays == 0 or before.cost.units <= left_after
  claim after.trays == before.trays
}
