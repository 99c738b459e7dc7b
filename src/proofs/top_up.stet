// Shows that extra trays add their own cost, and change nothing about the trays that are needed.
part of top_up

pub proof fn cost_is_needed_plus_extra(orders: [Order]) {
  claim orders.sum(order => order.cost.units)
    == orders.sum(order => needed_cents(order)) + orders.sum(order => extra_cents(order))
}

// `plain` has just the trays that `orders` needs.
pub proof fn needed_cost_is_plain_cost(plain: [Order], orders: [Order]) {
  require plain.size == orders.size
  require every at, order in orders {
    plain[at].trays == needed_trays(order) and plain[at].dish.price == order.dish.price
  }

  claim orders.sum(order => needed_cents(order)) == plain.sum(order => order.cost.units)
}

proof fn same_trays_are_needed(per: Basis, before: [Order], after: [Order]) {
  require before.size == after.size
  require every at, order in after { is_same_but_for_extras(order, before[at]) }
  claim needed_for(per, after) == needed_for(per, before)
}
