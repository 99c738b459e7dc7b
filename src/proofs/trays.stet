// Restates an order's portions as a sum over the guest list, so that two lists can be compared.
part of trays

// What a party eats of a dish, in crumbs. There are `scale` crumbs in a ten-thousandth of a
// portion, before it's multiplied by the dish's popularity.
pub spec fn crumbs_eaten(
  party: Party,
  dish: Dish,
  dishes: [Dish],
  appetites: Appetites,
  scale: Int,
) -> Int {
  crumbs_at_age(party, :adults, dish, dishes, appetites, scale)
    + crumbs_at_age(party, :children, dish, dishes, appetites, scale)
}

spec fn crumbs_at_age(
  party: Party,
  age: Age,
  dish: Dish,
  dishes: [Dish],
  appetites: Appetites,
  scale: Int,
) -> Int {
  ways = total_popularity(dishes, dish.course, party.diner(age))
  if ways == 0 or not is_served(dish, dishes, party.diner(age)) { return 0 }
  units_eaten(party, age, dish.course, appetites) * (scale / ways)
}

// A number of crumbs that each of the order's shares divides evenly.
pub spec fn scale_of(order: Order) -> Int { order.portions.denominator.value() / 10_000 }

pub proof fn portions_by_party(
  order: Order,
  parties: [Party],
  dishes: [Dish],
  appetites: Appetites,
  factor: Int,
) {
  require is_spread(order, parties, dishes, appetites), factor > 0
  claim order.dish.popularity * parties.sum(
    party => crumbs_eaten(party, order.dish, dishes, appetites, scale_of(order) * factor)
  ) == factor * order.portions.numerator.value()

  scale = scale_of(order)
  prove every share in order.shares {
    share.appetite.units * (scale * factor / share.ways)
      == factor * (share.appetite.units * (scale / share.ways))
  } by {
    multiple_divides(scale, factor, share.ways)
  }

  sum_scaled(
    order.shares,
    factor,
    share => share.appetite.units * (scale / share.ways),
    share => share.appetite.units * (scale * factor / share.ways),
  )
  first_parties(order, parties, dishes, appetites, scale * factor, parties.size)
}

proof fn first_parties(
  order: Order,
  parties: [Party],
  dishes: [Dish],
  appetites: Appetites,
  scale: Int,
  count: Int,
) {
  require is_spread(order, parties, dishes, appetites), 0 <= count <= parties.size
  decreases count
  claim parties[..count].sum(party => crumbs_eaten(party, order.dish, dishes, appetites, scale))
    == crumbs_before(order.shares, scale, count)

  if count > 0 {
    at = count - 1
    first_parties(order, parties, dishes, appetites, scale, at)
    crumbs = crumbs_eaten(parties[at], order.dish, dishes, appetites, scale)

    one_more_party(order.shares, scale, at, crumbs)
  }
}

spec fn crumbs_before(shares: [Share], scale: Int, party: Int) -> Int {
  shares.sum(share => if share.party < party {
    share.appetite.units * (scale / share.ways)
  } else {
    0
  })
}

proof fn one_more_party(shares: [Share], scale: Int, party: Int, crumbs: Int) {
  require every share in shares {
    if share.party == party { share.appetite.units * (scale / share.ways) == crumbs }
  }

  claim crumbs_before(shares, scale, party + 1)
    == crumbs_before(shares, scale, party) + crumbs * shares.count(share => share.party == party)
}

pub proof fn multiple_divides(number: Int, factor: Int, divisor: Int) {
  require number >= 0, factor >= 0, divisor > 0, number % divisor == 0
  claim number * factor % divisor == 0
  claim number * factor / divisor == factor * (number / divisor)
}
