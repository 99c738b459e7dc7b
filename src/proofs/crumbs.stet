// Restates an order's portions as a sum over the guest list, so that two quotes can be compared.
part of trays

import ../portions { multiple_divides }

// What a party eats of a dish, in crumbs. There are `scale` crumbs in a ten-thousandth of a
// portion, before it's multiplied by the dish's popularity.
pub spec fn crumbs_eaten(
  party: Party,
  dish: Dish,
  dishes: [Dish],
  appetites: Appetites,
  scale: Int,
) -> Int {
  crumbs_at_age(party, :adults, dish, dishes, appetites, scale)
    + crumbs_at_age(party, :children, dish, dishes, appetites, scale)
}

spec fn crumbs_at_age(
  party: Party,
  age: Age,
  dish: Dish,
  dishes: [Dish],
  appetites: Appetites,
  scale: Int,
) -> Int {
  ways = total_popularity(dishes, dish.course, party.diner(age))
  if ways == 0 or not is_served(dish, dishes, party.diner(age)) { return 0 }
  units_eaten(party, age, dish.course, appetites) * (scale / ways)
}

// A number of crumbs that each of the order's shares divides evenly.
pub spec fn scale_of(order: Order) -> Int { order.portions.denominator.value() / 10_000 }

pub proof fn portions_by_party(
  order: Order,
  parties: [Party],
  dishes: [Dish],
  appetites: Appetites,
  factor: Int,
) {
  require is_spread(order, parties, dishes, appetites), dishes.has(order.dish), factor > 0
  claim order.dish.popularity * parties.sum(
    party => crumbs_eaten(party, order.dish, dishes, appetites, scale_of(order) * factor)
  ) == factor * order.portions.numerator.value()

  scale = scale_of(order)
  prove every share in order.shares {
    share.appetite.units * (scale * factor / share.ways)
      == factor * (share.appetite.units * (scale / share.ways))
  } by {
    multiple_divides(scale, factor, share.ways)
  }

  sum_scaled(
    order.shares,
    factor,
    share => share.appetite.units * (scale / share.ways),
    share => share.appetite.units * (scale * factor / share.ways),
  )
  first_parties(order, parties, dishes, appetites, scale * factor, parties.size)
  sum = order.shares.sum(share => share.appetite.units * (scale / share.ways))
  prove crumbs_before(order.shares, scale * factor, parties.size) == factor * sum
  prove order.portions.numerator.value() == order.dish.popularity * sum
}

proof fn first_parties(
  order: Order,
  parties: [Party],
  dishes: [Dish],
  appetites: Appetites,
  scale: Int,
  count: Int,
) {
  require is_spread(order, parties, dishes, appetites),
    dishes.has(order.dish),
    0 <= count <= parties.size
  decreases count
  claim parties[..count].sum(party => crumbs_eaten(party, order.dish, dishes, appetites, scale))
    == crumbs_before(order.shares, scale, count)

  if count > 0 {
    at = count - 1
    first_parties(order, parties, dishes, appetites, scale, at)
    of_adults = crumbs_at_age(parties[at], :adults, order.dish, dishes, appetites, scale)
    of_children = crumbs_at_age(parties[at], :children, order.dish, dishes, appetites, scale)
    prove every share in order.shares {
      if share.party == at { is_made_of(share, scale, of_adults, of_children) }
    } by {
      crumbs_of_share(share, order.dish, parties, dishes, appetites, scale)
    }

    one_more_party(order.shares, scale, at, of_adults, of_children)
    prove of_adults == 0 or order.shares.count(share => is_share_of(share, at, :adults)) == 1
    prove of_children == 0 or order.shares.count(share => is_share_of(share, at, :children)) == 1
  }
}

// The share's crumbs are those of its party's adults, its children or both, as its age says.
spec fn is_made_of(share: Share, scale: Int, of_adults: Int, of_children: Int) -> Bool {
  share.appetite.units * (scale / share.ways)
    == (if share.age == :children { 0 } else { of_adults })
      + if share.age == :adults { 0 } else { of_children }
}

proof fn crumbs_of_share(
  share: Share,
  dish: Dish,
  parties: [Party],
  dishes: [Dish],
  appetites: Appetites,
  scale: Int,
) {
  require is_fair_share(share, dish.course, parties, dishes, appetites), dishes.has(dish)
  require is_served(dish, dishes, parties[share.party].diner(share.age))
  claim is_made_of(
    share,
    scale,
    crumbs_at_age(parties[share.party], :adults, dish, dishes, appetites, scale),
    crumbs_at_age(parties[share.party], :children, dish, dishes, appetites, scale),
  )

  if share.age != :children {
    share_stands_for(share, :adults, dish, parties, dishes, appetites)
  }

  if share.age != :adults {
    share_stands_for(share, :children, dish, parties, dishes, appetites)
  }
}

spec fn crumbs_before(shares: [Share], scale: Int, party: Int) -> Int {
  shares.sum(share => if share.party < party {
    share.appetite.units * (scale / share.ways)
  } else {
    0
  })
}

proof fn one_more_party(shares: [Share], scale: Int, party: Int, of_adults: Int, of_children: Int) {
  require every share in shares {
    if share.party == party { is_made_of(share, scale, of_adults, of_children) }
  }

  claim crumbs_before(shares, scale, party + 1)
    == crumbs_before(shares, scale, party)
      + of_adults * shares.count(share => is_share_of(share, party, :adults))
      + of_children * shares.count(share => is_share_of(share, party, :children))
}

// Adults who are served the dish have a share of it, so their number of ways divides its scale.
pub proof fn ways_divide_scale(
  order: Order,
  at: Int,
  parties: [Party],
  dishes: [Dish],
  appetites: Appetites,
) {
  require is_spread(order, parties, dishes, appetites), dishes.has(order.dish)
  require 0 <= at < parties.size, parties[at].adults > 0
  require is_served(order.dish, dishes, parties[at].diner(:adults))

  spec ways = total_popularity(dishes, order.dish.course, parties[at].diner(:adults))
  claim ways > 0 and scale_of(order) % ways == 0

  share = order.shares.first_where(share => is_share_of(share, at, :adults)) else never
  share_stands_for(share, :adults, order.dish, parties, dishes, appetites)
}
