// Shows that the shares cover each guest once. Then restates an order's portions as a sum over the
// guest list, so that two lists can be compared.
part of trays

proof fn kept_shares(
  shares: [Share],
  in_course: [Share],
  dish: Dish,
  parties: [Party],
  dishes: [Dish],
  appetites: Appetites,
) {
  require are_course_shares(in_course, dish.course, parties, dishes, appetites), dishes.has(dish)
  require shares
    == in_course.filter(share => is_served(dish, dishes, parties[share.party].diner(share.age)))
  claim are_dish_shares(shares, dish, parties, dishes, appetites)
  claim every share in shares { dish.popularity <= share.ways }

  prove every at, party in parties {
    every age: Age {
      if count_of(party, age) > 0 {
        shares.count(share => is_share_of(share, at, age))
          == if is_served(dish, dishes, party.diner(age)) { 1 } else { 0 }
      }
    }
  } by {
    prove every share in in_course {
      if is_share_of(share, at, age) {
        is_served(dish, dishes, parties[share.party].diner(share.age))
          == is_served(dish, dishes, party.diner(age))
      }
    }

    prove covers_party(in_course, at, party, dish.course, dishes)
  }
}

pub proof fn served_guests_are_fully_ordered(
  orders: [Order],
  at: Int,
  age: Age,
  course: Course,
  parties: [Party],
  dishes: [Dish],
  appetites: Appetites,
) {
  require orders.map(order => order.dish) == dishes
  require every order in orders { is_spread(order, parties, dishes, appetites) }
  require 0 <= at < parties.size, count_of(parties[at], age) > 0

  spec diner = parties[at].diner(age)
  claim is_fully_ordered(orders, at, parties[at], age, course, appetites)
    == any dish in dishes { dish.course == course and is_served(dish, dishes, diner) }

  ways = total_popularity(dishes, course, diner)
  prove every order in orders {
    ways_taken(order, at, age, course)
      == if order.dish.course == course and is_served(order.dish, dishes, diner) {
        order.dish.popularity
      } else {
        0
      }
  }

  prove orders.sum(order => ways_taken(order, at, age, course)) == ways
  prove every order in orders {
    every share in order.shares {
      if order.dish.course == course and is_share_of(share, at, age) { share.ways == ways }
    }
  } by {
    share_stands_for(share, age, order.dish, parties, dishes, appetites)
  }
}

// No appetite is 0, so any share at all needs a tray.
pub proof fn served_dishes_need_trays(
  order: Order,
  parties: [Party],
  dishes: [Dish],
  appetites: Appetites,
) {
  require is_spread(order, parties, dishes, appetites)
  claim needed_trays(order) >= 0 and order.shares.is_empty() == (needed_trays(order) == 0)

  prove every share in order.shares {
    share.appetite.units > 0 and scale_of(order) / share.ways > 0
  }
}

// What a party eats of a dish, in crumbs. There are `scale` crumbs in a ten-thousandth of a
// portion, before it's multiplied by the dish's popularity.
pub spec fn crumbs_eaten(
  party: Party,
  dish: Dish,
  dishes: [Dish],
  appetites: Appetites,
  scale: Int,
) -> Int {
  crumbs_at_age(party, :adults, dish, dishes, appetites, scale)
    + crumbs_at_age(party, :children, dish, dishes, appetites, scale)
}

spec fn crumbs_at_age(
  party: Party,
  age: Age,
  dish: Dish,
  dishes: [Dish],
  appetites: Appetites,
  scale: Int,
) -> Int {
  ways = total_popularity(dishes, dish.course, party.diner(age))
  if ways == 0 or not is_served(dish, dishes, party.diner(age)) { return 0 }
  units_eaten(party, age, dish.course, appetites) * (scale / ways)
}

// A number of crumbs that each of the order's shares divides evenly.
pub spec fn scale_of(order: Order) -> Int { order.portions.denominator.value() / 10_000 }

pub proof fn portions_by_party(
  order: Order,
  parties: [Party],
  dishes: [Dish],
  appetites: Appetites,
  factor: Int,
) {
  require is_spread(order, parties, dishes, appetites), dishes.has(order.dish), factor > 0
  claim order.dish.popularity * parties.sum(
    party => crumbs_eaten(party, order.dish, dishes, appetites, scale_of(order) * factor)
  ) == factor * order.portions.numerator.value()

  scale = scale_of(order)
  prove every share in order.shares {
    share.appetite.units * (scale * factor / share.ways)
      == factor * (share.appetite.units * (scale / share.ways))
  } by {
    multiple_divides(scale, factor, share.ways)
  }

  sum_scaled(
    order.shares,
    factor,
    share => share.appetite.units * (scale / share.ways),
    share => share.appetite.units * (scale * factor / share.ways),
  )
  first_parties(order, parties, dishes, appetites, scale * factor, parties.size)
  sum = order.shares.sum(share => share.appetite.units * (scale / share.ways))
  prove crumbs_before(order.shares, scale * factor, parties.size) == factor * sum
  prove order.portions.numerator.value() == order.dish.popularity * sum
}

proof fn first_parties(
  order: Order,
  parties: [Party],
  dishes: [Dish],
  appetites: Appetites,
  scale: Int,
  count: Int,
) {
  require is_spread(order, parties, dishes, appetites),
    dishes.has(order.dish),
    0 <= count <= parties.size
  decreases count
  claim parties[..count].sum(party => crumbs_eaten(party, order.dish, dishes, appetites, scale))
    == crumbs_before(order.shares, scale, count)

  if count > 0 {
    at = count - 1
    first_parties(order, parties, dishes, appetites, scale, at)
    of_adults = crumbs_at_age(parties[at], :adults, order.dish, dishes, appetites, scale)
    of_children = crumbs_at_age(parties[at], :children, order.dish, dishes, appetites, scale)
    prove every share in order.shares {
      if share.party == at { is_made_of(share, scale, of_adults, of_children) }
    } by {
      crumbs_of_share(share, order.dish, parties, dishes, appetites, scale)
    }

    one_more_party(order.shares, scale, at, of_adults, of_children)
    prove of_adults == 0 or order.shares.count(share => is_share_of(share, at, :adults)) == 1
    prove of_children == 0 or order.shares.count(share => is_share_of(share, at, :children)) == 1
  }
}

// The share's crumbs are those of its party's adults, its children or both, as its age says.
spec fn is_made_of(share: Share, scale: Int, of_adults: Int, of_children: Int) -> Bool {
  share.appetite.units * (scale / share.ways)
    == (if share.age == :children { 0 } else { of_adults })
      + if share.age == :adults { 0 } else { of_children }
}

proof fn crumbs_of_share(
  share: Share,
  dish: Dish,
  parties: [Party],
  dishes: [Dish],
  appetites: Appetites,
  scale: Int,
) {
  require is_fair_share(share, dish.course, parties, dishes, appetites), dishes.has(dish)
  require is_served(dish, dishes, parties[share.party].diner(share.age))
  claim is_made_of(
    share,
    scale,
    crumbs_at_age(parties[share.party], :adults, dish, dishes, appetites, scale),
    crumbs_at_age(parties[share.party], :children, dish, dishes, appetites, scale),
  )

  if share.age != :children {
    share_stands_for(share, :adults, dish, parties, dishes, appetites)
  }

  if share.age != :adults {
    share_stands_for(share, :children, dish, parties, dishes, appetites)
  }
}

spec fn crumbs_before(shares: [Share], scale: Int, party: Int) -> Int {
  shares.sum(share => if share.party < party {
    share.appetite.units * (scale / share.ways)
  } else {
    0
  })
}

proof fn one_more_party(shares: [Share], scale: Int, party: Int, of_adults: Int, of_children: Int) {
  require every share in shares {
    if share.party == party { is_made_of(share, scale, of_adults, of_children) }
  }

  claim crumbs_before(shares, scale, party + 1)
    == crumbs_before(shares, scale, party)
      + of_adults * shares.count(share => is_share_of(share, party, :adults))
      + of_children * shares.count(share => is_share_of(share, party, :children))
}

// Adults who are served the dish have a share of it, so their number of ways divides its scale.
pub proof fn ways_divide_scale(
  order: Order,
  at: Int,
  parties: [Party],
  dishes: [Dish],
  appetites: Appetites,
) {
  require is_spread(order, parties, dishes, appetites), dishes.has(order.dish)
  require 0 <= at < parties.size, parties[at].adults > 0
  require is_served(order.dish, dishes, parties[at].diner(:adults))

  spec ways = total_popularity(dishes, order.dish.course, parties[at].diner(:adults))
  claim ways > 0 and scale_of(order) % ways == 0

  share = order.shares.first_where(share => is_share_of(share, at, :adults)) else never
  share_stands_for(share, :adults, order.dish, parties, dishes, appetites)
}

pub proof fn multiple_divides(number: Int, factor: Int, divisor: Int) {
  require number >= 0, factor >= 0, divisor > 0, number % divisor == 0
  claim number * factor % divisor == 0
  claim number * factor / divisor == factor * (number / divisor)
}

// Nothing about who is served a dish, or how much, goes by `fill_to`.
pub proof fn needs_ignore_fill_to(
  order: Order,
  plain: Order,
  parties: [Party],
  dishes: [Dish],
  plain_dishes: [Dish],
  appetites: Appetites,
) {
  require plain_dishes == dishes.map(dish => without_fill_to(dish))
  require plain.dish == without_fill_to(order.dish)
  require dishes.has(order.dish), plain_dishes.has(plain.dish)
  require is_spread(order, parties, dishes, appetites)
  require is_spread(plain, parties, plain_dishes, appetites)
  claim needed_trays(plain) == needed_trays(order)

  a = scale_of(order)
  b = scale_of(plain)
  portions_by_party(order, parties, dishes, appetites, b)
  portions_by_party(plain, parties, plain_dishes, appetites, a)
  prove every party in parties {
    crumbs_eaten(party, order.dish, dishes, appetites, a * b)
      == crumbs_eaten(party, plain.dish, plain_dishes, appetites, b * a)
  } by {
    serving_ignores_fill_to(order.dish, dishes, plain_dishes, party.diner(:adults))
    serving_ignores_fill_to(order.dish, dishes, plain_dishes, party.diner(:children))
  }

  same_portions_need_the_same(order, plain)
}

proof fn serving_ignores_fill_to(dish: Dish, dishes: [Dish], plain: [Dish], diner: Diner) {
  require plain == dishes.map(each => without_fill_to(each))
  claim is_served(without_fill_to(dish), plain, diner) == is_served(dish, dishes, diner)
  claim total_popularity(plain, dish.course, diner) == total_popularity(dishes, dish.course, diner)

  prove has_own_dish(plain, dish.course, diner) == has_own_dish(dishes, dish.course, diner)
}

proof fn same_portions_need_the_same(order: Order, other: Order) {
  require order.dish.serves == other.dish.serves
  require scale_of(order) * other.portions.numerator.value()
    == scale_of(other) * order.portions.numerator.value()
  claim needed_trays(order) == needed_trays(other)

  serves = order.dish.serves
  fits_when_scaled(order.portions, needed_trays(order) * serves, scale_of(other))
  fits_when_scaled(other.portions, needed_trays(order) * serves, scale_of(order))
  fits_when_scaled(order.portions, needed_trays(other) * serves, scale_of(other))
  fits_when_scaled(other.portions, needed_trays(other) * serves, scale_of(order))
  trays_are_fewest(order, needed_trays(other))
  trays_are_fewest(other, needed_trays(order))
}

pub proof fn fits_when_scaled(portions: Portions, capacity: Int, factor: Int) {
  require factor > 0
  claim fits_in(portions, capacity)
    == (factor * portions.numerator.value() <= capacity * portions.denominator.value() * factor)
}

pub proof fn trays_are_fewest(order: Order, trays: Int) {
  claim fits_in(order.portions, trays * order.dish.serves) == (trays >= needed_trays(order))
}
