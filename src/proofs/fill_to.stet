// Shows that `fill_to` changes no portions, and so none of the trays that they need.
part of trays

import ../menu { without_fill_to }
import ../portions { fits_when_scaled }

// Nothing about who is served a dish, or how much, goes by `fill_to`.
pub proof fn needs_ignore_fill_to(
  order: Order,
  plain: Order,
  parties: [Party],
  dishes: [Dish],
  plain_dishes: [Dish],
  appetites: Appetites,
) {
  require plain_dishes == dishes.map(dish => without_fill_to(dish))
  require plain.dish == without_fill_to(order.dish)
  require dishes.has(order.dish), plain_dishes.has(plain.dish)
  require is_spread(order, parties, dishes, appetites)
  require is_spread(plain, parties, plain_dishes, appetites)
  claim needed_trays(plain) == needed_trays(order)

  a = scale_of(order)
  b = scale_of(plain)
  portions_by_party(order, parties, dishes, appetites, b)
  portions_by_party(plain, parties, plain_dishes, appetites, a)
  prove every party in parties {
    crumbs_eaten(party, order.dish, dishes, appetites, a * b)
      == crumbs_eaten(party, plain.dish, plain_dishes, appetites, b * a)
  } by {
    serving_ignores_fill_to(order.dish, dishes, plain_dishes, party.diner(:adults))
    serving_ignores_fill_to(order.dish, dishes, plain_dishes, party.diner(:children))
  }

  same_portions_need_the_same(order, plain)
}

proof fn serving_ignores_fill_to(dish: Dish, dishes: [Dish], plain: [Dish], diner: Diner) {
  require plain == dishes.map(each => without_fill_to(each))
  claim is_served(without_fill_to(dish), plain, diner) == is_served(dish, dishes, diner)
  claim total_popularity(plain, dish.course, diner) == total_popularity(dishes, dish.course, diner)

  prove has_own_dish(plain, dish.course, diner) == has_own_dish(dishes, dish.course, diner)
}

proof fn same_portions_need_the_same(order: Order, other: Order) {
  require order.dish.serves == other.dish.serves
  require scale_of(order) * other.portions.numerator.value()
    == scale_of(other) * order.portions.numerator.value()
  claim needed_trays(order) == needed_trays(other)

  serves = order.dish.serves
  fits_when_scaled(order.portions, needed_trays(order) * serves, scale_of(other))
  fits_when_scaled(other.portions, needed_trays(order) * serves, scale_of(order))
  fits_when_scaled(order.portions, needed_trays(other) * serves, scale_of(other))
  fits_when_scaled(other.portions, needed_trays(other) * serves, scale_of(order))
  trays_are_fewest(order, needed_trays(other))
  trays_are_fewest(other, needed_trays(order))
}
