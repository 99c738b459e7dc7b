// Shows that the room in an order's trays is just the number of adults who need no other tray.
part of room

// The extra adults are served the dish, and there are more of them than its trays have room for.
spec fn outgrows(
  order: Order,
  extra: Int,
  diner: Diner,
  dishes: [Dish],
  appetites: Appetites,
) -> Bool {
  is_served(order.dish, dishes, diner) and extra > room_left(order, diner, dishes, appetites)
}

spec fn crumbs_per_adult(
  diner: Diner,
  dish: Dish,
  dishes: [Dish],
  appetites: Appetites,
  scale: Int,
) -> Int {
  ways = total_popularity(dishes, dish.course, diner)
  if ways == 0 or not is_served(dish, dishes, diner) { return 0 }
  appetites.of_adult(dish.course).units * 100 * (scale / ways)
}

proof fn alike_eat_the_same(diner: Diner, party: Party, dish: Dish, dishes: [Dish]) {
  require diner.age == :adults, eats_like(party, diner, dishes), dishes.has(dish)
  claim is_served(dish, dishes, diner) == is_served(dish, dishes, party.diner(:adults))
  claim total_popularity(dishes, dish.course, diner)
    == total_popularity(dishes, dish.course, party.diner(:adults))
}

// Each extra adult adds the same amount to a dish, whichever party they come in.
proof fn extra_adults_add_crumbs(
  parties: [Party],
  more: [Party],
  diner: Diner,
  dish: Dish,
  dishes: [Dish],
  appetites: Appetites,
  scale: Int,
) {
  require only_adds_adults(parties, more, diner, dishes), dishes.has(dish)
  decreases more.size
  claim extra_adults(parties, more) >= 0
  claim extra_adults(parties, more) == 0
    or any party in more { party.adults > 0 and eats_like(party, diner, dishes) }
  claim more.sum(party => crumbs_eaten(party, dish, dishes, appetites, scale))
    == parties.sum(party => crumbs_eaten(party, dish, dishes, appetites, scale))
      + extra_adults(parties, more) * crumbs_per_adult(diner, dish, dishes, appetites, scale)

  if more.size > 0 {
    last = more.size - 1
    each = crumbs_per_adult(diner, dish, dishes, appetites, scale)
    if eats_like(more[last], diner, dishes) { alike_eat_the_same(diner, more[last], dish, dishes) }

    if last < parties.size {
      extra_adults_add_crumbs(parties[..last], more[..last], diner, dish, dishes, appetites, scale)
      added = more[last].adults - parties[last].adults
      prove crumbs_eaten(more[last], dish, dishes, appetites, scale)
        == crumbs_eaten(parties[last], dish, dishes, appetites, scale) + added * each
      prove extra_adults(parties, more) == extra_adults(parties[..last], more[..last]) + added
    } else {
      extra_adults_add_crumbs(parties, more[..last], diner, dish, dishes, appetites, scale)
    }
  }
}

// A dish needs more trays than it had just when the extra adults are served it, and outnumber the
// shares that fit.
proof fn requoted_order(
  before: Order,
  after: Order,
  parties: [Party],
  more: [Party],
  diner: Diner,
  dishes: [Dish],
  appetites: Appetites,
) {
  require only_adds_adults(parties, more, diner, dishes),
    before.dish == after.dish,
    dishes.has(before.dish)
  require is_spread(before, parties, dishes, appetites), is_spread(after, more, dishes, appetites)

  spec dish = before.dish
  spec units = appetites.of_adult(dish.course).units * 100 * dish.popularity
  spec ways = total_popularity(dishes, dish.course, diner)
  spec extra = extra_adults(parties, more)
  spec capacity = before.trays * dish.serves
  claim needed_trays(after) >= needed_trays(before)
  claim (needed_trays(after) > before.trays)
    == (is_served(dish, dishes, diner)
      and extra > shares_that_fit(before.portions, capacity, units, ways))

  // The two orders have different denominators, so both are counted in crumbs of their product.
  a = scale_of(before)
  b = scale_of(after)
  portions_by_party(before, parties, dishes, appetites, b)
  portions_by_party(after, more, dishes, appetites, a)
  extra_adults_add_crumbs(parties, more, diner, dish, dishes, appetites, a * b)
  added = dish.popularity * extra * crumbs_per_adult(diner, dish, dishes, appetites, a * b)
  prove a * after.portions.numerator.value() == b * before.portions.numerator.value() + added
  prove added >= 0
  prove not fits_in(after.portions, (needed_trays(before) - 1) * dish.serves) by {
    fits_when_scaled(before.portions, (needed_trays(before) - 1) * dish.serves, b)
    fits_when_scaled(after.portions, (needed_trays(before) - 1) * dish.serves, a)
  }

  trays_are_fewest(after, needed_trays(before) - 1)
  trays_are_fewest(after, before.trays)
  fits_when_scaled(before.portions, capacity, b)
  fits_when_scaled(after.portions, capacity, a)
  if is_served(dish, dishes, diner) {
    prove ways > 0
    if extra > 0 {
      // Some party on the longer list eats like them, so its share divides the new scale.
      prove b % ways == 0 by {
        prove every at, party in more {
          if party.adults > 0 and eats_like(party, diner, dishes) { b % ways == 0 }
        } by {
          alike_eat_the_same(diner, party, dish, dishes)
          ways_divide_scale(after, at, more, dishes, appetites)
        }
      }

      multiple_divides(b, a, ways)
      prove added * ways == extra * units * a * b
    }

    fits_as_shares(before.portions, capacity, units, ways, extra, b, added)
  }
}

proof fn fits_as_shares(
  portions: Portions,
  capacity: Int,
  units: Int,
  ways: Int,
  extra: Int,
  factor: Int,
  added: Int,
) {
  require fits_in(portions, capacity), units > 0, ways > 0, factor > 0, extra >= 0
  require added * ways * 10_000 == extra * units * portions.denominator.value() * factor
  claim (extra <= shares_that_fit(portions, capacity, units, ways))
    == (factor * portions.numerator.value() + added
      <= capacity * portions.denominator.value() * factor)

  denominator = portions.denominator.value()
  spare = capacity * denominator - portions.numerator.value()
  scaling_keeps_order(extra * (denominator * units), spare * ways * 10_000, factor)
}

// The orders are those of a guest list, and of the same list with more adults like the diner.
pub proof fn room_is_just_what_fits(
  room: Room,
  diner: Diner,
  before: [Order],
  after: [Order],
  parties: [Party],
  more: [Party],
  dishes: [Dish],
  appetites: Appetites,
  minimum: Price,
  rentals: [RentalRate],
) {
  require is_exact_room(room, diner, before, dishes, appetites),
    only_adds_adults(parties, more, diner, dishes)
  require before.map(order => order.dish) == dishes, after.map(order => order.dish) == dishes
  require every order in before { is_spread(order, parties, dishes, appetites) }
  require every order in after { is_spread(order, more, dishes, appetites) }
  require is_topped_up(before, minimum, rentals), is_topped_up(after, minimum, rentals)
  require extras_are_paid_for(before, minimum)
  claim if extra_adults(parties, more) <= room.adults {
    every at, order in before { after[at].trays == order.trays }
  }

  claim if room.first_to_run_out is some(full) and extra_adults(parties, more) > room.adults {
    needed_trays(after[full]) > before[full].trays
  }

  extra = extra_adults(parties, more)
  prove every at, order in before {
    needed_trays(after[at]) >= needed_trays(order)
      and (needed_trays(after[at]) > order.trays)
        == outgrows(order, extra, diner, dishes, appetites)
  } by {
    requoted_order(order, after[at], parties, more, diner, dishes, appetites)
  }

  if extra <= room.adults {
    prove every at, order in before { grows_within(order, after[at]) } by {
      served_dishes_need_trays(order, parties, dishes, appetites)
      served_dishes_need_trays(after[at], more, dishes, appetites)
    }

    same_trays_are_bought(before, after, minimum, rentals, before.size)
  }
}
