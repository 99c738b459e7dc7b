// How many more guests the trays would feed.
part proofs/room

import ./amounts { Count, Price, times }
import ./diet { Need, is_same_diet }
import ./guests { Appetites, Party, list_diets }
import ./menu { Course, Dish, is_reserved_for }
import ./ordinary { are_ordinary_appetites, is_ordinary_order, most_dishes }
import ./portions {
  Appetite, Portions, fits_in, fits_when_scaled, multiple_divides, shares_that_fit,
}
import ./rentals { RentalRate }
import ./serving { Diner, Menu, is_served, total_popularity }
import ./top_up { extras_are_paid_for, grows_within, is_topped_up, same_trays_are_bought }
import ./trays {
  Order, crumbs_eaten, is_spread, needed_trays, portions_by_party, scale_of,
  served_dishes_need_trays, trays_are_fewest, ways_divide_scale,
}

// How many more adults with these needs could come before any dish needs another tray.
pub data Room {
  needs: List<Need>,
  // The position in the guest list of the party that they'd join, if it's one that a dish names.
  joining: Size? = none,
  adults: Count,
  // A position in the menu. It's none if they'd be served no main course, and then `adults` is 0.
  first_to_run_out: Size?,
}

// One of the extra adults. Nothing is reserved for them, unless they join a party that a dish
// names.
pub spec fn newcomer(room: Room, parties: [Party]) -> Diner {
  if room.joining is some(at) and at < parties.size { return parties[at].diner(:adults) }
  Diner { needs: room.needs, age: :adults }
}

// How many more adults' shares fit in the order's trays.
spec fn room_left(order: Order, diner: Diner, dishes: [Dish], appetites: Appetites) -> Int {
  course = order.dish.course
  capacity = order.trays * order.dish.serves
  units = appetites.of_adult(course).units * 100 * order.dish.popularity
  shares_that_fit(order.portions, capacity, units, total_popularity(dishes, course, diner))
}

// The extra adults fit in every dish that they'd be served, and one more wouldn't.
pub spec fn is_exact_room(
  room: Room,
  diner: Diner,
  orders: [Order],
  dishes: [Dish],
  appetites: Appetites,
) -> Bool {
  has_main = total_popularity(dishes, :main, diner) > 0
  full = room.first_to_run_out else return room.adults == 0 and not has_main
  has_main
    and (every order in orders {
      if is_served(order.dish, dishes, diner) {
        room.adults <= room_left(order, diner, dishes, appetites)
      }
    })
    and full < orders.size
    and is_served(orders[full].dish, dishes, diner)
    and room.adults == room_left(orders[full], diner, dishes, appetites)
}

// The party has the diner's diet, and the same dishes are reserved for both.
pub spec fn eats_like(party: Party, diner: Diner, dishes: [Dish]) -> Bool {
  is_same_diet(diner.needs, party.needs) and every dish in dishes {
    is_reserved_for(dish, party.name) == is_reserved_for(dish, diner.party)
  }
}

// `more` is the same guest list with any number of adults like the diner. They may join the parties
// that are on it, or come in new ones at its end.
pub spec fn only_adds_adults(
  parties: [Party],
  more: [Party],
  diner: Diner,
  dishes: [Dish],
) -> Bool {
  diner.age == :adults and parties.size <= more.size and every at, party in more {
    if at < parties.size {
      listed = parties[at]
      party.name == listed.name
        and party.needs == listed.needs
        and party.children == listed.children
        and party.adults >= listed.adults
        and (party.adults == listed.adults or eats_like(party, diner, dishes))
    } else {
      party.children == 0 and eats_like(party, diner, dishes)
    }
  }
}

pub spec fn extra_adults(parties: [Party], more: [Party]) -> Int {
  more.sum(party => party.adults) - parties.sum(party => party.adults)
}

spec fn are_ordinary_orders(orders: [Order], appetites: Appetites) -> Bool {
  are_ordinary_appetites(appetites)
    and orders.size <= most_dishes
    and every order in orders { is_ordinary_order(order) }
}

// Returns a row for each diet, and then one for joining each of the parties at the `named`
// positions.
pub fn list_room(
  parties: [Party],
  named: [Size],
  orders: [Order],
  menu: Menu,
  appetites: Appetites,
) -> List<Room> {
  proved require orders.map(order => order.dish) == menu.dishes
  proved require every at in named { at < parties.size }
  claim if are_ordinary_orders(orders, appetites) { succeeds }
  claim if succeeds {
    result.size > 0 and result[0].needs.is_empty() and result[0].joining is none
  }

  claim if succeeds {
    every party in parties {
      any room in result {
        room.joining is none and is_same_diet(room.needs, party.needs)
      }
    }
  }

  claim if succeeds {
    every room in result {
      room.needs.is_empty() or any party in parties { is_same_diet(room.needs, party.needs) }
    }
  }

  claim if succeeds {
    every room in result {
      if room.joining is some(at) { at < parties.size and room.needs == parties[at].needs }
    }
  }

  claim if succeeds {
    every at in 0..parties.size {
      (any room in result { room.joining == at }) == named.has(at)
    }
  }

  claim if succeeds {
    every room in result {
      is_exact_room(room, newcomer(room, parties), orders, menu.dishes, appetites)
    }
  }

  by_diet = list_diets(parties).map(needs => room_for_diet(needs, orders, menu, appetites))
  by_party = named.map(at => room_to_join(at, parties, orders, menu, appetites))
  by_diet + by_party
}

fn room_for_diet(needs: [Need], orders: [Order], menu: Menu, appetites: Appetites) -> Room {
  proved require orders.map(order => order.dish) == menu.dishes
  claim if are_ordinary_orders(orders, appetites) { succeeds }
  claim if succeeds { result.needs == needs and result.joining is none }
  claim if succeeds {
    is_exact_room(result, Diner { needs, age: :adults }, orders, menu.dishes, appetites)
  }

  find_room(Diner { needs, age: :adults }, joining: none, orders, menu, appetites)
}

fn room_to_join(
  at: Size,
  parties: [Party],
  orders: [Order],
  menu: Menu,
  appetites: Appetites,
) -> Room {
  proved require orders.map(order => order.dish) == menu.dishes
  require at < parties.size
  claim if are_ordinary_orders(orders, appetites) { succeeds }
  claim if succeeds { result.needs == parties[at].needs and result.joining == at }
  claim if succeeds {
    is_exact_room(result, newcomer(result, parties), orders, menu.dishes, appetites)
  }

  find_room(parties[at].diner(:adults), joining: at, orders, menu, appetites)
}

fn find_room(
  diner: Diner,
  joining: Size?,
  orders: [Order],
  menu: Menu,
  appetites: Appetites,
) -> Room {
  spec dishes = menu.dishes
  proved require orders.map(order => order.dish) == dishes
  claim if are_ordinary_orders(orders, appetites) { succeeds }
  claim if succeeds {
    result.needs == diner.needs
      and result.joining == joining
      and is_exact_room(result, diner, orders, dishes, appetites)
  }

  choices_by_course = Course.all.map(course => menu.choices(course, diner))
  if choices_by_course[Int(Course.main)].ways == 0 {
    return Room { needs: diner.needs, joining, adults: 0, first_to_run_out: none }
  }

  var fewest: Count = 0, first_to_run_out: Size? = none
  for at, order in orders {
    invariant every done in orders[..at] {
      if is_served(done.dish, dishes, diner) {
        first_to_run_out is not none and fewest <= room_left(done, diner, dishes, appetites)
      }
    }

    invariant if first_to_run_out is some(full) {
      full < at
        and is_served(orders[full].dish, dishes, diner)
        and fewest == room_left(orders[full], diner, dishes, appetites)
    }

    course = order.dish.course
    choices = choices_by_course[Int(course)]
    if not menu.is_served(at, diner, choices.is_reserved) { continue }
    appetite = Appetite.units(times(appetites.of_adult(course).units, 100 * order.dish.popularity))
    capacity = times(order.trays, order.dish.serves)
    adults = order.portions.room_in(capacity, appetite, choices.ways)
    prove choices.ways == total_popularity(dishes, course, diner)
    if first_to_run_out is none or adults < fewest {
      fewest = adults
      first_to_run_out = at
    }
  }

  Room { needs: diner.needs, joining, adults: fewest, first_to_run_out }
}
