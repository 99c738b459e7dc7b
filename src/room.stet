// How many more guests the trays would feed.
part proofs/room

import ./amounts { Count, times }
import ./diet { Need, is_same_diet }
import ./guests { Appetites, Party }
import ./menu { Age, Course, Dish }
import ./ordinary { are_ordinary_appetites, is_ordinary_order, most_dishes }
import ./portions { Appetite, Portions, fits_in, shares_that_fit }
import ./serving { Diner, Menu, is_served, total_popularity }
import ./trays {
  Order, crumbs_eaten, is_for, is_spread, multiple_divides, portions_by_party, scale_of,
}

// How many more adults with these needs could come before any dish needs another tray.
pub data Room {
  needs: List<Need>,
  adults: Count,
  // A position in the menu. It's none if they'd be served no main course, and then `adults` is 0.
  first_to_run_out: Size?,
}

// One of the extra adults.
pub spec fn newcomer(room: Room) -> Diner { Diner { needs: room.needs, age: :adults } }

// How many more adults' shares fit in the order's trays.
spec fn room_left(order: Order, diner: Diner, dishes: [Dish], appetites: Appetites) -> Int {
  course = order.dish.course
  capacity = order.trays * order.dish.serves
  units = appetites.of_adult(course).units * 100 * order.dish.popularity
  shares_that_fit(order.portions, capacity, units, total_popularity(dishes, course, diner))
}

// The extra adults fit in every dish that they'd be served, and one more wouldn't.
pub spec fn is_exact_room(
  room: Room,
  orders: [Order],
  dishes: [Dish],
  appetites: Appetites,
) -> Bool {
  diner = newcomer(room)
  has_main = total_popularity(dishes, :main, diner) > 0
  full = room.first_to_run_out else return room.adults == 0 and not has_main
  has_main
    and (every order in orders {
      if is_served(order.dish, dishes, diner) {
        room.adults <= room_left(order, diner, dishes, appetites)
      }
    })
    and full < orders.size
    and is_served(orders[full].dish, dishes, diner)
    and room.adults == room_left(orders[full], diner, dishes, appetites)
}

// `more` is the same guest list with any number of adults who have these needs. They may join the
// parties that are on it, or come in new ones at its end.
pub spec fn only_adds_adults(parties: [Party], more: [Party], needs: [Need]) -> Bool {
  parties.size <= more.size and every at, party in more {
    if at < parties.size {
      listed = parties[at]
      party.needs == listed.needs
        and party.children == listed.children
        and party.adults >= listed.adults
        and (party.adults == listed.adults or is_same_diet(needs, party.needs))
    } else {
      party.children == 0 and is_same_diet(needs, party.needs)
    }
  }
}

pub spec fn extra_adults(parties: [Party], more: [Party]) -> Int {
  more.sum(party => party.adults) - parties.sum(party => party.adults)
}

pub fn find_room(needs: [Need], orders: [Order], menu: Menu, appetites: Appetites) -> Room {
  spec dishes = menu.dishes
  proved require orders.map(order => order.dish) == dishes
  claim if are_ordinary_appetites(appetites)
      and orders.size <= most_dishes
      and every order in orders { is_ordinary_order(order) } {
    succeeds
  }

  claim if succeeds {
    result.needs == needs and is_exact_room(result, orders, dishes, appetites)
  }

  diner = Diner { needs, age: :adults }
  servings = Course.all.map(course => menu.serving(course, diner))
  if servings[Int(Course.main)].ways == 0 {
    return Room { needs, adults: 0, first_to_run_out: none }
  }

  var fewest: Count = 0, first_to_run_out: Size? = none
  for at, order in orders {
    invariant every done in orders[..at] {
      if is_served(done.dish, dishes, diner) {
        first_to_run_out is not none and fewest <= room_left(done, diner, dishes, appetites)
      }
    }

    invariant if first_to_run_out is some(full) {
      full < at
        and is_served(orders[full].dish, dishes, diner)
        and fewest == room_left(orders[full], diner, dishes, appetites)
    }

    course = order.dish.course
    serving = servings[Int(course)]
    if not menu.serves(at, diner, serving.is_reserved) { continue }
    appetite = Appetite.units(times(appetites.of_adult(course).units, 100 * order.dish.popularity))
    capacity = times(order.trays, order.dish.serves)
    adults = order.portions.room_in(capacity, appetite, serving.ways)
    prove serving.ways == total_popularity(dishes, course, diner)
    if first_to_run_out is none or adults < fewest {
      fewest = adults
      first_to_run_out = at
    }
  }

  Room { needs, adults: fewest, first_to_run_out }
}
