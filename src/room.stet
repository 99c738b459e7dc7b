// How many more guests the trays would feed.
part proofs/room

import ./amounts { Count, times }
import ./diet { Need, is_same_diet }
import ./guests { Appetites, Party }
import ./menu { Course, Dish, is_safe, total_popularity }
import ./ordinary { are_ordinary_appetites, is_ordinary_order, most_dishes }
import ./portions { Appetite, Portions, fits_in, shares_that_fit }
import ./trays { Order, crumbs_eaten, is_spread, multiple_divides, portions_by_party, scale_of }

// How many more adults with these needs could come before any dish needs another tray.
pub data Room {
  needs: List<Need>,
  adults: Count,
  // A position in the menu. It's none if they could eat no main course, and then `adults` is 0.
  first_to_run_out: Size?,
}

spec fn choices(course: Course, needs: [Need], orders: [Order]) -> Int {
  total_popularity(orders.map(order => order.dish), course, needs)
}

// How many more adults' shares fit in the order's trays.
spec fn room_left(order: Order, needs: [Need], orders: [Order], appetites: Appetites) -> Int {
  course = order.dish.course
  capacity = order.trays * order.dish.serves
  units = appetites.of_adult(course).units * 100 * order.dish.popularity
  shares_that_fit(order.portions, capacity, units, choices(course, needs, orders))
}

// The extra adults fit in every dish that they can eat, and one more wouldn't.
pub spec fn is_exact_room(room: Room, orders: [Order], appetites: Appetites) -> Bool {
  has_main = choices(:main, room.needs, orders) > 0
  full = room.first_to_run_out else return room.adults == 0 and not has_main
  has_main
    and (every order in orders {
      if is_safe(order.dish, room.needs) {
        room.adults <= room_left(order, room.needs, orders, appetites)
      }
    })
    and full < orders.size
    and is_safe(orders[full].dish, room.needs)
    and room.adults == room_left(orders[full], room.needs, orders, appetites)
}

// `more` is the same guest list with any number of adults who have these needs. They may join the
// parties that are on it, or come in new ones at its end.
pub spec fn only_adds_adults(parties: [Party], more: [Party], needs: [Need]) -> Bool {
  parties.size <= more.size and every at, party in more {
    if at < parties.size {
      listed = parties[at]
      party.needs == listed.needs
        and party.children == listed.children
        and party.adults >= listed.adults
        and (party.adults == listed.adults or is_same_diet(needs, party.needs))
    } else {
      party.children == 0 and is_same_diet(needs, party.needs)
    }
  }
}

pub spec fn extra_adults(parties: [Party], more: [Party]) -> Int {
  more.sum(party => party.adults) - parties.sum(party => party.adults)
}

pub fn find_room(needs: [Need], orders: [Order], appetites: Appetites) -> Room {
  claim if are_ordinary_appetites(appetites)
      and orders.size <= most_dishes
      and every order in orders { is_ordinary_order(order) } {
    succeeds
  }

  claim if succeeds {
    result.needs == needs and is_exact_room(result, orders, appetites)
  }

  ways = Course.all.map(course => count_ways(course, needs, orders))
  if ways[Int(Course.main)] == 0 { return Room { needs, adults: 0, first_to_run_out: none } }

  var fewest: Count = 0, first_to_run_out: Size? = none
  for at, order in orders {
    invariant every done in orders[..at] {
      if is_safe(done.dish, needs) {
        first_to_run_out is not none and fewest <= room_left(done, needs, orders, appetites)
      }
    }

    invariant if first_to_run_out is some(full) {
      full < at
        and is_safe(orders[full].dish, needs)
        and fewest == room_left(orders[full], needs, orders, appetites)
    }

    if not order.dish.is_edible_with(needs) { continue }
    course = order.dish.course
    appetite = Appetite.units(times(appetites.of_adult(course).units, 100 * order.dish.popularity))
    capacity = times(order.trays, order.dish.serves)
    adults = order.portions.room_in(capacity, appetite, ways[Int(course)])
    prove ways[Int(course)] == choices(course, needs, orders)
    if first_to_run_out is none or adults < fewest {
      fewest = adults
      first_to_run_out = at
    }
  }

  Room { needs, adults: fewest, first_to_run_out }
}

fn count_ways(course: Course, needs: [Need], orders: [Order]) -> Count {
  claim result == choices(course, needs, orders)

  var ways: Count = 0
  for order in orders {
    dish = order.dish
    if dish.course == course and dish.is_edible_with(needs) { ways += dish.popularity }
  }

  ways
}
