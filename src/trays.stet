// Spreads each guest's appetite over the dishes that they can eat, and orders whole trays.
part proofs/trays

import ./amounts { Count, Price, cost_of }
import ./guests { Appetites, Party, units_eaten }
import ./menu { Course, Dish, count_ways, is_safe, total_popularity }
import ./ordinary {
  are_ordinary_appetites, guest_count, is_ordinary_dish, is_ordinary_meal, is_ordinary_order,
  most_guests, most_per_guest, most_portions,
}
import ./portions { Portions, Share, fits_in, is_sum_of, total_appetite }

// What's ordered of one dish, and for whom.
pub type Order {
  pub readonly dish: Dish,
  pub readonly shares: List<Share>,
  pub readonly portions: Portions,
  pub readonly trays: Count,
  pub readonly cost: Price,
}
  // The trays cover the guests' shares, and one tray fewer wouldn't.
  claim is_sum_of(@portions, @shares, @dish.popularity)
  claim fits_in(@portions, @trays * @dish.serves)
  claim not fits_in(@portions, (@trays - 1) * @dish.serves)
  claim @cost.units == @trays * @dish.price.units

// The share is its party's appetite for the course, spread by popularity over what they can eat in
// it.
pub spec fn is_fair_share(
  share: Share,
  course: Course,
  parties: [Party],
  dishes: [Dish],
  appetites: Appetites,
) -> Bool {
  share.party < parties.size
    and share.appetite.units == units_eaten(parties[share.party], course, appetites)
    and share.ways == total_popularity(dishes, course, parties[share.party].needs)
}

// Each party that can eat the dish has one fair share of it, and nobody else has any.
pub spec fn is_spread(
  order: Order,
  parties: [Party],
  dishes: [Dish],
  appetites: Appetites,
) -> Bool {
  (every share in order.shares {
    is_fair_share(share, order.dish.course, parties, dishes, appetites)
  })
    and every at, party in parties {
      order.shares.count(share => share.party == at)
        == if is_safe(order.dish, party.needs) { 1 } else { 0 }
    }
}

// Each party that can eat anything in the course has one fair share, and nobody else has any.
spec fn are_course_shares(
  shares: [Share],
  course: Course,
  parties: [Party],
  dishes: [Dish],
  appetites: Appetites,
) -> Bool {
  (every share in shares { is_fair_share(share, course, parties, dishes, appetites) })
    and every at, party in parties {
      shares.count(share => share.party == at)
        == if total_popularity(dishes, course, party.needs) > 0 { 1 } else { 0 }
    }
}

// Returns an order for each dish, in the menu's order. A dish that nobody can eat gets no trays.
pub fn order_trays(parties: [Party], dishes: [Dish], appetites: Appetites) -> List<Order> {
  claim if is_ordinary_meal(parties, dishes, appetites) {
    succeeds and every order in result { is_ordinary_order(order) }
  }

  claim if succeeds { result.map(order => order.dish) == dishes }
  claim if succeeds {
    every order in result { is_spread(order, parties, dishes, appetites) }
  }

  shares_by_course = Course.all.map(course => course_shares(course, parties, dishes, appetites))
  var orders = List<Order>()
  for dish in dishes {
    invariant every done in orders { is_spread(done, parties, dishes, appetites) }
    invariant if is_ordinary_meal(parties, dishes, appetites) {
      every done in orders { is_ordinary_order(done) }
    }

    in_course = shares_by_course[Int(dish.course)]
    prove are_course_shares(in_course, dish.course, parties, dishes, appetites)
    order = Order(dish, shares_of(dish, in_course, parties))
    prove every party in parties {
      if is_safe(dish, party.needs) { total_popularity(dishes, dish.course, party.needs) > 0 }
    }

    orders.push(order)
  }

  orders
}

fn Order.new(take dish: Dish, take shares: List<Share>) -> Order {
  claim if is_ordinary_dish(old dish)
      and total_appetite(old shares) <= most_portions * 10_000
      and every share in old shares { (old dish).popularity <= share.ways } {
    succeeds and is_ordinary_order(result)
  }

  claim if succeeds { result.dish == old dish and result.shares == old shares }

  portions = Portions.sum_of(shares, dish.popularity)
  trays = portions.whole_trays(dish.serves)
  cost = cost_of(trays, dish.price)
  Order { dish, shares, portions, trays, cost }
}

// Keeps the shares of the parties that can eat the dish.
fn shares_of(dish: Dish, in_course: [Share], parties: [Party]) -> List<Share> {
  proved require every share in in_course { share.party < parties.size }
  claim every share in result { in_course.has(share) }
  claim total_appetite(result) <= total_appetite(in_course)
  claim every at, party in parties {
    result.count(share => share.party == at)
      == if is_safe(dish, party.needs) { in_course.count(share => share.party == at) } else { 0 }
  }

  in_course.filter(share => dish.is_edible_with(parties[share.party].needs))
}

// Returns what each party takes of every dish that they can eat in a course.
fn course_shares(
  course: Course,
  parties: [Party],
  dishes: [Dish],
  appetites: Appetites,
) -> List<Share> {
  claim if guest_count(parties) <= most_guests and are_ordinary_appetites(appetites) {
    succeeds and total_appetite(result) <= most_portions * 10_000
  }

  claim if succeeds {
    are_course_shares(result, course, parties, dishes, appetites)
  }

  var shares = List<Share>()
  for at, party in parties {
    invariant if are_ordinary_appetites(appetites) {
      total_appetite(shares) <= guest_count(parties[..at]) * most_per_guest * 10_000
    }

    prove party.adults + party.children <= guest_count(parties)
    prove if are_ordinary_appetites(appetites) {
      units_eaten(party, course, appetites)
        <= (party.adults + party.children) * most_per_guest * 10_000
    }

    ways = count_ways(dishes, course, party.needs)
    if ways > 0 {
      shares.push(Share { party: at, appetite: party.appetite(course, appetites), ways })
    }
  }

  shares
}
