// Shows that an order has one share for each guest who is served it, and the fewest trays.
part of trays

proof fn kept_shares(
  shares: [Share],
  in_course: [Share],
  dish: Dish,
  parties: [Party],
  dishes: [Dish],
  appetites: Appetites,
) {
  require are_course_shares(in_course, dish.course, parties, dishes, appetites), dishes.has(dish)
  require shares
    == in_course.filter(share => is_served(dish, dishes, parties[share.party].diner(share.age)))
  claim are_dish_shares(shares, dish, parties, dishes, appetites)
  claim every share in shares { dish.popularity <= share.ways }

  prove every at, party in parties {
    every age: Age {
      if count_of(party, age) > 0 {
        shares.count(share => is_share_of(share, at, age))
          == if is_served(dish, dishes, party.diner(age)) { 1 } else { 0 }
      }
    }
  } by {
    prove every share in in_course {
      if is_share_of(share, at, age) {
        is_served(dish, dishes, parties[share.party].diner(share.age))
          == is_served(dish, dishes, party.diner(age))
      }
    }

    prove covers_party(in_course, at, party, dish.course, dishes)
  }
}

pub proof fn served_guests_are_fully_ordered(
  orders: [Order],
  at: Int,
  age: Age,
  course: Course,
  parties: [Party],
  dishes: [Dish],
  appetites: Appetites,
) {
  require orders.map(order => order.dish) == dishes
  require every order in orders { is_spread(order, parties, dishes, appetites) }
  require 0 <= at < parties.size, count_of(parties[at], age) > 0

  spec diner = parties[at].diner(age)
  claim is_fully_ordered(orders, at, parties[at], age, course, appetites)
    == any dish in dishes { dish.course == course and is_served(dish, dishes, diner) }

  ways = total_popularity(dishes, course, diner)
  prove every order in orders {
    ways_taken(order, at, age, course)
      == if order.dish.course == course and is_served(order.dish, dishes, diner) {
        order.dish.popularity
      } else {
        0
      }
  }

  prove orders.sum(order => ways_taken(order, at, age, course)) == ways
  prove every order in orders {
    every share in order.shares {
      if order.dish.course == course and is_share_of(share, at, age) { share.ways == ways }
    }
  } by {
    share_stands_for(share, age, order.dish, parties, dishes, appetites)
  }
}

// No appetite is 0, so any share at all needs a tray.
pub proof fn served_dishes_need_trays(
  order: Order,
  parties: [Party],
  dishes: [Dish],
  appetites: Appetites,
) {
  require is_spread(order, parties, dishes, appetites)
  claim needed_trays(order) >= 0 and order.shares.is_empty() == (needed_trays(order) == 0)

  prove every share in order.shares {
    share.appetite.units > 0 and scale_of(order) / share.ways > 0
  }
}

pub proof fn trays_are_fewest(order: Order, trays: Int) {
  claim fits_in(order.portions, trays * order.dish.serves) == (trays >= needed_trays(order))
}
