// Gives each dish the shares of the guests who are served it, and orders whole trays.
part proofs/trays, proofs/crumbs, proofs/fill_to

import ./amounts { Count, Price, cost_of, plus }
import ./guests { Appetites, Party, count_of, units_eaten }
import ./meals {
  Meal, are_course_shares, covers_party, is_fair_share, is_share_of, share_stands_for,
}
import ./menu { Age, Course, Dish }
import ./ordinary { is_ordinary_dish, is_ordinary_meal, is_ordinary_order, most_portions }
import ./portions { Portions, Share, fits_in, is_sum_of, total_appetite }
import ./serving { Diner, Menu, has_own_dish, is_served, total_popularity }

// What's ordered of one dish, and for whom.
pub type Order {
  pub readonly dish: Dish,
  pub readonly shares: List<Share>,
  pub readonly portions: Portions,
  pub readonly trays: Count,
  pub readonly extra_trays: Count,  // how many of those the top-up buys
  pub readonly cost: Price,
}
  // Without the extra trays, the rest cover the guests' shares, and one tray fewer wouldn't.
  claim is_sum_of(@portions, @shares, @dish.popularity)
  claim fits_in(@portions, @trays * @dish.serves)
  claim fits_in(@portions, (@trays - @extra_trays) * @dish.serves)
  claim not fits_in(@portions, (@trays - @extra_trays - 1) * @dish.serves)
  claim @cost.units == @trays * @dish.price.units

pub spec fn needed_trays(order: Order) -> Int { order.trays - order.extra_trays }

pub spec fn is_same_but_for_extras(order: Order, other: Order) -> Bool {
  order.dish == other.dish
    and order.shares == other.shares
    and needed_trays(order) == needed_trays(other)
}

// The guests who are served the dish are each in one fair share of it, and nobody else is in any.
pub spec fn is_spread(
  order: Order,
  parties: [Party],
  dishes: [Dish],
  appetites: Appetites,
) -> Bool {
  are_dish_shares(order.shares, order.dish, parties, dishes, appetites)
}

pub spec fn are_dish_shares(
  shares: [Share],
  dish: Dish,
  parties: [Party],
  dishes: [Dish],
  appetites: Appetites,
) -> Bool {
  (every share in shares {
    is_fair_share(share, dish.course, parties, dishes, appetites)
      and is_served(dish, dishes, parties[share.party].diner(share.age))
  })
    and every at, party in parties {
      every age: Age {
        if count_of(party, age) > 0 {
          shares.count(share => is_share_of(share, at, age))
            == if is_served(dish, dishes, party.diner(age)) { 1 } else { 0 }
        }
      }
    }
}

// A party's adults or children have shares in the course that add up to their whole appetite. Each
// is `popularity / ways` of it, and `ways` is the total popularity of the dishes that have one.
pub spec fn is_fully_ordered(
  orders: [Order],
  at: Int,
  party: Party,
  age: Age,
  course: Course,
  appetites: Appetites,
) -> Bool {
  ways = orders.sum(order => ways_taken(order, at, age, course))
  ways > 0 and every order in orders {
    every share in order.shares {
      if order.dish.course == course and is_share_of(share, at, age) {
        share.ways == ways
          and share.appetite.units == units_eaten(party, share.age, course, appetites)
      }
    }
  }
}

spec fn ways_taken(order: Order, at: Int, age: Age, course: Course) -> Int {
  if order.dish.course != course { return 0 }
  order.dish.popularity * order.shares.count(share => is_share_of(share, at, age))
}

// Returns an order for each dish, in the menu's order. A dish that nobody is served gets no trays.
pub fn order_trays(meal: Meal) -> List<Order> {
  spec parties = meal.parties
  spec dishes = meal.menu.dishes
  spec appetites = meal.appetites
  claim if is_ordinary_meal(parties, dishes, appetites) {
    succeeds and every order in result { is_ordinary_order(order) }
  }

  claim if succeeds { result.map(order => order.dish) == dishes }
  claim if succeeds {
    every order in result {
      is_spread(order, parties, dishes, appetites) and order.extra_trays == 0
    }
  }

  var orders = List<Order>()
  for at, dish in meal.menu.dishes {
    in_course = meal.shares_in(dish.course)
    shares = shares_of(at, meal.menu, in_course, meal.parties)
    proof kept_shares(shares, in_course, dish, parties, dishes, appetites)
    orders.push(Order(dish, shares))
  }

  orders
}

fn Order.new(take dish: Dish, take shares: List<Share>) -> Order {
  claim if is_ordinary_dish(old dish)
      and total_appetite(old shares) <= most_portions * 10_000
      and every share in old shares { (old dish).popularity <= share.ways } {
    succeeds and is_ordinary_order(result)
  }

  claim if succeeds {
    result.dish == old dish and result.shares == old shares and result.extra_trays == 0
  }

  portions = Portions.sum_of(shares, dish.popularity)
  trays = portions.whole_trays(dish.serves)
  cost = cost_of(trays, dish.price)
  Order { dish, shares, portions, trays, extra_trays: 0, cost }
}

internal fn Order.add_extra_trays(edit self, count: Count) {
  claim fails
    == (old @trays + count > Int.max_value()
      or (old @trays + count) * @dish.price.units > Int.max_value())
  claim is_same_but_for_extras(self, old self)
  claim if succeeds { @extra_trays == old @extra_trays + count }

  trays = plus(@trays, count)
  @cost = cost_of(trays, @dish.price)
  @trays = trays
  @extra_trays += count
}

// Keeps the shares of the guests who are served the dish at this position.
fn shares_of(dish: Size, menu: Menu, in_course: [Share], parties: [Party]) -> List<Share> {
  require dish < menu.dishes.size
  proved require every share in in_course { share.party < parties.size }
  claim total_appetite(result) <= total_appetite(in_course)

  spec served = menu.dishes[dish]
  claim if every share in in_course {
    share.is_reserved
      == has_own_dish(menu.dishes, served.course, parties[share.party].diner(share.age))
  } {
    result == in_course.filter(
      share => is_served(served, menu.dishes, parties[share.party].diner(share.age))
    )
  }

  in_course.filter(
    share => menu.is_served(dish, parties[share.party].diner(share.age), share.is_reserved)
  )
}
