// Finds the guests whom the menu leaves out.
part proofs/gaps

import ./amounts { Count }
import ./guests { Headcount, Party, count_of }
import ./meals { Meal, covers_party, is_share_of }
import ./menu { Age, Course, Dish }
import ./portions { Share }
import ./serving { is_served }

// A course in which some or all of a party are served nothing.
pub data Gap {
  party: Size,  // its position in the guest list
  course: Course,
  adults: Count,  // how many go without
  children: Count,
}

pub spec fn is_served_any(party: Party, age: Age, course: Course, dishes: [Dish]) -> Bool {
  any dish in dishes {
    dish.course == course and is_served(dish, dishes, party.diner(age))
  }
}

// Everyone needs a main course, even if the menu has none. Any other course is only missed if it's
// on the menu.
pub spec fn goes_without(party: Party, age: Age, course: Course, dishes: [Dish]) -> Bool {
  count_of(party, age) > 0
    and (course == :main or any dish in dishes { dish.course == course })
    and not is_served_any(party, age, course, dishes)
}

pub spec fn has_gap(party: Party, course: Course, dishes: [Dish]) -> Bool {
  goes_without(party, :adults, course, dishes) or goes_without(party, :children, course, dishes)
}

// The gap counts those of the party who go without, and nobody else.
pub spec fn is_gap_of(gap: Gap, party: Party, dishes: [Dish]) -> Bool {
  has_gap(party, gap.course, dishes)
    and gap.adults
      == (if goes_without(party, :adults, gap.course, dishes) { party.adults } else { 0 })
    and gap.children
      == if goes_without(party, :children, gap.course, dishes) { party.children } else { 0 }
}

// Returns the gaps in the order of the guest list.
pub fn find_gaps(meal: Meal) -> List<Gap> {
  spec parties = meal.parties
  spec dishes = meal.menu.dishes
  claim every gap in result {
    gap.party < parties.size and is_gap_of(gap, parties[gap.party], dishes)
  }

  claim every at, party in parties {
    every course: Course {
      if has_gap(party, course, dishes) {
        any gap in result { gap.party == at and gap.course == course }
      }
    }
  }

  unserved = Course.all.map(course => count_unserved(meal, course))
  var gaps = List<Gap>()
  for at in 0..meal.parties.size {
    for course in Course.all {
      Headcount { adults, children } = unserved[Int(course)][at]
      if adults > 0 or children > 0 { gaps.push(Gap { party: at, course, adults, children }) }
    }
  }

  gaps
}

spec fn counts_unserved(count: Headcount, party: Party, course: Course, dishes: [Dish]) -> Bool {
  count.adults == (if goes_without(party, :adults, course, dishes) { party.adults } else { 0 })
    and count.children
      == if goes_without(party, :children, course, dishes) { party.children } else { 0 }
}

// Returns how many of each party go without the course, which is those who have no share in it.
fn count_unserved(meal: Meal, course: Course) -> List<Headcount> {
  claim result.size == meal.parties.size
  claim every at, party in meal.parties {
    counts_unserved(result[at], party, course, meal.menu.dishes)
  }

  if course != :main and not meal.menu.dishes.any(dish => dish.course == course) {
    return List.filled(meal.parties.size, Headcount { adults: 0, children: 0 })
  }

  shares = meal.shares_in(course)
  var unserved =
    meal.parties.map(party => Headcount { adults: party.adults, children: party.children })
  for done, share in shares {
    invariant every at, party in meal.parties {
      unserved[at].adults == (if has_share(shares[..done], at, :adults) { 0 } else { party.adults })
        and unserved[at].children
          == if has_share(shares[..done], at, :children) { 0 } else { party.children }
    }

    if share.age != :children { unserved[share.party].adults = 0 }
    if share.age != :adults { unserved[share.party].children = 0 }
  }

  prove every at, party in meal.parties {
    counts_unserved(unserved[at], party, course, meal.menu.dishes)
  } by {
    served_guests_have_a_share(shares, at, party, course, meal.menu.dishes)
  }

  unserved
}
