// Finds the guests whom the menu leaves out.
import ./amounts { Count }
import ./guests { Party, count_of }
import ./menu { Age, Course, Dish }
import ./serving { Menu, is_offered_any, is_served }

// A course in which some or all of a party are served nothing.
pub data Gap {
  party: Size,  // its position in the guest list
  course: Course,
  adults: Count,  // how many go without
  children: Count,
}

pub spec fn is_served_any(party: Party, age: Age, course: Course, dishes: [Dish]) -> Bool {
  any dish in dishes {
    dish.course == course and is_served(dish, dishes, party.diner(age))
  }
}

// Everyone needs a main course, even if the menu has none. Any other course is only missed if it's
// on the menu.
pub spec fn goes_without(party: Party, age: Age, course: Course, dishes: [Dish]) -> Bool {
  count_of(party, age) > 0
    and (course == :main or any dish in dishes { dish.course == course })
    and not is_served_any(party, age, course, dishes)
}

pub spec fn has_gap(party: Party, course: Course, dishes: [Dish]) -> Bool {
  goes_without(party, :adults, course, dishes) or goes_without(party, :children, course, dishes)
}

// The gap counts those of the party who go without, and nobody else.
pub spec fn is_gap_of(gap: Gap, party: Party, dishes: [Dish]) -> Bool {
  has_gap(party, gap.course, dishes)
    and gap.adults
      == (if goes_without(party, :adults, gap.course, dishes) { party.adults } else { 0 })
    and gap.children
      == if goes_without(party, :children, gap.course, dishes) { party.children } else { 0 }
}

// Returns the gaps in the order of the guest list.
pub fn find_gaps(parties: [Party], menu: Menu) -> List<Gap> {
  spec dishes = menu.dishes
  claim every gap in result {
    gap.party < parties.size and is_gap_of(gap, parties[gap.party], dishes)
  }

  claim every at, party in parties {
    every course: Course {
      if has_gap(party, course, dishes) {
        any gap in result { gap.party == at and gap.course == course }
      }
    }
  }

  var gaps = List<Gap>()
  for at, party in parties { gaps.append(gaps_of(at, party, menu)) }

  gaps
}

fn gaps_of(at: Size, party: Party, menu: Menu) -> List<Gap> {
  claim every gap in result { gap.party == at and is_gap_of(gap, party, menu.dishes) }
  claim every course: Course {
    if has_gap(party, course, menu.dishes) {
      any gap in result { gap.course == course }
    }
  }

  Course.all.filter_map(course => find_gap(at, party, course, menu))
}

fn find_gap(at: Size, party: Party, course: Course, menu: Menu) -> Gap? {
  claim (result is not none) == has_gap(party, course, menu.dishes)
  claim if result is some(gap) {
    gap.party == at and gap.course == course and is_gap_of(gap, party, menu.dishes)
  }

  if course != :main and not menu.dishes.any(dish => dish.course == course) { return none }
  (adults, children) = count_unserved(party, course, menu)
  if adults == 0 and children == 0 { none } else { Gap { party: at, course, adults, children } }
}

// Returns how many of the party's adults, and how many of its children, are served nothing.
fn count_unserved(party: Party, course: Course, menu: Menu) -> (Count, Count) {
  claim result.0
    == if is_served_any(party, :adults, course, menu.dishes) { 0 } else { party.adults }
  claim result.1
    == if is_served_any(party, :children, course, menu.dishes) { 0 } else { party.children }

  var adults = party.adults, children = party.children
  for at, dish in menu.dishes {
    // Each count drops to 0 once a dish is offered to that age, which means that they're served
    // one.
    invariant adults
      == if is_offered_any(menu.dishes[..at], course, party.diner(:adults)) {
        0
      } else {
        party.adults
      }

    invariant children
      == if is_offered_any(menu.dishes[..at], course, party.diner(:children)) {
        0
      } else {
        party.children
      }

    if dish.course != course or not dish.is_edible_with(party.needs) { continue }
    if not menu.offers(at, party.name) { continue }
    if dish.is_for(:adults) { adults = 0 }
    if dish.is_for(:children) { children = 0 }
    if adults == 0 and children == 0 { break }
  }

  (adults, children)
}
