// Finds the guests whom the menu leaves out.
import ./guests { Party }
import ./menu { Course, Dish, count_ways, is_safe }

// A course in which a party has nothing to eat.
pub data Gap {
  party: Size,  // its position in the guest list
  course: Course,
}

// Everyone needs a main course, even if the menu has none. Any other course is only missed if it's
// served.
pub spec fn goes_without(party: Party, course: Course, dishes: [Dish]) -> Bool {
  (course == :main or any dish in dishes { dish.course == course })
    and not any dish in dishes { dish.course == course and is_safe(dish, party.needs) }
}

// Returns the gaps in the order of the guest list.
pub fn find_gaps(parties: [Party], dishes: [Dish]) -> List<Gap> {
  claim every gap in result {
    gap.party < parties.size and goes_without(parties[gap.party], gap.course, dishes)
  }

  claim every at, party in parties {
    every course: Course {
      result.has(Gap { party: at, course }) == goes_without(party, course, dishes)
    }
  }

  var gaps = List<Gap>()
  for at, party in parties {
    for course in missed_courses(party, dishes) { gaps.push(Gap { party: at, course }) }
  }

  gaps
}

fn missed_courses(party: Party, dishes: [Dish]) -> List<Course> {
  claim every course: Course { result.has(course) == goes_without(party, course, dishes) }

  Course.all.filter(course => {
    is_expected = course == :main or dishes.any(dish => dish.course == course)
    is_expected and count_ways(dishes, course, party.needs) == 0
  })
}
