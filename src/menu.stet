// The dishes that the host has chosen, and who can eat them.
import ./amounts { Positive, Price }
import ./diet { Need, is_met }

pub type Course = starter | main | side | dessert

pub data Dish {
  name: Text,
  course: Course,
  serves: Positive,  // portions in a tray
  price: Price,      // of a tray
  suits: List<Need> = [],
  is_hot: Bool = false,
}

pub spec fn is_safe(dish: Dish, needs: [Need]) -> Bool {
  every need in needs { is_met(need, dish.suits) }
}

pub fn Dish.is_edible_with(self, needs: [Need]) -> Bool {
  claim result == is_safe(self, needs)

  needs.all(need => need.is_met_by(@suits))
}

pub spec fn safe_count(dishes: [Dish], course: Course, needs: [Need]) -> Int {
  dishes.count(dish => dish.course == course and is_safe(dish, needs))
}

// Counts the dishes in a course that a guest with these needs can eat.
pub fn count_choices(dishes: [Dish], course: Course, needs: [Need]) -> Size {
  claim result == safe_count(dishes, course, needs)

  dishes.count(dish => dish.course == course and dish.is_edible_with(needs))
}
