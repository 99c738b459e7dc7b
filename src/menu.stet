// The dishes that the host has chosen, and who can eat them.
import ./amounts { Count, Positive, Price }
import ./diet { Need, is_met }

pub type Course = starter | main | side | dessert

pub type Popularity = Int where 1 <= it <= 100

pub data Dish {
  name: Text,
  course: Course,
  serves: Positive,  // portions in a tray
  price: Price,      // of a tray
  suits: List<Need> = [],
  is_hot: Bool = false,
  popularity: Popularity = 1,
}

pub spec fn is_safe(dish: Dish, needs: [Need]) -> Bool {
  every need in needs { is_met(need, dish.suits) }
}

pub fn Dish.is_edible_with(self, needs: [Need]) -> Bool {
  claim result == is_safe(self, needs)

  needs.all(need => need.is_met_by(@suits))
}

pub spec fn total_popularity(dishes: [Dish], course: Course, needs: [Need]) -> Int {
  dishes.sum(dish => if dish.course == course and is_safe(dish, needs) {
    dish.popularity
  } else {
    0
  })
}

// Adds up the popularity of the dishes in a course that a guest with these needs can eat.
pub fn count_ways(dishes: [Dish], course: Course, needs: [Need]) -> Count {
  claim result == total_popularity(dishes, course, needs)

  var ways: Count = 0
  for dish in dishes {
    if dish.course == course and dish.is_edible_with(needs) { ways += dish.popularity }
  }

  ways
}
