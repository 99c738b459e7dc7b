// Which of a course's dishes a guest is served.
import ./amounts { Count }
import ./diet { Need }
import ./menu { Age, Course, Dish, is_for_age, is_safe }

// All that decides what a guest is served.
pub data Diner {
  needs: [Need],
  age: Age?,  // none for a whole party, in a course that makes no difference between ages
}

pub spec fn is_served(dish: Dish, diner: Diner) -> Bool {
  is_safe(dish, diner.needs) and is_for_age(dish, diner.age)
}

pub spec fn total_popularity(dishes: [Dish], course: Course, diner: Diner) -> Int {
  dishes.sum(dish => if dish.course == course and is_served(dish, diner) {
    dish.popularity
  } else {
    0
  })
}

pub fn Diner.can_have(self, dish: Dish) -> Bool {
  claim result == is_served(dish, self)

  dish.is_for(@age) and dish.is_edible_with(@needs)
}

// Adds up the popularity of the dishes in a course that the diner is served.
pub fn count_ways(dishes: [Dish], course: Course, diner: Diner) -> Count {
  claim result == total_popularity(dishes, course, diner)

  var ways: Count = 0
  for dish in dishes {
    if dish.course == course and diner.can_have(dish) { ways += dish.popularity }
  }

  ways
}
