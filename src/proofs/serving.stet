// Shows when two diners are served the same, and when one is served anything.
part of serving

pub proof fn served_alike(dishes: [Dish], course: Course, diner: Diner, other: Diner) {
  require every dish in dishes {
    if dish.course == course {
      is_suitable(dish, diner) == is_suitable(dish, other)
        and is_reserved_for(dish, diner.party) == is_reserved_for(dish, other.party)
    }
  }

  claim has_own_dish(dishes, course, diner) == has_own_dish(dishes, course, other)
  claim every dish in dishes {
    if dish.course == course {
      is_served(dish, dishes, diner) == is_served(dish, dishes, other)
    }
  }

  claim total_popularity(dishes, course, diner) == total_popularity(dishes, course, other)
}

pub proof fn served_dish_counts(dish: Dish, dishes: [Dish], diner: Diner) {
  require dishes.has(dish), is_served(dish, dishes, diner)
  claim dish.popularity <= total_popularity(dishes, dish.course, diner)
}

// Some suitable dish in the course is either open or reserved for the diner's party.
pub spec fn is_offered_any(dishes: [Dish], course: Course, diner: Diner) -> Bool {
  any dish in dishes {
    dish.course == course
      and is_suitable(dish, diner)
      and (dish.reserved_for is none or is_reserved_for(dish, diner.party))
  }
}

pub proof fn offered_means_served(dishes: [Dish], course: Course, diner: Diner) {
  claim is_offered_any(dishes, course, diner)
    == any dish in dishes { dish.course == course and is_served(dish, dishes, diner) }
}
