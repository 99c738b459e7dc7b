// Which of a course's dishes a guest is served. `Menu.choices` looks at the whole course, to see
// whether they get reserved dishes or open ones. Given that, `Menu.is_served` answers for one dish.
import ./amounts { Count }
import ./diet { Need }
import ./menu { Age, Course, Dish, is_for_age, is_reserved_for, is_safe }

// All that decides what a guest is served.
pub data Diner {
  needs: [Need],
  age: Age?,           // none for a whole party, in a course that makes no difference between ages
  party: Str? = none,  // its name, or none for a guest whom no dish names
}

pub spec fn is_suitable(dish: Dish, diner: Diner) -> Bool {
  is_safe(dish, diner.needs) and is_for_age(dish, diner.age)
}

pub spec fn has_own_dish(dishes: [Dish], course: Course, diner: Diner) -> Bool {
  any dish in dishes {
    dish.course == course and is_suitable(dish, diner) and is_reserved_for(dish, diner.party)
  }
}

// If any of a course's suitable dishes are reserved for the diner's party, they're served just
// those. Otherwise they're served the ones that aren't reserved.
pub spec fn is_served(dish: Dish, dishes: [Dish], diner: Diner) -> Bool {
  is_suitable(dish, diner)
    and if has_own_dish(dishes, dish.course, diner) {
      is_reserved_for(dish, diner.party)
    } else {
      dish.reserved_for is none
    }
}

// No dish in the course is for just one age, so a party's adults and children are served alike.
pub spec fn ignores_age(dishes: [Dish], course: Course) -> Bool {
  every dish in dishes { dish.course != course or dish.only_for is none }
}

pub spec fn total_popularity(dishes: [Dish], course: Course, diner: Diner) -> Int {
  dishes.sum(dish => if dish.course == course and is_served(dish, dishes, diner) {
    dish.popularity
  } else {
    0
  })
}

// The dishes, each with a set of the names that it's reserved for. One dish may name every party,
// so searching its list for each of them would be too slow.
pub type Menu { pub readonly dishes: [Dish], names: List<Set<Text>> }
  claim @names.size == @dishes.size
  claim every at, dish in @dishes {
    every name: Text { @names[at].has(name) == is_reserved_for(dish, name) }
  }

pub fn Menu.new(dishes: [Dish]) -> Menu {
  claim result.dishes == dishes

  Menu { dishes, names: dishes.map(dish => Set.of(dish.reserved_names())) }
}

pub fn Menu.has_reservation(self, at: Size, party: Str?) -> Bool {
  require at < @dishes.size
  claim result == is_reserved_for(@dishes[at], party)

  @dishes[at].reserved_for is not none and party is some(name) and @names[at].has(name)
}

// What a diner is served in one course.
pub data Choices {
  is_reserved: Bool,  // whether it's the dishes that are reserved for them, or the open ones
  ways: Count,        // the total popularity of those, which is 0 if they're served nothing
}

pub fn Menu.choices(self, course: Course, diner: Diner) -> Choices {
  claim result.is_reserved == has_own_dish(@dishes, course, diner)
  claim result.ways == total_popularity(@dishes, course, diner)

  var reserved: Count = 0, open: Count = 0
  for at, dish in @dishes {
    if dish.course != course or not @is_allowed(at, diner) { continue }
    if dish.reserved_for is none { open += dish.popularity } else { reserved += dish.popularity }
  }

  Choices { is_reserved: reserved > 0, ways: if reserved > 0 { reserved } else { open } }
}

// `is_reserved` comes from the diner's choices in the dish's course.
pub fn Menu.is_served(self, at: Size, diner: Diner, is_reserved: Bool) -> Bool {
  require at < @dishes.size
  claim if is_reserved == has_own_dish(@dishes, @dishes[at].course, diner) {
    result == is_served(@dishes[at], @dishes, diner)
  }

  (@dishes[at].reserved_for is not none) == is_reserved and @is_allowed(at, diner)
}

// The dish suits the diner's age and needs, and isn't reserved only for others. An open dish that's
// allowed still isn't served if a reserved one is.
fn Menu.is_allowed(self, at: Size, diner: Diner) -> Bool {
  require at < @dishes.size

  dish = @dishes[at]
  dish.is_for(diner.age)
    and (dish.reserved_for is none or @has_reservation(at, diner.party))
    and dish.is_edible_with(diner.needs)
}
