// The dishes that the host has chosen, and who can eat them.
import json { Json }
import ./amounts { Positive, Price }
import ./diet { Need, is_met }

pub type Course = starter | main | side | dessert

pub type Age = adults | children
pub type Popularity = Int where 1 <= it <= 100
pub type PartyNames = List<Text> where not it.is_empty(), "can't be empty"
pub type FillLimit = Int where 1 <= it <= 1000

pub data Dish {
  name: Text,
  course: Course,
  serves: Positive,  // portions in a tray
  price: Price,      // of a tray
  suits: List<Need> = [],
  is_hot: Bool = false,
  popularity: Popularity = 1,
  only_for: Age? = none,             // none if it's for both
  reserved_for: PartyNames? = none,  // none if it's open to all parties
  fill_to: FillLimit? = none,        // the most trays in all that the top-up may bring it up to
}

// A null is refused, since reading it as "for everyone" would hide a setting that was lost.
pub Dish is Json { null_is_none = false }

pub spec fn without_fill_to(dish: Dish) -> Dish { Dish { ..dish, fill_to: none } }

pub spec fn is_safe(dish: Dish, needs: [Need]) -> Bool {
  every need in needs { is_met(need, dish.suits) }
}

pub fn Dish.is_edible_with(self, needs: [Need]) -> Bool {
  claim result == is_safe(self, needs)

  needs.all(need => need.is_met_by(@suits))
}

pub spec fn is_for_age(dish: Dish, age: Age?) -> Bool {
  dish.only_for is none or dish.only_for == age
}

// An age of none asks whether it's for both.
pub fn Dish.is_for(self, age: Age?) -> Bool {
  claim result == is_for_age(self, age)

  only = @only_for else return true
  age == only
}

pub spec fn is_reserved_for(dish: Dish, party: Str?) -> Bool {
  dish.reserved_for is some(names) and party is some(name) and names.has(name)
}

internal fn Dish.reserved_names(self) -> [Text] {
  if @reserved_for is some(names) { names } else { [] }
}
