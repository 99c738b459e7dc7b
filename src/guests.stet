// Who is coming, and how much they eat.
import ./amounts { Count, TooLarge, plus, times, total }
import ./diet { Need, is_same_diet }
import ./menu { Age, Course }
import ./portions { Appetite }
import ./serving { Diner }

// One or more guests who all have the same dietary needs.
pub data Party { name: Text, adults: Count = 0, children: Count = 0, needs: List<Need> = [] }
  where adults > 0 or children > 0, "needs at least one adult or child"

// An age of none means the whole party, here and below.
pub spec fn count_of(party: Party, age: Age?) -> Int {
  (if age == :children { 0 } else { party.adults })
    + if age == :adults { 0 } else { party.children }
}

internal fn Party.has_any(self, age: Age?) -> Bool {
  claim result == (count_of(self, age) > 0)

  (age != :children and @adults > 0) or (age != :adults and @children > 0)
}

internal fn Party.diner(self, age: Age?) -> Diner { Diner { needs: @needs, age, party: @name } }

pub data Headcount { adults: Count, children: Count }

pub fn Headcount.of(parties: [Party]) -> Headcount fails TooLarge {
  claim if succeeds { result.adults == parties.sum(party => party.adults) }
  claim if succeeds { result.children == parties.sum(party => party.children) }

  Headcount {
    adults: total(parties, party => party.adults),
    children: total(parties, party => party.children),
  }
}

pub fn Headcount.guests(self) -> Count fails TooLarge { plus(@adults, @children) }

// Returns each different set of needs once, beginning with the empty one.
pub fn list_diets(parties: [Party]) -> List<List<Need>> {
  claim result.size > 0 and result[0].is_empty()
  claim every party in parties {
    any diet in result { is_same_diet(diet, party.needs) }
  }

  claim every diet in result {
    diet.is_empty() or any party in parties { is_same_diet(diet, party.needs) }
  }

  var diets = Set<List<Need>>()
  _ = diets.add([])
  for at, party in parties {
    invariant diets.keys().size > 0 and diets.keys()[0].is_empty()
    invariant every done in parties[..at] { diets.has(diet_of(done)) }
    invariant every diet in diets {
      diet.is_empty() or any done in parties { diet == diet_of(done) }
    }

    _ = diets.add(diet_of(party))
  }

  diets.keys()
}

fn diet_of(party: Party) -> List<Need> {
  claim is_same_diet(result, party.needs)

  var needs = party.needs.sorted()
  needs.dedup()
  needs
}

pub type Helping = Decimal(2) where it > 0

// How many portions an adult eats in each course.
pub data Appetites {
  starter: Helping = 1,
  main: Helping = 1,
  side: Helping = 1,
  dessert: Helping = 1,
  child: Helping = 0.5,  // how much of an adult's helping a child eats
}

pub fn Appetites.of_adult(self, course: Course) -> Helping {
  // The claims about portions call this too, so they wouldn't notice a mixed-up course.
  claim if course == :starter { result == @starter }
  claim if course == :main { result == @main }
  claim if course == :side { result == @side }
  claim if course == :dessert { result == @dessert }

  match course {
    :starter => @starter
    :main => @main
    :side => @side
    :dessert => @dessert
  }
}

// This is in ten-thousandths of a portion, as an Appetite's units are.
pub spec fn units_eaten(party: Party, age: Age?, course: Course, appetites: Appetites) -> Int {
  helping = appetites.of_adult(course).units
  by_adults = party.adults * 100 * helping
  by_children = party.children * appetites.child.units * helping
  match age {
    some(:adults) => by_adults
    some(:children) => by_children
    none => by_adults + by_children
  }
}

internal fn Party.appetite(self, age: Age?, course: Course, appetites: Appetites) -> Appetite {
  claim fails == (units_eaten(self, age, course, appetites) > Int.max_value())
  claim if succeeds { result.units == units_eaten(self, age, course, appetites) }

  adults = if age == :children { 0 } else { @adults }
  children = if age == :adults { 0 } else { @children }
  hundredths_of_adults = plus(times(adults, 100), times(children, appetites.child.units))
  Appetite.units(times(hundredths_of_adults, appetites.of_adult(course).units))
}
