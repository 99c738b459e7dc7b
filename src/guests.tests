import ./amounts { TooLarge }
import ./samples { needs, party }

test "unless it's set, an adult eats one portion of each course, and a child half" {
  expect party(4, 3).appetite(none, each(Course.all), Appetites {}) == 5.5
}

test "each course has its own helping, and a child eats a part of it" {
  appetites = Appetites { starter: 0.5, main: 1.25, side: 2, dessert: 3, child: 0.75 }
  expect Course.all.map(course => party(1, 1).appetite(none, course, appetites))
    == [0.875, 2.1875, 3.5, 5.25]
}

test "a party's adults and its children can be counted apart" {
  expect party(4, 3).appetite(:adults, :main, Appetites {}) == 4
  expect party(4, 3).appetite(:children, :main, Appetites {}) == 1.5
}

test "an appetite that's too large to count is refused" {
  expect party(Int.max_value()).appetite(none, :main, Appetites {}) fails TooLarge {}
}

test "the headcount covers every party" {
  headcount = Headcount.of([party(4, 3), party(0, 2, "vegan"), party(1)])
  expect headcount == Headcount { adults: 5, children: 5 }
  expect headcount.guests() == 10
}

test "a diet is listed once, however its needs are ordered or repeated" {
  parties = [party(1, diet: "vegan halal"), party(1, diet: "halal vegan halal"), party(1)]
  expect list_diets(parties) == [needs(""), needs("halal vegan")]
}
