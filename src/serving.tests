import ./samples { dish, needs }

test "choices are counted within a course" {
  dishes = [dish("Turkey", :main), dish("Squash", :main, suits: "vegan"), dish("Pie", :dessert)]
  vegan = needs("vegan")
  expect Menu(dishes).serving(:main, Diner { needs: [], age: :adults }).ways == 2
  expect Menu(dishes).serving(:main, Diner { needs: vegan, age: :adults }).ways == 1
  expect Menu(dishes).serving(:dessert, Diner { needs: vegan, age: :adults }).ways == 0
}

test "a dish for one age isn't served to the other" {
  dishes = [
    dish("Turkey", :main),
    Dish { ..dish("Lobster", :main), only_for: :adults, popularity: 2 },
    Dish { ..dish("Macaroni", :main), only_for: :children, popularity: 4 },
  ]
  expect Menu(dishes).serving(:main, Diner { needs: [], age: :adults }).ways == 3
  expect Menu(dishes).serving(:main, Diner { needs: [], age: :children }).ways == 5
}

fn serving_of(name: Str, age: Age, diet: Str = "") -> (Bool, Int) {
  dishes = [
    Dish { ..dish("Turkey", :main, suits: "nut-free"), popularity: 10 },
    Dish {
      ..dish("Lobster", :main),
      reserved_for: ["Theo", "June"],
      popularity: 2,
      only_for: :adults,
    },
    Dish { ..dish("Duck", :main), reserved_for: ["Theo", "Theo"], only_for: :adults },
    Dish { ..dish("Tart", :dessert), reserved_for: ["Raos"] },
  ]
  wanted = needs(diet)
  serving = Menu(dishes).serving(:main, Diner { needs: wanted, age, party: name })
  (serving.is_reserved, serving.ways)
}

test "guests are served just the dishes that are reserved for them in that course" {
  expect serving_of("Theo", :adults) == (true, 3)
  expect serving_of("June", :adults) == (true, 2)
  expect serving_of("Raos", :adults) == (false, 10)
}

test "guests who can have none of their reserved dishes are served the open ones" {
  expect serving_of("Theo", :children) == (false, 10)
  expect serving_of("Theo", :adults, diet: "nut-free") == (false, 10)
}
