import ./samples { dish, needs }

test "choices are counted within a course" {
  dishes = [dish("Turkey", :main), dish("Squash", :main, suits: "vegan"), dish("Pie", :dessert)]
  vegan = needs("vegan")
  expect count_ways(dishes, :main, Diner { needs: [], age: :adults }) == 2
  expect count_ways(dishes, :main, Diner { needs: vegan, age: :adults }) == 1
  expect count_ways(dishes, :dessert, Diner { needs: vegan, age: :adults }) == 0
}

test "a dish for one age isn't served to the other" {
  dishes = [
    dish("Turkey", :main),
    Dish { ..dish("Lobster", :main), only_for: :adults, popularity: 2 },
    Dish { ..dish("Macaroni", :main), only_for: :children, popularity: 4 },
  ]
  expect count_ways(dishes, :main, Diner { needs: [], age: :adults }) == 3
  expect count_ways(dishes, :main, Diner { needs: [], age: :children }) == 5
}
