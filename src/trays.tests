import ../catering
import ./generated { SmallEvent }
import ./model
import ./pages { page_for }
import ./samples { dinner, dish, family, orders_for, party }

fn summary(parties: [Party], dishes: [Dish]) -> Text {
  orders = orders_for(parties, dishes)
  orders.map(order => "{order.dish.name} {order.portions} in {order.trays}").join(", ")
}

test "an appetite is spread over the dishes that the guest can eat" {
  dishes = [dish("Turkey", :main), dish("Squash", :main, suits: "vegan")]
  expect summary([party(18, 4), party(3, diet: "vegan")], dishes)
    == "Turkey 10.00 in 1, Squash 13.00 in 2"
}

test "each course is spread by itself" {
  dishes = [dish("Pie", :dessert), dish("Turkey", :main), dish("Cake", :dessert)]
  expect summary([party(15)], dishes) == "Pie 7.50 in 1, Turkey 15.00 in 2, Cake 7.50 in 1"
}

test "a dish that nobody can eat isn't ordered, and a guest with no dish adds to none" {
  dishes = [dish("Turkey", :main), dish("Squash", :main, suits: "vegan")]
  expect summary([party(2, diet: "vegan"), party(50, diet: "nut-free")], dishes)
    == "Turkey 0.00 in 0, Squash 2.00 in 1"
}

test "listing guests one at a time buys the same trays" {
  dishes = [dish("A", :main), dish("B", :main), dish("C", :main)]
  expect summary(List.filled(30, party(1)), dishes) == "A 10.00 in 1, B 10.00 in 1, C 10.00 in 1"
}

test "an order says whose shares it holds" {
  dishes = [dish("Turkey", :main), dish("Squash", :main, suits: "vegan")]
  orders = orders_for([party(3, diet: "vegan"), party(8)], dishes)
  expect orders[0].shares == [Share { party: 1, appetite: 8, ways: 2 }]
  expect orders[1].shares
    == [Share { party: 0, appetite: 3, ways: 1 }, Share { party: 1, appetite: 8, ways: 2 }]
}

test "adults and children each spread their appetite over their own dishes" {
  dishes = [dish("Turkey", :main), Dish { ..dish("Macaroni", :main), only_for: :children }]
  orders = orders_for([party(3, 4), party(1)], dishes)
  children = Share { party: 0, age: :children, appetite: 2, ways: 2 }
  expect orders[1].shares == [children]
  expect orders[0].shares == [
    Share { party: 0, age: :adults, appetite: 3, ways: 1 },
    children,
    Share { party: 1, age: :adults, appetite: 1, ways: 1 },
  ]
}

test "a dish that's listed twice is two dishes" {
  page = page_for(dinner([family], [dish("Turkey", :main), dish("Turkey", :main)]))
  row = "main | Turkey | 4.00 | 10 | 1 | $100.00"
  expect page.trays == [row, row]
  expect page.total() == "$200.00"
  expect page.room == ["no dietary needs | 12 | Turkey"]
}

test "trays and flags match a plain model" (small: SmallEvent) {
  quoted = catering.quote(small.event())
  expect quoted.orders.map(order => order.trays - order.extra_trays) == model.needed_trays(small)
  expect quoted.is_anyone_unfed() == model.is_anyone_unfed(small)
}
