import ./pages { page_for }
import ./samples { dinner, dish, family, feast, needs, party }

test "choices are counted within a course" {
  dishes = [dish("Turkey", :main), dish("Squash", :main, suits: "vegan"), dish("Pie", :dessert)]
  vegan = needs("vegan")
  expect Menu(dishes).choices(:main, Diner { needs: [], age: :adults }).ways == 2
  expect Menu(dishes).choices(:main, Diner { needs: vegan, age: :adults }).ways == 1
  expect Menu(dishes).choices(:dessert, Diner { needs: vegan, age: :adults }).ways == 0
}

test "a dish for one age isn't served to the other" {
  dishes = [
    dish("Turkey", :main),
    Dish { ..dish("Lobster", :main), only_for: :adults, popularity: 2 },
    Dish { ..dish("Macaroni", :main), only_for: :children, popularity: 4 },
  ]
  expect Menu(dishes).choices(:main, Diner { needs: [], age: :adults }).ways == 3
  expect Menu(dishes).choices(:main, Diner { needs: [], age: :children }).ways == 5
}

fn choices_of(name: Str, age: Age, diet: Str = "") -> (Bool, Int) {
  dishes = [
    Dish { ..dish("Turkey", :main, suits: "nut-free"), popularity: 10 },
    Dish {
      ..dish("Lobster", :main),
      reserved_for: ["Theo", "June"],
      popularity: 2,
      only_for: :adults,
    },
    Dish { ..dish("Duck", :main), reserved_for: ["Theo", "Theo"], only_for: :adults },
    Dish { ..dish("Tart", :dessert), reserved_for: ["Raos"] },
  ]
  wanted = needs(diet)
  choices = Menu(dishes).choices(:main, Diner { needs: wanted, age, party: name })
  (choices.is_reserved, choices.ways)
}

test "guests are served just the dishes that are reserved for them in that course" {
  expect choices_of("Theo", :adults) == (true, 3)
  expect choices_of("June", :adults) == (true, 2)
  expect choices_of("Raos", :adults) == (false, 10)
}

test "guests who can have none of their reserved dishes are served the open ones" {
  expect choices_of("Theo", :children) == (false, 10)
  expect choices_of("Theo", :adults, diet: "nut-free") == (false, 10)
}

test "a popular dish takes more of each appetite" {
  menu = [
    Dish { ..dish("Turkey", :main), popularity: 4 },
    dish("Ham", :main, price: 80),
    dish("Lasagna", :main, price: 60, suits: "vegetarian"),
  ]
  page = page_for(dinner([party(30), party(5, diet: "vegetarian")], menu))
  expect page.notes == []
  expect page.trays == [
    "main | Turkey | 20.00 | 10 | 2 | $200.00",
    "main | Ham | 5.00 | 10 | 1 | $80.00",
    "main | Lasagna | 10.00 | 10 | 1 | $60.00",
  ]
  expect page.total() == "$340.00"
  expect page.room == ["no dietary needs | 0 | Turkey", "vegetarian | 0 | Lasagna"]
}

test "a party's adults are served their reserved dishes, and its children an open one" {
  lobster = dish("Lobster", :main, serves: 5, price: 150)
  duck = dish("Duck", :main, serves: 2, price: 50)
  menu = [
    dish("Turkey", :main, serves: 12),
    Dish { ..lobster, reserved_for: ["Head table"], only_for: :adults, popularity: 3 },
    Dish { ..duck, reserved_for: ["Head table"], only_for: :adults },
  ]
  page = page_for(dinner([party(4, 2, name: "Head table"), party(20)], menu))
  expect page.notes == []
  expect page.trays == [
    "main | Turkey | 21.00 | 12 | 2 | $200.00",
    "main | Lobster | 3.00 | 5 | 1 | $150.00",
    "main | Duck | 1.00 | 2 | 1 | $50.00",
  ]
  expect page.total() == "$400.00"
  expect page.room == ["no dietary needs | 3 | Turkey", "joining Head table | 2 | Lobster"]
}

test "those whom the only main isn't reserved for go without" {
  turkey = Dish { ..dish("Turkey", :main), reserved_for: ["Theo", "Theo"] }
  page = page_for(dinner([family, party(1, name: "Theo")], [turkey]))
  expect page.notes == ["WARNING: no main course for Family (8 adults; no dietary needs)"]
  expect page.trays == ["main | Turkey | 1.00 | 10 | 1 | $100.00"]
  expect page.total() == "$100.00"
  expect page.room == ["no dietary needs | 0 | no main course", "joining Theo | 9 | Turkey"]
}

test "the sample is mended by a plate for Theo and a children's dish" {
  plate = dish("Theo's plate", :main, serves: 1, price: 24, suits: "vegan nut-free")
  macaroni = dish("Macaroni", :main, price: 45, suits: "vegetarian nut-free")
  var event = feast()
  event.menu.push(Dish { ..plate, reserved_for: ["Theo"] })
  event.menu.push(Dish { ..macaroni, only_for: :children, popularity: 4 })
  for edit food in event.menu {
    if food.name == "Roast turkey" { food.popularity = 3 }
  }

  page = page_for(event)
  expect page.notes == [
    "Note: no dessert for Aunt June (1 adult; gluten-free)",
    "Note: no dessert for Theo (1 adult; vegan, nut-free)",
  ]
  expect page.trays == [
    "starter | Squash soup | 50.50 | 20 | 3 | $180.00",
    "main | Roast turkey | 31.57 | 15 | 3 | $495.00",
    "main | Chestnut Wellington | 14.39 | 12 | 2 | $240.00",
    "main | Theo's plate | 1.00 | 1 | 1 | $24.00",
    "main | Macaroni | 3.55 | 10 | 1 | $45.00",
    "side | Mashed potatoes | 49.50 | 20 | 3 | $144.00",
    "side | Green beans | 51.50 | 20 | 3 | $127.50",
    "dessert | Pumpkin pie | 48.50 | 8 | 7 | $196.00",
  ]
  expect page.bill[..2] == ["Food | $1,451.50", "Top-up to the $1,500.00 food minimum | $48.50"]
  expect page.total() == "$2,975.83"
  expect page.room == [
    "no dietary needs | 7 | Pumpkin pie",
    "vegetarian | 7 | Pumpkin pie",
    "gluten-free | 8 | Green beans",
    "nut-free, vegan | 0 | no main course",
    "joining Theo | 0 | Theo's plate",
  ]
}
