import ./guests { Appetites }
import ./pages { page_for }
import ./samples { dinner, dish, party }

fn gaps_for(parties: [Party], dishes: [Dish]) -> List<Gap> {
  find_gaps(Meal(parties, dishes, Appetites {}))
}

test "a guest who can eat no main is flagged, whatever else they can eat" {
  dishes = [dish("Turkey", :main), dish("Beans", :side, suits: "vegan")]
  expect gaps_for([party(9), party(0, 1, diet: "vegan")], dishes)
    == [Gap { party: 1, course: :main, adults: 0, children: 1 }]
}

test "two mains that each meet one of two needs leave the guest without" {
  dishes = [dish("Lasagna", :main, suits: "vegetarian"), dish("Ham", :main, suits: "gluten-free")]
  expect gaps_for([party(1, diet: "vegetarian gluten-free")], dishes)
    == [Gap { party: 0, course: :main, adults: 1, children: 0 }]
}

test "an empty menu leaves everyone without a main, and misses no other course" {
  expect gaps_for([party(1), party(2)], []) == [
    Gap { party: 0, course: :main, adults: 1, children: 0 },
    Gap { party: 1, course: :main, adults: 2, children: 0 },
  ]
}

test "a course that's served to others is a gap too" {
  dishes = [dish("Squash", :main, suits: "vegan"), dish("Pie", :dessert)]
  expect gaps_for([party(2, diet: "vegan")], dishes)
    == [Gap { party: 0, course: :dessert, adults: 2, children: 0 }]
}

test "a party is never flagged for an age that it has nobody of" {
  dishes = [Dish { ..dish("Lobster", :main), only_for: :adults }]
  expect gaps_for([party(2), party(2, 3)], dishes)
    == [Gap { party: 1, course: :main, adults: 0, children: 3 }]
  expect gaps_for([party(0, 3)], [Dish { ..dishes[0], only_for: :children }]) == []
}

test "a warning or a note counts only those who go without" {
  menu = [
    Dish { ..dish("Macaroni", :main, price: 45), only_for: :children },
    Dish { ..dish("Rum cake", :dessert, serves: 8, price: 30), only_for: :adults },
  ]
  page = page_for(dinner([party(2, 3, name: "Lees")], menu))
  expect page.notes == [
    "WARNING: no main course for Lees (2 adults; no dietary needs)",
    "Note: no dessert for Lees (3 children; no dietary needs)",
  ]
  expect page.trays
    == ["main | Macaroni | 1.50 | 10 | 1 | $45.00", "dessert | Rum cake | 2.00 | 8 | 1 | $30.00"]
  expect page.total() == "$75.00"
  expect page.room == ["no dietary needs | 0 | no main course"]
}

test "guests who go without one course eat no more of another" {
  jelly = Dish { ..dish("Wine jelly", :dessert, price: 30), only_for: :adults }
  page = page_for(dinner([party(0, 10, name: "Kids")], [dish("Turkey", :main, serves: 50), jelly]))
  expect page.notes == ["Note: no dessert for Kids (10 children; no dietary needs)"]
  expect page.trays
    == ["main | Turkey | 5.00 | 50 | 1 | $100.00", "dessert | Wine jelly | 0.00 | 10 | 0 | $0.00"]
  expect page.total() == "$100.00"
  expect page.room == ["no dietary needs | 0 | Wine jelly"]
}
