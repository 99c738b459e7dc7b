import ./samples { dish, needs, party }
import ./trays { order_trays }

// Twelve adults eat 6 of 10 portions of turkey, 6 of 12 of squash, and 12 of 24 of pie.
fn room_for(diet: Str) -> (Int, Int?) {
  dishes = [
    dish("Turkey", :main),
    dish("Squash", :main, serves: 12, suits: "vegan"),
    dish("Pie", :dessert, serves: 24, suits: "vegan nut-free"),
  ]
  room = room_for_diet(
    needs(diet),
    order_trays([party(12)], Menu(dishes), Appetites {}),
    Menu(dishes),
    Appetites {},
  )
  (room.adults, room.first_to_run_out)
}

test "extra guests spread their appetite too, until the first dish is gone" {
  expect room_for("") == (8, 0)
}

test "extra guests only use the dishes that they can eat" { expect room_for("vegan") == (6, 1) }

test "there's no room for guests who would have no main course" {
  expect room_for("nut-free") == (0, none)
}

test "one full tray in any course leaves no room" {
  dishes = [dish("Turkey", :main, serves: 50), dish("Pie", :dessert)]
  room = room_for_diet(
    [],
    order_trays([party(10)], Menu(dishes), Appetites {}),
    Menu(dishes),
    Appetites {},
  )
  expect (room.adults, room.first_to_run_out) == (0, 1)
}

test "a children's dish doesn't limit extra adults, or count as their main course" {
  macaroni = Dish { ..dish("Macaroni", :main, serves: 1), only_for: :children }
  dishes = [macaroni, dish("Turkey", :main)]
  orders = order_trays([party(2, 4)], Menu(dishes), Appetites {})
  room = room_for_diet([], orders, Menu(dishes), Appetites {})
  expect (room.adults, room.first_to_run_out) == (7, 1)
  expect room_for_diet([], orders[..1], Menu(dishes[..1]), Appetites {}).first_to_run_out is none
}
