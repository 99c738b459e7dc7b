import ../catering { Event }
import ./generated { SmallEvent }
import ./model
import ./samples { dish, needs, orders_for, party }

// Twelve adults eat 6 of 10 portions of turkey, 6 of 12 of squash, and 12 of 24 of pie.
fn room_for(diet: Str) -> (Int, Int?) {
  dishes = [
    dish("Turkey", :main),
    dish("Squash", :main, serves: 12, suits: "vegan"),
    dish("Pie", :dessert, serves: 24, suits: "vegan nut-free"),
  ]
  room = room_for_diet(needs(diet), orders_for([party(12)], dishes), Menu(dishes), Appetites {})
  (room.adults, room.first_to_run_out)
}

test "extra guests spread their appetite too, until the first dish is gone" {
  expect room_for("") == (8, 0)
}

test "extra guests only use the dishes that they can eat" { expect room_for("vegan") == (6, 1) }

test "there's no room for guests who would have no main course" {
  expect room_for("nut-free") == (0, none)
}

test "one full tray in any course leaves no room" {
  dishes = [dish("Turkey", :main, serves: 50), dish("Pie", :dessert)]
  room = room_for_diet([], orders_for([party(10)], dishes), Menu(dishes), Appetites {})
  expect (room.adults, room.first_to_run_out) == (0, 1)
}

test "a children's dish doesn't limit extra adults, or count as their main course" {
  macaroni = Dish { ..dish("Macaroni", :main, serves: 1), only_for: :children }
  dishes = [macaroni, dish("Turkey", :main)]
  orders = orders_for([party(2, 4)], dishes)
  room = room_for_diet([], orders, Menu(dishes), Appetites {})
  expect (room.adults, room.first_to_run_out) == (7, 1)
  expect room_for_diet([], orders[..1], Menu(dishes[..1]), Appetites {}).first_to_run_out is none
}

// The extra adults join the party at this position, or else come as a new one.
fn trays_with_more(take event: Event, room: Room, party_at: Int?, adults: Int) -> List<Int> {
  if party_at is some(at) {
    event.guests[at].adults += adults
  } else if adults > 0 {
    event.guests.push(Party { name: "More", adults, needs: room.needs })
  }

  catering.quote(event).orders.map(order => order.trays)
}

test "the extra guests need no other tray, and one more does" (small: SmallEvent) {
  event = each(small, SmallEvent { ..small, minimum_coins: 0 }).event()
  for room in catering.quote(event).room {
    full = room.first_to_run_out else continue
    var places: List<Int?> = [room.joining]
    for at, party in event.guests {
      is_open = not small.menu.any(food => small.owners(food).has(at))
      if room.joining is none and is_open and party.needs.sorted() == room.needs { places.push(at) }
    }

    trays = trays_with_more(event, room, none, 0)
    for place in places {
      expect trays_with_more(event, room, place, room.adults) == trays
      expect trays_with_more(event, room, place, room.adults + 1)[full] > trays[full]
    }
  }
}

test "the rows for diets are followed by one for each named party, in order" (small: SmallEvent) {
  event = small.event()
  var expected: List<Int?> = List.filled(list_diets(event.guests).size, none)
  for at in 0..small.guests.size {
    if small.menu.any(food => small.owners(food).has(at)) { expected.push(at) }
  }

  rows = catering.quote(event).room
  expect rows.size == expected.size
  for at, room in rows {
    expect room.joining == expected[at]
    if room.joining is some(party_at) {
      expect room.needs == event.guests[party_at].needs
      expect (room.first_to_run_out is none)
        == model.served(small, party_at, :adults, :main).is_empty()
    }
  }
}
