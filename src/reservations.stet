// Matches the names that dishes are reserved for with the guest list.
import ./amounts { Count }
import ./guests { Party }
import ./menu { Dish, is_reserved_for, is_safe }
import ./serving { Menu }

// A name in a dish's `reserved_for` that matches no party, or more than one.
pub data BadReservation {
  dish: Size,      // its position in the menu
  position: Size,  // the name's, in `reserved_for`
  name: Text,
  matches: Count,  // how many parties have that name
}

pub BadReservation is Shown {
  fn text(self) -> LogLine {
    place: Text = "menu[{@dish}].reserved_for[{@position}]"
    if @matches == 0 {
      "{place}: no party is named {@name}"
    } else {
      "{place}: more than one party is named {@name}"
    }
  }
}

pub spec fn are_valid_reservations(parties: [Party], dishes: [Dish]) -> Bool {
  every dish in dishes {
    if dish.reserved_for is some(names) {
      every name in names { parties.count(party => party.name == name) == 1 }
    }
  }
}

pub spec fn is_named(party: Party, dishes: [Dish]) -> Bool {
  any dish in dishes { is_reserved_for(dish, party.name) }
}

// Returns the positions of the parties that some dish names, in order. Other parties may share a
// name.
pub fn find_named(parties: [Party], dishes: [Dish]) -> List<Size> fails BadReservation {
  claim succeeds == are_valid_reservations(parties, dishes)
  claim if succeeds {
    (every at in result { at < parties.size })
      and every at, party in parties { result.has(at) == is_named(party, dishes) }
  }

  listed = listed_names(dishes)
  var named = List<Size>(), counts = Map<Text, Int>()
  for at, party in parties {
    invariant every each in named { each < at }
    invariant every name: Text {
      (counts.get(name) else 0)
        == if listed.has(name) { parties[..at].count(done => done.name == name) } else { 0 }
    }

    if not listed.has(party.name) { continue }
    named.push(at)
    counts.increment(party.name)
  }

  for at, dish in dishes {
    for position, name in dish.reserved_names() {
      matches = counts.get(name) else 0
      prove is_reserved_for(dish, name) and listed.has(name)
      prove matches == parties.count(party => party.name == name)
      if matches != 1 { fail BadReservation { dish: at, position, name, matches } }
    }
  }

  named
}

fn listed_names(dishes: [Dish]) -> Set<Text> {
  claim every name: Text {
    result.has(name) == any dish in dishes { is_reserved_for(dish, name) }
  }

  var listed = Set<Text>()
  for dish in dishes { listed.extend(dish.reserved_names()) }

  listed
}

// A dish that's reserved for a party whose needs it doesn't meet. They aren't served it.
pub data Clash {
  dish: Size,   // its position in the menu
  party: Size,  // its position in the guest list
}

pub spec fn is_clash(dish: Dish, party: Party) -> Bool {
  is_reserved_for(dish, party.name) and not is_safe(dish, party.needs)
}

// Returns the clashes in the menu's order, and then the guest list's.
pub fn find_clashes(parties: [Party], menu: Menu) -> List<Clash> {
  claim every clash in result {
    clash.dish < menu.dishes.size
      and clash.party < parties.size
      and is_clash(menu.dishes[clash.dish], parties[clash.party])
  }

  claim every dish_at, dish in menu.dishes {
    every at, party in parties {
      if is_clash(dish, party) { result.has(Clash { dish: dish_at, party: at }) }
    }
  }

  var clashes = List<Clash>()
  for dish_at, dish in menu.dishes {
    if dish.reserved_for is none { continue }
    for at, party in parties {
      if menu.has_reservation(dish_at, party.name) and not dish.is_edible_with(party.needs) {
        clashes.push(Clash { dish: dish_at, party: at })
      }
    }
  }

  clashes
}
