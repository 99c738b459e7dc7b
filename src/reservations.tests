import ./menu { PartyNames }
import ./samples { dish, needs }

fn parties_named(names: Str) -> List<Party> { names.words().map(name => Party { name, adults: 1 }) }

fn reserved(names: PartyNames) -> Dish { Dish { ..dish("Risotto", :main), reserved_for: names } }

test "named parties are found once each, in the guest list's order" {
  dishes = [reserved(["Theo", "June", "Theo"]), dish("Ham", :main), reserved(["June"])]
  expect find_named(parties_named("June Family Family Theo"), dishes) == [0, 3]
}

test "a name has to match a party exactly" {
  name = each("theo", "Theo ", "The", "")
  expect find_named(parties_named("June Theo"), [
    dish("Ham", :main),
    reserved(["June", "June", name]),
  ]) fails BadReservation { dish: 1, position: 2, matches: 0, .. }
}

test "a name can't match two parties" {
  expect find_named(parties_named("Theo June Theo"), [reserved(["Theo"])]) fails BadReservation {
    dish: 0,
    position: 0,
    name: "Theo",
    matches: 2,
  }
}

test "a clash is about needs, whatever age the dish is for" {
  parties = [Party { name: "Theo", adults: 1, needs: needs("vegan") }]
  for_children = Dish { ..reserved(["Theo"]), only_for: :children }
  dishes = [Dish { ..for_children, suits: needs("vegan") }, for_children, dish("Ham", :main)]
  expect find_clashes(parties, Menu(dishes)) == [Clash { dish: 1, party: 0 }]
}
