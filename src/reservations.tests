import ./menu { PartyNames }
import ./samples { dish }

fn parties_named(names: Str) -> List<Party> { names.words().map(name => Party { name, adults: 1 }) }

fn reserved(names: PartyNames) -> Dish { Dish { ..dish("Risotto", :main), reserved_for: names } }

test "named parties are found once each, in the guest list's order" {
  dishes = [reserved(["Theo", "June", "Theo"]), dish("Ham", :main), reserved(["June"])]
  expect find_named(parties_named("June Family Family Theo"), dishes) == [0, 3]
}

test "a name has to match a party exactly" {
  name = each("theo", "Theo ", "The", "")
  expect find_named(parties_named("June Theo"), [
    dish("Ham", :main),
    reserved(["June", "June", name]),
  ]) fails BadReservation { dish: 1, position: 2, matches: 0, .. }
}

test "a name can't match two parties" {
  expect find_named(parties_named("Theo June Theo"), [reserved(["Theo"])]) fails BadReservation {
    dish: 0,
    position: 0,
    name: "Theo",
    matches: 2,
  }
}
