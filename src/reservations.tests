import ./menu { PartyNames }
import ./pages { page_for }
import ./samples { dinner, dish, family, needs, party }

fn parties_named(names: Str) -> List<Party> { names.words().map(name => Party { name, adults: 1 }) }

fn reserved(names: PartyNames) -> Dish { Dish { ..dish("Risotto", :main), reserved_for: names } }

test "named parties are found once each, in the guest list's order" {
  dishes = [reserved(["Theo", "June", "Theo"]), dish("Ham", :main), reserved(["June"])]
  expect find_named(parties_named("June Family Family Theo"), dishes) == [0, 3]
}

test "a name has to match a party exactly" {
  name = each("theo", "Theo ", "The", "")
  expect find_named(parties_named("June Theo"), [
    dish("Ham", :main),
    reserved(["June", "June", name]),
  ]) fails BadReservation { dish: 1, position: 2, matches: 0, .. }
}

test "a name can't match two parties" {
  expect find_named(parties_named("Theo June Theo"), [reserved(["Theo"])]) fails BadReservation {
    dish: 0,
    position: 0,
    name: "Theo",
    matches: 2,
  }
}

test "a clash is about needs, whatever age the dish is for" {
  parties = [Party { name: "Theo", adults: 1, needs: needs("vegan") }]
  for_children = Dish { ..reserved(["Theo"]), only_for: :children }
  dishes = [Dish { ..for_children, suits: needs("vegan") }, for_children, dish("Ham", :main)]
  expect find_clashes(parties, Menu(dishes)) == [Clash { dish: 1, party: 0 }]
}

const theo = party(1, diet: "nut-free", name: "Theo")
const turkey = dish("Turkey", :main, suits: "nut-free")
const risotto = Dish { ..reserved(["Theo"]), serves: 1, price: 24 }

test "a reservation never overrides a need" {
  page = page_for(dinner([family, theo], [turkey, risotto]))
  expect page.notes == ["Note: Risotto is reserved for Theo, who can't eat it"]
  expect page.trays
    == ["main | Turkey | 9.00 | 10 | 1 | $100.00", "main | Risotto | 0.00 | 1 | 0 | $0.00"]
  expect page.total() == "$100.00"
  expect page.room
    == ["no dietary needs | 1 | Turkey", "nut-free | 1 | Turkey", "joining Theo | 1 | Turkey"]
}

test "parties may share a name that no dish lists" {
  page = page_for(dinner([family, theo, party(1, name: "Family")], [turkey, risotto]))
  expect page.notes == ["Note: Risotto is reserved for Theo, who can't eat it"]
  expect page.trays[0] == "main | Turkey | 10.00 | 10 | 1 | $100.00"
}

test "a dish that's reserved for a party with nobody of its age gets no note" {
  macaroni = dish("Macaroni", :main, price: 45)
  menu = [turkey, Dish { ..macaroni, only_for: :children, reserved_for: ["Family"] }]
  page = page_for(dinner([family], menu))
  expect page.notes == []
  expect page.trays
    == ["main | Turkey | 8.00 | 10 | 1 | $100.00", "main | Macaroni | 0.00 | 10 | 0 | $0.00"]
}
