import ./generated { SmallEvent }
import ./samples { feast, feast_json, json_with_setting, needs }

test "an event is read from JSON" {
  event = Event.from_json(feast_json)
  expect event.guests[3] == Party { name: "Theo", adults: 1, needs: needs("vegan nut-free") }
  expect event.menu[4].price == 42.50
  expect event.appetites == Appetites { side: 2 }
  expect event.rates.tax_percent == 8.875
}

fn verdict(source: [u8]) -> Text {
  _ = Event.from_json(source) catch e { return "{e.path}: {e.reason}" }
  "accepted"
}

// Returns why the sample is refused after this slip in typing it.
fn refusal(from: Str, to: Str) -> Text { verdict(feast_json.replace(from, to)) }

fn setting(field: Str, value: Str) -> Text { verdict(json_with_setting(field, value)) }

test "a mistake in an event is refused, with where it is" {
  expect refusal(`"needs"`, `"need"`)
    == "guests[1].need: line 4: need isn't allowed here. Did you mean needs?"
  expect refusal(`["vegetarian"]`, `null`) == "guests[1].needs: is null"
  expect refusal(`["vegetarian"]`, `[" "]`) == "guests[1].needs[0]: must name a dietary need"
  expect refusal(`["vegetarian"]`, `["vegetarian"], "needs": []`)
    == "guests[1].needs: appears twice"
  expect refusal(`"adults": 1, `, "") == "guests[2]: needs at least one adult or child"
  expect refusal(`"adults": 38`, `"adults": -38`) == "guests[0].adults: must be at least 0"
  expect refusal(`"starter"`, `"soup"`) == "menu[0].course: must be starter, main, side or dessert"
  expect refusal(`"serves": 8`, `"serves": 0`) == "menu[5].serves: must be at least 1"
  expect refusal(`42.50`, `42.505`) == "menu[4].price: must have at most 2 digits after the point"
  expect refusal(`42.50`, `-42.50`) == "menu[4].price: must be at least 0"
  expect refusal(`"side": 2`, `"side": 0`) == "appetites.side: must be more than 0"
  expect refusal(`8.875`, `101`) == "rates.tax_percent: must be 0 to 100"
  expect refusal(`"delivery": 75`, `"service_on": ["service"]`)
    == "rates: can't charge service on service"
}

// A caller's own record, which has an event inside it.
data Booking is Json { event: Event }

// Returns what each way of reading makes of the source, or none where it's refused.
fn read_every_way(source: Str) -> List<Event?> {
  [
    Event.from_json(source) catch _ { none },
    json.decode<Event>(source) catch _ { none },
    json.try_decode<Event>(source),
    json.decode_strict<Event>(source, ignores_unknown_names: true) catch _ { none },
    json.parse(source).root().decode<Event>() catch _ { none },
    json.try_decode<List<Event>>("[{source}]").map(events => events[0]),
    json.try_decode<Booking>("\{\"event\": {source}}").map(booking => booking.event),
  ]
}

test "every way of reading takes a saved event, and refuses it with any field misspelled" (
  small: SmallEvent,
  pick: Size,
) {
  event = each(small.event(), feast())
  saved = json.encode(event)
  for read in read_every_way(saved) { expect read == event }

  // Each of these pieces but the last ends with a field's name.
  var pieces = saved.split_text(`":`).map(piece => Text(piece))
  pieces[pick % (pieces.size - 1)] += "x"
  for read in read_every_way(pieces.join(`":`)) { expect read is none }
}

test "a popularity is a whole number from 1 to 100" {
  expect setting("popularity", each("1", "100")) == "accepted"
  expect setting("popularity", each("0", "101", "-1")) == "menu[1].popularity: must be 1 to 100"
  expect setting("popularity", each("1.5", "null", `"2"`)).starts_with("menu[1].popularity: ")
}

test "a dish is only for adults or children, or leaves that out" {
  expect setting("only_for", each(`"adults"`, `"children"`)) == "accepted"
  expect setting("only_for", each(`"teens"`, `"both"`, `"Adults"`, `""`))
    == "menu[1].only_for: must be adults or children"
  expect setting("only_for", each("null", "0", `["adults"]`, `{"adults": []}`))
    .starts_with("menu[1].only_for")
}

test "a dish is reserved for a list of at least one name, or leaves that out" {
  expect setting("reserved_for", `["Theo", "Theo"]`) == "accepted"
  expect setting("reserved_for", `[]`) == "menu[1].reserved_for: can't be empty"
  expect setting("reserved_for", each("null", `"Theo"`, "[3]", "[null]"))
    .starts_with("menu[1].reserved_for")
}

test "a dish is filled to a whole number from 1 to 1,000, or leaves that out" {
  expect setting("fill_to", each("1", "1000")) == "accepted"
  expect setting("fill_to", each("0", "1001", "-1")) == "menu[1].fill_to: must be 1 to 1000"
  expect setting("fill_to", each("1.5", "null", `"3"`, "true", "[3]", "1e30"))
    .starts_with("menu[1].fill_to: ")
}

test "an event needs guests" {
  expect Event.from_json(`{"guests": [], "menu": [], "rates": {}}`) fails json.Error {
    path: "guests",
    ..,
  }
}
