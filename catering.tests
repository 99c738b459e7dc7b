import ./src/generated { SmallEvent }
import ./src/menu { Course }
import ./src/pages { page_for }
import ./src/rentals { RentalRate }
import ./src/samples { dinner, dish, family, feast_json, needs, no_rates, party }
import ./src/staff { StaffRates }

test "a dinner is priced from its trays, crew and rentals" {
  quoted = quote(Event {
    guests: [party(20, 4), party(3, diet: "vegan")],
    menu: [dish("Turkey", :main), dish("Squash", :main, suits: "vegan")],
    rates: Rates {
      staff: StaffRates { guests_per_server: 25, hours: 4, hourly_rate: 25 },
      rentals: [RentalRate { name: "Plate", price: 10, per: :guest }],
      food_minimum: 500,
      delivery: 30,
      service_percent: 20,
      tax_percent: 10,
    },
  })

  expect quoted.orders.map(order => order.trays) == [2, 2]
  expect quoted.crew.servers == 2
  expect not quoted.is_anyone_unfed()
  expect quoted.bill == Bill {
    food: 400,
    top_up: 100,
    staff: 200,
    rentals: 270,
    delivery: 30,
    service: 100,
    tax: 110,
    total: 1210,
  }
}

test "guests who are served nothing still count for servers and rentals" {
  rates = Rates {
    staff: StaffRates { guests_per_server: 12, hours: 4, hourly_rate: 25 },
    rentals: [
      RentalRate { name: "Plate", price: 2, per: :guest },
      RentalRate { name: "Booster", price: 3, per: :child },
    ],
  }

  lees = party(2, 3, diet: "vegan", name: "Lees")
  page = page_for(dinner([family, lees], [dish("Turkey", :main)], rates))
  expect page.notes == ["WARNING: no main course for Lees (2 adults and 3 children; vegan)"]
  expect page.hire == ["Server, 4 h | 2 | $200.00", "Plate | 13 | $26.00", "Booster | 3 | $9.00"]
  expect page.total() == "$335.00"
}

test "an empty menu is quoted at the food minimum, with everyone flagged" {
  rates = Rates { ..no_rates, food_minimum: 200, delivery: 25, service_percent: 10, tax_percent: 5 }
  page = page_for(dinner([family], [], rates))
  expect page.notes == ["WARNING: no main course for Family (8 adults; no dietary needs)"]
  expect page.trays == []
  expect page.bill == [
    "Food | $0.00",
    "Top-up to the $200.00 food minimum | $200.00",
    "Staff | $0.00",
    "Rentals | $0.00",
    "Delivery | $25.00",
    "Service at 10% | $20.00",
    "Tax at 5% | $12.25",
    "Total | $257.25",
  ]
  expect page.room == ["no dietary needs | 0 | no main course"]
}

test "an event at every edge of ordinary size is quoted" {
  quoted = quote(Event {
    guests: [party(0, 100_000)],
    menu: List.filled_by(500, at => Dish {
      name: "Dish",
      course: Course.all[at % 4],
      serves: 1,
      price: 100_000,
    }),
    appetites: Appetites { starter: 10, main: 10, side: 10, dessert: 10, child: 2 },
    rates: Rates {
      staff: StaffRates {
        guests_per_server: 1,
        minimum_servers: 100_000,
        hours: 1000,
        hourly_rate: 100_000,
      },
      rentals: List.filled(100, RentalRate { name: "Item", price: 100_000, per: :tray }),
      food_minimum: 1_000_000_000,
      delivery: 1_000_000_000,
      service_percent: 100,
      service_on: [:food, :staff, :rentals, :delivery],
      tax_percent: 100,
    },
  })

  expect quoted.orders.all(order => order.trays == 16_000)
  expect quoted.bill.total == 363_204_000_000_000
}

test "an event of ordinary size is quoted with its settings at their edges" {
  // Each extra adult would take the least that's possible of the first dish, which has most spare.
  quoted = quote(Event {
    guests: [Party { name: "Hall", adults: 1, children: 99_999 }],
    menu: List.filled_by(500, at => Dish {
      name: "Dish",
      course: :main,
      serves: 2_000_000,
      price: 100_000,
      popularity: if at == 0 { 1 } else { 100 },
      only_for: if at == 0 { :adults } else { none },
      reserved_for: ["Hall"],
    }),
    appetites: Appetites { main: each<Helping>(0.01, 10), child: 2 },
    rates: Rates { staff: none },
  })

  expect quoted.orders.all(order => order.trays == 1)
  expect quoted.room[1].joining == 0 and quoted.room[1].first_to_run_out == 1
}

test "an event of ordinary size is quoted when the top-up fills its largest trays" {
  quoted = quote(Event {
    guests: [party(1)],
    menu: List.filled_by(500, at => Dish {
      name: "Dish",
      course: :main,
      serves: 2_000_000,
      price: 2000,
      popularity: if at == 0 { 1 } else { 100 },
      fill_to: 1000,
    }),
    appetites: Appetites { main: 0.01 },
    rates: Rates {
      staff: none,
      rentals: List.filled(100, RentalRate {
        name: "Item",
        price: 100_000,
        per: :tray,
        covers: 500_000,
      }),
      food_minimum: 1_000_000_000,
    },
  })

  expect quoted.orders.all(order => order.trays == 1000 and order.extra_trays == 999)
  expect quoted.bill.top_up == 0
  expect quoted.room[0].adults == 200_000_000_000 * 49_901 / 100 - 1
}

test "an event is read from JSON" {
  event = Event.from_json(feast_json)
  expect event.guests[3] == Party { name: "Theo", adults: 1, needs: needs("vegan nut-free") }
  expect event.menu[4].price == 42.50
  expect event.appetites == Appetites { side: 2 }
  expect event.rates.tax_percent == 8.875
}

// Returns why the sample is refused after this edit.
fn refusal(from: Str, to: Str) -> Text {
  _ = Event.from_json(feast_json.replace(from, to)) catch e { return "{e.path}: {e.reason}" }
  "accepted"
}

test "a mistake in an event is refused, with where it is" {
  expect refusal(`"needs"`, `"need"`)
    == "guests[1].need: line 4: need isn't allowed here. Did you mean needs?"
  expect refusal(`["vegetarian"]`, `null`) == "guests[1].needs: is null"
  expect refusal(`["vegetarian"]`, `[" "]`) == "guests[1].needs[0]: must name a dietary need"
  expect refusal(`["vegetarian"]`, `["vegetarian"], "needs": []`)
    == "guests[1].needs: appears twice"
  expect refusal(`"adults": 1, `, "") == "guests[2]: needs at least one adult or child"
  expect refusal(`"adults": 38`, `"adults": -38`) == "guests[0].adults: must be at least 0"
  expect refusal(`"starter"`, `"soup"`) == "menu[0].course: must be starter, main, side or dessert"
  expect refusal(`"serves": 8`, `"serves": 0`) == "menu[5].serves: must be at least 1"
  expect refusal(`42.50`, `42.505`) == "menu[4].price: must have at most 2 digits after the point"
  expect refusal(`42.50`, `-42.50`) == "menu[4].price: must be at least 0"
  expect refusal(`"side": 2`, `"side": 0`) == "appetites.side: must be more than 0"
  expect refusal(`8.875`, `101`) == "rates.tax_percent: must be 0 to 100"
  expect refusal(`"delivery": 75`, `"service_on": ["service"]`)
    == "rates: can't charge service on service"
}

// A caller's own record, which has an event inside it.
data Booking is Json { event: Event }

// Returns what each way of reading makes of the source, or none where it's refused.
fn read_every_way(source: Str) -> List<Event?> {
  [
    Event.from_json(source) catch _ { none },
    json.decode<Event>(source) catch _ { none },
    json.try_decode<Event>(source),
    json.decode_strict<Event>(source, ignores_unknown_names: true) catch _ { none },
    json.parse(source).root().decode<Event>() catch _ { none },
    json.try_decode<List<Event>>("[{source}]").map(events => events[0]),
    json.try_decode<Booking>("\{\"event\": {source}}").map(booking => booking.event),
  ]
}

test "every way of reading takes a saved event, and refuses it with any field misspelled" (
  small: SmallEvent,
  pick: Size,
) {
  event = each(small.event(), Event.from_json(feast_json))
  saved = json.encode(event)
  for read in read_every_way(saved) { expect read == event }

  // Each of these pieces but the last ends with a field's name.
  var pieces = saved.split_text(`":`).map(piece => Text(piece))
  pieces[pick % (pieces.size - 1)] += "x"
  for read in read_every_way(pieces.join(`":`)) { expect read is none }
}

test "a popularity is a whole number from 1 to 100" {
  pie = `"serves": 8`
  expect refusal(pie, pie + `, "popularity": ` + each("1", "100")) == "accepted"
  expect refusal(pie, pie + `, "popularity": ` + each("0", "101", "-1"))
    == "menu[5].popularity: must be 1 to 100"
  expect refusal(pie, pie + `, "popularity": ` + each("1.5", "null", `"2"`))
    .starts_with("menu[5].popularity: ")
}

test "a dish is only for adults or children, or leaves that out" {
  pie = `"serves": 8`
  expect refusal(pie, pie + `, "only_for": ` + each(`"adults"`, `"children"`)) == "accepted"
  expect refusal(pie, pie + `, "only_for": ` + each(`"teens"`, `"both"`, `"Adults"`, `""`))
    == "menu[5].only_for: must be adults or children"
  expect refusal(pie, pie + `, "only_for": ` + each("null", "0", `["adults"]`, `{"adults": []}`))
    .starts_with("menu[5].only_for")
}

test "a dish is reserved for a list of at least one name, or leaves that out" {
  pie = `"serves": 8`
  expect refusal(pie, pie + `, "reserved_for": ["Theo", "Theo"]`) == "accepted"
  expect refusal(pie, pie + `, "reserved_for": []`) == "menu[5].reserved_for: can't be empty"
  expect refusal(pie, pie + `, "reserved_for": ` + each("null", `"Theo"`, "[3]", "[null]"))
    .starts_with("menu[5].reserved_for")
}

test "a dish is filled to a whole number from 1 to 1,000, or leaves that out" {
  pie = `"serves": 8`
  expect refusal(pie, pie + `, "fill_to": ` + each("1", "1000")) == "accepted"
  expect refusal(pie, pie + `, "fill_to": ` + each("0", "1001", "-1"))
    == "menu[5].fill_to: must be 1 to 1000"
  expect refusal(pie, pie + `, "fill_to": ` + each("1.5", "null", `"3"`, "true", "[3]", "1e30"))
    .starts_with("menu[5].fill_to: ")
}

test "an event needs guests" {
  expect Event.from_json(`{"guests": [], "menu": [], "rates": {}}`) fails json.Error {
    path: "guests",
    ..,
  }
}

test "any event is quoted, or refused as too large or for a name" (event: Event) {
  quoted = quote(event) catch e {
    if e is BadReservation(bad) {
      expect (event.menu[bad.dish].reserved_for else [""])[bad.position] == bad.name
      expect event.guests.count(party => party.name == bad.name) != 1
    }

    return
  }

  expect quoted.bill.total >= event.rates.food_minimum
}
