import ./src/menu { Course }
import ./src/pages { page_for }
import ./src/rentals { RentalRate }
import ./src/samples { dinner, dish, family, no_rates, party }
import ./src/staff { StaffRates }

test "a dinner is priced from its trays, crew and rentals" {
  quoted = quote(Event {
    guests: [party(20, 4), party(3, diet: "vegan")],
    menu: [dish("Turkey", :main), dish("Squash", :main, suits: "vegan")],
    rates: Rates {
      staff: StaffRates { guests_per_server: 25, hours: 4, hourly_rate: 25 },
      rentals: [RentalRate { name: "Plate", price: 10, per: :guest }],
      food_minimum: 500,
      delivery: 30,
      service_percent: 20,
      tax_percent: 10,
    },
  })

  expect quoted.orders.map(order => order.trays) == [2, 2]
  expect quoted.crew.servers == 2
  expect not quoted.is_anyone_unfed()
  expect quoted.bill == Bill {
    food: 400,
    top_up: 100,
    staff: 200,
    rentals: 270,
    delivery: 30,
    service: 100,
    tax: 110,
    total: 1210,
  }
}

test "guests who are served nothing still count for servers and rentals" {
  rates = Rates {
    staff: StaffRates { guests_per_server: 12, hours: 4, hourly_rate: 25 },
    rentals: [
      RentalRate { name: "Plate", price: 2, per: :guest },
      RentalRate { name: "Booster", price: 3, per: :child },
    ],
  }

  lees = party(2, 3, diet: "vegan", name: "Lees")
  page = page_for(dinner([family, lees], [dish("Turkey", :main)], rates))
  expect page.notes == ["WARNING: no main course for Lees (2 adults and 3 children; vegan)"]
  expect page.hire == ["Server, 4 h | 2 | $200.00", "Plate | 13 | $26.00", "Booster | 3 | $9.00"]
  expect page.total() == "$335.00"
}

test "an empty menu is quoted at the food minimum, with everyone flagged" {
  rates = Rates { ..no_rates, food_minimum: 200, delivery: 25, service_percent: 10, tax_percent: 5 }
  page = page_for(dinner([family], [], rates))
  expect page.notes == ["WARNING: no main course for Family (8 adults; no dietary needs)"]
  expect page.trays == []
  expect page.bill == [
    "Food | $0.00",
    "Top-up to the $200.00 food minimum | $200.00",
    "Staff | $0.00",
    "Rentals | $0.00",
    "Delivery | $25.00",
    "Service at 10% | $20.00",
    "Tax at 5% | $12.25",
    "Total | $257.25",
  ]
  expect page.room == ["no dietary needs | 0 | no main course"]
}

test "an event at every edge of ordinary size is quoted" {
  quoted = quote(Event {
    guests: [party(0, 100_000)],
    menu: List.filled_by(500, at => Dish {
      name: "Dish",
      course: Course.all[at % 4],
      serves: 1,
      price: 100_000,
    }),
    appetites: Appetites { starter: 10, main: 10, side: 10, dessert: 10, child: 2 },
    rates: Rates {
      staff: StaffRates {
        guests_per_server: 1,
        minimum_servers: 100_000,
        hours: 1000,
        hourly_rate: 100_000,
      },
      rentals: List.filled(100, RentalRate { name: "Item", price: 100_000, per: :tray }),
      food_minimum: 1_000_000_000,
      delivery: 1_000_000_000,
      service_percent: 100,
      service_on: [:food, :staff, :rentals, :delivery],
      tax_percent: 100,
    },
  })

  expect quoted.orders.all(order => order.trays == 16_000)
  expect quoted.bill.total == 363_204_000_000_000
}

test "an event of ordinary size is quoted with its settings at their edges" {
  // Each extra adult would take the least that's possible of the first dish, which has most spare.
  quoted = quote(Event {
    guests: [Party { name: "Hall", adults: 1, children: 99_999 }],
    menu: List.filled_by(500, at => Dish {
      name: "Dish",
      course: :main,
      serves: 2_000_000,
      price: 100_000,
      popularity: if at == 0 { 1 } else { 100 },
      only_for: if at == 0 { :adults } else { none },
      reserved_for: ["Hall"],
    }),
    appetites: Appetites { main: each<Helping>(0.01, 10), child: 2 },
    rates: Rates { staff: none },
  })

  expect quoted.orders.all(order => order.trays == 1)
  expect quoted.room[1].joining == 0 and quoted.room[1].first_to_run_out == 1
}

test "an event of ordinary size is quoted when the top-up fills its largest trays" {
  quoted = quote(Event {
    guests: [party(1)],
    menu: List.filled_by(500, at => Dish {
      name: "Dish",
      course: :main,
      serves: 2_000_000,
      price: 2000,
      popularity: if at == 0 { 1 } else { 100 },
      fill_to: 1000,
    }),
    appetites: Appetites { main: 0.01 },
    rates: Rates {
      staff: none,
      rentals: List.filled(100, RentalRate {
        name: "Item",
        price: 100_000,
        per: :tray,
        covers: 500_000,
      }),
      food_minimum: 1_000_000_000,
    },
  })

  expect quoted.orders.all(order => order.trays == 1000 and order.extra_trays == 999)
  expect quoted.bill.top_up == 0
  expect quoted.room[0].adults == 200_000_000_000 * 49_901 / 100 - 1
}

test "any event is quoted, or refused as too large or for a name" (event: Event) {
  quoted = quote(event) catch e {
    if e is BadReservation(bad) {
      expect (event.menu[bad.dish].reserved_for else [""])[bad.position] == bad.name
      expect event.guests.count(party => party.name == bad.name) != 1
    }

    return
  }

  expect quoted.bill.total >= event.rates.food_minimum
}
