const rates = StaffRates { guests_per_server: 20, minimum_servers: 2, hours: 5, hourly_rate: 30 }

test "one guest over the ratio needs another server" {
  expect rates.crew_for(60) == Crew { servers: 3, cost: 450 }
  expect rates.crew_for(61) == Crew { servers: 4, cost: 600 }
}

test "a small dinner still pays for the minimum crew" {
  expect rates.crew_for(1) == Crew { servers: 2, cost: 300 }
}

test "wages are rounded once, for the whole crew" {
  // Each server earns 91.125, so rounding each would give 273.39.
  expect StaffRates { ..rates, hours: 4.5, hourly_rate: 20.25 }.crew_for(60).cost == 273.38
}
