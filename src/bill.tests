const rates = Rates {
  staff: none,
  food_minimum: 1000,
  delivery: 50,
  service_percent: 20,
  tax_percent: 10,
}

test "rentals, staff and tax don't help to meet the food minimum" {
  expect Bill(food: 900, staff: 300, rentals: 5000, rates: rates) == Bill {
    food: 900,
    top_up: 100,
    staff: 300,
    rentals: 5000,
    delivery: 50,
    service: 200,
    tax: 655,
    total: 7205,
  }
}

test "food is topped up only while it's under the minimum" {
  expect Bill(0, 0, 0, rates).top_up == 1000
  expect Bill(999.99, 0, 0, rates).top_up == 0.01
  expect Bill(each(1000, 1000.01), 0, 0, rates).top_up == 0
}

test "the rates say what service and tax are charged on" {
  chosen = Rates { ..rates, service_on: [:food, :staff, :staff], tax_on: [:rentals, :delivery] }
  bill = Bill(food: 2000, staff: 300, rentals: 400, rates: chosen)
  expect (bill.service, bill.tax, bill.total) == (460, 45, 3255)
}

test "half a cent rounds up" {
  expect percent_of(100, 8.875) == 8.88
  expect percent_of(100, 8.8749) == 8.87
}

test "a bill that's too large to add up is refused" {
  expect Bill(Dollars.units(Int.max_value()), 0, 0, rates) fails TooLarge {}
}
