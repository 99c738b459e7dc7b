// Adds the food minimum, delivery, service and tax to what the meal costs.
import ./amounts { Dollars, Price, TooLarge, total }
import ./rentals { RentalRate }
import ./staff { StaffRates }

pub type Percent = Decimal(4) where 0 <= it <= 100

// What service or tax may be charged on. A top-up to the food minimum is charged as food.
pub type Charge = food | staff | rentals | delivery | service

// What the caterer charges, apart from the price of each dish.
pub data Rates {
  staff: StaffRates?,  // none if the food is only dropped off
  rentals: List<RentalRate> = [],
  food_minimum: Price = 0,
  delivery: Price = 0,
  service_percent: Percent = 0,
  service_on: List<Charge> = [:food],
  tax_percent: Percent = 0,
  tax_on: List<Charge> = [:food, :staff, :rentals, :delivery, :service],
} where not service_on.has(:service), "can't charge service on service"

pub data Bill {
  food: Price,
  top_up: Price,  // what the food falls short of the minimum by
  staff: Price,
  rentals: Price,
  delivery: Price,
  service: Price,
  tax: Price,
  total: Price,
}

spec fn cents_charged_on(bill: Bill, charges: [Charge]) -> Int {
  (if charges.has(:food) { bill.food.units + bill.top_up.units } else { 0 })
    + (if charges.has(:staff) { bill.staff.units } else { 0 })
    + (if charges.has(:rentals) { bill.rentals.units } else { 0 })
    + (if charges.has(:delivery) { bill.delivery.units } else { 0 })
    + (if charges.has(:service) { bill.service.units } else { 0 })
}

// `fee` is that percentage of `cents` to the nearest cent, where half a cent rounds up.
spec fn is_percent_of(fee: Price, percent: Percent, cents: Int) -> Bool {
  -500_000 < fee.units * 1_000_000 - cents * percent.units <= 500_000
}

pub spec fn adds_up(bill: Bill, rates: Rates) -> Bool {
  bill.delivery == rates.delivery
    and is_percent_of(bill.service, rates.service_percent, cents_charged_on(bill, rates.service_on))
    and is_percent_of(bill.tax, rates.tax_percent, cents_charged_on(bill, rates.tax_on))
    and bill.total
      == bill.food
        + bill.top_up
        + bill.staff
        + bill.rentals
        + bill.delivery
        + bill.service
        + bill.tax
}

pub fn Bill.new(food: Price, staff: Price, rentals: Price, rates: Rates) -> Bill fails TooLarge {
  // Service can at most double the rest, and so can tax.
  spec before_fees =
    max(food.units, rates.food_minimum.units) + staff.units + rentals.units + rates.delivery.units

  claim if before_fees * 4 <= Int.max_value() { succeeds }
  claim if succeeds {
    result.food == food and result.staff == staff and result.rentals == rentals
  }

  claim if succeeds { food + result.top_up == max(food, rates.food_minimum) }
  claim if succeeds { adds_up(result, rates) }

  top_up = if food < rates.food_minimum { rates.food_minimum - food } else { 0 }
  var bill = Bill {
    food,
    top_up,
    staff,
    rentals,
    delivery: rates.delivery,
    service: 0,
    tax: 0,
    total: 0,
  }

  // Service comes first, since it may be taxed.
  bill.service = percent_of(bill.subtotal(rates.service_on), rates.service_percent)
  bill.tax = percent_of(bill.subtotal(rates.tax_on), rates.tax_percent)
  bill.total = bill.subtotal(Charge.all).checked_add(bill.tax) else fail TooLarge {}
  bill
}

// A charge that's listed twice counts once.
fn Bill.subtotal(self, charges: [Charge]) -> Price {
  claim fails == (cents_charged_on(self, charges) > Int.max_value())
  claim if succeeds { result.units == cents_charged_on(self, charges) }

  lines: [(Charge, Price); 6] = [
    (:food, @food),
    (:food, @top_up),
    (:staff, @staff),
    (:rentals, @rentals),
    (:delivery, @delivery),
    (:service, @service),
  ]
  cents = total(lines, ((charge, amount)) => if charges.has(charge) { amount.units } else { 0 })
  Dollars.units(cents)
}

fn percent_of(amount: Price, percent: Percent) -> Price {
  claim is_percent_of(result, percent, amount.units)
  claim result <= amount

  amount.mul_div(percent.units, 1_000_000, :half_up) else never
}
