// What counts as an event of ordinary size, which is proved to get a quote. These aren't limits on
// input. A larger event is quoted too, unless one of its numbers overflows.
import ./bill { Rates }
import ./guests { Appetites, Party }
import ./menu { Dish }
import ./staff { StaffRates }
import ./trays { Order }

pub const most_guests = 100_000
pub const most_dishes = 500
pub const most_rentals = 100

// Of a tray, a rented item or a server's hour, which is $100,000.
pub const most_cents = 10_000_000

// In one course, since an adult eats up to 10 portions, and a child up to twice as much.
pub const most_per_guest = 20
pub const most_portions = most_guests * most_per_guest

pub spec fn guest_count(parties: [Party]) -> Int {
  parties.sum(party => party.adults) + parties.sum(party => party.children)
}

pub spec fn are_ordinary_appetites(appetites: Appetites) -> Bool {
  appetites.starter <= 10
    and appetites.main <= 10
    and appetites.side <= 10
    and appetites.dessert <= 10
    and appetites.child <= 2
}

pub spec fn is_ordinary_dish(dish: Dish) -> Bool {
  dish.serves <= most_portions and dish.price.units <= most_cents
}

pub spec fn is_ordinary_meal(parties: [Party], dishes: [Dish], appetites: Appetites) -> Bool {
  guest_count(parties) <= most_guests
    and are_ordinary_appetites(appetites)
    and dishes.size <= most_dishes
    and every dish in dishes { is_ordinary_dish(dish) }
}

pub spec fn is_ordinary_staff(staff: StaffRates) -> Bool {
  staff.minimum_servers <= most_guests
    and staff.hours <= 1000
    and staff.hourly_rate.units <= most_cents
}

pub spec fn are_ordinary_rates(rates: Rates) -> Bool {
  rates.food_minimum <= 1_000_000_000
    and rates.delivery <= 1_000_000_000
    and (if rates.staff is some(staff) { is_ordinary_staff(staff) } else { true })
    and rates.rentals.size <= most_rentals
    and every rate in rates.rentals { rate.price.units <= most_cents }
}

// What an ordinary meal's orders come to, with up to 1,000 trays if the top-up buys any.
pub spec fn is_ordinary_order(order: Order) -> Bool {
  is_ordinary_dish(order.dish)
    and order.trays <= most_portions
    and order.trays * order.dish.serves <= 1000 * most_portions
    and order.cost.units <= most_portions * most_cents
}
