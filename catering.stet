// The library's entry point, which turns a guest list, a menu and a caterer's rates into a quote.
pub module

part src/laws

import ./src/amounts { total }
import ./src/bill { adds_up }
import ./src/diet { is_same_diet }
import ./src/events
import ./src/gaps { find_gaps, has_gap, is_gap_of }
import ./src/guests
import ./src/meals { Meal }
import ./src/menu { is_safe }
import ./src/ordinary {
  are_ordinary_rates, is_ordinary_meal, most_cents, most_dishes, most_portions, most_rentals,
}
import ./src/portions
import ./src/rentals { is_rental_for }
import ./src/reservations { are_valid_reservations, find_clashes, find_named, is_clash, is_named }
import ./src/room { is_exact_room, list_room, newcomer }
import ./src/staff { is_crew_for }
import ./src/top_up { is_topped_up, spend_top_up }
import ./src/trays { is_spread, order_trays }

// The modules in src/ are private, so callers get their types from here. These make up an event.
pub type Event = events.Event
pub type GuestList = events.GuestList
pub type Party = guests.Party
pub type Appetites = guests.Appetites
pub type Helping = guests.Helping
pub type Need = diet.Need
pub type Dish = menu.Dish
pub type Age = menu.Age
pub type Popularity = menu.Popularity
pub type PartyNames = menu.PartyNames
pub type FillLimit = menu.FillLimit
pub type Course = menu.Course
pub type Rates = bill.Rates
pub type Charge = bill.Charge
pub type Percent = bill.Percent
pub type StaffRates = staff.StaffRates
pub type Hours = staff.Hours
pub type RentalRate = rentals.RentalRate
pub type Basis = rentals.Basis

// These make up a quote.
pub type Headcount = guests.Headcount
pub type Order = trays.Order
pub type Portions = portions.Portions
pub type Share = portions.Share
pub type Appetite = portions.Appetite
pub type Gap = gaps.Gap
pub type Clash = reservations.Clash
pub type Crew = staff.Crew
pub type Rental = rentals.Rental
pub type Bill = bill.Bill
pub type Room = room.Room

// These are the numbers in both, and the failure when one overflows.
pub type Count = amounts.Count
pub type Positive = amounts.Positive
pub type Dollars = amounts.Dollars
pub type Price = amounts.Price
pub type TooLarge = amounts.TooLarge

// The failure when a dish is reserved for a name that isn't just one party's.
pub type BadReservation = reservations.BadReservation

// Only `quote` makes one, and a caller can't change it. So its positions of parties and dishes are
// always those in its own `event`.
pub type Quote {
  pub readonly event: Event,  // as it was when it was quoted
  pub readonly headcount: Headcount,
  pub readonly orders: List<Order>,  // one for each dish, in the menu's order
  pub readonly gaps: List<Gap>,
  pub readonly clashes: List<Clash>,  // dishes that are reserved for a party who can't eat them
  pub readonly crew: Crew,
  pub readonly rentals: List<Rental>,
  pub readonly bill: Bill,
  // For no needs, each diet on the guest list, and each party that a dish names.
  pub readonly room: List<Room>,
}
  claim @orders.map(order => order.dish) == @event.menu
  claim every gap in @gaps { gap.party < @event.guests.size }
  claim every clash in @clashes {
    clash.dish < @event.menu.size and clash.party < @event.guests.size
  }
  claim every row in @room {
    (if row.joining is some(at) { at < @event.guests.size })
      and if row.first_to_run_out is some(full) { full < @orders.size }
  }

// An event is quoted even if it leaves someone without a main course, so ask `is_anyone_unfed`.
pub fn quote(take event: Event) -> Quote fails TooLarge | BadReservation {
  // The only recursion is in big's multiplication and division, which halve their numbers.
  claim never panics except ["deep recursion"]
  claim terminates

  // Each name that a dish is reserved for has to be just one party's.
  claim (fails BadReservation) == not are_valid_reservations(event.guests, event.menu)

  // An event of ordinary size is never refused for anything else.
  claim if is_ordinary_meal(event.guests, event.menu, event.appetites)
      and are_ordinary_rates(event.rates)
      and are_valid_reservations(event.guests, event.menu) {
    succeeds
  }

  // So Quote's own claims, about its orders' dishes and its positions, hold for this event.
  claim if succeeds { result.event == event }

  // Nobody is given a dish that they can't eat, that isn't for their age, or that's reserved only
  // for others.
  claim if succeeds {
    every order in result.orders {
      every share in order.shares {
        share.party < event.guests.size
          and is_safe(order.dish, event.guests[share.party].needs)
          and (order.dish.only_for is none or order.dish.only_for == share.age)
          and if order.dish.reserved_for is some(names) {
            names.has(event.guests[share.party].name)
          } else {
            true
          }
      }
    }
  }

  // Every dish is ordered for all it's served to. Order's own claims say that the trays cover that.
  claim if succeeds {
    every order in result.orders { is_spread(order, event.guests, event.menu, event.appetites) }
  }

  // In the menu's order, each dish takes as many extra trays as it may and the top-up pays for,
  // and stops before the first that would raise the rentals' cost.
  claim if succeeds {
    is_topped_up(result.orders, event.rates.food_minimum, event.rates.rentals)
  }

  // An extra tray never takes the food above the minimum, or a dish above its `fill_to`. It's never
  // of a dish that's free, or that nobody is served.
  claim if succeeds {
    every order in result.orders {
      if order.extra_trays > 0 {
        result.bill.food <= event.rates.food_minimum
          and order.dish.fill_to is some(limit)
          and order.trays <= limit
          and order.dish.price > 0
          and not order.shares.is_empty()
      }
    }
  }

  // The guests who are flagged are exactly those who have no main course.
  claim if succeeds {
    result.is_anyone_unfed() == any party in event.guests { has_gap(party, :main, event.menu) }
  }

  // A gap is reported for just the courses in which some of a party are served nothing, and it
  // counts just them.
  claim if succeeds {
    every at, party in event.guests {
      every course: Course {
        if has_gap(party, course, event.menu) {
          any gap in result.gaps { gap.party == at and gap.course == course }
        }
      }
    }
  }

  claim if succeeds {
    every gap in result.gaps {
      gap.party < event.guests.size and is_gap_of(gap, event.guests[gap.party], event.menu)
    }
  }

  // A clash is reported for just the dishes that are reserved for a party who can't eat them.
  claim if succeeds {
    every dish_at, dish in event.menu {
      every at, party in event.guests {
        result.clashes.has(Clash { dish: dish_at, party: at }) == is_clash(dish, party)
      }
    }
  }

  // Every guest is counted, and the servers and rentals go by that count and by the trays.
  claim if succeeds {
    result.headcount.adults == event.guests.sum(party => party.adults)
      and result.headcount.children == event.guests.sum(party => party.children)
  }

  claim if succeeds {
    match event.rates.staff {
      some(staff) =>
        is_crew_for(result.crew, staff, result.headcount.adults + result.headcount.children)
      none => result.crew.servers == 0 and result.crew.cost == 0
    }
  }

  claim if succeeds {
    result.rentals.size == event.rates.rentals.size and every at, rate in event.rates.rentals {
      is_rental_for(result.rentals[at], rate, result.headcount, result.orders)
    }
  }

  // Nothing but the trays counts toward the food minimum.
  claim if succeeds {
    result.bill.food.units == result.orders.sum(order => order.cost.units)
      and result.bill.food + result.bill.top_up == max(result.bill.food, event.rates.food_minimum)
  }

  // The bill charges for what's listed, and adds up.
  claim if succeeds {
    result.bill.staff == result.crew.cost
      and result.bill.rentals.units == result.rentals.sum(rental => rental.cost.units)
      and adds_up(result.bill, event.rates)
  }

  // Room is shown first for guests with no needs, and then for just the diets on the guest list.
  claim if succeeds {
    result.room.size > 0 and result.room[0].needs.is_empty() and result.room[0].joining is none
  }

  claim if succeeds {
    every party in event.guests {
      any room in result.room {
        room.joining is none and is_same_diet(room.needs, party.needs)
      }
    }
  }

  claim if succeeds {
    every room in result.room {
      room.needs.is_empty() or any party in event.guests { is_same_diet(room.needs, party.needs) }
    }
  }

  // It's also shown for joining just the parties that a dish names.
  claim if succeeds {
    every at, party in event.guests {
      (any room in result.room { room.joining == at }) == is_named(party, event.menu)
    }
  }

  claim if succeeds {
    every room in result.room {
      if room.joining is some(at) {
        at < event.guests.size and room.needs == event.guests[at].needs
      }
    }
  }

  claim if succeeds {
    every room in result.room {
      is_exact_room(room, newcomer(room, event.guests), result.orders, event.menu, event.appetites)
    }
  }

  named = find_named(event.guests, event.menu)
  headcount = Headcount.of(event.guests)
  meal = Meal(event.guests, event.menu, event.appetites)
  var orders = order_trays(meal)
  spend_top_up(edit orders, event.rates.food_minimum, event.rates.rentals)
  spec is_ordinary =
    is_ordinary_meal(event.guests, event.menu, event.appetites) and are_ordinary_rates(event.rates)
  prove if is_ordinary {
    orders.size <= most_dishes
      and orders.sum(order => order.trays) <= most_dishes * most_portions
      and orders.sum(order => order.cost.units) <= most_dishes * most_portions * most_cents
  }

  crew = match event.rates.staff {
    some(staff) => staff.crew_for(headcount.guests())
    none => Crew { servers: 0, cost: 0 }
  }

  rentals = event.rates.rentals.map(rate => rate.rent_for(headcount, orders))
  prove if is_ordinary {
    rentals.sum(rental => rental.cost.units)
      <= most_rentals * most_dishes * most_portions * most_cents
  } by {
    sum_bounds(rentals, rental => rental.cost.units, 0, most_dishes * most_portions * most_cents)
  }

  bill = Bill(
    food: Dollars.units(total(orders, order => order.cost.units)),
    staff: crew.cost,
    rentals: Dollars.units(total(rentals, rental => rental.cost.units)),
    rates: event.rates,
  )

  gaps = find_gaps(meal)
  clashes = find_clashes(event.guests, meal.menu)
  room = list_room(event.guests, named, orders, meal.menu, event.appetites)
  Quote { event, headcount, orders, gaps, clashes, crew, rentals, bill, room }
}

// Returns true if any guest is left without a main course.
pub fn Quote.is_anyone_unfed(self) -> Bool { @gaps.any(gap => gap.course == :main) }
