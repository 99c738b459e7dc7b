// What follows from the claims on `quote`, about a whole course or about two quotes.
part of catering

import ./guests { count_of }
import ./menu { without_fill_to }
import ./rentals { spare_places_are_free }
import ./room { extra_adults, only_adds_adults, room_is_just_what_fits }
import ./top_up { cost_is_needed_plus_extra, extra_cents, needed_cost_is_plain_cost }
import ./trays {
  is_fully_ordered, needed_trays, needs_ignore_fill_to, served_guests_are_fully_ordered,
}

// In each course, a party's adults have their whole appetite ordered for, or else they're all
// reported as going without. So do its children. Only a main course is missed if it's not on the
// menu.
pub proof fn nobody_is_forgotten(event: Event, at: Size, age: Age, course: Course) {
  require at < event.guests.size, count_of(event.guests[at], age) > 0
  require course == :main or any dish in event.menu { dish.course == course }

  spec party = event.guests[at]
  claim if quote(event) returns quoted {
    is_fully_ordered(quoted.orders, at, party, age, course, event.appetites)
      != any gap in quoted.gaps {
        gap.party == at
          and gap.course == course
          and (if age == :adults { gap.adults } else { gap.children }) == count_of(party, age)
      }
  }

  if quote(event) returns quoted {
    served_guests_are_fully_ordered(
      quoted.orders, at, age, course, event.guests, event.menu, event.appetites,
    )
    prove if not is_fully_ordered(quoted.orders, at, party, age, course, event.appetites) {
      has_gap(party, course, event.menu)
    }
  }
}

// The top-up only spends what's owed anyway, so an event costs the same without any `fill_to`.
pub proof fn fill_to_never_changes_the_total(event: Event, plain: Event) {
  require plain.guests == event.guests, plain.appetites == event.appetites
  require plain.rates == event.rates
  require plain.menu == event.menu.map(dish => without_fill_to(dish))

  claim if quote(event) returns filled and quote(plain) returns unfilled {
    filled.bill.total == unfilled.bill.total
  }

  if quote(event) returns filled and quote(plain) returns unfilled {
    prove every at, order in filled.orders { unfilled.orders[at].trays == needed_trays(order) } by {
      needs_ignore_fill_to(
        order,
        unfilled.orders[at],
        event.guests,
        event.menu,
        plain.menu,
        event.appetites,
      )
    }

    prove every at, rate in event.rates.rentals {
      filled.rentals[at].cost == unfilled.rentals[at].cost
    } by {
      spare_places_are_free(
        rate,
        filled.rentals[at],
        unfilled.rentals[at],
        filled.headcount,
        filled.orders,
        unfilled.orders,
      )
    }

    prove filled.bill.rentals == unfilled.bill.rentals
    prove filled.crew.servers == unfilled.crew.servers
    prove filled.bill.staff == unfilled.bill.staff

    // Extra trays only add to the food's cost while it's within the minimum.
    prove filled.bill.food == unfilled.bill.food
        or unfilled.bill.food <= filled.bill.food <= event.rates.food_minimum by {
      needed_cost_is_plain_cost(unfilled.orders, filled.orders)
      cost_is_needed_plus_extra(filled.orders)
      prove every order in filled.orders { extra_cents(order) >= 0 }
      prove (any order in filled.orders { order.extra_trays > 0 })
        or filled.orders.sum(order => extra_cents(order)) == 0
    }

    prove filled.bill.food + filled.bill.top_up == unfilled.bill.food + unfilled.bill.top_up
    prove filled.bill.service == unfilled.bill.service
    prove filled.bill.tax == unfilled.bill.tax
  }
}

// If a row of the quote says that more guests fit, inviting any number up to that and quoting again
// orders the same trays. Inviting more needs another tray of the dish that the row names.
pub proof fn invited_guests_fit(event: Event, larger: Event, room: Room) {
  require larger.menu == event.menu, larger.appetites == event.appetites
  require (larger.rates.food_minimum == event.rates.food_minimum
      and larger.rates.rentals == event.rates.rentals)
    or every dish in event.menu { dish.fill_to is none }
  require only_adds_adults(event.guests, larger.guests, newcomer(room, event.guests), event.menu)

  spec extra = extra_adults(event.guests, larger.guests)

  claim if quote(event) returns before and quote(larger) returns after and before.room.has(room) {
    if extra <= room.adults {
      after.orders.map(order => order.trays) == before.orders.map(order => order.trays)
    } else if room.first_to_run_out is some(full) {
      after.orders[full].trays > before.orders[full].trays
    }
  }

  if quote(event) returns before and quote(larger) returns after and before.room.has(room) {
    room_is_just_what_fits(
      room,
      newcomer(room, event.guests),
      before.orders,
      after.orders,
      event.guests,
      larger.guests,
      event.menu,
      event.appetites,
      event.rates.food_minimum,
      event.rates.rentals,
    )
  }
}
