// How many servers the dinner needs, and what they cost.
import ./amounts { Count, Positive, Price, TooLarge, cost_of }
import ./ordinary { is_ordinary_staff, most_cents, most_guests }

pub type Hours = Decimal(2) where it > 0

pub data StaffRates {
  guests_per_server: Positive,
  minimum_servers: Count = 0,
  hours: Hours,  // that each server is paid for
  hourly_rate: Price,
}

pub data Crew { servers: Count, cost: Price }

// There are enough servers, and no more than the guests or the minimum call for.
spec fn is_right_size(crew: Crew, rates: StaffRates, guests: Int) -> Bool {
  crew.servers >= rates.minimum_servers
    and crew.servers * rates.guests_per_server >= guests
    and (crew.servers == rates.minimum_servers
      or (crew.servers - 1) * rates.guests_per_server < guests)
}

// The whole crew's wages are right to the nearest cent, where half a cent rounds up.
spec fn is_paid_right(crew: Crew, rates: StaffRates) -> Bool {
  -50 < crew.cost.units * 100 - crew.servers * rates.hourly_rate.units * rates.hours.units <= 50
}

pub spec fn is_crew_for(crew: Crew, rates: StaffRates, guests: Int) -> Bool {
  is_right_size(crew, rates, guests) and is_paid_right(crew, rates)
}

// A child takes as much serving as an adult, so `guests` counts both.
pub fn StaffRates.crew_for(self, guests: Count) -> Crew fails TooLarge {
  claim if is_ordinary_staff(self) and guests <= most_guests {
    succeeds and result.cost.units <= most_guests * most_cents * 1000
  }

  claim if succeeds { is_crew_for(result, self, guests) }

  servers = max(guests.ceil_div(@guests_per_server), @minimum_servers)
  cost = cost_of(servers, @hourly_rate).mul(@hours, :half_up) else fail TooLarge {}
  Crew { servers, cost }
}
