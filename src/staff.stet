// How many servers the dinner needs, and what they cost.
import ./amounts { Count, Positive, Price, TooLarge, cost_of }

pub type Hours = Decimal(2) where it > 0

pub data StaffRates {
  guests_per_server: Positive,
  minimum_servers: Count = 0,
  hours: Hours,  // that each server is paid for
  hourly_rate: Price,
}

pub data Crew { servers: Count, cost: Price }

// A child takes as much serving as an adult, so `guests` counts both.
pub fn StaffRates.crew_for(self, guests: Count) -> Crew {
  // There are enough servers, and no more than the guests or the minimum call for.
  claim if succeeds {
    result.servers >= @minimum_servers and result.servers * @guests_per_server >= guests
  }

  claim if succeeds {
    result.servers == @minimum_servers or (result.servers - 1) * @guests_per_server < guests
  }

  servers = max(guests.ceil_div(@guests_per_server), @minimum_servers)
  cost = cost_of(servers, @hourly_rate).mul(@hours, :half_up) else fail TooLarge {}
  Crew { servers, cost }
}
