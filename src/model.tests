// A slow, plain model of who is served what, and of the trays that are bought. It works from a
// generated event's drawn values, and calls none of the code that it checks.
import ./generated { Diet, SmallEvent, SmallParty }
import ./menu { Age, Course }

pub fn can_eat(guest: Diet, food: Diet) -> Bool {
  (food.is_vegan or not guest.is_vegan)
    and (food.is_vegan or food.is_vegetarian or not guest.is_vegetarian)
    and (food.is_nut_free or not guest.is_nut_free)
}

fn count(party: SmallParty, age: Age) -> Int {
  if age == :adults { party.adults } else { party.children }
}

// Returns the positions of the dishes that a party's adults or children are served in a course.
pub fn served(small: SmallEvent, party_at: Int, age: Age, course: Course) -> List<Int> {
  var kept = List<Int>()
  for at, food in small.menu {
    is_for_age = (food.settings?.only_for else age) == age
    if food.course == course and can_eat(small.guests[party_at].diet, food.diet) and is_for_age {
      kept.push(at)
    }
  }

  reserved = kept.filter(at => small.owners(small.menu[at]).has(party_at))
  open = kept.filter(at => small.owners(small.menu[at]).is_empty())
  if reserved.is_empty() { open } else { reserved }
}

// Counts those of a party's adults or children who are served nothing in a course.
pub fn unserved(small: SmallEvent, party_at: Int, age: Age, course: Course) -> Int {
  if served(small, party_at, age, course).is_empty() {
    count(small.guests[party_at], age)
  } else {
    0
  }
}

pub fn is_anyone_unfed(small: SmallEvent) -> Bool {
  for party_at in 0..small.guests.size {
    if Age.all.any(age => unserved(small, party_at, age, :main) > 0) { return true }
  }

  false
}

// A number of half portions, as a fraction. A small event's can't outgrow an i128.
data Halves { numerator: i128 = 0, denominator: i128 = 1 }

fn Halves.add(edit self, numerator: i128, denominator: i128) {
  @numerator = @numerator * denominator + numerator * @denominator
  @denominator *= denominator
}

// Gives each dish that the guests are served a ticket for each point of its popularity, and divides
// their appetite among the tickets.
fn serve(edit eaten: List<Halves>, small: SmallEvent, party_at: Int, age: Age) {
  for course in Course.all {
    var halves = count(small.guests[party_at], age)
    if age == :adults { halves *= 2 }
    if course == :side { halves *= 2 }
    dishes = served(small, party_at, age, course)
    var tickets = List<Int>()
    for at in dishes {
      tickets.grow_by(small.menu[at].settings?.popularity else 1, at)
    }

    for at in dishes {
      eaten[at].add(halves * tickets.count(ticket => ticket == at), tickets.size)
    }
  }
}

// Returns the trays that each dish's portions need.
pub fn needed_trays(small: SmallEvent) -> List<Int> {
  var eaten = List.filled(small.menu.size, Halves {})
  for party_at in 0..small.guests.size {
    for age in Age.all { serve(edit eaten, small, party_at, age) }
  }

  var trays = List.filled(small.menu.size, 0)
  for at, food in small.menu {
    while eaten[at].denominator * trays[at] * food.serves * 2 < eaten[at].numerator {
      trays[at] += 1
    }
  }

  trays
}

// Returns each dish's trays once the top-up has bought what it can, one tray at a time.
pub fn topped_up_trays(small: SmallEvent) -> List<Int> {
  var trays = needed_trays(small)
  for at, food in small.menu {
    is_served = trays[at] > 0
    while is_served and trays[at] < food.fill_to and 0 < food.coins <= top_up(small, trays) {
      var more = trays
      more[at] += 1
      if rent(small, more) > rent(small, trays) { break }
      trays = more
    }
  }

  trays
}

// Returns the coins by which these trays fall short of the minimum.
pub fn top_up(small: SmallEvent, trays: [Int]) -> Int {
  var coins = small.minimum_coins
  for at, food in small.menu { coins -= trays[at] * food.coins }
  max(coins, 0)
}

// Returns the coins for the items that go by trays.
fn rent(small: SmallEvent, trays: [Int]) -> Int {
  var coins = 0
  for rental in small.rentals {
    var uncovered = 0
    for at, food in small.menu {
      if rental.per == :tray or (rental.per == :hot_tray and food.is_hot) { uncovered += trays[at] }
    }

    while uncovered > 0 {
      uncovered -= rental.covers
      coins += rental.coins
    }
  }

  coins
}
