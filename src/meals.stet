// Works out each party's appetite in each course, and how many ways it's split.
part proofs/meals

import ./amounts { TooLarge }
import ./guests { Appetites, Party, count_of, units_eaten }
import ./menu { Age, Course, Dish }
import ./ordinary {
  are_ordinary_appetites, guest_count, most_guests, most_per_guest, most_portions,
}
import ./portions { Share, total_appetite }
import ./serving { Choices, Menu, has_own_dish, ignores_age, is_served, total_popularity }

pub spec fn is_share_of(share: Share, party: Int, age: Age) -> Bool {
  share.party == party and (share.age is none or share.age == age)
}

// The share is its guests' appetite for the course, spread by popularity over what they're served.
pub spec fn is_fair_share(
  share: Share,
  course: Course,
  parties: [Party],
  dishes: [Dish],
  appetites: Appetites,
) -> Bool {
  party = parties.get(share.party) else return false
  count_of(party, share.age) > 0
    and (share.age is not none or ignores_age(dishes, course))
    and share.appetite.units == units_eaten(party, share.age, course, appetites)
    and share.ways == total_popularity(dishes, course, party.diner(share.age))
    and share.is_reserved == has_own_dish(dishes, course, party.diner(share.age))
}

// The guests who are served anything in the course are each in one fair share, and nobody else is.
pub spec fn are_course_shares(
  shares: [Share],
  course: Course,
  parties: [Party],
  dishes: [Dish],
  appetites: Appetites,
) -> Bool {
  (every share in shares { is_fair_share(share, course, parties, dishes, appetites) })
    and every at, party in parties { covers_party(shares, at, party, course, dishes) }
}

pub spec fn covers_party(
  shares: [Share],
  at: Int,
  party: Party,
  course: Course,
  dishes: [Dish],
) -> Bool {
  every age: Age {
    if count_of(party, age) > 0 {
      shares.count(share => is_share_of(share, at, age))
        == if total_popularity(dishes, course, party.diner(age)) > 0 { 1 } else { 0 }
    }
  }
}

spec fn is_ordinary_crowd(parties: [Party], appetites: Appetites) -> Bool {
  guest_count(parties) <= most_guests and are_ordinary_appetites(appetites)
}

// The guests and the menu, with the shares that the guests have in each course.
pub type Meal {
  pub readonly parties: [Party],
  pub readonly menu: Menu,
  pub readonly appetites: Appetites,
  by_course: List<List<Share>>,
}
  claim @by_course.size == Course.all.size
  claim every course: Course {
    are_course_shares(@by_course[Int(course)], course, @parties, @menu.dishes, @appetites)
  }
  claim if is_ordinary_crowd(@parties, @appetites) {
    every shares in @by_course { total_appetite(shares) <= most_portions * 10_000 }
  }

pub fn Meal.new(parties: [Party], dishes: [Dish], appetites: Appetites) -> Meal fails TooLarge {
  claim if is_ordinary_crowd(parties, appetites) { succeeds }
  claim if succeeds {
    result.parties == parties and result.menu.dishes == dishes and result.appetites == appetites
  }

  menu = Menu(dishes)
  by_course = Course.all.map(course => course_shares(course, parties, menu, appetites))
  Meal { parties, menu, appetites, by_course }
}

pub fn Meal.shares_in(self, course: Course) -> [Share] {
  claim are_course_shares(result, course, @parties, @menu.dishes, @appetites)

  @by_course[Int(course)]
}

fn course_shares(
  course: Course,
  parties: [Party],
  menu: Menu,
  appetites: Appetites,
) -> List<Share> {
  claim if is_ordinary_crowd(parties, appetites) {
    succeeds and total_appetite(result) <= most_portions * 10_000
  }

  claim if succeeds {
    are_course_shares(result, course, parties, menu.dishes, appetites)
  }

  // A party is only taken apart if that can matter, since it doubles the time and the memory.
  is_split = menu.dishes.any(dish => dish.course == course and dish.only_for is not none)
  var shares = List<Share>()
  for at, party in parties {
    invariant if are_ordinary_appetites(appetites) {
      total_appetite(shares) <= guest_count(parties[..at]) * most_per_guest * 10_000
    }

    invariant every done in 0..at {
      covers_party(shares, done, parties[done], course, menu.dishes)
    }

    prove party.adults + party.children <= guest_count(parties)
    prove if are_ordinary_appetites(appetites) {
      units_eaten(party, none, course, appetites)
        <= (party.adults + party.children) * most_per_guest * 10_000
    }

    added = party_shares(at, is_split, course, parties, menu, appetites)
    proof one_more_covered(shares, added, at, parties, course, menu.dishes)
    shares.append(added)
  }

  shares
}

// Returns the shares of the party at this position, with its ages apart if `is_split`.
fn party_shares(
  at: Size,
  is_split: Bool,
  course: Course,
  parties: [Party],
  menu: Menu,
  appetites: Appetites,
) -> List<Share> {
  require at < parties.size
  proved require is_split or ignores_age(menu.dishes, course)

  spec units = units_eaten(parties[at], none, course, appetites)
  claim if units <= Int.max_value() { succeeds and total_appetite(result) <= units }
  claim if succeeds {
    covers_party(result, at, parties[at], course, menu.dishes) and every share in result {
      share.party == at and is_fair_share(share, course, parties, menu.dishes, appetites)
    }
  }

  if is_split {
    return shares_at_age(at, parties[at], :adults, course, menu, appetites)
      + shares_at_age(at, parties[at], :children, course, menu, appetites)
  }

  shares_at_age(at, parties[at], none, course, menu, appetites)
}

// Returns one share, or an empty list if there's nobody of this age or they're served nothing.
fn shares_at_age(
  at: Size,
  party: Party,
  age: Age?,
  course: Course,
  menu: Menu,
  appetites: Appetites,
) -> List<Share> {
  if not party.has_any(age) { return [] }
  Choices { is_reserved, ways } = menu.choices(course, party.diner(age))
  if ways == 0 { return [] }
  [Share { party: at, age, is_reserved, appetite: party.appetite(age, course, appetites), ways }]
}
