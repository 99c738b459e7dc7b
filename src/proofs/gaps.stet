// Shows that the guests who have no share in a course are those who are served none of its dishes.
part of gaps

spec fn has_share(shares: [Share], at: Int, age: Age) -> Bool {
  any share in shares { is_share_of(share, at, age) }
}

proof fn served_guests_have_a_share(
  shares: [Share],
  at: Int,
  party: Party,
  course: Course,
  dishes: [Dish],
) {
  require covers_party(shares, at, party, course, dishes)
  claim every age: Age {
    if count_of(party, age) > 0 {
      has_share(shares, at, age) == is_served_any(party, age, course, dishes)
    }
  }
}
