// Shows that a course's shares cover each guest once, whether or not a party's ages are apart.
part of meals

// What a share says of a whole party goes for its adults and for its children.
pub proof fn share_stands_for(
  share: Share,
  age: Age,
  dish: Dish,
  parties: [Party],
  dishes: [Dish],
  appetites: Appetites,
) {
  require is_fair_share(share, dish.course, parties, dishes, appetites), dishes.has(dish)
  require is_share_of(share, share.party, age)

  spec party = parties[share.party]
  claim share.ways == total_popularity(dishes, dish.course, party.diner(age))
  claim is_served(dish, dishes, party.diner(share.age)) == is_served(dish, dishes, party.diner(age))
}

proof fn one_more_covered(
  shares: [Share],
  added: [Share],
  at: Int,
  parties: [Party],
  course: Course,
  dishes: [Dish],
) {
  require 0 <= at < parties.size, covers_party(added, at, parties[at], course, dishes)
  require every share in shares { share.party < at }
  require every share in added { share.party == at }
  require every done in 0..at { covers_party(shares, done, parties[done], course, dishes) }
  claim every done in 0..at + 1 {
    covers_party(shares + added, done, parties[done], course, dishes)
  }

  prove every done in 0..at + 1 {
    every age: Age {
      (shares + added).count(share => is_share_of(share, done, age))
        == if done < at {
          shares.count(share => is_share_of(share, done, age))
        } else {
          added.count(share => is_share_of(share, done, age))
        }
    }
  }
}
