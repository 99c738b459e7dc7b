// Exact amounts of food. An appetite that's spread over three dishes leaves thirds, and any
// rounding of those would sometimes buy a needless tray, or leave one short.
part proofs/portions

import big { Nat }
import ./amounts { Count, Positive, TooLarge }
import ./menu { Age }

// What a party eats in one course, in adult portions.
pub type Appetite = Decimal(4) where it >= 0

const units_per_portion = 10_000

// What one party eats of one dish, which is `appetite * popularity / ways` portions.
pub data Share {
  party: Size,  // its position in the guest list
  age: Age? = none,  // none for the whole party, if no dish in the course is for just one age
  is_reserved: Bool = false,  // whether they're served reserved dishes, and so no open ones
  appetite: Appetite,
  ways: Positive,  // the total popularity of the dishes that the appetite is spread over
}

// A number of portions, as a fraction. The common denominator of a long menu's shares can outgrow
// an Int, even for a small dinner.
pub type Portions { pub readonly numerator: Nat, pub readonly denominator: Nat }
  claim @denominator.value() > 0

// Says that `total` is the sum of the shares, with nothing lost to rounding.
pub spec fn is_sum_of(total: Portions, shares: [Share], popularity: Int) -> Bool {
  common = total.denominator.value() / 10_000
  total.denominator.value() % 10_000 == 0
    and (every share in shares { common % share.ways == 0 })
    and total.numerator.value()
      == popularity * shares.sum(share => share.appetite.units * (common / share.ways))
}

pub spec fn total_appetite(shares: [Share]) -> Int { shares.sum(share => share.appetite.units) }

pub spec fn fits_in(portions: Portions, capacity: Int) -> Bool {
  portions.numerator.value() <= capacity * portions.denominator.value()
}

// The spare portions divided by a share of `units / ways` ten-thousandths, and rounded down.
pub spec fn shares_that_fit(portions: Portions, capacity: Int, units: Int, ways: Int) -> Int {
  require units > 0

  spare = capacity * portions.denominator.value() - portions.numerator.value()
  spare * ways * 10_000 / (portions.denominator.value() * units)
}

internal fn Portions.sum_of(shares: [Share], popularity: Positive) -> Portions {
  claim is_sum_of(result, shares, popularity)
  claim if every share in shares { popularity <= share.ways } {
    result.numerator.value() * 10_000 <= total_appetite(shares) * result.denominator.value()
  }

  common = common_denominator(shares)
  var numerator = Nat.zero()
  for at, share in shares {
    invariant numerator.value()
      == shares[..at].sum(done => done.appetite.units * (common.value() / done.ways))
    invariant if every each in shares { popularity <= each.ways } {
      numerator.value() * popularity <= total_appetite(shares[..at]) * common.value()
    }

    numerator = numerator.add(nat(share.appetite.units).mul(quotient(common, nat(share.ways))))
  }

  Portions {
    numerator: numerator.mul(nat(popularity)),
    denominator: common.mul(nat(units_per_portion)),
  }
}

// Returns the fewest trays that hold these portions.
internal fn Portions.whole_trays(self, serves: Positive) -> Count {
  claim if fits_in(self, Int.max_value()) { succeeds }
  claim if succeeds {
    fits_in(self, result * serves) and not fits_in(self, (result - 1) * serves)
  }

  tray = @denominator.mul(nat(serves))
  division = @numerator.div_rem(tray) else never
  trays = division.quotient.add(nat(if division.remainder.is_zero() { 0 } else { 1 }))
  proof scaling_keeps_order(trays.value() - 1, Int.max_value(), tray.value())
  to_count(trays)
}

// Returns how many more shares of `appetite / ways` fit beside these portions.
internal fn Portions.room_in(self, capacity: Count, appetite: Appetite, ways: Count) -> Count {
  proved require fits_in(self, capacity)
  require appetite > 0
  claim if capacity * ways * 10_000 <= Int.max_value() { succeeds }
  claim if succeeds {
    result == shares_that_fit(self, capacity, appetite.units, ways)
  }

  spare = @denominator.mul(nat(capacity)).checked_sub(@numerator) else never
  scaled = spare.mul(nat(ways)).mul(nat(units_per_portion))
  proof few_shares_fit(self, capacity, appetite.units, ways)
  to_count(quotient(scaled, @denominator.mul(nat(appetite.units))))
}

// Shows two decimal places, rounded up, so that portions that just overflow a tray never seem to
// fit in it.
pub Portions is Shown {
  fn text(self) -> Text {
    almost_one = @denominator.checked_sub(nat(1)) else never
    hundredths = quotient(@numerator.mul(nat(100)).add(almost_one), @denominator)
    division = hundredths.div_rem(nat(100)) else never
    "{division.quotient}.{division.remainder.decimal().pad_start(2, '0')}"
  }
}

// Returns the least number that every share's `ways` divides.
fn common_denominator(shares: [Share]) -> Nat {
  claim result.value() > 0 and every share in shares { result.value() % share.ways == 0 }

  var common = nat(1)
  for share in shares { common = common.mul(nat(missing_factor(common, share.ways))) }

  common
}

// Returns what `number` has to be multiplied by for `divisor` to divide it.
fn missing_factor(number: Nat, divisor: Positive) -> Positive {
  claim (number.value() * result) % divisor == 0

  division = number.div_rem(nat(divisor)) else never
  remainder = Int(division.remainder.to_u64() else never)
  divisor / divisor.gcd(remainder)
}

fn nat(number: Count) -> Nat { Nat.from_u64(u64(number)) }

fn quotient(dividend: Nat, divisor: Nat) -> Nat {
  require not divisor.is_zero()
  claim result.value() == dividend.value() / divisor.value()

  (dividend.div_rem(divisor) else never).quotient
}

fn to_count(number: Nat) -> Count {
  claim fails == (number.value() > Int.max_value())
  claim if succeeds { result == number.value() }

  Int.of(number.to_u64() else fail TooLarge {}) else fail TooLarge {}
}
