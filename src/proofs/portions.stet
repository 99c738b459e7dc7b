// Arithmetic that the claims about portions rely on.
part of portions

pub proof fn within_quotient(number: Int, dividend: Int, divisor: Int) {
  require dividend >= 0, divisor > 0
  claim (number <= dividend / divisor) == (number * divisor <= dividend)
}

// No more shares fit than if the trays were empty, and each appetite were as small as can be.
proof fn few_shares_fit(portions: Portions, capacity: Int, units: Int, ways: Int) {
  require fits_in(portions, capacity), capacity >= 0, units > 0, ways >= 0
  claim shares_that_fit(portions, capacity, units, ways) <= capacity * ways * 10_000

  denominator = portions.denominator.value()
  spare = capacity * denominator - portions.numerator.value()
  most = capacity * ways * 10_000
  scaling_keeps_order(spare, capacity * denominator, ways * 10_000)
  scaling_keeps_order(denominator, denominator * units, most + 1)
  within_quotient(most + 1, spare * ways * 10_000, denominator * units)
}
