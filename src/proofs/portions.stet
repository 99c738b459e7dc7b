// Arithmetic that the claims about portions rely on.
part of portions

// No more shares fit than if the trays were empty, and each appetite were as small as can be.
proof fn few_shares_fit(portions: Portions, capacity: Int, units: Int, ways: Int) {
  require fits_in(portions, capacity), capacity >= 0, units > 0, ways >= 0
  claim shares_that_fit(portions, capacity, units, ways) <= capacity * ways * 10_000
}

pub proof fn multiple_divides(number: Int, factor: Int, divisor: Int) {
  require number >= 0, factor >= 0, divisor > 0, number % divisor == 0
  claim number * factor % divisor == 0
  claim number * factor / divisor == factor * (number / divisor)
}

pub proof fn fits_when_scaled(portions: Portions, capacity: Int, factor: Int) {
  require factor > 0
  claim fits_in(portions, capacity)
    == (factor * portions.numerator.value() <= capacity * portions.denominator.value() * factor)
}
