// The kinds of number in a quote. None has an upper limit, so arithmetic that could overflow goes
// through the functions here, which refuse the quote.

pub type Count = Int where it >= 0
pub type Positive = Int where it >= 1

pub type Dollars = Decimal(2)
pub type Price = Dollars where it >= 0

pub data TooLarge {}

pub TooLarge is Shown {
  fn text(self) -> LogLine { "the numbers are too large to quote" }
}

pub fn plus(a: Count, b: Count) -> Count {
  claim if a + b <= Int.max_value() { succeeds and result == a + b } else { fails TooLarge }

  a.checked_add(b) else fail TooLarge {}
}

pub fn times(a: Count, b: Count) -> Count {
  claim if a * b <= Int.max_value() { succeeds and result == a * b } else { fails TooLarge }

  a.checked_mul(b) else fail TooLarge {}
}

pub fn total<T>(items: [T], amount_of: pure fn(T) -> Count) -> Count {
  claim fails == (items.sum(amount_of) > Int.max_value())
  claim if succeeds { result == items.sum(amount_of) }

  var sum: Count = 0
  for item in items { sum = plus(sum, amount_of(item)) }
  sum
}

pub fn cost_of(count: Count, price: Price) -> Price {
  claim fails == (count * price.units > Int.max_value())
  claim if succeeds { result.units == count * price.units }

  Dollars.units(times(count, price.units))
}

expect plus(Int.max_value(), 1) fails TooLarge {}
expect times(1 << 32, 1 << 31) fails TooLarge {}
