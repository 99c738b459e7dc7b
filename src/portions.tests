fn share(appetite: Appetite, ways: Positive) -> Share { Share { party: 0, appetite, ways } }
fn sum(shares: [Share]) -> Portions { Portions.sum_of(shares, popularity: 1) }

test "no shares need no trays" {
  expect sum([]).whole_trays(10) == 0
  expect "{sum([])}" == "0.00"
}

test "thirds that add up to a full tray don't start another" {
  total = sum([share(10, 3), share(10, 3), share(10, 3)])
  expect "{total}" == "10.00"
  expect total.whole_trays(10) == 1
}

test "the least bit more than a tray starts another, and shows" {
  total = sum([share(10, 1), share(0.0001, 7)])
  expect "{total}" == "10.01"
  expect total.whole_trays(10) == 2
}

test "shares stay exact when their common denominator outgrows an Int" {
  var shares = List<Share>()
  for ways in 1..=100 {
    shares.push(share(1, ways))
    shares.push(share(Appetite.units((ways - 1) * 10_000), ways))
  }

  total = sum(shares)
  expect total.denominator.to_u64() is none
  expect "{total}" == "100.00"
  expect total.whole_trays(25) == 4
}

test "too many trays to count are refused" {
  huge = share(900_000_000_000_000, 1)
  expect sum(List.filled(11_000, huge)).whole_trays(1) fails TooLarge {}
}

test "portions are shown rounded up to a hundredth" (units: u32, ways: u8) {
  hundredths = Int(units).ceil_div(100 * (Int(ways) + 1))
  expect "{sum([share(Appetite.units(units), Int(ways) + 1)])}"
    == "{hundredths / 100}.{(hundredths % 100).zero_pad(2)}"
}

test "a dish takes as many of each share's ways as its popularity" {
  total = Portions.sum_of([share(10, 7), share(4, 7), share(4, 3)], popularity: 3)
  expect "{total}" == "10.00"
  expect total.whole_trays(10) == 1
}
