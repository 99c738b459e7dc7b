// The kinds of number in a quote.

pub type Count = Int where it >= 0
pub type Positive = Int where it >= 1

pub type Dollars = Decimal(2)
pub type Price = Dollars where it >= 0
