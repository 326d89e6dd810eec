// The kinds of number that a worksheet is made of.

pub type Dollars = Decimal(2)
pub type Rate = Decimal(4)

pub type Money = Dollars where 0 <= it <= 999_999_999_999.99

// A share of something, such as a discount ratio or a weighting value.
pub type Ratio = Rate where 0 <= it <= 1
pub const whole = 10_000  // the units in a Ratio of 1

// Expected losses for each $100 of payroll.
pub type LossRate = Rate where 0 <= it <= 1_000

// A computed number, which is `units` / 10^`places`. Multiplying by a rate adds places, so that
// nothing has to be rounded, and a Decimal's 64 bits wouldn't hold them all.
pub data Figure<places> { units: Units }
pub type Units = i128 where it >= 0

pub const units_per_cent = 10_000_000_000  // in a Figure<12>

pub fn exactly(amount: Money) -> Figure<12> {
  Figure { units: i128(amount.units) * units_per_cent }
}

// Shows every digit that isn't a trailing zero, and always at least two places.
pub fn Figure.text(self) -> Text {
  digits = "{@units}".pad_start(places + 1, '0')
  point = digits.size - places
  var end = digits.size
  while end > point + 2 and digits[end - 1] == '0' { end -= 1 }
  "{digits[..point]}.{digits[point..end]}"
}
