// The kinds of number that a worksheet is made of.
part proofs/figures

pub type Dollars = Decimal(2)
pub type Rate = Decimal(4)

pub type Money = Dollars where 0 <= it <= 999_999_999_999.99

// A share of something, such as a discount ratio or a weighting value.
pub type Ratio = Rate where 0 <= it <= 1
pub const whole = 10_000  // the units in a Ratio of 1

// Expected losses for each $100 of payroll.
pub type LossRate = Rate where 0 <= it <= 1_000

// The highest mod that a band gives.
pub type Hundredths = Decimal(2)
pub type MaxMod = Hundredths where 1 <= it <= 999.99

// A computed number, which is `units` / 10^`places`. Multiplying by a rate adds places, so that
// nothing has to be rounded, and a Decimal's 64 bits wouldn't hold them all.
pub data Figure<places> { units: Units }
pub type Units = i128 where it >= 0

pub const units_per_cent = 10_000_000_000  // in a Figure<12>

pub fn exactly(amount: Money) -> Figure<12> {
  Figure { units: i128(amount.units) * units_per_cent }
}

// This keeps any fraction of a cent.
pub fn share_of(amount: Money, share: Ratio) -> Figure<12> {
  Figure { units: i128(amount.units) * share.units * (units_per_cent / whole) }
}

// Shows every digit that isn't a trailing zero, and always at least two places.
pub fn Figure.text(self) -> Text {
  require 2 <= places <= 16
  claim never panics
  claim shows(result, @units, places)
  claim places_in(result) == 2
    or (2 < places_in(result) <= places and result[result.size - 1] != '0')

  digits = "{@units}".pad_start(places + 1, '0')
  proof padding_keeps_value(@units, places + 1)
  point = digits.size - places
  var end = digits.size
  while end > point + 2 and digits[end - 1] == '0' {
    invariant point + 2 <= end <= digits.size
    invariant value_of_digits(digits[..end], 10) * pow10(digits.size - end) == @units

    end -= 1
  }

  proof point_reads_back(digits[..point], digits[point..end])
  prove digits[..point] + digits[point..end] == digits[..end]
  proof pow10_of_sum(digits.size - end, 16 - places)
  "{digits[..point]}.{digits[point..end]}"
}

// Writes a figure that was entered, with all of its type's places.
pub fn money_text(amount: Money) -> Text {
  claim shows(result, amount.units, 2)

  amount.text()
}

pub fn rate_text(rate: LossRate) -> Text {
  claim shows(result, rate.units, 4)

  proof fixed_point_reads_back(rate.units, 4)
  rate.text()
}

// Whether this text is exactly `units` / 10^`places`.
pub spec fn shows(text: [u8], units: Int, places: Int) -> Bool {
  is_number(text) and value_of(text) == units * pow10(16 - places)
}

// Whether this is some digits, a point, and up to 16 more digits.
pub spec fn is_number(text: [u8]) -> Bool {
  opaque
  point = text.find('.') else return false
  point >= 1
    and are_digits(text[..point])
    and are_digits(text[point + 1..])
    and places_in(text) <= 16
}

// The number that a reader takes this text for, times 10^16. No figure has more places than that,
// so claims can add and compare any of them.
pub spec fn value_of(text: [u8]) -> Int {
  opaque
  point = text.find('.') else return 0
  value_of_digits(text[..point] + text[point + 1..], 10) * pow10(16 - places_in(text))
}

pub spec fn places_in(text: [u8]) -> Int {
  opaque
  point = text.find('.') else return 0
  text.size - point - 1
}

spec fn are_digits(text: [u8]) -> Bool {
  every c in text { '0' <= c <= '9' }
}
