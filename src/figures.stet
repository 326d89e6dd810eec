// The kinds of number that a worksheet is made of.

pub type Dollars = Decimal(2)
pub type Rate = Decimal(4)

pub type Money = Dollars where 0 <= it <= 999_999_999_999.99

// A share of something, such as a discount ratio or a weighting value.
pub type Ratio = Rate where 0 <= it <= 1
