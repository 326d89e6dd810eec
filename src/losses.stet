// The figures of one line on a worksheet: a claim's actual losses, or a payroll row's expected
// ones.
import ./figures { Figure, LossRate, Money, Ratio, share_of, units_per_cent, whole }

// Neither part can be negative, since both are Money.
pub data Split { primary: Money, excess: Money }

pub fn split(reported_value: Money, split_point: Money) -> Split {
  claim never panics
  claim result.primary + result.excess == reported_value
  claim result.primary <= split_point
  claim result.excess == 0 or result.primary == split_point

  primary = min(reported_value, split_point)
  Split { primary, excess: reported_value - primary }
}

// All that the formula needs to know of a claim.
pub data Loss { reported_value: Money, medical_only: Bool = false }

// The values of a plan that say what a claim counts for.
pub data Terms { split_point: Money, loss_limit: Money? = none, medical_only_share: Ratio? = none }

// What a claim counts for in the formula. The limit comes first, then the split, and then the
// share.
pub fn counted_losses(loss: Loss, terms: Terms) -> Losses {
  claim never panics
  claim result.primary.units + result.excess.units == result.total.units

  // It never counts for more than was reported, in either part, or for more than the limit.
  spec reported = split(loss.reported_value, terms.split_point)
  claim result.primary.units <= reported.primary.units * units_per_cent
  claim result.excess.units <= reported.excess.units * units_per_cent
  claim if terms.loss_limit is some(limit) { result.total.units <= limit.units * units_per_cent }

  limited = min(loss.reported_value, terms.loss_limit else loss.reported_value)
  parts = split(limited, terms.split_point)
  share: Ratio = if loss.medical_only { terms.medical_only_share else 1 } else { 1 }
  Losses {
    total: share_of(limited, share),
    primary: share_of(parts.primary, share),
    excess: share_of(parts.excess, share),
  }
}

// One class code's payroll for one year, and the rates that apply to it.
pub data Exposure { payroll: Money, expected_loss_rate: LossRate, discount_ratio: Ratio }

pub data Losses { total: Figure<12>, primary: Figure<12>, excess: Figure<12> }

// The largest payroll at the highest rate is under $10 trillion.
pub const max_line_units: i128 = 10_000_000_000_000_000_000_000_000

// The expected losses are payroll / 100 × the expected loss rate, and the discount ratio is the
// share of them that's primary.
pub fn expected_losses(exposure: Exposure) -> Losses {
  claim never panics
  claim result.total.units * 100 * whole
    == exposure.payroll.units * units_per_cent * exposure.expected_loss_rate.units
  claim result.primary.units * whole == result.total.units * exposure.discount_ratio.units
  claim result.primary.units + result.excess.units == result.total.units
  claim result.primary.units <= result.total.units <= max_line_units

  // Cents times a rate of four places for each $100 has eight places, and the ratio adds four.
  expected = i128(exposure.payroll.units) * exposure.expected_loss_rate.units
  Losses {
    total: Figure { units: expected * whole },
    primary: Figure { units: expected * exposure.discount_ratio.units },
    excess: Figure { units: expected * (whole - exposure.discount_ratio.units) },
  }
}
