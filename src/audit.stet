// What makes a worksheet right. These read its text, as a rater does, and call none of the code
// that computes it. They never run: `worksheet.compute` is proved to meet them.
import ./experience { is_in_period }
import ./figures { is_number, places_in, shows, value_of }
import ./losses { Exposure }
import ./bands { Band }
import ./state { Claim, State }
import ./worksheet { ClaimLine, PayrollLine, Totals, Worksheet }

// It has the employer's name and period, and its own plan's split point and settings.
pub spec fn has_heading_of(sheet: Worksheet, state: State, employer_id: Str) -> Bool {
  employer = state.employers.row(employer_id) else return false
  plan = state.plans.row(employer.plan_id) else return false
  sheet.employer == employer.name
    and sheet.first_year == employer.first_year
    and sheet.last_year == employer.first_year + 2
    and sheet.plan == plan.name
    and shows(sheet.split_point, plan.split_point.units, 2)
    and shows_setting(sheet.loss_limit, plan.loss_limit?.units, 2)
    and shows_setting(sheet.medical_only_share, plan.medical_only_share?.units, 4)
    and sheet.version.employer == employer.version
    and sheet.version.plan == plan.version
}

// A setting is missing from the worksheet just when it's unset.
pub spec fn shows_setting(text: Text?, units: Int?, places: Int) -> Bool {
  set = units else return text is none
  text is some(shown) and shows(shown, set, places)
}

// It has one line for each of the employer's payroll rows in the period, and no others.
pub spec fn has_payroll_of(sheet: Worksheet, state: State, employer_id: Str) -> Bool {
  lines = sheet.payroll
  none_added = every line in lines {
    is_in_period(line.year, sheet.first_year)
      and state.payroll.row((employer_id, line.year, line.class_code)) is some(exposure)
      and shows_exposure(line, exposure)
  }

  none_missed = every key: (Text, Int, Text) {
    if key.0 == employer_id
        and is_in_period(key.1, sheet.first_year)
        and state.payroll.row(key) is not none {
      any line in lines { line.year == key.1 and line.class_code == key.2 }
    }
  }

  none_repeated = every j in 0..lines.size {
    every i in 0..j {
      lines[i].year != lines[j].year or lines[i].class_code != lines[j].class_code
    }
  }

  none_added
    and none_missed
    and none_repeated
    and lines.size + sheet.payroll_rows_outside_period
      == state.payroll.count_in(:under(employer_id))
}

pub spec fn shows_exposure(line: PayrollLine, exposure: Exposure) -> Bool {
  shows(line.payroll, exposure.payroll.units, 2)
    and shows(line.expected_loss_rate, exposure.expected_loss_rate.units, 4)
    and shows(line.discount_ratio, exposure.discount_ratio.units, 4)
}

// It names just those years of the period in which the employer has no payroll, and they rise.
pub spec fn names_years_without_payroll(sheet: Worksheet, state: State, employer_id: Str) -> Bool {
  years = sheet.years_without_payroll
  none_added = every year in years {
    is_in_period(year, sheet.first_year) and not has_payroll_in(year, state, employer_id)
  }

  none_missed = every year: Int {
    if is_in_period(year, sheet.first_year) and not has_payroll_in(year, state, employer_id) {
      years.has(year)
    }
  }

  are_rising = every j in 0..years.size {
    every i in 0..j { years[i] < years[j] }
  }

  none_added and none_missed and are_rising
}

spec fn has_payroll_in(year: Int, state: State, employer_id: Str) -> Bool {
  any class_code: Text {
    state.payroll.row((employer_id, year, class_code)) is some(row) and row.payroll.units > 0
  }
}

// It has one line for each of the employer's claims in the period, and no others.
pub spec fn has_claims_of(sheet: Worksheet, state: State, employer_id: Str) -> Bool {
  lines = sheet.claims
  none_added = every line in lines {
    state.claims.row((employer_id, line.id)) is some(row)
      and is_in_period(row.year, sheet.first_year)
      and shows_claim(line, row, state)
  }

  none_missed = every key: (Text, Text) {
    if key.0 == employer_id
        and state.claims.row(key) is some(row)
        and is_in_period(row.year, sheet.first_year) {
      any line in lines { line.id == key.1 }
    }
  }

  none_repeated = every j in 0..lines.size {
    every i in 0..j { lines[i].id != lines[j].id }
  }

  none_added
    and none_missed
    and none_repeated
    and lines.size + sheet.claims_outside_period == state.claims.count_in(:under(employer_id))
}

pub spec fn shows_claim(line: ClaimLine, row: Claim, state: State) -> Bool {
  line.year == row.year
    and line.number == row.number
    and line.valued_on == row.valued_on
    and line.medical_only == row.medical_only
    and state.carriers.row(row.carrier_id) is some(carrier)
    and line.carrier == carrier.name
    and shows(line.reported_value, row.reported_value.units, 2)
}

const one = 10_000_000_000_000_000  // value_of("1.00")

// Expected losses are payroll / 100 × the rate, and the discount ratio is their primary share.
pub spec fn is_multiplied_out(line: PayrollLine) -> Bool {
  expected = value_of(line.expected_losses)
  are_parts_of(line.expected_losses, line.expected_primary, line.expected_excess)
    and expected * 100 * one == value_of(line.payroll) * value_of(line.expected_loss_rate)
    and value_of(line.expected_primary) * one == expected * value_of(line.discount_ratio)
}

// The primary part never exceeds the split point, and there's no excess until it reaches it.
pub spec fn is_split_at(line: ClaimLine, split_point: [u8]) -> Bool {
  are_parts_of(line.reported_value, line.primary, line.excess)
    and value_of(line.primary) <= value_of(split_point)
    and (value_of(line.excess) == 0 or value_of(line.primary) == value_of(split_point))
}

// A claim counts for the lower of its value and the loss limit, split at the split point. If
// it's medical-only, both parts are multiplied by any share.
pub spec fn is_counted_as(line: ClaimLine, sheet: Worksheet) -> Bool {
  opaque
  reported = value_of(line.reported_value)
  limited = if sheet.loss_limit is some(limit) { min(reported, value_of(limit)) } else { reported }
  primary = min(limited, value_of(sheet.split_point))
  share = if line.medical_only and sheet.medical_only_share is some(set) {
    value_of(set)
  } else {
    one
  }

  value_of(line.counted_primary) * one == primary * share
    and value_of(line.counted_excess) * one == (limited - primary) * share
}

// Neither counted part is negative or more than the reported one, and together they're within the
// loss limit.
pub spec fn counts_for_no_more(line: ClaimLine, loss_limit: Text?) -> Bool {
  opaque
  (primary, excess) = (value_of(line.counted_primary), value_of(line.counted_excess))
  is_number(line.counted_primary)
    and is_number(line.counted_excess)
    and 0 <= primary <= value_of(line.primary)
    and 0 <= excess <= value_of(line.excess)
    and if loss_limit is some(limit) { primary + excess <= value_of(limit) }
}

// A number has no sign, so neither part is negative.
spec fn are_parts_of(total: [u8], primary: [u8], excess: [u8]) -> Bool {
  is_number(total)
    and is_number(primary)
    and is_number(excess)
    and value_of(primary) + value_of(excess) == value_of(total)
}

pub spec fn payroll_adds_up(lines: [PayrollLine], totals: Totals) -> Bool {
  are_parts_of(totals.expected_losses, totals.expected_primary, totals.expected_excess)
    and value_of(totals.expected_losses) == lines.sum(line => value_of(line.expected_losses))
    and value_of(totals.expected_primary) == lines.sum(line => value_of(line.expected_primary))
    and value_of(totals.expected_excess) == lines.sum(line => value_of(line.expected_excess))
}

pub spec fn claims_add_up(lines: [ClaimLine], totals: Totals) -> Bool {
  are_parts_of(totals.actual_losses, totals.actual_primary, totals.actual_excess)
    and value_of(totals.actual_losses) == lines.sum(line => value_of(line.reported_value))
    and value_of(totals.actual_primary) == lines.sum(line => value_of(line.primary))
    and value_of(totals.actual_excess) == lines.sum(line => value_of(line.excess))
    and is_number(totals.counted_primary)
    and is_number(totals.counted_excess)
    and value_of(totals.counted_primary) == lines.sum(line => value_of(line.counted_primary))
    and value_of(totals.counted_excess) == lines.sum(line => value_of(line.counted_excess))
}

// The weighting, ballast and maximum are from the highest band of the employer's plan that it
// reaches.
pub spec fn has_band_of(sheet: Worksheet, state: State, employer_id: Str) -> Bool {
  totals = sheet.totals
  employer = state.employers.row(employer_id) else return false
  plan = state.plans.row(employer.plan_id) else return false
  any band in plan.bands {
    shows(totals.weighting, band.weighting.units, 4)
      and shows(totals.ballast, band.ballast.units, 2)
      and shows_setting(sheet.max_mod, band.max_mod?.units, 2)
      and reaches(totals, band)
      and every other in plan.bands {
        if reaches(totals, other) { other.expected_losses_from <= band.expected_losses_from }
      }
  }
}

spec fn reaches(totals: Totals, band: Band) -> Bool {
  value_of(totals.expected_losses) * 100 >= band.expected_losses_from.units * one
}

// The two sides of the formula in README.md.
pub spec fn follows_formula(totals: Totals) -> Bool {
  (weighting, ballast) = (value_of(totals.weighting), value_of(totals.ballast))
  weighted_actual = value_of(totals.weighted_actual_excess)
  weighted_expected = value_of(totals.weighted_expected_excess)
  is_number(totals.weighted_actual_excess)
    and is_number(totals.weighted_expected_excess)
    and is_number(totals.adjusted_actual)
    and is_number(totals.adjusted_expected)
    and weighted_actual * one == weighting * value_of(totals.counted_excess)
    and weighted_expected * one == (one - weighting) * value_of(totals.expected_excess)
    and value_of(totals.adjusted_actual)
      == value_of(totals.counted_primary) + weighted_actual + weighted_expected + ballast
    and value_of(totals.adjusted_expected) == value_of(totals.expected_losses) + ballast
}

// The formula's result has two places. The exact quotient is at most half a hundredth under it, and
// less than that over it. It's missing only if no losses are expected.
pub spec fn is_mod_for(mod: Text?, totals: Totals) -> Bool {
  text = mod else return value_of(totals.expected_losses) == 0
  (above, below) = (value_of(totals.adjusted_actual), value_of(totals.adjusted_expected))
  half = one / 200
  value_of(totals.expected_losses) > 0
    and is_number(text)
    and places_in(text) == 2
    and (value_of(text) - half) * below <= above * one < (value_of(text) + half) * below
}

// The mod has two places, and is the lower of the formula's result and any maximum. It's missing
// just when that result is.
pub spec fn is_held_to_maximum(sheet: Worksheet) -> Bool {
  before = sheet.mod_before_maximum else return sheet.mod is none
  mod = sheet.mod else return false
  is_number(mod) and places_in(mod) == 2 and match sheet.max_mod {
    none => value_of(mod) == value_of(before)
    some(most) => value_of(mod) == min(value_of(before), value_of(most))
  }
}
