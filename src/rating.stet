// Works out an employer's mod from its payroll and its claims:
//
//     counted primary + W × counted excess + (1 − W) × expected excess + B
//     --------------------------------------------------------------------
//                            expected losses + B
//
// W is the weighting value for the employer's size, and B is the ballast value. The mod is that,
// rounded, or the maximum for the employer's size if that's lower.
part proofs/rating

import ./figures { exactly, Figure, Money, units_per_cent, whole }
import ./losses {
  counted_losses, expected_losses, Exposure, Loss, Losses, max_line_units, split, Terms,
}
import ./bands as plan { Band, band_for, Bands }

// The most that one employer may have. At these sizes no figure can overflow.
pub const max_payroll_rows = 5_000
pub const max_claims = 50_000

pub data Rating {
  expected: Losses,
  actual: Losses,   // as they were reported
  counted: Losses,  // what the formula takes of those
  band: Band,
  weighted_actual_excess: Figure<16>,
  weighted_expected_excess: Figure<16>,
  adjusted_actual: Figure<16>,    // above the line
  adjusted_expected: Figure<16>,  // below it
  // Both are none if no losses are expected, as there's nothing to compare with.
  mod_before_maximum: Figure<2>?,
  mod: Figure<2>?,
}

pub fn rate(exposures: [Exposure], claims: [Loss], terms: Terms, bands: Bands) -> Rating {
  require exposures.size <= max_payroll_rows and claims.size <= max_claims
  claim never panics

  // The totals are the exact sums of the lines.
  claim result.expected.total.units == exposures.sum(row => expected_losses(row).total.units)
  claim result.expected.primary.units == exposures.sum(row => expected_losses(row).primary.units)
  claim result.expected.primary.units + result.expected.excess.units == result.expected.total.units
  claim result.actual.total.units == claims.sum(loss => loss.reported_value.units) * units_per_cent
  claim result.actual.primary.units
    == claims.sum(loss => split(loss.reported_value, terms.split_point).primary.units)
      * units_per_cent
  claim result.actual.primary.units + result.actual.excess.units == result.actual.total.units
  claim result.counted.primary.units
    == claims.sum(loss => counted_losses(loss, terms).primary.units)
  claim result.counted.excess.units == claims.sum(loss => counted_losses(loss, terms).excess.units)
  claim result.counted.primary.units + result.counted.excess.units == result.counted.total.units

  claim result.band == band_for(bands, result.expected.total)
  claim follows_formula(result)
  claim has_its_mod(result)

  expected = total_expected(exposures)
  actual = total_actual(claims, terms.split_point)
  counted = total_counted(claims, terms)
  band = band_for(bands, expected.total)
  ballast = exactly(band.ballast).units
  weighted_actual = counted.excess.units * band.weighting.units
  weighted_expected = expected.excess.units * (whole - band.weighting.units)
  above = (counted.primary.units + ballast) * whole + weighted_actual + weighted_expected
  below = (expected.total.units + ballast) * whole
  mod_before_maximum = if expected.total.units == 0 {
    none
  } else {
    some(round_half_up(above, below))
  }

  Rating {
    expected,
    actual,
    counted,
    band,
    weighted_actual_excess: Figure { units: weighted_actual },
    weighted_expected_excess: Figure { units: weighted_expected },
    adjusted_actual: Figure { units: above },
    adjusted_expected: Figure { units: below },
    mod_before_maximum,
    mod: mod_before_maximum.map(mod => held_to(mod, band.maximum())),
  }
}

fn total_expected(exposures: [Exposure]) -> Losses {
  require exposures.size <= max_payroll_rows
  claim never panics
  claim result.total.units <= max_payroll_rows * max_line_units

  var total: i128 = 0, primary: i128 = 0
  for done, row in exposures {
    invariant 0 <= primary <= total <= done * max_line_units
    invariant total == exposures[..done].sum(each_row => expected_losses(each_row).total.units)

    line = expected_losses(row)
    total += line.total.units
    primary += line.primary.units
  }

  losses_of(total, primary)
}

fn total_actual(claims: [Loss], split_point: Money) -> Losses {
  require claims.size <= max_claims
  claim never panics
  claim result.total.units <= max_claims * max_line_units

  total = claims.sum(loss => i128(loss.reported_value.units))
  primary = claims.sum(loss => i128(split(loss.reported_value, split_point).primary.units))
  losses_of(total * units_per_cent, primary * units_per_cent)
}

fn total_counted(claims: [Loss], terms: Terms) -> Losses {
  require claims.size <= max_claims
  claim never panics
  claim result.total.units <= max_claims * max_line_units

  var primary: i128 = 0, excess: i128 = 0
  for done, loss in claims {
    invariant 0 <= primary and 0 <= excess and primary + excess <= done * max_line_units

    line = counted_losses(loss, terms)
    primary += line.primary.units
    excess += line.excess.units
  }

  losses_of(primary + excess, primary)
}

fn losses_of(total: i128, primary: i128) -> Losses {
  Losses {
    total: Figure { units: total },
    primary: Figure { units: primary },
    excess: Figure { units: total - primary },
  }
}

// The only place where anything is rounded.
fn round_half_up(above: i128, below: i128) -> Figure<2> {
  Figure { units: (200 * above + below) / (2 * below) }
}

fn held_to(mod: Figure<2>, maximum: Figure<2>?) -> Figure<2> {
  if maximum is some(most) and most.units < mod.units { most } else { mod }
}

// The formula at the top of this file, with each term at 16 places.
spec fn follows_formula(rating: Rating) -> Bool {
  Rating { expected, counted, band, .. } = rating
  weighting = band.weighting.units
  ballast = band.ballast.units * 100_000_000_000_000
  rating.weighted_actual_excess.units == weighting * counted.excess.units
    and rating.weighted_expected_excess.units == (10_000 - weighting) * expected.excess.units
    and rating.adjusted_actual.units
      == counted.primary.units * 10_000
        + rating.weighted_actual_excess.units
        + rating.weighted_expected_excess.units
        + ballast
    and rating.adjusted_expected.units == expected.total.units * 10_000 + ballast
}

// The formula's result is rounded once, and the mod is the lower of that and the band's maximum.
// Both are missing just when no losses are expected.
spec fn has_its_mod(rating: Rating) -> Bool {
  if rating.expected.total.units == 0 {
    return rating.mod is none and rating.mod_before_maximum is none
  }

  rating.mod is some(mod)
    and rating.mod_before_maximum is some(before)
    and rounds_to(rating.adjusted_actual.units, rating.adjusted_expected.units, before.units)
    and mod.units == min(before.units, rating.band.max_mod?.units else before.units)
}

// Whether above / below is at least half a hundredth under `hundredths`, and less than half over.
spec fn rounds_to(above: Int, below: Int, hundredths: Int) -> Bool {
  (2 * hundredths - 1) * below <= 200 * above < (2 * hundredths + 1) * below
}

// A higher claim never lowers the mod, unless it's also marked medical-only.
pub proof fn worse_claim_is_never_rewarded(
  exposures: [Exposure],
  claims: [Loss],
  revised: [Loss],
  at: Size,
  terms: Terms,
  bands: Bands,
) {
  require exposures.size <= max_payroll_rows and at < claims.size <= max_claims
  require revised.size == claims.size and revised[at].reported_value >= claims[at].reported_value
  require claims[at].medical_only or not revised[at].medical_only
  require revised == claims.with_item_at(at, revised[at])

  claim (rate(exposures, revised, terms, bands).mod?.units else 0)
    >= (rate(exposures, claims, terms, bands).mod?.units else 0)

  higher_loss_counts_for_more(claims[at], revised[at], terms)
  lower_totals_lower_mod(
    rate(exposures, claims, terms, bands),
    rate(exposures, revised, terms, bands),
  )
}

// Setting a limit, a share or any maximums where there were none never raises the mod.
pub proof fn new_setting_never_raises_mod(
  exposures: [Exposure],
  claims: [Loss],
  terms: Terms,
  new_terms: Terms,
  bands: Bands,
  new_bands: Bands,
) {
  require exposures.size <= max_payroll_rows and claims.size <= max_claims
  require only_adds_settings(terms, new_terms) and only_adds_maximums(bands, new_bands)

  claim (rate(exposures, claims, new_terms, new_bands).mod?.units else 0)
    <= (rate(exposures, claims, terms, bands).mod?.units else 0)

  prove every i in 0..claims.size {
    is_at_most(counted_losses(claims[i], new_terms), counted_losses(claims[i], terms))
  } by {
    // A new limit or share can only lower what each claim counts for.
    new_setting_counts_for_less(claims[i], terms, new_terms)
  }

  same_band_is_chosen(bands, new_bands, rate(exposures, claims, terms, bands).expected.total)
  lower_totals_lower_mod(
    rate(exposures, claims, new_terms, new_bands),
    rate(exposures, claims, terms, bands),
  )
}

spec fn only_adds_settings(was: Terms, now: Terms) -> Bool {
  now.split_point == was.split_point
    and (was.loss_limit is none or now.loss_limit == was.loss_limit)
    and (was.medical_only_share is none or now.medical_only_share == was.medical_only_share)
}

spec fn only_adds_maximums(was: [Band], now: [Band]) -> Bool {
  now.size == was.size and every i in 0..was.size { only_adds_maximum(was[i], now[i]) }
}

spec fn only_adds_maximum(was: Band, now: Band) -> Bool {
  was == now or was == Band { ..now, max_mod: none }
}

// With no limit, share or maximum, the mod is the formula's for the claims as they were reported,
// whether or not they're medical-only.
pub proof fn plain_plan_counts_in_full(
  exposures: [Exposure],
  claims: [Loss],
  split_point: Money,
  bands: Bands,
) {
  require exposures.size <= max_payroll_rows and claims.size <= max_claims
  require every band in bands { band.max_mod is none }

  spec rated = rate(exposures, claims, Terms { split_point }, bands)
  claim rated.counted == rated.actual and rated.mod == rated.mod_before_maximum

  plain_lines_count_in_full(claims, split_point)
}

// An employer with no claims never gets a mod above 1.00.
pub proof fn clean_record_is_never_penalized(exposures: [Exposure], terms: Terms, bands: Bands) {
  require exposures.size <= max_payroll_rows

  claim if rate(exposures, [], terms, bands).mod is some(mod) { mod.units <= 100 }
}
