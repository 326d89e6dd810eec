// An employer's worksheet, as it's shown. Every figure is exact decimal text, since many JSON
// readers would round a long number.
part proofs/worksheet

import json { Json }
import time { Date }
import ./audit
import ./experience
import ./figures { Figure, is_number, money_text, places_in, rate_text, shows, value_of }
import ./losses { counted_losses, expected_losses, Exposure, Loss, split, Terms }
import ./rating
import ./state { Claim, State, Version }

pub data PayrollLine is Json {
  year: Int,
  class_code: Text,
  payroll: Text,
  expected_loss_rate: Text,
  discount_ratio: Text,
  expected_losses: Text,
  expected_primary: Text,
  expected_excess: Text,
}

pub data ClaimLine {
  id: Text,
  year: Int,
  carrier: Text,
  number: Text,
  reported_value: Text,
  primary: Text,
  excess: Text,
  valued_on: Date?,
  medical_only: Bool,
  counted_primary: Text,
  counted_excess: Text,
}

pub ClaimLine is Json { writes_null = true }

pub data Totals is Json {
  expected_losses: Text,
  expected_primary: Text,
  expected_excess: Text,
  actual_losses: Text,
  actual_primary: Text,
  actual_excess: Text,
  counted_primary: Text,
  counted_excess: Text,
  weighting: Text,
  ballast: Text,
  weighted_actual_excess: Text,
  weighted_expected_excess: Text,
  adjusted_actual: Text,
  adjusted_expected: Text,
}

pub data Worksheet {
  version: Version,
  computed_at: Moment,
  employer: Text,
  plan: Text,
  first_year: Int,
  last_year: Int,
  split_point: Text,
  loss_limit: Text?,
  medical_only_share: Text?,
  payroll: List<PayrollLine>,
  claims: List<ClaimLine>,
  payroll_rows_outside_period: Int,
  claims_outside_period: Int,
  years_without_payroll: List<Int>,
  totals: Totals,
  mod_before_maximum: Text?,
  max_mod: Text?,
  mod: Text?,
}

pub Worksheet is Json { writes_null = true }

// Reads all of the employer's payroll rows and claims.
pub fn compute(state: State, employer_id: Str, now: Moment) -> Worksheet {
  claim audit.has_heading_of(result, state, employer_id)
  claim audit.has_payroll_of(result, state, employer_id)
  claim audit.names_years_without_payroll(result, state, employer_id)
  claim audit.has_claims_of(result, state, employer_id)
  claim every line in result.payroll { audit.is_multiplied_out(line) }
  claim every line in result.claims { audit.is_split_at(line, result.split_point) }
  claim every line in result.claims { audit.is_counted_as(line, result) }
  claim every line in result.claims { audit.counts_for_no_more(line, result.loss_limit) }
  claim audit.payroll_adds_up(result.payroll, result.totals)
  claim audit.claims_add_up(result.claims, result.totals)
  claim audit.has_band_of(result, state, employer_id)
  claim audit.follows_formula(result.totals)
  claim audit.is_mod_for(result.mod_before_maximum, result.totals)
  claim audit.is_held_to_maximum(result)

  employer = state.employers.get(employer_id) else panic("the caller has found this employer")
  plan = state.plans.get(employer.plan_id) else panic("an employer's plan exists")

  payroll_rows = experience.payroll_of(state, employer_id, employer.first_year)
  payroll = payroll_rows.map(((key, exposure)) => payroll_line(key.1, key.2, exposure))
  exposures = payroll_rows.map(((_, exposure)) => exposure)
  proof payroll_columns_add_up(payroll, exposures)

  terms = plan.terms()
  claim_rows = experience.claims_of(state, employer_id, employer.first_year)
  claims = claim_rows.map(((key, row)) => claim_line(state, key.1, row, terms))
  reported = claim_rows.map(((_, row)) => row.loss())
  proof claim_columns_add_up(claims, reported, terms)

  rated = rating.rate(exposures, reported, terms, plan.bands)
  sheet = Worksheet {
    version: Version { employer: employer.version, plan: plan.version },
    computed_at: now,
    employer: employer.name,
    plan: plan.name,
    first_year: employer.first_year,
    last_year: experience.last_year(employer.first_year),
    split_point: money_text(plan.split_point),
    loss_limit: plan.loss_limit.map(limit => money_text(limit)),
    medical_only_share: plan.medical_only_share.map(share => rate_text(share)),
    payroll_rows_outside_period: state.payroll.count_under(employer_id) - payroll.size,
    claims_outside_period: state.claims.count_under(employer_id) - claims.size,
    years_without_payroll: experience.years_without_payroll(payroll_rows, employer.first_year),
    payroll,
    claims,
    totals: totals_of(rated),
    mod_before_maximum: mod_text(rated.mod_before_maximum),
    max_mod: mod_text(rated.band.maximum()),
    mod: mod_text(rated.mod),
  }

  prove every line in sheet.claims {
    audit.is_counted_as(line, sheet) and audit.counts_for_no_more(line, sheet.loss_limit)
  } by {
    counted_line_passes_audit(line, terms, sheet)
  }

  prove audit.shows_setting(sheet.max_mod, rated.band.max_mod?.units, 2)
  sheet
}

fn payroll_line(year: Int, class_code: Str, exposure: Exposure) -> PayrollLine {
  claim result.year == year and result.class_code == class_code
  claim audit.shows_exposure(result, exposure) and audit.is_multiplied_out(result)
  claim has_expected_losses_of(result, exposure)

  expected = expected_losses(exposure)
  PayrollLine {
    year,
    class_code,
    payroll: money_text(exposure.payroll),
    expected_loss_rate: rate_text(exposure.expected_loss_rate),
    discount_ratio: rate_text(exposure.discount_ratio),
    expected_losses: expected.total.text(),
    expected_primary: expected.primary.text(),
    expected_excess: expected.excess.text(),
  }
}

fn claim_line(state: State, id: Str, row: Claim, terms: Terms) -> ClaimLine {
  claim result.id == id and audit.shows_claim(result, row, state)
  claim has_parts_of(result, row.loss(), terms)
  claim is_counted_under(result, terms)

  carrier = state.carriers.get(row.carrier_id) else panic("a claim's carrier exists")
  parts = split(row.reported_value, terms.split_point)
  counted = counted_losses(row.loss(), terms)
  ClaimLine {
    id,
    year: row.year,
    carrier: carrier.name,
    number: row.number,
    reported_value: money_text(row.reported_value),
    primary: money_text(parts.primary),
    excess: money_text(parts.excess),
    valued_on: row.valued_on,
    medical_only: row.medical_only,
    counted_primary: counted.primary.text(),
    counted_excess: counted.excess.text(),
  }
}

fn totals_of(rated: rating.Rating) -> Totals {
  Totals {
    expected_losses: rated.expected.total.text(),
    expected_primary: rated.expected.primary.text(),
    expected_excess: rated.expected.excess.text(),
    actual_losses: rated.actual.total.text(),
    actual_primary: rated.actual.primary.text(),
    actual_excess: rated.actual.excess.text(),
    counted_primary: rated.counted.primary.text(),
    counted_excess: rated.counted.excess.text(),
    weighting: rate_text(rated.band.weighting),
    ballast: money_text(rated.band.ballast),
    weighted_actual_excess: rated.weighted_actual_excess.text(),
    weighted_expected_excess: rated.weighted_expected_excess.text(),
    adjusted_actual: rated.adjusted_actual.text(),
    adjusted_expected: rated.adjusted_expected.text(),
  }
}

fn mod_text(mod: Figure<2>?) -> Text? {
  claim audit.shows_setting(result, mod?.units, 2)
  claim if result is some(text) { places_in(text) == 2 }

  mod?.text()
}
