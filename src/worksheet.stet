// An employer's worksheet, as it's shown. Every figure is exact decimal text, since many JSON
// readers would round a long number.
import json { Json }
import ./figures { Money }
import ./losses { expected_losses, Exposure, split }
import ./rating
import ./state { Claim, State, Version }

pub data PayrollLine is Json {
  year: Int,
  class_code: Text,
  payroll: Text,
  expected_loss_rate: Text,
  discount_ratio: Text,
  expected_losses: Text,
  expected_primary: Text,
  expected_excess: Text,
}

pub data ClaimLine is Json {
  id: Text,
  year: Int,
  carrier: Text,
  number: Text,
  reported_value: Text,
  primary: Text,
  excess: Text,
}

pub data Totals is Json {
  expected_losses: Text,
  expected_primary: Text,
  expected_excess: Text,
  actual_losses: Text,
  actual_primary: Text,
  actual_excess: Text,
  weighting: Text,
  ballast: Text,
  weighted_actual_excess: Text,
  weighted_expected_excess: Text,
  adjusted_actual: Text,
  adjusted_expected: Text,
}

pub data Worksheet {
  version: Version,
  computed_at: Moment,
  employer: Text,
  plan: Text,
  first_year: Int,
  last_year: Int,
  split_point: Text,
  payroll: List<PayrollLine>,
  claims: List<ClaimLine>,
  payroll_rows_outside_period: Int,
  claims_outside_period: Int,
  totals: Totals,
  mod: Text?,
}

pub Worksheet is Json { writes_null = true }

// Reads all of the employer's payroll rows and claims.
pub fn compute(state: State, employer_id: Str, now: Moment) -> Worksheet {
  employer = state.employers.get(employer_id) else panic("the caller has found this employer")
  plan = state.plans.get(employer.plan_id) else panic("an employer's plan exists")
  (first_year, last_year) = (employer.first_year, employer.first_year + 2)

  var exposures = List<Exposure>(), payroll = List<PayrollLine>()
  for row in state.payroll.all().under(employer_id) {
    (_, year, class_code) = row.key()
    if not (first_year <= year <= last_year) { continue }
    exposures.push(row.value())
    payroll.push(payroll_line(year, class_code, row.value()))
  }

  var values = List<Money>(), claims = List<ClaimLine>()
  for row in state.claims.all().under(employer_id) {
    if not (first_year <= row.value().year <= last_year) { continue }
    values.push(row.value().reported_value)
    claims.push(claim_line(state, row.key().1, row.value(), plan.split_point))
  }

  claims.sort_by(line => line.year)
  rated = rating.rate(exposures, values, plan.split_point, plan.bands)
  Worksheet {
    version: Version { employer: employer.revision, plan: plan.revision },
    computed_at: now,
    employer: employer.name,
    plan: plan.name,
    first_year,
    last_year,
    split_point: plan.split_point.text(),
    payroll_rows_outside_period: state.payroll.count_under(employer_id) - payroll.size,
    claims_outside_period: state.claims.count_under(employer_id) - claims.size,
    payroll,
    claims,
    totals: totals_of(rated),
    mod: rated.mod.map(mod => mod.text()),
  }
}

fn payroll_line(year: Int, class_code: Str, exposure: Exposure) -> PayrollLine {
  expected = expected_losses(exposure)
  PayrollLine {
    year,
    class_code,
    payroll: exposure.payroll.text(),
    expected_loss_rate: exposure.expected_loss_rate.text(),
    discount_ratio: exposure.discount_ratio.text(),
    expected_losses: expected.total.text(),
    expected_primary: expected.primary.text(),
    expected_excess: expected.excess.text(),
  }
}

fn claim_line(state: State, id: Str, row: Claim, split_point: Money) -> ClaimLine {
  carrier = state.carriers.get(row.carrier_id) else panic("a claim's carrier exists")
  parts = split(row.reported_value, split_point)
  ClaimLine {
    id,
    year: row.year,
    carrier: carrier.name,
    number: row.number,
    reported_value: row.reported_value.text(),
    primary: parts.primary.text(),
    excess: parts.excess.text(),
  }
}

fn totals_of(rated: rating.Rating) -> Totals {
  Totals {
    expected_losses: rated.expected.total.text(),
    expected_primary: rated.expected.primary.text(),
    expected_excess: rated.expected.excess.text(),
    actual_losses: rated.actual.total.text(),
    actual_primary: rated.actual.primary.text(),
    actual_excess: rated.actual.excess.text(),
    weighting: rated.band.weighting.text(),
    ballast: rated.band.ballast.text(),
    weighted_actual_excess: rated.weighted_actual_excess.text(),
    weighted_expected_excess: rated.weighted_expected_excess.text(),
    adjusted_actual: rated.adjusted_actual.text(),
    adjusted_expected: rated.adjusted_expected.text(),
  }
}
