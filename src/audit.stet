// What makes a worksheet right. These read its text, as a rater does, and call none of the code
// that computes it. They never run: `worksheet.compute` is proved to meet them.
import ./experience { is_in_period }
import ./figures { shows }
import ./losses { Exposure }
import ./state { Claim, State }
import ./worksheet { ClaimLine, PayrollLine, Worksheet }

// It has the employer's name and period, and its own plan's split point.
pub spec fn has_heading_of(sheet: Worksheet, state: State, employer_id: Str) -> Bool {
  employer = state.employers.row(employer_id) else return false
  plan = state.plans.row(employer.plan_id) else return false
  sheet.employer == employer.name
    and sheet.first_year == employer.first_year
    and sheet.last_year == employer.first_year + 2
    and sheet.plan == plan.name
    and shows(sheet.split_point, plan.split_point.units, 2)
    and sheet.version.employer == employer.revision
    and sheet.version.plan == plan.revision
}

// It has one line for each of the employer's payroll rows in the period, and no others.
pub spec fn has_payroll_of(sheet: Worksheet, state: State, employer_id: Str) -> Bool {
  lines = sheet.payroll
  none_added = every line in lines {
    is_in_period(line.year, sheet.first_year)
      and state.payroll.row((employer_id, line.year, line.class_code)) is some(exposure)
      and shows_exposure(line, exposure)
  }

  none_missed = every key: (Text, Int, Text) {
    if key.0 == employer_id
        and is_in_period(key.1, sheet.first_year)
        and state.payroll.row(key) is not none {
      any line in lines { line.year == key.1 and line.class_code == key.2 }
    }
  }

  none_repeated = every j in 0..lines.size {
    every i in 0..j {
      lines[i].year != lines[j].year or lines[i].class_code != lines[j].class_code
    }
  }

  none_added
    and none_missed
    and none_repeated
    and lines.size + sheet.payroll_rows_outside_period
      == state.payroll.count_in(:under(employer_id))
}

pub spec fn shows_exposure(line: PayrollLine, exposure: Exposure) -> Bool {
  shows(line.payroll, exposure.payroll.units, 2)
    and shows(line.expected_loss_rate, exposure.expected_loss_rate.units, 4)
    and shows(line.discount_ratio, exposure.discount_ratio.units, 4)
}

// It has one line for each of the employer's claims in the period, and no others.
pub spec fn has_claims_of(sheet: Worksheet, state: State, employer_id: Str) -> Bool {
  lines = sheet.claims
  none_added = every line in lines {
    state.claims.row((employer_id, line.id)) is some(row)
      and is_in_period(row.year, sheet.first_year)
      and shows_claim(line, row, state)
  }

  none_missed = every key: (Text, Text) {
    if key.0 == employer_id
        and state.claims.row(key) is some(row)
        and is_in_period(row.year, sheet.first_year) {
      any line in lines { line.id == key.1 }
    }
  }

  none_repeated = every j in 0..lines.size {
    every i in 0..j { lines[i].id != lines[j].id }
  }

  none_added
    and none_missed
    and none_repeated
    and lines.size + sheet.claims_outside_period == state.claims.count_in(:under(employer_id))
}

pub spec fn shows_claim(line: ClaimLine, row: Claim, state: State) -> Bool {
  line.year == row.year
    and line.number == row.number
    and state.carriers.row(row.carrier_id) is some(carrier)
    and line.carrier == carrier.name
    and shows(line.reported_value, row.reported_value.units, 2)
}
