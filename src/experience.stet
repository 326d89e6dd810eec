// An employer's experience: the payroll rows and claims of its three policy years.
import ./losses { Exposure }
import ./state { Claim, State, Year }

// A row of the table, after its key.
pub type PayrollRow = ((Text, Int, Text), Exposure)
pub type ClaimRow = ((Text, Text), Claim)

pub fn last_year(first_year: Year) -> Int { first_year + 2 }

// Returns them by year, and then by class code.
pub fn payroll_of(state: State, employer_id: Str, first_year: Year) -> List<PayrollRow> {
  claim every (key, exposure) in result {
    key.0 == employer_id and is_in_period(key.1, first_year) and state.payroll.row(key) == exposure
  }

  claim every key: (Text, Int, Text) {
    if key.0 == employer_id
        and is_in_period(key.1, first_year)
        and state.payroll.row(key) is some(exposure) {
      result.has((key, exposure))
    }
  }

  claim every j in 0..result.size {
    every i in 0..j { result[i].0 < result[j].0 }
  }

  rows = state.payroll.all().under(employer_id).to_list()
  rows.into_filtered(((key, _)) => first_year <= key.1 <= last_year(first_year))
}

// The years of the period, rising, in which none of these rows has any payroll.
pub fn years_without_payroll(rows: [PayrollRow], first_year: Year) -> List<Int> {
  claim every year: Int {
    result.has(year)
      == (is_in_period(year, first_year)
        and every (key, exposure) in rows { key.1 != year or exposure.payroll == 0 })
  }

  claim every j in 0..result.size {
    every i in 0..j { result[i] < result[j] }
  }

  years: List<Int> = [first_year, first_year + 1, last_year(first_year)]
  years.filter(year => not rows.any(((key, exposure)) => key.1 == year and exposure.payroll > 0))
}

// Returns them by year, and then in the order that they were entered.
pub fn claims_of(state: State, employer_id: Str, first_year: Year) -> List<ClaimRow> {
  claim every (key, row) in result {
    key.0 == employer_id and is_in_period(row.year, first_year) and state.claims.row(key) == row
  }

  claim every key: (Text, Text) {
    if key.0 == employer_id
        and state.claims.row(key) is some(row)
        and is_in_period(row.year, first_year) {
      result.has((key, row))
    }
  }

  claim every j in 0..result.size {
    every i in 0..j {
      comes_before(result[i], result[j]) and result[i].0.1 != result[j].0.1
    }
  }

  rows = state.claims.all().under(employer_id).to_list()
  var counted = rows.into_filtered(((_, row)) => first_year <= row.year <= last_year(first_year))
  counted.sort_by(((_, row)) => row.year)
  counted
}

pub spec fn is_in_period(year: Int, first_year: Int) -> Bool {
  year == first_year or year == first_year + 1 or year == first_year + 2
}

pub spec fn comes_before(a: ClaimRow, b: ClaimRow) -> Bool {
  a.1.year < b.1.year or (a.1.year == b.1.year and a.0 < b.0)
}
