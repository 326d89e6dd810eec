// Two States that have the same rows for an employer list them, and count them, alike.
part of freshness

pub proof fn same_payroll(a: State, b: State, employer_id: Str, first_year: Year) {
  require has_same_rows(a, b, employer_id)
  claim payroll_of(a, employer_id, first_year) == payroll_of(b, employer_id, first_year)

  same_members_sorted(
    payroll_of(a, employer_id, first_year),
    payroll_of(b, employer_id, first_year),
    (x, y) => x.0 < y.0,
  )
}

pub proof fn same_claims(a: State, b: State, employer_id: Str, first_year: Year) {
  require has_same_rows(a, b, employer_id)
  claim claims_of(a, employer_id, first_year) == claims_of(b, employer_id, first_year)

  same_members_sorted(
    claims_of(a, employer_id, first_year),
    claims_of(b, employer_id, first_year),
    (x, y) => comes_before(x, y),
  )
}

// This is code and not a lemma, since a lemma doesn't know that a walk returns.
fn same_counts(a: State, b: State, employer_id: Str) {
  proved require has_same_rows(a, b, employer_id)
  claim a.payroll.count_in(:under(employer_id)) == b.payroll.count_in(:under(employer_id))
  claim a.claims.count_in(:under(employer_id)) == b.claims.count_in(:under(employer_id))

  payroll_in_a = a.payroll.all().under(employer_id).to_list()
  payroll_in_b = b.payroll.all().under(employer_id).to_list()
  proof same_members_sorted(payroll_in_a, payroll_in_b, (x, y) => x.0 < y.0)
  claims_in_a = a.claims.all().under(employer_id).to_list()
  claims_in_b = b.claims.all().under(employer_id).to_list()
  proof same_members_sorted(claims_in_a, claims_in_b, (x, y) => x.0 < y.0)
}

pub spec fn has_same_rows(a: State, b: State, employer_id: Str) -> Bool {
  (every key: (Text, Int, Text) {
    if key.0 == employer_id { a.payroll.row(key) == b.payroll.row(key) }
  })
    and every key: (Text, Text) {
      if key.0 == employer_id { a.claims.row(key) == b.claims.row(key) }
    }
}
