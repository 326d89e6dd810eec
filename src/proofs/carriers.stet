// A rename leaves every employer's mod as it was.
part of carriers

// Nothing calls this, as it's only here to be proved.
pub fn rename_keeps_the_mod(
  edit state: State,
  id: Str,
  name: Name,
  employer_id: Str,
  now: Moment,
) -> ProofOnly<Bool> {
  claim if succeeds { result }

  earlier = copy state
  rename(edit state, id, name)
  employer = earlier.employers.get(employer_id) else return proof_only(true)
  proof unfold compute
  prove state.employers.row(employer_id) is some(kept)
    and kept.plan_id == employer.plan_id
    and kept.first_year == employer.first_year
  before = compute(earlier, employer_id, now)
  after = compute(state, employer_id, now)
  proof freshness.same_payroll(earlier, state, employer_id, employer.first_year)
  proof freshness.same_claims(earlier, state, employer_id, employer.first_year)
  prove before.totals == after.totals
  proof same_totals_same_mod(before, after)
  proof_only(is_same_mod(before.mod, after.mod))
}

spec fn is_same_mod(one: Text?, other: Text?) -> Bool {
  match (one, other) {
    (some(a), some(b)) => value_of(a) == value_of(b)
    else => one is none and other is none
  }
}

proof fn same_totals_same_mod(one: Worksheet, other: Worksheet) {
  require one.totals == other.totals and one.max_mod == other.max_mod
  require audit.is_mod_for(one.mod_before_maximum, one.totals) and audit.is_held_to_maximum(one)
  require audit.is_mod_for(other.mod_before_maximum, other.totals)
    and audit.is_held_to_maximum(other)
  claim is_same_mod(one.mod, other.mod)
}
