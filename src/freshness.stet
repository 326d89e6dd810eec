// Why a cached worksheet is never stale. Every change leaves a State that `follows` the one before
// (see `State.rules`), so any saved State follows all the earlier ones. If two of those give an
// employer the same Version, they give it the same worksheet.
part proofs/freshness

import ./experience { claims_of, comes_before, payroll_of }
import ./state { State, Year }
import ./worksheet { compute, Worksheet }

pub spec fn follows(later: State, earlier: State) -> Bool {
  employers_follow = every id: Text {
    if earlier.employers.row(id) is some(was) {
      later.employers.row(id) is some(now) and (was.version < now.version or now == was)
    }
  }

  payroll_follows = every key: (Text, Int, Text) {
    later.payroll.row(key) == earlier.payroll.row(key) or has_new_version(later, earlier, key.0)
  }

  claims_follow = every key: (Text, Text) {
    later.claims.row(key) == earlier.claims.row(key) or has_new_version(later, earlier, key.0)
  }

  plans_follow = every id: Text {
    if earlier.plans.row(id) is some(was) {
      later.plans.row(id) is some(now) and (was.version < now.version or now == was)
    }
  }

  carriers_stay = every id: Text {
    if earlier.carriers.row(id) is not none { later.carriers.row(id) is not none }
  }

  carriers_follow = every key: (Text, Text) {
    if earlier.claims.row(key) is some(row) and earlier.carriers.row(row.carrier_id) is some(was) {
      later.carriers.row(row.carrier_id) == was or has_new_version(later, earlier, key.0)
    }
  }

  employers_follow
    and payroll_follows
    and claims_follow
    and plans_follow
    and carriers_stay
    and carriers_follow
}

// Whether the employer is new, or has a higher version.
spec fn has_new_version(later: State, earlier: State, employer_id: Str) -> Bool {
  was = earlier.employers.row(employer_id) else return true
  later.employers.row(employer_id) is some(now) and was.version < now.version
}

pub proof fn follows_over_many_changes(first: State, second: State, third: State) {
  claim follows(first, first)
  claim if follows(second, first) and follows(third, second) { follows(third, first) }
}

// Nothing calls this, as it's only here to be proved. If `compute` comes to read something that a
// Version doesn't cover, this is the proof that fails.
pub fn same_version_same_worksheet(
  earlier: State,
  later: State,
  employer_id: Str,
  then: Moment,
  now: Moment,
) -> Bool {
  proved require follows(later, earlier)
  claim result

  employer = earlier.employers.get(employer_id) else return true
  if later.version_of(employer_id) != earlier.version_of(employer_id) { return true }
  proof unfold compute
  prove later.employers.row(employer_id) == employer
  prove later.plans.row(employer.plan_id) == earlier.plans.row(employer.plan_id)
  prove has_same_rows(earlier, later, employer_id)
  kept = compute(earlier, employer_id, then)
  fresh = compute(later, employer_id, now)
  proof same_payroll(earlier, later, employer_id, employer.first_year)
  proof same_claims(earlier, later, employer_id, employer.first_year)
  same_counts(earlier, later, employer_id)

  // Part by part, since the prover doesn't manage the whole at once.
  prove kept.version == fresh.version
    and kept.employer == fresh.employer
    and kept.plan == fresh.plan
    and kept.split_point == fresh.split_point
  prove kept.payroll == fresh.payroll
  prove kept.claims.size == fresh.claims.size
  prove every i in 0..kept.claims.size { kept.claims[i] == fresh.claims[i] }
  prove kept.totals == fresh.totals
  prove kept.loss_limit == fresh.loss_limit by { cases kept.loss_limit is none }
  prove kept.medical_only_share == fresh.medical_only_share by {
    cases kept.medical_only_share is none
  }

  prove kept.max_mod == fresh.max_mod by { cases kept.max_mod is none }
  prove kept.mod_before_maximum == fresh.mod_before_maximum by {
    cases kept.mod_before_maximum is none
  }

  prove kept.mod == fresh.mod by { cases kept.mod is none }
  prove kept.claims_outside_period == fresh.claims_outside_period
  Worksheet { ..kept, computed_at: now } == fresh
}
