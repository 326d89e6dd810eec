// The rules that every change has to follow, by subject. `rules` lists them, and the functions
// below it say what each means, in the same order.
part of state

pub State is saved_state.Stored {
  keeps_members = true

  // Each is tested as the change is made. A `proved require` also has it proved for every route,
  // which works only if it's written here and not in a helper.
  fn rules(before: State, after: State, edit tx: Tx) {
    // A new table won't compile until it's listed here.
    State { plans: _, employers: _, payroll: _, carriers: _, claims: _, trial_saves: _ } = after

    // Worksheets' versions, which keep a cached one from going stale
    figures_show = tx.keeps_rule(
      "a change to an employer's figures raises its version",
      figures_raise_versions(before, after),
    )
    proved require figures_show
    plans_show =
      tx.keeps_rule("a change to a plan raises its version", plans_raise_versions(before, after))
    proved require plans_show
    renames_show = tx.keeps_rule(
      "a change to a carrier raises its employers' versions",
      carriers_raise_versions(before, after),
    )
    proved require renames_show

    // They add up to what freshness.stet relies on. The `if` leaves out the tests that break a rule
    // on purpose.
    if not tx.skips_proof {
      proved require freshness.follows(after, before)
    }

    // Plans
    limits_ok =
      tx.keeps_rule("a loss limit isn't below its split point", loss_limits_fit(before, after))
    proved require limits_ok
    plan_ids_ok = tx.keeps_rule("an employer's plan exists", plans_exist(before, after))
    proved require plan_ids_ok

    // Carriers
    names_ok = tx.keeps_rule("a carrier's new name is its own", names_are_free(before, after))
    proved require names_ok

    // Payroll
    classes_ok =
      tx.keeps_rule("a new payroll row's class is its own", classes_are_free(before, after))
    proved require classes_ok
    payroll_years_ok = tx.keeps_rule(
      "a new payroll row's year isn't after next year",
      payroll_years_fit(before, after, tx.now),
    )
    proved require payroll_years_ok
    tx.guard_rule(
      "an employer's payroll is limited",
      payroll_counts_fit(before, after),
      message: "An employer can have at most 5,000 payroll rows.",
    )

    // Claims
    carrier_ids_ok = tx.keeps_rule("a claim's carrier exists", carriers_exist(before, after))
    proved require carrier_ids_ok
    dates_ok = tx.keeps_rule("a claim isn't dated after tomorrow", dates_fit(before, after, tx.now))
    proved require dates_ok
    claim_years_ok = tx.keeps_rule(
      "a claim isn't given a year after next year",
      claim_years_fit(before, after, tx.now),
    )
    proved require claim_years_ok
    versions_ok =
      tx.keeps_rule("a claim's version counts its changes", versions_count(before, after))
    proved require versions_ok
    corrections_ok = tx.keeps_rule(
      "a correction stands until its claim's date changes",
      corrections_stand(before, after),
    )
    proved require corrections_ok
    tx.guard_rule(
      "an employer's claims are limited",
      claim_counts_fit(before, after),
      message: "An employer can have at most 50,000 claims.",
    )
  }
}

// Worksheets' versions. A table that worksheets come to read needs a line here, and one in
// `freshness.follows`.

fn figures_raise_versions(before: State, after: State) -> Bool {
  State { employers, payroll, claims, .. } = after
  employers.all_changes(before.employers, (id, _, _) => version_rose(before, after, id))
    and payroll.all_changes(before.payroll, ((id, _, _), _, _) => version_rose(before, after, id))
    and claims.all_changes(before.claims, ((id, _), _, _) => version_rose(before, after, id))
}

fn plans_raise_versions(before: State, after: State) -> Bool {
  after.plans.all_changes(before.plans, (_, was, now) => match (was, now) {
    (_, none) => false
    (none, _) => true
    (some(old_plan), some(new_plan)) => old_plan.version < new_plan.version
  })
}

fn carriers_raise_versions(before: State, after: State) -> Bool {
  after.carriers.all_changes(before.carriers, (id, was, now) => match (was, now) {
    (_, none) => false
    (none, _) => true
    else => before.employers_with(id).all(employer => version_rose(before, after, employer))
  })
}

fn version_rose(before: State, after: State, employer_id: Str) -> Bool {
  now = after.employers.get(employer_id) else return false
  was = before.employers.get(employer_id) else return true
  was.version < now.version
}

// Plans

fn loss_limits_fit(before: State, after: State) -> Bool {
  after.plans.all_changes(before.plans, (_, _, now) => {
    not (now is some(plan) and plan.loss_limit is some(limit) and limit < plan.split_point)
  })
}

fn plans_exist(before: State, after: State) -> Bool {
  after.employers.all_new_values(before.employers, it => it.plan_id, id => after.plans.has(id))
}

// Carriers

fn names_are_free(before: State, after: State) -> Bool {
  after.carriers.all_new_values(
    before.carriers,
    it => it.name,
    name => after.carriers.count_by(it => it.name, name_key(name)) == 1,
  )
}

// Payroll

fn classes_are_free(before: State, after: State) -> Bool {
  after.payroll.all_changes(before.payroll, ((id, year, code), was, _) => {
    was is not none or after.payroll.count_by(it => it.class, (id, year, class_key(code))) == 1
  })
}

fn payroll_years_fit(before: State, after: State, now: Moment) -> Bool {
  after.payroll.all_changes(before.payroll, ((_, year, _), was, _) => {
    was is not none or year <= years.latest(now)
  })
}

fn payroll_counts_fit(before: State, after: State) -> Bool {
  after.payroll.all_changes(before.payroll, ((id, _, _), _, _) => {
    after.payroll.count_under(id) <= max_payroll_rows
  })
}

// Claims

fn carriers_exist(before: State, after: State) -> Bool {
  after.claims.all_new_values(before.claims, it => it.carrier_id, id => after.carriers.has(id))
}

fn dates_fit(before: State, after: State, now: Moment) -> Bool {
  after.claims.all_new_values(
    before.claims,
    it => it.valued_on,
    date => not valuation.is_too_far_ahead(date, now),
  )
}

fn claim_years_fit(before: State, after: State, now: Moment) -> Bool {
  after.claims.all_new_values(before.claims, it => it.year, year => year <= years.latest(now))
}

// So a rater who sends the version that they read has seen every change to the claim.
fn versions_count(before: State, after: State) -> Bool {
  after.claims.all_changes(before.claims, (_, was, now) => match (was, now) {
    (_, none) => true
    (none, some(new_row)) => new_row.version == 1
    (some(old_row), some(new_row)) =>
      old_row.version < new_row.version and new_row.version - 1 == old_row.version
  })
}

fn corrections_stand(before: State, after: State) -> Bool {
  after.claims.all_changes(before.claims, (_, was, now) => match (was, now) {
    (some(old_row), some(new_row)) if old_row.is_corrected =>
      new_row.is_corrected == (new_row.valued_on == old_row.valued_on)
    else => true
  })
}

fn claim_counts_fit(before: State, after: State) -> Bool {
  after.claims.all_changes(
    before.claims,
    ((id, _), _, _) => after.claims.count_under(id) <= max_claims,
  )
}
