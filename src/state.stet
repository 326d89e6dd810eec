// The stored data, and the rules that every change to it has to follow.
import json { Json }
import time { Date }
import server/saved_state { Tx }
import server/store
import ./figures { Money, Ratio }
import ./freshness
import ./losses { Exposure, Loss, Terms }
import ./plan { Bands }
import ./rating { max_claims, max_payroll_rows }
import ./valuation
import ./years

pub type Name = Text
  where not it.is_blank() and it.char_count() <= 200, "must be 1 to 200 characters"

// `version` rises with each change to the plan.
pub data Plan {
  name: Name,
  split_point: Money,
  bands: Bands,
  version: Int = 1,
  loss_limit: Money? = none,
  medical_only_share: Ratio? = none,
}

// Earlier releases saved `version` under this name, which now means only a carrier's report.
pub Plan is store.Row { version as "revision" }

pub fn Plan.terms(self) -> Terms {
  Plan { split_point, loss_limit, medical_only_share, .. } = self
  Terms { split_point, loss_limit, medical_only_share }
}

pub type Year = Int where 1900 <= it <= 9997

// Its experience period is the three policy years that begin with `first_year`. `version` rises
// with each change to the employer, its payroll, its claims or the names of their carriers.
pub data Employer { name: Name, plan_id: Text, first_year: Year, version: Int = 1 }
pub Employer is store.Row { version as "revision" }  // as for a Plan

// Two codes are one class if they have the same key, since a spreadsheet turns 0042 into 42.
pub fn class_key(code: Str) -> Text { code.trim_start_chars("0") }

pub data PayrollIndexes { class: store.Index<(Text, Int, Text)> }

// It isn't a unique index, since older data may have two rows of one class, and wouldn't open.
pub PayrollIndexes is store.Indexes<(Text, Int, Text), Exposure> {
  fn add_keys(edit self, key: (Text, Int, Text), _row: Exposure) {
    @class.add((key.0, key.1, class_key(key.2)))
  }
}

pub data Carrier { name: Name }

// Two carriers have the same name if they have the same key.
pub fn name_key(name: Str) -> Text { name.trim_chars(" ").lower_ascii() }

pub data CarrierIndexes { name: store.Index<Text> }

// It isn't a unique index, since older data may have two carriers with one name, and wouldn't open.
pub CarrierIndexes is store.Indexes<Text, Carrier> {
  fn add_keys(edit self, _id: Text, carrier: Carrier) { @name.add(name_key(carrier.name)) }
}

pub type ClaimNumber = Text
  where 1 <= it.size <= 64 and it.bytes.all(b => b is '!'..='~'),
    "must be 1 to 64 ASCII letters, digits or signs, with no spaces"

// `is_corrected` says that a rater or an undated revision has changed its value or its mark since
// its date last changed. A report of that date is then older than what's saved. `version` rises
// with each change to the claim. claim_edits.stet works out both.
pub data Claim {
  carrier_id: Text,
  number: ClaimNumber,
  year: Year,
  reported_value: Money,
  valued_on: Date? = none,
  medical_only: Bool = false,
  is_corrected: Bool = false,
  version: Int = 1,
}

pub fn Claim.loss(self) -> Loss {
  Loss { reported_value: @reported_value, medical_only: @medical_only }
}

pub data ClaimIndexes {
  number: store.Index<(Text, Text)>,
  carrier_and_employer: store.Index<(Text, Text)>,
}

// A carrier's number names one claim, so it can't be counted twice and a revision can find it.
pub ClaimIndexes is store.Indexes<(Text, Text), Claim> {
  fn add_keys(edit self, key: (Text, Text), row: Claim) {
    @number.add_unique((row.carrier_id, row.number.upper_ascii()))
    @carrier_and_employer.add((row.carrier_id, key.0))
  }
}

pub type State {
  pub plans: store.Table<Text, Plan> = store.Table(),
  pub employers: store.Table<Text, Employer> = store.Table(),
  // by employer, year and class code
  pub payroll: store.Table<(Text, Int, Text), Exposure, store.InMemory, PayrollIndexes> =
    store.Table(),
  pub carriers: store.Table<Text, Carrier, store.InMemory, CarrierIndexes> = store.Table(),
  // by employer and id
  pub claims: store.Table<(Text, Text), Claim, store.InMemory, ClaimIndexes> = store.Table(),
  // It only gives health.stet something to save.
  pub trial_saves: Int = 0,
}

pub State is store.Tables

pub const database = saved_state.Database<State>.new()

// Two saved States that give an employer the same Version give it the same worksheet. The rules
// below see to that, as freshness.stet proves.
pub data Version { employer: Int, plan: Int }
pub Version is Json

pub fn State.version_of(self, employer_id: Str) -> Version? {
  employer = try @employers.get(employer_id)
  plan = @plans.get(employer.plan_id) else panic("an employer's plan exists")
  Version { employer: employer.version, plan: plan.version }
}

// Call this in each change to an employer's payroll, its claims or their carriers.
pub fn State.mark_changed(edit self, employer_id: Str) {
  is_found = @employers.update(employer_id, employer => { employer.version += 1 })
  if not is_found { panic("a row's employer exists") }
}

// The employers that have a claim with this carrier. It asks about each employer, since a large
// carrier has more claims than one change has time to walk.
fn State.employers_with(self, carrier_id: Str) -> List<Text> {
  claim every id in result { @employers.row(id) is not none }
  claim every key: (Text, Text) {
    if @claims.row(key)?.carrier_id == carrier_id and @employers.row(key.0) is not none {
      result.has(key.0)
    }
  }

  ids = @employers.all().keys()
  prove every id: Text {
    if @employers.row(id) is not none { ids.has(id) }
  }

  ids.into_filtered(id => @has_claim_with(id, carrier_id))
}

fn State.has_claim_with(self, employer_id: Str, carrier_id: Str) -> Bool {
  claim every claim_id: Text {
    if @claims.row((employer_id, claim_id))?.carrier_id == carrier_id { result }
  }

  @claims.count_by(it => it.carrier_and_employer, (carrier_id, employer_id)) > 0
}

// A worksheet shows the name of each claim's carrier, so this changes its employers' worksheets.
pub fn State.save_carrier(edit self, id: Str, carrier: Carrier) {
  employer_ids = @employers_with(id)
  @carriers.put(id, carrier)
  spec before = @employers
  for done, employer_id in employer_ids {
    invariant every other: Text {
      match (before.row(other), @employers.row(other)) {
        (some(was), some(now)) => was.version <= now.version
          and now == Employer { ..was, version: now.version }
        (was, now) => was == now
      }
    }

    invariant every i in 0..done {
      before.row(employer_ids[i]) is some(was)
        and @employers.row(employer_ids[i]) is some(now)
        and was.version < now.version
    }

    @mark_changed(employer_id)
  }
}

fn version_rose(before: State, after: State, employer_id: Str) -> Bool {
  now = after.employers.get(employer_id) else return false
  was = before.employers.get(employer_id) else return true
  was.version < now.version
}

pub State is saved_state.Stored {
  keeps_members = true

  fn rules(before: State, after: State, edit tx: Tx) {
    // A new table won't compile until it's listed here.
    State { plans, employers, payroll, carriers, claims, trial_saves: _ } = after

    // These three are what keeps a cached worksheet from going stale, so they're proved for every
    // route. A table that worksheets come to read needs a line here, and one in
    // `freshness.follows`.
    employers_versioned = employers.all_changes(
      before.employers,
      (id, _, _) => version_rose(before, after, id),
    )
      and payroll.all_changes(before.payroll, ((id, _, _), _, _) => version_rose(before, after, id))
      and claims.all_changes(before.claims, ((id, _), _, _) => version_rose(before, after, id))
    kept_employers_versioned =
      tx.keeps_rule("a change to an employer's figures raises its version", employers_versioned)
    proved require kept_employers_versioned

    plans_versioned = plans.all_changes(before.plans, (_, was, now) => match (was, now) {
      (_, none) => false
      (none, _) => true
      (some(old_plan), some(new_plan)) => old_plan.version < new_plan.version
    })

    kept_plans_versioned = tx.keeps_rule("a change to a plan raises its version", plans_versioned)
    proved require kept_plans_versioned

    carriers_versioned = carriers.all_changes(before.carriers, (id, was, now) => match (was, now) {
      (_, none) => false
      (none, _) => true
      else => before.employers_with(id).all(employer => version_rose(before, after, employer))
    })

    kept_carriers_versioned =
      tx.keeps_rule("a change to a carrier raises its employers' versions", carriers_versioned)
    proved require kept_carriers_versioned

    // They add up to what freshness.stet relies on. The `if` leaves out the tests that break a rule
    // on purpose.
    if not tx.skips_proof {
      proved require freshness.follows(after, before)
    }

    limits_fit = plans.all_changes(before.plans, (_, _, now) => {
      not (now is some(plan) and plan.loss_limit is some(limit) and limit < plan.split_point)
    })

    kept_limits_fit = tx.keeps_rule("a loss limit isn't below its split point", limits_fit)
    proved require kept_limits_fit

    plan_exists = employers.all_new_values(before.employers, it => it.plan_id, id => plans.has(id))
    kept_plan_exists = tx.keeps_rule("an employer's plan exists", plan_exists)
    proved require kept_plan_exists

    carrier_exists =
      claims.all_new_values(before.claims, it => it.carrier_id, id => carriers.has(id))
    kept_carrier_exists = tx.keeps_rule("a claim's carrier exists", carrier_exists)
    proved require kept_carrier_exists

    names_free = carriers.all_new_values(
      before.carriers,
      it => it.name,
      name => carriers.count_by(it => it.name, name_key(name)) == 1,
    )
    kept_names_free = tx.keeps_rule("a carrier's new name is its own", names_free)
    proved require kept_names_free

    classes_free = payroll.all_changes(before.payroll, ((id, year, code), was, _) => {
      was is not none or payroll.count_by(it => it.class, (id, year, class_key(code))) == 1
    })

    kept_classes_free = tx.keeps_rule("a new payroll row's class is its own", classes_free)
    proved require kept_classes_free

    dates_in_time = claims.all_new_values(
      before.claims,
      it => it.valued_on,
      date => not valuation.is_too_far_ahead(date, tx.now),
    )
    kept_dates_in_time = tx.keeps_rule("a claim isn't dated after tomorrow", dates_in_time)
    proved require kept_dates_in_time

    latest_year = years.latest(tx.now)
    years_in_time = claims.all_new_values(before.claims, it => it.year, year => year <= latest_year)
      and payroll.all_changes(
        before.payroll,
        ((_, year, _), was, _) => was is not none or year <= latest_year,
      )
    kept_years_in_time = tx.keeps_rule("nothing is given a year after next year", years_in_time)
    proved require kept_years_in_time

    // So a rater who sends the version that they read has seen every change to the claim.
    versions_count = claims.all_changes(before.claims, (_, was, now) => match (was, now) {
      (_, none) => true
      (none, some(new_row)) => new_row.version == 1
      (some(old_row), some(new_row)) =>
        old_row.version < new_row.version and new_row.version - 1 == old_row.version
    })

    kept_versions_count = tx.keeps_rule("a claim's version counts its changes", versions_count)
    proved require kept_versions_count

    corrections_stand = claims.all_changes(before.claims, (_, was, now) => match (was, now) {
      (some(old_row), some(new_row)) if old_row.is_corrected =>
        new_row.is_corrected == (new_row.valued_on == old_row.valued_on)
      else => true
    })

    kept_corrections_stand =
      tx.keeps_rule("a correction stands until its claim's date changes", corrections_stand)
    proved require kept_corrections_stand

    payroll_fits = payroll.all_changes(
      before.payroll,
      ((id, _, _), _, _) => payroll.count_under(id) <= max_payroll_rows,
    )
    tx.guard_rule(
      "an employer's payroll is limited",
      payroll_fits,
      message: "An employer can have at most 5,000 payroll rows.",
    )

    claims_fit =
      claims.all_changes(before.claims, ((id, _), _, _) => claims.count_under(id) <= max_claims)
    tx.guard_rule(
      "an employer's claims are limited",
      claims_fit,
      message: "An employer can have at most 50,000 claims.",
    )
  }
}
