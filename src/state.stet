// The stored data, and the rules that every change to it has to follow.
import server/saved_state { Tx }
import server/store
import ./figures { Money }
import ./losses { Exposure }
import ./plan { Bands }
import ./rating { max_claims, max_payroll_rows }

pub type Name = Text
  where not it.is_blank() and it.char_count() <= 200, "must be 1 to 200 characters"

pub data Plan { name: Name, split_point: Money, bands: Bands }

pub type Year = Int where 1900 <= it <= 9997

// Its experience period is the three policy years that begin with `first_year`.
pub data Employer { name: Name, plan_id: Text, first_year: Year }

pub data Carrier { name: Name }

pub type ClaimNumber = Text
  where 1 <= it.size <= 64 and it.bytes.all(b => b is '!'..='~'),
    "must be 1 to 64 ASCII letters, digits or signs, with no spaces"

pub data Claim { carrier_id: Text, number: ClaimNumber, year: Year, reported_value: Money }

pub data ClaimIndexes { number: store.Index<(Text, Text)> }

// A carrier's number names one claim, so it can't be counted twice and a revision can find it.
pub ClaimIndexes is store.Indexes<(Text, Text), Claim> {
  fn add_keys(edit self, _key: (Text, Text), row: Claim) {
    @number.add_unique((row.carrier_id, row.number.upper_ascii()))
  }
}

pub type State {
  pub plans: store.Table<Text, Plan> = store.Table(),
  pub employers: store.Table<Text, Employer> = store.Table(),
  // by employer, year and class code
  pub payroll: store.Table<(Text, Int, Text), Exposure> = store.Table(),
  pub carriers: store.Table<Text, Carrier> = store.Table(),
  // by employer and id
  pub claims: store.Table<(Text, Text), Claim, store.InMemory, ClaimIndexes> = store.Table(),
}

pub State is store.Tables

pub const database = saved_state.Database<State>.new()

pub State is saved_state.Stored {
  keeps_members = true

  fn rules(before: State, after: State, edit tx: Tx) {
    // A new table won't compile until it's listed here.
    State { plans, employers, payroll, carriers, claims } = after

    nothing_removed = plans.all_changes(before.plans, (_, _, new) => new is not none)
      and employers.all_changes(before.employers, (_, _, new) => new is not none)
      and carriers.all_changes(before.carriers, (_, _, new) => new is not none)
    tx.guard_rule("plans, employers and carriers are never removed", nothing_removed)

    plan_exists = employers.all_new_values(before.employers, it => it.plan_id, id => plans.has(id))
    tx.guard_rule("an employer's plan exists", plan_exists)

    employer_exists = payroll.all_changes(before.payroll, ((id, _, _), _, _) => employers.has(id))
      and claims.all_changes(before.claims, ((id, _), _, _) => employers.has(id))
    tx.guard_rule("a row's employer exists", employer_exists)

    carrier_exists =
      claims.all_new_values(before.claims, it => it.carrier_id, id => carriers.has(id))
    tx.guard_rule("a claim's carrier exists", carrier_exists)

    payroll_fits = payroll.all_changes(
      before.payroll,
      ((id, _, _), _, _) => payroll.count_under(id) <= max_payroll_rows,
    )
    tx.guard_rule(
      "an employer's payroll is limited",
      payroll_fits,
      message: "An employer can have at most 5,000 payroll rows.",
    )

    claims_fit =
      claims.all_changes(before.claims, ((id, _), _, _) => claims.count_under(id) <= max_claims)
    tx.guard_rule(
      "an employer's claims are limited",
      claims_fit,
      message: "An employer can have at most 50,000 claims.",
    )
  }
}
