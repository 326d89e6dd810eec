// The stored data, and the rules that every change to it has to follow.
import server/saved_state { Tx }
import server/store
import ./figures { Money }
import ./losses { Exposure }
import ./plan { Bands }
import ./rating { max_payroll_rows }

pub type Name = Text
  where not it.is_blank() and it.char_count() <= 200, "must be 1 to 200 characters"

pub data Plan { name: Name, split_point: Money, bands: Bands }

pub type Year = Int where 1900 <= it <= 9997

// Its experience period is the three policy years that begin with `first_year`.
pub data Employer { name: Name, plan_id: Text, first_year: Year }

pub type State {
  pub plans: store.Table<Text, Plan> = store.Table(),
  pub employers: store.Table<Text, Employer> = store.Table(),
  // by employer, year and class code
  pub payroll: store.Table<(Text, Int, Text), Exposure> = store.Table(),
}

pub State is store.Tables

pub const database = saved_state.Database<State>.new()

pub State is saved_state.Stored {
  keeps_members = true

  fn rules(before: State, after: State, edit tx: Tx) {
    // A new table won't compile until it's listed here.
    State { plans, employers, payroll } = after

    nothing_removed = plans.all_changes(before.plans, (_, _, new) => new is not none)
      and employers.all_changes(before.employers, (_, _, new) => new is not none)
    tx.guard_rule("plans and employers are never removed", nothing_removed)

    plan_exists = employers.all_new_values(before.employers, it => it.plan_id, id => plans.has(id))
    tx.guard_rule("an employer's plan exists", plan_exists)

    employer_exists = payroll.all_changes(before.payroll, ((id, _, _), _, _) => employers.has(id))
    tx.guard_rule("a payroll row's employer exists", employer_exists)

    payroll_fits = payroll.all_changes(
      before.payroll,
      ((id, _, _), _, _) => payroll.count_under(id) <= max_payroll_rows,
    )
    tx.guard_rule(
      "an employer's payroll is limited",
      payroll_fits,
      message: "An employer can have at most 5,000 payroll rows.",
    )
  }
}
