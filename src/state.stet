// The stored data, and the rules that every change to it has to follow.
import server/saved_state { Tx }
import server/store
import ./figures { Money }
import ./plan { Bands }

pub type Name = Text
  where not it.is_blank() and it.char_count() <= 200, "must be 1 to 200 characters"

pub data Plan { name: Name, split_point: Money, bands: Bands }

pub type Year = Int where 1900 <= it <= 9997

// Its experience period is the three policy years that begin with `first_year`.
pub data Employer { name: Name, plan_id: Text, first_year: Year }

pub type State {
  pub plans: store.Table<Text, Plan> = store.Table(),
  pub employers: store.Table<Text, Employer> = store.Table(),
}

pub State is store.Tables

pub const database = saved_state.Database<State>.new()

pub State is saved_state.Stored {
  keeps_members = true

  fn rules(before: State, after: State, edit tx: Tx) {
    // A new table won't compile until it's listed here.
    State { plans, employers } = after

    nothing_removed = plans.all_changes(before.plans, (_, _, new) => new is not none)
      and employers.all_changes(before.employers, (_, _, new) => new is not none)
    tx.guard_rule("plans and employers are never removed", nothing_removed)

    plan_exists = employers.all_new_values(before.employers, it => it.plan_id, id => plans.has(id))
    tx.guard_rule("an employer's plan exists", plan_exists)
  }
}
