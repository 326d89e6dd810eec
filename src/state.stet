// The stored data, and the rules that every change to it has to follow.
import server/saved_state { Tx }
import server/store
import ./figures { Money }
import ./plan { Bands }

pub type Name = Text
  where not it.is_blank() and it.char_count() <= 200, "must be 1 to 200 characters"

pub data Plan { name: Name, split_point: Money, bands: Bands }

pub type State { pub plans: store.Table<Text, Plan> = store.Table() }
pub State is store.Tables

pub const database = saved_state.Database<State>.new()

pub State is saved_state.Stored {
  keeps_members = true

  fn rules(before: State, after: State, edit tx: Tx) {
    // A new table won't compile until it's listed here.
    State { plans } = after

    plans_stay = plans.all_changes(before.plans, (_, _, new) => new is not none)
    tx.guard_rule("a plan is never removed", plans_stay)
  }
}
