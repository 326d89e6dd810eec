// The stored data. state/rules.stet has the rules that every change to it has to follow.
part state/indexes, state/rules, state/versions

import json { Json }
import time { Date }
import server/saved_state { Tx }
import server/store
import ./figures { Money, Ratio }
import ./freshness
import ./losses { Exposure, Loss, Terms }
import ./bands as plan { Bands }
import ./rating { max_claims, max_payroll_rows }
import ./valuation
import ./years

pub type Name = Text
  where not it.is_blank() and it.char_count() <= 200, "must be 1 to 200 characters"

// `version` rises with each change to the plan.
pub data Plan {
  name: Name,
  split_point: Money,
  bands: Bands,
  version: Int = 1,
  loss_limit: Money? = none,
  medical_only_share: Ratio? = none,
}

// Earlier releases saved `version` under this name, which now means only a carrier's report.
pub Plan is store.Row { version as "revision" }

pub fn Plan.terms(self) -> Terms {
  Plan { split_point, loss_limit, medical_only_share, .. } = self
  Terms { split_point, loss_limit, medical_only_share }
}

pub type Year = Int where 1900 <= it <= 9997

// Its experience period is the three policy years that begin with `first_year`. `version` rises
// with each change to the employer, its payroll, its claims or the names of their carriers.
pub data Employer { name: Name, plan_id: Text, first_year: Year, version: Int = 1 }
pub Employer is store.Row { version as "revision" }  // as for a Plan

pub data Carrier { name: Name }

pub type ClaimNumber = Text
  where 1 <= it.size <= 64 and it.bytes.all(b => b is '!'..='~'),
    "must be 1 to 64 ASCII letters, digits or signs, with no spaces"

// `is_corrected` says that a rater or an undated revision has changed its value or its mark since
// its date last changed. A report of that date is then older than what's saved. `version` rises
// with each change to the claim. claim_edits.stet works out both.
pub data Claim {
  carrier_id: Text,
  number: ClaimNumber,
  year: Year,
  reported_value: Money,
  valued_on: Date? = none,
  medical_only: Bool = false,
  is_corrected: Bool = false,
  version: Int = 1,
}

pub fn Claim.loss(self) -> Loss {
  Loss { reported_value: @reported_value, medical_only: @medical_only }
}

pub type State {
  pub plans: store.Table<Text, Plan> = store.Table(),
  pub employers: store.Table<Text, Employer> = store.Table(),
  // by employer, year and class code
  pub payroll: store.Table<(Text, Int, Text), Exposure, store.InMemory, PayrollIndexes> =
    store.Table(),
  pub carriers: store.Table<Text, Carrier, store.InMemory, CarrierIndexes> = store.Table(),
  // by employer and id
  pub claims: store.Table<(Text, Text), Claim, store.InMemory, ClaimIndexes> = store.Table(),
  // It only gives health.stet something to save.
  pub trial_saves: Int = 0,
}

pub State is store.Tables

pub const database = saved_state.Database<State>.new()
