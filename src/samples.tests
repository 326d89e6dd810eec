// Saved data for the tests that need no server.
import ./bands { Band }
import ./losses { Exposure }
import ./state { Carrier, Claim, Employer, Name, Plan, State }

pub const plain_plan = Plan {
  name: "2027",
  split_point: 15_000,
  bands: [Band { expected_losses_from: 0, weighting: 0.1, ballast: 25_000 }],
}

pub const exposure = Exposure { payroll: 1_000, expected_loss_rate: 1, discount_ratio: 0.4 }

pub fn claim_row(carrier_id: Str, number: Int) -> Claim {
  Claim { carrier_id, number: "WC-{number}", year: 2023, reported_value: 500 }
}

// It has one of each, under the ids "plan", "acme" and "mutual", and no payroll or claims. The
// employer's period is 2023 to 2025.
pub fn office_state(
  plan: Plan = plain_plan,
  employer: Name = "Acme",
  carrier: Name = "Mutual",
) -> State {
  var state = State {}
  state.plans.insert("plan", plan)
  state.employers.insert("acme", Employer { name: employer, plan_id: "plan", first_year: 2023 })
  state.carriers.insert("mutual", Carrier { name: carrier })
  state
}
