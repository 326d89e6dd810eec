import ./samples { claim_row, exposure, office_state, plain_plan }
import ./state { Plan }

test "50,000 of the largest medical-only claims get an exact worksheet" {
  set_time_limit(120s)
  var state = office_state(Plan { ..plain_plan, medical_only_share: 0.9999 })
  state.payroll.insert(("acme", 2023, "8810"), Exposure { ..exposure, payroll: 7_500_000 })
  for at in 0..50_000 {
    state.claims.insert(("acme", "{at}"), Claim {
      ..claim_row("mutual", at),
      year: 2024,
      reported_value: 999_999_999_999.99,
      medical_only: true,
    })
  }

  sheet = compute(state, "acme", Moment.epoch())
  expect sheet.claims.size == 50_000
  expect sheet.claims.all(line => {
    line.counted_primary == "14998.50" and line.counted_excess == "999899985001.490001"
  })

  expect sheet.totals.actual_losses == "49999999999999500.00"
  expect sheet.totals.counted_primary == "749925000.00"
  expect sheet.totals.counted_excess == "49994999250074500.05"
  expect sheet.totals.adjusted_actual == "4999500674997950.005"
  expect sheet.mod == "49995006749.98"
}
