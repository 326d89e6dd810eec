import server/scenarios
import ./scenes { add_employer, claim_of, Office, open_office, payroll_of, with_server }

with scenarios

test "a worksheet shows each line's figures, the totals and the mod" {
  with_server(() => {
    office = open_office()
    _ = office.enter_sample()
    sheet = office.worksheet()
    expect sheet.json_at("payroll.0")
      == `{"year":2023,"class_code":"0042","payroll":"2500000.00",`
        + `"expected_loss_rate":"1.0000","discount_ratio":"0.4000","expected_losses":"25000.00",`
        + `"expected_primary":"10000.00","expected_excess":"15000.00"}`
    expect sheet.json_at("claims.2").ends_with(
      `"year":2025,"carrier":"Mutual","number":"WC-3","reported_value":"65000.00",`
        + `"primary":"15000.00","excess":"50000.00"}`
    )
    expect sheet.json_at("totals")
      == `{"expected_losses":"75000.00","expected_primary":"30000.00",`
        + `"expected_excess":"45000.00","actual_losses":"84000.00","actual_primary":"34000.00",`
        + `"actual_excess":"50000.00","weighting":"0.1000","ballast":"25000.00",`
        + `"weighted_actual_excess":"5000.00","weighted_expected_excess":"40500.00",`
        + `"adjusted_actual":"104500.00","adjusted_expected":"100000.00"}`
    expect sheet.text_at("mod") == "1.05"
  })
}

test "only the employer's own three years count" {
  with_server(() => {
    office = open_office()
    Office { admin, plan_id, carrier_id, acme } = office
    _ = office.enter_sample()
    totals = office.worksheet().json_at("totals")
    for year in [2022, 2026] {
      expect admin.put("{acme}/payroll/{year}/8810", payroll_of(1_000_000)).status() == 200
      _ = office.add_claim("OUT-{year}", 9_000, year)
    }

    bolt = add_employer(admin, "Bolt", plan_id)
    expect admin.put("{bolt}/payroll/2024/8810", payroll_of(1_000_000)).status() == 200
    expect admin.post("{bolt}/claims", claim_of(carrier_id, "B-1", 9_000)).status() == 201

    sheet = office.worksheet()
    expect sheet.json_at("totals") == totals and sheet.int_at("claims.size") == 3
    expect sheet.int_at("payroll_rows_outside_period") == 2
    expect sheet.int_at("claims_outside_period") == 2

    expect admin.patch(acme, `{"first_year":2024}`).status() == 200
    expect office.worksheet().text_at("totals.expected_losses") == "60000.00"
    expect office.worksheet().text_at("totals.actual_losses") == "89000.00"
  })
}

test "an employer without payroll has a worksheet but no mod" {
  with_server(() => {
    office = open_office()
    _ = office.add_claim("WC-1", 4_000)
    expect office.worksheet().json_at("mod") == "null"
    expect office.admin.get("/employers/unknown/worksheet").status() == 404
  })
}
