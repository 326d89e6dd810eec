import csv
import json
import server/scenarios { day, wait }
import ./scenes {
  add_carrier, add_employer, add_plan, claim_of, Office, open_office, payroll_of, rename_carrier,
  with_server,
}

with scenarios

test "a worksheet shows each line's figures, the totals and the mod" {
  with_server(() => {
    office = open_office()
    _ = office.enter_sample()
    sheet = office.worksheet()
    expect sheet.json_at("payroll.0")
      == `{"year":2023,"class_code":"0042","payroll":"2500000.00",`
        + `"expected_loss_rate":"1.0000","discount_ratio":"0.4000","expected_losses":"25000.00",`
        + `"expected_primary":"10000.00","expected_excess":"15000.00"}`
    expect sheet.json_at("claims.2").ends_with(
      `"year":2025,"carrier":"Mutual","number":"WC-3","reported_value":"65000.00",`
        + `"primary":"15000.00","excess":"50000.00","valued_on":null,"medical_only":false,`
        + `"counted_primary":"15000.00","counted_excess":"50000.00"}`
    )
    expect sheet.json_at("totals")
      == `{"expected_losses":"75000.00","expected_primary":"30000.00",`
        + `"expected_excess":"45000.00","actual_losses":"84000.00","actual_primary":"34000.00",`
        + `"actual_excess":"50000.00","counted_primary":"34000.00","counted_excess":"50000.00",`
        + `"weighting":"0.1000","ballast":"25000.00",`
        + `"weighted_actual_excess":"5000.00","weighted_expected_excess":"40500.00",`
        + `"adjusted_actual":"104500.00","adjusted_expected":"100000.00"}`
    expect sheet.text_at("mod") == "1.05"
  })
}

test "only the employer's own three years count" {
  with_server(() => {
    office = open_office()
    Office { admin, plan_id, carrier_id, acme } = office
    _ = office.enter_sample()
    totals = office.worksheet().json_at("totals")
    for year in [2022, 2026] {
      expect admin.put("{acme}/payroll/{year}/8810", payroll_of(1_000_000)).status() == 200
      _ = office.add_claim("OUT-{year}", 9_000, year)
    }

    bolt = add_employer(admin, "Bolt", plan_id)
    expect admin.put("{bolt}/payroll/2024/8810", payroll_of(1_000_000)).status() == 200
    expect admin.post("{bolt}/claims", claim_of(carrier_id, "B-1", 9_000)).status() == 201

    sheet = office.worksheet()
    expect sheet.json_at("totals") == totals and sheet.int_at("claims.size") == 3
    expect sheet.int_at("payroll_rows_outside_period") == 2
    expect sheet.int_at("claims_outside_period") == 2

    expect admin.patch(acme, `{"first_year":2024}`).status() == 200
    expect office.worksheet().text_at("totals.expected_losses") == "60000.00"
    expect office.worksheet().text_at("totals.actual_losses") == "89000.00"
  })
}

test "an employer without payroll has a worksheet but no mod" {
  with_server(() => {
    office = open_office()
    _ = office.add_claim("WC-1", 4_000)
    expect office.worksheet().json_at("mod") == "null"
    expect office.admin.get("/employers/unknown/worksheet").status() == 404
  })
}

// Expects these years in the JSON, and in the CSV directly above this mod.
fn expect_years(office: Office, years: Str, cell: Str, mod: Str) {
  sheet = office.worksheet()
  expect sheet.json_at("years_without_payroll") == years and sheet.text_at("mod") == mod
  rows = csv.rows(office.admin.get("{office.acme}/worksheet.csv").body, ',')
  expect rows.last_items(2).map(cells => cells[..3].join("|"))
    == ["Years without payroll||{cell}", "Experience mod||{mod}"]
}

test "a year without payroll is named, and the mod is still given" {
  with_server(() => {
    office = open_office()
    Office { admin, acme, .. } = office
    _ = office.enter_one_claim()
    expect_years(office, "[]", "none", "0.86")
    expect admin.delete("{acme}/payroll/2024/8810").status() == 204
    expect_years(office, "[2024]", "2024", "0.96")
    expect admin.put("{acme}/payroll/2024/8810", payroll_of(0)).status() == 200
    expect_years(office, "[2024]", "2024", "0.96")
    expect admin.patch(acme, `{"first_year":2025}`).status() == 200
    expect_years(office, "[2026,2027]", "2026, 2027", "0.76")
  })
}

test "a year has payroll even if no losses are expected from it" {
  with_server(() => {
    office = open_office()
    expect office.worksheet().json_at("years_without_payroll") == "[2023,2024,2025]"
    row = `{"payroll":100,"expected_loss_rate":0,"discount_ratio":0.4}`
    expect office.admin.put("{office.acme}/payroll/2024/8810", row).status() == 200
    expect office.worksheet().json_at("years_without_payroll") == "[2023,2025]"
    expect office.worksheet().json_at("mod") == "null"
  })
}

test "a worksheet is kept while nothing behind it changes" {
  with_server(() => {
    office = open_office()
    Office { admin, plan_id, carrier_id, acme } = office
    largest = office.enter_sample()
    first = office.worksheet()

    wait(day)
    bolt = add_employer(admin, "Bolt", plan_id)
    expect admin.post("{bolt}/claims", claim_of(carrier_id, "B-1", 9_000)).status() == 201
    expect admin.get("{bolt}/worksheet").text_at("employer") == "Bolt"
    expect admin.patch("/plans/{add_plan(admin)}", `{"split_point":1}`).status() == 200

    // These save what's already there.
    expect admin.patch(largest, `{"reported_value":65000}`).status() == 200
    expect admin.put("{acme}/payroll/2023/0042", payroll_of(2_500_000)).status() == 200
    expect admin.patch(acme, `{"name":"Acme"}`).status() == 200
    expect admin.patch("/plans/{plan_id}", `{"split_point":15000}`).status() == 200
    expect office.worksheet().body == first.body  // It has the time when it was computed.
  })
}

test "each kind of change shows in the next worksheet" {
  with_server(() => {
    office = open_office()
    Office { admin, plan_id, carrier_id, acme } = office
    largest = office.enter_sample()
    other_plan = json.object().put("plan_id", add_plan(admin)).finish()
    expect office.worksheet().text_at("mod") == "1.05"
    for (method, path, body, mod) in [
      ("PATCH", "{largest}", `{"reported_value":64999.99}`, "1.04"),
      ("POST", "{acme}/claims", claim_of(carrier_id, "WC-4", 10_000), "1.14"),
      ("DELETE", "{largest}", "", "0.95"),
      ("PATCH", "/plans/{plan_id}", `{"split_point":5000}`, "0.81"),
      ("PATCH", "{acme}", other_plan, "0.95"),
      ("PUT", "{acme}/payroll/2024/8810", payroll_of(2_500_000), "0.86"),
      ("DELETE", "{acme}/payroll/2025/8810", "", "1.08"),
    ] {
      expect admin.call(method, path, body).status() < 300
      expect office.worksheet().text_at("mod") == mod
    }
  })
}

test "a new date alone refreshes the worksheet, and leaves the mod" {
  with_server(() => {
    office = open_office()
    largest = office.enter_sample()
    totals = office.worksheet().json_at("totals")
    live = office.watch()
    for date in [`"2026-11-30"`, "null"] {
      expect office.admin.patch(largest, "\{\"valued_on\":{date}}").status() == 200
      expect live.read_for(2s).size == 1
      sheet = office.worksheet()
      expect sheet.json_at("claims.2.valued_on") == date
      expect sheet.json_at("totals") == totals and sheet.text_at("mod") == "1.05"
    }

    live.close()
  })
}

test "a carrier's new name shows in its employers' worksheets, and changes no claim or mod" {
  with_server(() => {
    office = open_office()
    Office { admin, plan_id, carrier_id, acme } = office
    _ = office.enter_sample()
    bolt = add_employer(admin, "Bolt", plan_id)
    harbor = add_carrier(admin, "Harbor")
    expect admin.post("{bolt}/claims", claim_of(harbor, "B-1", 9_000)).status() == 201
    (first, bolt_sheet) = (office.worksheet(), admin.get("{bolt}/worksheet").body)
    claims = admin.get("{acme}/claims").body
    live = office.watch()

    expect rename_carrier(admin, carrier_id, "Mutual").status() == 200
    expect rename_carrier(admin, carrier_id, "Harbor").status() == 409
    expect live.read_for(2s).is_empty() and office.worksheet().body == first.body

    expect rename_carrier(admin, carrier_id, "Summit").status() == 200
    expect live.read_for(2s).size == 1
    live.close()
    sheet = office.worksheet()
    expect sheet.json_at("claims") == first.json_at("claims").replace("Mutual", "Summit")
    expect sheet.json_at("totals") == first.json_at("totals") and sheet.text_at("mod") == "1.05"
    expect sheet.int_at("version.employer") > first.int_at("version.employer")
    expect admin.get("{acme}/worksheet.csv").body.count(",Summit,") == 3
    expect admin.get("{acme}/claims").body == claims
    expect admin.get("{bolt}/worksheet").body == bolt_sheet
  })
}

test "an employer's or a plan's new name shows, and raises only its own part of the version" {
  with_server(() => {
    office = open_office()
    _ = office.enter_one_claim()
    first = office.worksheet()
    expect office.admin.patch(office.acme, `{"name":"Acme Inc."}`).status() == 200
    second = office.worksheet()
    expect second.text_at("employer") == "Acme Inc."
    expect second.int_at("version.employer") > first.int_at("version.employer")
    expect second.int_at("version.plan") == first.int_at("version.plan")

    expect office.change_plan(`{"name":"2028"}`).status() == 200
    third = office.worksheet()
    expect third.text_at("plan") == "2028" and third.text_at("mod") == "0.86"
    expect third.int_at("version.employer") == second.int_at("version.employer")
    expect third.int_at("version.plan") > second.int_at("version.plan")

    file = office.admin.get("{office.acme}/worksheet.csv")
    expect file.header("content-disposition").contains(`"Acme Inc. 2023-2025.csv"`)
  })
}

test "an open worksheet hears of each change behind it, and of no other" {
  with_server(() => {
    office = open_office()
    Office { admin, plan_id, carrier_id, acme } = office
    _ = office.enter_sample()
    script = office.script()
    live = office.watch()

    expect scenes.revise(script, "WC-3", 165_000).status() == 200
    expect live.next(2s).contains("changed")
    expect office.worksheet().text_at("mod") == "1.15"
    expect admin.put("{acme}/payroll/2024/8810", payroll_of(1)).status() == 200
    expect live.read_for(2s).size == 1
    expect admin.patch("/plans/{plan_id}", `{"split_point":5000}`).status() == 200
    expect live.read_for(2s).size == 1

    bolt = add_employer(admin, "Bolt", plan_id)
    expect admin.post("{bolt}/claims", claim_of(carrier_id, "B-1", 9_000)).status() == 201
    expect scenes.revise(script, "WC-3", 165_000).status() == 200
    expect live.read_for(2s).is_empty()
    live.close()

    expect admin.get("/employers/unknown/worksheet/changes").status() == 404
  })
}
