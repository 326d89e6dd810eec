// A scene begins on 2027-03-01.
import server/scenarios { move_clock }
import ./scenes { claim_of, expect_refusal, Office, open_office, payroll_of, with_server }

with scenarios

test "next year begins at midnight in UTC" {
  for (now, next_year) in [("2027-12-31T23:59:59.999Z", 2028), ("2028-01-01T00:00:00Z", 2029)] {
    expect latest(time.parse(now) else panic("it's a time")) == next_year
  }
}

test "a claim's year may be next year, and no later" {
  with_server(() => {
    office = open_office()
    Office { admin, carrier_id, acme, .. } = office
    path = office.enter_one_claim()
    for year in [2042, 2029, 24, 20244] {
      expect_refusal(admin.patch(path, "\{\"year\":{year}}"), "year", "1900 to 2028")
    }

    added = admin.post("{acme}/claims", claim_of(carrier_id, "WC-2", 1, year: 2029))
    expect_refusal(added, "year", "1900 to 2028")
    expect office.worksheet().text_at("mod") == "0.86"
    expect office.worksheet().int_at("claims_outside_period") == 0

    expect admin.patch(path, `{"year":2028}`).status() == 200
    expect office.worksheet().text_at("mod") == "0.66"
  })
}

test "payroll under a bad year or class code gets 400, with the field and its rule" {
  with_server(() => {
    Office { admin, acme, .. } = open_office()
    row = payroll_of(2_500_000)
    for year in ["2029", "24", "abcd", "1899", "20244", "-2024", "2024.5", "2024%2F25"] {
      expect_refusal(admin.put("{acme}/payroll/{year}/8810", row), "year", "1900 to 2028")
    }

    for code in ["88-10", "12345678901", "88%2010", "88%2F10", "%C3%A9"] {
      reply = admin.put("{acme}/payroll/2024/{code}", row)
      expect_refusal(reply, "class_code", "1 to 10 letters or digits")
    }

    expect admin.get("{acme}/payroll").int_at("items.size") == 0
    for year in [1900, 2028] {
      expect admin.put("{acme}/payroll/{year}/8810", row).status() == 200
    }
  })
}

test "what's already saved with a later year can keep it, but nothing else is given it" {
  with_server(() => {
    office = open_office()
    acme = office.acme
    path = office.add_claim("WC-1", 1, year: 2028)
    expect office.admin.put("{acme}/payroll/2028/8810", payroll_of(1)).status() == 200
    script = office.script()
    move_clock(-24h * 800)  // to 2024
    admin = scenes.log_in("admin")

    expect admin.patch(path, `{"year":2028,"reported_value":2}`).status() == 200
    expect scenes.revise(script, "WC-1", 3).status() == 200
    expect_refusal(admin.patch(path, `{"year":2027}`), "year", "1900 to 2025")
    expect admin.delete(path).status() == 204

    expect admin.put("{acme}/payroll/2028/8810", payroll_of(2)).status() == 200
    expect_refusal(admin.put("{acme}/payroll/2028/8742", payroll_of(2)), "year", "1900 to 2025")
    expect admin.delete("{acme}/payroll/2028/8810").status() == 204
  })
}
