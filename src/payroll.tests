import tasks
import server/scenarios
import ./scenes {
  add_employer, add_plan, expect_conflict, log_in, Office, open_office, payroll_of, with_field,
  with_server,
}

with scenarios

test "entering a year and class code again replaces its row" {
  with_server(() => {
    admin = log_in("admin")
    acme = add_employer(admin, "Acme", add_plan(admin))
    for row in ["2024/0042a", "2023/8810"] {
      expect admin.put("{acme}/payroll/{row}", payroll_of(1_000)).status() == 200
    }

    expect admin.put("{acme}/payroll/2024/0042A", payroll_of(2_000)).status() == 200
    rows = admin.get("{acme}/payroll")
    expect rows.int_at("items.size") == 2
    expect rows.text_at("items.1.class_code") == "0042A"
    expect rows.json_at("items.1.payroll") == "2000.00"

    expect admin.delete("{acme}/payroll/2024/0042a").status() == 204
    expect admin.delete("{acme}/payroll/2024/0042a").status() == 404
    expect admin.get("{acme}/payroll").int_at("items.size") == 1
  })
}

test "a payroll row needs an employer, and figures that are in range" {
  with_server(() => {
    admin = log_in("admin")
    row = "{add_employer(admin, "Acme", add_plan(admin))}/payroll/2024/8810"
    expect admin.put("/employers/unknown/payroll/2024/8810", payroll_of(1)).status() == 404
    expect admin.put(row, payroll_of(-1)).status() == 400
    expect admin.put(row, with_field(payroll_of(1), "discount_ratio", "1.01")).status() == 400
  })
}

// Each row's year and class code.
fn rows_in(page: scenarios.Reply) -> List<Text> {
  List.filled_by(page.int_at("items.size"), at => {
    "{page.int_at("items.{at}.year")}/{page.text_at("items.{at}.class_code")}"
  })
}

test "payroll is listed by year and class code, in pages of 1 to 200" {
  with_server(() => {
    office = open_office()
    Office { admin, acme, .. } = office
    _ = office.enter_one_claim()
    for code in ["0042", "a1"] {
      expect admin.put("{acme}/payroll/2024/{code}", payroll_of(1_000)).status() == 200
    }

    first = admin.get("{acme}/payroll?limit=3")
    expect rows_in(first) == ["2023/8810", "2024/0042", "2024/8810"]
    last = admin.get("{acme}/payroll?limit=3&from={first.text_at("next")}")
    expect rows_in(last) == ["2024/A1", "2025/8810"] and last.json_at("next") == "null"
    for (limit, status) in [(200, 200), (0, 400), (201, 400)] {
      expect admin.get("{acme}/payroll?limit={limit}").status() == status
    }
  })
}

test "deleting payroll under a bad year or class code gets 404" {
  with_server(() => {
    office = open_office()
    _ = office.enter_one_claim()
    for row in ["24/8810", "2024/88-10"] {
      expect office.admin.delete("{office.acme}/payroll/{row}").status() == 404
    }
  })
}

test "a class can't be entered again with more or fewer leading zeros" {
  with_server(() => {
    office = open_office()
    Office { admin, plan_id, acme, .. } = office
    _ = office.enter_one_claim()
    row = payroll_of(2_500_000)
    expect admin.put("{acme}/payroll/2024/0042", row).status() == 200
    before = office.worksheet()
    expect before.text_at("mod") == "0.79"
    for code in ["42", "042"] {
      expect_conflict(admin.put("{acme}/payroll/2024/{code}", row), "class_taken", "0042")
    }

    expect office.worksheet().body == before.body
    expect admin.put("{acme}/payroll/2024/0042", payroll_of(5_000_000)).status() == 200
    expect office.worksheet().text_at("mod") == "0.75"

    expect admin.put("{acme}/payroll/2024/420", row).status() == 200
    expect admin.put("{acme}/payroll/2025/42", row).status() == 200
    expect admin.put("{add_employer(admin, "Bolt", plan_id)}/payroll/2024/42", row).status() == 200
    expect admin.delete("{acme}/payroll/2024/42").status() == 404
    expect admin.delete("{acme}/payroll/2024/0042").status() == 204
    expect admin.put("{acme}/payroll/2024/42", row).status() == 200
  })
}

test "only leading zeros make two codes one class" {
  (first, second, status) = each(
    ("42", "0000000042", 409),
    ("0", "000", 409),
    ("a1", "0A1", 409),
    ("42", "4200", 200),
    ("42", "402", 200),
    ("A1", "A01", 200),
  )

  with_server(() => {
    Office { admin, acme, .. } = open_office()
    expect admin.put("{acme}/payroll/2024/{first}", payroll_of(0)).status() == 200
    expect Int(admin.put("{acme}/payroll/2024/{second}", payroll_of(1)).status()) == status
  })
}

test "when one class is entered at once with and without its zeros, it's saved once" {
  with_server(() => {
    Office { admin, acme, .. } = open_office()
    statuses = simulate(only: [], () => tasks.map_index(2, at => {
      admin.put("{acme}/payroll/2024/{["0042", "42"][at]}", payroll_of(1)).status()
    }))

    expect statuses.sorted() == [200, 409]
  })
}
