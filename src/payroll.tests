import server/scenarios
import ./scenes { add_employer, add_plan, log_in, payroll_of, with_server }

with scenarios

test "entering a year and class code again replaces its row" {
  with_server(() => {
    admin = log_in("admin")
    acme = add_employer(admin, "Acme", add_plan(admin))
    for row in ["2024/0042a", "2023/8810"] {
      expect admin.put("{acme}/payroll/{row}", payroll_of(1_000)).status() == 200
    }

    expect admin.put("{acme}/payroll/2024/0042A", payroll_of(2_000)).status() == 200
    rows = admin.get("{acme}/payroll")
    expect rows.int_at("items.size") == 2
    expect rows.text_at("items.1.class_code") == "0042A"
    expect rows.json_at("items.1.payroll") == "2000.00"

    expect admin.delete("{acme}/payroll/2024/0042a").status() == 204
    expect admin.delete("{acme}/payroll/2024/0042a").status() == 404
    expect admin.get("{acme}/payroll").int_at("items.size") == 1
  })
}

test "a payroll row needs an employer, and figures that are in range" {
  with_server(() => {
    admin = log_in("admin")
    row = "{add_employer(admin, "Acme", add_plan(admin))}/payroll/2024/8810"
    expect admin.put("/employers/unknown/payroll/2024/8810", payroll_of(1)).status() == 404
    expect admin.put(row, payroll_of(-1)).status() == 400
    expect admin.put(row, payroll_of(1).replace("0.4", "1.01")).status() == 400
  })
}
