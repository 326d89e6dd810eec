import server/scenarios
import ./scenes { claim_of, Office, open_office, payroll_of, sample_plan, with_server }

with scenarios

test "each list shows a row just as it was shown when it was saved" {
  with_server(() => {
    Office { admin, plan_id, carrier_id, acme } = open_office()
    employer = "\{\"name\":\"Bolt\",\"plan_id\":\"{plan_id}\",\"first_year\":2023}"
    for (list, saved) in [
      ("/plans", admin.post("/plans", sample_plan)),
      ("/employers", admin.post("/employers", employer)),
      ("{acme}/payroll", admin.put("{acme}/payroll/2023/0042", payroll_of(1_000))),
      ("{acme}/claims", admin.post("{acme}/claims", claim_of(carrier_id, "WC-1", 100))),
      ("/carriers", admin.post("/carriers", `{"name":"Other"}`)),
      ("/raters", admin.post("/raters", `{"name":"ann","password":"ann password"}`)),
    ] {
      page = admin.get(list)
      expect page.json_at("items.{page.int_at("items.size") - 1}") == saved.body
    }
  })
}
