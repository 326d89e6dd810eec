// The limit on a request's size mustn't refuse anything that the limits in NOTES.md allow.
import json
import server/scenarios
import ./scenes { Office, open_office, with_server }

with scenarios

// Longest as JSON: each character is escaped, and takes a surrogate pair if it can.
const name = `"` + `\ud834\udd1e`.repeat(200) + `"`
const number = `"` + `\u003c`.repeat(64) + `"`
const amount = `"999999999999.99"`

fn largest_plan() -> Text {
  bands = List.filled_by(500, at => {
    from = if at == 0 { 0 } else { 999_999_999_000 + at }
    "\{\"expected_losses_from\":\"{from}.00\",\"weighting\":\"0.9999\",\"ballast\":{amount},"
      + `"max_mod":"999.99"}`
  })

  settings = "\"loss_limit\":{amount},\"medical_only_share\":\"0.9999\""
  "\{\"name\":{name},\"split_point\":{amount},{settings},\"bands\":[{bands.join(",")}]}"
}

test "each route takes its largest figures, however the JSON is indented" {
  indent = each("\t", "  ", "    ", "        ")
  with_server(() => {
    office = open_office()
    Office { admin, plan_id, carrier_id, acme } = office
    employer = "\{\"name\":{name},\"plan_id\":\"{plan_id}\",\"first_year\":2023}"
    payroll =
      "\{\"payroll\":{amount},\"expected_loss_rate\":\"1000.0000\",\"discount_ratio\":\"1.0000\"}"
    revision = "\"number\":{number},\"reported_value\":{amount},\"valued_on\":\"2026-11-30\""
      + `,"medical_only":false`
    row = "\{\"carrier_id\":\"{carrier_id}\",\"year\":2023,{revision}}"
    for (caller, method, path, body, status) in [
      (admin, "POST", "/plans", largest_plan(), 201),
      (admin, "PATCH", "/plans/{plan_id}", largest_plan(), 200),
      (admin, "POST", "/employers", employer, 201),
      (admin, "PATCH", acme, employer, 200),
      (admin, "PUT", "{acme}/payroll/2023/0123456789", payroll, 200),
      (admin, "POST", "/carriers", "\{\"name\":{name}}", 201),
      (admin, "PATCH", "/carriers/{carrier_id}", "\{\"name\":{name.replace("1e", "1f")}}", 200),
      (admin, "PATCH", office.add_claim("WC-1", 1), row, 200),
      (admin, "POST", "{acme}/claims", row.replace("003c", "003e"), 201),
      (office.script(), "POST", "/revisions", "\{{revision}}", 200),
    ] {
      expect (method, path, Int(caller.call(method, path, json.pretty(body, indent)).status()))
        == (method, path, status)
    }
  })
}
