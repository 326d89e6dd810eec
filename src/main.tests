// These tests find each route by themselves, including any that's added later. If one of them can't
// make a request work, send that route one in `set_up`.
import server/access_test { Customer }
import server/request_search
import server/scenarios
import ./scenes {
  add_carrier, add_employer, add_key, add_rater, limited_plan, log_in, Office, script_with,
  with_field, with_server,
}

with scenarios

// Adds a rater, an employer with its figures, and a carrier with its script.
fn set_up(name: Str) -> Customer {
  admin = log_in("admin")
  _ = add_rater(admin, name)
  spare_id = add_rater(admin, "{name}spare")
  (rater, spare) = (log_in(name), log_in("{name}spare"))
  _ = admin.delete("/raters/{spare_id}")
  plan_id = rater.post("/plans", limited_plan()).text_at("id")
  _ = rater.patch("/plans/{plan_id}", with_field(limited_plan(), "split_point", "16000"))
  carrier_id = add_carrier(admin, "{name} mutal")
  _ = scenes.rename_carrier(admin, carrier_id, "{name} mutual")
  _ = Office {
    admin: rater,
    plan_id,
    carrier_id,
    acme: add_employer(rater, name, plan_id),
  }.enter_sample()

  script = script_with(add_key(admin, carrier_id))
  _ = scenes.revise(script, "WC-1", 5_000)
  Customer {
    people: [rater, script],
    staff: [admin],
    staff_only: ["/raters/*", "POST /carriers", "PATCH /carriers/:id", "/carriers/:id/keys/*"],
    refused: [
      (script, "/* except /revisions /login /healthz"),
      (rater, "/revisions"),
      (spare, "/* except /login /healthz"),
    ],
  }
}

test "each route refuses those whom it isn't for" {
  set_time_limit(5m)
  access_test.run(with_server, set_up, [:shared("/*")])
}

test "no sequence of requests breaks a rule, panics or gets a 500" (seed: request_search.Seed) {
  request_search.run(with_server, seed, set_up)
}
