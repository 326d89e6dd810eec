import server/scenarios
import ./scenes { add_employer, add_plan, expect_refusal, log_in, with_server }

with scenarios

test "an employer needs a plan that exists" {
  with_server(() => {
    admin = log_in("admin")
    refused = admin.post("/employers", `{"name":"Acme","plan_id":"unknown","first_year":2023}`)
    expect_refusal(refused, "plan_id")

    acme = add_employer(admin, "Acme", add_plan(admin))
    expect admin.patch(acme, `{"plan_id":"unknown"}`).status() == 400
    expect admin.patch(acme, `{"first_year":2024}`).status() == 200
    expect admin.get(acme).int_at("first_year") == 2024
    expect admin.get(acme).text_at("name") == "Acme"
  })
}

test "employers are listed a page at a time" {
  with_server(() => {
    admin = log_in("admin")
    plan_id = add_plan(admin)
    for name in ["Acme", "Bolt", "Cog"] { _ = add_employer(admin, name, plan_id) }
    first = admin.get("/employers?limit=2")
    expect first.int_at("items.size") == 2
    last = admin.get("/employers?limit=2&from={first.text_at("next")}")
    expect last.text_at("items.0.name") == "Cog" and last.json_at("next") == "null"
  })
}
