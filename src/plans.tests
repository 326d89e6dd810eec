import server/scenarios { anonymous }
import ./scenes { expect_refusal, log_in, sample_plan, with_field, with_server }

with scenarios

test "only someone who is signed in can add a plan" {
  with_server(() => {
    expect anonymous().post("/plans", sample_plan).status() == 401
    created = log_in("admin").post("/plans", sample_plan)
    expect created.status() == 201
    expect created.json_at("split_point") == "15000.00"
    expect created.json_at("bands.1.weighting") == "0.1000"
  })
}

test "a plan with a gap, a tie or a figure out of range is refused" {
  with_server(() => {
    admin = log_in("admin")
    for (path, bad, field) in [
      ("bands.0.expected_losses_from", "1", "bands"),
      ("bands.1.expected_losses_from", "0", "bands"),
      ("bands.0.weighting", "1.0001", "bands[0].weighting"),
      ("bands.0.weighting", "0.00005", "bands[0].weighting"),
      ("bands.0.ballast", "-0.01", "bands[0].ballast"),
      ("split_point", "15000.005", "split_point"),
      ("split_point", "1000000000000", "split_point"),
    ] {
      expect_refusal(admin.post("/plans", with_field(sample_plan, path, bad)), field)
    }

    expect admin.post("/plans", `{"name":"2027","split_point":1,"bands":[]}`).status() == 400
  })
}

test "a change to a plan keeps the fields that it leaves out, and is checked like a new plan" {
  with_server(() => {
    admin = log_in("admin")
    path = "/plans/{scenes.add_plan(admin)}"
    expect admin.patch(path, `{"split_point":"18500.50"}`).status() == 200
    expect admin.patch(path, `{"bands":[]}`).status() == 400
    expect admin.patch("/plans/unknown", "\{}").status() == 404
    expect admin.get(path).json_at("split_point") == "18500.50"
    expect admin.get("/plans").int_at("items.0.bands.size") == 2
  })
}

test "a plan of 500 bands is accepted when its JSON is indented" {
  with_server(() => {
    bands = List.filled_by(500, at => """
              \{
                  "expected_losses_from": "{at * 25_000}.00",
                  "weighting": "0.1234",
                  "ballast": "{100_000 + at * 2_500}.00"
              }
      """)
    body = `{"name": "2027", "split_point": 18500, "bands": [` + bands.join(",\n") + "]}"
    expect log_in("admin").post("/plans", body).status() == 201
  })
}
