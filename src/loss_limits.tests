// How a plan limits what losses can do to a mod: its loss limit, its medical-only share and its
// bands' maximums.
import tasks
import server/scenarios { Reply, kill, start }
import ./scenes {
  claim_of, expect_refusal, limited_plan, marked, Office, open_office, plan_with_maximums, revise,
  sample_plan, with_field, with_server,
}

with scenarios

// The counted primary and excess of a line, or of the totals.
fn counted(sheet: Reply, at: Str) -> Text {
  "{sheet.text_at("{at}.counted_primary")} + {sheet.text_at("{at}.counted_excess")}"
}

test "a loss limit caps what a claim counts for, and leaves its reported value" {
  with_server(() => {
    office = open_office()
    _ = office.enter_one_claim()
    script = office.script()
    expect revise(script, "WC-1", 2_000_000).status() == 200
    unlimited = office.worksheet()
    expect unlimited.text_at("mod") == "2.79" and unlimited.text_at("mod_before_maximum") == "2.79"
    for setting in ["loss_limit", "medical_only_share", "max_mod"] {
      expect unlimited.json_at(setting) == "null"
    }

    live = office.watch()
    expect office.change_plan(`{"loss_limit":200000}`).json_at("loss_limit") == "200000.00"
    expect live.read_for(2s).size == 1
    sheet = office.worksheet()
    expect sheet.json_at("loss_limit") == `"200000.00"`
    expect sheet.text_at("claims.0.primary") == "15000.00"
    expect sheet.text_at("claims.0.excess") == "1985000.00"
    expect sheet.text_at("totals.actual_excess") == "1985000.00"
    expect counted(sheet, "claims.0") == "15000.00 + 185000.00"
    expect counted(sheet, "totals") == "15000.00 + 185000.00"
    expect sheet.text_at("mod") == "0.99"

    expect office.change_plan(`{"loss_limit":"200000.00"}`).status() == 200
    expect live.read_for(2s).is_empty()
    expect revise(script, "WC-1", 3_000_000).status() == 200
    expect live.read_for(2s).size == 1
    live.close()
    expect office.worksheet().text_at("claims.0.reported_value") == "3000000.00"
    expect office.worksheet().text_at("mod") == "0.99"

    expect office.change_plan(`{"name":"Renamed"}`).status() == 200
    expect office.worksheet().text_at("mod") == "0.99"
    expect office.change_plan(`{"loss_limit":null}`).json_at("loss_limit") == "null"
    expect office.worksheet().text_at("mod") == "3.79"
  })
}

test "no change leaves a loss limit below the split point" {
  with_server(() => {
    office = open_office()
    _ = office.enter_one_claim()
    expect_refusal(office.change_plan(`{"loss_limit":14999.99}`), "loss_limit")
    expect office.change_plan(`{"loss_limit":15000}`).status() == 200
    before = office.worksheet()
    expect before.text_at("mod") == "0.81"

    expect_refusal(office.change_plan(`{"split_point":15000.01}`), "loss_limit")
    expect office.worksheet().body == before.body
    expect office.change_plan(`{"split_point":20000,"loss_limit":20000}`).status() == 200
    expect office.worksheet().text_at("mod") == "0.86"
  })
}

test "a new plan's loss limit is an amount, and at least its split point" {
  with_server(() => {
    Office { admin, plan_id, .. } = open_office()
    expect admin.get("/plans/{plan_id}").json_at("loss_limit") == "null"
    for bad in ["14999.99", "-1", "15000.001", "1000000000000", "true", `""`] {
      body = with_field(sample_plan, "loss_limit", bad)
      expect_refusal(admin.post("/plans", body), "loss_limit")
    }

    expect admin.get("/plans").int_at("items.size") == 1
    added = admin.post("/plans", with_field(sample_plan, "loss_limit", "15000"))
    expect admin.get("/plans/{added.text_at("id")}").json_at("loss_limit") == "15000.00"
  })
}

test "when a new limit and a higher split point overlap, only one is saved" {
  with_server(() => {
    office = open_office()
    changes = [`{"loss_limit":16000}`, `{"split_point":17000}`]
    statuses =
      simulate(only: [], () => tasks.map_index(2, at => office.change_plan(changes[at]).status()))
    expect statuses.sorted() == [200, 400]
  })
}

test "a medical-only claim counts for the plan's share, to a fraction of a cent" {
  with_server(() => {
    office = open_office()
    Office { admin, carrier_id, acme, .. } = office
    path = office.enter_one_claim()
    live = office.watch()
    expect admin.patch(path, `{"medical_only":true}`).json_at("medical_only") == "true"
    expect live.read_for(2s).size == 1
    expect office.worksheet().json_at("claims.0.medical_only") == "true"
    expect office.worksheet().json_at("medical_only_share") == "null"
    expect office.worksheet().text_at("mod") == "0.86"

    expect office.change_plan(`{"medical_only_share":0.3}`).json_at("medical_only_share")
      == "0.3000"
    expect live.read_for(2s).size == 1
    expect office.worksheet().json_at("medical_only_share") == `"0.3000"`
    expect counted(office.worksheet(), "claims.0") == "4500.00 + 15000.00"
    expect office.worksheet().text_at("mod") == "0.72"
    expect office.change_plan(`{"medical_only_share":0.3}`).status() == 200
    expect admin.patch(path, `{"medical_only":true}`).status() == 200
    expect live.read_for(2s).is_empty()
    live.close()

    small = with_field(claim_of(carrier_id, "WC-2", 0, year: 2025), "reported_value", "1000.01")
    expect admin.post("{acme}/claims", marked(small, "true")).status() == 201
    sheet = office.worksheet()
    expect sheet.text_at("claims.1.counted_primary") == "300.003"
    expect sheet.text_at("totals.counted_primary") == "4800.003"
    expect sheet.text_at("totals.actual_primary") == "16000.01"
    expect sheet.text_at("totals.adjusted_actual") == "71800.003"
    expect sheet.text_at("mod") == "0.72"

    expect office.change_plan(`{"medical_only_share":0}`).status() == 200
    expect office.worksheet().text_at("mod") == "0.66"
    expect office.change_plan(`{"medical_only_share":null}`).json_at("medical_only_share") == "null"
    expect office.worksheet().text_at("mod") == "0.87"
  })
}

test "the limit comes before the share, and a mark stays until a rater clears it" {
  with_server(() => {
    office = open_office()
    admin = office.admin
    path = office.enter_one_claim()
    expect office.change_plan(`{"medical_only_share":0.3}`).status() == 200
    expect office.change_plan(`{"loss_limit":200000}`).status() == 200
    expect admin.patch(path, `{"reported_value":1000000,"medical_only":true}`).status() == 200
    for step in 0..3 {
      if step == 1 { expect admin.patch(path, `{"year":2025}`).status() == 200 }
      if step == 2 {
        kill()
        start([])
      }

      expect counted(office.worksheet(), "claims.0") == "4500.00 + 55500.00"
      expect office.worksheet().text_at("mod") == "0.76"
    }

    expect admin.patch(path, `{"medical_only":null}`).json_at("medical_only") == "false"
    expect office.worksheet().text_at("mod") == "0.99"
  })
}

test "a new claim isn't medical-only unless a rater says so" {
  with_server(() => {
    Office { admin, carrier_id, acme, .. } = open_office()
    for at, (body, shown) in [
      (claim_of(carrier_id, "WC-1", 1), "false"),
      (marked(claim_of(carrier_id, "WC-2", 1), "null"), "false"),
      (marked(claim_of(carrier_id, "WC-3", 1), "false"), "false"),
      (marked(claim_of(carrier_id, "WC-4", 1), "true"), "true"),
    ] {
      expect admin.post("{acme}/claims", body).json_at("medical_only") == shown
      expect admin.get("{acme}/claims").json_at("items.{at}.medical_only") == shown
    }
  })
}

test "a bad share or mark gets 400 naming its field, and changes nothing" {
  with_server(() => {
    office = open_office()
    Office { admin, carrier_id, acme, .. } = office
    path = office.enter_one_claim()
    script = office.script()
    before = office.worksheet().body
    for bad in ["1.0001", "0.12345", "-0.0001", "true", `""`] {
      expect_refusal(office.change_plan("\{\"medical_only_share\":{bad}}"), "medical_only_share")
      body = with_field(limited_plan(), "medical_only_share", bad)
      expect_refusal(admin.post("/plans", body), "medical_only_share")
    }

    for bad in [`"yes"`, `"true"`, `""`, "1", "0", "[]", `{}`] {
      for reply in [
        admin.post("{acme}/claims", marked(claim_of(carrier_id, "WC-2", 1), bad)),
        admin.patch(path, marked(`{"year":2025}`, bad)),
        script.post("/revisions", marked(`{"number":"WC-1","reported_value":1}`, bad)),
      ] {
        expect_refusal(reply, "medical_only")
      }
    }

    expect office.worksheet().body == before
  })
}

// The mod before the maximum, the maximum and the mod, as JSON.
fn mods(office: Office) -> Text {
  sheet = office.worksheet()
  ["mod_before_maximum", "max_mod", "mod"].map(field => sheet.json_at(field)).join(" ")
}

test "a mod is held to the maximum of the employer's band" {
  with_server(() => {
    office = open_office()
    Office { admin, acme, .. } = office
    _ = office.enter_one_claim()
    live = office.watch()
    for events in [1, 0] {
      expect office.change_plan(plan_with_maximums("1.10", "1.25")).json_at("bands.0.max_mod")
        == "1.10"
      expect live.read_for(2s).size == events
    }

    live.close()
    expect mods(office) == `"0.86" "1.25" "0.86"`
    expect revise(office.script(), "WC-1", 2_000_000).status() == 200
    expect mods(office) == `"2.79" "1.25" "1.25"`
    for (year, expected) in [
      (2023, `"3.54" "1.25" "1.25"`),
      (2024, `"3.30" "1.10" "1.10"`),
      (2025, `null "1.10" null`),
    ] {
      expect admin.delete("{acme}/payroll/{year}/8810").status() == 204
      expect mods(office) == expected
    }
  })
}

test "a maximum is kept until its band is replaced" {
  with_server(() => {
    office = open_office()
    _ = office.enter_one_claim()
    expect revise(office.script(), "WC-1", 2_000_000).status() == 200
    for (change, expected) in [
      (plan_with_maximums("null", "1"), `"2.79" "1.00" "1.00"`),
      (`{"name":"Renamed"}`, `"2.79" "1.00" "1.00"`),
      (plan_with_maximums("1", "2.78"), `"2.79" "2.78" "2.78"`),
      (plan_with_maximums("1", "999.99"), `"2.79" "999.99" "2.79"`),
      (plan_with_maximums("1", "null"), `"2.79" null "2.79"`),
      (plan_with_maximums("1", "2.79"), `"2.79" "2.79" "2.79"`),
      (sample_plan, `"2.79" null "2.79"`),
    ] {
      expect office.change_plan(change).status() == 200
      expect mods(office) == expected
    }

    expect office.admin.get("/plans/{office.plan_id}").json_at("bands.1.max_mod") == "null"
  })
}

test "a maximum outside its range gets 400 naming its field" {
  with_server(() => {
    office = open_office()
    for bad in ["0.99", "1.255", "1000", "0", "true"] {
      body = plan_with_maximums("1", bad)
      for reply in [office.admin.post("/plans", body), office.change_plan(body)] {
        expect_refusal(reply, "bands[1].max_mod")
      }
    }
  })
}
