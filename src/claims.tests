import tasks
import server/scenarios { kill, start }
import ./scenes {
  add_carrier, add_employer, claim_of, expect_conflict, expect_refusal, Office, open_office,
  with_field, with_server,
}

with scenarios

test "a rater enters, corrects and removes a claim" {
  with_server(() => {
    office = open_office()
    Office { admin, acme, .. } = office
    path = office.add_claim("WC-1", 4_000)
    expect admin.patch(path, `{"reported_value":4500.25}`).status() == 200
    expect admin.patch(path, `{"year":2025}`).json_at("reported_value") == "4500.25"
    for bad in [
      `{"reported_value":-1}`,
      `{"reported_value":1.005}`,
      `{"carrier_id":"x"}`,
      `{"number":"WC 1"}`,
    ] {
      expect admin.patch(path, bad).status() == 400
    }

    expect admin.get("{acme}/claims").int_at("items.0.year") == 2025
    expect admin.delete(path).status() == 204
    expect admin.patch(path, `{"year":2024}`).status() == 404
    expect admin.get("{acme}/claims").int_at("items.size") == 0
  })
}

test "a rater gives a claim a date, keeps it, moves it back and clears it" {
  with_server(() => {
    office = open_office()
    Office { admin, carrier_id, acme, .. } = office
    expect admin.post("{acme}/claims", claim_of(carrier_id, "WC-1", 1)).json_at("valued_on")
      == "null"

    dated = with_field(claim_of(carrier_id, "WC-2", 1), "valued_on", `"2026-12-15"`)
    added = admin.post("{acme}/claims", dated)
    expect added.text_at("valued_on") == "2026-12-15"
    for (change, date) in [
      (`{"year":2025}`, `"2026-12-15"`),
      (`{"valued_on":"2026-09-30"}`, `"2026-09-30"`),
      (`{"valued_on":null}`, "null"),
    ] {
      expect admin.patch("{acme}/claims/{added.text_at("id")}", change).json_at("valued_on") == date
      expect admin.get("{acme}/claims").json_at("items.1.valued_on") == date
    }
  })
}

test "a carrier's claim number can be entered only once, for any employer" {
  with_server(() => {
    office = open_office()
    Office { admin, plan_id, carrier_id, acme } = office
    _ = office.add_claim("WC-1", 4_000)
    bolt = add_employer(admin, "Bolt", plan_id)
    expect admin.post("{acme}/claims", claim_of(carrier_id, "wc-1", 1)).status() == 409
    expect admin.post("{bolt}/claims", claim_of(carrier_id, "WC-1", 1)).status() == 409
    expect admin.patch(office.add_claim("WC-2", 1), `{"number":"WC-1"}`).status() == 409
    expect admin.post("{acme}/claims", claim_of(add_carrier(admin, "Other"), "WC-1", 1)).status()
      == 201
  })
}

test "a claim can't be changed or deleted under another employer's path" {
  with_server(() => {
    office = open_office()
    Office { admin, plan_id, acme, .. } = office
    _ = office.enter_one_claim()
    id = admin.get("{acme}/claims").text_at("items.0.id")
    elsewhere = "{add_employer(admin, "Bolt", plan_id)}/claims/{id}"
    expect admin.patch(elsewhere, `{"reported_value":265000}`).status() == 404
    expect admin.delete(elsewhere).status() == 404
    expect admin.get("{acme}/claims").int_at("items.0.version") == 1
    expect office.worksheet().text_at("mod") == "0.86"
  })
}

test "when the same claim is entered twice at once, it's saved once" {
  with_server(() => {
    Office { admin, carrier_id, acme, .. } = open_office()
    body = claim_of(carrier_id, "WC-1", 4_000)
    statuses =
      simulate(only: [], () => tasks.map_index(2, _ => admin.post("{acme}/claims", body).status()))
    expect statuses.sorted() == [201, 409]
  })
}

test "a rater's old copy, sent with its version, doesn't undo a revision" {
  with_server(() => {
    office = open_office()
    Office { admin, carrier_id, acme, .. } = office
    path = office.enter_one_claim()
    script = office.script()
    first = admin.get("{acme}/claims").json_at("items.0")
    for _ in 0..2 {
      revised = scenes.revise_on(script, "WC-1", 265_000, "2026-11-30")
      expect revised.status() == 200 and not revised.body.contains("version")
    }

    expect scenes.rename_carrier(admin, carrier_id, "Mutual West").status() == 200
    expect admin.get("{acme}/claims").int_at("items.0.version") == 2

    (_, fields) = first.cut(',')  // all but its id
    refused = admin.patch(path, with_field("\{{fields else ""}", "year", "2025"))
    expect_conflict(refused, "claim_changed")
    expect office.worksheet().text_at("mod") == "1.06"

    saved = admin.patch(path, `{"year":2025,"version":2}`)
    expect saved.int_at("version") == 3 and saved.json_at("reported_value") == "265000.00"
    kill()
    start([])
    expect admin.get("{acme}/claims").int_at("items.0.version") == 3

    for bad in [`"new"`, "1.5", "true", `""`, "[3]", `{}`] {
      reply = admin.patch(path, "\{\"reported_value\":1,\"version\":{bad}}")
      expect_refusal(reply, "version")
    }

    expect admin.patch(path, `{"reported_value":165000}`).int_at("version") == 4
    expect office.worksheet().text_at("mod") == "0.96"
    expect not office.worksheet().json_at("claims").contains("version")
    expect not admin.get("{acme}/worksheet.csv").body.lower_ascii().contains("version")
  })
}

test "a claim's version starts at 1, and a change can't choose it" {
  with_server(() => {
    Office { admin, carrier_id, acme, .. } = open_office()
    body = claim_of(carrier_id, "WC-1", 1)
    expect admin.post("{acme}/claims", with_field(body, "version", "7")).status() == 400
    added = admin.post("{acme}/claims", body)
    expect added.int_at("version") == 1

    path = "{acme}/claims/{added.text_at("id")}"
    for (change, status, version) in [
      (`{"version":0}`, 409, 1),
      (`{"version":2,"year":2025}`, 409, 1),
      (`{"version":1,"year":2024}`, 200, 1),
      (`{"version":null,"number":"wc-1"}`, 200, 2),
      (`{"version":"2","year":2025,"reported_value":2}`, 200, 3),
    ] {
      expect (change, Int(admin.patch(path, change).status())) == (change, status)
      expect admin.get("{acme}/claims").int_at("items.0.version") == version
    }
  })
}

test "a change that's repeated with its idempotency key gets its first reply, and isn't saved" {
  with_server(() => {
    office = open_office()
    path = office.enter_one_claim()
    rater = office.admin.with_header("Idempotency-Key", "monday")
    change = `{"reported_value":115000,"version":1}`
    first = rater.patch(path, change)
    expect first.status() == 200 and first.int_at("version") == 2
    expect scenes.revise(office.script(), "WC-1", 265_000).status() == 200

    again = rater.patch(path, change)
    expect again.status() == 200 and again.body == first.body
    expect office.admin.get("{office.acme}/claims").int_at("items.0.version") == 3
    expect office.worksheet().text_at("mod") == "1.06"

    expect_conflict(rater.patch(path, `{"reported_value":165000,"version":1}`), "key_reused")
  })
}

test "a change is refused first for a bad value, then for its version, and then for its year" {
  with_server(() => {
    office = open_office()
    path = office.enter_one_claim()
    expect_conflict(office.admin.patch(path, `{"version":9,"year":2042}`), "claim_changed")
    for (change, field) in [
      (`{"version":9,"reported_value":-1}`, "reported_value"),
      (`{"version":1,"year":2042}`, "year"),
    ] {
      expect_refusal(office.admin.patch(path, change), field)
    }
  })
}

test "when two raters change the same version at once, one is refused" {
  with_server(() => {
    office = open_office()
    path = office.enter_one_claim()
    _ = scenes.add_rater(office.admin, "ann")
    raters = [office.admin, scenes.log_in("ann")]
    values = ["115000.00", "165000.00"]
    replies = simulate(only: [], () => tasks.map_index(2, at => {
      raters[at].patch(path, "\{\"reported_value\":{values[at]},\"version\":1}")
    }))

    expect replies.map(it => it.status()).sorted() == [200, 409]
    first = if replies[0].status() == 200 { 0 } else { 1 }
    expect_conflict(replies[1 - first], "claim_changed")
    saved = office.admin.get("{office.acme}/claims")
    expect saved.json_at("items.0.reported_value") == values[first]
    expect saved.int_at("items.0.version") == 2
  })
}

test "a change with a version never overwrites a revision that overlaps with it" {
  with_server(() => {
    office = open_office()
    path = office.enter_one_claim()
    script = office.script()
    statuses = simulate(only: [], () => tasks.map_index(2, task => match task {
      0 => scenes.revise(script, "WC-1", 265_000).status()
      else => office.admin.patch(path, `{"year":2025,"reported_value":65000,"version":1}`).status()
    }))

    expect statuses[0] == 200 and statuses[1] is 200 | 409
    expect office.worksheet().text_at("mod") == "1.06"
  })
}
