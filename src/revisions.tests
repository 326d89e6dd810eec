import tasks
import server/scenarios { TestClient, anonymous, kill, start }
import server/two_worlds
import ./scenes {
  add_carrier, add_key, claim_of, expect_conflict, marked, Office, open_office, revise_on,
  script_with, with_field, with_server,
}

with scenarios

test "a carrier's revision shows in the next worksheet" {
  with_server(() => {
    office = open_office()
    _ = office.enter_sample()
    script = office.script()
    expect office.worksheet().text_at("mod") == "1.05"
    expect scenes.revise(script, "wc-3", 165_000).status() == 200
    expect office.worksheet().text_at("claims.2.excess") == "150000.00"
    expect office.worksheet().text_at("mod") == "1.15"
    expect scenes.revise(script, "WC-3", -1).status() == 400
    expect scenes.revise(script, "WC-9", 1).status() == 404
  })
}

test "a late revision doesn't undo a newer one" {
  with_server(() => {
    office = open_office()
    Office { admin, acme, .. } = office
    _ = office.enter_one_claim()
    script = office.script()
    expect office.worksheet().text_at("mod") == "0.86"
    expect revise_on(script, "WC-1", 265_000, "2026-11-30").status() == 200
    november = office.worksheet()
    expect november.text_at("mod") == "1.06"
    expect november.text_at("claims.0.valued_on") == "2026-11-30"
    expect admin.get("{acme}/claims").text_at("items.0.valued_on") == "2026-11-30"
    expect admin.get("{acme}/worksheet.csv").body.contains(",Mutual,2026-11-30,")

    live = office.watch()
    late = revise_on(script, "WC-1", 115_000, "2026-10-31")
    expect_conflict(late, "outdated", "2026-11-30")
    expect live.read_for(2s).is_empty()
    live.close()
    expect office.worksheet().body == november.body

    kill()
    start([])
    expect revise_on(script, "WC-1", 115_000, "2026-10-31").body == late.body
    expect revise_on(script, "WC-1", 165_000, "2026-11-30").status() == 200
    expect office.worksheet().text_at("mod") == "0.96"
  })
}

test "a revision may change only the date, and one with no date leaves it alone" {
  with_server(() => {
    office = open_office()
    _ = office.enter_one_claim()
    script = office.script()
    live = office.watch()
    for (fields, events, mod) in [
      (`"reported_value":65000,"valued_on":"2026-11-30"`, 1, "0.86"),
      (`"reported_value":65000,"valued_on":"2026-11-30"`, 0, "0.86"),
      (`"reported_value":115000`, 1, "0.91"),
      (`"reported_value":165000,"valued_on":null`, 1, "0.96"),
    ] {
      expect script.post("/revisions", "\{\"number\":\"WC-1\",{fields}}").status() == 200
      expect live.read_for(2s).size == events
      expect office.worksheet().text_at("mod") == mod
      expect office.worksheet().text_at("claims.0.valued_on") == "2026-11-30"
    }

    live.close()
  })
}

test "a rater's date holds back an earlier revision, until the rater moves it back" {
  with_server(() => {
    office = open_office()
    path = office.enter_one_claim()
    (admin, script) = (office.admin, office.script())
    expect admin.patch(path, `{"reported_value":165000,"valued_on":"2026-12-15"}`).status() == 200
    expect admin.patch(path, `{"year":2025}`).status() == 200
    expect revise_on(script, "WC-1", 265_000, "2026-11-30").status() == 409
    expect office.worksheet().text_at("mod") == "0.96"

    expect admin.patch(path, `{"valued_on":"2026-09-30"}`).status() == 200
    expect revise_on(script, "WC-1", 265_000, "2026-11-30").status() == 200
    expect office.worksheet().text_at("mod") == "1.06"
    expect admin.patch(path, `{"valued_on":null}`).json_at("valued_on") == "null"
  })
}

test "a resent report doesn't undo a rater's correction" {
  with_server(() => {
    office = open_office()
    path = office.enter_one_claim()
    (admin, script) = (office.admin, office.script())
    expect revise_on(script, "WC-1", 65_000, "2026-10-31").status() == 200
    expect admin.patch(path, `{"reported_value":265000}`).status() == 200

    live = office.watch()
    resent = revise_on(script, "WC-1", 65_000, "2026-10-31")
    expect_conflict(resent, "outdated", "2026-10-31")
    expect live.read_for(2s).is_empty()
    live.close()
    expect office.worksheet().text_at("mod") == "1.06"

    kill()
    start([])
    expect revise_on(script, "WC-1", 65_000, "2026-10-31").body == resent.body
    expect revise_on(script, "WC-1", 165_000, "2026-11-30").status() == 200
    expect office.worksheet().text_at("mod") == "0.96"
    expect revise_on(script, "WC-1", 115_000, "2026-11-30").status() == 200
    expect office.worksheet().text_at("mod") == "0.91"
  })
}

test "a report is refused once its value or mark is changed, until the claim's date changes" {
  with_server(() => {
    office = open_office()
    path = office.enter_one_claim()
    (admin, script) = (office.admin, office.script())
    report = `{"number":"WC-1","reported_value":65000,"valued_on":"2026-10-31"}`
    expect script.post("/revisions", report).status() == 200
    expect scenes.revise(script, "WC-1", 65_000).status() == 200
    expect admin.patch(path, `{"year":2025}`).status() == 200
    expect script.post("/revisions", report).status() == 200

    expect scenes.revise(script, "WC-1", 265_000).status() == 200
    expect script.post("/revisions", report).status() == 409
    expect office.worksheet().text_at("mod") == "1.06"

    expect admin.patch(path, `{"valued_on":"2026-09-30"}`).status() == 200
    expect script.post("/revisions", report).status() == 200
    expect office.worksheet().text_at("mod") == "0.86"

    expect admin.patch(path, `{"medical_only":true,"valued_on":"2026-10-31"}`).status() == 200
    expect script.post("/revisions", report).status() == 409
    expect office.worksheet().json_at("claims.0.medical_only") == "true"
  })
}

test "a claim that's deleted and added again is new, so its old correction holds nothing back" {
  with_server(() => {
    office = open_office()
    Office { admin, carrier_id, acme, .. } = office
    path = office.enter_one_claim()
    script = office.script()
    expect revise_on(script, "WC-1", 65_000, "2026-10-31").status() == 200
    expect admin.patch(path, `{"reported_value":265000}`).status() == 200
    expect admin.delete(path).status() == 204
    expect office.worksheet().text_at("mod") == "0.66"
    expect revise_on(script, "WC-1", 65_000, "2026-10-31").status() == 404

    body = with_field(claim_of(carrier_id, "WC-1", 265_000), "valued_on", `"2026-10-31"`)
    added = admin.post("{acme}/claims", body)
    expect added.status() == 201 and added.int_at("version") == 1
    expect revise_on(script, "WC-1", 65_000, "2026-10-31").status() == 200
    expect office.worksheet().text_at("mod") == "0.86"
  })
}

test "a rater's correction stands when it overlaps with a resent report" {
  with_server(() => {
    office = open_office()
    path = office.enter_one_claim()
    script = office.script()
    expect revise_on(script, "WC-1", 65_000, "2026-10-31").status() == 200
    statuses = simulate(only: [], () => tasks.map_index(2, task => match task {
      0 => office.admin.patch(path, `{"reported_value":265000}`).status()
      else => revise_on(script, "WC-1", 65_000, "2026-10-31").status()
    }))

    expect statuses[0] == 200 and statuses[1] is 200 | 409
    expect office.worksheet().text_at("mod") == "1.06"
  })
}

test "when dated revisions overlap, the latest date wins" {
  with_server(() => {
    office = open_office()
    _ = office.add_claim("WC-1", 4_000)
    script = office.script()
    statuses = simulate(only: [], () => tasks.map_index(3, at => {
      revise_on(script, "WC-1", 100 + at, "2026-{10 + at}-01").status()
    }))

    expect statuses[2] == 200 and statuses.all(status => status is 200 | 409)
    expect office.worksheet().text_at("claims.0.reported_value") == "102.00"
    expect office.worksheet().text_at("claims.0.valued_on") == "2026-12-01"
  })
}

test "a carrier marks its own claim medical-only, and only an accepted revision changes the mark" {
  with_server(() => {
    office = open_office()
    _ = office.enter_one_claim()
    expect office.change_plan(`{"medical_only_share":0.3}`).status() == 200
    script = office.script()
    other = script_with(add_key(office.admin, add_carrier(office.admin, "Other")))
    october = `{"number":"WC-1","reported_value":65000,"valued_on":"2026-10-31"}`
    undated = `{"number":"WC-1","reported_value":115000}`
    november = `{"number":"WC-1","reported_value":115000,"valued_on":"2026-11-30"}`
    live = office.watch()
    for (sender, body, status, events, mark, mod) in [
      (script, marked(october, "true"), 200, 1, "true", "0.72"),
      (script, marked(undated, "null"), 200, 1, "true", "0.73"),
      (script, undated, 200, 0, "true", "0.73"),
      (script, marked(november, "false"), 200, 1, "false", "0.91"),
      (script, marked(october, "true"), 409, 0, "false", "0.91"),
      (other, marked(undated, "true"), 404, 0, "false", "0.91"),
      (script, marked(november, "true"), 200, 1, "true", "0.73"),
    ] {
      reply = sender.post("/revisions", body)
      expect Int(reply.status()) == status
      if status == 409 { expect_conflict(reply, "outdated") }
      expect live.read_for(2s).size == events
      sheet = office.worksheet()
      expect sheet.json_at("claims.0.medical_only") == mark and sheet.text_at("mod") == mod
    }

    live.close()
  })
}

test "a revision that leaves the mark out doesn't undo a rater's, when they overlap" {
  with_server(() => {
    office = open_office()
    path = office.add_claim("WC-1", 4_000)
    script = office.script()
    statuses = simulate(only: [], () => tasks.map_index(2, task => match task {
      0 => scenes.revise(script, "WC-1", 9_000).status()
      else => office.admin.patch(path, `{"medical_only":true}`).status()
    }))

    expect statuses == [200, 200]
    expect office.worksheet().text_at("claims.0.reported_value") == "9000.00"
    expect office.worksheet().json_at("claims.0.medical_only") == "true"
  })
}

test "a carrier can't learn the date of another's claim" {
  with_server(() => {
    office = open_office()
    _ = office.enter_one_claim()
    expect revise_on(office.script(), "WC-1", 65_000, "2026-11-30").status() == 200
    other = script_with(add_key(office.admin, add_carrier(office.admin, "Other")))
    refused = revise_on(other, "WC-1", 1, "2026-10-31")
    expect refused.status() == 404
    expect refused.body == revise_on(other, "WC-9", 1, "2026-10-31").body
  })
}

test "a carrier can't revise another's claim, even one with the same number" {
  with_server(() => {
    office = open_office()
    Office { admin, acme, .. } = office
    _ = office.add_claim("WC-1", 4_000)
    other_id = add_carrier(admin, "Other")
    other = script_with(add_key(admin, other_id))
    expect scenes.revise(other, "WC-1", 1).status() == 404

    expect admin.post("{acme}/claims", claim_of(other_id, "WC-1", 7_000)).status() == 201
    expect scenes.revise(other, "WC-1", 1).status() == 200
    expect office.worksheet().text_at("claims.0.reported_value") == "4000.00"
    expect office.worksheet().text_at("claims.1.reported_value") == "1.00"
  })
}

test "a carrier can't tell that another has a claim" {
  set_time_limit(5m)
  two_worlds.run(
    with_server,
    worlds => {
      office = open_office()
      other_id = add_carrier(office.admin, "Other")
      other = script_with(add_key(office.admin, other_id))
      expect office.admin.post("{office.acme}/claims", claim_of(other_id, "OWN-1", 7_000)).status()
        == 201
      _ = worlds.secretly(owner: office.admin, outsiders: [other, anonymous()], () => {
        office.admin.post("{office.acme}/claims", claim_of(office.carrier_id, "WC-1", 4_000))
      })

      expect scenes.revise(other, "WC-1", 1).status() == 404
      expect scenes.revise(other, "OWN-1", 1).status() == 200
    },
    except: ["PUT /employers/:id/payroll/:year*/:class_code*"],  // The next test searches it.
  )
}

// The search tries every word of the scene in each of this route's three parameters. At some 50
// words, its replies are more than a test can hold. So this scene repeats its names and figures.
test "a carrier can't tell that another has a claim by entering payroll" {
  set_time_limit(5m)
  two_worlds.run(with_server, worlds => {
    admin = scenes.log_in("admin")
    plan = `{"name":"Acme","split_point":0,`
      + `"bands":[{"expected_losses_from":0,"weighting":0,"ballast":0}]}`
    acme = scenes.add_employer(admin, "Acme", admin.post("/plans", plan).text_at("id"))
    carrier_id = add_carrier(admin, "Acme")
    outsiders = [script_with(add_key(admin, add_carrier(admin, "Other"))), anonymous()]
    _ = worlds.secretly(owner: admin, outsiders, () => {
      admin.post("{acme}/claims", claim_of(carrier_id, "WC-1", 0))
    })

    for outsider in outsiders {
      for row in ["2024/8810", "2024/WC-1", "WC-1/8810"] {
        expect outsider.put("{acme}/payroll/{row}", scenes.payroll_of(1)).status() == 401
      }
    }
  })
}

test "only a key that's still good can report a revision" {
  with_server(() => {
    office = open_office()
    Office { admin, carrier_id, .. } = office
    _ = office.add_claim("WC-1", 4_000)
    expect scenes.revise(anonymous(), "WC-1", 1).status() == 401
    expect scenes.revise(admin, "WC-1", 1).status() == 401

    keys = "/carriers/{carrier_id}/keys"
    expect admin.post(keys, `{"label":"x","password":"a wrong guess"}`).status() == 403
    expect add_key(admin, "unknown").status() == 404
    key = add_key(admin, carrier_id)
    expect not admin.get(keys).contains(key.text_at("key"))
    expect admin.delete("{keys}/{admin.get(keys).text_at("items.0.id")}").status() == 204
    expect scenes.revise(script_with(key), "WC-1", 1).status() == 401
  })
}

test "a key is revoked only under its own carrier's path, and that carrier's other key works on" {
  with_server(() => {
    office = open_office()
    Office { admin, carrier_id, .. } = office
    _ = office.enter_one_claim()
    (first, second) = (add_key(admin, carrier_id), add_key(admin, carrier_id))
    harbor = add_carrier(admin, "Harbor")
    expect admin.delete("/carriers/{harbor}/keys/{first.text_at("id")}").status() == 404
    expect scenes.revise(script_with(first), "WC-1", 115_000).status() == 200
    expect office.worksheet().text_at("mod") == "0.91"

    expect admin.delete("/carriers/{carrier_id}/keys/{first.text_at("id")}").status() == 204
    expect scenes.revise(script_with(first), "WC-1", 165_000).status() == 401
    expect scenes.revise(script_with(second), "WC-1", 265_000).status() == 200
    expect office.worksheet().text_at("mod") == "1.06"
  })
}

test "a retry with an idempotency key doesn't undo a later revision" {
  with_server(() => {
    office = open_office()
    _ = office.add_claim("WC-1", 4_000)
    script = office.script()
    first = script.with_header("idempotency-key", "monday")
    expect scenes.revise(first, "WC-1", 5_000).status() == 200
    expect scenes.revise(script, "WC-1", 6_000).status() == 200
    expect scenes.revise(first, "WC-1", 5_000).status() == 200
    expect office.worksheet().text_at("totals.actual_losses") == "6000.00"
  })
}

// Each task revises its own claim and reads the worksheet at once, so it races with the others'
// revisions and with their filling of the cache.
fn revise_and_read(office: Office, script: TestClient, line: Int) -> Bool {
  revised = scenes.revise(script, "WC-{line}", 200)
  sheet = office.worksheet()
  is_saved = revised.end is :status(200)
  if is_saved and sheet.end is :status(200) {
    expect sheet.text_at("claims.{line}.reported_value") == "200.00"
  }

  is_saved
}

test "nobody is shown a worksheet from before a revision, however requests overlap" {
  with_server(() => {
    office = open_office()
    for line in 0..3 { _ = office.add_claim("WC-{line}", 100) }
    script = office.script()
    _ = office.worksheet()
    saved =
      simulate(only: [], () => tasks.map_index(3, line => revise_and_read(office, script, line)))
    expect saved == [true, true, true]
    expect office.worksheet().text_at("totals.actual_losses") == "600.00"
  })
}

test "a revision, a rater's correction and a new split point all count when they overlap" {
  with_server(() => {
    office = open_office()
    Office { admin, plan_id, acme, .. } = office
    path = office.add_claim("WC-1", 4_000)
    script = office.script()
    _ = office.worksheet()

    // Each downloads the worksheet as soon as its own change is saved.
    _ = simulate(only: [], () => tasks.map_index(3, task => {
      (saved, cells) = match task {
        0 => (scenes.revise(script, "WC-1", 9_000), ",9000.00,")
        1 => (admin.patch(path, `{"year":2025}`), "\n2025,")
        else => (admin.patch("/plans/{plan_id}", `{"split_point":5000}`), "Split point,,5000.00")
      }

      expect saved.status() == 200
      expect admin.get("{acme}/worksheet.csv").body.contains(cells)
    }))

    expect office.worksheet()
      .json_at("claims.0")
      .ends_with(
        `"year":2025,"carrier":"Mutual","number":"WC-1","reported_value":"9000.00",`
          + `"primary":"5000.00","excess":"4000.00","valued_on":null,"medical_only":false,`
          + `"counted_primary":"5000.00","counted_excess":"4000.00"}`
      )
  })
}

test "whatever fails, an acknowledged revision is kept and the worksheet matches the claims" {
  with_server(() => {
    office = open_office()
    for line in 0..2 { _ = office.add_claim("WC-{line}", 100) }
    script = office.script()
    _ = office.worksheet()
    saved = simulate(() => tasks.map_index(2, line => revise_and_read(office, script, line)))
    (sheet, stored) = (office.worksheet(), office.admin.get("{office.acme}/claims"))
    for line, is_saved in saved {
      value = stored.json_at("items.{line}.reported_value")
      expect sheet.text_at("claims.{line}.reported_value") == value
      if is_saved { expect value == "200.00" }
    }
  })
}
