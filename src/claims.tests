import tasks
import server/scenarios
import ./scenes { add_carrier, add_employer, claim_of, Office, open_office, with_server }

with scenarios

test "a rater enters, corrects and removes a claim" {
  with_server(() => {
    office = open_office()
    Office { admin, acme, .. } = office
    path = office.add_claim("WC-1", 4_000)
    expect admin.patch(path, `{"reported_value":4500.25}`).status() == 200
    expect admin.patch(path, `{"year":2025}`).json_at("reported_value") == "4500.25"
    for bad in [
      `{"reported_value":-1}`,
      `{"reported_value":1.005}`,
      `{"carrier_id":"x"}`,
      `{"number":"WC 1"}`,
    ] {
      expect admin.patch(path, bad).status() == 400
    }

    expect admin.get("{acme}/claims").int_at("items.0.year") == 2025
    expect admin.delete(path).status() == 204
    expect admin.patch(path, `{"year":2024}`).status() == 404
    expect admin.get("{acme}/claims").int_at("items.size") == 0
  })
}

test "a rater gives a claim a date, keeps it, moves it back and clears it" {
  with_server(() => {
    office = open_office()
    Office { admin, carrier_id, acme, .. } = office
    expect admin.post("{acme}/claims", claim_of(carrier_id, "WC-1", 1)).json_at("valued_on")
      == "null"

    dated = claim_of(carrier_id, "WC-2", 1).replace("}", `,"valued_on":"2026-12-15"}`)
    added = admin.post("{acme}/claims", dated)
    expect added.text_at("valued_on") == "2026-12-15"
    for (change, date) in [
      (`{"year":2025}`, `"2026-12-15"`),
      (`{"valued_on":"2026-09-30"}`, `"2026-09-30"`),
      (`{"valued_on":null}`, "null"),
    ] {
      expect admin.patch("{acme}/claims/{added.text_at("id")}", change).json_at("valued_on") == date
      expect admin.get("{acme}/claims").json_at("items.1.valued_on") == date
    }
  })
}

test "a carrier's claim number can be entered only once, for any employer" {
  with_server(() => {
    office = open_office()
    Office { admin, plan_id, carrier_id, acme } = office
    _ = office.add_claim("WC-1", 4_000)
    bolt = add_employer(admin, "Bolt", plan_id)
    expect admin.post("{acme}/claims", claim_of(carrier_id, "wc-1", 1)).status() == 409
    expect admin.post("{bolt}/claims", claim_of(carrier_id, "WC-1", 1)).status() == 409
    expect admin.patch(office.add_claim("WC-2", 1), `{"number":"WC-1"}`).status() == 409
    expect admin.post("{acme}/claims", claim_of(add_carrier(admin, "Other"), "WC-1", 1)).status()
      == 201
  })
}

test "when the same claim is entered twice at once, it's saved once" {
  with_server(() => {
    Office { admin, carrier_id, acme, .. } = open_office()
    body = claim_of(carrier_id, "WC-1", 4_000)
    statuses =
      simulate(only: [], () => tasks.map_index(2, _ => admin.post("{acme}/claims", body).status()))
    expect statuses.sorted() == [201, 409]
  })
}
