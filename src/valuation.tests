import server/scenarios { move_clock }
import ./scenes { expect_refusal, Office, open_office, with_server }

with scenarios

test "a date may be tomorrow in UTC, and no later" {
  for (now, tomorrow, day_after) in [
    ("2027-01-07T00:00:00Z", "2027-01-08", "2027-01-09"),
    ("2027-01-07T23:59:59.999Z", "2027-01-08", "2027-01-09"),
    ("2026-12-31T12:00:00Z", "2027-01-01", "2027-01-02"),
    ("2028-02-28T12:00:00Z", "2028-02-29", "2028-03-01"),
  ] {
    moment = time.parse(now) else panic("it's a time")
    expect not is_too_far_ahead(Date.parse(tomorrow), moment)
    expect is_too_far_ahead(Date.parse(day_after), moment)
  }
}

// A scene begins on 2027-03-01.
const bad_dates: [Str] = [
  `"2026-02-30"`,
  `"11/30/2026"`,
  `"2999-01-01"`,
  `"2027-03-03"`,
  `"2026-1-5"`,
  `"20261130"`,
  `"2026-11-30T00:00:00Z"`,
  `" 2026-11-30"`,
  `""`,
  `20261130`,
  `{"year":2025}`,
  `{"year":2026,"month":11,"day":30}`,
]

test "a date that's unreal, in another form or too far ahead gets 400 naming its field" {
  with_server(() => {
    office = open_office()
    Office { admin, carrier_id, acme, .. } = office
    path = office.add_claim("WC-1", 65_000)
    expect admin.patch(path, `{"valued_on":"2027-03-02"}`).status() == 200
    script = office.script()
    before = office.worksheet().body
    for date in bad_dates {
      fields = "\"reported_value\":1,\"valued_on\":{date}"
      new_claim = "\{\"carrier_id\":\"{carrier_id}\",\"number\":\"WC-2\",\"year\":2024,{fields}}"
      for reply in [
        admin.post("{acme}/claims", new_claim),
        admin.patch(path, "\{{fields}}"),
        script.post("/revisions", "\{\"number\":\"WC-1\",{fields}}"),
      ] {
        expect_refusal(reply, "valued_on")
      }
    }

    expect office.worksheet().body == before
  })
}

test "a revision's date is checked before its claim is looked for" {
  with_server(() => {
    office = open_office()
    _ = office.enter_one_claim()
    expect_refusal(scenes.revise_on(office.script(), "WC-9", 1, "2999-01-01"), "valued_on")
  })
}

test "a claim can still be corrected after the clock is set back past its date" {
  with_server(() => {
    office = open_office()
    path = office.add_claim("WC-1", 65_000)
    expect office.admin.patch(path, `{"valued_on":"2027-03-02"}`).status() == 200
    move_clock(-48h)
    expect office.admin.patch(path, `{"year":2025}`).text_at("valued_on") == "2027-03-02"
  })
}
