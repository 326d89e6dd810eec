// These tests break each rule in `State.rules` on purpose. The routes never do, so nothing else
// would notice if a rule were weakened or removed.
import ./claim_edits
import ./samples { claim_row, exposure, office_state }

fn sample_state() -> State {
  var state = office_state()
  state.payroll.insert(("acme", 2023, "0"), exposure)
  state.claims.insert(("acme", "0"), claim_row("mutual", 0))
  state
}

// Saves `row` as the claim's next version, so that it's another rule that decides.
fn State.save_claim(edit self, employer_id: Str, id: Str, row: Claim) {
  version = (@claims.get((employer_id, id))?.version else 0) + 1
  claim_edits.save(edit self, employer_id, id, Claim { ..row, version })
}

// Returns the name or the message of the rule that this edit breaks.
fn broken_by(make_edit: fn(edit State)) -> Text? { broken_from(sample_state(), make_edit) }

fn broken_from(before: State, make_edit: fn(edit State)) -> Text? {
  now = time.parse("2027-01-07T00:00:00Z") else panic("it's a time")
  var after = copy before, tx = saved_state.fake_tx("ann", now)
  make_edit(edit after)
  saved_state.run_rules(before, after, edit tx)
  tx.broken_rule.map(rule => "{rule.text()}")
}

const same_version = "a change to an employer's figures raises its version"
const same_versions = "a change to a carrier raises its employers' versions"

test "a figure can't change unless its worksheet's version does" {
  expect broken_by(state => state.claims.remove(("acme", "0"))) == same_version
  expect broken_by(state => state.claims.insert(("acme", "1"), claim_row("mutual", 1)))
    == same_version
  expect broken_by(state => {
    _ = state.claims.update(("acme", "0"), it => {
      it.reported_value = 1
      it.version += 1
    })
  }) == same_version

  expect broken_by(state => state.payroll.remove(("acme", 2023, "0"))) == same_version
  expect broken_by(state => {
    _ = state.employers.update("acme", it => { it.first_year = 2024 })
  }) == same_version

  expect broken_by(state => {
    _ = state.plans.update("plan", it => { it.split_point = 1 })
  }) == "a change to a plan raises its version"

  expect broken_by(state => state.carriers.put("mutual", Carrier { name: "Other" }))
    == same_versions
  expect broken_by(state => state.save_carrier("mutual", Carrier { name: "Other" })) is none
  expect broken_by(state => state.save_claim("acme", "1", claim_row("mutual", 1))) is none
}

test "no row is left pointing at nothing" {
  expect broken_by(state => state.plans.remove("plan")) == "a change to a plan raises its version"
  expect broken_by(state => state.employers.remove("acme")) == same_version
  expect broken_by(state => state.carriers.remove("mutual")) == same_versions
  expect broken_by(state => state.payroll.insert(("unknown", 2023, "0"), exposure)) == same_version
  expect broken_by(state => state.claims.insert(("unknown", "1"), claim_row("mutual", 1)))
    == same_version
  expect broken_by(state => state.save_claim("acme", "1", claim_row("unknown", 1)))
    == "a claim's carrier exists"
  expect broken_by(state => {
    state.employers.insert("bolt", Employer { name: "Bolt", plan_id: "unknown", first_year: 2023 })
  }) == "an employer's plan exists"
}

const name_taken = "a carrier's new name is its own"

test "a new carrier can't have another's name" {
  expect broken_by(state => state.carriers.insert("new", Carrier { name: "Mutual Inc." })) is none
  expect broken_by(state => state.carriers.insert("new", Carrier { name: " mUTUAL " }))
    == name_taken
}

test "a carrier can't be renamed to another's name, even one that they already share" {
  var before = sample_state()
  before.carriers.insert("harbor", Carrier { name: "Harbor" })
  before.carriers.insert("twin", Carrier { name: "Mutual" })
  for (name, broken) in [
    ("Mutual West", none),
    ("HARBOR", some(name_taken)),
    ("MUTUAL", some(name_taken)),
  ] {
    expect broken_from(before, state => state.save_carrier("twin", Carrier { name })) == broken
  }
}

fn enter_payroll(edit state: State, year: Int, code: Str) {
  state.payroll.put(("acme", year, code), Exposure { ..exposure, payroll: 1 })
  state.mark_changed("acme")
}

test "a new payroll row can't be of another's class, though old ones may share one" {
  var before = sample_state()
  before.payroll.insert(("acme", 2024, "42"), exposure)
  before.payroll.insert(("acme", 2024, "0042"), exposure)
  expect broken_from(before, state => enter_payroll(edit state, 2024, "42")) is none
  expect broken_from(before, state => enter_payroll(edit state, 2025, "042")) is none
  expect broken_from(before, state => enter_payroll(edit state, 2024, "042"))
    == "a new payroll row's class is its own"
}

fn limit_losses(edit state: State, limit: Money) {
  _ = state.plans.update("plan", it => {
    it.loss_limit = limit
    it.version += 1
  })
}

test "no plan's loss limit is below its split point" {
  expect broken_by(state => limit_losses(edit state, 15_000)) is none
  expect broken_by(state => limit_losses(edit state, 14_999.99))
    == "a loss limit isn't below its split point"
}

fn date_claim(edit state: State, date: Str) {
  state.save_claim("acme", "0", Claim { ..claim_row("mutual", 0), valued_on: Date.parse(date) })
}

test "no claim is given a date after tomorrow" {
  expect broken_by(state => date_claim(edit state, "2027-01-08")) is none
  expect broken_by(state => date_claim(edit state, "2027-01-09"))
    == "a claim isn't dated after tomorrow"
}

test "no claim or new payroll row is given a year after next year, but one may keep it" {
  var before = sample_state()
  mistyped = Claim { ..claim_row("mutual", 1), year: 2042 }
  before.claims.insert(("acme", "1"), mistyped)
  before.payroll.insert(("acme", 2042, "0"), exposure)
  for (year, is_broken) in [(2028, false), (2029, true), (2042, false)] {
    row = Claim { ..mistyped, year: Year(year), reported_value: 1 }
    expect broken_from(before, state => state.save_claim("acme", "1", row))
      == if is_broken { "a claim isn't given a year after next year" } else { none }
    expect broken_from(before, state => enter_payroll(edit state, year, "0"))
      == if is_broken { "a new payroll row's year isn't after next year" } else { none }
  }
}

test "a claim's version starts at 1, and rises by one with each change" {
  for (number, version, is_broken) in [
    (0, 1, true),
    (0, 2, false),
    (0, 3, true),
    (1, 1, false),
    (1, 2, true),
  ] {
    row = Claim { ..claim_row("mutual", number), reported_value: 1, version }
    expect broken_by(state => {
      state.claims.put(("acme", "{number}"), row)
      state.mark_changed("acme")
    }) == if is_broken { "a claim's version counts its changes" } else { none }
  }
}

test "a correction stands until its claim's date changes, and no longer" {
  corrected = Claim {
    ..claim_row("mutual", 0),
    valued_on: Date.parse("2026-10-31"),
    is_corrected: true,
  }

  var before = sample_state()
  before.claims.put(("acme", "0"), corrected)
  for (date, is_corrected, is_broken) in [
    ("2026-10-31", true, false),
    ("2026-10-31", false, true),
    ("2026-11-30", true, true),
    ("2026-11-30", false, false),
  ] {
    row = Claim { ..corrected, valued_on: Date.parse(date), is_corrected }
    expect broken_from(before, state => state.save_claim("acme", "0", row))
      == if is_broken { "a correction stands until its claim's date changes" } else { none }
  }
}

fn fill_payroll(edit state: State, rows: Int) {
  for code in 1..rows { state.payroll.insert(("acme", 2023, "{code}"), exposure) }
  state.mark_changed("acme")
}

test "an employer has at most 5,000 payroll rows" {
  expect broken_by(state => fill_payroll(edit state, 5_000)) is none
  expect broken_by(state => fill_payroll(edit state, 5_001))
    == "An employer can have at most 5,000 payroll rows."
}

fn fill_claims(edit state: State, rows: Int) {
  for number in 1..rows {
    state.claims.insert(("acme", "{number}"), claim_row("mutual", number))
  }

  state.mark_changed("acme")
}

test "an employer has at most 50,000 claims" {
  set_time_limit(120s)
  expect broken_by(state => fill_claims(edit state, 50_000)) is none
  expect broken_by(state => fill_claims(edit state, 50_001))
    == "An employer can have at most 50,000 claims."
}
