// Runs generated edits on both the server and a plain model of SPEC.md and NOTES.md, which shares
// no code with it. This covers what the proofs leave out: that each route saves what it was sent,
// and the cache, the events and the CSV.
import csv
import json
import server/scenarios { Reply, TestClient, kill, start }
import ./scenes {
  add_carrier, add_employer, add_key, add_plan, log_in, payroll_of, script_with, watch, with_server,
}

with scenarios

// There are two employers, plans, carriers and claim numbers, so that edits overlap.
type Which = Int where 0 <= it <= 1
type Year = Int where 2022 <= it <= 2026
type Cents = Int where 0 <= it <= 5_000_000
type Thousands = Int where 0 <= it <= 9_000
type Share = Int where 0 <= it <= 10_000   // in ten-thousandths
type Maximum = Int where 100 <= it <= 150  // in hundredths

type Spelling = Int where 0 <= it <= 3  // in `carrier_names`
const carrier_names: [Str] = ["Carrier A", "Carrier B", "Carrier C", "CARRIER A"]

type Code = Int where 0 <= it <= 3  // in `class_codes`, where all but C1 are one class
const class_codes: [Str] = ["C0", "C1", "0C0", "00C0"]

type Month = Int where 10 <= it <= 12  // A claim is valued on its first day, in 2026.
type Age = Int where 0 <= it <= 2      // how many versions behind a rater's copy is

type Edit =
  | put_payroll(employer: Which, year: Year, code: Code, payroll: Thousands)
  | remove_payroll(employer: Which, year: Year, code: Code)
  | add_claim(
    employer: Which,
    carrier: Which,
    number: Which,
    year: Year,
    value: Cents,
    month: Month?,
  )
  | correct_claim(at: Which, carrier: Which, number: Which, year: Year)
  | revalue_claim(at: Which, value: Cents, age: Age?)
  | date_claim(at: Which, month: Month?)
  | mark_claim(at: Which, medical_only: Bool?)
  | remove_claim(at: Which)
  | revise(carrier: Which, number: Which, value: Cents, month: Month?, medical_only: Bool?)
  | resend(at: Which, value: Cents)  // a revision with the date that the claim has
  | move_period(employer: Which, first_year: Year)
  | switch_plan(employer: Which, plan: Which)
  | move_split(plan: Which, split_point: Cents)
  | set_limit(plan: Which, limit: Cents?)
  | set_share(plan: Which, share: Share?)
  | set_maximums(plan: Which, first: Maximum?, second: Maximum?)
  | rename(carrier: Which, name: Spelling)
  | crash

type Edits = List<Edit> where it.size <= 12

data ModelRow { employer: Int, year: Int, code: Code, dollars: Int }

data ModelClaim {
  id: Text,
  employer: Int,
  carrier: Int,
  number: Int,
  year: Int,
  cents: Int,
  month: Int?,
  medical_only: Bool = false,
}

data ModelPlan {
  split_point: Int = 1_500_000,
  limit: Int? = none,
  share: Int? = none,
  maximums: List<Int?> = [none, none],
}

data Model {
  settings: List<ModelPlan> = [ModelPlan {}, ModelPlan {}],
  plans: List<Int> = [0, 0],
  first_years: List<Int> = [2023, 2023],
  names: List<Text> = ["Carrier A", "Carrier B"],
  payroll: List<ModelRow> = [],
  claims: List<ModelClaim> = [],
  corrected: Set<Text> = Set(),      // the ids of claims that refuse a revision with their own date
  versions: Map<Text, Int> = Map(),  // by each claim's id
}

data Server {
  rater: TestClient,
  plan_ids: List<Text>,
  employer_paths: List<Text>,
  carrier_ids: List<Text>,
  scripts: List<TestClient>,
}

fn set_up() -> Server {
  rater = log_in("admin")
  plan_ids: List<Text> = [add_plan(rater), add_plan(rater)]
  carrier_ids: List<Text> = [add_carrier(rater, "Carrier A"), add_carrier(rater, "Carrier B")]
  Server {
    rater,
    plan_ids,
    employer_paths: [
      add_employer(rater, "Acme", plan_ids[0]),
      add_employer(rater, "Bolt", plan_ids[0]),
    ],
    carrier_ids,
    scripts: carrier_ids.map(id => script_with(add_key(rater, id))),
  }
}

fn in_dollars(cents: Int) -> Text { "{cents / 100}.{(cents % 100).zero_pad(2)}" }

fn date_in(month: Int?) -> Text? { month.map(number => "2026-{number}-01") }

fn as_json(text: Text?) -> Text { text.map(it => json.quote(it)) else "null" }

fn date_json(month: Int?) -> Text { as_json(date_in(month)) }

fn two_places(units: Int?) -> Text? { units.map(it => in_dollars(it)) }

fn four_places(units: Int?) -> Text? {
  units.map(it => "{it / 10_000}.{(it % 10_000).zero_pad(4)}")
}

// Millionths of a dollar, with any fraction of a cent.
fn in_full(millionths: Int) -> Text {
  fraction = ".{(millionths % 10_000).zero_pad(4)}".trim_chars("0")
  "{in_dollars(millionths / 10_000)}{fraction[1..]}"
}

// Sends one of a plan's settings, or null, and returns the status.
fn Server.set(self, plan: Int, field: Str, value: Text?) -> Int {
  @rater.patch("/plans/{@plan_ids[plan]}", "\{\"{field}\":{as_json(value)}}").status()
}

fn Model.find_claim(self, carrier: Int, number: Int) -> Int? {
  @claims.find_where(it => it.carrier == carrier and it.number == number)
}

fn Model.version_of(self, row: ModelClaim) -> Int { @versions.get(row.id) else 1 }

// Makes the edit in both, and expects the server to refuse just what the model does.
fn Model.apply(edit self, server: Server, change: Edit) {
  Server { rater, plan_ids, employer_paths, carrier_ids, scripts } = server
  match change {
    :put_payroll(employer, year, code, thousands) => {
      path = "{employer_paths[employer]}/payroll/{year}/{class_codes[code].lower_ascii()}"
      is_taken = code != 1 and @payroll.any(it => {
        (it.employer, it.year) == (employer, year) and it.code != 1 and it.code != code
      })

      expect rater.put(path, payroll_of(thousands * 1_000)).status()
        == if is_taken { 409 } else { 200 }
      if is_taken { return }
      @payroll.retain(it => (it.employer, it.year, it.code) != (employer, year, code))
      @payroll.push(ModelRow { employer, year, code, dollars: thousands * 1_000 })
      @payroll.sort_by(it => (it.year, class_codes[it.code]))
    }
    :remove_payroll(employer, year, code) => {
      rows = @payroll.size
      @payroll.retain(it => (it.employer, it.year, it.code) != (employer, year, code))
      expect rater.delete(
        "{employer_paths[employer]}/payroll/{year}/{class_codes[code].lower_ascii()}"
      ).status() == if @payroll.size < rows { 204 } else { 404 }
    }
    :add_claim(employer, carrier, number, year, cents, month) => {
      body = json.object()
        .put("carrier_id", carrier_ids[carrier])
        .put("number", "WC-{number}")
        .put("year", year)
        .put("reported_value", in_dollars(cents))
        .put("valued_on", date_in(month))
        .finish()
      reply = rater.post("{employer_paths[employer]}/claims", body)
      is_free = @find_claim(carrier, number) is none
      expect reply.status() == if is_free { 201 } else { 409 }
      if is_free {
        @claims.push(ModelClaim {
          id: reply.text_at("id"),
          employer,
          carrier,
          number,
          year,
          cents,
          month,
        })
      }
    }
    :correct_claim(at, carrier, number, year) => if at < @claims.size {
      path = "{employer_paths[@claims[at].employer]}/claims/{@claims[at].id}"
      body = json.object()
        .put("carrier_id", carrier_ids[carrier])
        .put("number", "WC-{number}")
        .put("year", year)
        .finish()
      is_free = (@find_claim(carrier, number) else at) == at
      expect rater.patch(path, body).status() == if is_free { 200 } else { 409 }
      if is_free {
        @claims[at] = ModelClaim { ..@claims[at], carrier, number, year }
      }
    }
    :revalue_claim(at, cents, age) => if at < @claims.size {
      path = "{employer_paths[@claims[at].employer]}/claims/{@claims[at].id}"
      body = json.object()
        .put("reported_value", in_dollars(cents))
        .put("version", age.map(behind => @version_of(@claims[at]) - behind))
        .finish()
      is_current = (age else 0) == 0
      expect rater.patch(path, body).status() == if is_current { 200 } else { 409 }
      if is_current { @claims[at].cents = cents }
    }
    :date_claim(at, month) => if at < @claims.size {
      path = "{employer_paths[@claims[at].employer]}/claims/{@claims[at].id}"
      expect rater.patch(path, "\{\"valued_on\":{date_json(month)}}").status() == 200
      @claims[at].month = month
    }
    :mark_claim(at, medical_only) => if at < @claims.size {
      path = "{employer_paths[@claims[at].employer]}/claims/{@claims[at].id}"
      expect rater.patch(path, "\{\"medical_only\":{json.encode(medical_only)}}").status() == 200
      @claims[at].medical_only = medical_only == true
    }
    :remove_claim(at) => if at < @claims.size {
      removed = @claims.remove(at)
      expect rater.delete("{employer_paths[removed.employer]}/claims/{removed.id}").status() == 204
    }
    :revise(carrier, number, cents, month, medical_only) => {
      body = json.object()
        .put("number", "wc-{number}")
        .put("reported_value", in_dollars(cents))
        .put("valued_on", date_in(month))
        .put("medical_only", medical_only)
        .finish()
      status = scripts[carrier].post("/revisions", body).status()
      match @find_claim(carrier, number) {
        none => { expect status == 404 }
        some(at) if (month else 12) < (@claims[at].month else 10) => { expect status == 409 }
        some(at)
            if month is not none
              and month == @claims[at].month
              and @corrected.has(@claims[at].id) => {
          expect status == 409
        }
        some(at) => {
          expect status == 200
          @claims[at].cents = cents
          if month is not none { @claims[at].month = month }
          if medical_only is some(mark) { @claims[at].medical_only = mark }
        }
      }
    }
    :resend(at, cents) => if at < @claims.size {
      ModelClaim { carrier, number, month, .. } = @claims[at]
      @apply(server, :revise(carrier, number, cents, month, false))
    }
    :move_period(employer, year) => {
      expect rater.patch(employer_paths[employer], json.object().put("first_year", year).finish())
          .status()
        == 200
      @first_years[employer] = year
    }
    :switch_plan(employer, plan) => {
      expect rater.patch(
        employer_paths[employer],
        json.object().put("plan_id", plan_ids[plan]).finish(),
      ).status() == 200
      @plans[employer] = plan
    }
    :move_split(plan, cents) => {
      fits = cents <= (@settings[plan].limit else cents)
      expect server.set(plan, "split_point", in_dollars(cents)) == if fits { 200 } else { 400 }
      if fits { @settings[plan].split_point = cents }
    }
    :set_limit(plan, limit) => {
      fits = not (limit is some(cents) and cents < @settings[plan].split_point)
      expect server.set(plan, "loss_limit", two_places(limit)) == if fits { 200 } else { 400 }
      if fits { @settings[plan].limit = limit }
    }
    :set_share(plan, share) => {
      expect server.set(plan, "medical_only_share", four_places(share)) == 200
      @settings[plan].share = share
    }
    :set_maximums(plan, first, second) => {
      whole = scenes.plan_with_maximums(as_json(two_places(first)), as_json(two_places(second)))
      bands =
        json.object().put("bands", json.parse(whole).at("bands").decode<json.RawJson>()).finish()
      expect rater.patch("/plans/{plan_ids[plan]}", bands).status() == 200
      @settings[plan].maximums = [first, second]
    }
    :rename(carrier, spelling) => {
      name = carrier_names[spelling]
      is_free = not name.equals_no_case_ascii(@names[1 - carrier])
      expect scenes.rename_carrier(rater, carrier_ids[carrier], name).status()
        == if is_free { 200 } else { 409 }
      if is_free { @names[carrier] = name }
    }
    :crash => {
      kill()
      start([])
    }
  }
}

// What follows from an edit that altered a claim, whichever edit it was.
fn Model.note_changes(edit self, before: Model, change: Edit) {
  is_report = change is :resend(_, _) | :revise(_, _, _, some(_), _)
  for row in @claims {
    was = before.claims.first_where(it => it.id == row.id) else continue
    if row != was { @versions[row.id] = before.version_of(was) + 1 }
    if row.month != was.month {
      _ = @corrected.swap_remove(row.id)
    } else if not is_report and (row.cents, row.medical_only) != (was.cents, was.medical_only) {
      @corrected.add(row.id)
    }
  }
}

// All that's behind one employer's worksheet.
data Figures {
  plan: Int,
  settings: ModelPlan,
  first_year: Int,
  payroll: List<ModelRow>,
  claims: List<ModelClaim>,
  carrier_names: Map<Int, Text>,  // of those claims alone
}

fn Model.figures_of(self, employer: Int) -> Figures {
  claims = @claims.filter(it => it.employer == employer)
  Figures {
    plan: @plans[employer],
    settings: @settings[@plans[employer]],
    first_year: @first_years[employer],
    payroll: @payroll.filter(it => it.employer == employer),
    carrier_names: Map.of(claims, it => (it.carrier, @names[it.carrier])),
    claims,
  }
}

// A claim's counted primary and excess, in millionths of a dollar.
fn ModelPlan.counted(self, row: ModelClaim) -> (Int, Int) {
  var cents = row.cents, share = 10_000
  if @limit is some(limit) and cents > limit { cents = limit }
  if row.medical_only and @share is some(set) { share = set }
  if cents <= @split_point { return (cents * share, 0) }
  (@split_point * share, (cents - @split_point) * share)
}

// `payroll_of` and `sample_plan` have the rates and the bands. Amounts are in millionths of a
// dollar.
fn band_of(expected: Int) -> Which {
  if expected < 50_000_000_000 { 0 } else { 1 }
}

// In hundredths, before any maximum.
fn mod_for(expected: Int, primary: Int, excess: Int) -> Int? {
  if expected == 0 { return none }
  (percent, ballast) = [(5, 20_000_000_000), (10, 25_000_000_000)][band_of(expected)]
  hundredfold = 100 * (primary + ballast) + percent * excess + (100 - percent) * (expected * 6 / 10)
  (hundredths, left) = (hundredfold / (expected + ballast), hundredfold % (expected + ballast))
  if 2 * left >= expected + ballast { hundredths + 1 } else { hundredths }
}

// Expects the JSON and the CSV to have just these figures.
fn Figures.expect_in(self, sheet: Reply, file: Reply) {
  ModelPlan { split_point, limit, share, maximums } = @settings
  payroll = @payroll.filter(it => @first_year <= it.year < @first_year + 3)
  claims = @claims.filter(it => @first_year <= it.year < @first_year + 3).sorted_by(it => it.year)
  expect sheet.int_at("payroll.size") == payroll.size and sheet.int_at("claims.size") == claims.size
  expect sheet.int_at("payroll_rows_outside_period") == @payroll.size - payroll.size
  expect sheet.int_at("claims_outside_period") == @claims.size - claims.size

  var csv_lines = List<Text>()
  for at, row in payroll {
    code = class_codes[row.code]
    expect sheet.text_at("payroll.{at}.class_code") == code
    expect sheet.text_at("payroll.{at}.payroll") == "{row.dollars}.00"
    losses = [10, 4, 6].map(tenths => in_dollars(row.dollars * tenths / 10))
    csv_lines.push("{row.year},{code},{row.dollars}.00,1.0000,0.4000,{losses.join(",")},,")
  }

  for at, row in claims {
    expect sheet.text_at("claims.{at}.id") == row.id
    expect sheet.text_at("claims.{at}.reported_value") == in_dollars(row.cents)
    expect sheet.json_at("claims.{at}.valued_on") == date_json(row.month)
    parts = [row.cents, min(row.cents, split_point), max(row.cents - split_point, 0)].map(
      cents => in_dollars(cents)
    )
    date = date_in(row.month) else ""
    carrier = @carrier_names.get(row.carrier) else panic("each claim's carrier is listed")
    expect sheet.text_at("claims.{at}.carrier") == carrier
    reported = "{row.year},WC-{row.number},{parts.join(",")},{carrier},{date}"
    (primary, excess) = @settings.counted(row)
    expect sheet.json_at("claims.{at}.medical_only") == "{row.medical_only}"
    expect sheet.text_at("claims.{at}.counted_primary") == in_full(primary)
    expect sheet.text_at("claims.{at}.counted_excess") == in_full(excess)
    mark = if row.medical_only { "yes" } else { "no" }
    csv_lines.push("{reported},{mark},{in_full(primary)},{in_full(excess)}")
  }

  expected = payroll.sum(it => it.dollars) * 10_000
  counted = claims.map(it => @settings.counted(it))
  before = mod_for(expected, counted.sum(it => it.0), counted.sum(it => it.1))
  maximum = maximums[band_of(expected)]
  mod = two_places(
    if before is some(high) and maximum is some(most) and high > most { maximum } else { before }
  )
  expect sheet.json_at("mod") == as_json(mod)

  rows = csv.rows(file.body, ',')
  for (field, label, figure) in [
    ("loss_limit", "Loss limit", two_places(limit)),
    ("medical_only_share", "Medical-only share", four_places(share)),
    ("mod_before_maximum", "Mod before maximum", two_places(before)),
    ("max_mod", "Maximum mod", two_places(maximum)),
  ] {
    expect sheet.json_at(field) == as_json(figure)
    expect rows.any(cells => cells[0] == label and cells[2] == (figure else "none"))
  }

  expect rows.filter(cells => cells[0].to_int() is not none).map(cells => cells.join(","))
    == csv_lines
  expect rows[rows.size - 1][2] == (mod else "none: no losses are expected")

  var unpaid = List<Text>()
  for year in @first_year..@first_year + 3 {
    if @payroll.filter(it => it.year == year).sum(it => it.dollars) == 0 { unpaid.push("{year}") }
  }

  expect sheet.json_at("years_without_payroll") == "[{unpaid.join(",")}]"
  expect rows[rows.size - 2][2] == if unpaid.is_empty() { "none" } else { unpaid.join(", ") }
}

// So that even a short list of edits has something to change.
const opening: [Edit] = [
  :put_payroll(0, 2023, 0, 2_500),
  :put_payroll(1, 2025, 0, 7_500),
  :add_claim(0, 0, 0, 2025, 2_000_050, 11),
  :add_claim(1, 1, 0, 2023, 400_000, none),
  :mark_claim(0, true),
]

fn check_against_model(edits: [Edit]) {
  with_server(() => {
    server = set_up()
    Server { rater, employer_paths, .. } = server
    var model = Model {}
    for change in opening.list() + edits {
      before = copy model
      streams = employer_paths.map(path => watch(rater, path))
      model.apply(server, change)
      model.note_changes(before, change)
      for employer, path in employer_paths {
        figures = model.figures_of(employer)
        figures.expect_in(rater.get("{path}/worksheet"), rater.get("{path}/worksheet.csv"))
        listed = rater.get("{path}/claims")
        for at, row in figures.claims {
          expect listed.int_at("items.{at}.version") == model.version_of(row)
        }

        if change is :crash { continue }
        has_changed = figures != before.figures_of(employer)
        expect streams[employer].read_for(2s).size == if has_changed { 1 } else { 0 }
        streams[employer].close()
      }
    }
  })
}

test "after any edits, each worksheet, its CSV and its events agree with the model" (edits: Edits) {
  set_time_limit(5m)
  check_against_model(edits)
}

// Edits to the first claim alone, since those above seldom change one claim several times.
type ClaimEdit =
  | revise(value: Cents, month: Month?, medical_only: Bool?)
  | resend(value: Cents)
  | revalue(value: Cents, age: Age?)
  | date(month: Month?)
  | mark(medical_only: Bool?)

type ClaimEdits = List<ClaimEdit> where it.size <= 12

test "after any edits to one claim, the server agrees with the model" (edits: ClaimEdits) {
  set_time_limit(5m)
  check_against_model(edits.map(change => match change {
    :revise(cents, month, medical_only) => Edit.revise(0, 0, cents, month, medical_only)
    :resend(cents) => Edit.resend(0, cents)
    :revalue(cents, age) => Edit.revalue_claim(0, cents, age)
    :date(month) => Edit.date_claim(0, month)
    :mark(medical_only) => Edit.mark_claim(0, medical_only)
  }))
}

test "each kind of edit agrees with the model" {
  check_against_model([
    :revise(0, 0, 1_500_001, none, none),
    :revise(0, 0, 7, 10, none),
    :revise(0, 0, 1_500_001, 12, none),
    :date_claim(0, 10),
    :revise(0, 0, 1_500_002, 10, none),
    :date_claim(0, none),
    :revise(0, 1, 1, none, none),
    :add_claim(0, 1, 0, 2024, 1, none),
    :add_claim(0, 1, 1, 2023, 1_500_000, 12),
    :correct_claim(0, 1, 0, 2024),
    :correct_claim(1, 0, 1, 2026),
    :crash,
    :revise(1, 0, 5, none, none),
    :revise(0, 1, 5, 11, none),
    :move_period(1, 2024),
    :move_split(1, 100),
    :switch_plan(0, 1),
    :move_split(0, 0),
    :remove_claim(0),
    :put_payroll(1, 2025, 0, 0),
    :remove_payroll(0, 2023, 1),
    :put_payroll(0, 2023, 2, 1),
    :remove_payroll(0, 2023, 0),
    :put_payroll(0, 2023, 3, 1),
  ])
}

test "each edit of a limit, a share, a maximum or a mark agrees with the model" {
  check_against_model([
    :set_share(0, 3_333),
    :revise(0, 0, 4_999_999, none, none),
    :set_limit(0, 1_499_999),
    :set_limit(0, 2_000_001),
    :move_split(0, 2_000_002),
    :move_split(0, 2_000_001),
    :revise(0, 0, 4_999_999, 10, false),
    :revise(0, 0, 4_999_999, 11, false),
    :set_maximums(0, 110, none),
    :crash,
    :revise(1, 0, 1, none, true),
    :mark_claim(1, none),
    :set_limit(0, none),
    :set_share(0, 10_000),
    :set_share(0, none),
    :set_maximums(1, 100, 100),
    :switch_plan(0, 1),
  ])
}

test "each kind of rename agrees with the model" {
  check_against_model([
    :rename(0, 0),
    :rename(0, 1),
    :rename(1, 3),
    :rename(0, 3),
    :add_claim(1, 0, 1, 2026, 1, none),
    :rename(0, 2),
    :rename(1, 0),
    :crash,
    :correct_claim(0, 1, 1, 2025),
    :rename(0, 1),
    :remove_claim(1),
    :rename(0, 2),
    :rename(1, 1),
  ])
}

test "each way to correct a claim, and to end that, agrees with the model" {
  check_against_model([
    :resend(0, 1),
    :revise(0, 0, 2, 12, none),
    :resend(0, 3),
    :revalue_claim(0, 3, none),
    :resend(0, 4),
    :revalue_claim(0, 5, none),
    :revalue_claim(0, 4, none),
    :correct_claim(0, 1, 1, 2024),
    :date_claim(0, 12),
    :resend(0, 4),
    :date_claim(0, none),
    :revalue_claim(0, 6, none),
    :date_claim(0, 12),
    :resend(0, 7),
    :revise(1, 1, 7, none, true),
    :crash,
    :resend(0, 7),
  ])
}
