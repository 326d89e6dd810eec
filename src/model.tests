// Runs generated edits on both the server and a plain model of SPEC.md and NOTES.md, which shares
// no code with it. This covers what the proofs leave out: that each route saves what it was sent,
// and the cache, the events and the CSV.
//
// `Server.send` makes an edit's request, `Model.apply` has the rules for it, and
// `Figures.expect_in` says what the worksheet should then show.
import csv
import json
import server/scenarios { Reply, TestClient, kill, start }
import ./scenes {
  add_carrier, add_employer, add_key, add_plan, log_in, payroll_of, script_with, watch, with_server,
}

with scenarios

// There are two employers, plans, carriers and claim numbers, so that edits overlap.
type Which = Int where 0 <= it <= 1
type Year = Int where 2022 <= it <= 2026
type Cents = Int where 0 <= it <= 5_000_000
type Thousands = Int where 0 <= it <= 9_000
type Share = Int where 0 <= it <= 10_000   // in ten-thousandths
type Maximum = Int where 100 <= it <= 150  // in hundredths

type Spelling = Int where 0 <= it <= 3  // in `carrier_names`
const carrier_names: [Str] = ["Carrier A", "Carrier B", "Carrier C", "CARRIER A"]

type Code = Int where 0 <= it <= 3  // in `class_codes`, where all but C1 are one class
const class_codes: [Str] = ["C0", "C1", "0C0", "00C0"]

type Month = Int where 10 <= it <= 12  // A claim is valued on its first day, in 2026.
type Age = Int where 0 <= it <= 2      // how many versions behind a rater's copy is

type Edit =
  | put_payroll(employer: Which, year: Year, code: Code, payroll: Thousands)
  | remove_payroll(employer: Which, year: Year, code: Code)
  | add_claim(
    employer: Which,
    carrier: Which,
    number: Which,
    year: Year,
    value: Cents,
    month: Month?,
  )
  | correct_claim(at: Which, carrier: Which, number: Which, year: Year)
  | revalue_claim(at: Which, value: Cents, age: Age?)
  | date_claim(at: Which, month: Month?)
  | mark_claim(at: Which, medical_only: Bool?)
  | remove_claim(at: Which)
  | revise(carrier: Which, number: Which, value: Cents, month: Month?, medical_only: Bool?)
  | resend(at: Which, value: Cents)  // a revision with the date that the claim has
  | move_period(employer: Which, first_year: Year)
  | switch_plan(employer: Which, plan: Which)
  | move_split(plan: Which, split_point: Cents)
  | set_limit(plan: Which, limit: Cents?)
  | set_share(plan: Which, share: Share?)
  | set_maximums(plan: Which, first: Maximum?, second: Maximum?)
  | rename(carrier: Which, name: Spelling)
  | crash

type Edits = List<Edit> where it.size <= 12

// The place in `Model.claims` of the claim that it's about, if it picks one that way.
fn Edit.claim_at(self) -> Which? {
  match self {
    :correct_claim(at, _, _, _)
      | :revalue_claim(at, _, _)
      | :date_claim(at, _)
      | :mark_claim(at, _)
      | :remove_claim(at)
      | :resend(at, _) => at
    else => none
  }
}

data ModelRow { employer: Int, year: Int, code: Code, dollars: Int }

data ModelClaim {
  id: Text,
  employer: Int,
  carrier: Which,
  number: Which,
  year: Int,
  cents: Int,
  month: Month?,
  medical_only: Bool = false,
  version: Int = 1,
  is_corrected: Bool = false,  // so it refuses a revision with its own date
}

fn ModelClaim.resent(self, cents: Cents) -> Edit {
  :revise(@carrier, @number, cents, @month, false)
}

data ModelPlan {
  split_point: Int = 1_500_000,
  limit: Int? = none,
  share: Int? = none,
  maximums: List<Int?> = [none, none],
}

data Model {
  settings: List<ModelPlan> = [ModelPlan {}, ModelPlan {}],
  plans: List<Int> = [0, 0],
  first_years: List<Int> = [2023, 2023],
  names: List<Text> = ["Carrier A", "Carrier B"],
  payroll: List<ModelRow> = [],
  claims: List<ModelClaim> = [],
}

fn in_dollars(cents: Int) -> Text { "{cents / 100}.{(cents % 100).zero_pad(2)}" }

fn date_in(month: Int?) -> Text? { month.map(number => "2026-{number}-01") }

fn as_json(text: Text?) -> Text { text.map(it => json.quote(it)) else "null" }

fn date_json(month: Int?) -> Text { as_json(date_in(month)) }

fn two_places(units: Int?) -> Text? { units.map(it => in_dollars(it)) }

fn four_places(units: Int?) -> Text? {
  units.map(it => "{it / 10_000}.{(it % 10_000).zero_pad(4)}")
}

// Millionths of a dollar, with any fraction of a cent.
fn in_full(millionths: Int) -> Text {
  fraction = ".{(millionths % 10_000).zero_pad(4)}".trim_chars("0")
  "{in_dollars(millionths / 10_000)}{fraction[1..]}"
}

data Server {
  rater: TestClient,
  plan_ids: List<Text>,
  employer_paths: List<Text>,
  carrier_ids: List<Text>,
  scripts: List<TestClient>,
}

fn set_up() -> Server {
  rater = log_in("admin")
  plan_ids: List<Text> = [add_plan(rater), add_plan(rater)]
  carrier_ids: List<Text> = [add_carrier(rater, "Carrier A"), add_carrier(rater, "Carrier B")]
  Server {
    rater,
    plan_ids,
    employer_paths: [
      add_employer(rater, "Acme", plan_ids[0]),
      add_employer(rater, "Bolt", plan_ids[0]),
    ],
    carrier_ids,
    scripts: carrier_ids.map(id => script_with(add_key(rater, id))),
  }
}

// Returns the reply, or none for a crash. `claims` are those that an edit's `at` counts in.
fn Server.send(self, change: Edit, claims: [ModelClaim]) -> Reply? {
  body = json.object()
  match change {
    :put_payroll(employer, year, code, thousands) =>
      @rater.put(@payroll_path(employer, year, code), payroll_of(thousands * 1_000))
    :remove_payroll(employer, year, code) => @rater.delete(@payroll_path(employer, year, code))
    :add_claim(employer, carrier, number, year, cents, month) => {
      fields = @naming(carrier, number, year)
        .put("reported_value", in_dollars(cents))
        .put("valued_on", date_in(month))
      @rater.post("{@employer_paths[employer]}/claims", fields.finish())
    }
    :correct_claim(at, carrier, number, year) =>
      @patch(@claim_path(claims[at]), @naming(carrier, number, year))
    :revalue_claim(at, cents, age) => {
      version = age.map(behind => claims[at].version - behind)
      @patch(
        @claim_path(claims[at]),
        body.put("reported_value", in_dollars(cents)).put("version", version),
      )
    }
    :date_claim(at, month) => @patch(@claim_path(claims[at]), body.put("valued_on", date_in(month)))
    :mark_claim(at, mark) => @patch(@claim_path(claims[at]), body.put("medical_only", mark))
    :remove_claim(at) => @rater.delete(@claim_path(claims[at]))
    :revise(carrier, number, cents, month, mark) => {
      fields = body
        .put("number", "wc-{number}")
        .put("reported_value", in_dollars(cents))
        .put("valued_on", date_in(month))
        .put("medical_only", mark)
      @scripts[carrier].post("/revisions", fields.finish())
    }
    :resend(at, cents) => @send(claims[at].resent(cents), claims)
    :move_period(employer, year) => @patch(@employer_paths[employer], body.put("first_year", year))
    :switch_plan(employer, plan) =>
      @patch(@employer_paths[employer], body.put("plan_id", @plan_ids[plan]))
    :move_split(plan, cents) => @patch_plan(plan, body.put("split_point", in_dollars(cents)))
    :set_limit(plan, limit) => @patch_plan(plan, body.put("loss_limit", two_places(limit)))
    :set_share(plan, share) => @patch_plan(plan, body.put("medical_only_share", four_places(share)))
    :set_maximums(plan, first, second) =>
      @patch_plan(plan, body.put("bands", bands_with(first, second)))
    :rename(carrier, name) =>
      scenes.rename_carrier(@rater, @carrier_ids[carrier], carrier_names[name])
    :crash => {
      kill()
      start([])
      none
    }
  }
}

fn Server.patch(self, path: Str, take body: json.Writer) -> Reply {
  @rater.patch(path, body.finish())
}

fn Server.patch_plan(self, plan: Which, take body: json.Writer) -> Reply {
  @patch("/plans/{@plan_ids[plan]}", body)
}

fn Server.payroll_path(self, employer: Which, year: Year, code: Code) -> Text {
  "{@employer_paths[employer]}/payroll/{year}/{class_codes[code].lower_ascii()}"
}

fn Server.claim_path(self, row: ModelClaim) -> Text {
  "{@employer_paths[row.employer]}/claims/{row.id}"
}

// The start of a claim's body.
fn Server.naming(self, carrier: Which, number: Which, year: Year) -> json.Writer {
  json.object()
    .put("carrier_id", @carrier_ids[carrier])
    .put("number", "WC-{number}")
    .put("year", year)
}

fn bands_with(first: Maximum?, second: Maximum?) -> json.RawJson {
  plan = scenes.plan_with_maximums(as_json(two_places(first)), as_json(two_places(second)))
  json.parse(plan).at("bands").decode<json.RawJson>()
}

// Makes the edit unless it should be refused. Returns the status that it should get, or none for a
// crash. `new_id` is for a claim that it adds.
fn Model.apply(edit self, change: Edit, new_id: Str) -> Int? {
  match change {
    :put_payroll(employer, year, code, thousands) =>
      @put_payroll(ModelRow { employer, year, code, dollars: thousands * 1_000 })
    :remove_payroll(employer, year, code) => @remove_payroll(employer, year, code)
    :add_claim(employer, carrier, number, year, cents, month) =>
      @add_claim(ModelClaim { id: new_id, employer, carrier, number, year, cents, month })
    :correct_claim(at, carrier, number, year) =>
      @change_claim(at, ModelClaim { ..@claims[at], carrier, number, year })
    :revalue_claim(_, _, some(age)) if age > 0 => 409
    :revalue_claim(at, cents, _) => @change_claim(at, ModelClaim { ..@claims[at], cents })
    :date_claim(at, month) => @change_claim(at, ModelClaim { ..@claims[at], month })
    :mark_claim(at, mark) =>
      @change_claim(at, ModelClaim { ..@claims[at], medical_only: mark == true })
    :remove_claim(at) => {
      _ = @claims.remove(at)
      204
    }
    :revise(carrier, number, cents, month, mark) => @revise(carrier, number, cents, month, mark)
    :resend(at, cents) => @apply(@claims[at].resent(cents), new_id)
    :move_period(employer, year) => {
      @first_years[employer] = year
      200
    }
    :switch_plan(employer, plan) => {
      @plans[employer] = plan
      200
    }
    :move_split(plan, split_point) =>
      @change_plan(plan, ModelPlan { ..@settings[plan], split_point })
    :set_limit(plan, limit) => @change_plan(plan, ModelPlan { ..@settings[plan], limit })
    :set_share(plan, share) => @change_plan(plan, ModelPlan { ..@settings[plan], share })
    :set_maximums(plan, first, second) =>
      @change_plan(plan, ModelPlan { ..@settings[plan], maximums: [first, second] })
    :rename(carrier, name) => @rename(carrier, carrier_names[name])
    :crash => none
  }
}

fn Model.put_payroll(edit self, row: ModelRow) -> Int {
  is_taken = row.code != 1 and @payroll.any(it => {
    (it.employer, it.year) == (row.employer, row.year) and it.code != 1 and it.code != row.code
  })

  if is_taken { return 409 }
  _ = @remove_payroll(row.employer, row.year, row.code)
  @payroll.push(row)
  @payroll.sort_by(it => (it.year, class_codes[it.code]))
  200
}

fn Model.remove_payroll(edit self, employer: Int, year: Int, code: Code) -> Int {
  at = @payroll.find_where(it => (it.employer, it.year, it.code) == (employer, year, code))
    else return 404
  _ = @payroll.remove(at)
  204
}

fn Model.find_claim(self, carrier: Int, number: Int) -> Int? {
  @claims.find_where(it => it.carrier == carrier and it.number == number)
}

fn Model.add_claim(edit self, row: ModelClaim) -> Int {
  if @find_claim(row.carrier, row.number) is not none { return 409 }
  @claims.push(row)
  201
}

// `is_report` says that it's a revision with a date, which is never a correction.
fn Model.change_claim(edit self, at: Int, take row: ModelClaim, is_report: Bool = false) -> Int {
  if @find_claim(row.carrier, row.number) is some(holder) and holder != at { return 409 }
  was = @claims[at]
  if row != was { row.version += 1 }
  if row.month != was.month {
    row.is_corrected = false
  } else if not is_report and (row.cents, row.medical_only) != (was.cents, was.medical_only) {
    row.is_corrected = true
  }

  @claims[at] = row
  200
}

fn Model.revise(
  edit self,
  carrier: Int,
  number: Int,
  cents: Int,
  month: Month?,
  mark: Bool?,
) -> Int {
  at = @find_claim(carrier, number) else return 404
  was = @claims[at]

  // It can be out of date only if it and the claim both have a date.
  if month is some(sent) and was.month is some(saved) {
    if sent < saved or (sent == saved and was.is_corrected) { return 409 }
  }

  row = ModelClaim {
    ..was,
    cents,
    month: month else was.month,
    medical_only: mark else was.medical_only,
  }

  @change_claim(at, row, is_report: month is not none)
}

fn Model.change_plan(edit self, plan: Which, changed: ModelPlan) -> Int {
  if changed.limit is some(limit) and limit < changed.split_point { return 400 }
  @settings[plan] = changed
  200
}

fn Model.rename(edit self, carrier: Which, name: Str) -> Int {
  if name.equals_no_case_ascii(@names[1 - carrier]) { return 409 }
  @names[carrier] = name
  200
}

// All that's behind one employer's worksheet.
data Figures {
  plan: Int,
  settings: ModelPlan,
  first_year: Int,
  payroll: List<ModelRow>,
  claims: List<ModelClaim>,
  carrier_names: Map<Int, Text>,  // of those claims alone
}

fn Model.figures_of(self, employer: Int) -> Figures {
  claims = @claims.filter(it => it.employer == employer)
  Figures {
    plan: @plans[employer],
    settings: @settings[@plans[employer]],
    first_year: @first_years[employer],
    payroll: @payroll.filter(it => it.employer == employer),
    carrier_names: Map.of(claims, it => (it.carrier, @names[it.carrier])),
    claims,
  }
}

// A claim's counted primary and excess, in millionths of a dollar.
fn ModelPlan.counted(self, row: ModelClaim) -> (Int, Int) {
  var cents = row.cents, share = 10_000
  if @limit is some(limit) and cents > limit { cents = limit }
  if row.medical_only and @share is some(set) { share = set }
  if cents <= @split_point { return (cents * share, 0) }
  (@split_point * share, (cents - @split_point) * share)
}

// `payroll_of` and `sample_plan` have the rates and the bands. Amounts are in millionths of a
// dollar.
fn band_of(expected: Int) -> Which {
  if expected < 50_000_000_000 { 0 } else { 1 }
}

// In hundredths, before any maximum.
fn mod_for(expected: Int, primary: Int, excess: Int) -> Int? {
  if expected == 0 { return none }
  (percent, ballast) = [(5, 20_000_000_000), (10, 25_000_000_000)][band_of(expected)]
  hundredfold = 100 * (primary + ballast) + percent * excess + (100 - percent) * (expected * 6 / 10)
  (hundredths, left) = (hundredfold / (expected + ballast), hundredfold % (expected + ballast))
  if 2 * left >= expected + ballast { hundredths + 1 } else { hundredths }
}

// Expects the JSON and the CSV to have just these figures.
fn Figures.expect_in(self, sheet: Reply, file: Reply) {
  ModelPlan { split_point, limit, share, maximums } = @settings
  payroll = @payroll.filter(it => @first_year <= it.year < @first_year + 3)
  claims = @claims.filter(it => @first_year <= it.year < @first_year + 3).sorted_by(it => it.year)
  expect sheet.int_at("payroll.size") == payroll.size and sheet.int_at("claims.size") == claims.size
  expect sheet.int_at("payroll_rows_outside_period") == @payroll.size - payroll.size
  expect sheet.int_at("claims_outside_period") == @claims.size - claims.size

  var csv_lines = List<Text>()
  for at, row in payroll {
    code = class_codes[row.code]
    expect sheet.text_at("payroll.{at}.class_code") == code
    expect sheet.text_at("payroll.{at}.payroll") == "{row.dollars}.00"
    losses = [10, 4, 6].map(tenths => in_dollars(row.dollars * tenths / 10))
    csv_lines.push("{row.year},{code},{row.dollars}.00,1.0000,0.4000,{losses.join(",")},,")
  }

  for at, row in claims {
    expect sheet.text_at("claims.{at}.id") == row.id
    expect sheet.text_at("claims.{at}.reported_value") == in_dollars(row.cents)
    expect sheet.json_at("claims.{at}.valued_on") == date_json(row.month)
    parts = [row.cents, min(row.cents, split_point), max(row.cents - split_point, 0)].map(
      cents => in_dollars(cents)
    )
    date = date_in(row.month) else ""
    carrier = @carrier_names.get(row.carrier) else panic("each claim's carrier is listed")
    expect sheet.text_at("claims.{at}.carrier") == carrier
    reported = "{row.year},WC-{row.number},{parts.join(",")},{carrier},{date}"
    (primary, excess) = @settings.counted(row)
    expect sheet.json_at("claims.{at}.medical_only") == "{row.medical_only}"
    expect sheet.text_at("claims.{at}.counted_primary") == in_full(primary)
    expect sheet.text_at("claims.{at}.counted_excess") == in_full(excess)
    mark = if row.medical_only { "yes" } else { "no" }
    csv_lines.push("{reported},{mark},{in_full(primary)},{in_full(excess)}")
  }

  expected = payroll.sum(it => it.dollars) * 10_000
  counted = claims.map(it => @settings.counted(it))
  before = mod_for(expected, counted.sum(it => it.0), counted.sum(it => it.1))
  maximum = maximums[band_of(expected)]
  mod = two_places(
    if before is some(high) and maximum is some(most) and high > most { maximum } else { before }
  )
  expect sheet.json_at("mod") == as_json(mod)

  rows = csv.rows(file.body, ',')
  for (field, label, figure) in [
    ("loss_limit", "Loss limit", two_places(limit)),
    ("medical_only_share", "Medical-only share", four_places(share)),
    ("mod_before_maximum", "Mod before maximum", two_places(before)),
    ("max_mod", "Maximum mod", two_places(maximum)),
  ] {
    expect sheet.json_at(field) == as_json(figure)
    expect rows.any(cells => cells[0] == label and cells[2] == (figure else "none"))
  }

  expect rows.filter(cells => cells[0].to_int() is not none).map(cells => cells.join(","))
    == csv_lines
  expect rows[rows.size - 1][2] == (mod else "none: no losses are expected")

  var unpaid = List<Text>()
  for year in @first_year..@first_year + 3 {
    if @payroll.filter(it => it.year == year).sum(it => it.dollars) == 0 { unpaid.push("{year}") }
  }

  expect sheet.json_at("years_without_payroll") == "[{unpaid.join(",")}]"
  expect rows[rows.size - 2][2] == if unpaid.is_empty() { "none" } else { unpaid.join(", ") }
}

// So that even a short list of edits has something to change.
const opening: [Edit] = [
  :put_payroll(0, 2023, 0, 2_500),
  :put_payroll(1, 2025, 0, 7_500),
  :add_claim(0, 0, 0, 2025, 2_000_050, 11),
  :add_claim(1, 1, 0, 2023, 400_000, none),
  :mark_claim(0, true),
]

fn check_against_model(edits: [Edit]) {
  with_server(() => {
    server = set_up()
    Server { rater, employer_paths, .. } = server
    var model = Model {}
    for change in opening.list() + edits {
      if change.claim_at() is some(at) and at >= model.claims.size { continue }
      before = copy model
      streams = employer_paths.map(path => watch(rater, path))
      reply = server.send(change, model.claims)
      new_id = if reply is some(added) and added.status() == 201 { added.text_at("id") } else { "" }
      expect reply?.status() == model.apply(change, new_id)
      for employer, path in employer_paths {
        figures = model.figures_of(employer)
        figures.expect_in(rater.get("{path}/worksheet"), rater.get("{path}/worksheet.csv"))
        listed = rater.get("{path}/claims")
        for at, row in figures.claims { expect listed.int_at("items.{at}.version") == row.version }

        if change is :crash { continue }
        has_changed = figures != before.figures_of(employer)
        expect streams[employer].read_for(2s).size == if has_changed { 1 } else { 0 }
        streams[employer].close()
      }
    }
  })
}

test "after any edits, each worksheet, its CSV and its events agree with the model" (edits: Edits) {
  set_time_limit(5m)
  check_against_model(edits)
}

// Edits to the first claim alone, since those above seldom change one claim several times.
type ClaimEdit =
  | revise(value: Cents, month: Month?, medical_only: Bool?)
  | resend(value: Cents)
  | revalue(value: Cents, age: Age?)
  | date(month: Month?)
  | mark(medical_only: Bool?)

type ClaimEdits = List<ClaimEdit> where it.size <= 12

test "after any edits to one claim, the server agrees with the model" (edits: ClaimEdits) {
  set_time_limit(5m)
  check_against_model(edits.map(change => match change {
    :revise(cents, month, medical_only) => Edit.revise(0, 0, cents, month, medical_only)
    :resend(cents) => Edit.resend(0, cents)
    :revalue(cents, age) => Edit.revalue_claim(0, cents, age)
    :date(month) => Edit.date_claim(0, month)
    :mark(medical_only) => Edit.mark_claim(0, medical_only)
  }))
}

const each_kind: [Edit] = [
  :revise(0, 0, 1_500_001, none, none),
  :revise(0, 0, 7, 10, none),
  :revise(0, 0, 1_500_001, 12, none),
  :date_claim(0, 10),
  :revise(0, 0, 1_500_002, 10, none),
  :date_claim(0, none),
  :revise(0, 1, 1, none, none),
  :add_claim(0, 1, 0, 2024, 1, none),
  :add_claim(0, 1, 1, 2023, 1_500_000, 12),
  :correct_claim(0, 1, 0, 2024),
  :correct_claim(1, 0, 1, 2026),
  :crash,
  :revise(1, 0, 5, none, none),
  :revise(0, 1, 5, 11, none),
  :move_period(1, 2024),
  :move_split(1, 100),
  :switch_plan(0, 1),
  :move_split(0, 0),
  :remove_claim(0),
  :put_payroll(1, 2025, 0, 0),
  :remove_payroll(0, 2023, 1),
  :put_payroll(0, 2023, 2, 1),
  :remove_payroll(0, 2023, 0),
  :put_payroll(0, 2023, 3, 1),
  :revalue_claim(1, 3_000_000, 1),
  :revalue_claim(1, 3_000_000, 0),
  :resend(1, 1_500_000),
  :mark_claim(1, true),
  :set_limit(1, 2_500_000),
  :set_share(1, 3_000),
  :set_maximums(1, 100, 125),
  :rename(1, 2),
]

test "each kind of edit agrees with the model" { check_against_model(each_kind) }

fn Edit.kind(self) -> Text { "{self}".cut('(').0 }

test "no kind of edit is missing from that test" (change: Edit) {
  expect each_kind.any(it => it.kind() == change.kind())
}

test "each edit of a limit, a share, a maximum or a mark agrees with the model" {
  check_against_model([
    :set_share(0, 3_333),
    :revise(0, 0, 4_999_999, none, none),
    :set_limit(0, 1_499_999),
    :set_limit(0, 2_000_001),
    :move_split(0, 2_000_002),
    :move_split(0, 2_000_001),
    :revise(0, 0, 4_999_999, 10, false),
    :revise(0, 0, 4_999_999, 11, false),
    :set_maximums(0, 110, none),
    :crash,
    :revise(1, 0, 1, none, true),
    :mark_claim(1, none),
    :set_limit(0, none),
    :set_share(0, 10_000),
    :set_share(0, none),
    :set_maximums(1, 100, 100),
    :switch_plan(0, 1),
  ])
}

test "each kind of rename agrees with the model" {
  check_against_model([
    :rename(0, 0),
    :rename(0, 1),
    :rename(1, 3),
    :rename(0, 3),
    :add_claim(1, 0, 1, 2026, 1, none),
    :rename(0, 2),
    :rename(1, 0),
    :crash,
    :correct_claim(0, 1, 1, 2025),
    :rename(0, 1),
    :remove_claim(1),
    :rename(0, 2),
    :rename(1, 1),
  ])
}

test "each way to correct a claim, and to end that, agrees with the model" {
  check_against_model([
    :resend(0, 1),
    :revise(0, 0, 2, 12, none),
    :resend(0, 3),
    :revalue_claim(0, 3, none),
    :resend(0, 4),
    :revalue_claim(0, 5, none),
    :revalue_claim(0, 4, none),
    :correct_claim(0, 1, 1, 2024),
    :date_claim(0, 12),
    :resend(0, 4),
    :date_claim(0, none),
    :revalue_claim(0, 6, none),
    :date_claim(0, 12),
    :resend(0, 7),
    :revise(1, 1, 7, none, true),
    :crash,
    :resend(0, 7),
  ])
}
