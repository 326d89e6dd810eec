// Runs generated edits on both the server and a plain model of SPEC.md, which shares no code with
// it. This covers what the proofs leave out: that each route saves what it was sent, and the cache,
// the events and the CSV.
import csv
import json
import server/scenarios { Reply, TestClient, kill, start }
import ./scenes {
  add_carrier, add_employer, add_key, add_plan, log_in, payroll_of, script_with, with_server,
}

with scenarios

// There are two employers, plans, carriers, class codes and claim numbers, so that edits overlap.
type Which = Int where 0 <= it <= 1
type Year = Int where 2022 <= it <= 2026
type Cents = Int where 0 <= it <= 5_000_000
type Thousands = Int where 0 <= it <= 9_000

type Month = Int where 10 <= it <= 12  // A claim is valued on its first day, in 2026.

type Edit =
  | put_payroll(employer: Which, year: Year, code: Which, payroll: Thousands)
  | remove_payroll(employer: Which, year: Year, code: Which)
  | add_claim(
    employer: Which,
    carrier: Which,
    number: Which,
    year: Year,
    value: Cents,
    month: Month?,
  )
  | correct_claim(at: Which, carrier: Which, number: Which, year: Year)
  | date_claim(at: Which, month: Month?)
  | remove_claim(at: Which)
  | revise(carrier: Which, number: Which, value: Cents, month: Month?)
  | move_period(employer: Which, first_year: Year)
  | switch_plan(employer: Which, plan: Which)
  | move_split(plan: Which, split_point: Cents)
  | crash

type Edits = List<Edit> where it.size <= 12

data ModelRow { employer: Int, year: Int, code: Int, dollars: Int }

data ModelClaim {
  id: Text,
  employer: Int,
  carrier: Int,
  number: Int,
  year: Int,
  cents: Int,
  month: Int?,
}

data Model {
  split_points: List<Int> = [1_500_000, 1_500_000],
  plans: List<Int> = [0, 0],
  first_years: List<Int> = [2023, 2023],
  payroll: List<ModelRow> = [],
  claims: List<ModelClaim> = [],
}

data Server {
  rater: TestClient,
  plan_ids: List<Text>,
  employer_paths: List<Text>,
  carrier_ids: List<Text>,
  scripts: List<TestClient>,
}

fn set_up() -> Server {
  rater = log_in("admin")
  plan_ids: List<Text> = [add_plan(rater), add_plan(rater)]
  carrier_ids: List<Text> = [add_carrier(rater, "Carrier 0"), add_carrier(rater, "Carrier 1")]
  Server {
    rater,
    plan_ids,
    employer_paths: [
      add_employer(rater, "Acme", plan_ids[0]),
      add_employer(rater, "Bolt", plan_ids[0]),
    ],
    carrier_ids,
    scripts: carrier_ids.map(id => script_with(add_key(rater, id))),
  }
}

fn in_dollars(cents: Int) -> Text { "{cents / 100}.{(cents % 100).zero_pad(2)}" }

fn date_in(month: Int?) -> Text? { month.map(number => "2026-{number}-01") }

fn date_json(month: Int?) -> Text { date_in(month).map(date => json.quote(date)) else "null" }

fn Model.find_claim(self, carrier: Int, number: Int) -> Int? {
  @claims.find_where(it => it.carrier == carrier and it.number == number)
}

// Makes the edit in both, and expects the server to refuse just what the model does.
fn Model.apply(edit self, server: Server, change: Edit) {
  Server { rater, plan_ids, employer_paths, carrier_ids, scripts } = server
  match change {
    :put_payroll(employer, year, code, thousands) => {
      path = "{employer_paths[employer]}/payroll/{year}/c{code}"
      expect rater.put(path, payroll_of(thousands * 1_000)).status() == 200
      @payroll.retain(it => (it.employer, it.year, it.code) != (employer, year, code))
      @payroll.push(ModelRow { employer, year, code, dollars: thousands * 1_000 })
      @payroll.sort_by(it => (it.year, it.code))
    }
    :remove_payroll(employer, year, code) => {
      rows = @payroll.size
      @payroll.retain(it => (it.employer, it.year, it.code) != (employer, year, code))
      expect rater.delete("{employer_paths[employer]}/payroll/{year}/c{code}").status()
        == if @payroll.size < rows { 204 } else { 404 }
    }
    :add_claim(employer, carrier, number, year, cents, month) => {
      body = json.object()
        .put("carrier_id", carrier_ids[carrier])
        .put("number", "WC-{number}")
        .put("year", year)
        .put("reported_value", in_dollars(cents))
        .put("valued_on", date_in(month))
        .finish()
      reply = rater.post("{employer_paths[employer]}/claims", body)
      is_free = @find_claim(carrier, number) is none
      expect reply.status() == if is_free { 201 } else { 409 }
      if is_free {
        @claims.push(ModelClaim {
          id: reply.text_at("id"),
          employer,
          carrier,
          number,
          year,
          cents,
          month,
        })
      }
    }
    :correct_claim(at, carrier, number, year) => if at < @claims.size {
      path = "{employer_paths[@claims[at].employer]}/claims/{@claims[at].id}"
      body = json.object()
        .put("carrier_id", carrier_ids[carrier])
        .put("number", "WC-{number}")
        .put("year", year)
        .finish()
      is_free = (@find_claim(carrier, number) else at) == at
      expect rater.patch(path, body).status() == if is_free { 200 } else { 409 }
      if is_free {
        @claims[at] = ModelClaim { ..@claims[at], carrier, number, year }
      }
    }
    :date_claim(at, month) => if at < @claims.size {
      path = "{employer_paths[@claims[at].employer]}/claims/{@claims[at].id}"
      expect rater.patch(path, "\{\"valued_on\":{date_json(month)}}").status() == 200
      @claims[at].month = month
    }
    :remove_claim(at) => if at < @claims.size {
      removed = @claims.remove(at)
      expect rater.delete("{employer_paths[removed.employer]}/claims/{removed.id}").status() == 204
    }
    :revise(carrier, number, cents, month) => {
      body = json.object()
        .put("number", "wc-{number}")
        .put("reported_value", in_dollars(cents))
        .put("valued_on", date_in(month))
        .finish()
      status = scripts[carrier].post("/revisions", body).status()
      match @find_claim(carrier, number) {
        none => { expect status == 404 }
        some(at) if (month else 12) < (@claims[at].month else 10) => { expect status == 409 }
        some(at) => {
          expect status == 200
          @claims[at].cents = cents
          if month is not none { @claims[at].month = month }
        }
      }
    }
    :move_period(employer, year) => {
      expect rater.patch(employer_paths[employer], json.object().put("first_year", year).finish())
          .status()
        == 200
      @first_years[employer] = year
    }
    :switch_plan(employer, plan) => {
      expect rater.patch(
        employer_paths[employer],
        json.object().put("plan_id", plan_ids[plan]).finish(),
      ).status() == 200
      @plans[employer] = plan
    }
    :move_split(plan, cents) => {
      expect rater.patch(
        "/plans/{plan_ids[plan]}",
        json.object().put("split_point", in_dollars(cents)).finish(),
      ).status() == 200
      @split_points[plan] = cents
    }
    :crash => {
      kill()
      start([])
    }
  }
}

// All that's behind one employer's worksheet.
data Figures {
  plan: Int,
  split_point: Int,
  first_year: Int,
  payroll: List<ModelRow>,
  claims: List<ModelClaim>,
}

fn Model.figures_of(self, employer: Int) -> Figures {
  Figures {
    plan: @plans[employer],
    split_point: @split_points[@plans[employer]],
    first_year: @first_years[employer],
    payroll: @payroll.filter(it => it.employer == employer),
    claims: @claims.filter(it => it.employer == employer),
  }
}

// In cents. `payroll_of` and `sample_plan` have the rates and the bands.
fn mod_for(expected: Int, primary: Int, excess: Int) -> Text? {
  if expected == 0 { return none }
  (percent, ballast) = if expected < 5_000_000 { (5, 2_000_000) } else { (10, 2_500_000) }
  hundredfold = 100 * (primary + ballast) + percent * excess + (100 - percent) * (expected * 6 / 10)
  (hundredths, left) = (hundredfold / (expected + ballast), hundredfold % (expected + ballast))
  in_dollars(if 2 * left >= expected + ballast { hundredths + 1 } else { hundredths })
}

// Expects the JSON and the CSV to have just these figures.
fn Figures.expect_in(self, sheet: Reply, file: Reply) {
  payroll = @payroll.filter(it => @first_year <= it.year < @first_year + 3)
  claims = @claims.filter(it => @first_year <= it.year < @first_year + 3).sorted_by(it => it.year)
  expect sheet.int_at("payroll.size") == payroll.size and sheet.int_at("claims.size") == claims.size
  expect sheet.int_at("payroll_rows_outside_period") == @payroll.size - payroll.size
  expect sheet.int_at("claims_outside_period") == @claims.size - claims.size

  var csv_lines = List<Text>()
  for at, row in payroll {
    expect sheet.text_at("payroll.{at}.class_code") == "C{row.code}"
    expect sheet.text_at("payroll.{at}.payroll") == "{row.dollars}.00"
    losses = [10, 4, 6].map(tenths => in_dollars(row.dollars * tenths / 10))
    csv_lines.push("{row.year},C{row.code},{row.dollars}.00,1.0000,0.4000,{losses.join(",")},,")
  }

  for at, row in claims {
    expect sheet.text_at("claims.{at}.id") == row.id
    expect sheet.text_at("claims.{at}.reported_value") == in_dollars(row.cents)
    expect sheet.json_at("claims.{at}.valued_on") == date_json(row.month)
    parts = [row.cents, min(row.cents, @split_point), max(row.cents - @split_point, 0)].map(
      cents => in_dollars(cents)
    )
    date = date_in(row.month) else ""
    reported = "{row.year},WC-{row.number},{parts.join(",")},Carrier {row.carrier},{date}"
    csv_lines.push("{reported},no,{parts[1]},{parts[2]}")
  }

  primary = claims.sum(it => min(it.cents, @split_point))
  mod = mod_for(payroll.sum(it => it.dollars), primary, claims.sum(it => it.cents) - primary)
  expect sheet.json_at("mod") == (mod.map(text => json.quote(text)) else "null")

  rows = csv.rows(file.body, ',')
  expect rows.filter(cells => cells[0].to_int() is not none).map(cells => cells.join(","))
    == csv_lines
  expect rows[rows.size - 1][2] == (mod else "none: no losses are expected")

  var unpaid = List<Text>()
  for year in @first_year..@first_year + 3 {
    if @payroll.filter(it => it.year == year).sum(it => it.dollars) == 0 { unpaid.push("{year}") }
  }

  expect sheet.json_at("years_without_payroll") == "[{unpaid.join(",")}]"
  expect rows[rows.size - 2][2] == if unpaid.is_empty() { "none" } else { unpaid.join(", ") }
}

// So that even a short list of edits has something to change.
const opening: [Edit] = [
  :put_payroll(0, 2023, 0, 2_500),
  :put_payroll(1, 2025, 0, 7_500),
  :add_claim(0, 0, 0, 2025, 2_000_050, 11),
  :add_claim(1, 1, 0, 2023, 400_000, none),
]

fn check_against_model(edits: [Edit]) {
  with_server(() => {
    server = set_up()
    Server { rater, employer_paths, .. } = server
    var model = Model {}
    for change in opening.list() + edits {
      before = copy model
      streams = employer_paths.map(path => rater.stream("{path}/worksheet/changes"))
      for stream in streams { expect stream.read_for(1s).size == 1 }
      model.apply(server, change)
      for employer, path in employer_paths {
        figures = model.figures_of(employer)
        figures.expect_in(rater.get("{path}/worksheet"), rater.get("{path}/worksheet.csv"))
        if change is :crash { continue }
        has_changed = figures != before.figures_of(employer)
        expect streams[employer].read_for(2s).size == if has_changed { 1 } else { 0 }
        streams[employer].close()
      }
    }
  })
}

test "after any edits, each worksheet, its CSV and its events agree with the model" (edits: Edits) {
  set_time_limit(5m)
  check_against_model(edits)
}

test "each kind of edit agrees with the model" {
  check_against_model([
    :revise(0, 0, 1_500_001, none),
    :revise(0, 0, 7, 10),
    :revise(0, 0, 1_500_001, 12),
    :date_claim(0, 10),
    :revise(0, 0, 1_500_002, 10),
    :date_claim(0, none),
    :revise(0, 1, 1, none),
    :add_claim(0, 1, 0, 2024, 1, none),
    :add_claim(0, 1, 1, 2023, 1_500_000, 12),
    :correct_claim(0, 1, 0, 2024),
    :correct_claim(1, 0, 1, 2026),
    :crash,
    :revise(1, 0, 5, none),
    :revise(0, 1, 5, 11),
    :move_period(1, 2024),
    :move_split(1, 100),
    :switch_plan(0, 1),
    :move_split(0, 0),
    :remove_claim(0),
    :put_payroll(1, 2025, 0, 0),
    :remove_payroll(0, 2023, 1),
    :remove_payroll(0, 2023, 0),
  ])
}
