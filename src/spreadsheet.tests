import csv
import server/scenarios
import ./samples { claim_row, exposure, office_state, plain_plan }
import ./scenes {
  add_carrier, claim_of, limited_plan, Office, open_office, with_field, with_server,
}
import ./state { Claim, ClaimNumber, Plan }

with scenarios

test "the download has every figure, as of the latest revision" {
  with_server(() => {
    office = open_office()
    largest = office.enter_sample()
    expect office.admin.patch(largest, `{"valued_on":"2026-11-30"}`).status() == 200
    _ = office.add_claim("OLD-1", 100, year: 2020)
    path = "{office.acme}/worksheet.csv"
    expect office.admin.get(path).contains("Experience mod,,1.05")
    expect scenes.revise(office.script(), "WC-3", 165_000).status() == 200

    file = office.admin.get(path)
    expect file.header("content-disposition").contains("Acme 2023-2025.csv")

    // Which cells are in quotes is up to the writer, so this compares what a reader gets.
    expect csv.rows(file.body, ',').map(cells => cells.join(",")).join("\n") == """
      Employer,Acme,,,,,,,,
      Plan,2027,,,,,,,,
      Experience period,2023 to 2025,,,,,,,,
      Computed at,{office.worksheet().text_at("computed_at")},,,,,,,,
      Split point,,15000.00,,,,,,,
      Loss limit,,none,,,,,,,
      Medical-only share,,none,,,,,,,
      ,,,,,,,,,
      Year,Class code,Payroll,Expected loss rate,Discount ratio,Expected losses,Expected primary,Expected excess,,
      2023,'0042,2500000.00,1.0000,0.4000,25000.00,10000.00,15000.00,,
      2025,8810,5000000.00,1.0000,0.4000,50000.00,20000.00,30000.00,,
      Total,,,,,75000.00,30000.00,45000.00,,
      Rows outside the period,,0,,,,,,,
      ,,,,,,,,,
      Year,Claim number,Reported value,Primary,Excess,Carrier,Valued on,Medical only,Counted primary,Counted excess
      2023,WC-1,4000.00,4000.00,0.00,Mutual,,no,4000.00,0.00
      2024,WC-2,15000.00,15000.00,0.00,Mutual,,no,15000.00,0.00
      2025,WC-3,165000.00,15000.00,150000.00,Mutual,2026-11-30,no,15000.00,150000.00
      Total,,184000.00,34000.00,150000.00,,,,34000.00,150000.00
      Claims outside the period,,1,,,,,,,
      ,,,,,,,,,
      Weighting value (W),,0.1000,,,,,,,
      Ballast value,,25000.00,,,,,,,
      W × counted excess,,15000.00,,,,,,,
      (1 − W) × expected excess,,40500.00,,,,,,,
      Adjusted actual losses,,114500.00,,,,,,,
      Adjusted expected losses,,100000.00,,,,,,,
      Mod before maximum,,1.15,,,,,,,
      Maximum mod,,none,,,,,,,
      Years without payroll,,2024,,,,,,,
      Experience mod,,1.15,,,,,,,
      """
  })
}

test "the download shows what each claim counts for, and the plan's limits" {
  with_server(() => {
    office = open_office()
    Office { admin, acme, .. } = office
    expect office.change_plan(with_field(limited_plan(), "bands.1.max_mod", "1.00")).status() == 200
    expect admin.patch(office.enter_one_claim(), `{"reported_value":2000000}`).status() == 200
    second = office.add_claim("WC-2", 20_000, year: 2025)
    expect admin.patch(second, `{"medical_only":true}`).status() == 200

    rows = csv.rows(admin.get("{acme}/worksheet.csv").body, ',')
    expect rows.all(cells => cells.size == 10)
    lines = rows.map(cells => cells.join(","))
    expect lines[4..7].join("\n") == """
      Split point,,15000.00,,,,,,,
      Loss limit,,200000.00,,,,,,,
      Medical-only share,,0.3000,,,,,,,
      """
    expect lines[16..].join("\n") == """
      2024,WC-1,2000000.00,15000.00,1985000.00,Mutual,,no,15000.00,185000.00
      2025,WC-2,20000.00,15000.00,5000.00,Mutual,,yes,4500.00,1500.00
      Total,,2020000.00,30000.00,1990000.00,,,,19500.00,186500.00
      Claims outside the period,,0,,,,,,,
      ,,,,,,,,,
      Weighting value (W),,0.1000,,,,,,,
      Ballast value,,25000.00,,,,,,,
      W × counted excess,,18650.00,,,,,,,
      (1 − W) × expected excess,,40500.00,,,,,,,
      Adjusted actual losses,,103650.00,,,,,,,
      Adjusted expected losses,,100000.00,,,,,,,
      Mod before maximum,,1.04,,,,,,,
      Maximum mod,,1.00,,,,,,,
      Years without payroll,,none,,,,,,,
      Experience mod,,1.00,,,,,,,
      """
  })
}

test "a name can't run as a formula or break the download" {
  with_server(() => {
    office = open_office()
    expect office.admin.patch(office.acme, `{"name":"=1+1 \"a/b\"\r\né"}`).status() == 200
    _ = office.add_claim("@SUM(1)", 100)
    file = office.admin.get("{office.acme}/worksheet.csv")
    expect file.status() == 200
    expect file.body.contains("'=1+1") and file.body.contains("'@SUM(1)")
    expect file.body.contains("Mod before maximum,,none,")
    expect file.body.contains("none: no losses are expected")
  })
}

test "a spreadsheet won't turn a carrier into a number, or a claim number into a date" {
  with_server(() => {
    Office { admin, plan_id, acme, .. } = open_office()
    expect admin.patch("/plans/{plan_id}", `{"name":"January 2027"}`).status() == 200
    body = claim_of(add_carrier(admin, "00123"), "MAR2045", 100)
    expect admin.post("{acme}/claims", body).status() == 201
    lines = csv.rows(admin.get("{acme}/worksheet.csv").body, ',').map(cells => cells.join(","))
    expect lines.has("2024,'MAR2045,100.00,100.00,0.00,'00123,,no,100.00,0.00")
    expect lines.has("Plan,'January 2027,,,,,,,,")
  })
}

type Number = Int where 1 <= it <= 28
type Month = Int where 0 <= it <= 12
type Casing = as_written | upper | lower

const month_names: [Str] = [
  "Jan", "February", "Mar", "April", "May", "June", "Jul", "Aug", "Sept", "Sep", "October", "Nov",
  "December",
]

// The kinds of text that a spreadsheet runs, or replaces with a value.
fn altered_texts(n: Number, month: Str) -> List<Text> {
  [
    "={n}+1",
    "@SUM({n})",
    "-{n}+A1",
    "00{n}",
    "{n}E5",
    "{n}.50",
    "{n}%",
    "{n}00000000000000001",
    "True",
    "3-{n}",
    "3/{n}/2024",
    "{month}{n}",
    "{month}-{2000 + n}",
    "{n}{month}",
    "{n}-{month}-24",
    "{month} {n}, 2027",
    "1:{n.zero_pad(2)}",
    "{n % 12 + 1}Pm",
    "{month} {n} 9:30 Am",
  ]
}

// The cells of a worksheet that has this text wherever a person can enter it, and in how many
// places that is.
fn cells_with_names(text: Str) -> (List<Text>, Int) {
  var state = office_state(Plan { ..plain_plan, name: text }, employer: text, carrier: text)
  state.payroll.insert(("acme", 2023, text), exposure)
  number: ClaimNumber = if text.has(' ') { "X" } else { text }
  state.claims.insert(("acme", "0"), Claim { ..claim_row("mutual", 0), number })

  var file = of(worksheet.compute(state, "acme", Moment.epoch()))
  (
    csv.rows(file.take_text(), ',').flat_map(cells => copy cells),
    if number == text { 5 } else { 4 },
  )
}

test "no name or code, in any column, is left for a spreadsheet to alter" (
  n: Number,
  month: Month,
  casing: Casing,
) {
  for written in altered_texts(n, month_names[month]) {
    text = match casing {
      :as_written => copy written
      :upper => written.upper_ascii()
      :lower => written.lower_ascii()
    }

    (cells, places) = cells_with_names(text)
    expect cells.filter(cell => csv.unescape_formula(cell) == text)
      == List.filled(places, "'{text}")
  }
}

test "an ordinary name or code is left as it is" {
  text = each("8810", "0042A", "WC-2024-17", "MARKEL-12", "21st Century", "May", "May & Sons 2")
  (cells, places) = cells_with_names(text)
  expect cells.count(cell => cell == text) == places
}
