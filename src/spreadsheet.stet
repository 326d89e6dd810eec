// A worksheet as CSV, for the employer's file.
import csv
import ./worksheet { Worksheet }

const columns = 10

pub fn of(sheet: Worksheet) -> csv.Writer {
  var out = csv.Writer.for_people(',')
  add_row(edit out, ["Employer", sheet.employer], names_at: [1])
  add_row(edit out, ["Plan", sheet.plan], names_at: [1])
  add_row(edit out, ["Experience period", "{sheet.first_year} to {sheet.last_year}"])
  add_row(edit out, ["Computed at", "{sheet.computed_at}"])
  add_figure(edit out, "Split point", sheet.split_point)
  add_figure(edit out, "Loss limit", sheet.loss_limit else "none")
  add_figure(edit out, "Medical-only share", sheet.medical_only_share else "none")
  add_row(edit out, [])
  add_payroll(edit out, sheet)
  add_row(edit out, [])
  add_claims(edit out, sheet)
  add_row(edit out, [])
  add_mod(edit out, sheet)
  out
}

fn add_payroll(edit out: csv.Writer, sheet: Worksheet) {
  add_row(edit out, [
    "Year", "Class code", "Payroll", "Expected loss rate", "Discount ratio", "Expected losses",
    "Expected primary", "Expected excess",
  ])
  for line in sheet.payroll {
    add_row(
      edit out,
      [
        "{line.year}",
        line.class_code,
        line.payroll,
        line.expected_loss_rate,
        line.discount_ratio,
        line.expected_losses,
        line.expected_primary,
        line.expected_excess,
      ],
      names_at: [1],
    )
  }

  totals = sheet.totals
  add_row(edit out, [
    "Total",
    "",
    "",
    "",
    "",
    totals.expected_losses,
    totals.expected_primary,
    totals.expected_excess,
  ])
  add_figure(edit out, "Rows outside the period", "{sheet.payroll_rows_outside_period}")
}

fn add_claims(edit out: csv.Writer, sheet: Worksheet) {
  add_row(edit out, [
    "Year", "Claim number", "Reported value", "Primary", "Excess", "Carrier", "Valued on",
    "Medical only", "Counted primary", "Counted excess",
  ])
  for line in sheet.claims {
    valued_on = line.valued_on.map(date => "{date}") else ""
    add_row(
      edit out,
      [
        "{line.year}",
        line.number,
        line.reported_value,
        line.primary,
        line.excess,
        line.carrier,
        valued_on,
        if line.medical_only { "yes" } else { "no" },
        line.counted_primary,
        line.counted_excess,
      ],
      names_at: [1, 5],
    )
  }

  totals = sheet.totals
  add_row(edit out, [
    "Total",
    "",
    totals.actual_losses,
    totals.actual_primary,
    totals.actual_excess,
    "",
    "",
    "",
    totals.counted_primary,
    totals.counted_excess,
  ])
  add_figure(edit out, "Claims outside the period", "{sheet.claims_outside_period}")
}

fn add_mod(edit out: csv.Writer, sheet: Worksheet) {
  totals = sheet.totals
  add_figure(edit out, "Weighting value (W)", totals.weighting)
  add_figure(edit out, "Ballast value", totals.ballast)
  add_figure(edit out, "W × counted excess", totals.weighted_actual_excess)
  add_figure(edit out, "(1 − W) × expected excess", totals.weighted_expected_excess)
  add_figure(edit out, "Adjusted actual losses", totals.adjusted_actual)
  add_figure(edit out, "Adjusted expected losses", totals.adjusted_expected)
  add_figure(edit out, "Mod before maximum", sheet.mod_before_maximum else "none")
  add_figure(edit out, "Maximum mod", sheet.max_mod else "none")
  years = sheet.years_without_payroll.map(year => "{year}")
  add_figure(
    edit out,
    "Years without payroll",
    if years.is_empty() { "none" } else { years.join(", ") },
  )
  add_figure(edit out, "Experience mod", sheet.mod else "none: no losses are expected")
}

fn add_figure(edit out: csv.Writer, label: Str, figure: Str) {
  add_row(edit out, [label, "", figure])
}

// Every row is as wide as the widest, since some readers insist on that. `names_at` lists the cells
// that hold a name or a code, which a spreadsheet mustn't take for a number or a date.
fn add_row(edit out: csv.Writer, cells: [Str], names_at: [Int] = []) {
  row = List.filled_by(columns, at => Text(cells.get(at) else ""))
  formats = List.filled_by(columns, at => if names_at.has(at) {
    format_of_name(row[at])
  } else {
    csv.ColumnFormat.general
  })

  out.write_row_with_nulls(row, [false; columns], formats)  // Only this takes a row's own formats.
}

// :words protects 0042 but not MAR12. :codes protects both, but would also put a ' before every
// claim number like WC-1, and Excel shows it.
fn format_of_name(name: Str) -> csv.ColumnFormat {
  words = name.split_in(non_letters).filter(word => not word.is_empty())
  if not words.is_empty() and words.all(word => is_date_word(word)) { :codes } else { :words }
}

const non_letters = ascii_set_where(c => not c.is_letter())

const months: [Str] = [
  "january", "february", "march", "april", "may", "june", "july", "august", "september", "october",
  "november", "december",
]

fn is_date_word(word: Str) -> Bool {
  lower = word.lower_ascii()
  lower == "am"
    or lower == "pm"
    or (lower.size >= 3 and months.any(month => month.starts_with(lower)))
}
