import ./figures { Ratio }

fn one_band(weighting: Ratio, ballast: Money) -> Bands {
  [Band { expected_losses_from: 0, weighting, ballast }]
}

fn two_bands() -> Bands {
  [
    Band { expected_losses_from: 0, weighting: 0.05, ballast: 20_000 },
    Band { expected_losses_from: 50_000, weighting: 0.1, ballast: 25_000 },
  ]
}

fn claims_of(values: [Money]) -> List<Loss> { values.map(value => Loss { reported_value: value }) }

fn split_at(split_point: Money) -> Terms { Terms { split_point } }

// A payroll row whose expected losses are a hundredth of its payroll, 40% of them primary.
fn row(payroll: Money) -> Exposure {
  Exposure { payroll, expected_loss_rate: 1, discount_ratio: 0.4 }
}

test "a worksheet that was worked by hand" {
  rating = rate(
    [row(2_500_000), row(5_000_000)],
    claims_of([4_000, 15_000, 65_000.50]),
    split_at(15_000),
    two_bands(),
  )
  expect rating.expected.total.text() == "75000.00"
  expect rating.expected.excess.text() == "45000.00"
  expect rating.actual.primary.text() == "34000.00"
  expect rating.actual.excess.text() == "50000.50"
  expect rating.weighted_actual_excess.text() == "5000.05"
  expect rating.weighted_expected_excess.text() == "40500.00"
  expect rating.adjusted_actual.text() == "104500.05"
  expect rating.adjusted_expected.text() == "100000.00"
  expect rating.mod?.text() == "1.05"
}

test "a half is rounded up, and a cent less is rounded down" {
  expect rate([row(7_500_000)], claims_of([34_999.99]), split_at(50_000), two_bands()).mod?.text()
    == "1.00"
  expect rate([row(7_500_000)], claims_of([35_000]), split_at(50_000), two_bands()).mod?.text()
    == "1.01"
}

// Rounding the expected losses to the cent would make this exactly 1.005.
test "a fraction of a cent can decide the mod" {
  expect rate([row(100_000.01)], claims_of([1_005]), split_at(15_000), one_band(1, 0)).mod?.text()
    == "1.00"
}

test "a band starts exactly at its expected losses" {
  expect rate([row(4_999_999.99)], [], split_at(15_000), two_bands()).band.ballast == 20_000
  expect rate([row(5_000_000)], [], split_at(15_000), two_bands()).band.ballast == 25_000
}

test "there's no mod without expected losses" {
  expect rate([], claims_of([500]), split_at(15_000), two_bands()).mod is none
  expect rate([row(0)], [], split_at(15_000), one_band(0, 0)).mod is none
}

test "the largest figures stay exact" {
  most: Money = 999_999_999_999.99
  rows = List.filled(max_payroll_rows, Exposure {
    payroll: most,
    expected_loss_rate: 1_000,
    discount_ratio: 0,
  })

  claims = List.filled(max_claims, Loss { reported_value: most })
  rating = rate(rows, claims, split_at(0.01), one_band(0.9999, most))
  expect rating.expected.total.text() == "49999999999999500.00"
  expect rating.actual.excess.text() == "49999999999999000.00"
  expect rating.mod?.text() == "1.00"

  tiny = Exposure { payroll: 0.01, expected_loss_rate: 0.0001, discount_ratio: 1 }
  expect rate([tiny], claims, split_at(most), one_band(0, 0)).mod?.text()
    == "4999999999999950000000000.00"
}

test "the largest medical-only claims stay exact" {
  claims = List.filled(max_claims, Loss { reported_value: 999_999_999_999.99, medical_only: true })
  terms = Terms { split_point: 15_000, medical_only_share: 0.9999 }
  rating = rate([row(7_500_000)], claims, terms, one_band(0.9999, 25_000))
  expect rating.counted.primary.text() == "749925000.00"
  expect rating.counted.excess.text() == "49994999250074500.05"
  expect rating.weighted_actual_excess.text() == "49989999750149492.599995"
}
