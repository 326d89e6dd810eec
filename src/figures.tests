expect Figure<2> { units: 0 }.text() == "0.00"
expect Figure<2> { units: 100 }.text() == "1.00"
expect Figure<12> { units: 1 }.text() == "0.000000000001"
expect Figure<12> { units: 1_200_500_000_000_000 }.text() == "1200.50"
expect Figure<12> { units: 1_200_505_000_000_000 }.text() == "1200.505"

expect Figure<16> { units: 123_456_789_012_345_678_901_234_567_890 }.text()
  == "12345678901234.567890123456789"

type TwelvePlaces = Decimal(12)

test "a figure's text reads back as the same number" (units: Size) {
  expect TwelvePlaces.read(Figure<12> { units }.text())?.units == units
}
