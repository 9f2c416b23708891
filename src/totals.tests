fn date(text: Str) -> Date { Date.parse(text) else panic("that's a date") }

test show {
  0         => "0"
  1200      => "1,200"
  -1234.5   => "-1,234.5"
  0.000_001 => "0.000001"
}

test "a sum is written as an amount is" (amount: Amount) {
  expect show_units(amount.units) == show(amount)
}

test "tenths add up exactly" {
  var totals = Totals.new()
  totals.add(1, 0.1)
  totals.add(2, 0.3)
  totals.add(1, 0.2)
  expect totals.by_day.get(1) == totals.by_day.get(2)
}

test "a total that doesn't fit is refused" {
  var totals = Totals.new()
  totals.add(1, 9_000_000_000_000)
  expect totals.add(1, 9_000_000_000_000) fails TotalTooLarge {}
}

test "a series covers whole years, and tells zero from no data" {
  var totals = Totals.new()
  totals.add(date("2025-06-01").day_number(), 2)
  totals.add(date("2023-01-02").day_number(), 5)
  totals.add(date("2023-01-02").day_number(), -5)
  series = totals.series() else panic("there are events")
  expect (series.first_year, series.last_year, series.totals.size) == (2023, 2025, 365 + 366 + 365)
  expect series.totals[0] is none
  expect series.totals[1] == some(0)
  expect series.totals[series.index_of(date("2025-06-01"))] == some(2)
  expect series.date_at(365 + 59) == date("2024-02-29")
}

expect Totals.new().series() is none
