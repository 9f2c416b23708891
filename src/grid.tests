fn place(date: Str, week_start: WeekStart) -> (Int, Int) {
  found = place_of(Date.parse(date) else panic("that's a date"), week_start)
  (found.column, found.row)
}

test place {
  "2024-01-01", :monday => (0, 0)
  "2024-01-01", :sunday => (0, 1)
  "2024-02-29", :monday => (8, 3)
  "2024-03-01", :monday => (8, 4)
  "2023-01-01", :monday => (0, 6)
  "2023-01-02", :monday => (1, 0)
  "1900-03-01", :monday => (8, 3)
  "2000-02-29", :monday => (9, 1)
  "0000-01-01", :monday => (0, 5)
  "9999-12-31", :monday => (52, 4)
}

test "a leap year that begins on a week's last day needs 54 columns" {
  expect place("2012-12-31", :monday) == (53, 0)
  expect place("2028-12-31", :sunday) == (53, 0)
}
