const hour = 3600

fn reading(text: Str) -> Seconds {
  (time.parse("{text}Z") else panic("that's a time")).seconds()
}

fn instant(utc: Str) -> Instant { Instant { second: reading(utc) } }

fn with_changes(changes: [Change], start: time.Hour) -> LocalDays {
  LocalDays { clocks: ClockTable.of(changes) else panic("the instants differ"), start }
}

// The rows are out of order on purpose.
fn in_berlin(utc: Str, start: time.Hour) -> Text {
  changes = [
    Change { at: instant("2024-10-27T01:00:00"), offset: hour },
    Change { at: instant("2024-01-01T00:00:00"), offset: hour },
    Change { at: instant("2024-03-31T01:00:00"), offset: 2 * hour },
  ]
  "{Date.from_day_number(with_changes(changes, start).day_of(:zoned(instant(utc), 0)))}"
}

test in_berlin {
  "2024-01-01T00:00:00", 0 => "2024-01-01"
  "2024-01-01T00:00:00", 4 => "2023-12-31"
  "2024-02-28T22:59:59", 0 => "2024-02-28"
  "2024-02-28T23:00:00", 0 => "2024-02-29"
  "2024-07-01T21:59:59", 0 => "2024-07-01"
  "2024-07-01T22:00:00", 0 => "2024-07-02"
  "2024-07-02T01:59:59", 4 => "2024-07-01"
  "2024-07-02T02:00:00", 4 => "2024-07-02"
}

test "a day whose first hour is skipped begins at the change" {
  expect in_berlin("2024-03-31T00:59:59", 2) == "2024-03-30"
  expect in_berlin("2024-03-31T01:00:00", 2) == "2024-03-31"
}

test "a day whose first hour is repeated has both" {
  expect in_berlin("2024-10-26T23:59:59", 2) == "2024-10-26"
  expect in_berlin("2024-10-27T00:00:00", 2) == "2024-10-27"
  expect in_berlin("2024-10-27T01:00:00", 2) == "2024-10-27"
}

test "the wall clock decides when it goes back across the start of the day" {
  // St. John's went from 00:01 back to 23:01.
  change = instant("2006-10-29T02:31:00")
  days = with_changes(
    [Change { at: Instant { second: 0 }, offset: -9000 }, Change { at: change, offset: -12_600 }],
    0,
  )
  expect "{Date.from_day_number(days.day_of(:zoned(instant("2006-10-29T02:30:59"), 0)))}"
    == "2006-10-29"
  expect "{Date.from_day_number(days.day_of(:zoned(change, 0)))}" == "2006-10-28"
}

test "with no table, a timestamp's own clock is used" {
  expect LocalDays {}.day_of(:zoned(instant("1970-01-02T04:00:00"), -5 * hour)) == 0
  expect LocalDays {}.day_of(:local(-1)) == -1
}

test "a time that can't be placed is refused" {
  expect in_berlin("2023-12-31T23:59:59", 0) fails :before_table
  expect LocalDays { start: 1 }.day_of(
    :local(reading("0000-01-01T00:59:59"))
  ) fails :outside_calendar
}

test "a table can't change the clock twice at one instant" {
  at = Instant { second: 5 }
  expect ClockTable.of([Change { at, offset: 0 }, Change { at, offset: hour }]) is none
}
