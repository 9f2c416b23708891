const new_york = """
  from,offset
  2024-01-01T00:00Z,-05:00
  2024-03-10T02:00-05:00,-04:00
  """

// Lists the days that have data, for someone in New York whose day begins at 4.
fn totals_in(events: Str) -> Text {
  series = read_events(events, LocalDays { clocks: read_clock_table(new_york), start: 4 })
  var days = List<Text>()
  for index, entry in series.totals {
    if entry is some(total) { days.push("{series.date_at(index)}={totals.show(total)}") }
  }

  days.join(" ")
}

fn day_of(stamp: Str) -> Text { totals_in("time,amount\n{stamp},1").trim_suffix("=1") }

test day_of {
  "2024-03-09T08:59:59.999Z" => "2024-03-08"
  "2024-03-09T09:00:00Z"     => "2024-03-09"
  "2024-03-10T07:59:59Z"     => "2024-03-09"
  "2024-03-10T08:00:00Z"     => "2024-03-10"
  "2024-03-10T13:29+05:30"   => "2024-03-09"
  "2024-03-10 03:59"         => "2024-03-09"
  "2024-03-10 04:00"         => "2024-03-10"
  "2024-03-10"               => "2024-03-10"
  "20240310"                 => "2024-03-10"
  "1969-12-31T03:59:59.5"    => "1969-12-30"
  "2024-06-30T03:59:60"      => "2024-06-29"
}

// The day begins at 08:00 UTC, so each of these is the last second of June 29, or the one after.
test "a leap second stays in the minute that it ends, however it's written" {
  expect day_of(each("20240630T035960", "20240630T075960Z", "2024-06-30t07:59:60.5z"))
    == "2024-06-29"
  expect day_of(each("2024-06-30T13:29:60+05:30", "20240630T134460+0545")) == "2024-06-29"
  expect day_of(each("20240630T14+0600", "2024-06-30T08:00:00.60Z")) == "2024-06-30"
}

test "24:00 begins the next date, even if the calendar has none" {
  expect parse_stamp("2024-02-29T24:00") == parse_stamp("2024-03-01T00:00")
  expect read_events("time,amount\n9999-12-31T24:00,1", LocalDays {}) fails BadInput {
    line: some(2),
    ..,
  }
}

// Whether an event is moved into 2017 by a clock that goes an hour forward at the end of 2016.
fn is_moved(event: Str, change: Str) -> Bool {
  rows = "from,offset\n2016-01-01T00:00Z,+00:00\n{change},+01:00"
  series = read_events("time,amount\n{event},1", LocalDays { clocks: read_clock_table(rows) })
  series.first_year == 2017
}

test "a clock change doesn't move an event that's earlier in the same second" {
  expect not is_moved("2016-12-31T23:30:00.1Z", "2016-12-31T23:30:00.9Z")
}

// From the earliest to the latest. Each has two spellings.
const close_instants: List<(Text, Text)> = [
  ("2016-12-31T23:59:58.999999999Z", "20161231T235958.999999999Z"),
  ("2016-12-31T23:59:59Z", "2016-12-31T23:59:59.000Z"),
  ("2016-12-31T23:59:59.000000001Z", "2016-12-31T18:59:59.000000001-05"),
  ("2016-12-31T23:59:59.000999999Z", "2016-12-31 23:59:59.000999999 +0000"),
  ("2016-12-31T23:59:59.001Z", "2016-12-31T23:59:59.001000Z"),
  ("2016-12-31T23:59:59.9Z", "2017-01-01T00:59:59.90+01:00"),
  ("2016-12-31T23:59:60Z", "2017-01-01T05:29:60+05:30"),
  ("2016-12-31T23:59:60.5Z", "20161231T235960.5Z"),
]

test "a clock change moves just the events that are at or after its instant" {
  (event, change) = (each(0..close_instants.size), each(0..close_instants.size))
  expect is_moved(close_instants[event].0, close_instants[change].1) == (event >= change)
}

test "two rows of a clock table clash just if they're at the same instant" {
  (a, b) = (each(0..close_instants.size), each(0..close_instants.size))
  rows = "from,offset\n{close_instants[a].0},+00:00\n{close_instants[b].1},+01:00"
  if a == b {
    expect read_clock_table(rows) fails BadInput { line: none, .. }
  } else {
    _ = read_clock_table(rows)
  }
}

test "a spreadsheet's export is read" {
  events = "\u{feff}Note, Amount ,Time\r\n\"run, long\",12.5,2024-05-02\r\n,,\r\n\r\n"
    + "walk, 2 , 2024-05-01\r\nrefund,-0.25,2024-05-02\r\n"
  expect totals_in(events) == "2024-05-01=2 2024-05-02=12.25"
}

test "blank rows are ignored, wherever they are and however many cells they have" {
  blank = each("", "  ", ",", ",,,", "\t, ")
  expect totals_in("{blank}\ntime,amount\n{blank}\n2024-05-01,1\n{blank}") == "2024-05-01=1"
}

test "other columns are ignored, even if they share a name" {
  expect totals_in("note,time,Note,amount\na,2024-05-01,b,1") == "2024-05-01=1"
}

// The line and the message that these events are refused with.
pub fn refusal(events: Str) -> Text {
  totals_in(events) catch e { "{e.line else 0}: {e.message}" }
}

test "a bad event is refused, with its line" {
  expect refusal("").starts_with("1: ")
  expect refusal("2024-05-01,1") == "1: expected a header that names the columns time and amount"
  expect refusal("time,amount,Amount\n2024-05-01,1,2") == "1: two columns have the same name"
  expect refusal("time,time,amount\n2024-05-01,2024-05-02,1").starts_with("1: two columns")
  expect refusal("time,note,amount\n2024-05-01,1").starts_with("2: a row has a different number")
  expect refusal("time,amount\n") == "0: there are no events"
  expect refusal("time,amount\n\n2023-02-29,1").starts_with("3: expected a time")
  expect refusal("time,amount\n2024-05-01,").starts_with("2: expected an amount")
  expect refusal("time,amount\n2024-05-01,0.1234567").starts_with("2: expected an amount")
  expect refusal("time,amount\n2024-05-01,1,200").starts_with("2: ")
  expect refusal("time,amount\n2023-05-01T00:00Z,1")
    == "2: the time is before the first row of the clock table"
  expect refusal("time,amount\n2024-05-01,9e12\n2024-05-01,9e12")
    == "3: the day's total is more than 9.2 trillion from 0"
  expect read_events([0xff], LocalDays {}) fails BadInput { line: none, .. }
}

// Years that are 99, 100 and far more apart, with both ends of the calendar.
const stray_years = [0, 99, 1924, 1925, 2023, 2024, 2025, 9999]
const days_of_year = ["01-01", "06-15", "12-31"]

data Row { year: YearChoice, day: DayChoice, amount: SmallAmount, follows_blank: Bool }
type YearChoice = Int where 0 <= it < stray_years.size
type DayChoice = Int where 0 <= it < days_of_year.size
type SmallAmount = Int where -1 <= it <= 1
type Rows = List<Row> where 1 <= it.size <= 6

fn Row.date(self) -> Text { "{stray_years[@year].zero_pad(4)}-{days_of_year[@day]}" }

test "events are refused just if they need over 100 bands, in any order" (rows: Rows) {
  var lines: List<Text> = ["time,amount"]
  for row in rows {
    if row.follows_blank { lines.push("") }
    lines.push("{row.date()},{row.amount}")
  }

  years = rows.map(row => stray_years[row.year]).sorted()
  (first_year, last_year) = (years[0], years[years.size - 1])
  if last_year - first_year + 1 <= 100 {
    series = read_events(lines.join("\n"), LocalDays {})
    expect (series.first_year, series.last_year) == (first_year, last_year)
  } else {
    dates = rows.map(row => row.date()).sorted()
    ends = [dates[0], dates[dates.size - 1]].map(date => {
      index = lines.find_where(line => line.starts_with(date)) else panic("it has a row")
      "{date} (line {index + 1})"
    })

    expect refusal(lines.join("\n"))
      == "0: the events span more than 100 calendar years, from {ends[0]} to {ends[1]}"
  }
}

test "a mistake in a row is reported before the span" {
  mistake = each("2024-02-30,1", "2024-05-01,", "2024-05-01,9e12", "2023-05-01T00:00Z,1", "1,2,3")
  expect refusal("time,amount\n0224-05-01,1\n2024-05-01,9e12\n{mistake}").starts_with("4: ")
}

test "the span goes by the days that events count toward" {
  // The starting hour moves this event back into 2024, or else that one back into 1924.
  early_start = read_events("time,amount\n2025-01-01T03:59,1\n1925-01-01,1", LocalDays { start: 4 })
  expect (early_start.first_year, early_start.last_year) == (1925, 2024)
  expect refusal("time,amount\n2024-01-01,1\n1925-01-01T03:59,1")
    .ends_with("from 1924-12-31 (line 3) to 2024-01-01 (line 2)")
}

test "a bad clock table is refused" {
  expect read_clock_table("from,offset") fails BadInput { line: none, .. }
  expect read_clock_table("from,offset\n2024-01-01T00:00,+01:00") fails BadInput {
    line: some(2),
    ..,
  }

  expect read_clock_table("from,offset\n2024-01-01T00:00Z,CET") fails BadInput { line: some(2), .. }
  expect read_clock_table("{new_york}\n2024-03-10T07:00Z,-03:00") fails BadInput { line: none, .. }
}

fn holidays_in(file: Str) -> Text {
  holidays = read_holidays(file) catch e { return "{e.line else 0}: {e.message}" }
  holidays.map(holiday => "{holiday.from}/{holiday.to}").join(" ")
}

test holidays_in {
  "from,to"                          => ""
  "from,to\n2024-12-24,2024-12-24"   => "2024-12-24/2024-12-24"
  "from,to\n0000-01-01,9999-12-31"   => "0000-01-01/9999-12-31"
  "from,to\n20241224,2024-W52-4"     => "2024-12-24/2024-12-26"
  "\u{feff}To,Name, FROM\r\n,,\r\n ,Easter, 2024-03-31\r\n" => "2024-03-31/2024-03-31"
  ""                                 => "1: expected a header that names the columns from and to"
  "from\n2024-12-24"                 => "1: expected a header that names the columns from and to"
  "from,to\n\n2024-12-26,2024-12-25" => "3: the holiday ends before it begins"
}

test "a holiday's dates have to be bare dates" {
  bad = each("2023-02-29", "2024-12", "2024-12-24T00:00", "2024-12-24T00:00Z", "2024-12-24Z", "x")
  expect holidays_in("from,to\n{each("{bad},", "2020-01-01,{bad}", ",2024-12-24")}")
    == "2: expected a date such as 2024-12-24, with no time"
}
