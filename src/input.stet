// Reads each kind of file: the events, the table of clock changes, and the holidays.
import time { Date, DayNumber }
import ./clocks { Change, ClockTable, LocalDays }
import ./goals { Holiday }
import ./rows { BadInput, bad_line, each_row }
import ./times { parse_offset, parse_stamp }
import ./totals { Amount, Series, Totals, amount_limit, max_years }

pub fn read_clock_table(file: [u8]) -> ClockTable {
  var changes = List<Change>()
  each_row(file, "from", "offset", (line, from, offset_text) => {
    some(:zoned(at, _)) =
      parse_stamp(from) else fail bad_line(line, "expected an instant such as 2024-03-31T01:00Z")
    offset = parse_offset(offset_text)
      else fail bad_line(line, "expected an offset such as +02:00 or -03:30")
    changes.push(Change { at, offset })
  })

  if changes.is_empty() { fail BadInput { message: "the clock table has no rows" } }
  ClockTable.of(changes) else fail BadInput { message: "two rows have the same instant" }
}

fn read_date(line: Int, text: Str) -> Date {
  some(:date(date)) =
    parse_stamp(text) else fail bad_line(line, "expected a date such as 2024-12-24, with no time")
  date
}

pub fn read_holidays(file: [u8]) -> List<Holiday> {
  var holidays = List<Holiday>()
  each_row(file, "from", "to", (line, from_text, to_text) => {
    from = read_date(line, from_text)
    to = if to_text.is_empty() { from } else { read_date(line, to_text) }
    if to < from { fail bad_line(line, "the holiday ends before it begins") }
    holidays.push(Holiday { from, to })
  })

  holidays
}

fn day_with_line(day: DayNumber, first_lines: Map<DayNumber, Int>) -> Text {
  line = first_lines.get(day) else panic("a day with a total has a row")
  "{Date.from_day_number(day)} (line {line})"
}

pub fn read_events(file: [u8], days: LocalDays) -> Series {
  var sums = Totals.new(), first_lines = Map<DayNumber, Int>()
  each_row(file, "time", "amount", (line, time_text, amount_text) => {
    stamp = parse_stamp(time_text)
      else fail bad_line(line, "expected a time such as 2024-03-31T18:30Z, or a date")
    amount = Amount.read(amount_text) else fail bad_line(
      line,
      "expected an amount such as 12.5, with up to 6 decimal places and within {amount_limit} of 0",
    )
    day = days.day_of(stamp) catch e { fail bad_line(line, e.message) }
    sums.add(day, amount) catch _ {
      fail bad_line(line, "the day's total is more than {amount_limit} from 0")
    }

    // Comparing the sizes tells whether the day is new, without a second lookup for every row.
    if first_lines.size < sums.by_day.size { first_lines[day] = line }
  })

  series = sums.series() catch span {
    first = day_with_line(span.first, first_lines)
    last = day_with_line(span.last, first_lines)
    fail BadInput {
      message: "the events span more than {max_years} calendar years, from {first} to {last}",
    }
  }

  series else fail BadInput { message: "there are no events" }
}
