// Reads the CSV files: the events, the table of clock changes, and the holidays.
import csv
import time { Date, DayNumber }
import ./clocks { Change, ClockTable, LocalDays }
import ./goals { Holiday }
import ./times { parse_offset, parse_stamp }
import ./totals { Amount, Series, Totals, amount_limit, max_years }

// What's wrong with a file. It has no line if it's about the file as a whole.
pub data BadInput { line: Int? = none, message: Text }

fn bad_line(line: Int, message: Str) -> BadInput { BadInput { line, message } }

// Moves to the next row that isn't blank. A spreadsheet saves a blank row as commas.
fn next_filled_row(edit reader: csv.Reader) -> Bool {
  while reader.next() {
    if reader.row.any(cell => not cell.is_blank()) { return true }
  }

  false
}

// What's left of a file, from the start of this line. The CSV reader only gives a row's cells,
// which have lost their quotes.
type Source { rest: Str, line: Int = 1 }

// Returns a line as it was typed. They have to be asked for in order.
fn Source.line_at(edit self, line: Int) -> Str {
  require line >= @line

  while @line < line {
    @rest = @rest.cut('\n').1 else panic("the reader has seen that line")
    @line += 1
  }

  @rest.cut('\n').0
}

fn is_like_a_row(line: Str, width: Int, time_at: Int) -> Bool {
  line.split(',').count() == width
    and line.split(',').get(time_at) is some(cell)
    and parse_stamp(cell.trim()) is not none
}

// Two stray quotes, such as ditto marks, join their rows into one that's still valid CSV. So at
// most one of a row's lines may look like a row itself.
fn check_holds_no_row(reader: csv.Reader, edit source: Source, width: Int, time_at: Int) {
  line_breaks = reader.row.sum(cell => cell.bytes.count(byte => byte == '\n'))
  if line_breaks == 0 { return }

  var like_rows = 0
  for line in reader.line..=reader.line + line_breaks {
    if is_like_a_row(source.line_at(line), width, time_at) { like_rows += 1 }
  }

  if like_rows >= 2 {
    fail bad_line(reader.line, "a quoted cell seems to hold another row")
  }
}

// Calls `handle` with each row's line number and its cells in the two named columns, of which the
// first holds a time or a date. A named reader wouldn't do, since it also refuses a blank row of
// another width, or two other columns of one name.
fn each_row(file: [u8], first: Str, second: Str, handle: fn(Int, Str, Str) fails BadInput)
    fails BadInput {
  text = file.utf8() else fail BadInput { message: "the text isn't UTF-8" }
  {
    var reader = csv.reader(text, ',')
    _ = next_filled_row(edit reader)
    names = reader.row.map(name => name.trim().lower_ascii())
    (some(first_at), some(second_at)) = (names.find(first), names.find(second)) else fail bad_line(
      reader.line,
      "expected a header that names the columns {first} and {second}",
    )
    if names.count(name => name == first or name == second) > 2 {
      fail bad_line(reader.line, "two columns have the same name")
    }

    var source = Source { rest: text }
    check_holds_no_row(reader, edit source, names.size, first_at)

    has_quotes = text.has('"')  // Without any, there's no need to search each cell for line breaks.
    while next_filled_row(edit reader) {
      if has_quotes {
        check_holds_no_row(reader, edit source, names.size, first_at)
      }

      if reader.row.size != names.size {
        fail bad_line(reader.line, "a row has a different number of cells than the header")
      }

      handle(reader.line, reader.row[first_at].trim(), reader.row[second_at].trim())
    }
  } catch csv.ParseError(e) {
    fail bad_line(e.line, "{e.kind.message()}")
  }
}

pub fn read_clock_table(file: [u8]) -> ClockTable {
  var changes = List<Change>()
  each_row(file, "from", "offset", (line, from, offset_text) => {
    some(:zoned(at, _)) =
      parse_stamp(from) else fail bad_line(line, "expected an instant such as 2024-03-31T01:00Z")
    offset = parse_offset(offset_text)
      else fail bad_line(line, "expected an offset such as +02:00 or -03:30")
    changes.push(Change { at, offset })
  })

  if changes.is_empty() { fail BadInput { message: "the clock table has no rows" } }
  ClockTable.of(changes) else fail BadInput { message: "two rows have the same instant" }
}

fn read_date(line: Int, text: Str) -> Date {
  some(:date(date)) =
    parse_stamp(text) else fail bad_line(line, "expected a date such as 2024-12-24, with no time")
  date
}

pub fn read_holidays(file: [u8]) -> List<Holiday> {
  var holidays = List<Holiday>()
  each_row(file, "from", "to", (line, from_text, to_text) => {
    from = read_date(line, from_text)
    to = if to_text.is_empty() { from } else { read_date(line, to_text) }
    if to < from { fail bad_line(line, "the holiday ends before it begins") }
    holidays.push(Holiday { from, to })
  })

  holidays
}

fn day_with_line(day: DayNumber, first_lines: Map<DayNumber, Int>) -> Text {
  line = first_lines.get(day) else panic("a day with a total has a row")
  "{Date.from_day_number(day)} (line {line})"
}

pub fn read_events(file: [u8], days: LocalDays) -> Series {
  var sums = Totals.new(), first_lines = Map<DayNumber, Int>()
  each_row(file, "time", "amount", (line, time_text, amount_text) => {
    stamp = parse_stamp(time_text)
      else fail bad_line(line, "expected a time such as 2024-03-31T18:30Z, or a date")
    amount = Amount.read(amount_text) else fail bad_line(
      line,
      "expected an amount such as 12.5, with up to 6 decimal places and within {amount_limit} of 0",
    )
    day = days.day_of(stamp) catch e { fail bad_line(line, e.message) }
    sums.add(day, amount) catch _ {
      fail bad_line(line, "the day's total is more than {amount_limit} from 0")
    }

    // Comparing the sizes tells whether the day is new, without a second lookup for every row.
    if first_lines.size < sums.by_day.size { first_lines[day] = line }
  })

  series = sums.series() catch span {
    first = day_with_line(span.first, first_lines)
    last = day_with_line(span.last, first_lines)
    fail BadInput {
      message: "the events span more than {max_years} calendar years, from {first} to {last}",
    }
  }

  series else fail BadInput { message: "there are no events" }
}
