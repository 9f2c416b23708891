// Walks through the rows of a CSV file. Each kind of file has two columns that are read: one with a
// time or a date, and one with the value that goes with it.
import csv
import ./stray_quotes { TypedLines }

// What's wrong with a file. It has no line if it's about the file as a whole.
pub data BadInput { line: Int? = none, message: Text }

pub fn bad_line(line: Int, message: Str) -> BadInput { BadInput { line, message } }

// Moves to the next row that isn't blank. A spreadsheet saves a blank row as commas.
fn next_filled_row(edit reader: csv.Reader) -> Bool {
  while reader.next() {
    if reader.row.any(cell => not cell.is_blank()) { return true }
  }

  false
}

// Its line, how many cells it has, and which of them are the two columns.
data Header { line: Int, width: Int, time_at: Int, value_at: Int }

// A named reader wouldn't do, since it also refuses a blank row of another width, or two other
// columns of one name.
fn read_header(edit reader: csv.Reader, time_column: Str, value_column: Str) -> Header {
  _ = next_filled_row(edit reader)
  names = reader.row.map(name => name.trim().lower_ascii())
  (some(time_at), some(value_at)) = (names.find(time_column), names.find(value_column))
    else fail bad_line(
      reader.line,
      "expected a header that names the columns {time_column} and {value_column}",
    )
  if names.count(name => name == time_column or name == value_column) > 2 {
    fail bad_line(reader.line, "two columns have the same name")
  }

  Header { line: reader.line, width: names.size, time_at, value_at }
}

// Stray quotes come first, since the row that they make may have the wrong width too. This and the
// rule that it asks are inline, since the calls would add 3% to the time that a row takes.
inline fn check_row(reader: csv.Reader, header: Header, edit lines: TypedLines) {
  if lines.holds_another_row(reader, header.width, header.time_at) {
    fail bad_line(reader.line, "a quoted cell seems to hold another row")
  }

  if reader.row.size != header.width {
    fail bad_line(reader.line, "a row has a different number of cells than the header")
  }
}

// Calls `handle` with the line number, the time and the value of each row below the header.
pub fn each_row(
  file: [u8],
  time_column: Str,
  value_column: Str,
  handle: fn(Int, Str, Str) fails BadInput,
) fails BadInput {
  text = file.utf8() else fail BadInput { message: "the text isn't UTF-8" }
  {
    var reader = csv.reader(text, ','), lines = TypedLines(text)
    header = read_header(edit reader, time_column, value_column)

    // This begins at the header, which is checked like any other row.
    loop {
      check_row(reader, header, edit lines)
      if reader.line > header.line {
        handle(reader.line, reader.row[header.time_at].trim(), reader.row[header.value_at].trim())
      }

      if not next_filled_row(edit reader) { break }
    }
  } catch csv.ParseError(e) {
    fail bad_line(e.line, "{e.kind.message()}")
  }
}
