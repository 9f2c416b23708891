// Two stray quotes, such as ditto marks, join their rows into one that's still valid CSV. This
// notices such a row, by the rule that at most one of a row's lines may look like a row itself.
import csv
import ./times { parse_stamp }

// A file's lines as they were typed. The CSV reader only gives cells, which have lost their quotes.
pub type TypedLines {
  rest: Str,  // the file, from the start of `line`
  line: Int,
  has_quotes: Bool,
}

pub fn TypedLines.new(file: Str) -> TypedLines {
  TypedLines { rest: file, line: 1, has_quotes: file.has('"') }
}

// Lines have to be asked for in order.
fn TypedLines.line_at(edit self, line: Int) -> Str {
  require line >= @line

  while @line < line {
    @rest = @rest.cut('\n').1 else panic("the reader has seen that line")
    @line += 1
  }

  @rest.cut('\n').0
}

fn is_like_a_row(line: Str, width: Int, time_at: Int) -> Bool {
  line.split(',').count() == width
    and line.split(',').get(time_at) is some(cell)
    and parse_stamp(cell.trim()) is not none
}

// Judges the reader's current row, in a file whose rows have `width` cells and a time at `time_at`.
pub inline fn TypedLines.holds_another_row(
  edit self,
  reader: csv.Reader,
  width: Int,
  time_at: Int,
) -> Bool {
  // Without quotes, no cell has a line break, so most files are spared the search.
  if not @has_quotes { return false }

  line_breaks = reader.row.sum(cell => cell.bytes.count(byte => byte == '\n'))
  if line_breaks == 0 { return false }

  var like_rows = 0
  for line in reader.line..=reader.line + line_breaks {
    if is_like_a_row(@line_at(line), width, time_at) { like_rows += 1 }
  }

  like_rows >= 2
}
