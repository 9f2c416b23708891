// These tests read all three kinds of file, since the rule covers each.
import ./clocks { LocalDays }
import ./input { read_clock_table, read_events, read_holidays, refusal }
import ./rows { BadInput }

// `clock` follows a date under the time column, and `value` fits under the value column.
table FileKind | time_column: Str | value_column: Str | clock: Str | value: Str {
  events       | "time"           | "amount"          | ""         | "1"
  clock_table  | "from"           | "offset"          | "T01:00Z"  | "+01:00"
  holidays     | "from"           | "to"              | ""         | ""
}

fn FileKind.stamp(self, row: Int) -> Text { "{2000 + row}-03-01{@clock}" }

fn FileKind.count_rows(self, file: Str) -> Int {
  match self {
    :events => read_events(file, LocalDays {}).totals.count(total => total is not none)
    :clock_table => read_clock_table(file).changes.size
    :holidays => read_holidays(file).size
  }
}

const holds_a_row = "a quoted cell seems to hold another row"

table TypedNote | text: Str {
  plain         | "park"
  ditto         | `"`
  opens         | `"park`
  closes        | `6"`
  doubled       | `""`
  quoted        | `"park"`
}

type TypedNotes = List<TypedNote> where 1 <= it.size <= 6
type NoteColumn = Int where 0 <= it <= 2

test "whatever quotes are typed in the notes, every line is read or the file is refused" (
  kind: FileKind,
  notes: TypedNotes,
  column: NoteColumn,
  has_blank_lines: Bool,
) {
  var rows: List<List<Text>> = [[kind.time_column, kind.value_column]]
  rows[0].insert(column, "note")
  for index, note in notes {
    rows.push([kind.stamp(index), kind.value])
    rows[index + 1].insert(column, note.text)
  }

  file = rows.map(row => row.join(",")).join(if has_blank_lines { "\n\n" } else { "\n" })
  count = kind.count_rows(file) catch _ {
    expect notes.any(note => note is :ditto | :opens | :closes)
    return
  }

  expect count == notes.size
}

// A later line of a note, in a file whose columns are the time, the value and the note.
table NoteLine | text: Str                   | is_like_a_row: Bool {
  blank        | ""                          | false
  words        | "eggs, milk, bread"         | false
  too_few      | "2024-02-20, called back"   | false
  too_many     | `2024-02-20,1,""a,b""`      | false
  no_such_date | "2024-02-30,1,x"            | false
  date_later   | "x,2024-02-20,2024-02-21"   | false
  date_quoted  | `""2024-02-20"",1,x`        | false
  dated        | "2024-02-20,1,x"            | true
  timed        | " 2024-02-20T09:00Z ,lots," | true
}

// A comma on its first line gives that line too many cells to be like a row.
data LongNote { begins_with_comma: Bool, later: NoteLines, follows_blank: Bool }
type NoteLines = List<NoteLine> where it.size <= 3
type LongNotes = List<LongNote> where 1 <= it.size <= 4

test "a row of several lines is refused just if two of them are like rows" (
  kind: FileKind,
  notes: LongNotes,
  has_returns: Bool,
) {
  var lines: List<Text> = ["\u{feff}{kind.time_column},{kind.value_column},note"]
  var mistakes = List<Int>()
  for index, note in notes {
    if note.follows_blank { lines.push("") }
    if Int(not note.begins_with_comma) + note.later.count(line => line.is_like_a_row) >= 2 {
      mistakes.push(lines.size + 1)
    }

    lines.push("{kind.stamp(index)},{kind.value},\"{if note.begins_with_comma { "," } else { "" }}")
    for line in note.later { lines.push(line.text) }
    lines[lines.size - 1].add("\"")
  }

  file = lines.join(if has_returns { "\r\n" } else { "\n" })
  count = kind.count_rows(file) catch e {
    expect e == BadInput { line: mistakes.first(), message: holds_a_row }
    return
  }

  expect mistakes.is_empty() and count == notes.size
}

test "a row that holds another is refused as that, even if it's the header or has other mistakes" {
  expect refusal("\ntime,amount,\"note\n2024-05-01,1,\n2024-05-02,1,6\"\n2024-05-03,1,")
    == "2: {holds_a_row}"
  expect refusal("time,amount\n2024-05-01,\"\n2024-05-02,\"") == "2: {holds_a_row}"
  expect refusal("time,amount,a,b\n2024-05-01,1,x,\"\n2024-05-02,1,\",y") == "2: {holds_a_row}"
}
