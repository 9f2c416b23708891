// Where the picture goes, and which files it may replace. The scripts in test/ try redirections and
// real streams.
import file_details
import server/scenarios { CommandResult, check_all_or_nothing, run_command, start_command }
import ../main { events, refused, with_files, with_tool }

test "it reads a file or standard input, and prints or saves" with scenarios {
  with_tool(() => {
    printed = run_command("events")
    expect printed.stdout.starts_with("<svg ") and printed.stdout.ends_with("</svg>\n")
    expect run_command("", input: events) == printed
    expect run_command("events -o map.svg") == CommandResult {}
    expect scenarios.read_file("map.svg") == some(printed.stdout)
  })
}

test "a reader that goes away ends the tool with 141" with scenarios {
  with_tool(() => {
    process = start_command("events")
    process.close_output()
    expect process.wait_for_exit(1m) == 141
  })
}

test "whatever fails, the picture is saved whole or not at all" with scenarios {
  with_tool(() => check_all_or_nothing("events -o map.svg"))
}

test "a picture replaces the one that was saved before" with scenarios {
  with_tool(() => {
    expect run_command("events -o chart") == CommandResult {}
    expect run_command("events --title Again -o chart") == CommandResult {}
    expect scenarios.read_file("chart") == some(run_command("events --title Again").stdout)
  })
}

const not_a_picture = "--out names a file that isn't a picture"

test "the picture doesn't replace events that are piped in, or another year's" with scenarios {
  with_tool(() => {
    expect run_command("-o events", input: events) == refused(2, not_a_picture)
    expect scenarios.read_file("events") == some(events)

    last_year = "time,amount,note\n2023-05-01,2,<svg\n"
    scenarios.write_file("2023.svg", last_year)
    expect run_command("-o 2023.svg events") == refused(2, not_a_picture)
    expect scenarios.read_file("2023.svg") == some(last_year)
  })
}

// Generated files have these beginnings, since random bytes would seldom come near a picture's.
table Opening | text: Str {
  nothing     | ""
  picture     | "<svg"
  cut_short   | "<sv"
  capitals    | "<SVG"
  indented    | " <svg"
  marked      | "\u{feff}<svg"
  declared    | "<?xml version='1.0'?><svg"
  header      | "time,amount\n"
}

table OutName | path: Str {
  svg         | "out.svg"
  csv         | "out.csv"
  link        | "link"
}

// A file may be filled while the tool waits for its events, as by `export | tee out | days -o out`.
test "a file is replaced just if it's empty or a picture, whenever it was written" (
  opening: Opening,
  rest: List<u8>,
  name: OutName,
  is_written_late: Bool,
) with scenarios {
  contents = concat([opening.text, rest])
  file = if name is :link { "target" } else { name.path }
  with_tool(() => {
    file_details.make_symlink("target", "link")
    if not is_written_late { scenarios.write_file(file, contents) }
    process = start_command("-o {name.path}")
    scenarios.wait(1s)
    if is_written_late { scenarios.write_file(file, contents) }
    process.type_text(events)
    process.close_input()
    exit_code = process.wait_for_exit(1m) else panic("it has all of its input")
    ended = CommandResult { exit_code, stdout: process.stdout(), stderr: process.stderr() }

    if contents.is_empty() or contents.starts_with("<svg") {
      expect ended == CommandResult {}
      expect scenarios.read_file(file) == some(run_command("events").stdout)
    } else {
      expect ended == refused(2, not_a_picture)
      expect scenarios.read_file_bytes(file) == some(contents)
    }
  })
}

test "--out is judged before the inputs are read" with scenarios {
  with_tool(() => {
    scenarios.write_file("notes", "<sv")
    inputs = each("", "missing", "berlin", "events --clocks events")
    expect run_command("{inputs} -o notes") == refused(2, not_a_picture)
  })
}

test "a refused --out is reported before a mistake in a row, even with --summary" with scenarios {
  with_files([("bad.csv", "time,amount\n2024-03-01,lots\n"), ("notes.txt", "Buy milk\n")], () => {
    expect run_command("bad.csv --summary -o notes.txt") == refused(2, not_a_picture)
  })
}

test "a file that can't be read is left alone, unless it's empty" with scenarios {
  contents = each("", "<svg/>", events)
  with_tool(() => {
    scenarios.write_file("out", contents)
    file_details.chmod("out", 0o200)
    ended = run_command("events -o out")
    file_details.chmod("out", 0o600)
    if contents.is_empty() {
      expect ended == CommandResult {}
      expect scenarios.read_file("out") == some(run_command("events").stdout)
    } else {
      expect ended == refused(3, "couldn't write the picture: \"out\": access is denied")
      expect scenarios.read_file("out") == some(contents)
    }
  })
}
