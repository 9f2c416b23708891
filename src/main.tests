// The command's tests run the real main on a simulated machine. Each subject has a file in
// command/. This one has what they share, and then the tests of the command line as a whole.
import server/scenarios { CommandResult, run_command }
import ./examples
import ./picture { Picture }

pub const events = """
  time,amount
  2024-02-28T23:30Z,5
  2024-02-29T12:00Z,2.5
  2024-03-01,0
  2024-06-30T22:30Z,40
  """

const berlin = "from,offset\n2024-01-01T00:00Z,+01:00\n2024-03-31T01:00Z,+02:00\n"

pub const closures = """
  name,From,To
  New Year,2025-01-01,
  Closed,2024-12-24,2024-12-31
  Christmas,2024-12-25,2024-12-26
  Long ago,1800-01-01,1800-01-02
  """

pub const december_sales = """
  time,amount
  2024-12-17,4
  2024-12-19,1
  2024-12-20,2
  2024-12-21,6
  2024-12-23,3
  2024-12-27,-2
  2025-01-02,6
  2025-01-03,1
  2025-01-04,0
  """

// An event of 1 on each of these days.
pub fn daily(first: Str, days: Int) -> Text {
  examples.rows_of(examples.repeated(time.Date.parse(first) else panic("that's a date"), days, 1))
}

// Runs the scene on a machine that has just these files, each a name and its text.
pub fn with_files(files: [(Str, Str)], scene: fn()) {
  scenarios.run(main, autostart: false, files: files.map(file => (file.0, file.1.bytes)), scene)
}

// Most scenes start with the files `events` and `berlin`.
pub fn with_tool(scene: fn()) { with_files([("events", events), ("berlin", berlin)], scene) }

pub fn printed_picture(arguments: Str, input: Str = "") -> Picture {
  picture.read(run_command(arguments, input: input).stdout)
}

pub fn saved_picture(path: Str) -> Picture {
  picture.read(scenarios.read_file(path) else panic("it was saved"))
}

pub fn expect_summary(options: Str, input: Str, expected: Str) {
  expect run_command("{options} --summary", input: input)
    == CommandResult { stdout: "{expected}\n" }
}

pub fn refused(exit_code: u8, message: Str) -> CommandResult {
  CommandResult { exit_code, stderr: "days: {message}\n" }
}

pub fn too_wide(name: Str, ends: Str) -> CommandResult {
  refused(1, "{name}: the events span more than 100 calendar years, {ends}")
}

test "each failure has its message and exit code" with scenarios {
  with_tool(() => {
    expect run_command("", input: "time,amount\n")
      == refused(1, "standard input: there are no events")
    expect run_command("events --clocks events")
      == refused(1, "events, line 1: expected a header that names the columns from and offset")
    expect run_command("x") == refused(2, "\"x\": no such file or folder")
    expect run_command("events -o ./events") == refused(2, "--out names an input file")
    expect run_command("events --clocks berlin -o berlin")
      == refused(2, "--out names an input file")
    expect run_command("events --day-start 24").exit_code == 2
    expect run_command("events --classes 0").exit_code == 2
    expect run_command("events --classes 10").exit_code == 2
    expect run_command("events -o nowhere/map.svg").exit_code == 3
  })
}

test "of any other option that's repeated, the last one counts" with scenarios {
  (earlier, later) = each(
    ("--clocks missing", "--clocks berlin"),
    ("--day-start 23", "--day-start 4"),
    ("--goal 40", "--goal 5"),
    ("--since 2025", "--since 2024"),
    ("--classes 1", "--classes 2"),
    ("--week-start monday", "--week-start sunday"),
    ("--title One", "--title Two"),
    ("-o berlin", "--out map.svg"),
  )
  with_tool(() => {
    ended = run_command("events {earlier} {later}")
    expect ended.exit_code == 0 and ended == run_command("events {later}")
  })
}
