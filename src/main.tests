// These tests run the real main on a simulated machine.
import server/scenarios { CommandResult, check_all_or_nothing, run_command, start_command }

const events = """
  time,amount
  2024-02-28T23:30Z,5
  2024-02-29T12:00Z,2.5
  2024-03-01,0
  2024-06-30T22:30Z,40
  """

const berlin = "from,offset\n2024-01-01T00:00Z,+01:00\n2024-03-31T01:00Z,+02:00\n"

fn with_tool(scene: fn()) {
  scenarios.run(main, autostart: false, files: [("events", events), ("berlin", berlin)], scene)
}

fn refused(exit_code: u8, message: Str) -> CommandResult {
  CommandResult { exit_code, stderr: "days: {message}\n" }
}

test "the clock table and the day's start decide the totals" with scenarios {
  with_tool(() => {
    in_utc = run_command("events").stdout
    expect in_utc.contains("Wed 2024-02-28: 5<") and in_utc.contains("Sun 2024-06-30: 40<")
    local = run_command("events --clocks berlin").stdout
    expect local.contains("Thu 2024-02-29: 7.5<") and local.contains("Mon 2024-07-01: 40<")
    expect local.contains("Wed 2024-02-28: no data<") and local.contains("Fri 2024-03-01: 0<")
    expect run_command("events --clocks berlin --day-start 1").stdout == in_utc
  })
}

test "it reads a file or standard input, and prints or saves" with scenarios {
  with_tool(() => {
    printed = run_command("events")
    expect printed.stdout.starts_with("<svg ") and printed.stdout.ends_with("</svg>\n")
    expect run_command("", input: events) == printed
    expect run_command("events -o map.svg") == CommandResult {}
    expect scenarios.read_file("map.svg") == some(printed.stdout)
  })
}

test "a title can't add markup" with scenarios {
  with_tool(() => {
    picture = run_command("events --title '<b>R&D'").stdout
    expect picture.contains("&lt;b&gt;R&amp;D") and not picture.contains("<b>")
  })
}

test "each failure has its message and exit code" with scenarios {
  with_tool(() => {
    expect run_command("", input: "time,amount\n")
      == refused(1, "standard input: there are no events")
    expect run_command("events --clocks events")
      == refused(1, "events, line 1: expected a header that names the columns from and offset")
    expect run_command("x") == refused(2, "\"x\": no such file or folder")
    expect run_command("events -o ./events") == refused(2, "--out names an input file")
    expect run_command("events --clocks berlin -o berlin")
      == refused(2, "--out names an input file")
    expect run_command("events --day-start 24").exit_code == 2
    expect run_command("events --classes 0").exit_code == 2
    expect run_command("events --classes 10").exit_code == 2
    expect run_command("events -o nowhere/map.svg").exit_code == 3
  })
}

test "whatever fails, the picture is saved whole or not at all" with scenarios {
  with_tool(() => check_all_or_nothing("events -o map.svg"))
}

test "a reader that goes away ends the tool with 141" with scenarios {
  with_tool(() => {
    process = start_command("events")
    process.close_output()
    expect process.wait_for_exit(1m) == 141
  })
}

test "each month has a stepped outline" with scenarios {
  with_tool(() => {
    picture = run_command("events").stdout
    expect picture.count(`class="month"`) == 12

    // February 2024 runs from a Thursday in the fifth week to a Thursday in the ninth.
    expect picture.contains(`d="M72 54L90 54L90 0L162 0L162 72L144 72L144 126L72 126Z"`)
  })
}

test "the legend gives each class's range, and explains the empty cells" with scenarios {
  with_tool(() => {
    picture = run_command("events --classes 2").stdout
    expect picture.contains(">0 to 5 (3 days)<") and picture.contains(">40 (1 day)<")
    expect picture.contains(">No data<") and picture.contains(">Zero<")
  })
}

// An event of 1 on each of these days.
fn daily(first: Str, days: Int) -> Text {
  start = time.Date.parse(first) else panic("that's a date")
  List.filled_by(days, day => "{start.plus_days(day) else panic("that's a date")},1\n").join("")
}

test "the longest streak is outlined in both of its years, and others are threaded" with scenarios {
  input = "time,amount\n{daily("2023-12-28", 8)}{daily("2024-01-12", 5)}{daily("2024-02-01", 4)}"
  with_tool(() => {
    picture = run_command("", input: input).stdout
    expect picture.contains("Longest streak: 8 days, 2023-12-28 to 2024-01-04")
    expect paths(picture, "longest") == ["M936 54L954 54L954 126L936 126Z", "M0 0L18 0L18 72L0 72Z"]
    expect paths(picture, "streak") == ["M27 81V126M45 0V27"]
  })
}

// The `d` of each path of this class in the years' bands, which follow the legend.
fn paths(picture: Str, class: Str) -> List<Text> {
  bands = picture.cut_text(`<g class="year"`).1 else panic("there's a year")
  bands.replace("'", "\"")
    .lines()
    .filter_map(
      line => line.cut_text("<path class=\"{class}\" d=\"").1.map(rest => Text(rest.cut('"').0))
    )
}

test "records get diamonds, and the one that stands gets a star" with scenarios {
  input = "time,amount\n2024-01-01,3\n2024-01-02,3\n2024-01-03,1200.5\n2024-01-04,1200.5"
  with_tool(() => {
    picture = run_command("", input: input).stdout
    expect picture.contains("Best day: 1,200.5 on 2024-01-03")
    expect paths(picture, "record").map(path => Text(path.cut('l').0)) == ["M9 5"]
    expect paths(picture, "best").map(path => Text(path.cut('l').0)) == ["M9 38"]
  })
}

test "with nothing above zero, there's no streak and no record" with scenarios {
  with_tool(() => {
    picture = run_command("", input: "time,amount\n2024-01-01,0\n2024-01-02,-3").stdout
    expect picture.contains("Tue 2024-01-02: -3<")
    expect not picture.contains("Longest streak") and not picture.contains("Best day")
  })
}
