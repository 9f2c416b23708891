// How the command reads the events, and limits their totals and their span.
import server/scenarios { run_command }
import ../main { expect_summary, printed_picture, refused, too_wide, with_files, with_tool }

// A thorough run also damages these two files, to look for a panic.
test "it reads files that use every part of their formats" with scenarios {
  clock_rows = "\u{feff}Offset,Zone,From\r\n+00:53:28,LMT,1800-01-01T00Z\r\n"
    + "-04:00,\"New York, summer\",2024-03-10T02:00:00.000-05:00\r\n"
  event_rows = """
    Time,Amount,Note
    2024-W26-7,+.5,"a ""long"" run,
    on two lines"
    ,,
    2024-182 24:00,1.5e3,
    20240701T075960.5Z,-0.000001,
    "2024-07-01T10:00:00,123456789+02:00[Europe/Berlin]",9223372036854.775807,Größe
    """
  with_files([("events", event_rows), ("clocks", clock_rows)], () => {
    tips = printed_picture("events --clocks clocks --day-start 4").tips()
    expect tips.count(tip => tip.ends_with(": no data")) == 364
    expect tips.has("Sun 2024-06-30: 1,500.499999")
    expect tips.has("Mon 2024-07-01: 9,223,372,036,854.775807")
  })
}

test "a spreadsheet's export is summed exactly, and meets the last goal that's given"
    with scenarios {
  input = "\u{feff}Note, Amount ,TIME\r\n\"run, long\",0.1,2024-05-02\r\n,,\r\n\r\n"
    + "walk, 1.5e3 , 20240501\r\nswim,0.2,2024-W18-4\r\n"
  expected = """
    Days: 2024-05-01 to 2024-05-02
    Longest streak: 2 days, 2024-05-01 to 2024-05-02
    Current streak: 2 days, 2024-05-01 to 2024-05-02
    Best day: 1,500 on 2024-05-01
    2024-05: total 1,500.3, met 2, missed 0, excused 0
    2024: total 1,500.3, met 2, missed 0, excused 0
    """
  with_tool(() => expect_summary("--goal 2000 --goal 0.3", input, expected))
}

test "the limit on a day's total applies after each row" with scenarios {
  input = "time,amount\n2024-03-01,9e12\n2024-03-01,9e12\n2024-03-01,-9e12\n"
  with_tool(() => {
    expect run_command("--summary", input: input)
      == refused(1, "standard input, line 3: the day's total is more than 9.2 trillion from 0")
  })
}

test "ditto marks that would join two rows are refused" with scenarios {
  with_tool(() => {
    scenarios.write_file(
      "log.csv",
      "time,amount,note\n2024-03-01,5,park\n2024-03-02,6,\"\n2024-03-03,7,\"\n2024-03-04,8,road\n",
    )
    expect run_command("log.csv --summary")
      == refused(1, "log.csv, line 3: a quoted cell seems to hold another row")

    scenarios.write_file(
      "h.csv",
      "name,from,to\nChristmas,2024-12-24,\n\",2024-12-25,\n\",2024-12-26,\n",
    )
    expect run_command("events --holidays h.csv --summary")
      == refused(1, "h.csv, line 3: a quoted cell seems to hold another row")
  })
}

test "other notes of several lines are read" with scenarios {
  input = """
    time,amount,note
    2024-03-01,5,"Bought
    eggs, milk, bread"
    2024-03-02,6,"
    2024-02-20, called back
    solved"
    2024-03-03,7,"\""\"
    """
  expected = """
    Days: 2024-03-01 to 2024-03-03
    Longest streak: 3 days, 2024-03-01 to 2024-03-03
    Current streak: 3 days, 2024-03-01 to 2024-03-03
    Best day: 7 on 2024-03-03
    2024-03: total 18, met 3, missed 0, excused 0
    2024: total 18, met 3, missed 0, excused 0
    """
  with_tool(() => expect_summary("", input, expected))
}

test "a stray year is refused with its line, and nothing is saved" with scenarios {
  with_tool(() => {
    rows = "time,amount\n2024-02-29,3\n0224-03-01,1\n2024-03-02,5\n2024-03-02,2\n"
    scenarios.write_file("runs.csv", rows)
    expect run_command("runs.csv {each("", "-o map.svg")}")
      == too_wide("runs.csv", "from 0224-03-01 (line 3) to 2024-03-02 (line 4)")
    expect scenarios.read_file("map.svg") is none
  })
}

test "a year too many is refused, even if its amount is zero or the clock table adds it"
    with scenarios {
  with_tool(() => {
    expect run_command("", input: "time,amount\n2024-01-01,1\n1924-12-31,0\n")
      == too_wide("standard input", "from 1924-12-31 (line 3) to 2024-01-01 (line 2)")
    scenarios.write_file("clocks.csv", "from,offset\n2024-10-27T01:00Z,+01:00\n")
    expect run_command(
      "--clocks clocks.csv",
      input: "time,amount\n1925-06-01,1\n2024-12-31T23:30Z,1\n",
    ) == too_wide("standard input", "from 1925-06-01 (line 2) to 2025-01-01 (line 3)")
  })
}
