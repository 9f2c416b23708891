// Which day an event counts toward, by --clocks and --day-start.
import server/scenarios { run_command }
import ../main { expect_summary, printed_picture, refused, with_files, with_tool }

test "the clock table and the day's start decide the totals" with scenarios {
  with_tool(() => {
    in_utc = printed_picture("events").tips()
    expect in_utc.has("Wed 2024-02-28: 5") and in_utc.has("Sun 2024-06-30: 40")
    local = printed_picture("events --clocks berlin").tips()
    expect local.has("Thu 2024-02-29: 7.5") and local.has("Mon 2024-07-01: 40")
    expect local.has("Wed 2024-02-28: no data") and local.has("Fri 2024-03-01: 0")
    expect run_command("events --clocks berlin --day-start 1") == run_command("events")
  })
}

test "the starting hour moves a time of midnight, but not a bare date" with scenarios {
  input = """
    time,amount
    2024-03-01 00:00:00,1
    2024-03-01,2
    2024-03-02T03:59:60,4
    2024-03-02T24:00,8
    """
  expected = """
    Days: 2024-02-29 to 2024-03-02
    Longest streak: 3 days, 2024-02-29 to 2024-03-02
    Current streak: 3 days, 2024-02-29 to 2024-03-02
    Best day: 8 on 2024-03-02
    2024-02: total 1, met 1, missed 0, excused 0
    2024-03: total 14, met 2, missed 0, excused 0
    2024: total 15, met 3, missed 0, excused 0
    """
  with_tool(() => expect_summary("--day-start 4", input, expected))
}

test "where clocks go back over midnight, a later event lands on an earlier day" with scenarios {
  st_johns = "from,offset\n2006-10-29T02:31Z,-03:30\n2006-04-02T03:31Z,-02:30\n"
  input = "time,amount\n2006-10-29T02:30Z,1\n2006-10-29T02:31Z,2\n"
  expected = """
    Days: 2006-10-28 to 2006-10-29
    Longest streak: 2 days, 2006-10-28 to 2006-10-29
    Current streak: 2 days, 2006-10-28 to 2006-10-29
    Best day: 2 on 2006-10-28
    2006-10: total 3, met 2, missed 0, excused 0
    2006: total 3, met 2, missed 0, excused 0
    """
  with_files([("c.csv", st_johns)], () => expect_summary("--clocks c.csv", input, expected))
}

test "a date that the clocks skip is missed, and ends a streak" with scenarios {
  samoa = "from,offset\n2011-09-24T14:00Z,-10:00\n2011-12-30T10:00Z,+14:00\n"
  input = "time,amount\n2011-12-28T20:00Z,1\n2011-12-30T09:59Z,2\n2011-12-30T10:00Z,2\n"
  expected = """
    Days: 2011-12-28 to 2011-12-31
    Longest streak: 2 days, 2011-12-28 to 2011-12-29
    Current streak: 1 day, 2011-12-31 to 2011-12-31
    Best day: 2 on 2011-12-29
    2011-12: total 5, met 3, missed 1, excused 0
    2011: total 5, met 3, missed 1, excused 0
    """
  with_files([("c.csv", samoa)], () => expect_summary("--clocks c.csv", input, expected))
}

test "a time before the clock table is only refused if it needs the table" with scenarios {
  input = "time,amount\n2024-03-01T12:00,1\n2024-03-31T00:59Z,2\n"
  with_files([("c.csv", "from,offset\n2024-03-31T01:00Z,+02:00\n")], () => {
    expect run_command("--clocks c.csv --summary", input: input)
      == refused(1, "standard input, line 3: the time is before the first row of the clock table")
  })
}
