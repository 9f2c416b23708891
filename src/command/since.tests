// What --since leaves out of the picture and the summary, and what it keeps.
import server/scenarios { run_command }
import ../main {
  daily, expect_summary, printed_picture, refused, saved_picture, too_wide, with_files, with_tool,
}

const growing_sales = """
  time,amount
  2021-04-06,20
  2021-04-07,35
  2022-09-12,60
  2024-12-27,500
  2024-12-30,520
  2024-12-31,900
  2025-01-02,950
  2025-01-03,510
  """

test "--since takes a whole number from 0 to 9999, and nothing else" with scenarios {
  with_tool(() => {
    ended = run_command("events --since {each("-1", "10000", "2024-03-01", "2024.0", "x", "''")}")
    expect ended.exit_code == 2 and ended.stdout == "" and ended.stderr.contains("--since")
    expect printed_picture("--since 9999", "time,amount\n9998-01-01,1\n9999-12-31,0").band_names()
      == ["9999"]
  })
}

test "--since leaves out the earlier bands, keeps an empty one, and adds none" with scenarios {
  (since, expected) = each(
    (2019, "2021 2022 2023 2024 2025"),
    (2022, "2022 2023 2024 2025"),
    (2023, "2023 2024 2025"),
    (2025, "2025"),
  )
  with_tool(() => {
    expect printed_picture("--since {since}", growing_sales).band_names().join(" ") == expected
  })
}

test "a year no later than the first band's changes nothing" with scenarios {
  options = each("", "--summary", "--goal 30 --off sat,sun --week-start sunday")
  with_tool(() => {
    whole = run_command(options, input: growing_sales)
    expect whole.exit_code == 0
    expect run_command("{options} --since {each(0, 2020, 2021)}", input: growing_sales) == whole
  })
}

test "a year long before the events adds nothing to the summary" with scenarios {
  input = "time,amount\n2023-12-30,2\n2023-12-31,0\n2024-01-01,6\n"
  expected = """
    Days: 2023-12-30 to 2024-01-01
    Longest streak: 1 day, 2023-12-30 to 2023-12-30
    Current streak: 1 day, 2024-01-01 to 2024-01-01
    Best day: 6 on 2024-01-01
    2023-12: total 2, met 1, missed 1, excused 0
    2023: total 2, met 1, missed 1, excused 0
    2024-01: total 6, met 1, missed 0, excused 0
    2024: total 6, met 1, missed 0, excused 0
    """
  with_tool(() => expect_summary("--since 1900", input, expected))
}

test "with no events in that year or later, nothing is printed or saved" with scenarios {
  with_tool(() => {
    input = "time,amount\n2025-06-01,3\n2026-01-01T03:59,4\n"
    expect run_command("--since 2026 --day-start 4", input: input)
      == refused(1, "standard input: there are no events in 2026 or later")
    expect printed_picture("--since 2026 --day-start 3", input).band_names() == ["2026"]

    expect run_command("events --since 2025 --summary -o map.svg")
      == refused(1, "events: there are no events in 2025 or later")
    expect scenarios.read_file("map.svg") is none
  })
}

test "an event's year goes by the clocks and the starting hour" with scenarios {
  input = """
    time,amount
    2023-12-31T18:59Z,-1
    2023-12-31T19:00Z,5
    2024-01-01T03:30,-2
    2024-01-01,1
    2024-01-03T02:00,8
    """
  expected = """
    Days: 2024-01-01 to 2024-01-02
    Longest streak: 2 days, 2024-01-01 to 2024-01-02
    Current streak: 2 days, 2024-01-01 to 2024-01-02
    Best day: 8 on 2024-01-02
    2024-01: total 14, met 2, missed 0, excused 0
    2024: total 14, met 2, missed 0, excused 0
    """
  with_tool(() => {
    scenarios.write_file("tokyo.csv", "from,offset\n2000-01-01T00:00Z,+09:00\n")
    expect_summary("--since 2024 --clocks tokyo.csv --day-start 4", input, expected)
  })
}

test "the rows of a year that's left out are still checked, and count toward the 100 years"
    with scenarios {
  with_tool(() => {
    options = "--since {each(2024, 2025)} --summary"
    ended = run_command(options, input: "time,amount\n2024-03-01,5\n2019-07-01,lots\n")
    expect ended.exit_code == 1 and ended.stdout == ""
    expect ended.stderr.starts_with("days: standard input, line 3: expected an amount")
    expect run_command(options, input: "time,amount\n2024-03-01,5\n0224-03-02,1\n")
      == too_wide("standard input", "from 0224-03-02 (line 3) to 2024-03-01 (line 2)")
    expect run_command(options, input: "time,amount\n")
      == refused(1, "standard input: there are no events")
  })
}

test "a day isn't a record just because a better one is left out" with scenarios {
  input = "time,amount\n2022-05-01,90\n{daily("2022-06-01", 3)}2024-01-01,5\n2024-01-02,8"
  with_tool(() => {
    page = printed_picture("--since 2024", input)
    expect page.paths(each("record", "best", "longest")).is_empty()
    expect page.labels() == [
      "5 (1 day)",
      "8 (1 day)",
      "No data",
      "Best day: 90 on 2022-05-01",
      "Longest streak: 3 days, 2022-06-01 to 2022-06-03",
    ]
  })
}

test "a streak that began in a year that's left out keeps its whole length" with scenarios {
  expected = """
    Days: 2024-01-01 to 2024-01-02
    Longest streak: 6 days, 2023-12-28 to 2024-01-02
    Current streak: 6 days, 2023-12-28 to 2024-01-02
    Best day: 1 on 2023-12-28
    2024-01: total 2, met 2, missed 0, excused 0
    2024: total 2, met 2, missed 0, excused 0
    """
  with_tool(() => expect_summary("--since 2024", "time,amount\n{daily("2023-12-28", 6)}", expected))
}

test "a holiday in a year that's left out leaves no trace" with scenarios {
  with_tool(() => {
    scenarios.write_file("h.csv", "from,to\n2022-12-31,\n")
    expect run_command("--since 2023 --holidays h.csv", input: growing_sales)
      == run_command("--since 2023", input: growing_sales)
  })
}

test "the summary begins at the first day with data in that year" with scenarios {
  input = """
    time,amount
    2022-05-10,3
    2023-11-20,4
    2024-02-28,10
    2024-02-29,12.5
    2023-06-01,2
    2024-03-01,11
    2024-03-04,7
    """
  expected = """
    Days: 2024-02-28 to 2024-03-04
    Longest streak: 3 days, 2024-02-28 to 2024-03-01
    Current streak: 1 day, 2024-03-04 to 2024-03-04
    Best day: 12.5 on 2024-02-29
    2024-02: total 22.5, met 2, missed 0, excused 0
    2024-03: total 18, met 2, missed 2, excused 0
    2024: total 40.5, met 4, missed 2, excused 0
    """
  with_tool(() => expect_summary("--since 2024", input, expected))
}

test "an empty first band is drawn, but has no lines in the summary" with scenarios {
  expected = """
    Days: 2024-12-27 to 2025-01-03
    Longest streak: 4 days, 2024-12-30 to 2025-01-03
    Current streak: 4 days, 2024-12-30 to 2025-01-03
    Best day: 950 on 2025-01-02
    2024-12: total 1,920, met 2, missed 1, excused 2
    2024: total 1,920, met 2, missed 1, excused 2
    2025-01: total 1,460, met 2, missed 0, excused 1
    2025: total 1,460, met 2, missed 0, excused 1
    """
  with_files([("sales.csv", growing_sales), ("h.csv", "from,to\n2025-01-01,\n")], () => {
    options = "--since 2023 --classes 2 --goal 505 --off sat,sun --holidays h.csv -o recent.svg"
    expect_summary("sales.csv {options}", "", expected)
    page = saved_picture("recent.svg")
    expect page.band_names() == ["2023", "2024", "2025"]
    expect page.labels().first_items(3) == ["500 to 520 (3 days)", "900 to 950 (2 days)", "No data"]
  })
}
