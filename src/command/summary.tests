// When --summary prints, and what it says.
import server/scenarios { run_command }
import ../main { closures, daily, december_sales, expect_summary, with_tool }

test "the summary takes the picture's place, or follows its save" with scenarios {
  with_tool(() => {
    printed = run_command("events --summary")
    expect printed.stdout.starts_with("Days: 2024-02-28 to 2024-06-30\n")
    expect run_command("events --summary -o map.svg") == printed
    expect scenarios.read_file("map.svg") == some(run_command("events").stdout)
  })
}

test "no summary is printed if the picture isn't saved, or an input is refused" with scenarios {
  with_tool(() => {
    scenarios.write_file("h.csv", "from,to\n2024-01-01,\n2024-12-26,2024-12-24\n")
    scenarios.write_file("wide.csv", "time,amount\n2024-01-01,1\n1924-12-31,0\n")
    (arguments, exit_code) = each(
      ("events -o nowhere/map.svg", 3),
      ("events -o berlin", 2),
      ("events --holidays h.csv -o h.csv", 2),
      ("events --holidays h.csv", 1),
      ("wide.csv", 1),
    )
    ended = run_command("{arguments} --summary")
    expect ended.exit_code == exit_code and ended.stdout == ""
  })
}

test "the summary gives the span, the streaks and the best day" with scenarios {
  with_tool(() => {
    input = "time,amount\n{daily("2020-01-01", 1200)}2023-04-16,1500.5\n2023-04-17,0"
    expect run_command("--off mon --summary", input: input).stdout.starts_with("""
      Days: 2020-01-01 to 2023-04-17
      Longest streak: 1,200 days, 2020-01-01 to 2023-04-14
      Current streak: 1 day, 2023-04-16 to 2023-04-16
      Best day: 1,500.5 on 2023-04-16

      """)
  })
}

test "a shop's summary counts its weekend as excused" with scenarios {
  input = """
    time,amount
    2024-02-27,500
    2024-02-28,600.5
    2024-02-29,650
    2024-03-01,900
    2024-03-02,20
    2024-03-04T09:00,300
    2024-03-04T15:00,400
    2024-03-05,300
    """
  expected = """
    Days: 2024-02-27 to 2024-03-05
    Longest streak: 5 days, 2024-02-27 to 2024-03-04
    Current streak: none
    Best day: 900 on 2024-03-01
    2024-02: total 1,750.5, met 3, missed 0, excused 0
    2024-03: total 1,920, met 2, missed 1, excused 2
    2024: total 3,670.5, met 5, missed 1, excused 2
    """
  with_tool(() => expect_summary("--goal 500 --off sat,sun", input, expected))
}

test "each year's line follows its months', and the picture is saved too" with scenarios {
  expected = """
    Days: 2024-12-17 to 2025-01-04
    Longest streak: 6 days, 2024-12-19 to 2025-01-03
    Current streak: 6 days, 2024-12-19 to 2025-01-03
    Best day: 6 on 2024-12-21
    2024-12: total 14, met 5, missed 1, excused 9
    2024: total 14, met 5, missed 1, excused 9
    2025-01: total 7, met 2, missed 0, excused 2
    2025: total 7, met 2, missed 0, excused 2
    """
  with_tool(() => {
    scenarios.write_file("h.csv", closures)
    expect_summary("--off sun,sat,sun --holidays h.csv -o shop.svg", december_sales, expected)
    expect scenarios.read_file("shop.svg")
      == some(run_command("--off sat,sun --holidays h.csv", input: december_sales).stdout)
  })
}

test "a summary may have no streak or best day, and totals beyond a day's limit" with scenarios {
  input = """
    time,amount
    2023-11-30,0
    2024-01-01,-9000000000000
    2024-01-02,-9000000000000.000001
    """
  expected = """
    Days: 2023-11-30 to 2024-01-02
    Longest streak: none
    Current streak: none
    Best day: none
    2023-11: total 0, met 0, missed 1, excused 0
    2023-12: no data, met 0, missed 31, excused 0
    2023: total 0, met 0, missed 32, excused 0
    2024-01: total -18,000,000,000,000.000001, met 0, missed 2, excused 0
    2024: total -18,000,000,000,000.000001, met 0, missed 2, excused 0
    """
  with_tool(() => expect_summary("", input, expected))
}
