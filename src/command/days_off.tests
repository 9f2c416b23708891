// The days off that --off and --holidays give, and what they do to streaks.
import server/scenarios { run_command }
import ../main {
  closures, daily, december_sales, expect_summary, printed_picture, refused, with_files, with_tool,
}
import ../picture

test "weekdays off come in any order, and may repeat" with scenarios {
  with_tool(() => {
    input = "time,amount\n2024-01-05,1\n2024-01-08,1"
    off = each("sat,sun", "sun,sat,sun", "sat,sat,sat,sat,sat,sat,sun", "sun,sat,fri,thu,wed,tue")
    expect printed_picture("--off {off}", input)
      .labels()
      .has("Longest streak: 2 days, 2024-01-05 to 2024-01-08")
  })
}

test "all seven weekdays are refused, and so is anything but their names" with scenarios {
  with_tool(() => {
    all_seven = "mon,tue,wed,thu,fri,sat,sun"
    off = each(
      all_seven,
      "sun,{all_seven}",
      "''",
      "sat,",
      "sat,,sun",
      "saturday",
      "Sat",
      "'sat sun'",
    )
    ended = run_command("events --off {off}")
    expect ended.exit_code == 2 and ended.stdout == "" and ended.stderr.contains("--off")
  })
}

const all_days_off = refused(2, "the --off lists name all seven weekdays between them")

test "lists that name all seven weekdays between them are refused" with scenarios {
  with_tool(() => {
    expect run_command("events --off mon,tue,wed,thu --off fri,sat,sun --summary") == all_days_off
  })
}

test "the holidays are an input like the others" with scenarios {
  with_tool(() => {
    rows = "from,to\n2024-01-01,\n2024-12-26,2024-12-24\n"
    scenarios.write_file("h.csv", rows)
    expect run_command("events --holidays h.csv")
      == refused(1, "h.csv, line 3: the holiday ends before it begins")
    expect run_command("events --holidays x") == refused(2, "\"x\": no such file or folder")
    expect run_command("events --holidays h.csv -o h.csv")
      == refused(2, "--out names an input file")
    expect scenarios.read_file("h.csv") == some(rows)
  })
}

test "every holiday file is an input, and a mistake's message names its file" with scenarios {
  holidays =
    each("--holidays public.csv --holidays leave.csv", "--holidays leave.csv --holidays public.csv")
  with_tool(() => {
    scenarios.write_file("public.csv", "from,to\n2024-01-01,\n2024-02-30,\n")
    scenarios.write_file("leave.csv", "from,to\n2024-03-05,\n")
    expect run_command("events {holidays} --summary")
      == refused(1, "public.csv, line 3: expected a date such as 2024-12-24, with no time")
    expect run_command("events {holidays} -o leave.csv") == refused(2, "--out names an input file")
  })
}

test "clocks and the starting hour move events, but not holidays" with scenarios {
  input = """
    time,amount
    2024-03-29T18:00Z,5
    2024-04-01T01:59Z,4.999999
    2024-04-01T02:00Z,2
    2024-04-02T01:00Z,3
    """
  expected = """
    Days: 2024-03-29 to 2024-04-01
    Longest streak: 1 day, 2024-03-29 to 2024-03-29
    Current streak: 1 day, 2024-04-01 to 2024-04-01
    Best day: 5 on 2024-03-29
    2024-03: total 9.999999, met 1, missed 1, excused 1
    2024-04: total 5, met 1, missed 0, excused 0
    2024: total 14.999999, met 2, missed 1, excused 1
    """
  with_tool(() => {
    scenarios.write_file(
      "c.csv",
      "from,offset\n2023-10-29T01:00Z,+01:00\n2024-03-31T01:00Z,+02:00\n",
    )
    scenarios.write_file("h.csv", "from,to\n2024-03-31,\n")
    expect_summary("--clocks c.csv --day-start 4 --goal 5 --holidays h.csv", input, expected)
  })
}

test "the weekdays and the holidays of several options add up" with scenarios {
  input = "time,amount\n2024-03-01,500\n2024-03-04,500\n2024-03-07,650\n2024-03-11,500\n"
  expected = """
    Days: 2024-03-01 to 2024-03-11
    Longest streak: 4 days, 2024-03-01 to 2024-03-11
    Current streak: 4 days, 2024-03-01 to 2024-03-11
    Best day: 650 on 2024-03-07
    2024-03: total 2,150, met 4, missed 0, excused 7
    2024: total 2,150, met 4, missed 0, excused 7
    """
  with_tool(() => {
    scenarios.write_file("public.csv", "from,to\n2024-03-08,\n2024-03-06,\n")
    scenarios.write_file("leave.csv", "to,from\n2024-03-06,2024-03-05\n")
    expect_summary(
      "--off sat --holidays public.csv --off sun --holidays leave.csv",
      input,
      expected,
    )
  })
}

type WeekdayIndex = Int where 0 <= it < 7
type WeekdayList = List<WeekdayIndex> where 1 <= it.size <= 5
type JanuaryDay = Int where 1 <= it <= 31
type HolidayRows = List<(JanuaryDay, JanuaryDay)> where it.size <= 3
type OptionOff = weekdays(WeekdayList) | holidays(HolidayRows)
type OptionsOff = List<OptionOff> where it.size <= 5

// January 2024 began on a Monday.
test "just the days that are given are off, however they're split among options and files" (
  options: OptionsOff,
) with scenarios {
  set_time_limit(120s)

  names = "mon tue wed thu fri sat sun".words().list()
  with_tool(() => {
    var arguments = "events", weekdays = Set<Int>(), holidays = Set<Int>()
    for at, option in options {
      match option {
        :weekdays(list) => {
          arguments.add(" --off {list.map(index => names[index]).join(",")}")
          for index in list { weekdays.add(index) }
        }
        :holidays(rows) => {
          var file = "from,to\n"
          for (a, b) in rows {
            file.add("2024-01-{min(a, b).zero_pad(2)},2024-01-{max(a, b).zero_pad(2)}\n")
            for day in min(a, b)..=max(a, b) { holidays.add(day) }
          }

          scenarios.write_file("{at}.csv", file)
          arguments.add(" --holidays {at}.csv")
        }
      }
    }

    ended = run_command(arguments)
    if weekdays.size == 7 {
      expect ended == all_days_off
    } else {
      expect ended.exit_code == 0
      tips = picture.read(ended.stdout).tips()
      for day in 1..=31 {
        expect tips[day - 1].ends_with("2024-01-{day.zero_pad(2)}: no data (day off)")
          == (weekdays.has((day - 1) % 7) or holidays.has(day))
      }
    }
  })
}

test "a streak is outlined through the holidays and across New Year" with scenarios {
  with_files([("h.csv", closures)], () => {
    page = printed_picture("--off sun,sat,sun --holidays h.csv", december_sales)
    expect page.outlined().map(dates => "{dates.size} from {dates[0]} to {dates[dates.size - 1]}")
      == ["13 from 2024-12-19 to 2024-12-31", "3 from 2025-01-01 to 2025-01-03"]
    expect page.labels().has("Longest streak: 6 days, 2024-12-19 to 2025-01-03")

    tips = page.tips()
    expect tips.has("Sat 2024-12-21: 6")
    expect tips.has("Fri 2024-12-27: -2 (day off)")
    expect tips.has("Sat 2025-01-04: 0 (day off)")
    expect tips.has("Sun 2025-06-01: no data (day off)")
  })
}

test "a month off has no data, and doesn't make a streak longer" with scenarios {
  input = """
    time,amount
    2024-01-31,1
    2024-03-01,1
    2024-03-03,1
    2024-03-04,1
    2024-03-05,1
    2024-03-07,1
    2024-03-08,1
    2024-03-09,1
    """
  expected = """
    Days: 2024-01-31 to 2024-03-09
    Longest streak: 3 days, 2024-03-03 to 2024-03-05
    Current streak: 3 days, 2024-03-07 to 2024-03-09
    Best day: 1 on 2024-01-31
    2024-01: total 1, met 1, missed 0, excused 0
    2024-02: no data, met 0, missed 0, excused 29
    2024-03: total 7, met 7, missed 2, excused 0
    2024: total 8, met 8, missed 2, excused 29
    """
  with_tool(() => {
    scenarios.write_file("h.csv", "from,to\n2024-02-01,2024-02-29\n")
    expect_summary("--holidays h.csv", input, expected)
  })
}

test "the dot's style and key are only in a picture that has an excused day" with scenarios {
  with_tool(() => {
    expect run_command("events --off sun").stdout.contains(".excused \{")
    expect not run_command("events").stdout.lower_ascii().contains("excused")

    every_day = "time,amount\n{daily("2023-01-01", 365)}"
    expect run_command("--off sun", input: every_day) == run_command("", input: every_day)
  })
}
