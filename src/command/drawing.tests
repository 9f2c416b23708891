// What the command draws. src/svg.tests checks the drawing more closely, without the command.
import time
import server/scenarios { run_command }
import ../examples { StartYear }
import ../grid { WeekStart }
import ../main { daily, expect_summary, printed_picture, saved_picture, with_files, with_tool }

type Around = Int where 0 <= it < 240  // half hours since midnight UTC on December 29
type Tenths = Int where -10 <= it <= 30
type Events = List<(Around, Tenths)> where 1 <= it.size <= 12

// The model walks through the calendar a day at a time, with its own month lengths and weekdays.
test "the drawn cells match a simple model" (
  year: StartYear,
  happenings: Events,
  start_hour: time.Hour,
  week_start: WeekStart,
) with scenarios {
  set_time_limit(120s)

  // The clock jumps from 3:30 behind UTC to 5:00 ahead, at noon UTC on December 31.
  clock_table = "from,offset\n1800-01-01T00:00Z,-03:30\n{year}-12-31T12:00Z,+05:00"
  dates = [27, 28, 29, 30, 31].map(day => "{year}-12-{day}")
    + [1, 2, 3].map(day => "{year + 1}-01-0{day}")
  var input = "time,amount\n{year}-06-01,0\n{year + 1}-06-01,0\n"
  var sums = Map.of_pairs([("{year}-06-01", 0), ("{year + 1}-06-01", 0)])
  for (at, tenths) in happenings {
    input.add(
      "{dates[2 + at / 48]}T{(at % 48 / 2).zero_pad(2)}:{at % 2 * 3}0Z,{F64(tenths) / 10}\n"
    )
    local = 96 + at + (if at < 120 { -7 } else { 10 }) - 2 * start_hour
    sums.get_or_insert(dates[local / 48], 0) += tenths
  }

  with_files([("clocks", clock_table)], () => {
    options = "--clocks clocks --day-start {start_hour} --week-start {week_start.name} --classes 3"
    bands = printed_picture(options, input).all_of("year")
    expect bands.size == 2

    var names = copy ["Mon", "Tue", "Wed", "Thu", "Fri", "Sat", "Sun"][..]
    if week_start is :sunday { names = ["Sun", "Mon", "Tue", "Wed", "Thu", "Fri", "Sat"] }
    var colors = List<(Int, Text)>()
    for band_year in year..=year + 1 {
      band = bands[band_year - year]
      expect band.all_of("weekday").map(label => label.text) == names.map(name => Text(name))
      ringed = band.all_of("zero").map(ring => "{band.date_under(ring)}")

      // January 1 of the year 1 was a Monday.
      past = band_year - 1
      var slot = (past + past / 4 - past / 100 + past / 400 + Int(week_start is :sunday)) % 7
      is_leap = band_year % 4 == 0 and (band_year % 100 != 0 or band_year % 400 == 0)
      var cells = band.elements.filter(element => element.tag == "rect").reversed()
      for month, length in [31, 28 + Int(is_leap), 31, 30, 31, 30, 31, 31, 30, 31, 30, 31] {
        for day in 1..=length {
          cell = cells.pop() else panic("a date has no cell")
          date = "{band_year}-{(month + 1).zero_pad(2)}-{day.zero_pad(2)}"
          total = sums.get(date).map(tenths => "{F64(tenths) / 10}") else "no data"
          expect cell.text == "{names[slot % 7]} {date}: {total}"
          expect cell.start().x - cell.origin.x == slot / 7 * 18 + 2
          expect cell.start().y - cell.origin.y == slot % 7 * 18 + 2
          expect (cell.get("fill") == "#ffffff") == (total == "no data")
          expect ringed.has(date) == (total == "0")
          if sums.get(date) is some(tenths) { colors.push((tenths, cell.get("fill"))) }
          slot += 1
        }
      }

      expect cells.is_empty()
    }

    // Every channel falls along the ramp, so a darker color's text sorts first.
    expect colors.all(a => colors.all(b => a.0 > b.0 or a.1 >= b.1))
    expect Set.of(colors.map(color => color.1)).size == min(3, Set.of(sums.values()).size)
  })
}

test "each month has a stepped outline" with scenarios {
  with_tool(() => {
    outlines = printed_picture("events").paths("month")
    expect outlines.size == 12

    // February 2024 runs from a Thursday in the fifth week to a Thursday in the ninth.
    expect outlines[1] == "M72 54L90 54L90 0L162 0L162 72L144 72L144 126L72 126Z"
  })
}

test "a title can't add markup" with scenarios {
  with_tool(() => {
    source = run_command("events --title '<b>R&D'").stdout
    expect source.contains("&lt;b&gt;R&amp;D") and not source.contains("<b>")
  })
}

test "the legend gives each class's range, and explains the empty cells" with scenarios {
  with_tool(() => {
    expect printed_picture("events --classes 2").labels().first_items(4)
      == ["0 to 5 (3 days)", "40 (1 day)", "No data", "Zero"]
  })
}

test "the longest streak is outlined in both of its years, and others are threaded" with scenarios {
  input = "time,amount\n{daily("2023-12-28", 8)}{daily("2024-01-12", 5)}{daily("2024-02-01", 4)}"
  with_tool(() => {
    page = printed_picture("", input)
    expect page.labels().has("Longest streak: 8 days, 2023-12-28 to 2024-01-04")
    expect page.paths("longest") == ["M936 54L954 54L954 126L936 126Z", "M0 0L18 0L18 72L0 72Z"]
    expect page.paths("streak") == ["M27 81V126M45 0V27"]
  })
}

test "a thread that ends on January 1 shows above that day, and below December 31" with scenarios {
  input = "time,amount\n{daily("2023-06-01", 7)}{daily("2023-12-28", 5)}2024-03-05,1\n"
  expected = """
    Days: 2023-06-01 to 2024-03-05
    Longest streak: 7 days, 2023-06-01 to 2023-06-07
    Current streak: 1 day, 2024-03-05 to 2024-03-05
    Best day: 1 on 2023-06-01
    2023-06: total 7, met 7, missed 23, excused 0
    2023-07: no data, met 0, missed 31, excused 0
    2023-08: no data, met 0, missed 31, excused 0
    2023-09: no data, met 0, missed 30, excused 0
    2023-10: no data, met 0, missed 31, excused 0
    2023-11: no data, met 0, missed 30, excused 0
    2023-12: total 4, met 4, missed 27, excused 0
    2023: total 11, met 11, missed 203, excused 0
    2024-01: total 1, met 1, missed 30, excused 0
    2024-02: no data, met 0, missed 29, excused 0
    2024-03: total 1, met 1, missed 4, excused 0
    2024: total 2, met 2, missed 63, excused 0
    """
  with_tool(() => {
    expect_summary("-o b.svg", input, expected)

    // December 31's square ends at 124, and January 1's begins at 2.
    expect saved_picture("b.svg").paths("streak") == ["M945 63V126", "M9 0V9"]
    expect printed_picture("--since 2024", input).paths("streak") == ["M9 0V9"]
  })
}

test "records get diamonds, and the one that stands gets a star" with scenarios {
  input = "time,amount\n2024-01-01,3\n2024-01-02,3\n2024-01-03,1200.5\n2024-01-04,1200.5"
  with_tool(() => {
    page = printed_picture("", input)
    expect page.labels().has("Best day: 1,200.5 on 2024-01-03")
    expect page.paths("record").map(path => Text(path.cut('l').0)) == ["M9 5"]
    expect page.paths("best").map(path => Text(path.cut('l').0)) == ["M9 38"]
  })
}

test "with nothing above zero, there's no streak and no record" with scenarios {
  with_tool(() => {
    page = printed_picture("", "time,amount\n2024-01-01,0\n2024-01-02,-3")
    expect page.tips().has("Tue 2024-01-02: -3")
    expect page.labels() == ["-3 (1 day)", "0 (1 day)", "No data", "Zero"]
  })
}
