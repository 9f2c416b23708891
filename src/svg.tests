// These tests draw some events, read the picture back and check what it tells a reader.
import ./classes { ClassCount }
import ./clocks { LocalDays }
import ./grid { WeekStart }
import ./input
import ./picture { Element, Picture }

fn date(year: Int, month: Int, day: Int) -> Date {
  Date.of(year, month, day) else panic("that's a date")
}

fn drawn(events: [(Date, Int)], week_start: WeekStart, class_count: ClassCount = 5) -> Picture {
  rows = events.map(((day, amount)) => "{day},{amount}\n").join("")
  series = input.read_events("time,amount\n{rows}", LocalDays {})
  picture.read(draw(HeatMap(series, week_start, class_count), "Test"))
}

const text_height = 11

test "each year has a band of its own, below the legend and on the page" {
  // The years 2012 and 2028 reach the 54th column, and long labels make the legend wrap.
  (first_year, years) = each((2011, 4), (2028, 1), (0, 2), (9998, 2))
  last_day = date(first_year + years - 1, 12, 31)
  scale = each(1, 1_000_000_000_000)
  events = List.filled_by(9, i => (date(first_year, 1, i + 1), i * scale))
  page = drawn(events + [(last_day, 1)], each(WeekStart.all), 9)

  var bottom = 0
  for key in page.all_of("key") {
    for element in key.elements.filter(element => element.tag is "rect" | "text") {
      expect 0 < element.start().x < page.width
      bottom = max(bottom, element.start().y)
    }
  }

  bands = page.all_of("year")
  expect bands.size == years
  for index, band in bands {
    year = first_year + index
    [name] = band.all_of("year-name") else panic("a band has one name")
    expect name.text == "{year}"
    expect name.start().x >= 0 and name.start().y > bottom + text_height

    cells = band.all_of("day")
    expect cells.map(cell => cell.date()) == date(year, 1, 1).through(date(year, 12, 31))
    for day, cell in cells {
      expect 0 <= cell.start().x < cell.end().x <= page.width
      expect name.start().y < cell.start().y < cell.end().y <= page.height
      expect day == 0 or is_clear_of(cell, cells[day - 1])
      expect day < 7 or is_clear_of(cell, cells[day - 7])
      bottom = max(bottom, cell.end().y)
    }
  }
}

fn is_clear_of(later: Element, earlier: Element) -> Bool {
  later.start().x > earlier.end().x or later.start().y > earlier.end().y
}

// A common year and a leap year that begin on each of the seven weekdays.
const every_kind_of_year = [
  2018, 2019, 2014, 2015, 2021, 2022, 2023, 2024, 2008, 2020, 2004, 2016, 2000, 2012,
]

test "each weekday's name is beside its cells, and each month's is over its first full week" {
  week_start = each(WeekStart.all)
  band = drawn([(date(each(every_kind_of_year), 6, 1), 1)], week_start).all_of("year")[0]
  cells = band.all_of("day")

  weekdays = band.all_of("weekday")
  for cell in cells {
    [label] = weekdays.filter(label => cell.start().y < label.start().y <= cell.end().y)
      else panic("a row has one label")
    expect label.text == "Mon Tue Wed Thu Fri Sat Sun".words().list()[cell.date().weekday() - 1]
    expect 0 <= label.start().x < cell.start().x
  }

  months = band.elements.filter(element => element.tag == "text" and element.get("class") == "")
  expect months.map(label => label.text).join(" ")
    == "Jan Feb Mar Apr May Jun Jul Aug Sep Oct Nov Dec"
  for index, label in months {
    below = cells.filter(cell => cell.start().x == label.start().x)
    expect below.size == 7 and below[0].date().day <= 7
    expect below.all(cell => cell.date().month == index + 1)
    expect 0 < below[0].start().y - label.start().y <= text_height
  }
}
