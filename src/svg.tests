// These tests draw some events, read the picture back and check what it tells a reader.
import ./classes { ClassCount }
import ./examples { DaysLater, SmallPlan, SmallTotal, StartYear, date, plus, repeated }
import ./goals { Holiday, Plan }
import ./grid { WeekStart }
import ./marks_model
import ./picture { Element, Picture }

fn drawn(
  events: [(Date, Int)],
  week_start: WeekStart,
  class_count: ClassCount = 5,
  plan: Plan = Plan {},
  since: time.Year = 0,
) -> Picture {
  series = examples.series_of(examples.rows_of(events))
  picture.read(draw(HeatMap(series, week_start, class_count, plan, since), "Test"))
}

const text_height = 11

test "each year has a band of its own, below the legend and on the page" {
  // The years 2012 and 2028 reach the 54th column, and long labels make the legend wrap.
  (first_year, years) = each((2011, 4), (2028, 1), (0, 2), (9998, 2))
  last_day = date(first_year + years - 1, 12, 31)
  scale = each(1, 1_000_000_000_000)
  events = List.filled_by(9, i => (date(first_year, 1, i + 1), i * scale))
  page = drawn(events + [(last_day, 1)], each(WeekStart.all), 9)

  var bottom = 0
  for key in page.all_of("key") {
    for element in key.elements.filter(element => element.tag is "rect" | "text") {
      expect 0 < element.start().x < page.width
      bottom = max(bottom, element.start().y)
    }
  }

  bands = page.all_of("year")
  expect bands.size == years
  for index, band in bands {
    year = first_year + index
    [name] = band.all_of("year-name") else panic("a band has one name")
    expect name.text == "{year}"
    expect name.start().x >= 0 and name.start().y > bottom + text_height

    cells = band.all_of("day")
    expect cells.map(cell => cell.date()) == date(year, 1, 1).through(date(year, 12, 31))
    for day, cell in cells {
      expect 0 <= cell.start().x < cell.end().x <= page.width
      expect name.start().y < cell.start().y < cell.end().y <= page.height
      expect day == 0 or is_clear_of(cell, cells[day - 1])
      expect day < 7 or is_clear_of(cell, cells[day - 7])
      bottom = max(bottom, cell.end().y)
    }
  }
}

test "no key of the legend covers another, or runs off the page" {
  scale = each(1, 100_000_000_000)
  page = drawn(List.filled_by(18, i => (date(2024, 1, i + 1), i * scale)), :monday, 9)
  var end = picture.Point { x: 0, y: 0 }
  for key in page.all_of("key") {
    [.., label] = key.elements else panic("a key has a label")
    symbol_left = label.origin.x - 7
    expect label.start().y > end.y + text_height
      or (label.start().y == end.y and symbol_left > end.x)

    // A character of this font averages over 5 pixels.
    end = picture.Point { ..label.start(), x: label.start().x + 5 * label.text.size }
    expect end.x < page.width
  }
}

fn is_clear_of(later: Element, earlier: Element) -> Bool {
  later.start().x > earlier.end().x or later.start().y > earlier.end().y
}

// A common year and a leap year that begin on each of the seven weekdays.
const every_kind_of_year = [
  2018, 2019, 2014, 2015, 2021, 2022, 2023, 2024, 2008, 2020, 2004, 2016, 2000, 2012,
]

test "each weekday's name is beside its cells, and each month's is over its first full week" {
  week_start = each(WeekStart.all)
  band = drawn([(date(each(every_kind_of_year), 6, 1), 1)], week_start).all_of("year")[0]
  cells = band.all_of("day")

  weekdays = band.all_of("weekday")
  for cell in cells {
    [label] = weekdays.filter(label => cell.start().y < label.start().y <= cell.end().y)
      else panic("a row has one label")
    expect label.text == "Mon Tue Wed Thu Fri Sat Sun".words().list()[cell.date().weekday() - 1]
    expect 0 <= label.start().x < cell.start().x
  }

  months = band.elements.filter(element => element.tag == "text" and element.get("class") == "")
  expect months.map(label => label.text).join(" ")
    == "Jan Feb Mar Apr May Jun Jul Aug Sep Oct Nov Dec"
  for index, label in months {
    below = cells.filter(cell => cell.start().x == label.start().x)
    expect below.size == 7 and below[0].date().day <= 7
    expect below.all(cell => cell.date().month == index + 1)
    expect 0 < below[0].start().y - label.start().y <= text_height
  }
}

test "each month's outline encloses its own days and no others" {
  week_start = each(WeekStart.all)
  band = drawn([(date(each(every_kind_of_year), 6, 1), 1)], week_start).all_of("year")[0]
  dates = band.all_of("day").map(cell => cell.date())
  expect band.all_of("month").map(outline => band.dates_inside(outline))
    == List.filled_by(12, index => dates.filter(day => day.month == index + 1))
}

// Draws the events, and compares each kind of mark with the model's.
fn expect_right_marks(
  events: [(Date, Int)],
  week_start: WeekStart,
  plan: Plan = Plan {},
  since: time.Year = 0,
) {
  expected = marks_model.marks_for(events, plan, since)
  page = drawn(events, week_start, plan: plan, since: since)
  expect page.outlined() == expected.outlines
  expect page.threaded() == expected.threads
  expect page.threads_showing() == expected.threads_showing
  expect page.marked("record") == expected.diamonds
  expect page.marked("best") == expected.stars
  expect page.marked("zero") == expected.rings
  expect page.dotted() == expected.dots
  expect page.called_days_off() == expected.dots
  expect page.labels().filter(label => not label.ends_with(")")) == expected.legend
}

test "a streak at New Year is marked on every one of its days, even if a year has just one" {
  // Its five days begin anywhere from December 26 to January 2. A longer one makes it a thread.
  streak = repeated(plus(date(2022, 12, 26), each(0..8)), 5, 1)
  summer = repeated(date(2023, 7, 1), each(1, 6), 2)
  expect_right_marks([(date(2022, 1, 1), 0)] + streak + summer, each(WeekStart.all))
}

test "a thread shows that it goes on over New Year, whichever weekday that is" {
  // The streak begins or ends just at New Year, or a day beyond it.
  year = each(2017..=2023)
  streak = repeated(plus(date(year, 12, 31), each(-4, -3, 0, 1)), 5, 1)
  events = streak + repeated(date(year + 1, 7, 1), 6, 2)
  expect_right_marks(events, each(WeekStart.all), since: each(year, year + 1))
}

test "a streak can fill a year, or be the calendar's first or last day" {
  week_start = each(WeekStart.all)
  expect_right_marks(repeated(date(2011, 12, 31), 368, 1), week_start)
  expect_right_marks(
    repeated(date(2011, 12, 31), 368, 1) + repeated(date(2013, 1, 3), 369, 2),
    week_start,
  )
  expect_right_marks([(date(0, 1, 1), 1)], week_start)
  expect_right_marks([(date(9999, 12, 31), 1)], week_start)
}

// Some days in a row that have the same total, or no data.
data Spell { days: SpellDays, total: SmallTotal? }

type SpellDays = Int where 1 <= it <= 9
type Spells = List<Spell> where it.size <= 12
type DecemberDay = Int where 1 <= it <= 31

fn events_from(start: Date, spells: Spells) -> List<(Date, Int)> {
  var events: List<(Date, Int)> = [(date(start.year, 6, 1), -1)], next = start
  for spell in spells {
    if spell.total is some(total) { events += repeated(next, spell.days, total) }
    next = plus(next, spell.days)
  }

  events
}

test "the streaks, records and zeros that are marked match a simple model" (
  year: StartYear,
  day: DecemberDay,
  spells: Spells,
  week_start: WeekStart,
) {
  expect_right_marks(events_from(date(year, 12, day), spells), week_start)
}

type Breaks = List<(DaysLater, SpellDays)> where it.size <= 4

test "with a goal and days off, what's marked matches the model too" (
  start: (StartYear, DecemberDay),
  spells: Spells,
  plan: SmallPlan,
  breaks: Breaks,
  week_start: WeekStart,
) {
  first = date(start.0, 12, start.1)
  holidays = breaks.map(((later, days)) => Holiday {
    from: plus(first, later),
    to: plus(first, later + days - 1),
  })

  expect_right_marks(events_from(first, spells), week_start, plan.to_plan(holidays))
}

test "a streak runs through a weekend at New Year, and only its met days earn it a thread" {
  // 2023 begins on a Sunday. A longer streak in July makes this one a thread, or too short for one.
  events = repeated(date(2022, 12, 29), 2, 1)
    + repeated(date(2023, 1, 2), each(2, 3), 1)
    + repeated(date(2023, 7, 3), each(1, 6), 2)
  plan = Plan { weekdays_off: [:sat, :sun] }
  expect_right_marks(events, each(WeekStart.all), plan)
}

test "with the first year left out, the marks still go by all the events" (
  start: (StartYear, DecemberDay),
  spells: Spells,
  plan: SmallPlan,
  week_start: WeekStart,
) {
  year = start.0
  events = events_from(date(year, 12, start.1), spells) + [(date(year + 1, 6, 1), -1)]
  expect_right_marks(events, week_start, plan.to_plan(), since: year + 1)
}

test "a streak, a record, a zero or a holiday may end just before the first band, or just in it" {
  // The streak is the longest or else a thread, and its last day is the best or an earlier record.
  last = plus(date(2022, 12, 31), each(0..3))
  events = repeated(plus(last, -5), 5, 1)
    + [(last, each(0, 2))]
    + repeated(date(2023, 7, 1), each(1, 7), each(1, 3))
  plan = Plan { holidays: [Holiday { from: last, to: last }] }
  expect_right_marks(events, :monday, plan, since: 2023)
}

type Total = Int where -9 <= it <= 20
type Repeats = Int where 1 <= it <= 5
type Tallies = List<(Total, Repeats)> where 1 <= it.size <= 8

// Every count of days up to 40 divides this, so spreads that are multiplied by it are whole.
const spread_scale: i128 = 5_342_931_457_063_200

// The sum of each total's squared distance from their mean, times `spread_scale`.
fn spread(totals: [Int]) -> i128 {
  count = totals.size
  sum = totals.sum()
  i128(totals.sum(total => (total * count - sum).pow(2))) * spread_scale / (count * count)
}

// Tries every way to cut the totals, which are in order, into at most this many classes.
fn least_spread(in_order: [Int], classes: Int) -> i128 {
  var least = spread(in_order)
  for cut in 1..in_order.size {
    if classes > 1 and in_order[cut - 1] < in_order[cut] {
      least = min(least, spread(in_order[..cut]) + least_spread(in_order[cut..], classes - 1))
    }
  }

  least
}

// Gives each total to that many days, on both sides of New Year, and checks their colors. The
// hidden totals go at the end of a year that's left out.
fn expect_right_colors(tallies: [(Total, Repeats)], class_count: ClassCount, hidden: [Total] = []) {
  totals = tallies.flat_map(((total, repeats)) => List.filled(repeats, Int(total)))
  events = List.filled_by(totals.size, i => (plus(date(2023, 12, 25), 2 * i), totals[i]))
  earlier = List.filled_by(hidden.size, i => (plus(date(2022, 12, 31), -i), Int(hidden[i])))
  page = drawn(earlier + events, :monday, class_count, since: 2023)

  var fills = Map<Date, Text>(), by_fill = Map<Text, List<Int>>()
  for band in page.all_of("year") {
    for cell in band.all_of("day") { fills[cell.date()] = cell.get("fill") }
  }

  for (day, total) in events.sorted_by(event => event.1) {
    by_fill.get_or_insert(fills.swap_remove(day) else panic("{day} has no cell"), []).push(total)
  }

  // The legend begins with a key for each color in use, from the lowest totals to the highest.
  keys = page.all_of("key")
  labels = page.labels()
  var drawn_spread = i128(0)
  for position, class in by_fill.entry_list() {
    (low, high, days) = (class.value[0], class.value[class.value.size - 1], class.value.size)
    range = if low == high { "{low}" } else { "{low} to {high}" }
    expect labels[position] == "{range} ({days} {if days == 1 { "day" } else { "days" }})"
    expect keys[position].all_of("day")[0].get("fill") == class.key
    drawn_spread += spread(class.value)
  }

  expect by_fill.size == min(class_count, Set.of(totals).size)
  expect drawn_spread == least_spread(totals.sorted(), class_count)

  // The days that are left have no data. Their key comes next, and then the one for zero.
  blank = keys[by_fill.size].all_of("day")[0].get("fill")
  expect labels[by_fill.size] == "No data" and not by_fill.has(blank)
  expect fills.all((_, fill) => fill == blank)
  for fill, members in by_fill {
    if members.has(0) {
      expect keys[by_fill.size + 1].all_of("day")[0].get("fill") == fill
    }
  }
}

test "the colors that are drawn have the least spread, and the legend gives each one's totals" (
  tallies: Tallies,
  class_count: ClassCount,
) {
  expect_right_colors(tallies, class_count)
}

type HiddenTotals = List<Total> where it.size <= 8

test "the years that are left out have no part in the colors, or in their ranges and counts" (
  tallies: Tallies,
  class_count: ClassCount,
  hidden: HiddenTotals,
) {
  expect_right_colors(tallies, class_count, hidden)
}

test "every day pulls on the drawn classes, whether its total is repeated, zero or negative" {
  // With one day each, 4 would share the color of 0.
  expect_right_colors([(0, 4), (4, 2), (9, 1)], 2)
  expect_right_colors([(-9, 1), (-4, 2), (0, 4)], 2)
}

// What the style sheet sets this property to, for an element whose only class is this one.
fn styled(class: Str, property: Str) -> Text? {
  sheet = "{style.text()}{excused_style.text()}".replace("<style>", "").replace("</style>", "")
  var found: Text? = none
  for rule in sheet.split('}') {
    (selectors, some(settings)) = rule.cut('{') else continue
    if not selectors.split(',').any(selector => selector.trim() == ".{class}") { continue }
    for setting in settings.split(';') {
      if setting.cut(':') is (name, some(value)) and name.trim() == property {
        found = value.trim()
      }
    }
  }

  found
}

test "the style sheet shows every line, and hides no cell's color" {
  for class in ["no-data", "zero", "month", "streak", "longest", "record", "best"] {
    expect styled(class, "stroke") is some(color) and color != "none" and color != "#ffffff"
  }

  for class in ["month", "longest"] { expect styled(class, "fill") == some("none") }
  expect styled("excused", "fill") is some(fill) and fill != "none" and fill != "#ffffff"
  for class in ["day", "no-data"] { expect styled(class, "fill") is none }
}

test "threads are painted behind the cells, and marks in front of them" {
  events =
    repeated(date(2024, 1, 1), 5, 1) + [(date(2024, 1, 6), 0)] + repeated(date(2024, 1, 7), 6, 2)
  band = drawn(events, :monday).all_of("year")[0]
  var painted = List<Date>()
  for element in band.elements {
    match element.get("class") {
      "day" | "day no-data" => painted.push(element.date())
      "streak" => expect painted.is_empty()
      "zero" | "record" | "best" => expect painted.has(band.date_under(element))
      else => {}
    }
  }

  expect painted.size == 366
}

test "an excused day keeps its color and its ring, diamond or star, and its dot is painted on it" {
  events = [(date(2024, 1, 1), 0), (date(2024, 1, 2), 1), (date(2024, 1, 3), 2)]
  plan = Plan { goal: some(3), weekdays_off: [:mon, :tue, :wed] }
  expect_right_marks(events, :monday, plan)

  band = drawn(events, :monday, plan: plan).all_of("year")[0]
  plain = drawn(events, :monday).all_of("year")[0]
  expect band.all_of("day").map(cell => cell.attributes)
    == plain.all_of("day").map(cell => cell.attributes)
  for at, element in band.elements {
    if element.has_class("excused") {
      expect band.elements[at - 1].date() == band.date_around(element)
    }
  }
}
