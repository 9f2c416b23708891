import time
import ./examples { DaysLater, SmallPlan, SmallTotal, StartYear, date, plus, series_of }
import ./goals { Holiday, Plan }
import ./picture
import ./svg

fn map_of(rows: Str, plan: Plan = Plan {}, since: time.Year = 0) -> HeatMap {
  HeatMap(series_of(rows), :monday, 5, plan, since)
}

test "a year of the largest totals adds up exactly" {
  (amount, total) = each(
    ("9223372036854.775807", "3,375,754,165,488,847.945362"),
    ("-9223372036854.775808", "-3,375,754,165,488,847.945728"),
  )
  days = date(2024, 1, 1).through(date(2024, 12, 31))
  expect write(map_of(days.map(day => "{day},{amount}\n").join("")))
    .contains("\n2024: total {total}, ")
}

test "a year between two others may have no data" {
  expect write(map_of("2022-12-31,1\n2024-01-01,1"))
    .contains("\n2023: no data, met 0, missed 365, excused 0\n2024-01: total 1, ")
}

test "a span can be the calendar's first or last day" {
  (day, month, year) = each(("0000-01-01", "0000-01", "0000"), ("9999-12-31", "9999-12", "9999"))
  counts = "total -0.5, met 0, missed 1, excused 0"
  expect write(map_of("{day},-0.5")).ends_with("none\n{month}: {counts}\n{year}: {counts}\n")
}

// What a cell's tooltip says, such as "Fri 2024-12-27: -2 (day off)".
data Tip { date: Text, total: Int?, is_excused: Bool }

fn read_tip(text: Str) -> Tip {
  Tip {
    date: text[4..14],
    total: text[16..].trim_suffix(" (day off)").to_int(),
    is_excused: text.ends_with(" (day off)"),
  }
}

fn Tip.is_met(self, goal: Int) -> Bool { @total is some(total) and total >= goal }

fn line_from_tips(name: Str, span: [Tip], goal: Int) -> Text {
  tips = span.filter(tip => tip.date.starts_with(name))
  totals = tips.filter_map(tip => tip.total)
  total = if totals.is_empty() { "no data" } else { "total {totals.sum()}" }
  (met, excused) = (tips.count(tip => tip.is_met(goal)), tips.count(tip => tip.is_excused))
  "{name}: {total}, met {met}, missed {tips.size - met - excused}, excused {excused}"
}

// The model writes the summary as a reader of the picture would, from its tooltips and legend.
fn summary_from_picture(drawing: Str, goal: Int) -> List<Text> {
  page = picture.read(drawing)
  tips = page.tips().map(tip => read_tip(tip))
  dates = tips.filter(tip => tip.total is not none).map(tip => tip.date)
  (first, last) = (dates[0], dates[dates.size - 1])
  span = tips.filter(tip => first <= tip.date and tip.date <= last)

  var run = List<Text>()
  for tip in span {
    if tip.is_met(goal) { run.push(tip.date) } else if not tip.is_excused { run.clear() }
  }

  labels = page.labels()
  var lines: List<Text> = [
    "Days: {first} to {last}",
    labels.first_where(label => label.starts_with("Longest")) else "Longest streak: none",
    match run {
      [] => "Current streak: none"
      [day] => "Current streak: 1 day, {day} to {day}"
      [from, .., to] => "Current streak: {run.size} days, {from} to {to}"
    },
    labels.first_where(label => label.starts_with("Best")) else "Best day: none",
  ]
  for at, tip in span {
    for name in [tip.date[..7], tip.date[..4]] {
      if at + 1 == span.size or not span[at + 1].date.starts_with(name) {
        lines.push(line_from_tips(name, span, goal))
      }
    }
  }

  lines
}

table Gap  | days: Int {
  same_day | 0
  next_day | 1
  weekend  | 3
  month    | 31
}

type Sales = List<(Gap, SmallTotal)> where 1 <= it.size <= 16

test "the summary says what the picture shows" (
  start: (StartYear, DaysLater),
  sales: Sales,
  plan: SmallPlan,
  closure: (DaysLater, DaysLater)?,
) {
  var day = plus(date(start.0, 11, 25), start.1), rows = ""
  var holidays = List<Holiday>()
  if closure is some((later, days)) {
    holidays.push(Holiday { from: plus(day, later), to: plus(day, later + days) })
  }

  for (gap, amount) in sales {
    day = plus(day, gap.days)
    rows.add("{day},{amount}\n")
  }

  map = map_of(rows, plan.to_plan(holidays))
  expect write(map)
    == "{summary_from_picture(svg.draw(map, "Test"), plan.goal else 1).join("\n")}\n"
}

test "with the first year left out, the span is the picture's, and the streaks and best day stay" (
  start: (StartYear, DaysLater),
  sales: Sales,
  plan: SmallPlan,
) {
  var day = plus(date(start.0, 12, 1), start.1), rows = "{start.0}-11-30,2\n"
  for (gap, amount) in sales {
    day = plus(day, gap.days)
    rows.add("{day},{amount}\n")
  }

  if day.year == start.0 { rows.add("{start.0 + 1}-01-01,0\n") }

  map = map_of(rows, plan.to_plan(), since: start.0 + 1)
  var expected = summary_from_picture(svg.draw(map, "Test"), plan.goal else 1)

  // The picture can't tell how far back the current streak goes.
  whole = write(map_of(rows, plan.to_plan()))
  expected[2] = whole.lines()[2]
  expect write(map) == "{expected.join("\n")}\n"
  expect write(map).lines()[1..4] == whole.lines()[1..4]
}
