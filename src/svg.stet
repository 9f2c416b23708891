// Draws a heat map as SVG: a heading, a legend, and then a band for each year.
import markup
import time { Date }
import unicode
import ./grid { Place, Row, place_of }
import ./heat_map { Cell, HeatMap, Part }
import ./palette { Color, color_of }
import ./totals { Amount, show }
import ./wording { best_day_text, days_text, streak_text }

// Sizes in pixels. Outlines run along the gaps between cells.
const cell_size = 14
const gap = 4
const pitch = cell_size + gap
const margin = 28
const grid_left = margin + 32
const width = grid_left + grid.column_count * pitch + margin
const heading_height = 64
const legend_line_height = 24
const letter_width = 6  // An estimate, since the viewer chooses the font.
const band_heading_height = 48
const band_height = band_heading_height + 7 * pitch + 14

const weekday_names: [Str; 7] = ["Mon", "Tue", "Wed", "Thu", "Fri", "Sat", "Sun"]

const style: Html = """
  <style>
  text \{ font: 11px "Helvetica Neue", Arial, sans-serif; fill: #5c6670 }
  .heading, .year-name \{ font-weight: bold; fill: #1c2630 }
  .year-name \{ font-size: 17px }
  .no-data \{ stroke: #d9dde1; stroke-width: 0.8 }
  .zero \{ fill: #ffffff; stroke: #5c6670; stroke-width: 1.2 }
  .month \{ fill: none; stroke: #46525e; stroke-width: 1 }
  .streak, .longest \{ fill: none; stroke: #e8491d; stroke-linejoin: round }
  .streak \{ stroke-width: 5 }
  .longest \{ stroke-width: 3 }
  .record, .best \{ fill: #ffd23f; stroke: #4a3400; stroke-width: 0.7; stroke-linejoin: round }
  .zero, .month, .streak, .longest, .record, .best \{ pointer-events: none }
  </style>
  """

// This is left out of a picture that has no excused day.
const excused_style: Html = """
  <style>
  .excused \{ fill: #5c6670; stroke: #ffffff; stroke-width: 0.6; pointer-events: none }
  </style>
  """

data Point { x: Int, y: Int }

fn center_of(place: Place) -> Point {
  Point { x: place.column * pitch + pitch / 2, y: place.row * pitch + pitch / 2 }
}

// A day with no data is an empty frame, and a day with zero has a ring on its color.
fn square(center: Point, color: Color, has_data: Bool, tip: Str) -> Html {
  """
    <rect class="{if has_data { "day" } else { "day no-data" }}" x="{center.x - cell_size / 2}" y="{center.y - cell_size / 2}" width="{cell_size}" height="{cell_size}" rx="2" fill="{color.hex()}"><title>{tip}</title></rect>
    """
}

fn zero_ring(center: Point) -> Html {
  "<circle class='zero' cx='{center.x}' cy='{center.y}' r='3'/>"
}

fn diamond(center: Point) -> Html {
  "<path class='record' d='M{center.x} {center.y - 4}l4 4l-4 4l-4 -4Z'/>"
}

fn star(center: Point) -> Html {
  edges = "l2 4.6l5 .4l-3.8 3.3l1.1 4.9l-4.3 -2.6l-4.3 2.6l1.1 -4.9l-3.8 -3.3l5 -.4"
  "<path class='best' d='M{center.x} {center.y - 7}{edges}Z'/>"
}

// It's in a corner, which even the star leaves free.
fn excused_dot(center: Point) -> Html {
  "<circle class='excused' cx='{center.x + 5}' cy='{center.y - 5}' r='1.5'/>"
}

fn draw_cell(cell: Cell) -> Html {
  center = center_of(cell.place)
  amount = if cell.total is some(total) { show(total) } else { "no data" }
  var tip = "{weekday_names[cell.date.weekday() - 1]} {cell.date}: {amount}"
  var dot: Html = ""
  if cell.standing is :excused {
    tip.add(" (day off)")
    dot = excused_dot(center)
  }

  mark: Html = match cell.honor {
    :best_day => star(center)
    :past_record => diamond(center)
    :ordinary => if cell.total == some(0) { zero_ring(center) } else { "" }
  }

  "{square(center, cell.color, cell.total is not none, tip)}{dot}{mark}\n"
}

// The path around the cells from one date to another in the same year.
fn outline_path(map: HeatMap, first: Date, last: Date) -> Text {
  map.outline_of(first, last)
    .map(polygon => "M{polygon.map(at => "{at.x * pitch} {at.y * pitch}").join("L")}Z")
    .join("")
}

fn weekday_label(map: HeatMap, row: Row) -> Html {
  name = weekday_names[map.week_start.weekday_in(row) - 1]
  "<text class='weekday' x='{margin - grid_left}' y='{row * pitch + 13}'>{name}</text>\n"
}

// A month's name begins over the first column whose top row is in that month.
fn draw_month(map: HeatMap, month: time.YearMonth) -> Html {
  column = place_of(month.first_day(), map.week_start).slot().ceil_div(7)
  name = time.month_names[month.month - 1].first_bytes(3)
  """
    <text x="{column * pitch + gap / 2}" y="-7">{name}</text>
    <path class="month" d="{outline_path(map, month.first_day(), month.last_day())}"/>

    """
}

// A thread that runs behind a streak's cells, so that they look like beads on a string. Where the
// streak goes on into another week or year, the thread runs past the square to the grid's next
// line.
fn draw_thread(map: HeatMap, part: Part) -> Html {
  from = place_of(part.first, map.week_start)
  to = place_of(part.last, map.week_start)
  start = if part.began_earlier { from.row * pitch } else { center_of(from).y }
  end = if part.ends_later { (to.row + 1) * pitch } else { center_of(to).y }
  var path = ""
  for column in from.column..=to.column {
    top = if column == from.column { start } else { 0 }
    bottom = if column == to.column { end } else { 7 * pitch }
    path.add("M{column * pitch + pitch / 2} {top}V{bottom}")
  }

  "<path class='streak' d='{path}'/>\n"
}

fn draw_longest_streak(map: HeatMap, year: time.Year) -> List<Html> {
  streak = map.longest_streak else return []
  map.parts_in(year, [streak])
    .map(part => "<path class='longest' d='{outline_path(map, part.first, part.last)}'/>\n")
}

// `top` is where the band's heading begins. Inside the band, the origin is the grid's top left.
fn draw_year(map: HeatMap, year: time.Year, top: Int) -> Html {
  months = List.filled_by(12, index => time.YearMonth { year, month: index + 1 })
  threads = map.parts_in(year, map.other_streaks).map(part => draw_thread(map, part))
  """
    <g class="year" transform="translate({grid_left} {top + band_heading_height})">
    <text class="year-name" x="{margin - grid_left}" y="-25">{year}</text>
    {List.filled_by(7, row => weekday_label(map, row))}{months.map(month => draw_month(map, month))}
    {threads}{map.cells_of(year).map(cell => draw_cell(cell))}{draw_longest_streak(map, year)}</g>

    """
}

// One entry of the legend. Its symbol is drawn around the origin.
data Key { symbol: Html, label: Text }

const origin = Point { x: 0, y: 0 }

fn swatch(map: HeatMap, total: Amount?) -> Html {
  square(origin, color_of(map.classes, total), total is not none, "")
}

fn color_keys(map: HeatMap) -> List<Key> {
  var keys = List<Key>()
  for class in map.classes {
    range = if class.low == class.high {
      show(class.low)
    } else {
      "{show(class.low)} to {show(class.high)}"
    }

    keys.push(Key { symbol: swatch(map, class.low), label: "{range} ({days_text(class.days)})" })
  }

  keys
}

fn shows_excused_day(map: HeatMap) -> Bool { map.standings[map.first_shown_day()..].has(:excused) }

// A mark is only explained if it's drawn. The best day and the longest streak are given with their
// dates even if they're in a year that's left out.
fn mark_keys(map: HeatMap) -> List<Key> {
  first = map.first_shown_day()
  var keys: List<Key> = [Key { symbol: swatch(map, none), label: "No data" }]
  if map.series.totals[first..].has(some(0)) {
    keys.push(Key { symbol: "{swatch(map, some(0))}{zero_ring(origin)}", label: "Zero" })
  }

  if shows_excused_day(map) {
    keys.push(Key { symbol: "{swatch(map, none)}{excused_dot(origin)}", label: "Excused day off" })
  }

  if map.best_day is some(day) {
    if first < day and map.is_record[first..day].has(true) {
      keys.push(Key { symbol: diamond(origin), label: "Record at the time" })
    }

    keys.push(Key { symbol: star(origin), label: "Best day: {best_day_text(map.series, day)}" })
  }

  if map.plan.goal is some(goal) {
    keys.push(Key { symbol: "", label: "Goal: {show(goal)} a day" })
  }

  if map.other_streaks.any(streak => streak.last >= first) {
    keys.push(Key {
      symbol: "<path class='streak' d='M0 -11V11'/>{swatch(map, map.classes[0].high)}",
      label: "Streak of {heat_map.notable_streak_days} days or more",
    })
  }

  if map.longest_streak is some(streak) {
    keys.push(Key {
      symbol: "<path class='longest' d='M-6 -6H6V6H-6Z'/>",
      label: "Longest streak: {streak_text(map.series, streak)}",
    })
  }

  keys
}

// Sets the keys side by side, on as many lines as they need, and moves `top` below them.
fn draw_keys(keys: [Key], edit top: Int) -> Html {
  var drawn = List<Html>(), left = margin
  for key in keys {
    key_width = cell_size + 6 + key.label.size * letter_width
    if left + key_width > width - margin {
      left = margin
      top += legend_line_height
    }

    drawn.push("""
      <g class="key" transform="translate({left + cell_size / 2} {top + legend_line_height / 2})">{key.symbol}<text x="13" y="4">{key.label}</text></g>

      """)
    left += key_width + 12
  }

  top += legend_line_height
  Html.join(drawn)
}

// A long title is set smaller, so that it stays on the page.
fn heading(title: Str) -> Html {
  size = min(24, (width - 2 * margin) * 3 / 2 / max(unicode.display_width(title), 1))
  "<text class='heading' x='{margin}' y='46' style='font-size: {size}px'>{title}</text>\n"
}

pub fn draw(map: HeatMap, title: Str) -> Text {
  var top = heading_height
  colors = draw_keys(color_keys(map), edit top)
  marks = draw_keys(mark_keys(map), edit top)
  top += legend_line_height / 2
  var bands = List<Html>()
  for year in map.first_shown_year..=map.series.last_year {
    bands.push(draw_year(map, year, top))
    top += band_height
  }

  height = top + margin - 14
  styles: Html = if shows_excused_day(map) { "{style}\n{excused_style}" } else { style }
  picture: Html = """
    <svg xmlns="http://www.w3.org/2000/svg" width="{width}" height="{height}" viewBox="0 0 {width} {height}">
    <title>{title}</title>
    {styles}
    <rect width="{width}" height="{height}" fill="#ffffff"/>
    {heading(title)}{colors}{marks}{bands}</svg>

    """
  picture.xml()
}
