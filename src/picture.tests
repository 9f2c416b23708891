// Reads a picture back, so that tests can check what a viewer would see, and where on the page.
// It shares nothing with the code that draws.
import time { Date }

pub data Point { x: Int, y: Int }

// `text` is what's written in it or in its tooltip, and `origin` is where its groups have moved it.
pub data Element { tag: Text, attributes: Map<Text, Text>, text: Text, origin: Point }

// Each key of the legend is a group, and so is each year's band. Elements are in painting order.
pub data Group { class: Text, elements: List<Element> }

pub data Picture { width: Int, height: Int, groups: List<Group> }

fn number(text: Str) -> Int { text.to_int() else panic("{text} isn't a number") }

fn pair(text: Str) -> Point {
  (x, some(y)) = text.cut(' ') else panic("{text} isn't a pair")
  Point { x: number(x), y: number(y) }
}

pub fn Element.get(self, name: Str) -> Str { @attributes.get(name) else "" }
pub fn Element.has_class(self, class: Str) -> Bool { @get("class").words().has(class) }

fn Element.on_page(self, point: Point) -> Point {
  Point { x: @origin.x + point.x, y: @origin.y + point.y }
}

// Where a text begins, or a square's top left corner.
pub fn Element.start(self) -> Point {
  @on_page(Point { x: number(@get("x")), y: number(@get("y")) })
}

// A square's bottom right corner.
pub fn Element.end(self) -> Point {
  Point { x: @start().x + number(@get("width")), y: @start().y + number(@get("height")) }
}

// The center of a square or a ring.
pub fn Element.center(self) -> Point {
  if @tag == "circle" {
    return @on_page(Point { x: number(@get("cx")), y: number(@get("cy")) })
  }

  Point { x: (@start().x + @end().x) / 2, y: (@start().y + @end().y) / 2 }
}

// Where a path begins, which is the top point of a diamond or a star.
pub fn Element.tip(self) -> Point { @on_page(pair(@get("d").trim_prefix("M").cut('l').0)) }

pub data Line { from: Point, to: Point }

// The straight lines of an outline or a thread.
pub fn Element.lines(self) -> List<Line> {
  var lines = List<Line>()
  for part in @get("d").trim_prefix("M").split('M') {
    if part.cut('V') is (start, some(y)) {
      from = pair(start)
      lines.push(Line { from: @on_page(from), to: @on_page(Point { ..from, y: number(y) }) })
    } else {
      closed = part.strip_suffix("Z") else panic("{part} isn't closed")
      corners = closed.split('L').map(corner => @on_page(pair(corner)))
      for i, from in corners {
        lines.push(Line { from, to: corners[(i + 1) % corners.size] })
      }
    }
  }

  lines
}

// The date in a cell's tooltip, such as "Thu 2024-02-29: 12.5".
pub fn Element.date(self) -> Date { Date.parse(@text[4..14]) else panic("{@text} has no date") }

pub fn Group.all_of(self, class: Str) -> List<Element> {
  @elements.filter(element => element.has_class(class))
}

// The dates whose cells are inside an outline, which mustn't cut through any cell.
pub fn Group.dates_inside(self, outline: Element) -> List<Date> {
  sides = outline.lines()
  var dates = List<Date>()
  for cell in @all_of("day") {
    is_inside = encloses(sides, cell.start())
    expect encloses(sides, cell.end()) == is_inside
    if is_inside { dates.push(cell.date()) }
  }

  dates
}

fn encloses(sides: [Line], point: Point) -> Bool {
  sides.count(side => side.from.x > point.x and (side.from.y < point.y) != (side.to.y < point.y))
      % 2
    == 1
}

// The dates whose cells have a thread behind their centers.
fn Group.dates_along(self, thread: Element) -> List<Date> {
  lines = thread.lines()
  @all_of("day").filter_map(cell => {
    center = cell.center()
    if lines.any(line => line.from.x == center.x and line.from.y <= center.y <= line.to.y) {
      some(cell.date())
    } else {
      none
    }
  })
}

// Whether a thread crosses the whole of the margin above a square, and the one below it. The square
// hides the rest.
pub data Showing { date: Date, above: Bool, below: Bool }

const cell_margin = 2

// Lists the days beside whose squares a thread can be seen.
fn Group.threads_showing(self) -> List<Showing> {
  lines = @all_of("streak").flat_map(thread => thread.lines())
  @all_of("day")
    .map(cell => Showing {
      date: cell.date(),
      above: covers(lines, cell.center().x, cell.start().y - cell_margin),
      below: covers(lines, cell.center().x, cell.end().y),
    })
    .filter(day => day.above or day.below)
}

fn covers(lines: [Line], x: Int, margin_top: Int) -> Bool {
  lines.any(
    line => line.from.x == x and line.from.y <= margin_top and margin_top + cell_margin <= line.to.y
  )
}

// The date whose cell a ring, a diamond or a star is on.
pub fn Group.date_under(self, mark: Element) -> Date {
  point = if mark.tag == "circle" { mark.center() } else { mark.tip() }
  cell = @elements.first_where(
    cell => cell.has_class("day")
      and cell.center().x == point.x
      and cell.start().y <= point.y <= cell.end().y
  ) else panic("a mark isn't on a cell")
  cell.date()
}

// The date whose cell holds the whole of a dot, which has to be clear of the marks in the middle.
pub fn Group.date_around(self, dot: Element) -> Date {
  point = dot.center()
  expect dot.get("r").to_float() is some(radius) and 1.0 <= radius < 2.0
  cell = @elements.first_where(
    cell => cell.has_class("day")
      and cell.start().x + 2 <= point.x <= cell.end().x - 2
      and cell.start().y + 2 <= point.y <= cell.end().y - 2
  ) else panic("a dot isn't inside a cell")

  // Above its arms, which are under 3 pixels from the middle, a star is 4 pixels wide.
  expect point.y <= cell.center().y - 5 and (point.x - cell.center().x).abs() >= 5
  cell.date()
}

pub fn Picture.all_of(self, class: Str) -> List<Group> {
  @groups.filter(group => group.class == class)
}

fn read_element(source: Str, text: Str, origin: Point) -> Element {
  (tag, rest) = source.cut(' ')
  var attributes = Map<Text, Text>()
  pieces = (rest else "").replace("'", "\"").split('"').map(piece => Text(piece))
  for at in 1..pieces.size by 2 {
    attributes[pieces[at - 1].trim().trim_suffix("=")] = pieces[at]
  }

  // Any other transform would be missed.
  var moved = origin
  if attributes.get("transform") is some(transform) {
    shift = pair(transform.trim_prefix("translate(").trim_suffix(")"))
    moved = Point { x: origin.x + shift.x, y: origin.y + shift.y }
  }

  Element { tag, attributes, text, origin: moved }
}

pub fn read(svg: Str) -> Picture {
  var picture = Picture { width: 0, height: 0, groups: [] }, open = List<Element>()
  for piece in svg.trim_prefix("<").split('<') {
    (source, some(text)) = piece.cut('>') else panic("a tag isn't finished")
    if source.strip_prefix("/") is some(tag) {
      expect open.pop()?.tag == some(Text(tag))
      continue
    }

    element = read_element(source, text, open.last()?.origin else Point { x: 0, y: 0 })
    if element.tag == "svg" {
      picture.width = number(element.get("width"))
      picture.height = number(element.get("height"))
      expect element.get("viewBox") == "0 0 {picture.width} {picture.height}"
    } else if element.tag == "g" {
      picture.groups.push(Group { class: element.get("class"), elements: [] })
    } else if open.any(outer => outer.tag == "g") {
      edit elements = picture.groups[picture.groups.size - 1].elements
      if element.tag == "title" {
        elements[elements.size - 1].text = text
      } else {
        elements.push(element)
      }
    }

    if not source.ends_with("/") { open.push(element) }
  }

  expect open.is_empty()
  picture
}

// The text of each key in the legend.
pub fn Picture.labels(self) -> List<Text> {
  @all_of("key")
    .flat_map(key => key.elements.filter(element => element.tag == "text"))
    .map(label => label.text)
}

// The elements of this class in the years' bands, from the top band down.
pub fn Picture.in_bands(self, class: Str) -> List<Element> {
  @all_of("year").flat_map(band => band.all_of(class))
}

pub fn Picture.band_names(self) -> List<Text> { @in_bands("year-name").map(name => name.text) }

// Each cell's tooltip, such as "Thu 2024-02-29: 12.5".
pub fn Picture.tips(self) -> List<Text> { @in_bands("day").map(cell => cell.text) }

// The `d` of each path of this class in the bands.
pub fn Picture.paths(self, class: Str) -> List<Text> {
  @in_bands(class).map(path => Text(path.get("d")))
}

// The dates inside each band's outline of the longest streak.
pub fn Picture.outlined(self) -> List<List<Date>> {
  @all_of("year").flat_map(band => band.all_of("longest").map(path => band.dates_inside(path)))
}

// The dates along each thread.
pub fn Picture.threaded(self) -> List<List<Date>> {
  @all_of("year").flat_map(band => band.all_of("streak").map(path => band.dates_along(path)))
}

pub fn Picture.threads_showing(self) -> List<Showing> {
  @all_of("year").flat_map(band => band.threads_showing())
}

// The dates that have a ring, a diamond or a star, by that mark's class.
pub fn Picture.marked(self, class: Str) -> List<Date> {
  @all_of("year").flat_map(band => band.all_of(class).map(mark => band.date_under(mark)))
}

// The dates that have the dot of an excused day.
pub fn Picture.dotted(self) -> List<Date> {
  @all_of("year").flat_map(band => band.all_of("excused").map(dot => band.date_around(dot)))
}

// The dates whose tooltips say that they're days off.
pub fn Picture.called_days_off(self) -> List<Date> {
  @in_bands("day").filter(cell => cell.text.ends_with(" (day off)")).map(cell => cell.date())
}
