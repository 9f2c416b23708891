// Reads a picture back, so that tests can check what a viewer would see, and where on the page.
// It shares nothing with the code that draws.
import time { Date }

pub data Point { x: Int, y: Int }

// `text` is what's written in it or in its tooltip, and `origin` is where its groups have moved it.
pub data Element { tag: Text, attributes: Map<Text, Text>, text: Text, origin: Point }

// Each key of the legend is a group, and so is each year's band. Elements are in painting order.
pub data Group { class: Text, elements: List<Element> }

pub data Picture { width: Int, height: Int, groups: List<Group> }

pub fn number(text: Str) -> Int { text.to_int() else panic("{text} isn't a number") }

fn pair(text: Str) -> Point {
  (x, some(y)) = text.cut(' ') else panic("{text} isn't a pair")
  Point { x: number(x), y: number(y) }
}

pub fn Element.get(self, name: Str) -> Str { @attributes.get(name) else "" }
pub fn Element.has_class(self, class: Str) -> Bool { @get("class").words().has(class) }

fn Element.on_page(self, point: Point) -> Point {
  Point { x: @origin.x + point.x, y: @origin.y + point.y }
}

// Where a text begins, or a square's top left corner.
pub fn Element.start(self) -> Point {
  @on_page(Point { x: number(@get("x")), y: number(@get("y")) })
}

// A square's bottom right corner.
pub fn Element.end(self) -> Point {
  Point { x: @start().x + number(@get("width")), y: @start().y + number(@get("height")) }
}

// The date in a cell's tooltip, such as "Thu 2024-02-29: 12.5".
pub fn Element.date(self) -> Date { Date.parse(@text[4..14]) else panic("{@text} has no date") }

pub fn Group.all_of(self, class: Str) -> List<Element> {
  @elements.filter(element => element.has_class(class))
}

pub fn Picture.all_of(self, class: Str) -> List<Group> {
  @groups.filter(group => group.class == class)
}

fn read_element(source: Str, text: Str, origin: Point) -> Element {
  (tag, rest) = source.cut(' ')
  var attributes = Map<Text, Text>()
  pieces = (rest else "").replace("'", "\"").split('"').map(piece => Text(piece))
  for at in 1..pieces.size by 2 {
    attributes[pieces[at - 1].trim().trim_suffix("=")] = pieces[at]
  }

  // Any other transform would be missed.
  var moved = origin
  if attributes.get("transform") is some(transform) {
    shift = pair(transform.trim_prefix("translate(").trim_suffix(")"))
    moved = Point { x: origin.x + shift.x, y: origin.y + shift.y }
  }

  Element { tag, attributes, text, origin: moved }
}

pub fn read(svg: Str) -> Picture {
  var picture = Picture { width: 0, height: 0, groups: [] }, open = List<Element>()
  for piece in svg.trim_prefix("<").split('<') {
    (source, some(text)) = piece.cut('>') else panic("a tag isn't finished")
    if source.strip_prefix("/") is some(tag) {
      expect open.pop()?.tag == some(Text(tag))
      continue
    }

    element = read_element(source, text, open.last()?.origin else Point { x: 0, y: 0 })
    if element.tag == "svg" {
      picture.width = number(element.get("width"))
      picture.height = number(element.get("height"))
      expect element.get("viewBox") == "0 0 {picture.width} {picture.height}"
    } else if element.tag == "g" {
      picture.groups.push(Group { class: element.get("class"), elements: [] })
    } else if open.any(outer => outer.tag == "g") {
      edit elements = picture.groups[picture.groups.size - 1].elements
      if element.tag == "title" {
        elements[elements.size - 1].text = text
      } else {
        elements.push(element)
      }
    }

    if not source.ends_with("/") { open.push(element) }
  }

  expect open.is_empty()
  picture
}
