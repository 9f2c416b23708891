// Chooses a day's color.
import ./classes { ClassCount, Classes, are_rising, class_of }
import ./totals { Amount }

type Channel = Int where 0 <= it <= 255

pub data Color { red: Channel, green: Channel, blue: Channel }

pub fn Color.hex(self) -> Text { "#{@red.hex(2)}{@green.hex(2)}{@blue.hex(2)}" }

// Comparing every channel makes this true by any measure of lightness, and for any viewer.
spec fn is_no_lighter(a: Color, b: Color) -> Bool {
  a.red <= b.red and a.green <= b.green and a.blue <= b.blue
}

const blank = Color { red: 255, green: 255, blue: 255 }
const lightest = Color { red: 228, green: 242, blue: 186 }
const middle = Color { red: 72, green: 178, blue: 152 }
const darkest = Color { red: 14, green: 48, blue: 96 }

// Any number of classes divides the ramp evenly, since 1 to 8 all divide this.
const ramp_length = 840
const halfway = ramp_length / 2

fn blend(from: Color, to: Color, steps: Int) -> Color {
  require 0 <= steps <= halfway

  Color {
    red: (from.red * (halfway - steps) + to.red * steps) / halfway,
    green: (from.green * (halfway - steps) + to.green * steps) / halfway,
    blue: (from.blue * (halfway - steps) + to.blue * steps) / halfway,
  }
}

// The color of the class at this position. A lone class gets the middle of the ramp.
pub fn shade(position: Int, count: ClassCount) -> Color {
  require 0 <= position < count
  claim never panics

  steps = if count == 1 { halfway } else { position * (ramp_length / (count - 1)) }
  if steps <= halfway {
    blend(lightest, middle, steps)
  } else {
    blend(middle, darkest, steps - halfway)
  }
}

// A day's color depends on nothing but its total, which is none if it has no data.
pub fn color_of(classes: Classes, total: Amount?) -> Color {
  if total is some(amount) { shade(class_of(classes, amount), classes.size) } else { blank }
}

pub proof fn higher_class_is_clearly_darker(lower: Int, higher: Int, count: ClassCount) {
  require 0 <= lower < higher < count
  claim is_no_lighter(shade(higher, count), shade(lower, count))
  claim shade(higher, count).green + 15 <= shade(lower, count).green
}

// So the groups that a reader sees are the classes, and have their spread.
pub proof fn one_color_is_one_class(classes: Classes, position: Int, a: Amount, b: Amount) {
  require are_rising(classes) and 0 <= position < classes.size
  require classes[position].holds(a) and classes.any(class => class.holds(b))
  claim (color_of(classes, a) == color_of(classes, b)) == classes[position].holds(b)
}

pub proof fn larger_total_is_never_lighter(classes: Classes, smaller: Amount, larger: Amount) {
  require smaller <= larger
  claim is_no_lighter(color_of(classes, larger), color_of(classes, smaller))
}

pub proof fn no_data_is_clearly_unlike_any_total(classes: Classes, total: Amount) {
  claim color_of(classes, total).blue + 60 <= color_of(classes, none).blue
}
