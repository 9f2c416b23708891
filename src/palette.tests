import ./classes { natural_classes }

test "the classes span the ramp" {
  expect [0, 1, 2].map(position => shade(position, 3).hex()) == ["#e4f2ba", "#48b298", "#0e3060"]
  expect shade(0, 1) == middle
}

test "zero is colored like any other total, even above negative ones" {
  classes = natural_classes([-10, 0, 0, 1, 10], 3)
  expect color_of(classes, some(-10)) == lightest
  expect color_of(classes, some(0)) == middle
  expect color_of(classes, some(1)) == middle
  expect color_of(classes, none).hex() == "#ffffff"
}
