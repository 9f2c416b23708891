fn place(slot: Int) -> Place { Place { column: slot / 7, row: slot % 7 } }

// A side that doubled back or cut between two of the run's cells would make the outline longer.
test "an outline is exactly as long as the border of its cells" {
  first = each(0..14)
  last = first + each(0..32)
  var border = 0
  for slot in first..=last {
    if slot % 7 == 0 or slot == first { border += 1 }
    if slot % 7 == 6 or slot == last { border += 1 }
    if slot - 7 < first { border += 1 }
    if slot + 7 > last { border += 1 }
  }

  var length = 0
  for polygon in around(place(first), place(last)) {
    for i, from in polygon {
      to = polygon[(i + 1) % polygon.size]
      expect from.x == to.x or from.y == to.y
      length += (from.x - to.x).abs() + (from.y - to.y).abs()
    }
  }

  expect length == border
}
