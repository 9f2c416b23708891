// The stepped outline of a run of consecutive cells, such as a month or a streak.
import ./grid { Place }

// The top left corner of the cell at (x, y).
pub data Corner { x: Int, y: Int }

// The last corner joins back to the first, and every side is level or upright.
pub type Polygon = List<Corner>

pub spec fn follows_the_grid(polygon: [Corner]) -> Bool {
  every i, from in polygon {
    to = polygon[(i + 1) % polygon.size]
    (from.x == to.x or from.y == to.y) and 0 <= from.x <= grid.column_count and 0 <= from.y <= 7
  }
}

// How many of a polygon's sides a line crosses, going left from the middle of a cell. It's only
// right for a polygon that follows the grid.
spec fn crossings(polygon: [Corner], cell: Place) -> Int {
  range_list(0, polygon.size).count(i => {
    from = polygon[i]
    to = polygon[(i + 1) % polygon.size]
    from.x <= cell.column and (from.y <= cell.row) != (to.y <= cell.row)
  })
}

pub spec fn encloses(polygons: [Polygon], cell: Place) -> Bool {
  polygons.any(polygon => crossings(polygon, cell) % 2 == 1)
}

// Returns one polygon, or two if the run wraps to the next week and its parts share no side.
pub fn around(first: Place, last: Place) -> List<Polygon> {
  require first.slot() <= last.slot()
  claim every polygon in result { follows_the_grid(polygon) }

  // The outline encloses the run's cells, and no others.
  claim every cell: Place {
    encloses(result, cell) == (first.slot() <= cell.slot() <= last.slot())
  }

  left = Int(first.column)
  right = last.column + 1
  top = Int(first.row)
  bottom = last.row + 1
  if right - left == 1 { return [strip(left, top, bottom)] }
  if right - left == 2 and bottom <= top {
    return [strip(left, top, 7), strip(left + 1, 0, bottom)]
  }

  [
    [
      Corner { x: left, y: top },
      Corner { x: left + 1, y: top },
      Corner { x: left + 1, y: 0 },
      Corner { x: right, y: 0 },
      Corner { x: right, y: bottom },
      Corner { x: right - 1, y: bottom },
      Corner { x: right - 1, y: 7 },
      Corner { x: left, y: 7 },
    ],
  ]
}

fn strip(x: Int, top: Int, bottom: Int) -> Polygon {
  [
    Corner { x, y: top },
    Corner { x: x + 1, y: top },
    Corner { x: x + 1, y: bottom },
    Corner { x, y: bottom },
  ]
}
