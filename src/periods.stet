// Adds up the days of each month and year. Days are positions in the heat map's series.
import ./grid { new_years_eve }
import ./heat_map { HeatMap }

// The days from first to last. Their total is in an Amount's units, but may not fit in one.
pub data Period {
  first: Size,
  last: Size,
  has_data: Bool,
  units: i128,
  met: Int,
  excused: Int,
  missed: Int,
}

pub data Year { whole: Period, months: List<Period> }

fn add_up(map: HeatMap, first: Size, last: Size) -> Period {
  totals = map.series.totals[first..=last]
  standings = map.standings[first..=last]
  Period {
    first,
    last,
    has_data: totals.any(total => total is not none),
    units: totals.sum(total => i128((total else 0).units)),
    met: standings.count(standing => standing is :met),
    excused: standings.count(standing => standing is :excused),
    missed: standings.count(standing => standing is :missed),
  }
}

fn months_of(map: HeatMap, first: Size, last: Size) -> List<Period> {
  var months = List<Period>(), day = first
  while day <= last {
    end = min(last, map.series.index_of(map.series.date_at(day).year_month().last_day()))
    months.push(add_up(map, day, end))
    day = end + 1
  }

  months
}

// Splits these days into years and months, oldest first. Those at either end may be cut short.
pub fn years_of(map: HeatMap, first: Size, last: Size) -> List<Year> {
  require first <= last < map.series.totals.size

  var years = List<Year>(), day = first
  while day <= last {
    end = min(last, map.series.index_of(new_years_eve(map.series.date_at(day).year)))
    years.push(Year { whole: add_up(map, day, end), months: months_of(map, day, end) })
    day = end + 1
  }

  years
}
