// Adds up the days of each month and year. Days are positions in the heat map's series.
import time
import ./goals { Standing }
import ./grid { new_years_eve }
import ./heat_map { HeatMap }
import ./totals { Series }

// The days from first to last. Their total is in an Amount's units, but may not fit in one.
pub data Period {
  first: Size,
  last: Size,
  has_data: Bool,
  units: i128,
  met: Int,
  excused: Int,
  missed: Int,
}

pub data Year { whole: Period, months: List<Period> }

spec fn units_in(map: HeatMap, first: Int, last: Int) -> Int {
  map.series.totals[first..last + 1].sum(total => (total else 0).units)
}

spec fn count_in(map: HeatMap, first: Int, last: Int, wanted: Standing) -> Int {
  map.standings[first..last + 1].count(standing => standing == wanted)
}

// What it says of its days is true, and it counts each of them once.
spec fn Period.is_true_of(self, map: HeatMap) -> Bool {
  @first <= @last < map.series.totals.size
    and @has_data == map.series.totals[@first..@last + 1].any(total => total is not none)
    and @units == units_in(map, @first, @last)
    and @met == count_in(map, @first, @last, :met)
    and @excused == count_in(map, @first, @last, :excused)
    and @missed == count_in(map, @first, @last, :missed)
    and @met + @excused + @missed == @last - @first + 1
}

// Each period begins on the day after the one before, so each of these days is in exactly one.
spec fn divide(periods: [Period], first: Int, last: Int) -> Bool {
  periods.size > 0
    and periods[0].first == first
    and periods[periods.size - 1].last == last
    and every i in 1..periods.size { periods[i].first == periods[i - 1].last + 1 }
}

// All of its days are in one month, and it begins on the 1st, unless it begins at `start`.
spec fn Period.is_month(self, map: HeatMap, start: Int) -> Bool {
  (@first == start or map.series.date_at(@first).day == 1) and every day in @first..=@last {
    map.series.date_at(day).year_month() == map.series.date_at(@first).year_month()
  }
}

// All of its days are in one year, and it begins on January 1, unless it begins at `start`.
spec fn Period.is_year(self, map: HeatMap, start: Int) -> Bool {
  spec date = map.series.date_at(@first)
  (@first == start or (date.month == 1 and date.day == 1))
    and every day in @first..=@last { map.series.date_at(day).year == date.year }
}

spec fn Year.is_sum_of_its_months(self) -> Bool {
  divide(@months, @whole.first, @whole.last)
    and @whole.units == @months.sum(month => month.units)
    and @whole.met == @months.sum(month => month.met)
    and @whole.excused == @months.sum(month => month.excused)
    and @whole.missed == @months.sum(month => month.missed)
}

spec fn Year.is_true_of(self, map: HeatMap, start: Int) -> Bool {
  @whole.is_true_of(map)
    and @whole.is_year(map, start)
    and @is_sum_of_its_months()
    and every month in @months { month.is_true_of(map) and month.is_month(map, @whole.first) }
}

// These are the years and months of the days from first to last, and their figures are true.
pub spec fn account_for(years: [Year], map: HeatMap, first: Int, last: Int) -> Bool {
  divide(years.map(year => year.whole), first, last)
    and every year in years { year.is_true_of(map, first) }
}

fn add_up(map: HeatMap, first: Size, last: Size) -> Period {
  require first <= last < map.series.totals.size
  claim result.first == first and result.last == last and result.is_true_of(map)

  totals = map.series.totals[first..=last]
  standings = map.standings[first..=last]
  Period {
    first,
    last,
    has_data: totals.any(total => total is not none),
    units: totals.sum(total => i128((total else 0).units)),
    met: standings.count(standing => standing is :met),
    excused: standings.count(standing => standing is :excused),
    missed: standings.count(standing => standing is :missed),
  }
}

fn end_of_month(series: Series, day: Size) -> Size {
  require day < series.totals.size
  claim day <= result < series.totals.size
  claim every other in day..=result {
    series.date_at(other).year_month() == series.date_at(day).year_month()
  }

  claim result + 1 == series.totals.size or series.date_at(result + 1).day == 1

  date = series.date_at(day)
  last_date = date.year_month().last_day()
  end = series.index_of(last_date)

  // If the next day weren't a 1st, its month's 1st would come between it and this month's end.
  prove if end + 1 < series.totals.size { series.date_at(end + 1).day == 1 } by {
    spec next = series.date_at(end + 1)
    spec first_date = next.year_month().first_day()
    time.epoch_day_is_monotonic(last_date, first_date)
  }

  end
}

fn months_of(map: HeatMap, first: Size, last: Size) -> List<Period> {
  require first <= last < map.series.totals.size
  claim divide(result, first, last)
  claim every month in result { month.is_true_of(map) and month.is_month(map, first) }
  claim result.sum(month => month.units) == units_in(map, first, last)
  claim result.sum(month => month.met) == count_in(map, first, last, :met)
  claim result.sum(month => month.excused) == count_in(map, first, last, :excused)
  claim result.sum(month => month.missed) == count_in(map, first, last, :missed)

  var months = List<Period>(), day = first
  while day <= last {
    invariant first <= day <= last + 1
    invariant day == first or day > last or map.series.date_at(day).day == 1
    invariant if months.is_empty() { day == first } else { divide(months, first, day - 1) }
    invariant months.sum(month => month.units) == units_in(map, first, day - 1)
    invariant months.sum(month => month.met) == count_in(map, first, day - 1, :met)
    invariant months.sum(month => month.excused) == count_in(map, first, day - 1, :excused)
    invariant months.sum(month => month.missed) == count_in(map, first, day - 1, :missed)

    end = min(last, end_of_month(map.series, day))
    months.push(add_up(map, day, end))
    day = end + 1
  }

  months
}

// Splits these days into years and months, oldest first. Those at either end may be cut short.
pub fn years_of(map: HeatMap, first: Size, last: Size) -> List<Year> {
  require first <= last < map.series.totals.size
  claim account_for(result, map, first, last)

  var years = List<Year>(), day = first
  while day <= last {
    invariant first <= day <= last + 1
    invariant day == first
      or day > last
      or (map.series.date_at(day).month == 1 and map.series.date_at(day).day == 1)
    invariant if years.is_empty() { day == first } else { account_for(years, map, first, day - 1) }

    end = min(last, map.series.index_of(new_years_eve(map.series.date_at(day).year)))
    years.push(Year { whole: add_up(map, day, end), months: months_of(map, day, end) })
    day = end + 1
  }

  years
}
