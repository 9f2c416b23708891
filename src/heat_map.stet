// Everything that the picture shows, before any of it is turned into SVG.
import time { Date }
import ./classes { ClassCount, Classes, describe, have_least_spread, natural_classes }
import ./goals { Plan, Standing }
import ./grid { Place, WeekStart, new_years_day, new_years_eve, place_of }
import ./outline { Polygon }
import ./palette { Color, color_of }
import ./records
import ./streaks { Streak }
import ./totals { Amount, Series }

// A streak this long is marked even if it isn't the longest. Shorter ones would only be clutter.
pub const notable_streak_days = 5

// The series has every year, even those that aren't shown, since streaks and records reach back.
pub type HeatMap {
  pub readonly series: Series,
  pub readonly first_shown_year: time.Year,
  pub readonly week_start: WeekStart,
  pub readonly plan: Plan,
  pub readonly classes: Classes,
  pub readonly standings: List<Standing>,  // for each day of the series
  pub readonly longest_streak: Streak?,
  pub readonly other_streaks: List<Streak>,
  pub readonly is_record: List<Bool>,  // for each day of the series
  pub readonly best_day: Int?,         // the last to set a record
}
  where is_record.size == series.totals.size
    and series.first_year <= first_shown_year <= series.last_year
  // The classes were made from every day that's shown and has data, each counted once.
  claim describe(@classes, @series.amounts_since(@first_shown_year))
  claim have_least_spread(@classes, @series.amounts_since(@first_shown_year), @classes.size)

  claim @plan.gives(@series, @standings)
  claim streaks.is_longest(@standings, @longest_streak)
  claim streaks.are_in_order(@other_streaks)

  // The other streaks are all those of five days or more, apart from the longest.
  claim every streak: Streak {
    @other_streaks.has(streak)
      == (streaks.is_whole(@standings, streak)
        and streak.length >= 5
        and some(streak) != @longest_streak)
  }

  claim every day in 0..@is_record.size {
    @is_record[day] == records.is_record(@series.totals, day)
      and (some(day) == @best_day) == records.is_best(@series.totals, day)
  }

// Shows the years from `since` on, in which at least one day has to have data.
pub fn HeatMap.new(
  take series: Series,
  week_start: WeekStart,
  class_count: ClassCount,
  take plan: Plan,
  since: time.Year = 0,
) -> HeatMap {
  require since <= series.last_year
  claim result.first_shown_year == max(since, series.first_year)
  claim result.series == series and result.week_start == week_start and result.plan == plan
  claim result.classes.size <= class_count
  claim result.classes.size == class_count
    or every class in result.classes { class.low == class.high }

  first_shown_year = max(since, series.first_year)
  classes = natural_classes(series.amounts_since(first_shown_year), class_count)
  standings = plan.judge(series)
  longest_streak = streaks.longest(standings)
  other_streaks = streaks.find_all(standings)
    .filter(streak => streak.length >= notable_streak_days and some(streak) != longest_streak)
  is_record = records.mark(series.totals)
  best_day = is_record.find_last_where(is_set => is_set)
  prove if best_day is some(day) { records.is_best(series.totals, day) } by {
    if best_day is some(day) {
      records.last_record_stands(series.totals, day, series.totals.size)
    }
  }

  HeatMap {
    series,
    first_shown_year,
    week_start,
    plan,
    classes,
    standings,
    longest_streak,
    other_streaks,
    is_record,
    best_day,
  }
}

// The position in the series of the first band's January 1.
pub fn HeatMap.first_shown_day(self) -> Size {
  claim result < @series.totals.size
  claim every day in 0..@series.totals.size {
    (day >= result) == (@series.date_at(day).year >= @first_shown_year)
  }

  @series.index_of(new_years_day(@first_shown_year))
}

spec fn is_between(date: Date, first: Date, last: Date) -> Bool {
  first.day_number() <= date.day_number() <= last.day_number()
}

// The first and last dates that a streak has in one year, and whether it runs beyond them.
pub data Part { first: Date, last: Date, began_earlier: Bool, ends_later: Bool }

pub fn HeatMap.parts_in(self, year: time.Year, in_order: [Streak]) -> List<Part> {
  require @series.first_year <= year <= @series.last_year
  proved require streaks.are_in_order(in_order)
  claim every part in result {
    part.first.year == year
      and part.last.year == year
      and is_between(part.first, part.first, part.last)
  }

  // The parts cover every day that a streak has in this year, and no other.
  claim every date: Date {
    if date.year == year {
      result.any(part => is_between(date, part.first, part.last))
        == in_order.any(streak => streak.first <= @series.index_of(date) <= streak.last)
    }
  }

  // A part runs on just where its streak has the day before it, or the day after.
  claim every part in result {
    part.began_earlier
        == in_order.any(streak => streak.first < @series.index_of(part.first) <= streak.last)
      and part.ends_later
        == in_order.any(streak => streak.first <= @series.index_of(part.last) < streak.last)
  }

  first = @series.index_of(new_years_day(year))
  last = @series.index_of(new_years_eve(year))
  from = in_order.partition_point(streak => streak.last < first)
  to = in_order.partition_point(streak => streak.first <= last)
  in_order[from..to].map(streak => Part {
    first: @series.date_at(max(streak.first, first)),
    last: @series.date_at(min(streak.last, last)),
    began_earlier: streak.first < first,
    ends_later: streak.last > last,
  })
}

// The outline of the cells from one date to another.
pub fn HeatMap.outline_of(self, first: Date, last: Date) -> List<Polygon> {
  require first.year == last.year
  claim every polygon in result { outline.follows_the_grid(polygon) }
  claim every date: Date {
    if date.year == first.year {
      outline.encloses(result, place_of(date, @week_start)) == is_between(date, first, last)
    }
  }

  outline.around(place_of(first, @week_start), place_of(last, @week_start))
}

// Whether a day set a record, and whether that still stands.
pub type Honor = ordinary | past_record | best_day

pub data Cell {
  date: Date,
  place: Place,
  total: Amount?,
  color: Color,
  honor: Honor,
  standing: Standing,
}

pub fn HeatMap.cells_of(self, year: time.Year) -> List<Cell> {
  require @first_shown_year <= year <= @series.last_year

  // Every date of the year has a cell, and no two cells have the same date or the same place.
  claim every date: Date {
    if date.year == year { result.any(cell => cell.date == date) }
  }

  claim every i in 0..result.size {
    every j in 0..i {
      result[i].date != result[j].date and result[i].place != result[j].place
    }
  }

  claim every cell in result {
    cell.date.year == year
      and cell.place == place_of(cell.date, @week_start)
      and @week_start.weekday_in(cell.place.row) == cell.date.weekday()
      and cell.total == @series.totals[@series.index_of(cell.date)]
      and cell.color == color_of(@classes, cell.total)
      and cell.standing == @standings[@series.index_of(cell.date)]
  }

  // No cell has a total that the legend's ranges leave out.
  claim every cell in result {
    if cell.total is some(total) { @classes.any(class => class.holds(total)) }
  }

  claim every cell in result {
    spec day = @series.index_of(cell.date)
    (cell.honor is not :ordinary) == records.is_record(@series.totals, day)
      and (cell.honor is :best_day) == records.is_best(@series.totals, day)
  }

  first = @series.index_of(new_years_day(year))
  last = @series.index_of(new_years_eve(year))
  cells = List.filled_by(last - first + 1, offset => @cell_at(first + offset))
  prove every date: Date {
    if date.year == year { cells.any(cell => cell.date == date) }
  } by {
    // A date's cell is as far into the list as the date is into its year.
    spec offset = @series.index_of(date) - first
    proof time.epoch_day_round_trip(date)

    // So this is the cell that the claim asks for.
    prove cells[offset].date == date
  }

  cells
}

fn HeatMap.cell_at(self, index: Int) -> Cell {
  date = @series.date_at(index)
  total = @series.totals[index]
  honor: Honor = if some(index) == @best_day {
    :best_day
  } else if @is_record[index] {
    :past_record
  } else {
    :ordinary
  }

  Cell {
    date,
    place: place_of(date, @week_start),
    total,
    color: color_of(@classes, total),
    honor,
    standing: @standings[index],
  }
}

pub proof fn more_days_off_never_shorten_the_longest(before: HeatMap, after: HeatMap) {
  require before.series == after.series and before.plan.goal == after.plan.goal
  require every date: Date {
    if before.plan.is_off(date) { after.plan.is_off(date) }
  }

  claim if before.longest_streak is some(had) {
    after.longest_streak is some(has) and has.length >= had.length
  }

  if before.longest_streak is some(had) {
    // The same days are met, and no more are missed.
    prove every day in 0..before.standings.size {
      (before.standings[day] is :met) == (after.standings[day] is :met)
        and (before.standings[day] is :missed or after.standings[day] is not :missed)
    }

    // So the old streak is still unbroken, and as long, and the new longest is no shorter.
    prove streaks.is_unbroken(after.standings, had.first, had.last)
    prove streaks.met_days(after.standings, had.first, had.last) == had.length
  }
}

pub proof fn plans_change_no_total_color_or_record(
  series: Series,
  week_start: WeekStart,
  count: ClassCount,
  a: Plan,
  b: Plan,
  since: time.Year,
) {
  require since <= series.last_year
  claim if HeatMap.new(series, week_start, count, a, since) returns one
      and HeatMap.new(series, week_start, count, b, since) returns other {
    one.series == other.series
      and one.classes == other.classes
      and one.is_record == other.is_record
      and one.best_day == other.best_day
  }
}

pub proof fn leaving_out_years_changes_no_total_streak_or_record(
  series: Series,
  week_start: WeekStart,
  count: ClassCount,
  plan: Plan,
  since: time.Year,
) {
  require since <= series.last_year
  claim if HeatMap.new(series, week_start, count, plan, series.first_year) returns whole
      and HeatMap.new(series, week_start, count, plan, since) returns recent {
    recent.series == whole.series
      and recent.standings == whole.standings
      and recent.longest_streak == whole.longest_streak
      and recent.other_streaks == whole.other_streaks
      and recent.is_record == whole.is_record
      and recent.best_day == whole.best_day
      and (since > series.first_year or recent == whole)
  }
}
