// What --summary prints. Days are positions in the heat map's series.
import ./heat_map { HeatMap }
import ./periods { Period }
import ./streaks { Streak }
import ./totals { show_units }
import ./wording { best_day_text, streak_text }

// It covers the days from the first that's shown and has data to the last.
data Summary { first: Size, last: Size, current_streak: Streak?, years: List<periods.Year> }

fn summarize(map: HeatMap) -> Summary {
  claim map.series.totals[result.first] is not none and map.series.totals[result.last] is not none
  claim every day, total in map.series.totals {
    if total is not none {
      (result.first <= day <= result.last) == (map.series.date_at(day).year >= map.first_shown_year)
    }
  }

  claim streaks.is_current(map.standings, result.last, result.current_streak)
  claim periods.account_for(result.years, map, result.first, result.last)

  start = map.first_shown_day()
  shown = map.series.totals[start..]
  first = start + (shown.find_where(total => total is not none) else panic("a day has data"))
  last = start + (shown.find_last_where(total => total is not none) else panic("a day has data"))
  Summary {
    first,
    last,
    current_streak: streaks.current(map.standings, last),
    years: periods.years_of(map, first, last),
  }
}

fn line(name: Str, period: Period) -> Text {
  total = if period.has_data { "total {show_units(period.units)}" } else { "no data" }
  "{name}: {total}, met {period.met}, missed {period.missed}, excused {period.excused}\n"
}

pub fn write(map: HeatMap) -> Text {
  summary = summarize(map)
  series = map.series
  var text = """
    Days: {series.date_at(summary.first)} to {series.date_at(summary.last)}
    Longest streak: {map.longest_streak.map(streak => streak_text(series, streak)) else "none"}
    Current streak: {summary.current_streak.map(streak => streak_text(series, streak)) else "none"}
    Best day: {map.best_day.map(day => best_day_text(series, day)) else "none"}

    """
  for year in summary.years {
    for month in year.months {
      text.add(line("{series.date_at(month.first).year_month()}", month))
    }

    text.add(line(series.date_at(year.whole.first).year.zero_pad(4), year.whole))
  }

  text
}
