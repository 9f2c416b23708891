// What --summary prints. Days are positions in the heat map's series.
import ./heat_map { HeatMap }
import ./streaks { Streak }
import ./wording { best_day_text, streak_text }

// It covers the days from the first that has data to the last.
data Summary { first: Size, last: Size, current_streak: Streak? }

fn summarize(map: HeatMap) -> Summary {
  claim map.series.totals[result.first] is not none and map.series.totals[result.last] is not none
  claim every day, total in map.series.totals {
    total is none or result.first <= day <= result.last
  }

  claim streaks.is_current(map.standings, result.last, result.current_streak)

  first = map.series.totals.find_where(total => total is not none) else panic("a day has data")
  last = map.series.totals.find_last_where(total => total is not none) else panic("a day has data")
  Summary { first, last, current_streak: streaks.current(map.standings, last) }
}

pub fn write(map: HeatMap) -> Text {
  summary = summarize(map)
  series = map.series
  """
    Days: {series.date_at(summary.first)} to {series.date_at(summary.last)}
    Longest streak: {map.longest_streak.map(streak => streak_text(series, streak)) else "none"}
    Current streak: {summary.current_streak.map(streak => streak_text(series, streak)) else "none"}
    Best day: {map.best_day.map(day => best_day_text(series, day)) else "none"}

    """
}
