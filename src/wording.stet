// The phrases that the legend and the summary share.
import ./streaks { Streak }
import ./totals { Series, show }

pub fn days_text(count: Int) -> Text { count.with_noun("day", "days").with_commas() }

pub fn streak_text(series: Series, streak: Streak) -> Text {
  "{days_text(streak.length)}, {series.date_at(streak.first)} to {series.date_at(streak.last)}"
}

pub fn best_day_text(series: Series, day: Int) -> Text {
  total = series.totals[day] else panic("a record day has a total")
  "{show(total)} on {series.date_at(day)}"
}
