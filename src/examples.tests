// What the tests of several modules build their examples from, whether written out or generated.
import time { Date }
import ./clocks { LocalDays }
import ./goals { Goal, Holiday, Plan }
import ./input
import ./totals { Series }
import ./weekdays { Weekday }

pub fn date(year: Int, month: Int, day: Int) -> Date {
  Date.of(year, month, day) else panic("that's a date")
}

pub fn plus(day: Date, days: Int) -> Date { day.plus_days(days) else panic("that's a date") }

// The same amount on each of some days in a row.
pub fn repeated(first: Date, days: Int, amount: Int) -> List<(Date, Int)> {
  List.filled_by(days, day => (plus(first, day), amount))
}

pub fn rows_of(events: [(Date, Int)]) -> Text {
  events.map(((day, amount)) => "{day},{amount}\n").join("")
}

// Reads the rows of an events file, which come without their header.
pub fn series_of(rows: Str) -> Series { input.read_events("time,amount\n{rows}", LocalDays {}) }

// This takes in 1900 and 2100, which aren't leap years, and 2000, which is.
pub type StartYear = Int where 1895 <= it <= 2105
pub type DaysLater = Int where 0 <= it <= 60

// These are so few that totals often tie with each other, and with the goal.
pub type SmallTotal = Int where -1 <= it <= 4
pub type SmallGoal = Int where 1 <= it <= 3
pub type SomeWeekdays = List<Weekday> where it.size <= 6

// A plan to generate. Each test adds its own holidays, since they have to fall near its events.
pub data SmallPlan { goal: SmallGoal?, off: SomeWeekdays }

pub fn SmallPlan.to_plan(self, holidays: [Holiday] = []) -> Plan {
  Plan { goal: @goal.map(least => Goal(least)), weekdays_off: @off, holidays }
}
