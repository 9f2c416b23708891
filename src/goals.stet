// Judges each day against what the user set out to do, and the days that they take off.
import time { Date }
import ./totals { Amount, Series }

// The least that a day's total has to be.
pub type Goal = Amount where it > 0, "has to be above zero"

pub table Weekday | number: Int {
  mon             | 1
  tue             | 2
  wed             | 3
  thu             | 4
  fri             | 5
  sat             | 6
  sun             | 7
}

// Some weekdays, but not all seven.
pub data WeekdaysOff { days: List<Weekday> = [] }

pub WeekdaysOff is Shown {
  fn text(self) -> Text { @days.map(day => day.name).join(",") }
}

pub WeekdaysOff is FromText {
  misfit = "has to be some of mon,tue,wed,thu,fri,sat,sun, but not all seven"

  fn read(text: Str) -> WeekdaysOff? {
    var days = List<Weekday>()
    for name in text.split(',') { days.push_unique(try Weekday.from_name(name)) }
    if days.size == Weekday.all.size { none } else { WeekdaysOff { days } }
  }
}

pub type Standing = met | excused | missed

pub data Plan { goal: Goal? = none, weekdays_off: WeekdaysOff = WeekdaysOff {} }

pub spec fn Plan.is_met_by(self, total: Amount?) -> Bool {
  total is some(amount) and if @goal is some(goal) { amount >= goal } else { amount > 0 }
}

pub spec fn Plan.is_off(self, date: Date) -> Bool {
  @weekdays_off.days.any(day => day.number == date.weekday())
}

// There's one standing for each day of the series, and it's the right one.
pub spec fn Plan.gives(self, series: Series, standings: [Standing]) -> Bool {
  standings.size == series.totals.size and every day, standing in standings {
    (standing is :met) == @is_met_by(series.totals[day])
      and (standing is :missed) == (standing is not :met and not @is_off(series.date_at(day)))
  }
}

pub fn Plan.judge(self, series: Series) -> List<Standing> {
  claim @gives(series, result)

  least = @goal else Amount.units(1)
  List.filled_by(series.totals.size, day => {
    if series.totals[day] is some(total) and total >= least {
      :met
    } else if @weekdays_off.days.any(off => off.number == series.date_at(day).weekday()) {
      :excused
    } else {
      :missed
    }
  })
}
