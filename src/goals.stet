// Judges each day against what the user set out to do, and the days that they take off.
import time { Date }
import ./amount_option { AmountOption }
import ./totals { Amount, Series }
import ./weekdays { WeekdaysOff }

// The least that a day's total has to be.
pub type Goal = AmountOption where it > 0, "has to be above zero"

// Includes both ends.
pub data Holiday { from: Date, to: Date }

spec fn Holiday.covers(self, date: Date) -> Bool {
  @from.day_number() <= date.day_number() <= @to.day_number()
}

// Says for each day of the series whether it's in a holiday. It doesn't walk through each holiday,
// since there may be many, and each may be centuries long.
fn mark_holidays(holidays: [Holiday], series: Series) -> List<Bool> {
  claim result.size == series.totals.size
  claim every day, is_marked in result {
    is_marked == holidays.any(
      holiday => series.index_of(holiday.from) <= day <= series.index_of(holiday.to)
    )
  }

  // For each day, the latest end of a holiday that begins on it, or before the series for day 0.
  var ends = List.filled(series.totals.size, -1)
  for at, holiday in holidays {
    invariant every done in holidays[..at] {
      spec start = max(series.index_of(done.from), 0)
      start >= ends.size or series.index_of(done.to) <= ends[start]
    }

    invariant every day, end in ends {
      end == -1
        or holidays.any(
          some_holiday => series.index_of(some_holiday.from) <= day
            and series.index_of(some_holiday.to) == end
        )
    }

    first = max(series.index_of(holiday.from), 0)
    if first < ends.size { ends[first] = max(ends[first], series.index_of(holiday.to)) }
  }

  var marks = List<Bool>(), off_until = -1
  for day, end in ends {
    invariant every earlier in 0..day { ends[earlier] <= off_until }
    invariant off_until == -1 or ends[..day].has(off_until)

    off_until = max(off_until, end)
    marks.push(day <= off_until)
  }

  marks
}

pub type Standing = met | excused | missed

pub data Plan { goal: Goal? = none, weekdays_off: WeekdaysOff = [], holidays: List<Holiday> = [] }

pub spec fn Plan.is_met_by(self, total: Amount?) -> Bool {
  total is some(amount) and if @goal is some(goal) { amount >= goal } else { amount > 0 }
}

pub spec fn Plan.is_off(self, date: Date) -> Bool {
  @weekdays_off.any(day => day.number == date.weekday())
    or @holidays.any(holiday => holiday.covers(date))
}

// There's one standing for each day of the series, and it's the right one.
pub spec fn Plan.gives(self, series: Series, standings: [Standing]) -> Bool {
  standings.size == series.totals.size and every day, standing in standings {
    (standing is :met) == @is_met_by(series.totals[day])
      and (standing is :missed) == (standing is not :met and not @is_off(series.date_at(day)))
  }
}

// With no goal, a day has to be above zero. Totals are whole millionths, so that's the same as
// reaching one millionth.
const default_goal: Goal = 0.000_001

pub fn Plan.judge(self, series: Series) -> List<Standing> {
  claim @gives(series, result)

  least = @goal else default_goal
  is_holiday = mark_holidays(@holidays, series)
  List.filled_by(series.totals.size, day => {
    if series.totals[day] is some(total) and total >= least {
      :met
    } else if is_holiday[day]
        or @weekdays_off.any(off => off.number == series.date_at(day).weekday()) {
      :excused
    } else {
      :missed
    }
  })
}
