// Judges each day against what the user set out to do.
import ./totals { Amount, Series }

// The least that a day's total has to be.
pub type Goal = Amount where it > 0, "has to be above zero"

pub type Standing = met | missed

pub data Plan { goal: Goal? = none }

pub spec fn Plan.is_met_by(self, total: Amount?) -> Bool {
  total is some(amount) and if @goal is some(goal) { amount >= goal } else { amount > 0 }
}

// There's one standing for each day of the series, and it's the right one.
pub spec fn Plan.gives(self, series: Series, standings: [Standing]) -> Bool {
  standings.size == series.totals.size
    and every day, standing in standings { (standing is :met) == @is_met_by(series.totals[day]) }
}

pub fn Plan.judge(self, series: Series) -> List<Standing> {
  claim @gives(series, result)

  least = @goal else Amount.units(1)
  series.totals.map(total => if total is some(amount) and amount >= least { :met } else { :missed })
}
