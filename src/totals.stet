// Adds up each day's amounts, and lays the totals out over whole years.
import time { Date, DayNumber }
import ./grid { new_years_day, new_years_eve }

// Exact, so that totals that are equal on paper are equal here, whatever order they're added in.
pub type Amount = Decimal(6)

// How far from zero an Amount can be, as messages give it.
pub const amount_limit = "9.2 trillion"

// An amount as people write it, such as 1,234.5.
pub fn show(amount: Amount) -> Text { amount.text().without_trailing_zeros().with_commas() }

// The same for a sum of amounts, in their units, which may be too large to be one.
pub fn show_units(units: i128) -> Text {
  sign = if units < 0 { "-" } else { "" }
  (whole, fraction) = (units.abs() / 1_000_000, Int(units.abs() % 1_000_000))
  "{sign}{whole}.{fraction.zero_pad(6)}".without_trailing_zeros().with_commas()
}

// A day with no events has no entry.
pub type Totals { pub readonly by_day: Map<DayNumber, Amount> }

pub type TotalTooLarge {}

pub fn Totals.new() -> Totals { Totals { by_day: Map() } }

pub fn Totals.add(edit self, day: DayNumber, amount: Amount) {
  spec exact = ((old @by_day).get(day) else 0).units + amount.units
  claim succeeds == (Int.min_value() <= exact <= Int.max_value())
  claim if succeeds { @by_day.get(day) is some(total) and total.units == exact }
  claim every other: DayNumber {
    if other != day { @by_day.get(other) == (old @by_day).get(other) }
  }

  edit total = @by_day.get_or_insert(day, 0)
  total = total.checked_add(amount) else fail TotalTooLarge {}
}

// A picture has a band for each year, so without a limit, one mistyped year would bury the rest.
pub const max_years = 100

// One entry for each date of some whole years, which is none if that day has no data.
pub data Series { first_year: time.Year, last_year: time.Year, totals: List<Amount?> }
  where first_year <= last_year < first_year + max_years
    and totals.size
      == new_years_eve(last_year).day_number() - new_years_day(first_year).day_number() + 1

pub fn Series.index_of(self, date: Date) -> Int {
  // This ties a date to the entry that `Totals.series` gives it.
  claim new_years_day(@first_year).day_number() + result == date.day_number()

  date.day_number() - new_years_day(@first_year).day_number()
}

pub fn Series.date_at(self, index: Int) -> Date {
  require 0 <= index < @totals.size
  claim @index_of(result) == index

  Date.from_day_number(new_years_day(@first_year).day_number() + index)
}

// The totals of the days that have data, in this year and later ones.
pub fn Series.amounts_since(self, year: time.Year) -> List<Amount> {
  require @first_year <= year <= @last_year
  claim every start in 0..@totals.size {
    if @date_at(start) == (Date { year, month: 1, day: 1 }) {
      result == @totals[start..].filter_map(total => total)
    }
  }

  @totals[@index_of(new_years_day(year))..].filter_map(total => total)
}

// The earliest and the latest day that have events.
pub data TooManyYears { first: DayNumber, last: DayNumber }

// Covers every year from the first event's to the last one's. Returns none if there are no events.
pub fn Totals.series(self) -> Series? {
  claim if succeeds { (result is none) == @by_day.is_empty() }
  claim if succeeds and result is some(series) {
    spec start = new_years_day(series.first_year).day_number()
    (every day, _ in @by_day { 0 <= day - start < series.totals.size })
      and every index, total in series.totals { total == @by_day.get(start + index) }
  }

  claim if succeeds and result is some(series) {
    @by_day.any((day, _) => Date.from_day_number(day).year == series.first_year)
      and @by_day.any((day, _) => Date.from_day_number(day).year == series.last_year)
  }

  // It fails just if the days would need more than 100 bands, and then it names the two ends.
  claim succeeds == every early, _ in @by_day {
    every late, _ in @by_day {
      Date.from_day_number(late).year - Date.from_day_number(early).year + 1 <= 100
    }
  }

  claim if fails TooManyYears { first: earliest, last: latest } {
    @by_day.has(earliest)
      and @by_day.has(latest)
      and every day, _ in @by_day { earliest <= day <= latest }
  }

  days = @by_day.keys()
  (first, last) = (try days.min(), try days.max())
  first_year = Date.from_day_number(first).year
  last_year = Date.from_day_number(last).year
  if last_year - first_year >= max_years { fail TooManyYears { first, last } }

  start = new_years_day(first_year).day_number()
  size = new_years_eve(last_year).day_number() - start + 1
  Series {
    first_year,
    last_year,
    totals: List.filled_by(size, index => @by_day.get(start + index)),
  }
}
