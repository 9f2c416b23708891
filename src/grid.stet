// Where each date goes. A year is a band of week columns, with one row for each weekday.
import time { Date }

pub table WeekStart | weekday: Int {
  monday            | 1
  sunday            | 7
}

// A leap year that begins on the last day of a week reaches into a 54th column.
pub const column_count = 54

pub type Column = Int where 0 <= it < column_count
pub type Row = Int where 0 <= it < 7

// A cell's position in its year's band.
pub data Place { column: Column, row: Row }

// Counts the cells before this one, down each column in turn.
pub fn Place.slot(self) -> Int { @column * 7 + @row }

// The weekday that a row is labeled with, from 1 for Monday to 7 for Sunday.
pub fn WeekStart.weekday_in(self, row: Row) -> Int {
  claim 1 <= result <= 7
  claim if row == 0 {
    result == match self {
      :monday => 1
      :sunday => 7
    }
  }

  (@weekday - 1 + row) % 7 + 1
}

pub fn new_years_day(year: time.Year) -> Date { Date { year, month: 1, day: 1 } }
pub fn new_years_eve(year: time.Year) -> Date { Date { year, month: 12, day: 31 } }

pub fn place_of(date: Date, week_start: WeekStart) -> Place {
  claim never panics
  claim week_start.weekday_in(result.row) == date.weekday()
  claim if date.month == 1 and date.day == 1 { result.column == 0 }

  first = new_years_day(date.year)
  first_row = (first.weekday() - week_start.weekday + 7) % 7
  slot = first_row + date.day_number() - first.day_number()
  Place { column: slot / 7, row: slot % 7 }
}

// The dates of a year fill consecutive cells, so there are no gaps, and no two share a cell.
pub proof fn dates_fill_consecutive_cells(a: Date, b: Date, week_start: WeekStart) {
  require a.year == b.year
  claim place_of(b, week_start).slot() - place_of(a, week_start).slot()
    == b.day_number() - a.day_number()
  claim (place_of(a, week_start) == place_of(b, week_start)) == (a == b)
}
