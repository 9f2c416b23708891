// Decides which local day a timestamp belongs to.
import time { Date, DayNumber }

const seconds_per_hour = 3600
const seconds_per_day = 86_400

// How many seconds a clock is ahead of UTC.
pub type Offset = Int where -seconds_per_day < it < seconds_per_day

// A clock's reading, in seconds since it showed 1970-01-01 00:00. The range has room for any time
// in the years 0 to 9999, moved from one offset to another.
pub type Seconds = Int where -(1 << 40) <= it <= 1 << 40

// A leap second counts as more of the second before it, which keeps it in its minute and in order.
pub type Nanos = Int where 0 <= it < 2_000_000_000

// What UTC reads, and how far it is into that second.
pub data Instant { second: Seconds, nanos: Nanos = 0 }

pub Instant is Ordered

// The claims below rely on this, which depends on the order of the fields.
claim every a: Instant {
  every b: Instant {
    if a.second < b.second { a < b }
  }
}

// From this instant on, the user's clock is `offset` ahead of UTC.
pub data Change { at: Instant, offset: Offset }

pub type ClockTable { changes: List<Change> }
  claim every i in 0..@changes.size {
    every j in i + 1..@changes.size { @changes[i].at < @changes[j].at }
  }

// Returns none if two changes are at the same instant. They may come in any order.
pub fn ClockTable.of(changes: [Change]) -> ClockTable? {
  claim if result is some(clocks) { is_permutation(clocks.changes, changes) }
  claim (result is not none) == every i in 0..changes.size {
    every j in 0..i { changes[i].at != changes[j].at }
  }

  in_order = changes.sorted_by(change => change.at)
  for i in 1..in_order.size {
    if in_order[i - 1].at == in_order[i].at { return none }
  }

  ClockTable { changes: in_order }
}

// Whether this is the latest change at or before the instant.
spec fn is_in_force(change: Change, changes: [Change], instant: Instant) -> Bool {
  change.at <= instant and every other in changes { other.at <= change.at or other.at > instant }
}

// Returns none if the table begins after this instant.
fn ClockTable.offset_at(self, instant: Instant) -> Offset? {
  claim (result is none) == every change in @changes { change.at > instant }
  claim result is none or @changes.any(change => is_in_force(change, @changes, instant))
  claim every change in @changes {
    if is_in_force(change, @changes, instant) { result == some(change.offset) }
  }

  passed = @changes.partition_point(change => change.at <= instant)
  if passed == 0 { none } else { @changes[passed - 1].offset }
}

// When an event happened, as precisely as it was written down.
pub type Stamp =
  | date(Date)                               // 2024-03-31
  | local(reading: Seconds)                  // 2024-03-31T02:30
  | zoned(instant: Instant, offset: Offset)  // 2024-03-31T02:30+01:00

pub table Unplaced | message: Str {
  before_table     | "the time is before the first row of the clock table"
  outside_calendar | "the day is outside the years 0 to 9999"
}

// Whether a clock shows this reading during the day that begins at `start` on this date.
spec fn is_during(reading: Int, day: Int, start: Int) -> Bool {
  day * 86_400 + start * 3600 <= reading < (day + 1) * 86_400 + start * 3600
}

// Whether it shows this reading during any day from 0000-01-01 to 9999-12-31.
spec fn is_in_calendar(reading: Int, start: Int) -> Bool {
  -62_167_219_200 <= reading - start * 3600 < 253_402_300_800
}

// How the user tells the time. With no table, each timestamp's own clock is taken to be theirs.
pub data LocalDays { clocks: ClockTable? = none, start: time.Hour = 0 }

pub fn LocalDays.day_of(self, stamp: Stamp) -> DayNumber {
  claim match stamp {
    :date(date) => succeeds and result == date.day_number()
    :local(reading) => if succeeds { is_during(reading, result, @start) }
    :zoned(instant, offset) => if succeeds {
      match @clocks {
        none => is_during(instant.second + offset, result, @start)
        some(clocks) => every change in clocks.changes {
          if is_in_force(change, clocks.changes, instant) {
            is_during(instant.second + change.offset, result, @start)
          }
        }
      }
    }
  }

  // A time is refused just if its day is outside the calendar, or the table begins after it.
  claim if stamp is :local(reading) { succeeds == is_in_calendar(reading, @start) }
  claim if stamp is :zoned(instant, offset) {
    match @clocks {
      none => succeeds == is_in_calendar(instant.second + offset, @start)
      some(clocks) => succeeds == clocks.changes.any(
        change => is_in_force(change, clocks.changes, instant)
          and is_in_calendar(instant.second + change.offset, @start)
      )
    }
  }

  local_reading: Int = match stamp {
    :date(date) => return date.day_number()
    :local(reading) => reading
    :zoned(instant, offset) => if @clocks is some(clocks) {
      instant.second + (clocks.offset_at(instant) else fail Unplaced.before_table)
    } else {
      instant.second + offset
    }
  }

  day = (local_reading - @start * seconds_per_hour).floor_div(seconds_per_day)
  DayNumber.of(day) else fail Unplaced.outside_calendar
}
