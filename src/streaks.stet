// Finds runs of active days. Days are positions in a list of totals, which has no dates missing.
import ./totals { Amount }

// Includes both ends.
pub data Streak { first: Size, last: Size } where first <= last

pub fn Streak.days(self) -> Int { @last - @first + 1 }

// Every one of these days has a total above zero.
spec fn is_unbroken(totals: [Amount?], first: Int, last: Int) -> Bool {
  0 <= first <= last < totals.size
    and every day in first..=last { totals[day] is some(total) and total > 0 }
}

// Returns each streak at its full length, from the earliest to the latest.
pub fn find_all(totals: [Amount?]) -> List<Streak> {
  claim every streak in result { is_unbroken(totals, streak.first, streak.last) }
  claim every first: Int {
    every last: Int {
      if is_unbroken(totals, first, last) {
        result.any(streak => streak.first <= first and last <= streak.last)
      }
    }
  }

  var found = List<Streak>(), day = 0
  while day < totals.size {
    invariant day == 0 or day > totals.size or (totals[day - 1] else 0) <= 0

    first = day
    while day < totals.size and (totals[day] else 0) > 0 { day += 1 }
    if day > first { found.push(Streak { first, last: day - 1 }) }
    day += 1
  }

  found
}

// Of several that are equally long, this returns the earliest.
pub fn longest(totals: [Amount?]) -> Streak? {
  claim if result is some(best) { is_unbroken(totals, best.first, best.last) }
  claim every first: Int {
    every last: Int {
      if is_unbroken(totals, first, last) {
        result is some(best) and last - first <= best.last - best.first
      }
    }
  }

  find_all(totals).min_by(streak => (-streak.days(), streak.first))
}
