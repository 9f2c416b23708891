// Finds runs of active days. Days are positions in a list of totals, which has no dates missing.
import ./totals { Amount }

// Includes both ends.
pub data Streak { first: Size, last: Size } where first <= last

pub fn Streak.days(self) -> Int { @last - @first + 1 }

spec fn is_active(totals: [Amount?], day: Int) -> Bool {
  0 <= day < totals.size and totals[day] is some(total) and total > 0
}

// Every one of these days has a total above zero.
pub spec fn is_unbroken(totals: [Amount?], first: Int, last: Int) -> Bool {
  0 <= first <= last < totals.size
    and every day in first..=last { totals[day] is some(total) and total > 0 }
}

// It's unbroken, and doesn't go on at either end.
pub spec fn is_whole(totals: [Amount?], streak: Streak) -> Bool {
  is_unbroken(totals, streak.first, streak.last)
    and not is_active(totals, streak.first - 1)
    and not is_active(totals, streak.last + 1)
}

// Each streak ends before the next begins.
pub spec fn are_in_order(streaks: [Streak]) -> Bool {
  every i in 0..streaks.size {
    every j in i + 1..streaks.size { streaks[i].last < streaks[j].first }
  }
}

// No run of active days is longer, and none that's as long is earlier. It's none if there's no run.
pub spec fn is_longest(totals: [Amount?], candidate: Streak?) -> Bool {
  (if candidate is some(best) { is_unbroken(totals, best.first, best.last) }) and every first: Int {
    every last: Int {
      if is_unbroken(totals, first, last) {
        candidate is some(best)
          and last - first <= best.last - best.first
          and (last - first < best.last - best.first or best.first <= first)
      }
    }
  }
}

// Returns each streak at its full length, from the earliest to the latest.
pub fn find_all(totals: [Amount?]) -> List<Streak> {
  claim every streak in result { is_whole(totals, streak) }
  claim are_in_order(result)
  claim every first: Int {
    every last: Int {
      if is_unbroken(totals, first, last) {
        result.any(streak => streak.first <= first and last <= streak.last)
      }
    }
  }

  var found = List<Streak>(), day = 0
  while day < totals.size {
    invariant day == 0 or day > totals.size or (totals[day - 1] else 0) <= 0

    first = day
    while day < totals.size and (totals[day] else 0) > 0 { day += 1 }
    if day > first { found.push(Streak { first, last: day - 1 }) }
    day += 1
  }

  found
}

pub fn longest(totals: [Amount?]) -> Streak? {
  claim is_longest(totals, result)

  find_all(totals).min_by(streak => (-streak.days(), streak.first))
}
