// Finds runs of met days. Days are positions in a list of standings, which has no dates missing.
import ./goals { Standing }

// Includes both ends.
pub data Streak { first: Size, last: Size } where first <= last

pub fn Streak.days(self) -> Int { @last - @first + 1 }

spec fn is_met(standings: [Standing], day: Int) -> Bool {
  0 <= day < standings.size and standings[day] is :met
}

// Every one of these days is met.
pub spec fn is_unbroken(standings: [Standing], first: Int, last: Int) -> Bool {
  0 <= first <= last < standings.size and every day in first..=last { standings[day] is :met }
}

// It's unbroken, and doesn't go on at either end.
pub spec fn is_whole(standings: [Standing], streak: Streak) -> Bool {
  is_unbroken(standings, streak.first, streak.last)
    and not is_met(standings, streak.first - 1)
    and not is_met(standings, streak.last + 1)
}

// Each streak ends before the next begins.
pub spec fn are_in_order(streaks: [Streak]) -> Bool {
  every i in 0..streaks.size {
    every j in i + 1..streaks.size { streaks[i].last < streaks[j].first }
  }
}

// No run of met days is longer, and none that's as long is earlier. It's none if there's no run.
pub spec fn is_longest(standings: [Standing], candidate: Streak?) -> Bool {
  (if candidate is some(best) { is_unbroken(standings, best.first, best.last) })
    and every first: Int {
      every last: Int {
        if is_unbroken(standings, first, last) {
          candidate is some(best)
            and last - first <= best.last - best.first
            and (last - first < best.last - best.first or best.first <= first)
        }
      }
    }
}

// Returns each streak at its full length, from the earliest to the latest.
pub fn find_all(standings: [Standing]) -> List<Streak> {
  claim every streak in result { is_whole(standings, streak) }
  claim are_in_order(result)
  claim every first: Int {
    every last: Int {
      if is_unbroken(standings, first, last) {
        result.any(streak => streak.first <= first and last <= streak.last)
      }
    }
  }

  var found = List<Streak>(), day = 0
  while day < standings.size {
    invariant day == 0 or day > standings.size or standings[day - 1] is :missed

    first = day
    while day < standings.size and standings[day] is :met { day += 1 }
    if day > first { found.push(Streak { first, last: day - 1 }) }
    day += 1
  }

  found
}

pub fn longest(standings: [Standing]) -> Streak? {
  claim is_longest(standings, result)

  find_all(standings).min_by(streak => (-streak.days(), streak.first))
}
