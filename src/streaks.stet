// Finds runs of met days. Days are positions in a list of standings, which has no dates missing.
import ./goals { Standing }

// Includes both ends. Its length counts the met days, and not the excused ones between them.
pub data Streak { first: Size, last: Size, length: Size } where first <= last

// These days begin and end with a met day, and none of them is missed.
pub spec fn is_unbroken(standings: [Standing], first: Int, last: Int) -> Bool {
  0 <= first <= last < standings.size
    and standings[first] is :met
    and standings[last] is :met
    and every day in first..=last { standings[day] is not :missed }
}

pub spec fn met_days(standings: [Standing], first: Int, last: Int) -> Int {
  range_list(first, last + 1).count(day => standings.get(day) == some(:met))
}

// It's unbroken, its length is right, and it can't be made to run further at either end.
pub spec fn is_whole(standings: [Standing], streak: Streak) -> Bool {
  is_unbroken(standings, streak.first, streak.last)
    and streak.length == met_days(standings, streak.first, streak.last)
    and (every first in 0..streak.first { not is_unbroken(standings, first, streak.last) })
    and every last in streak.last + 1..standings.size {
      not is_unbroken(standings, streak.first, last)
    }
}

// Each streak ends before the next begins.
pub spec fn are_in_order(streaks: [Streak]) -> Bool {
  every i in 0..streaks.size {
    every j in i + 1..streaks.size { streaks[i].last < streaks[j].first }
  }
}

// No run has more met days, and none that has as many is earlier. It's none if there's no run.
pub spec fn is_longest(standings: [Standing], candidate: Streak?) -> Bool {
  (if candidate is some(best) { is_whole(standings, best) }) and every first: Int {
    every last: Int {
      if is_unbroken(standings, first, last) {
        candidate is some(best)
          and met_days(standings, first, last) <= best.length
          and (met_days(standings, first, last) < best.length or best.first <= first)
      }
    }
  }
}

// Returns each streak at its full length, from the earliest to the latest.
pub fn find_all(standings: [Standing]) -> List<Streak> {
  claim every streak in result { is_whole(standings, streak) }
  claim are_in_order(result)
  claim every first: Int {
    every last: Int {
      if is_unbroken(standings, first, last) {
        result.any(streak => streak.first <= first and last <= streak.last)
      }
    }
  }

  var found = List<Streak>(), day = 0
  while day < standings.size {
    // No run reaches from before this day to it or beyond.
    invariant every first in 0..day {
      every last in day..standings.size { not is_unbroken(standings, first, last) }
    }

    if standings[day] is :met {
      streak = run_from(standings, day)
      found.push(streak)
      day = streak.last
    }

    day += 1
  }

  found
}

// Runs from a met day as far as it can.
fn run_from(standings: [Standing], first: Size) -> Streak {
  require first < standings.size and standings[first] is :met
  claim result.first == first and is_unbroken(standings, first, result.last)
  claim result.length == met_days(standings, first, result.last)
  claim every last in result.last + 1..standings.size { not is_unbroken(standings, first, last) }

  var last = first, length = 1, day = first + 1
  while day < standings.size and standings[day] is not :missed {
    invariant is_unbroken(standings, first, last) and last < day <= standings.size
    invariant every between in last + 1..day { standings[between] is :excused }

    // The length only grows with `last`, so the excused days never count.
    invariant length == met_days(standings, first, last)

    if standings[day] is :met {
      last = day
      length += 1
    }

    day += 1
  }

  Streak { first, last, length }
}

pub fn longest(standings: [Standing]) -> Streak? {
  claim is_longest(standings, result)

  find_all(standings).min_by(streak => (-streak.length, streak.first))
}

// It's the one streak that no missed day follows, up to and including today, or else none.
pub spec fn is_current(standings: [Standing], today: Int, candidate: Streak?) -> Bool {
  every streak: Streak {
    (candidate == some(streak))
      == (is_whole(standings, streak)
        and every day in streak.last + 1..=today { standings.get(day) != some(:missed) })
  }
}

pub fn current(standings: [Standing], today: Size) -> Streak? {
  require today < standings.size and not standings[today + 1..].has(:met)
  claim is_current(standings, today, result)

  latest = try find_all(standings).last()
  if standings[latest.last..=today].has(:missed) { none } else { latest }
}
