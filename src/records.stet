// Finds the days that set a record. Days are positions in a list of totals.
import ./totals { Amount }

pub spec fn is_record(totals: [Amount?], day: Int) -> Bool {
  totals[day] is some(total) and total > 0 and every before in 0..day {
    if totals[before] is some(earlier) { earlier < total }
  }
}

// The first day that has the highest total of all, which is above zero.
pub spec fn is_best(totals: [Amount?], day: Int) -> Bool {
  is_record(totals, day) and totals[day] is some(total) and every entry in totals {
    if entry is some(other) { other <= total }
  }
}

// Says for each day whether it set a record.
pub fn mark(totals: [Amount?]) -> List<Bool> {
  claim result.size == totals.size
  claim every day in 0..totals.size { result[day] == is_record(totals, day) }

  var marks = List<Bool>(), to_beat = Amount(0)
  for today, entry in totals {
    invariant every day in 0..today {
      if totals[day] is some(earlier) { earlier <= to_beat }
    }

    invariant to_beat == 0 or (to_beat > 0 and totals[..today].has(some(to_beat)))

    if entry is some(total) and total > to_beat {
      marks.push(true)
      to_beat = total
    } else {
      marks.push(false)
    }
  }

  marks
}

// If no later day sets a record, then no day before `end` beats this one.
pub proof fn last_record_stands(totals: [Amount?], day: Int, end: Int) {
  require 0 <= day < end <= totals.size and is_record(totals, day)
  require every later in day + 1..end { not is_record(totals, later) }
  claim totals[day] is some(total) and every other in 0..end {
    if totals[other] is some(rival) { rival <= total }
  }

  decreases end

  if end > day + 1 { last_record_stands(totals, day, end - 1) }
}

test "a record is above zero, and a tie isn't one" {
  totals: List<Amount?> = [some(-1), some(0), none, some(2), some(1), some(2), some(3)]
  expect mark(totals) == [false, false, false, true, false, false, true]
}
