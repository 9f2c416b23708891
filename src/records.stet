// Finds the days that set a record. Days are positions in a list of totals.
import ./totals { Amount }

spec fn is_record(totals: [Amount?], day: Int) -> Bool {
  totals[day] is some(total) and total > 0 and every before in 0..day {
    if totals[before] is some(earlier) { earlier < total }
  }
}

// Says for each day whether it set a record.
pub fn mark(totals: [Amount?]) -> List<Bool> {
  claim result.size == totals.size
  claim every day in 0..totals.size { result[day] == is_record(totals, day) }

  var marks = List<Bool>(), to_beat = Amount(0)
  for today, entry in totals {
    invariant every day in 0..today {
      if totals[day] is some(earlier) { earlier <= to_beat }
    }

    invariant to_beat == 0 or (to_beat > 0 and totals[..today].has(some(to_beat)))

    if entry is some(total) and total > to_beat {
      marks.push(true)
      to_beat = total
    } else {
      marks.push(false)
    }
  }

  marks
}

test "a record is above zero, and a tie isn't one" {
  totals: List<Amount?> = [some(-1), some(0), none, some(2), some(1), some(2), some(3)]
  expect mark(totals) == [false, false, false, true, false, false, true]
}
