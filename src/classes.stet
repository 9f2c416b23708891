// Groups the days' totals into classes with the least spread: Jenks's natural breaks.
//
// A class's spread is the sum of its totals' squares, less (their sum)² / (their count). The first
// term adds up to the same for every grouping, so the best one has the highest sum of the second,
// which is called its score here. Scores are exact fractions, because beside one huge total, floats
// would lose the differences between all the others.
import big { Integer }
import ./totals { Amount }

// More shades than this can't be told apart.
pub type ClassCount = Int where 1 <= it <= 9

// The lowest and highest totals in a class, and how many days it has.
pub data Class { low: Amount, high: Amount, days: Int }

// From the lowest class to the highest.
pub type Classes = List<Class> where 1 <= it.size <= 9

spec fn Class.holds(self, total: Amount) -> Bool { @low <= total <= @high }

spec fn are_rising(classes: [Class]) -> Bool {
  every i in 0..classes.size {
    classes[i].low <= classes[i].high
      and every j in i + 1..classes.size { classes[i].high < classes[j].low }
  }
}

// Each total is in exactly one class, and what each class says of its totals is true.
pub spec fn describe(classes: [Class], totals: [Amount]) -> Bool {
  are_rising(classes)
    and (every total in totals { classes.any(class => class.holds(total)) })
    and every class in classes {
      totals.has(class.low)
        and totals.has(class.high)
        and class.days == totals.count(total => class.holds(total))
    }
}

// The position of the class that holds this total.
pub fn class_of(classes: Classes, total: Amount) -> Int {
  claim 0 <= result < classes.size
  claim every position, class in classes {
    if are_rising(classes) and class.holds(total) { result == position }
  }

  classes[1..].count(class => class.low <= total)
}

// The denominator is positive.
type Score { numerator: Integer, denominator: Integer }

fn Score.zero() -> Score {
  Score { numerator: Integer.from_int(0), denominator: Integer.from_int(1) }
}

fn Score.plus_class(self, sum: i128, days: Int) -> Score {
  square = Integer.from_i128(sum).pow(2)
  Score {
    numerator: @numerator.mul_int(days).add(square.mul(@denominator)),
    denominator: @denominator.mul_int(days),
  }
}

fn Score.beats(self, other: Score) -> Bool {
  @numerator.mul(other.denominator).compare(other.numerator.mul(@denominator)) > 0
}

// The distinct totals in rising order. Classes are runs of these, so equal totals are never split.
// `days_before[i]` and `sum_before[i]` cover the days whose totals are below `values[i]`, and each
// has one more entry that covers all the days.
type Levels { values: List<Amount>, days_before: List<Int>, sum_before: List<i128> }

spec fn Levels.counts(self, totals: [Amount]) -> Bool {
  @days_before.size == @values.size + 1 and every i, value in @values {
    totals.has(value)
      and @days_before[i] == totals.count(total => total < value)
      and @days_before[i + 1] == totals.count(total => total <= value)
      and every j in i + 1..@values.size { value < @values[j] }
  }
}

fn Levels.of(totals: [Amount]) -> Levels {
  claim result.counts(totals)
  claim every total in totals { result.values.has(total) }

  var levels = Levels { values: [], days_before: [0], sum_before: [0] }
  var sum = i128(0)
  in_order = totals.sorted()
  for day, total in in_order {
    invariant levels.counts(in_order)
    invariant day == in_order.size or every value in levels.values { value < in_order[day] }
    invariant every earlier in 0..day {
      levels.values.has(in_order[earlier])
        or (day < in_order.size and in_order[earlier] == in_order[day])
    }

    invariant day == in_order.size
      or levels.days_before[levels.values.size] == in_order.count(other => other < in_order[day])

    sum += total.units
    if in_order.get(day + 1) == some(total) { continue }
    prove in_order.count(other => other <= total) == day + 1
    prove day + 1 == in_order.size or in_order.count(other => other < in_order[day + 1]) == day + 1
    levels.values.push(total)
    levels.days_before.push(day + 1)
    levels.sum_before.push(sum)
  }

  levels
}

fn Levels.days_in(self, start: Int, end: Int) -> Int { @days_before[end] - @days_before[start] }
fn Levels.sum_in(self, start: Int, end: Int) -> i128 { @sum_before[end] - @sum_before[start] }

// For one number of classes, and for each `end`, the best way to group the levels before `end`:
// its score, and the level where its last class starts.
type Groupings { scores: List<Score>, last_starts: List<Int> }

// Includes both ends.
data Span { first: Int, last: Int }

// Solves each of `ends`, given the scores with one class fewer. The best last class never starts
// earlier for a later end, so solving the middle end splits `starts` between the two halves.
fn Groupings.solve(edit self, levels: Levels, fewer: [Score], ends: Span, starts: Span) {
  proved require starts.first < ends.first and starts.first <= starts.last
  claim @last_starts.size == old @last_starts.size
  claim every end, start in @last_starts {
    if ends.first <= end <= ends.last {
      starts.first <= start <= starts.last and start < end
    } else {
      start == (old @last_starts)[end]
    }
  }

  if ends.first > ends.last { return }

  end = (ends.first + ends.last) / 2
  for start in starts.first..min(starts.last + 1, end) {
    invariant start == starts.first or starts.first <= @last_starts[end] < start

    score = fewer[start].plus_class(levels.sum_in(start, end), levels.days_in(start, end))
    if start == starts.first or score.beats(@scores[end]) {
      @scores[end] = score
      @last_starts[end] = start
    }
  }

  best = @last_starts[end]
  @solve(levels, fewer, Span { ..ends, last: end - 1 }, Span { ..starts, last: best })
  @solve(levels, fewer, Span { ..ends, first: end + 1 }, Span { ..starts, first: best })
}

// Gives fewer classes than `wanted` only if there are fewer distinct totals.
pub fn natural_classes(totals: [Amount], wanted: ClassCount) -> Classes {
  require not totals.is_empty()
  claim describe(result, totals)
  claim result.size <= wanted
  claim result.size == wanted or every class in result { class.low == class.high }

  levels = Levels.of(totals)
  size = levels.values.size
  var scores: List<Score> = [Score.zero()], last_starts = List<List<Int>>()
  for count in 1..min(wanted, size) + 1 {
    invariant last_starts.size == count - 1
    invariant every fewer, starts in last_starts {
      starts.size == size + 1 and every end in fewer + 1..=size {
        fewer <= starts[end] < end and (fewer > 0 or starts[end] == 0)
      }
    }

    var groupings = Groupings {
      scores: List.filled(size + 1, Score.zero()),
      last_starts: List.filled(size + 1, 0),
    }

    starts = Span { first: count - 1, last: if count == 1 { 0 } else { size - 1 } }
    groupings.solve(levels, scores, Span { first: count, last: size }, starts)
    scores = take groupings.scores
    last_starts.push(take groupings.last_starts)
  }

  var found = List<Class>(), end = size
  for left, starts in reverse last_starts {
    invariant left <= end <= size and (left > 0 or end == 0)
    invariant found.size == last_starts.size - left
    invariant are_rising(found)
    invariant every class in found { end < size and levels.values[end] <= class.low }
    invariant every level in end..size { found.any(class => class.holds(levels.values[level])) }
    invariant every class in found {
      totals.has(class.low)
        and totals.has(class.high)
        and class.days == totals.count(total => class.holds(total))
    }

    invariant last_starts.size < size
      or (end == left and every class in found { class.low == class.high })

    start = starts[end]
    days = levels.days_in(start, end)
    found.insert(0, Class { low: levels.values[start], high: levels.values[end - 1], days })
    end = start
  }

  found
}
