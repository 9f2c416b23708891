// Groups the days' totals into classes with the least spread: Jenks's natural breaks.
//
// A class's spread is the sum of its totals' squares, less (their sum)² / (their count). The first
// term adds up to the same for every grouping, so the best one has the highest sum of the second,
// which is called its score here. Scores are exact fractions, because beside one huge total, floats
// would lose the differences between all the others.
import big { Integer }
import ./totals { Amount }

// More shades than this can't be told apart.
pub type ClassCount = Int where 1 <= it <= 9

// The lowest and highest totals in a class, and how many days it has.
pub data Class { low: Amount, high: Amount, days: Int }

// From the lowest class to the highest.
pub type Classes = List<Class> where 1 <= it.size <= 9

// The position of the class that holds this total.
pub fn class_of(classes: Classes, total: Amount) -> Int {
  claim 0 <= result < classes.size

  classes[1..].count(class => class.low <= total)
}

// The denominator is positive.
type Score { numerator: Integer, denominator: Integer }

fn Score.zero() -> Score {
  Score { numerator: Integer.from_int(0), denominator: Integer.from_int(1) }
}

fn Score.plus_class(self, sum: i128, days: Int) -> Score {
  square = Integer.from_i128(sum).pow(2)
  Score {
    numerator: @numerator.mul_int(days).add(square.mul(@denominator)),
    denominator: @denominator.mul_int(days),
  }
}

fn Score.beats(self, other: Score) -> Bool {
  @numerator.mul(other.denominator).compare(other.numerator.mul(@denominator)) > 0
}

// The distinct totals in rising order. Classes are runs of these, so equal totals are never split.
// `days_before[i]` and `sum_before[i]` cover the days whose totals are below `values[i]`, and each
// has one more entry that covers all the days.
type Levels { values: List<Amount>, days_before: List<Int>, sum_before: List<i128> }

fn Levels.of(totals: [Amount]) -> Levels {
  var levels = Levels { values: [], days_before: [0], sum_before: [0] }
  var days = 0, sum = i128(0)
  in_order = totals.sorted()
  for equal in in_order.chunks_by(total => total) {
    days += equal.size
    sum += i128(equal[0].units) * equal.size
    levels.values.push(equal[0])
    levels.days_before.push(days)
    levels.sum_before.push(sum)
  }

  levels
}

fn Levels.days_in(self, start: Int, end: Int) -> Int { @days_before[end] - @days_before[start] }
fn Levels.sum_in(self, start: Int, end: Int) -> i128 { @sum_before[end] - @sum_before[start] }

// For one number of classes, and for each `end`, the best way to group the levels before `end`:
// its score, and the level where its last class starts.
type Groupings { scores: List<Score>, last_starts: List<Int> }

// Includes both ends.
data Span { first: Int, last: Int }

// Solves each of `ends`, given the scores with one class fewer. The best last class never starts
// earlier for a later end, so solving the middle end splits `starts` between the two halves.
fn Groupings.solve(edit self, levels: Levels, fewer: [Score], ends: Span, starts: Span) {
  if ends.first > ends.last { return }

  end = (ends.first + ends.last) / 2
  for start in starts.first..=min(starts.last, end - 1) {
    score = fewer[start].plus_class(levels.sum_in(start, end), levels.days_in(start, end))
    if start == starts.first or score.beats(@scores[end]) {
      @scores[end] = score
      @last_starts[end] = start
    }
  }

  best = @last_starts[end]
  @solve(levels, fewer, Span { ..ends, last: end - 1 }, Span { ..starts, last: best })
  @solve(levels, fewer, Span { ..ends, first: end + 1 }, Span { ..starts, first: best })
}

// Gives fewer classes than `wanted` only if there are fewer distinct totals.
pub fn natural_classes(totals: [Amount], wanted: ClassCount) -> Classes {
  require not totals.is_empty()

  levels = Levels.of(totals)
  size = levels.values.size
  var scores: List<Score> = [Score.zero()], last_starts = List<List<Int>>()
  for count in 1..=min(wanted, size) {
    var groupings = Groupings {
      scores: List.filled(size + 1, Score.zero()),
      last_starts: List.filled(size + 1, 0),
    }

    starts = Span { first: count - 1, last: if count == 1 { 0 } else { size - 1 } }
    groupings.solve(levels, scores, Span { first: count, last: size }, starts)
    scores = take groupings.scores
    last_starts.push(take groupings.last_starts)
  }

  var found = List<Class>(), end = size
  for _, starts in reverse last_starts {
    start = starts[end]
    days = levels.days_in(start, end)
    found.insert(0, Class { low: levels.values[start], high: levels.values[end - 1], days })
    end = start
  }

  found
}
