// Groups the days' totals into classes with the least spread: Jenks's natural breaks.
//
// A class's spread is the sum of its totals' squares, less (their sum)² / (their count). The first
// term adds up to the same for every grouping, so the best one has the highest sum of the second,
// which is called its score here. Scores are exact fractions, because beside one huge total, floats
// would lose the differences between all the others.
part least_spread

import big { Integer }
import ./totals { Amount }

// More shades than this can't be told apart.
pub type ClassCount = Int where 1 <= it <= 9

// The lowest and highest totals in a class, and how many days it has.
pub data Class { low: Amount, high: Amount, days: Int }

// From the lowest class to the highest.
pub type Classes = List<Class> where 1 <= it.size <= 9

pub spec fn Class.holds(self, total: Amount) -> Bool { @low <= total <= @high }

pub spec fn are_rising(classes: [Class]) -> Bool {
  every i in 0..classes.size {
    classes[i].low <= classes[i].high
      and every j in i + 1..classes.size { classes[i].high < classes[j].low }
  }
}

// Each total is in exactly one class, and what each class says of its totals is true.
pub spec fn describe(classes: [Class], totals: [Amount]) -> Bool {
  are_rising(classes)
    and (every total in totals { classes.any(class => class.holds(total)) })
    and every class in classes {
      totals.has(class.low)
        and totals.has(class.high)
        and class.days == totals.count(total => class.holds(total))
    }
}

spec fn Class.members(self, totals: [Amount]) -> [Amount] { totals.filter(total => @holds(total)) }

spec fn spread_within(classes: [Class], totals: [Amount]) -> Int {
  if classes.size == 0 { return 0 }
  spread_of(classes[0].members(totals), factorial(totals.size))
    + spread_within(classes[1..], totals)
}

// No way at all of dealing the totals into `count` groups, or fewer, has less spread.
pub spec fn have_least_spread(classes: [Class], totals: [Amount], count: Int) -> Bool {
  every groups: List<List<Amount>> {
    if groups.size <= count and is_permutation(groups.flat_map(group => group), totals) {
      spread_within(classes, totals) <= spread_of_all(groups, factorial(totals.size))
    }
  }
}

// The position of the class that holds this total.
pub fn class_of(classes: Classes, total: Amount) -> Int {
  claim 0 <= result < classes.size
  claim every position, class in classes {
    if are_rising(classes) and class.holds(total) { result == position }
  }

  classes[1..].count(class => class.low <= total)
}

// The denominator is positive.
type Score { numerator: Integer, denominator: Integer }

fn Score.zero() -> Score {
  Score { numerator: Integer.from_int(0), denominator: Integer.from_int(1) }
}

// Whether this is `before` + sum² / days.
spec fn Score.is_sum(self, before: Score, sum: Int, days: Int) -> Bool {
  @numerator.value() == before.numerator.value() * days + sum * sum * before.denominator.value()
    and @denominator.value() == before.denominator.value() * days
}

spec fn Score.is_higher(self, other: Score) -> Bool {
  @numerator.value() * other.denominator.value() > other.numerator.value() * @denominator.value()
}

fn Score.plus_class(self, sum: i128, days: Int) -> Score {
  claim result.is_sum(self, sum, days)

  square = Integer.from_i128(sum).pow(2)
  Score {
    numerator: @numerator.mul_int(days).add(square.mul(@denominator)),
    denominator: @denominator.mul_int(days),
  }
}

fn Score.beats(self, other: Score) -> Bool {
  claim result == @is_higher(other)

  @numerator.mul(other.denominator).compare(other.numerator.mul(@denominator)) > 0
}

// The distinct totals in rising order. Classes are runs of these, so equal totals are never split.
// `days_before[i]` and `sum_before[i]` cover the days whose totals are below `values[i]`, and each
// has one more entry that covers all the days. The proofs' terms are in least_spread.stet.
type Levels {
  values: List<Amount>,
  days_before: List<Int>,
  sum_before: List<i128>,
  totals: ProofOnly<List<Amount>>,
}

spec fn days_below(totals: [Amount], edge: Int) -> Int { totals.count(total => total.units < edge) }

spec fn sum_below(totals: [Amount], edge: Int) -> Int {
  totals.sum(total => if total.units < edge { total.units } else { 0 })
}

spec fn Levels.is_sound(self) -> Bool {
  @days_before.size == @values.size + 1
    and @sum_before.size == @values.size + 1
    and (every total in @totals { @values.has(total) })
    and (every i, value in @values {
      @totals.has(value) and every j in i + 1..@values.size { value < @values[j] }
    })
    and every level in 0..=@values.size {
      @days_before[level] == days_below(@totals, @edge(level))
        and @sum_before[level] == sum_below(@totals, @edge(level))
    }
}

fn Levels.of(totals: [Amount]) -> Levels {
  claim result.totals == totals and result.is_sound()

  var values = List<Amount>(), days_before = List<Int>(), sum_before = List<i128>(), sum = i128(0)
  in_order = totals.sorted()
  for day, total in in_order {
    invariant days_before.size == values.size and sum_before.size == values.size
    invariant sum == spread.sum_of(in_order[..day])
    invariant every earlier in 0..day { values.has(in_order[earlier]) }
    invariant every i, value in values {
      day > 0
        and value <= in_order[day - 1]
        and totals.has(value)
        and days_before[i] == days_below(totals, value.units)
        and sum_before[i] == sum_below(totals, value.units)
        and every j in i + 1..values.size { value < values[j] }
    }

    if day == 0 or total != in_order[day - 1] {
      proof tallies_before(totals, in_order, day, total.units)
      values.push(total)
      days_before.push(day)
      sum_before.push(sum)
    }

    sum += total.units
  }

  proof tallies_before(totals, in_order, in_order.size, Int.max_value() + 1)
  days_before.push(in_order.size)
  sum_before.push(sum)
  Levels { values, days_before, sum_before, totals: proof_only(totals) }
}

fn Levels.days_in(self, start: Int, end: Int) -> Int { @days_before[end] - @days_before[start] }
fn Levels.sum_in(self, start: Int, end: Int) -> i128 { @sum_before[end] - @sum_before[start] }

// For one number of classes, and for each `end`, the best way to group the levels before `end`:
// its score, and the level where its last class starts.
type Groupings { scores: List<Score>, last_starts: List<Int> }

// Includes both ends.
data Span { first: Int, last: Int }

// Solves each of `ends`, given the scores with one class fewer. The best last class never starts
// earlier for a later end, so solving the middle end splits `starts` between the two halves.
fn Groupings.solve(edit self, levels: Levels, fewer: [Score], ends: Span, starts: Span) {
  proved require levels.is_sound() and ends.last <= levels.values.size
  proved require 0 <= starts.first <= starts.last < fewer.size and starts.first < ends.first
  proved require @scores.size == levels.values.size + 1 and @last_starts.size == @scores.size
  proved require every score in fewer { score.is_exact(levels.scale()) }
  claim @scores.size == old @scores.size and @last_starts.size == old @last_starts.size
  claim every end in 0..@scores.size {
    if ends.first <= end <= ends.last {
      @scores[end].is_exact(levels.scale())
        and levels.is_best(fewer, starts, end, @last_starts[end], @scores[end])
    } else {
      @last_starts[end] == (old @last_starts)[end] and @scores[end] == (old @scores)[end]
    }
  }

  if ends.first > ends.last { return }

  end = (ends.first + ends.last) / 2
  for start in starts.first..min(starts.last + 1, end) {
    invariant start == starts.first
      or (@scores[end].is_exact(levels.scale())
        and levels.is_best(
          fewer,
          Span { ..starts, last: start - 1 },
          end,
          @last_starts[end],
          @scores[end],
        ))

    score = fewer[start].plus_class(levels.sum_in(start, end), levels.days_in(start, end))
    proof score_follows_spread(levels, fewer, start, end, score)
    prove if start > starts.first {
      score.is_higher(@scores[end])
        == (levels.spread_at(score, end) < levels.spread_at(@scores[end], end))
    } by {
      higher_score_is_worth_more(levels, score, @scores[end])
    }

    if start == starts.first or score.beats(@scores[end]) {
      @scores[end] = score
      @last_starts[end] = start
    }
  }

  best = @last_starts[end]

  // The middle end has tried all of `starts`, which is what lets the two halves skip some.
  prove levels.is_best(fewer, starts, end, best, @scores[end])
  @solve(levels, fewer, Span { ..ends, last: end - 1 }, Span { ..starts, last: best })
  @solve(levels, fewer, Span { ..ends, first: end + 1 }, Span { ..starts, first: best })
  prove every other in ends.first..=ends.last {
    if other != end {
      levels.is_best(fewer, starts, other, @last_starts[other], @scores[other])
    }
  } by {
    halves_are_enough(
      levels,
      fewer,
      starts,
      end,
      best,
      @scores[end],
      other,
      @last_starts[other],
      @scores[other],
    )
  }
}

// Reads off the classes that the last round found for all the levels, from the highest down.
fn Levels.trace_back(
  self,
  last_starts: [List<Int>],
  rounds: ProofOnly<List<List<Score>>>,
) -> List<Class> {
  proved require @is_sound() and @is_solved(rounds, last_starts)
  proved require 0 < last_starts.size <= @values.size
  spec least = @spread_at(rounds[last_starts.size][@values.size], @values.size)
  claim result.size == last_starts.size and describe(result, @totals)
  claim spread_within(result, @totals) == least
  claim result.size < @values.size or every class in result { class.low == class.high }

  size = @values.size
  var found = List<Class>(), end = size
  for left, starts in reverse last_starts {
    invariant left <= end <= size and (left > 0 or end == 0)
    invariant spread_within(found, @totals) + @spread_at(rounds[left][end], end) == least
    invariant are_rising(found)
    invariant every class in found { end < size and @values[end] <= class.low }
    invariant every level in end..size { found.any(class => class.holds(@values[level])) }
    invariant every class in found {
      @totals.has(class.low)
        and @totals.has(class.high)
        and class.days == @totals.count(total => class.holds(total))
    }

    invariant last_starts.size < size
      or (end == left and every class in found { class.low == class.high })

    start = starts[end]
    days = @days_in(start, end)
    spec higher = found
    found.insert(0, Class { low: @values[start], high: @values[end - 1], days })
    prove found[1..] == higher
    proof class_is_its_run(self, start, end, found[0])
    end = start
  }

  found
}

// Gives fewer classes than `wanted` only if there are fewer distinct totals.
pub fn natural_classes(totals: [Amount], wanted: ClassCount) -> Classes {
  require not totals.is_empty()
  claim describe(result, totals)
  claim have_least_spread(result, totals, wanted)
  claim result.size <= wanted
  claim result.size == wanted or every class in result { class.low == class.high }

  levels = Levels.of(totals)
  size = levels.values.size
  var scores: List<Score> = [Score.zero()], last_starts = List<List<Int>>()
  spec var rounds: List<List<Score>> = [scores]
  for count in 1..min(wanted, size) + 1 {
    invariant last_starts.size == count - 1
    invariant levels.is_solved(rounds, last_starts) and scores == rounds[count - 1]

    var groupings = Groupings {
      scores: List.filled(size + 1, Score.zero()),
      last_starts: List.filled(size + 1, 0),
    }

    starts = Span { first: count - 1, last: if count == 1 { 0 } else { size - 1 } }
    groupings.solve(levels, scores, Span { first: count, last: size }, starts)
    scores = take groupings.scores
    last_starts.push(take groupings.last_starts)
    spec rounds = rounds + [scores]
  }

  prove every groups: List<List<Amount>> {
    if groups.size <= wanted and is_permutation(groups.flat_map(group => group), totals) {
      levels.spread_at(scores[size], size) <= spread_of_all(groups, levels.scale())
    }
  } by {
    no_grouping_does_better(levels, rounds, last_starts, groups)
  }

  levels.trace_back(last_starts, proof_only(rounds))
}
