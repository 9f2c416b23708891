// The proof that the search in classes.stet finds the least spread. None of this runs.
part of classes

import ./spread {
  between, factorial, is_rising, is_scale, mean, miss, misses, nearest_miss, nearest_misses,
  spread_of, spread_of_all, sum_of,
}

spec fn Levels.scale(self) -> Int { factorial(@totals.size) }

// Where a level begins, in units. One more edge comes after the last level.
spec fn Levels.edge(self, level: Int) -> Int {
  if 0 <= level < @values.size { @values[level].units } else { Int.max_value() + 1 }
}

// The totals in the levels from `start` up to, but not including, `end`.
spec fn Levels.run(self, start: Int, end: Int) -> [Amount] {
  between(@totals, @edge(start), @edge(end))
}

spec fn Levels.spread_in(self, start: Int, end: Int) -> Int {
  spread_of(@run(start, end), @scale())
}

spec fn Levels.squares_in(self, start: Int, end: Int) -> Int {
  misses(@run(start, end), 0, @scale())
}

// The score on the scale of a spread, where it's a whole number.
spec fn Score.worth(self, scale: Int) -> Int {
  if @denominator.value() <= 0 {
    0
  } else {
    @numerator.value() * scale * scale / @denominator.value()
  }
}

spec fn Score.is_exact(self, scale: Int) -> Bool {
  @denominator.value() > 0
    and @worth(scale) * @denominator.value() == @numerator.value() * scale * scale
}

// The spread of a grouping of the levels before `end` that has this score.
spec fn Levels.spread_at(self, score: Score, end: Int) -> Int {
  @squares_in(0, end) - score.worth(@scale())
}

// The same, if its last class begins at `start`, and `fewer` has the score of the others.
spec fn Levels.spread_through(self, fewer: [Score], start: Int, end: Int) -> Int {
  if 0 <= start < fewer.size { @spread_at(fewer[start], start) + @spread_in(start, end) } else { 0 }
}

// `score` comes from a last class that begins at `start`, and no other of `starts` does better.
spec fn Levels.is_best(
  self,
  fewer: [Score],
  starts: Span,
  end: Int,
  start: Int,
  score: Score,
) -> Bool {
  starts.first <= start <= starts.last
    and start < end
    and @spread_at(score, end) == @spread_through(fewer, start, end)
    and every other in starts.first..min(starts.last + 1, end) {
      @spread_at(score, end) <= @spread_through(fewer, other, end)
    }
}

proof fn tallies_before(totals: [Amount], in_order: [Amount], day: Int, edge: Int) {
  require is_permutation(in_order, totals) and 0 <= day <= in_order.size
  require every i, total in in_order { (total.units < edge) == (i < day) }
  claim days_below(totals, edge) == day and sum_below(totals, edge) == sum_of(in_order[..day])

  prove days_below(in_order, edge) == day
  prove sum_below(in_order, edge) == sum_of(in_order[..day])
}

proof fn tallies_of_range(totals: [Amount], low: Int, high: Int) {
  require low <= high
  claim between(totals, low, high).size == days_below(totals, high) - days_below(totals, low)
  claim sum_of(between(totals, low, high)) == sum_below(totals, high) - sum_below(totals, low)
}

proof fn run_is_tallied(levels: Levels, start: Int, end: Int) {
  require levels.is_sound() and 0 <= start < end <= levels.values.size
  claim levels.run(start, end).size == levels.days_before[end] - levels.days_before[start]
  claim sum_of(levels.run(start, end)) == levels.sum_before[end] - levels.sum_before[start]
  claim 0 < levels.run(start, end).size <= levels.totals.size

  tallies_of_range(levels.totals, levels.edge(start), levels.edge(end))
}

proof fn worth_adds_up(before: Score, after: Score, group: [Amount], scale: Int) {
  require group.size > 0 and is_scale(scale, group.size) and before.is_exact(scale)
  require after.is_sum(before, sum_of(group), group.size)
  claim after.is_exact(scale)
  claim after.worth(scale)
    == before.worth(scale) + misses(group, 0, scale) - spread_of(group, scale)

  spread.spread_from_sums(group, scale)
  spread.mean_is_exact(group, scale)  // So nothing below is rounded.
  worth = before.worth(scale) + mean(group, scale) * sum_of(group) * scale
  prove worth * after.denominator.value() == after.numerator.value() * scale * scale
}

proof fn score_follows_spread(levels: Levels, fewer: [Score], start: Int, end: Int, score: Score) {
  require levels.is_sound() and 0 <= start < end <= levels.values.size
  require start < fewer.size and fewer[start].is_exact(levels.scale())
  require score.is_sum(
    fewer[start],
    levels.sum_before[end] - levels.sum_before[start],
    levels.days_before[end] - levels.days_before[start],
  )
  claim score.is_exact(levels.scale())
  claim levels.spread_at(score, end) == levels.spread_through(fewer, start, end)

  run_is_tallied(levels, start, end)
  spread.factorial_is_scale(levels.totals.size)
  worth_adds_up(fewer[start], score, levels.run(start, end), levels.scale())
  spread.misses_split(
    levels.totals,
    levels.edge(0),
    levels.edge(start),
    levels.edge(end),
    0,
    levels.scale(),
  )
}

proof fn higher_score_is_worth_more(levels: Levels, a: Score, b: Score) {
  require a.is_exact(levels.scale()) and b.is_exact(levels.scale())
  claim a.is_higher(b) == (a.worth(levels.scale()) > b.worth(levels.scale()))

  scale = levels.scale()
  spread.factorial_is_scale(levels.totals.size)
  lead = a.numerator.value() * b.denominator.value() - b.numerator.value() * a.denominator.value()
  denominators = a.denominator.value() * b.denominator.value()
  prove (a.worth(scale) - b.worth(scale)) * denominators == lead * (scale * scale)
}

// The later the end, the better a later start does beside an earlier one.
proof fn later_end_favors_later_start(levels: Levels, a: Int, b: Int, c: Int, d: Int) {
  require levels.is_sound() and 0 <= a <= b < c <= d <= levels.values.size
  claim levels.spread_in(a, c) + levels.spread_in(b, d)
    <= levels.spread_in(a, d) + levels.spread_in(b, c)

  spread.factorial_is_scale(levels.totals.size)
  spread.quadrangle(
    levels.totals,
    levels.edge(a),
    levels.edge(b),
    levels.edge(c),
    levels.edge(d),
    levels.scale(),
  )
}

// Once the middle end is solved, each other end only has to try the starts on its side of `best`.
proof fn halves_are_enough(
  levels: Levels,
  fewer: [Score],
  starts: Span,
  middle: Int,
  best: Int,
  best_score: Score,
  end: Int,
  start: Int,
  score: Score,
) {
  require levels.is_sound() and 0 <= starts.first and starts.last < fewer.size
  require starts.first < end <= levels.values.size and middle <= levels.values.size
  require levels.is_best(fewer, starts, middle, best, best_score)
  require if end < middle {
    levels.is_best(fewer, Span { ..starts, last: best }, end, start, score)
  } else {
    levels.is_best(fewer, Span { ..starts, first: best }, end, start, score)
  }

  claim levels.is_best(fewer, starts, end, start, score)

  prove every other in starts.first..min(starts.last + 1, end) {
    levels.spread_at(score, end) <= levels.spread_through(fewer, other, end)
  } by {
    if end < middle and other > best {
      later_end_favors_later_start(levels, best, other, end, middle)
    }

    if end >= middle and other < best {
      later_end_favors_later_start(levels, other, best, middle, end)
    }
  }
}

// `rounds[count]` has the scores with that many classes, and each is the best from the round
// before.
spec fn Levels.is_solved(self, rounds: [List<Score>], last_starts: [List<Int>]) -> Bool {
  rounds.size == last_starts.size + 1
    and (every count, scores in rounds {
      scores.size == if count == 0 { 1 } else { @values.size + 1 }
    })
    and @spread_at(rounds[0][0], 0) == 0
    and every fewer, starts in last_starts {
      starts.size == @values.size + 1 and every end in fewer + 1..=@values.size {
        @is_best(
          rounds[fewer],
          Span { first: fewer, last: if fewer == 0 { 0 } else { @values.size - 1 } },
          end,
          starts[end],
          rounds[fewer + 1][end],
        )
      }
    }
}

// Serves the levels from `start` by one center, and those before it by `others`.
proof fn split_centers(
  levels: Levels,
  start: Int,
  end: Int,
  centers: [Int],
  others: [Int],
  center: Int,
) {
  spec scale = levels.scale()

  require levels.is_sound() and 0 <= start < end <= levels.values.size
  require every total in levels.run(0, start) {
    nearest_miss(total, others, scale) <= nearest_miss(total, centers, scale)
  }

  require every total in levels.run(start, end) {
    miss(total, center, scale) <= nearest_miss(total, centers, scale)
  }

  claim nearest_misses(levels.run(0, start), others, scale) + levels.spread_in(start, end)
    <= nearest_misses(levels.run(0, end), centers, scale)

  spread.factorial_is_scale(levels.totals.size)
  spread.no_center_beats_the_mean(levels.run(start, end), center, scale)
  sum_le(
    levels.run(0, start),
    total => nearest_miss(total, others, scale),
    total => nearest_miss(total, centers, scale),
  )
  sum_le(
    levels.run(start, end),
    total => miss(total, center, scale),
    total => nearest_miss(total, centers, scale),
  )
  spread.nearest_misses_split(
    levels.totals,
    levels.edge(0),
    levels.edge(start),
    levels.edge(end),
    centers,
    scale,
  )
}

proof fn run_has_its_levels(levels: Levels, start: Int, end: Int) {
  require levels.is_sound() and 0 <= start <= end <= levels.values.size
  claim every total in levels.run(start, end) {
    start < end and levels.values[start] <= total <= levels.values[end - 1]
  }
}

// The first level that's at least halfway between two centers, or else `end`.
spec fn Levels.first_past(self, lower: Int, higher: Int, end: Int) -> Int {
  claim 0 <= result <= max(end, 0)
  claim result >= end or 2 * @edge(result) * @scale() >= lower + higher
  claim result == 0 or 2 * @edge(result - 1) * @scale() < lower + higher

  if end <= 0 { return 0 }
  if 2 * @edge(end - 1) * @scale() < lower + higher {
    end
  } else {
    @first_past(lower, higher, end - 1)
  }
}

proof fn highest_center_takes_a_run(levels: Levels, centers: [Int], cut: Int, end: Int) {
  spec scale = levels.scale()
  spec top = centers.size - 1

  require levels.is_sound() and 0 <= end <= levels.values.size
  require centers.size >= 2 and is_rising(centers)
  require cut == levels.first_past(centers[top - 1], centers[top], end)

  claim every total in levels.run(0, cut) {
    nearest_miss(total, centers, scale) == nearest_miss(total, centers[..top], scale)
  } by {
    run_has_its_levels(levels, 0, cut)
    spread.factorial_is_scale(levels.totals.size)  // It's positive, so it keeps the totals' order.
    spread.highest_center_takes_the_top(total, centers, scale)
  }

  claim every total in levels.run(cut, end) {
    nearest_miss(total, centers, scale) == miss(total, centers[top], scale)
  } by {
    spread.factorial_is_scale(levels.totals.size)
  }
}

// No `count` centers are nearer to the totals than the search's classes are to their means. The
// totals that are nearest to the highest center make a last class, which the search has weighed.
proof fn no_centers_do_better(
  levels: Levels,
  rounds: [List<Score>],
  last_starts: [List<Int>],
  count: Int,
  end: Int,
  centers: [Int],
) {
  require levels.is_sound() and levels.is_solved(rounds, last_starts)
  require 0 <= count < rounds.size and count <= end <= levels.values.size
  require centers.size > 0 and is_rising(centers) and (centers.size <= count or end == count)
  claim levels.spread_at(rounds[count][end], end)
    <= nearest_misses(levels.run(0, end), centers, levels.scale())
  decreases count

  if count == 0 { return }
  top = centers.size - 1
  cut = if top == 0 { 0 } else { levels.first_past(centers[top - 1], centers[top], end) }
  if top > 0 { highest_center_takes_a_run(levels, centers, cut, end) }

  // Every class needs a level, so the last one may have to begin later or earlier than the cut.
  start = cut.clamp(count - 1, end - 1)
  others = if start == count - 1 { centers } else { centers[..top] }
  center = if start == end - 1 { levels.edge(start) * levels.scale() } else { centers[top] }
  run_has_its_levels(levels, start, end)
  split_centers(levels, start, end, centers, others, center)
  no_centers_do_better(levels, rounds, last_starts, count - 1, start, others)
  prove levels.spread_at(rounds[count][end], end)
    <= levels.spread_through(rounds[count - 1], start, end)
}

proof fn no_grouping_does_better(
  levels: Levels,
  rounds: [List<Score>],
  last_starts: [List<Int>],
  groups: [List<Amount>],
) {
  spec size = levels.values.size

  require levels.is_sound()
    and levels.is_solved(rounds, last_starts)
    and 0 < last_starts.size <= size
  require is_permutation(groups.flat_map(group => group), levels.totals)
  require groups.size <= last_starts.size or last_starts.size == size

  claim levels.spread_at(rounds[last_starts.size][size], size)
    <= spread_of_all(groups, levels.scale())

  prove levels.run(0, size) == levels.totals
  no_centers_do_better(
    levels,
    rounds,
    last_starts,
    last_starts.size,
    size,
    spread.means_of(groups, levels.scale()),
  )
  spread.nearest_mean_is_no_worse(levels.totals, groups, levels.scale())
}

proof fn class_is_its_run(levels: Levels, start: Int, end: Int, class: Class) {
  require levels.is_sound() and 0 <= start < end <= levels.values.size
  require class.low == levels.values[start] and class.high == levels.values[end - 1]
  claim class.members(levels.totals) == levels.run(start, end)

  prove every total in levels.totals {
    class.holds(total) == (levels.edge(start) <= total.units < levels.edge(end))
  }
}
