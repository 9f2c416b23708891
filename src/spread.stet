// What spread means, and the facts about it that the search for classes relies on.
//
// Proofs have no fractions, so distances are multiplied by a `scale` that makes every mean whole.
import ./totals { Amount }

// Every number of days up to `days` divides it.
pub spec fn is_scale(scale: Int, days: Int) -> Bool {
  scale > 0 and every count in 1..=days { scale % count == 0 }
}

pub spec fn factorial(n: Int) -> Int {
  if n <= 0 { 1 } else { factorial(n - 1) * n }
}

pub proof fn factorial_is_scale(days: Int) {
  claim is_scale(factorial(days), days)

  if days > 0 { factorial_is_scale(days - 1) }
}

pub spec fn sum_of(group: [Amount]) -> Int { group.sum(total => total.units) }

pub spec fn mean(group: [Amount], scale: Int) -> Int {
  if group.size == 0 { 0 } else { sum_of(group) * (scale / group.size) }
}

// A total's squared distance from a center.
pub spec fn miss(total: Amount, center: Int, scale: Int) -> Int {
  (total.units * scale - center) * (total.units * scale - center)
}

pub spec fn misses(group: [Amount], center: Int, scale: Int) -> Int {
  group.sum(total => miss(total, center, scale))
}

// The sum of each total's squared distance from the group's mean.
pub spec fn spread_of(group: [Amount], scale: Int) -> Int {
  misses(group, mean(group, scale), scale)
}

proof fn misses_expand(group: [Amount], center: Int, scale: Int) {
  claim misses(group, center, scale)
    == misses(group, 0, scale) - 2 * center * scale * sum_of(group) + group.size * center * center

  if group.size > 0 { misses_expand(group[..group.size - 1], center, scale) }
}

pub proof fn mean_is_exact(group: [Amount], scale: Int) {
  require is_scale(scale, group.size)
  claim mean(group, scale) * group.size == sum_of(group) * scale
}

// The search works spread out this way.
pub proof fn spread_from_sums(group: [Amount], scale: Int) {
  require is_scale(scale, group.size)
  claim spread_of(group, scale)
    == misses(group, 0, scale) - mean(group, scale) * sum_of(group) * scale

  misses_expand(group, mean(group, scale), scale)
}

pub proof fn no_center_beats_the_mean(group: [Amount], center: Int, scale: Int) {
  require is_scale(scale, group.size)
  claim spread_of(group, scale) <= misses(group, center, scale)

  middle = mean(group, scale)
  mean_is_exact(group, scale)

  // Expanded, the two sides differ only in the terms that have their centers.
  misses_expand(group, middle, scale)
  misses_expand(group, center, scale)

  // Moving the center away from the mean adds the square of that distance for each total.
  prove misses(group, center, scale) - spread_of(group, scale)
    == group.size * ((center - middle) * (center - middle))
}

// The totals from `low` units up to, but not including, `high`.
pub spec fn between(totals: [Amount], low: Int, high: Int) -> [Amount] {
  totals.filter(total => low <= total.units < high)
}

pub proof fn misses_split(
  totals: [Amount],
  low: Int,
  cut: Int,
  high: Int,
  center: Int,
  scale: Int,
) {
  require low <= cut <= high
  claim misses(between(totals, low, high), center, scale)
    == misses(between(totals, low, cut), center, scale)
      + misses(between(totals, cut, high), center, scale)
}

proof fn mean_is_between(group: [Amount], low: Int, high: Int, scale: Int) {
  require group.size > 0 and is_scale(scale, group.size)
  require every total in group { low <= total.units <= high }
  claim low * scale <= mean(group, scale) <= high * scale

  sum_bounds(group, total => total.units, low, high)
}

// A total is nearer to the center that's on its side of halfway between them.
proof fn nearer_side(total: Amount, lower: Int, higher: Int, scale: Int) {
  require lower <= higher
  claim if 2 * total.units * scale <= lower + higher {
    miss(total, lower, scale) <= miss(total, higher, scale)
  }

  claim if 2 * total.units * scale >= lower + higher {
    miss(total, higher, scale) <= miss(total, lower, scale)
  }
}

// The quadrangle inequality: two ranges that overlap have no more spread than their union and their
// overlap. It holds because the means of those two can serve as their centers.
pub proof fn quadrangle(totals: [Amount], a: Int, b: Int, c: Int, d: Int, scale: Int) {
  require a <= b <= c <= d and between(totals, b, c).size > 0 and is_scale(scale, totals.size)
  claim spread_of(between(totals, a, c), scale) + spread_of(between(totals, b, d), scale)
    <= spread_of(between(totals, a, d), scale) + spread_of(between(totals, b, c), scale)

  outer = mean(between(totals, a, d), scale)
  inner = mean(between(totals, b, c), scale)
  mean_is_between(between(totals, b, c), b, c, scale)
  if outer <= inner {
    prove every total in between(totals, c, d) {
      miss(total, inner, scale) <= miss(total, outer, scale)
    } by {
      mul_monotonic(c, total.units, scale)
      nearer_side(total, outer, inner, scale)  // These totals are above both means.
    }

    no_center_beats_the_mean(between(totals, a, c), outer, scale)
    no_center_beats_the_mean(between(totals, b, d), inner, scale)
    misses_split(totals, a, c, d, outer, scale)
    misses_split(totals, b, c, d, inner, scale)
  } else {
    prove every total in between(totals, a, b) {
      miss(total, inner, scale) <= miss(total, outer, scale)
    } by {
      mul_monotonic(total.units, b, scale)
      nearer_side(total, inner, outer, scale)  // These totals are below both means.
    }

    no_center_beats_the_mean(between(totals, a, c), inner, scale)
    no_center_beats_the_mean(between(totals, b, d), outer, scale)
    misses_split(totals, a, b, d, outer, scale)
    misses_split(totals, a, b, c, inner, scale)
  }
}

// A total's squared distance from the nearest of some centers.
pub spec fn nearest_miss(total: Amount, centers: [Int], scale: Int) -> Int {
  claim result >= 0
  claim every center in centers { result <= miss(total, center, scale) }
  claim centers.size == 0 or any center in centers { result == miss(total, center, scale) }

  last = centers.last() else return 0
  if centers.size == 1 { return miss(total, last, scale) }
  min(nearest_miss(total, centers[..centers.size - 1], scale), miss(total, last, scale))
}

pub spec fn nearest_misses(group: [Amount], centers: [Int], scale: Int) -> Int {
  group.sum(total => nearest_miss(total, centers, scale))
}

pub proof fn nearest_misses_split(
  totals: [Amount],
  low: Int,
  cut: Int,
  high: Int,
  centers: [Int],
  scale: Int,
) {
  require low <= cut <= high
  claim nearest_misses(between(totals, low, high), centers, scale)
    == nearest_misses(between(totals, low, cut), centers, scale)
      + nearest_misses(between(totals, cut, high), centers, scale)
}

pub spec fn is_rising(centers: [Int]) -> Bool {
  every i in 0..centers.size {
    every j in i..centers.size { centers[i] <= centers[j] }
  }
}

spec fn inserted(in_order: [Int], center: Int) -> [Int] {
  claim result.size == in_order.size + 1 and result.has(center)
  claim every other in in_order { result.has(other) }
  claim every other in result { other == center or in_order.has(other) }
  claim if is_rising(in_order) { is_rising(result) }

  last = in_order.last() else return [center]
  if last <= center {
    in_order + [center]
  } else {
    inserted(in_order[..in_order.size - 1], center) + [last]
  }
}

pub spec fn means_of(groups: [List<Amount>], scale: Int) -> [Int] {
  claim result.size == groups.size and is_rising(result)
  claim every group in groups { result.has(mean(group, scale)) }

  last = groups.last() else return []
  inserted(means_of(groups[..groups.size - 1], scale), mean(last, scale))
}

pub spec fn spread_of_all(groups: [List<Amount>], scale: Int) -> Int {
  groups.sum(group => spread_of(group, scale))
}

// However the totals are dealt out, it does no harm to move each one to the nearest mean.
pub proof fn nearest_mean_is_no_worse(totals: [Amount], groups: [List<Amount>], scale: Int) {
  require is_permutation(groups.flat_map(group => group), totals)
  claim nearest_misses(totals, means_of(groups, scale), scale) <= spread_of_all(groups, scale)

  centers = means_of(groups, scale)
  dealt = groups.flat_map(group => group)
  sum_by_pieces(dealt, groups, total => nearest_miss(total, centers, scale))
  prove every group in groups {
    nearest_misses(group, centers, scale) <= spread_of(group, scale)
  } by {
    // A group's own mean is one of the centers, so the nearest is no farther from any total.
    prove centers.has(mean(group, scale))

    // What holds for each total holds for their sum.
    sum_le(
      group,
      total => nearest_miss(total, centers, scale),
      total => miss(total, mean(group, scale), scale),
    )
  }
}

// A total is nearest to the highest center if it's past halfway from the one before, and else
// isn't.
pub proof fn highest_center_takes_the_top(total: Amount, centers: [Int], scale: Int) {
  require centers.size >= 2 and is_rising(centers)

  spec top = centers.size - 1
  claim nearest_miss(total, centers, scale)
    == if 2 * total.units * scale >= centers[top - 1] + centers[top] {
      miss(total, centers[top], scale)
    } else {
      nearest_miss(total, centers[..top], scale)
    }
}
