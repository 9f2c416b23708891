import random

fn ranges(totals: [Amount], wanted: ClassCount) -> Text {
  natural_classes(totals, wanted)
    .map(class => "{class.low.to_int(:down)}..{class.high.to_int(:down)}x{class.days}")
    .join(" ")
}

test ranges {
  [7], 5                           => "7..7x1"
  [3, 1, 3, 1], 5                  => "1..1x2 3..3x2"
  [9, 1, 5], 1                     => "1..9x3"
  [21, 1, 10, 2, 20, 11, 3, 12], 3 => "1..3x3 10..12x3 20..21x2"
  [-50, -49, 0, 1], 2              => "-50..-49x2 0..1x2"
}

test "a total counts once for each day that has it" {
  expect ranges([0, 4, 9], 2) == "0..4x2 9..9x1"
  expect ranges([0, 0, 0, 0, 4, 4, 9], 2) == "0..0x4 4..9x3"
}

test "huge totals don't blur the small ones" {
  totals: List<Amount> = [Amount.units(Int.min_value()), Amount.units(Int.max_value())]
    + [1, 2, 3, 7, 8].map(n => Amount.units(n))
  classes = natural_classes(totals, 4)
  expect (classes[1].high.units, classes[2].low.units) == (3, 7)
}

// The sum of squared distances from the mean, times `scale`, which the size has to divide. It's
// worked out from the differences between pairs, and not by the formula that the code uses.
fn spread(group: [Int], scale: i128) -> i128 {
  var sum = i128(0)
  for i, a in group {
    for b in group[..i] { sum += (a - b) * (a - b) }
  }

  if group.is_empty() { 0 } else { sum * (scale / group.size) }
}

// Groups the values by `class_of`, checks what each class says of itself, and adds up the spread.
fn spread_found(values: [Int], wanted: ClassCount, scale: i128) -> i128 {
  classes = natural_classes(values.map(value => Amount.units(value)), wanted)
  expect classes.size == min(wanted, Set.of(values).size)
  var sum = i128(0)
  for position, class in classes {
    group = values.filter(value => class_of(classes, Amount.units(value)) == position)
    expect (group.min(), group.max()) == (some(class.low.units), some(class.high.units))
    expect group.size == class.days
    sum += spread(group, scale)
  }

  sum
}

type Small = Int where -9 <= it <= 20
type Few = List<Small> where 1 <= it.size <= 6

test "no way at all of dealing a few days into classes has less spread" (few: Few) {
  values = few.map(value => Int(value))
  wanted = each(2, 3)
  var spreads = List<i128>()
  for deal in 0..wanted.pow(values.size) {
    var groups = List.filled(wanted, List<Int>())
    for i, value in values { groups[deal / wanted.pow(i) % wanted].push(value) }
    var sum = i128(0)
    for group in groups { sum += spread(group, 60) }
    spreads.push(sum)
  }

  expect some(spread_found(values, wanted, 60)) == spreads.min()
}

test "on longer lists, it matches a search of every break" (seed: u64, wanted: ClassCount) {
  scale: i128 = 5_342_931_457_063_200  // Every size up to 40 divides this.
  var rng = random.new(seed), values = List<Int>()
  top = 2 + rng.below(60)
  for _ in 0..40 { values.push(rng.below(top) * rng.below(top) - 50) }

  // least[end] is for the first `end` values, in at most as many classes as the rounds so far.
  in_order = values.sorted()
  var least = List.filled_by(41, end => spread(in_order[..end], scale))
  for _ in 1..wanted {
    for end in reverse 1..41 {
      for start in 1..end {
        least[end] = min(least[end], least[start] + spread(in_order[start..end], scale))
      }
    }
  }

  expect spread_found(values, wanted, scale) == least[40]
}
