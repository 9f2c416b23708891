// Each character is a day: + above zero, 0 zero, - below zero, and . no data.
fn totals_of(days: Str) -> List<Amount?> {
  days.bytes.map(day => match day {
    '+' => some(Amount.units(1))
    '0' => some(Amount(0))
    '-' => some(Amount(-1))
    else => none
  })
}

fn listed(days: Str) -> Text {
  find_all(totals_of(days)).map(streak => "{streak.first}-{streak.last}").join(" ")
}

test listed {
  ""           => ""
  ".0-"        => ""
  "+++"        => "0-2"
  "++0+-++..+" => "0-1 3-3 5-6 9-9"
}

test "the earliest of the longest streaks wins" {
  expect longest(totals_of("+.++.++")) == some(Streak { first: 2, last: 3 })
  expect longest(totals_of("++.+++")) == some(Streak { first: 3, last: 5 })
  expect longest(totals_of("0.")) is none
}
