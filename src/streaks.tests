// Each character is a day: + met, and - missed.
fn standings_of(days: Str) -> List<Standing> {
  days.bytes.map(day => if day == '+' { :met } else { :missed })
}

fn listed(days: Str) -> Text {
  find_all(standings_of(days)).map(streak => "{streak.first}-{streak.last}").join(" ")
}

test listed {
  ""           => ""
  "---"        => ""
  "+++"        => "0-2"
  "++-+-++--+" => "0-1 3-3 5-6 9-9"
}

test "the earliest of the longest streaks wins" {
  expect longest(standings_of("+-++-++")) == some(Streak { first: 2, last: 3 })
  expect longest(standings_of("++-+++")) == some(Streak { first: 3, last: 5 })
  expect longest(standings_of("--")) is none
}
