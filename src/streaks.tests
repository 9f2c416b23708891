// Each character is a day: + met, . excused, and - missed.
fn standings_of(days: Str) -> List<Standing> {
  days.bytes.map(day => match day {
    '+' => :met
    '.' => :excused
    else => :missed
  })
}

fn listed(days: Str) -> Text {
  find_all(standings_of(days))
    .map(streak => "{streak.first}-{streak.last}:{streak.length}")
    .join(" ")
}

test listed {
  ""           => ""
  "---"        => ""
  "..."        => ""
  "+++"        => "0-2:3"
  "++-+-++--+" => "0-1:2 3-3:1 5-6:2 9-9:1"
  "..+..++.."  => "2-6:3"
  "+.-.+.+"    => "0-0:1 4-6:2"
}

test "the earliest of the longest streaks wins" {
  expect longest(standings_of("+-++-++")) == some(Streak { first: 2, last: 3, length: 2 })
  expect longest(standings_of("++-+++")) == some(Streak { first: 3, last: 5, length: 3 })
  expect longest(standings_of("--")) is none
}

test "excused days add nothing to a streak's length" {
  expect longest(standings_of("+....+-+++")) == some(Streak { first: 7, last: 9, length: 3 })
  expect longest(standings_of("++-+....+")) == some(Streak { first: 0, last: 1, length: 2 })
}

test "a streak is current until a day is missed, and days after today don't count" {
  expect current(standings_of("+++-+.+.--"), 7) == some(Streak { first: 4, last: 6, length: 2 })
  expect current(standings_of("+++-+.+.--"), 8) is none
  expect current(standings_of("+-."), 2) is none
  expect current(standings_of("..."), 2) is none
}
