import ./examples { series_of }
import ./input

// The standings of the first days of 2024, which began on a Monday. Totals are written as in the
// events, with a dot for no data.
fn judged(totals: Str, plan: Plan) -> Text {
  days = totals.words().list()
  var rows = ""
  for index, total in days {
    if total != "." { rows.add("2024-01-{(index + 1).zero_pad(2)},{total}\n") }
  }

  standings = plan.judge(series_of(rows))
  standings[..days.size].map(standing => standing.name).join(" ")
}

test "with no goal, a day is met if it's above zero" {
  expect judged("0.000001 0 -1 . 9e12", Plan {}) == "met missed missed missed met"
}

test "a day that just reaches the goal is met" {
  expect judged("4.999999 5 6 -5 .", Plan { goal: some(5) }) == "missed met met missed missed"
}

fn days_named(list: Str) -> WeekdaysOff { WeekdaysOff.read(list) else panic("those are weekdays") }

test "a day off is excused whatever its total, unless it's met" {
  plan = Plan { goal: some(5), weekdays_off: days_named("mon,tue,wed,thu,fri") }
  expect judged("5 4 0 -1 . 4 .", plan) == "met excused excused excused excused missed missed"
}

test "each name is its own weekday" {
  day = each(0..7)
  plan = Plan { weekdays_off: days_named("mon tue wed thu fri sat sun".words().list()[day]) }
  expect judged("0 0 0 0 0 0 0 0", plan)
    == List.filled_by(8, i => if i % 7 == day { "excused" } else { "missed" }).join(" ")
}

test "holidays may overlap, come in any order and reach beyond the calendar" {
  holidays = input.read_holidays("""
    from,to
    2024-01-05,2024-01-05
    2024-01-04,2024-01-07
    2024-01-04,
    2024-01-09,9999-12-31
    0000-01-01,2024-01-02
    2023-12-31,
    2025-01-01,
    """)
  expect judged(". 1 . . . . . . . .", Plan { holidays })
    == "excused met missed excused excused excused excused missed excused excused"
}

test "a holiday that's just outside the calendar excuses none of it" {
  series = series_of("2024-06-01,0")
  holidays = input.read_holidays("from,to\n2023-12-01,2023-12-31\n2025-01-01,2025-01-31")
  expect Plan { holidays }.judge(series) == List.filled(366, Standing.missed)
}
