// A slow model of what the picture marks. It reads the rules straight off the events, which are in
// order and have one date each, and shares nothing with the code that works them out.
import time { Date }
import ./examples { date }
import ./goals { Plan }
import ./picture { Showing }
import ./totals { Amount }
import ./weekdays { Weekday }

// The dates that each kind of mark is on. An outline or a thread has a part for each of its years.
pub data Marks {
  outlines: List<List<Date>>,
  threads: List<List<Date>>,
  threads_showing: List<Showing>,
  diamonds: List<Date>,
  stars: List<Date>,
  rings: List<Date>,
  dots: List<Date>,
  legend: List<Text>,  // the keys that follow the colors
}

fn is_off(plan: Plan, day: Date) -> Bool {
  plan.weekdays_off.has(Weekday.all[day.weekday() - 1])
    or plan.holidays.any(holiday => holiday.from <= day and day <= holiday.to)
}

// Lists the met days of each streak.
fn runs_in(events: [(Date, Int)], plan: Plan) -> List<List<Date>> {
  var runs = List<List<Date>>()
  for (day, amount) in events {
    if amount <= 0 { continue }
    if plan.goal is some(goal) and Amount(amount) < goal { continue }

    goes_on = runs.last()?.last() is some(before)
      and before.through(day).all(other => other == before or other == day or is_off(plan, other))
    if not goes_on { runs.push([]) }
    runs[runs.size - 1].push(day)
  }

  runs
}

fn records_in(events: [(Date, Int)]) -> List<(Date, Int)> {
  var records = List<(Date, Int)>()
  for index, (day, amount) in events {
    if amount > 0 and events[..index].all(earlier => earlier.1 < amount) {
      records.push((day, amount))
    }
  }

  records
}

// Every date from a run's first to its last.
fn filled_in(run: [Date]) -> List<Date> {
  if run.is_empty() { [] } else { run[0].through(run[run.size - 1]) }
}

fn shown(dates: [Date], since: time.Year) -> List<Date> { dates.filter(day => day.year >= since) }

fn parts_shown(run: [Date], since: time.Year) -> List<List<Date>> {
  shown(filled_in(run), since).chunks_by(day => day.year).map(part => copy part)
}

// Red shows beside every day of a thread: above all but its first, and below all but its last.
fn showing_along(run: [Date], since: time.Year) -> List<Showing> {
  shown(filled_in(run), since)
    .map(day => Showing { date: day, above: day != run[0], below: day != run[run.size - 1] })
}

fn legend_for(marks: Marks, plan: Plan, best: (Date, Int)?, longest: [Date]) -> List<Text> {
  var labels: List<Text> = ["No data"]
  if not marks.rings.is_empty() { labels.push("Zero") }
  if not marks.dots.is_empty() { labels.push("Excused day off") }
  if not marks.diamonds.is_empty() { labels.push("Record at the time") }
  if best is some((day, amount)) { labels.push("Best day: {amount} on {day}") }
  if plan.goal is some(goal) { labels.push("Goal: {goal.to_int(:down)} a day") }
  if not marks.threads.is_empty() { labels.push("Streak of 5 days or more") }
  if longest.first() is some(first) {
    days = if longest.size == 1 { "1 day" } else { "{longest.size} days" }
    labels.push("Longest streak: {days}, {first} to {longest[longest.size - 1]}")
  }

  labels
}

// Runs and records go by all the events, whichever years are shown.
pub fn marks_for(events: [(Date, Int)], plan: Plan, since: time.Year) -> Marks {
  runs = runs_in(events, plan)
  longest = runs.first_where(run => runs.all(other => other.size <= run.size)) else []
  others = runs.filter(run => run.size >= 5 and run != longest)
  met = runs.flat_map(run => run)
  var records = records_in(events)
  best = records.pop()
  calendar = date(events[0].0.year, 1, 1).through(date(events[events.size - 1].0.year, 12, 31))

  var marks = Marks {
    outlines: parts_shown(longest, since),
    threads: others.flat_map(run => parts_shown(run, since)),
    threads_showing: others.flat_map(run => showing_along(run, since)),
    diamonds: shown(records.map(record => record.0), since),
    stars: if best is some((day, _)) { shown([day], since) } else { [] },
    rings: shown(events.filter(event => event.1 == 0).map(event => event.0), since),
    dots: shown(calendar, since).filter(day => is_off(plan, day) and not met.has(day)),
    legend: [],
  }

  marks.legend = legend_for(marks, plan, best, longest)
  marks
}
