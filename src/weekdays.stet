// The weekdays that the user takes off, and how --off names them.
pub table Weekday | number: Int {
  mon             | 1
  tue             | 2
  wed             | 3
  thu             | 4
  fri             | 5
  sat             | 6
  sun             | 7
}

pub type WeekdaysOff = List<Weekday> where not Weekday.all.all(day => it.has(day))

pub WeekdaysOff is Shown {
  fn text(self) -> Text { @map(day => day.name).join(",") }
}

pub WeekdaysOff is FromText {
  misfit = "has to be some of mon,tue,wed,thu,fri,sat,sun, but not all seven"

  fn read(text: Str) -> WeekdaysOff? {
    var days = List<Weekday>()
    for name in text.split(',') { days.push_unique(try Weekday.from_name(name)) }
    WeekdaysOff.of(days)
  }
}

// The weekdays that are in any of the lists, or none if that's all seven.
pub fn union(lists: [WeekdaysOff]) -> WeekdaysOff? {
  claim (result is none) == every day: Weekday { lists.any(list => list.has(day)) }
  claim if result is some(off) {
    every day: Weekday { off.has(day) == lists.any(list => list.has(day)) }
  }

  WeekdaysOff.of(Weekday.all.filter(day => lists.any(list => list.has(day))))
}
