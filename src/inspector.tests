import ./samples { day }

// Day 4 is a Monday.
test "a holiday next to a weekend makes one break" {
  days_off = DaysOff { weekdays: [:sunday, :saturday], dates: [day(11), day(9), day(8)] }
  inspector = Inspector(day(4), days_off)
  expect inspector.first_from(each(8..=12)) == 12
  expect inspector.last_by(day(each(7..=11))) == day(7)
}

test "no day before today is free" {
  inspector = Inspector(day(9), DaysOff { weekdays: [:saturday, :sunday] })
  expect inspector.first_from(4) == 11
  expect inspector.last_by(day(each(4, 10))) is none
}

test "a search may run off either end of the calendar" {
  first = Day.read("0000-01-01") else panic("it's a date")
  inspector = Inspector(first, DaysOff { dates: [calendar.last_day, first] })
  expect inspector.first_from(calendar.last_day.number) == calendar.last_day.number + 1
  expect inspector.last_by(first) is none
}

type Nearby = Int where -15 <= it <= 15

test "the nearest free days are those that a walk finds" (
  weekdays: List<Weekday>,
  working: Weekday,
  dates: List<Nearby>,
  today: Nearby,
  start: Nearby,
) {
  days_off = DaysOff {
    weekdays: weekdays.filter(weekday => weekday != working),
    dates: dates.map(number => day(number)),
  }

  free = List
    .filled_by(70, after => day(today + after))
    .filter(
      date => not days_off.dates.has(date)
        and not days_off.weekdays.has(Weekday.all[date.date().weekday() - 1])
    )

  inspector = Inspector(day(today), days_off)
  expect free.first_where(date => date.number >= start) == day(inspector.first_from(start))
  expect free.last_where(date => date.number <= start) == inspector.last_by(day(start))
}
