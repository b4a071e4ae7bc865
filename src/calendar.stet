pub module

import time

// A calendar day, which is written as 2027-03-01. It's a number so that the rules can do plain
// arithmetic on it.
pub data Day { number: time.DayNumber }

pub const last_day: Day = Day { number: 2_932_896 }

pub type Weekday = monday | tuesday | wednesday | thursday | friday | saturday | sunday

pub Day is Ordered

pub Day is Shown {
  fn text(self) -> Text { "{@date()}" }
}

pub Day is FromText {
  misfit = "must be a date, such as 2027-03-01"

  fn read(text: Str) -> Day? { Day.of(try time.Date.parse(text)) }
}

pub fn Day.of(date: time.Date) -> Day { Day { number: date.day_number() } }

pub fn Day.date(self) -> time.Date { time.Date.from_day_number(@number) }

// This is negative if `earlier` is the later of the two.
pub fn Day.days_since(self, earlier: Day) -> Int { @number - earlier.number }

// Day 0 was a Thursday.
pub fn weekday_of(number: Int) -> Weekday { Weekday.all[(number.floor_mod(7) + 3) % 7] }

test "the days of the week are the standard library's" (day: Day) {
  expect Int(weekday_of(day.number)) + 1 == day.date().weekday()
}

test "a day reads back as it's written" (day: Day) { expect Day.read("{day}") == day }

test "days are counted across a leap day" {
  expect Day.read("2028-03-01") is some(march)
    and Day.read("2028-02-28") is some(february)
    and march.days_since(february) == 2
    and february < march
}

expect Day.read("2027-02-29") is none
expect Day.read("2027-04-12") is some(day) and weekday_of(day.number) == :monday
expect "{last_day}" == "9999-12-31"
