// Finds the days for which an inspection can be arranged. Days are given by their numbers, since a
// search may outrun the calendar.
pub module

import ./calendar { Day, Weekday }
import ./records { DaysOff }

pub type Inspector {
  pub readonly today: Day,  // No inspection can be arranged for an earlier day.
  pub readonly days_off: DaysOff,

  // From each listed date, a jump over the days off that lie that way, however many there are.
  forward: Map<Int, Int>,
  backward: Map<Int, Int>,
}
  claim are_jumps(@forward, @days_off, 1) and are_jumps(@backward, @days_off, -1)

type Step = Int where it == 1 or it == -1

pub fn Inspector.new(today: Day, days_off: DaysOff) -> Inspector {
  require Weekday.all.any(weekday => not days_off.weekdays.has(weekday))
  claim result.today == today and result.days_off == days_off

  // With no days off, any day from today on will do.
  claim if days_off.weekdays.is_empty() and days_off.dates.is_empty() {
    every day: Int { result.is_free(day) == (day >= today.number) }
  }

  Inspector {
    today,
    days_off,
    forward: jumps_over(days_off, 1),
    backward: jumps_over(days_off, -1),
  }
}

pub spec fn Inspector.is_free(self, day: Int) -> Bool {
  day >= @today.number and not @days_off.has(day)
}

// The first day from `start` on for which an inspection can be arranged.
pub fn Inspector.first_from(self, start: Int) -> Int {
  claim result >= start and @is_free(result)
  claim every day in start..result { not @is_free(day) }

  next_working_day(@days_off, @forward, max(start, @today.number), 1)
}

// The last such day up to and including `end`, if there is one.
pub fn Inspector.last_by(self, end: Day) -> Day? {
  claim if result is some(found) { found <= end and @is_free(found.number) }
  claim every day: Int {
    if day <= end.number and @is_free(day) { result is some(found) and day <= found.number }
  }

  number = next_working_day(@days_off, @backward, end.number, -1)
  if number >= @today.number { Day { number } } else { none }
}

// Whether going from `from` to `to` goes the way of `step`, and passes over no working day.
spec fn is_jump(days_off: DaysOff, from: Int, to: Int, step: Int) -> Bool {
  if step > 0 {
    from <= to and every day in from..to { days_off.has(day) }
  } else {
    to <= from and every day in to + 1..from + 1 { days_off.has(day) }
  }
}

spec fn are_jumps(jumps: Map<Int, Int>, days_off: DaysOff, step: Int) -> Bool {
  (every date in days_off.dates { jumps.has(date.number) })
    and every from, to in jumps { from != to and is_jump(days_off, from, to, step) }
}

fn jumps_over(days_off: DaysOff, step: Step) -> Map<Int, Int> {
  claim are_jumps(result, days_off, step)

  var jumps = Map.of(days_off.dates, date => (Int(date.number), date.number + step))

  // The farthest come first, so that each search takes a jump that's already been lengthened.
  for date in days_off.dates.sorted_by(date => -step * date.number) {
    jumps[date.number] = next_working_day(days_off, jumps, date.number, step)
  }

  jumps
}

// This is `start` itself if that's a working day.
fn next_working_day(days_off: DaysOff, jumps: Map<Int, Int>, start: Int, step: Step) -> Int {
  proved require are_jumps(jumps, days_off, step)
  claim is_jump(days_off, start, result, step) and not days_off.has(result)

  var day = start
  loop {
    invariant is_jump(days_off, start, day, step)

    if jumps.get(day) is some(past) {
      day = past
    } else if days_off.weekdays.has(calendar.weekday_of(day)) {
      day += step
    } else {
      return day
    }
  }
}
