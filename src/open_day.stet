// Searches for the first day on which a region wouldn't refuse a hive. Days are often given by
// their numbers, since the search may outrun the calendar.
import ./calendar { Day }
import ./entry { LastInspections, Window }
import ./exposure { Exposure }
import ./inspector { Inspector }
import ./records { Name, Rule }

// A hive that wants to enter a region with these rules, and the certificates that it has or can
// get.
pub data Applicant {
  hive: read Name,
  rules: [Rule],
  last_inspections: read LastInspections,
  inspector: read Inspector,
}

// The days on which one exposure gets a hive refused.
data Ban { first: Int, last: Int }

// When the hive was last found free of the rule's hazard.
fn Applicant.inspected(self, rule: Rule) -> Day? { @last_inspections.get((@hive, rule.hazard)) }

// Whether the hive would be refused on `day`, for want of a certificate or for something that it
// has met by then.
pub spec fn Applicant.is_refused_on_day(self, history: [Exposure], day: Day) -> Bool {
  @lacks_certificate(day.number) or @is_refused_for_any_exposure(@rules, history, day)
}

spec fn Applicant.lacks_certificate(self, day: Int) -> Bool {
  any rule in @rules {
    entry.is_uncertified(rule, day, @last_inspections.get((@hive, rule.hazard)), @inspector)
  }
}

spec fn Applicant.is_refused_for_any_exposure(
  self,
  rules: [Rule],
  history: [Exposure],
  day: Day,
) -> Bool {
  any rule in rules {
    inspected = @last_inspections.get((@hive, rule.hazard))
    any had in history {
      is_refused_for_exposure_so_far(rule, day, had, inspected, @inspector)
    }
  }
}

// Whether the part of the exposure that the hive has met by `day` gets it refused on that day.
pub spec fn is_refused_for_exposure_so_far(
  rule: Rule,
  day: Day,
  had: Exposure,
  inspected: Day?,
  inspector: Inspector,
) -> Bool {
  had.first.number <= day.number
    and entry.is_refused_for_exposure(rule, day, exposure.cut_off(had, day), inspected, inspector)
}

spec fn is_in_a_ban(bans: [Ban], day: Int) -> Bool {
  any ban in bans { ban.first <= day <= ban.last }
}

// The first of the days on which the hive could meet all of the rules, on its certificates or on
// any inspections that can be arranged. The history has to run to the last of those days, since a
// ban may begin on any of them.
pub fn Applicant.first_open_day(self, history: [Exposure], days: Window) -> Day? {
  claim if result is some(found) { days.holds(found) and not @is_refused_on_day(history, found) }
  claim every day: Day {
    if days.holds(day) and not @is_refused_on_day(history, day) {
      result is some(found) and found <= day
    }
  }

  bans = @bans_from(days.first, history)
  var start: Int = days.first.number
  loop {
    invariant start >= days.first.number and every day: Day {
      if days.first.number <= day.number < start { @is_refused_on_day(history, day) }
    }

    open = first_gap(bans, start)
    if open > days.last.number { return none }

    start = @next_day_to_try(open)
    if start == open { return Day { number: open } }
  }
}

// The bans that aren't over by `day`.
fn Applicant.bans_from(self, day: Day, history: [Exposure]) -> List<Ban> {
  claim every later: Day {
    later < day
      or is_in_a_ban(result, later.number) == @is_refused_for_any_exposure(@rules, history, later)
  }

  var bans = List<Ban>()
  for at, rule in @rules {
    inspected = @inspected(rule)
    for nth, had in history {
      invariant every later: Day {
        later < day
          or is_in_a_ban(bans, later.number)
            == (@is_refused_for_any_exposure(@rules[..at], history, later)
              or any done in history[..nth] {
                is_refused_for_exposure_so_far(rule, later, done, inspected, @inspector)
              })
      }

      ban = ban_for(rule, had, inspected, @inspector)
      if ban.last >= day.number and entry.concerns(rule, had) { bans.push(ban) }
    }
  }

  bans
}

// A ban ends with the look-back, or sooner if a certificate will do and one can follow the wait.
fn ban_for(rule: Rule, had: Exposure, inspected: Day?, inspector: Inspector) -> Ban {
  claim every day: Day {
    is_refused_for_exposure_so_far(rule, day, had, inspected, inspector)
      == (entry.concerns(rule, had) and result.first <= day.number <= result.last)
  }

  counted = had.contact.number + Int(rule.look_back_days)
  if rule.needs == :no_exposure { return Ban { first: had.first.number, last: counted } }

  certified = first_certified(entry.first_day_after_wait(rule, had), inspected, inspector)
  Ban { first: had.first.number, last: min(counted, certified - 1) }
}

// The first day from `start` on that no ban covers.
fn first_gap(bans: [Ban], start: Int) -> Int {
  claim result >= start and not is_in_a_ban(bans, result)
  claim every day in start..result { is_in_a_ban(bans, day) }

  var open = start
  in_order = bans.sorted_by(ban => ban.first)
  for at, ban in in_order {
    // The days passed over are all banned, and none of the bans so far covers `open`.
    invariant open >= start and every day in start..open { is_in_a_ban(bans, day) }
    invariant every done in in_order[..at] { done.last < open or done.first > open }

    if ban.first <= open { open = max(open, ban.last + 1) }
  }

  open
}

// This is `day` if the hive can then have each certificate that's asked of every hive. Otherwise
// it's a later day, before which it can't.
fn Applicant.next_day_to_try(self, day: Int) -> Int {
  claim result >= day
  claim (result > day) == @lacks_certificate(day)
  claim every passed in day..result { @lacks_certificate(passed) }

  for rule in @rules {
    if rule.needs != :certificate { continue }
    certified = first_certified(day - Int(rule.look_back_days), @inspected(rule), @inspector)
    if certified > day { return certified }
  }

  day
}

// The first day by which a hive can have a certificate that's dated `earliest` or later.
fn first_certified(earliest: Int, inspected: Day?, inspector: Inspector) -> Int {
  claim result >= earliest
  claim every day: Int {
    entry.can_certify(earliest, day, inspected, inspector) == (result <= day)
  }

  arranged = inspector.first_from(earliest)
  if inspected is some(date) and earliest <= date.number < arranged {
    date.number
  } else {
    arranged
  }
}
