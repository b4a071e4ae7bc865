// Tests one hive against one of a region's rules.
pub module

import ./calendar { Day }
import ./exposure { Exposure }
import ./inspector { Inspector }
import ./records { Certificate, DaysOff, Name, Rule }

// The days from `first` to `last`.
pub data Window { first: Day, last: Day }

// Why a hive doesn't meet a rule, and what can be done about it.
pub data Shortfall {
  exposure: Exposure?,  // The last to reach the hive, or none if it only lacks a certificate.
  inspect: Window?,     // When an inspection would get it in, or none if it can't be let in.
}

pub spec fn Window.holds(self, day: Day) -> Bool { @first.number <= day.number <= @last.number }

pub spec fn Window.has_working_ends(self, days_off: DaysOff) -> Bool {
  @first.number <= @last.number
    and not days_off.has(@first.number)
    and not days_off.has(@last.number)
}

// The date of the latest certificate, by hive and hazard. An older one never does better.
pub fn last_inspections(certificates: [Certificate]) -> Map<(Name, Name), Day> {
  // A certificate covers exactly the hives and the hazards that it lists.
  claim every key, date in result {
    any issued in certificates {
      issued.date == date and issued.hives.has(key.0) and issued.hazards.has(key.1)
    }
  }

  claim every issued in certificates {
    every hive in issued.hives {
      every hazard in issued.hazards {
        result.get((hive, hazard)) is some(date) and date >= issued.date
      }
    }
  }

  var dates = Map<(Name, Name), Day>()
  for issued in certificates {
    for hive in issued.hives {
      for hazard in issued.hazards {
        edit latest = dates.get_or_insert((hive, hazard), issued.date)
        latest = max(latest, issued.date)
      }
    }
  }

  dates
}

pub spec fn counts(rule: Rule, arrive: Day, had: Exposure) -> Bool {
  (had.source is :unrecorded or (had.source is :zone(zone) and zone.hazard == rule.hazard))
    and had.contact.number >= arrive.number - rule.look_back_days
}

// Whether the exposure keeps a hive out, even if it passes an inspection on arrival.
pub spec fn bars(rule: Rule, arrive: Day, had: Exposure) -> Bool {
  counts(rule, arrive, had)
    and (rule.needs == :no_exposure or arrive.number <= had.last.number + rule.wait_days)
}

// Whether a hive with this history, which was last found free of the hazard on `inspected`, meets
// the rule.
pub spec fn admits(rule: Rule, arrive: Day, history: [Exposure], inspected: Day?) -> Bool {
  is_exposed = any had in history { counts(rule, arrive, had) }
  is_certified = inspected is some(date)
    and arrive.number - rule.look_back_days <= date.number <= arrive.number
    and every had in history {
      not counts(rule, arrive, had) or date.number > had.last.number + rule.wait_days
    }

  match rule.needs {
    :no_exposure => not is_exposed
    :certificate_if_exposed => not is_exposed or is_certified
    :certificate => is_certified
  }
}

// Returns none if the hive meets the rule.
pub fn shortfall(
  rule: Rule,
  arrive: Day,
  history: [Exposure],
  inspected: Day?,
  inspector: Inspector,
) -> Shortfall? {
  claim (result is none) == admits(rule, arrive, history, inspected)

  // A certificate never excuses a later exposure.
  claim every had in history {
    if counts(rule, arrive, had) and result is none { inspected is some(date) and date > had.last }
  }

  // The window's working days are just those, from today on, when an inspection would get the hive
  // in. It begins and ends with one.
  claim if result is some(short) {
    every day: Day {
      (short.inspect is some(window)
          and window.holds(day)
          and not inspector.days_off.has(day.number))
        == (inspector.is_free(day.number) and admits(rule, arrive, history, day))
    }
  }

  claim if result is some(short) and short.inspect is some(window) {
    window.has_working_ends(inspector.days_off)
  }

  exposure = history.filter(had => is_counted(rule, arrive, had)).max_by(had => had.last.number)
  if exposure is none and rule.needs != :certificate { return none }
  if rule.needs == :no_exposure { return Shortfall { exposure, inspect: none } }

  var earliest = arrive.number - Int(rule.look_back_days)
  if exposure is some(had) {
    earliest = max(earliest, had.last.number + Int(rule.wait_days) + 1)
  }

  if inspected is some(date) and earliest <= date.number <= arrive.number { return none }

  Shortfall { exposure, inspect: free_days(inspector, earliest, arrive) }
}

// From the first to the last of these days for which an inspection can be arranged, if any can.
fn free_days(inspector: Inspector, earliest: Int, latest: Day) -> Window? {
  last = try inspector.last_by(latest)
  if last.number < earliest { return none }
  Window { first: Day { number: inspector.first_from(earliest) }, last }
}

fn is_counted(rule: Rule, arrive: Day, had: Exposure) -> Bool {
  arrive.days_since(had.contact) <= rule.look_back_days and concerns(rule, had)
}

fn concerns(rule: Rule, had: Exposure) -> Bool {
  match had.source {
    :zone(zone) => zone.hazard == rule.hazard
    :unrecorded => true
  }
}

// The numbers of the days on which no inspection could get a hive in. They may outrun the calendar.
data Ban { first: Int, last: Int }

// The first of the days on which a hive could meet all of the rules, if it passed an inspection on
// arrival. The history has to run to the last of those days, since a ban may begin on any of them.
pub fn first_open_day(rules: [Rule], history: [Exposure], days: Window) -> Day? {
  claim if result is some(found) { days.holds(found) and not is_closed(rules, history, found) }
  claim every day: Day {
    if days.holds(day) and not is_closed(rules, history, day) {
      result is some(found) and found <= day
    }
  }

  bans = bans_from(days.first, rules, history)
  open = first_gap(bans, days.first.number)
  if open <= days.last.number { Day { number: open } } else { none }
}

// Whether something that the hive has met by `day` keeps it out on that day.
pub spec fn is_closed(rules: [Rule], history: [Exposure], day: Day) -> Bool {
  any rule in rules {
    any had in history { has_barred(rule, day, had) }
  }
}

pub spec fn has_barred(rule: Rule, day: Day, had: Exposure) -> Bool {
  had.first.number <= day.number and bars(rule, day, exposure.cut_off(had, day))
}

spec fn is_banned(bans: [Ban], day: Int) -> Bool {
  any ban in bans { ban.first <= day <= ban.last }
}

// The first day from `start` on that no ban covers.
fn first_gap(bans: [Ban], start: Int) -> Int {
  claim result >= start and not is_banned(bans, result)
  claim every day in start..result { is_banned(bans, day) }

  var open = start
  in_order = bans.sorted_by(ban => ban.first)
  for at, ban in in_order {
    // The days passed over are all banned, and none of the bans so far covers `open`.
    invariant open >= start and every day in start..open { is_banned(bans, day) }
    invariant every done in in_order[..at] { done.last < open or done.first > open }

    if ban.first <= open { open = max(open, ban.last + 1) }
  }

  open
}

// The bans that aren't over by `day`.
fn bans_from(day: Day, rules: [Rule], history: [Exposure]) -> List<Ban> {
  claim every later: Day {
    later < day or is_banned(result, later.number) == is_closed(rules, history, later)
  }

  var bans = List<Ban>()
  for at, rule in rules {
    for nth, had in history {
      invariant every later: Day {
        later < day
          or is_banned(bans, later.number)
            == (is_closed(rules[..at], history, later)
              or any done in history[..nth] { has_barred(rule, later, done) })
      }

      ban = ban_for(rule, had)
      if ban.last >= day.number and concerns(rule, had) { bans.push(ban) }
    }
  }

  bans
}

// A ban ends with the look-back, or with the wait if that's sooner and a certificate will do.
fn ban_for(rule: Rule, had: Exposure) -> Ban {
  claim every day: Day {
    has_barred(rule, day, had)
      == (concerns(rule, had) and result.first <= day.number <= result.last)
  }

  counted = had.contact.number + Int(rule.look_back_days)
  waited = had.last.number + Int(rule.wait_days)
  Ban {
    first: had.first.number,
    last: if rule.needs == :no_exposure { counted } else { min(counted, waited) },
  }
}
