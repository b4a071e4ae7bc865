// Tests one hive against one of a region's rules.
pub module

import ./calendar { Day }
import ./exposure { Exposure }
import ./records { Certificate, Name, Rule }

// The days from `first` to `last`.
pub data Window { first: Day, last: Day }

// Why a hive doesn't meet a rule, and what can be done about it.
pub data Shortfall {
  exposure: Exposure?,  // The last to reach the hive, or none if it only lacks a certificate.
  inspect: Window?,     // When an inspection would get it in, or none if it can't be let in.
}

pub spec fn Window.holds(self, day: Day) -> Bool { @first.number <= day.number <= @last.number }

// The date of the latest certificate, by hive and hazard. An older one never does better.
pub fn last_inspections(certificates: [Certificate]) -> Map<(Name, Name), Day> {
  // A certificate covers exactly the hives and the hazards that it lists.
  claim every key, date in result {
    any issued in certificates {
      issued.date == date and issued.hives.has(key.0) and issued.hazards.has(key.1)
    }
  }

  claim every issued in certificates {
    every hive in issued.hives {
      every hazard in issued.hazards {
        result.get((hive, hazard)) is some(date) and date >= issued.date
      }
    }
  }

  var dates = Map<(Name, Name), Day>()
  for issued in certificates {
    for hive in issued.hives {
      for hazard in issued.hazards {
        edit latest = dates.get_or_insert((hive, hazard), issued.date)
        latest = max(latest, issued.date)
      }
    }
  }

  dates
}

pub spec fn counts(rule: Rule, arrive: Day, had: Exposure) -> Bool {
  (had.source is :unrecorded or (had.source is :zone(zone) and zone.hazard == rule.hazard))
    and had.contact.number >= arrive.number - rule.look_back_days
}

// Whether the exposure keeps a hive out, even if it passes an inspection on arrival.
pub spec fn bars(rule: Rule, arrive: Day, had: Exposure) -> Bool {
  counts(rule, arrive, had)
    and (rule.needs == :no_exposure or arrive.number <= had.last.number + rule.wait_days)
}

// Whether a hive with this history, which was last found free of the hazard on `inspected`, meets
// the rule.
pub spec fn admits(rule: Rule, arrive: Day, history: [Exposure], inspected: Day?) -> Bool {
  is_exposed = any had in history { counts(rule, arrive, had) }
  is_certified = inspected is some(date)
    and arrive.number - rule.look_back_days <= date.number <= arrive.number
    and every had in history {
      not counts(rule, arrive, had) or date.number > had.last.number + rule.wait_days
    }

  match rule.needs {
    :no_exposure => not is_exposed
    :certificate_if_exposed => not is_exposed or is_certified
    :certificate => is_certified
  }
}

// Returns none if the hive meets the rule. An inspection can't be arranged before `today`.
pub fn shortfall(
  rule: Rule,
  arrive: Day,
  history: [Exposure],
  inspected: Day?,
  today: Day,
) -> Shortfall? {
  claim (result is none) == admits(rule, arrive, history, inspected)

  // A certificate never excuses a later exposure.
  claim every had in history {
    if counts(rule, arrive, had) and result is none { inspected is some(date) and date > had.last }
  }

  // The window holds just the days, from today on, when an inspection would get the hive in.
  claim if result is some(short) {
    every day: Day {
      (short.inspect is some(window) and window.holds(day))
        == (day >= today and admits(rule, arrive, history, day))
    }
  }

  claim if result is some(short) and short.inspect is some(window) { window.first <= window.last }

  exposure = history.filter(had => is_counted(rule, arrive, had)).max_by(had => had.last.number)
  if exposure is none and rule.needs != :certificate { return none }
  if rule.needs == :no_exposure { return Shortfall { exposure, inspect: none } }

  var earliest = arrive.number - Int(rule.look_back_days)
  if exposure is some(had) {
    earliest = max(earliest, had.last.number + Int(rule.wait_days) + 1)
  }

  if inspected is some(date) and earliest <= date.number <= arrive.number { return none }

  first = max(earliest, today.number)
  if first > arrive.number { return Shortfall { exposure, inspect: none } }
  Shortfall { exposure, inspect: Window { first: Day { number: first }, last: arrive } }
}

fn is_counted(rule: Rule, arrive: Day, had: Exposure) -> Bool {
  arrive.days_since(had.contact) <= rule.look_back_days and concerns(rule, had)
}

fn concerns(rule: Rule, had: Exposure) -> Bool {
  match had.source {
    :zone(zone) => zone.hazard == rule.hazard
    :unrecorded => true
  }
}

// The numbers of the days on which no inspection could get a hive in. They may outrun the calendar.
data Ban { first: Int, last: Int }

// The first of the days on which a hive could meet all of the rules, if it passed an inspection on
// arrival. The history has to run to the last of those days, since a ban may begin on any of them.
pub fn first_open_day(rules: [Rule], history: [Exposure], days: Window) -> Day? {
  var open: Int = days.first.number
  for ban in bans_from(days.first, rules, history).sorted_by(ban => ban.first) {
    if ban.first <= open { open = max(open, ban.last + 1) }
  }

  if open <= days.last.number { Day { number: open } } else { none }
}

// The bans that aren't over by `day`.
fn bans_from(day: Day, rules: [Rule], history: [Exposure]) -> List<Ban> {
  var bans = List<Ban>()
  for rule in rules {
    for had in history {
      ban = ban_for(rule, had)
      if ban.last >= day.number and concerns(rule, had) { bans.push(ban) }
    }
  }

  bans
}

// A ban ends with the look-back, or with the wait if that's sooner and a certificate will do.
fn ban_for(rule: Rule, had: Exposure) -> Ban {
  counted = had.contact.number + Int(rule.look_back_days)
  waited = had.last.number + Int(rule.wait_days)
  Ban {
    first: had.first.number,
    last: if rule.needs == :no_exposure { counted } else { min(counted, waited) },
  }
}
