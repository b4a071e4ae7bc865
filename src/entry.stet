// Tests one hive against one of a region's rules. Here and in the modules that use this one, a hive
// is "refused" if it misses a rule and no inspection that can be arranged would help.
pub module

part proofs/entry

import ./calendar { Day }
import ./exposure { Exposure }
import ./inspector { Inspector }
import ./records { Certificate, DaysOff, Name, Rule }

// The days from `first` to `last`.
pub data Window { first: Day, last: Day }

// Why a hive doesn't meet a rule, and what can be done about it.
pub data Shortfall {
  exposure: Exposure?,  // What holds it back longest, or none if it only lacks a certificate.
  inspect: Window?,     // When an inspection would get it in, or none if it can't be let in.
}

pub spec fn Window.holds(self, day: Day) -> Bool { @first.number <= day.number <= @last.number }

pub spec fn Window.has_working_ends(self, days_off: DaysOff) -> Bool {
  @first.number <= @last.number
    and not days_off.has(@first.number)
    and not days_off.has(@last.number)
}

// The date of the latest certificate, by hive and hazard. An older one never does better.
pub type LastInspections = Map<(Name, Name), Day>

pub fn last_inspections(certificates: [Certificate]) -> LastInspections {
  // A certificate covers exactly the hives and the hazards that it lists.
  claim every key, date in result {
    any issued in certificates {
      issued.date == date and issued.hives.has(key.0) and issued.hazards.has(key.1)
    }
  }

  claim every issued in certificates {
    every hive in issued.hives {
      every hazard in issued.hazards {
        result.get((hive, hazard)) is some(date) and date >= issued.date
      }
    }
  }

  var dates = LastInspections()
  for issued in certificates {
    for hive in issued.hives {
      for hazard in issued.hazards {
        edit latest = dates.get_or_insert((hive, hazard), issued.date)
        latest = max(latest, issued.date)
      }
    }
  }

  dates
}

pub spec fn counts(rule: Rule, arrive: Day, had: Exposure) -> Bool {
  (had.source is :unrecorded or (had.source is :zone(zone) and zone.hazard == rule.hazard))
    and had.contact.number >= arrive.number - rule.look_back_days
}

// Whether a hive has, or can still get, a certificate that's dated from `earliest` to `latest`.
pub spec fn can_certify(earliest: Int, latest: Int, inspected: Day?, inspector: Inspector) -> Bool {
  (inspected is some(date) and earliest <= date.number <= latest)
    or any day in earliest..latest + 1 { inspector.is_free(day) }
}

// Whether this one exposure is enough for the rule to refuse a hive.
pub spec fn is_refused_for_exposure(
  rule: Rule,
  arrive: Day,
  had: Exposure,
  inspected: Day?,
  inspector: Inspector,
) -> Bool {
  counts(rule, arrive, had)
    and (rule.needs == :no_exposure
      or not can_certify(had.last.number + rule.wait_days + 1, arrive.number, inspected, inspector))
}

// Whether the rule asks every hive for a recent certificate, and this one can't have it.
pub spec fn is_uncertified(rule: Rule, arrive: Int, inspected: Day?, inspector: Inspector) -> Bool {
  rule.needs == :certificate
    and not can_certify(arrive - rule.look_back_days, arrive, inspected, inspector)
}

// Whether a hive with this history, which was last found free of the hazard on `inspected`, meets
// the rule.
pub spec fn admits(rule: Rule, arrive: Day, history: [Exposure], inspected: Day?) -> Bool {
  is_exposed = any had in history { counts(rule, arrive, had) }
  is_certified = inspected is some(date)
    and arrive.number - rule.look_back_days <= date.number <= arrive.number
    and every had in history {
      not counts(rule, arrive, had) or date.number > had.last.number + rule.wait_days
    }

  match rule.needs {
    :no_exposure => not is_exposed
    :certificate_if_exposed => not is_exposed or is_certified
    :certificate => is_certified
  }
}

// Whether the hive misses the rule, and would after any inspection that can be arranged.
pub spec fn is_refused_by_rule(
  rule: Rule,
  arrive: Day,
  history: [Exposure],
  inspected: Day?,
  inspector: Inspector,
) -> Bool {
  not admits(rule, arrive, history, inspected) and every day: Day {
    not (inspector.is_free(day.number) and admits(rule, arrive, history, day))
  }
}

// Returns none if the hive meets the rule.
pub fn shortfall(
  rule: Rule,
  arrive: Day,
  history: [Exposure],
  inspected: Day?,
  inspector: Inspector,
) -> Shortfall? {
  claim (result is none) == admits(rule, arrive, history, inspected)

  // A certificate never excuses a later exposure.
  claim every had in history {
    if counts(rule, arrive, had) and result is none { inspected is some(date) and date > had.last }
  }

  // A `no_exposure` rule is met just when its look-back has passed the exposure that's given.
  claim if result is some(short) and rule.needs == :no_exposure {
    short.exposure is some(had) and history.has(had) and every later: Day {
      later < arrive
        or admits(rule, later, history, inspected)
          == (later.number > had.contact.number + rule.look_back_days)
    }
  }

  // Under any other, only the wait after that exposure can spoil an inspection on arrival.
  claim if result is some(short) and rule.needs != :no_exposure {
    admits(rule, arrive, history, arrive)
      == not (short.exposure is some(had) and arrive.number <= had.last.number + rule.wait_days)
  }

  // The window's working days are just those, from today on, when an inspection would get the hive
  // in. It begins and ends with one.
  claim if result is some(short) {
    every day: Day {
      (short.inspect is some(window)
          and window.holds(day)
          and not inspector.days_off.has(day.number))
        == (inspector.is_free(day.number) and admits(rule, arrive, history, day))
    }
  }

  claim if result is some(short) and short.inspect is some(window) {
    window.has_working_ends(inspector.days_off)
  }

  counted = history.filter(had => is_counted(rule, arrive, had))
  if rule.needs == :no_exposure {
    // The look-back runs from the contact, however late the frames came.
    longest = try counted.max_by(had => (had.contact.number, had.last.number))
    return Shortfall { exposure: longest, inspect: none }
  }

  // The last exposure to reach the hive is the one whose wait ends last.
  exposure = counted.max_by(had => had.last.number)
  if exposure is none and rule.needs != :certificate { return none }

  var earliest = arrive.number - Int(rule.look_back_days)
  if exposure is some(had) { earliest = max(earliest, first_day_after_wait(rule, had)) }

  if inspected is some(date) and earliest <= date.number <= arrive.number { return none }

  Shortfall { exposure, inspect: free_days(inspector, earliest, arrive) }
}

// The number of the first day on which an inspection could excuse the exposure. The wait runs from
// the day that it last reached the hive, and may outrun the calendar.
internal fn first_day_after_wait(rule: Rule, had: Exposure) -> Int {
  had.last.number + Int(rule.wait_days) + 1
}

// From the first to the last of these days for which an inspection can be arranged, if any can.
fn free_days(inspector: Inspector, earliest: Int, latest: Day) -> Window? {
  last = try inspector.last_by(latest)
  if last.number < earliest { return none }
  Window { first: Day { number: inspector.first_from(earliest) }, last }
}

fn is_counted(rule: Rule, arrive: Day, had: Exposure) -> Bool {
  arrive.days_since(had.contact) <= rule.look_back_days and concerns(rule, had)
}

internal fn concerns(rule: Rule, had: Exposure) -> Bool {
  match had.source {
    :zone(zone) => zone.hazard == rule.hazard
    :unrecorded => true
  }
}
