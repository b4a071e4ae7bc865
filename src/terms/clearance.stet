// The terms that clearance.stet's claims are stated in.
part of clearance

spec fn may_enter(evidence: Evidence, hive: Name, point: Checkpoint) -> Bool {
  evidence.histories.of(hive) is some(past) and every rule in point.rules {
    inspected = evidence.last_inspections.get((hive, rule.hazard))
    entry.admits(rule, point.stop.arrive, point.met(past), inspected)
  }
}

spec fn misses(evidence: Evidence, hive: Name, point: Checkpoint, rule: Rule) -> Bool {
  inspected = evidence.last_inspections.get((hive, rule.hazard))
  evidence.histories.of(hive) is some(past)
    and not entry.admits(rule, point.stop.arrive, point.met(past), inspected)
}

// Whether a certificate from `day` would meet the rule, even if it's a day off.
spec fn would_pass(
  evidence: Evidence,
  hive: Name,
  point: Checkpoint,
  rule: Rule,
  day: Day,
) -> Bool {
  evidence.histories.of(hive) is some(past)
    and entry.admits(rule, point.stop.arrive, point.met(past), day)
}

// Whether an inspection can still be arranged for `day`, and passing it would meet the rule.
spec fn would_help(
  evidence: Evidence,
  hive: Name,
  point: Checkpoint,
  rule: Rule,
  day: Day,
) -> Bool {
  evidence.inspector.is_free(day.number) and would_pass(evidence, hive, point, rule, day)
}

// Whether the hive misses one of the checkpoint's rules, and no inspection would help.
internal spec fn is_refused_at_checkpoint(
  evidence: Evidence,
  hive: Name,
  point: Checkpoint,
) -> Bool {
  any rule in point.rules {
    misses(evidence, hive, point, rule)
      and every day: Day { not would_help(evidence, hive, point, rule, day) }
  }
}

// Whether each hive that makes the stop at this position meets its rules.
spec fn lets_all_in(evidence: Evidence, load: [Name], itineraries: Itineraries, at: Int) -> Bool {
  opaque
  every hive in load {
    every point in itineraries.of(hive) { point.position != at or may_enter(evidence, hive, point) }
  }
}

// A hive may travel just when it meets every rule at each of its stops, and must stay just when it
// misses one that no inspection could help with. The load clears just when all of its hives may
// travel.
internal spec fn sorts_load(
  answer: Clearance,
  evidence: Evidence,
  load: [Name],
  itineraries: Itineraries,
) -> Bool {
  (every hive: Name {
    is_free = every point in itineraries.of(hive) { may_enter(evidence, hive, point) }
    is_refused = any point in itineraries.of(hive) {
      is_refused_at_checkpoint(evidence, hive, point)
    }

    answer.may_travel.has(hive) == (load.has(hive) and is_free)
      and answer.must_stay.has(hive) == (load.has(hive) and is_refused)
      and answer.travel_after_inspection.has(hive)
        == (load.has(hive) and not is_free and not is_refused)
  })
    and (answer.verdict == :refused) == (not answer.must_stay.is_empty())
    and (answer.verdict == :clear) == every hive in load { answer.may_travel.has(hive) }
}

// Whether the visit inspects the hive for the rule's hazard, and would help on any of its working
// days, which include the first and the last.
spec fn gets_in(
  visit: Inspection,
  evidence: Evidence,
  hive: Name,
  point: Checkpoint,
  rule: Rule,
) -> Bool {
  visit.hives.has(hive)
    and visit.hazard == rule.hazard
    and visit.window.has_working_ends(evidence.inspector.days_off)
    and every day: Day {
      not offers(visit.window, evidence, day) or would_help(evidence, hive, point, rule, day)
    }
}

spec fn offers(window: Window, evidence: Evidence, day: Day) -> Bool {
  window.holds(day) and not evidence.inspector.days_off.has(day.number)
}

// Each hive that may travel after inspection has a visit for every rule that it misses. A visit
// lists only such hives, and only for such a rule.
spec fn plans_visits(answer: Clearance, evidence: Evidence, itineraries: Itineraries) -> Bool {
  is_enough = every hive in answer.travel_after_inspection {
    every point in itineraries.of(hive) {
      every rule in point.rules {
        not misses(evidence, hive, point, rule)
          or any visit in answer.inspections { gets_in(visit, evidence, hive, point, rule) }
      }
    }
  }

  is_enough and every visit in answer.inspections {
    not visit.hives.is_empty() and every hive in visit.hives {
      answer.travel_after_inspection.has(hive) and any point in itineraries.of(hive) {
        any rule in point.rules {
          misses(evidence, hive, point, rule) and gets_in(visit, evidence, hive, point, rule)
        }
      }
    }
  }
}

// Whether each range of days in the answer begins and ends on a working day.
internal spec fn keeps_to_working_days(answer: Clearance, days_off: DaysOff) -> Bool {
  (every visit in answer.inspections { visit.window.has_working_ends(days_off) })
    and every stop in answer.stops {
      every finding in stop.findings {
        if finding.inspect is some(window) { window.has_working_ends(days_off) }
      }
    }
}

// Whether each exposure that the stop counts was followed, after the wait, by a certificate.
spec fn is_excused(
  certificates: [Certificate],
  hive: Name,
  history: [Exposure],
  point: Checkpoint,
) -> Bool {
  every rule in point.rules {
    every had in history {
      not entry.counts(rule, point.stop.arrive, had) or any issued in certificates {
        rule.needs != :no_exposure
          and issued.hives.has(hive)
          and issued.hazards.has(rule.hazard)
          and issued.date.number > had.last.number + rule.wait_days
      }
    }
  }
}

// Whether a hive that made these stops stood in a zone for the hazard at one of them on `day`.
spec fn stood_in_zone(apiary: Apiary, made: [Stop], end: Day, hazard: Name, day: Day) -> Bool {
  any at in 0..made.size {
    any zone in apiary.records.zones {
      zone.hazard == hazard
        and exposure.is_inside(checkpoints.stay_at(apiary, made, at, end), zone, day)
    }
  }
}

// Whether the hive is held for each day in a zone that's within a later stop's look-back.
spec fn heeds_earlier_stops(answer: Clearance, apiary: Apiary, hive: Name, made: [Stop]) -> Bool {
  opaque
  every later, stop in made {
    apiary.region_at(stop.site) is some(region) and every rule in region.rules {
      every day: Day {
        if day.number >= stop.arrive.number - rule.look_back_days
            and stood_in_zone(apiary, made[..later], stop.arrive, rule.hazard, day) {
          holds_hive(answer, hive, rule.hazard, day, stop.arrive)
        }
      }
    }
  }
}

// Whether no inspection could get a hive into `stop` after it made just these stops, because of
// what it met before it set out, or of a day that it stood in a zone since, or because it can't
// have a certificate that every hive needs. This is `is_refused_at_checkpoint`, but in terms of
// the route itself, with no checkpoint.
internal spec fn is_refused_after_stops(
  apiary: Apiary,
  evidence: Evidence,
  hive: Name,
  made: [Stop],
  stop: Stop,
) -> Bool {
  opaque
  at_home = exposure.met_by(evidence.histories.past(hive), checkpoints.set_out_on(made, stop))
  inspector = evidence.inspector
  apiary.region_at(stop.site) is some(region) and any rule in region.rules {
    inspected = evidence.last_inspections.get((hive, rule.hazard))
    entry.is_uncertified(rule, stop.arrive.number, inspected, inspector)
      or (any had in at_home {
        entry.is_refused_for_exposure(rule, stop.arrive, had, inspected, inspector)
      })
      or any day: Day {
        stood_in_zone(apiary, made, stop.arrive, rule.hazard, day)
          and is_too_recent(rule, stop.arrive, day, inspected, inspector)
      }
  }
}

spec fn is_too_recent(
  rule: Rule,
  arrive: Day,
  day: Day,
  inspected: Day?,
  inspector: Inspector,
) -> Bool {
  arrive.number <= day.number + rule.look_back_days
    and (rule.needs == :no_exposure
      or not entry.can_certify(
        day.number + rule.wait_days + 1,
        arrive.number,
        inspected,
        inspector,
      ))
}

spec fn holds_hive(answer: Clearance, hive: Name, hazard: Name, exposed: Day, arrive: Day) -> Bool {
  not answer.may_travel.has(hive)
    and (answer.must_stay.has(hive) or any visit in answer.inspections {
      visit.hives.has(hive)
        and visit.hazard == hazard
        and exposed < visit.window.first <= visit.window.last <= arrive
    })
}

// Whether the hive misses the rule, and is offered just the days when an inspection would help.
spec fn is_finding(finding: Finding, evidence: Evidence, point: Checkpoint) -> Bool {
  point.rules.has(finding.rule)
    and misses(evidence, finding.hive, point, finding.rule)
    and (if finding.inspect is some(window) {
      window.has_working_ends(evidence.inspector.days_off)
    } else {
      true
    })
    and every day: Day {
      (finding.inspect is some(window) and offers(window, evidence, day))
        == would_help(evidence, finding.hive, point, finding.rule, day)
    }
}

spec fn reports_misses(
  findings: [Finding],
  evidence: Evidence,
  hive: Name,
  point: Checkpoint,
) -> Bool {
  every rule in point.rules {
    not misses(evidence, hive, point, rule) or any finding in findings {
      finding.hive == hive and finding.rule == rule and is_finding(finding, evidence, point)
    }
  }
}

// Whether there's an inspection for each rule that the hive misses, and for no other.
internal spec fn are_inspections_for(
  findings: [Finding],
  evidence: Evidence,
  hive: Name,
  point: Checkpoint,
) -> Bool {
  evidence.histories.of(hive) is not none
    and reports_misses(findings, evidence, hive, point)
    and every finding in findings {
      finding.hive == hive and finding.inspect is not none and is_finding(finding, evidence, point)
    }
}

// Whether each finding is true of a hive of the load, and is listed under that stop.
spec fn has_only_true_findings(
  by_stop: [List<Finding>],
  evidence: Evidence,
  load: [Name],
  itineraries: Itineraries,
) -> Bool {
  opaque
  every at, findings in by_stop {
    every finding in findings {
      load.has(finding.hive) and any point in itineraries.of(finding.hive) {
        point.position == at and is_finding(finding, evidence, point)
      }
    }
  }
}

spec fn is_reported(
  by_stop: [List<Finding>],
  evidence: Evidence,
  hive: Name,
  point: Checkpoint,
) -> Bool {
  opaque
  evidence.histories.of(hive) is not none
    and point.position < by_stop.size
    and reports_misses(by_stop[point.position], evidence, hive, point)
}

spec fn answers(visit: Inspection, finding: Finding) -> Bool {
  finding.inspect is some(window)
    and inspections.meets(visit, Need { hive: finding.hive, hazard: finding.rule.hazard, window })
}

spec fn has_ends_of_findings(window: Window, stops: [StopResult]) -> Bool {
  (any stop in stops {
    any finding in stop.findings { finding.inspect is some(days) and days.first == window.first }
  })
    and any stop in stops {
      any finding in stop.findings { finding.inspect is some(days) and days.last == window.last }
    }
}

// Whether the visits answer every finding against these hives, and are for nothing else.
spec fn plans_for(visits: [Inspection], hives: [Name], stops: [StopResult]) -> Bool {
  is_enough = every stop in stops {
    every finding in stop.findings {
      not hives.has(finding.hive) or any visit in visits { answers(visit, finding) }
    }
  }

  is_enough and every visit in visits {
    not visit.hives.is_empty() and every hive in visit.hives {
      hives.has(hive) and any stop in stops {
        any finding in stop.findings { finding.hive == hive and answers(visit, finding) }
      }
    }
  }
}
