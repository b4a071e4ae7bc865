// The terms that clearance.stet's claims are stated in.
part of clearance

spec fn may_enter(evidence: Evidence, hive: Name, point: Checkpoint) -> Bool {
  evidence.histories.of(hive) is some(past) and every rule in point.rules {
    inspected = evidence.inspected.get((hive, rule.hazard))
    entry.admits(rule, point.stop.arrive, point.met(past), inspected)
  }
}

spec fn misses(evidence: Evidence, hive: Name, point: Checkpoint, rule: Rule) -> Bool {
  inspected = evidence.inspected.get((hive, rule.hazard))
  evidence.histories.of(hive) is some(past)
    and not entry.admits(rule, point.stop.arrive, point.met(past), inspected)
}

// Whether an inspection can still be arranged for `day`, and passing it would meet the rule.
spec fn would_help(
  evidence: Evidence,
  hive: Name,
  point: Checkpoint,
  rule: Rule,
  day: Day,
) -> Bool {
  evidence.histories.of(hive) is some(past)
    and day >= evidence.today
    and entry.admits(rule, point.stop.arrive, point.met(past), day)
}

spec fn is_barred(evidence: Evidence, hive: Name, point: Checkpoint) -> Bool {
  any rule in point.rules {
    misses(evidence, hive, point, rule)
      and every day: Day { not would_help(evidence, hive, point, rule, day) }
  }
}

// A hive may travel just when it meets every rule at each of its stops, and must stay just when it
// misses one that no inspection could help with. The load clears just when all of its hives may
// travel.
spec fn sorts_load(
  answer: Clearance,
  evidence: Evidence,
  load: [Name],
  itineraries: Itineraries,
) -> Bool {
  (every hive: Name {
    is_free = every point in itineraries.of(hive) { may_enter(evidence, hive, point) }
    is_refused = any point in itineraries.of(hive) { is_barred(evidence, hive, point) }
    answer.may_travel.has(hive) == (load.has(hive) and is_free)
      and answer.must_stay.has(hive) == (load.has(hive) and is_refused)
      and answer.travel_after_inspection.has(hive)
        == (load.has(hive) and not is_free and not is_refused)
  })
    and (answer.verdict == :refused) == (not answer.must_stay.is_empty())
    and (answer.verdict == :clear) == every hive in load { answer.may_travel.has(hive) }
}

// Whether the visit inspects the hive for the rule's hazard, and would help on any of its days.
spec fn gets_in(
  visit: Inspection,
  evidence: Evidence,
  hive: Name,
  point: Checkpoint,
  rule: Rule,
) -> Bool {
  visit.hives.has(hive)
    and visit.hazard == rule.hazard
    and visit.window.first <= visit.window.last
    and every day: Day {
      not visit.window.holds(day) or would_help(evidence, hive, point, rule, day)
    }
}

// Each hive that may travel after inspection has a visit for every rule that it misses. A visit
// lists only such hives, and only for such a rule.
spec fn plans_visits(answer: Clearance, evidence: Evidence, itineraries: Itineraries) -> Bool {
  is_enough = every hive in answer.travel_after_inspection {
    every point in itineraries.of(hive) {
      every rule in point.rules {
        not misses(evidence, hive, point, rule)
          or any visit in answer.inspections { gets_in(visit, evidence, hive, point, rule) }
      }
    }
  }

  is_enough and every visit in answer.inspections {
    not visit.hives.is_empty() and every hive in visit.hives {
      answer.travel_after_inspection.has(hive) and any point in itineraries.of(hive) {
        any rule in point.rules {
          misses(evidence, hive, point, rule) and gets_in(visit, evidence, hive, point, rule)
        }
      }
    }
  }
}

// Whether each exposure that the stop counts was followed, after the wait, by a certificate.
spec fn is_excused(
  certificates: [Certificate],
  hive: Name,
  history: [Exposure],
  point: Checkpoint,
) -> Bool {
  every rule in point.rules {
    every had in history {
      not entry.counts(rule, point.stop.arrive, had) or any issued in certificates {
        rule.needs != :no_exposure
          and issued.hives.has(hive)
          and issued.hazards.has(rule.hazard)
          and issued.date.number > had.last.number + rule.wait_days
      }
    }
  }
}

// Whether an earlier stop is in a zone for the rule's hazard on `day`, within the rule's look-back.
spec fn spoils_entry(
  points: [Checkpoint],
  later: Int,
  zones: [Zone],
  rule: Rule,
  day: Day,
) -> Bool {
  0 <= later < points.size
    and day.number >= points[later].stop.arrive.number - rule.look_back_days
    and any at in 0..later {
      stay = points[at].stay_until(points[at + 1].stop.arrive)
      any zone in zones {
        zone.hazard == rule.hazard and exposure.is_inside(stay, zone, day)
      }
    }
}

spec fn holds_hive(answer: Clearance, hive: Name, hazard: Name, exposed: Day, arrive: Day) -> Bool {
  not answer.may_travel.has(hive)
    and (answer.must_stay.has(hive) or any visit in answer.inspections {
      visit.hives.has(hive)
        and visit.hazard == hazard
        and exposed < visit.window.first <= visit.window.last <= arrive
    })
}

// Whether the hive misses the rule, and is offered just the days when an inspection would help.
spec fn is_finding(finding: Finding, evidence: Evidence, point: Checkpoint) -> Bool {
  point.rules.has(finding.rule)
    and misses(evidence, finding.hive, point, finding.rule)
    and (if finding.inspect is some(window) { window.first <= window.last } else { true })
    and every day: Day {
      (finding.inspect is some(window) and window.holds(day))
        == would_help(evidence, finding.hive, point, finding.rule, day)
    }
}

spec fn reports_misses(
  findings: [Finding],
  evidence: Evidence,
  hive: Name,
  point: Checkpoint,
) -> Bool {
  every rule in point.rules {
    not misses(evidence, hive, point, rule)
      or any finding in findings { finding.hive == hive and finding.rule == rule }
  }
}

spec fn answers(visit: Inspection, finding: Finding) -> Bool {
  finding.inspect is some(window)
    and inspections.meets(visit, Need { hive: finding.hive, hazard: finding.rule.hazard, window })
}

// Whether the visits answer every finding against these hives, and are for nothing else.
spec fn plans_for(visits: [Inspection], hives: [Name], stops: [StopResult]) -> Bool {
  is_enough = every stop in stops {
    every finding in stop.findings {
      not hives.has(finding.hive) or any visit in visits { answers(visit, finding) }
    }
  }

  is_enough and every visit in visits {
    not visit.hives.is_empty() and every hive in visit.hives {
      hives.has(hive) and any stop in stops {
        any finding in stop.findings { finding.hive == hive and answers(visit, finding) }
      }
    }
  }
}
