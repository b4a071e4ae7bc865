part of clearance

proof fn answering_findings_is_enough(
  answer: Clearance,
  evidence: Evidence,
  itineraries: Itineraries,
) {
  require plans_for(answer.inspections, answer.travel_after_inspection, answer.stops)
  require every stop in answer.stops {
    every finding in stop.findings {
      any point in itineraries.of(finding.hive) { is_finding(finding, evidence, point) }
    }
  }

  require every hive in answer.travel_after_inspection {
    every point in itineraries.of(hive) {
      any stop in answer.stops { reports_misses(stop.findings, evidence, hive, point) }
    }
  }

  claim plans_visits(answer, evidence, itineraries)
}

proof fn entry_needs_an_excuse(
  certificates: [Certificate],
  evidence: Evidence,
  hive: Name,
  point: Checkpoint,
) {
  require may_enter(evidence, hive, point)
  require every key, date in evidence.inspected {
    any issued in certificates {
      issued.date == date and issued.hives.has(key.0) and issued.hazards.has(key.1)
    }
  }

  claim evidence.histories.of(hive) is some(past)
    and is_excused(certificates, hive, point.met(past), point)
}

proof fn exposure_ahead_holds_hive(
  answer: Clearance,
  evidence: Evidence,
  load: [Name],
  itineraries: Itineraries,
  hive: Name,
  point: Checkpoint,
  rule: Rule,
  day: Day,
) {
  require sorts_load(answer, evidence, load, itineraries),
    plans_visits(answer, evidence, itineraries)
  require load.has(hive), itineraries.of(hive).has(point), point.rules.has(rule)
  require every _, date in evidence.inspected { date <= day }
  require evidence.histories.of(hive) is not none
  require any had in point.picked_up {
    entry.counts(rule, point.stop.arrive, had) and had.last >= day
  }

  claim holds_hive(answer, hive, rule.hazard, day, point.stop.arrive)

  prove misses(evidence, hive, point, rule) and not may_enter(evidence, hive, point)
  prove every visit in answer.inspections {
    if gets_in(visit, evidence, hive, point, rule) {
      day < visit.window.first and visit.window.last <= point.stop.arrive
    }
  }
}
