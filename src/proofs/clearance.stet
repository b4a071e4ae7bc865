part of clearance

proof fn answering_findings_is_enough(answer: Clearance, evidence: Evidence, points: [Checkpoint]) {
  require plans_for(answer.inspections, answer.travel_after_inspection, answer.stops)
  require answer.stops.size == points.size
  require every at, stop in answer.stops {
    (every finding in stop.findings { is_finding(finding, evidence, points[at]) })
      and every hive in answer.travel_after_inspection {
        reports_misses(stop.findings, evidence, hive, points[at])
      }
  }

  claim plans_visits(answer, evidence, points)

  prove every at, stop in answer.stops {
    every finding in stop.findings {
      every visit in answer.inspections {
        if answers(visit, finding) {
          gets_in(visit, evidence, finding.hive, points[at], finding.rule)
        }
      }
    }
  }
}

proof fn entry_needs_an_excuse(
  certificates: [Certificate],
  evidence: Evidence,
  hive: Name,
  point: Checkpoint,
) {
  require may_enter(evidence, hive, point)
  require every key, date in evidence.inspected {
    any issued in certificates {
      issued.date == date and issued.hives.has(key.0) and issued.hazards.has(key.1)
    }
  }

  claim evidence.histories.of(hive) is some(past)
    and is_excused(certificates, hive, point.met(past), point)
}

proof fn exposure_ahead_holds_load(
  answer: Clearance,
  evidence: Evidence,
  load: [Name],
  points: [Checkpoint],
  point: Checkpoint,
  rule: Rule,
  day: Day,
) {
  require sorts_load(answer, evidence, load, points), plans_visits(answer, evidence, points)
  require points.has(point), point.rules.has(rule)
  require every _, date in evidence.inspected { date <= day }
  require every hive in load { evidence.histories.of(hive) is not none }
  require any had in point.picked_up {
    entry.counts(rule, point.stop.arrive, had) and had.last >= day
  }

  claim holds_load(answer, rule.hazard, day, point.stop.arrive)

  prove every hive in load {
    misses(evidence, hive, point, rule) and not may_enter(evidence, hive, point)
  }

  prove every hive in answer.may_travel { load.has(hive) and may_enter(evidence, hive, point) }
  prove every hive in load {
    every visit in answer.inspections {
      if gets_in(visit, evidence, hive, point, rule) {
        day < visit.window.first and visit.window.last <= point.stop.arrive
      }
    }
  }
}
