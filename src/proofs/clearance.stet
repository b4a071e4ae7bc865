part of clearance

proof fn answering_findings_is_enough(answer: Clearance, evidence: Evidence, points: [Checkpoint]) {
  require plans_for(answer.inspections, answer.travel_after_inspection, answer.stops)
  require answer.stops.size == points.size
  require every at, stop in answer.stops {
    (every finding in stop.findings { is_finding(finding, evidence, points[at]) })
      and every hive in answer.travel_after_inspection {
        reports_misses(stop.findings, evidence, hive, points[at])
      }
  }

  claim plans_visits(answer, evidence, points)

  prove every at, stop in answer.stops {
    every finding in stop.findings {
      every visit in answer.inspections {
        if answers(visit, finding) {
          gets_in(visit, evidence, finding.hive, points[at], finding.rule)
        }
      }
    }
  }

  prove every hive in answer.travel_after_inspection {
    every at, point in points {
      every rule in point.rules {
        if misses(evidence, hive, point, rule) {
          any visit in answer.inspections { gets_in(visit, evidence, hive, point, rule) }
        }
      }
    }
  } by {
    prove any finding in answer.stops[at].findings { finding.hive == hive and finding.rule == rule }
  }
}
