// The library's main entry: decides whether a load may follow a route.
pub module

import ./apiary { Apiary, Invalid }
import ./calendar { Day }
import ./checkpoints { Checkpoint }
import ./entry { Window }
import ./exposure { Exposure }
import ./history { Histories }
import ./records { Name, Route, Rule }

pub type Verdict = clear | needs_inspection | refused

pub data Clearance {
  verdict: Verdict,

  // Each hive of the load is in one of these three.
  may_travel: List<Name>,
  travel_after_inspection: List<Name>,
  must_stay: List<Name>,
  stops: List<StopResult>,
}

// Each stop is judged as if the whole load had followed the route that far.
pub data StopResult {
  site: Name,
  region: Name,
  arrive: Day,
  verdict: Verdict,
  findings: List<Finding>,
}

// A rule that a hive doesn't meet. The last two fields are those of an entry.Shortfall.
pub data Finding { hive: Name, rule: Rule, exposure: Exposure?, inspect: Window? }

// What's known of the hives when they reach the first stop.
data Evidence { histories: Histories, inspected: Map<(Name, Name), Day>, today: Day }

pub fn decide(apiary: Apiary, route: Route) -> Clearance fails Invalid {
  apiary.check_route(route)
  evidence = Evidence {
    histories: Histories(apiary, route.stops[0].arrive),
    inspected: entry.last_inspections(apiary.records.certificates),
    today: apiary.records.as_of,
  }

  stops =
    checkpoints.along(apiary, route.stops).map(point => test_stop(evidence, route.load, point))
  sum_up(route.load, stops)
}

fn test_stop(evidence: Evidence, load: [Name], point: Checkpoint) -> StopResult {
  findings = load.flat_map(hive => test_hive(evidence, hive, point))
  StopResult {
    site: point.stop.site,
    region: point.region,
    arrive: point.stop.arrive,
    verdict: verdict_of(findings),
    findings,
  }
}

fn test_hive(evidence: Evidence, hive: Name, point: Checkpoint) -> List<Finding> {
  history = (evidence.histories.of(hive) else panic("the load was checked")) + point.picked_up
  point.rules.filter_map(rule => {
    inspected = evidence.inspected.get((hive, rule.hazard))
    short = try entry.shortfall(rule, point.stop.arrive, history, inspected, evidence.today)
    Finding { hive, rule, exposure: short.exposure, inspect: short.inspect }
  })
}

fn verdict_of(findings: [Finding]) -> Verdict {
  if findings.is_empty() { return :clear }
  if findings.any(finding => finding.inspect is none) { :refused } else { :needs_inspection }
}

fn sum_up(load: [Name], take stops: List<StopResult>) -> Clearance {
  findings = stops.flat_map(stop => stop.findings)
  held = Set.of(findings.map(finding => finding.hive))
  refused = Set.of(findings.filter(finding => finding.inspect is none).map(finding => finding.hive))
  Clearance {
    verdict: verdict_of(findings),
    may_travel: load.filter(hive => not held.has(hive)),
    travel_after_inspection: load.filter(hive => held.has(hive) and not refused.has(hive)),
    must_stay: load.filter(hive => refused.has(hive)),
    stops,
  }
}
