// The library's main entry: decides whether a load may follow a route.
pub module

part terms/clearance, proofs/clearance

import json { Json }
import ./apiary { Apiary, Invalid }
import ./calendar { Day }
import ./checkpoints { Checkpoint }
import ./entry { Window }
import ./exposure { Exposure }
import ./history { Histories }
import ./inspections { Inspection, Need }
import ./records { Certificate, Name, Route, Rule, Zone }

pub type Verdict = clear | needs_inspection | refused

pub data Clearance {
  verdict: Verdict,

  // Each hive of the load is in one of these three.
  may_travel: List<Name>,
  travel_after_inspection: List<Name>,
  must_stay: List<Name>,
  inspections: List<Inspection>,  // For the hives in `travel_after_inspection`.
  stops: List<StopResult>,
}

// Each stop is judged as if the whole load had followed the route that far.
pub data StopResult {
  site: Name,
  region: Name,
  arrive: Day,
  verdict: Verdict,
  findings: List<Finding>,
}

// A rule that a hive doesn't meet. The last two fields are those of an entry.Shortfall.
pub data Finding { hive: Name, rule: Rule, exposure: Exposure?, inspect: Window? }

pub Clearance is Json

// What the records say of the hives, whatever the route.
data Evidence {
  histories: Histories,  // As if each hive stayed for good where its records leave it.
  inspected: Map<(Name, Name), Day>,
  today: Day,
}

fn Evidence.new(apiary: Apiary) -> Evidence {
  claim identical(result.histories, Histories(apiary, calendar.last_day))
  claim identical(result.inspected, entry.last_inspections(apiary.records.certificates))
  claim result.today == apiary.records.as_of

  Evidence {
    histories: Histories(apiary, calendar.last_day),
    inspected: entry.last_inspections(apiary.records.certificates),
    today: apiary.records.as_of,
  }
}

pub fn decide(apiary: Apiary, route: Route) -> Clearance fails Invalid {
  // Where a region asks for certificates, no hive gets in on one that doesn't list it.
  claim if succeeds {
    every hive in result.may_travel {
      every stop in route.stops {
        if apiary.region_of(stop.site) returns region {
          every rule in region.rules {
            rule.needs != :certificate or any issued in apiary.records.certificates {
              issued.hives.has(hive) and issued.hazards.has(rule.hazard)
            }
          }
        }
      }
    }
  }

  claim if succeeds and result.verdict == :clear { result.may_travel == route.load }

  // The answer is right for the hives' histories up to the first stop, the certificates on record,
  // and what the load picks up on the way.
  claim if succeeds {
    known = Evidence(apiary)
    gates = checkpoints.along(apiary, route.stops)
    sorts_load(result, known, route.load, gates) and plans_visits(result, known, gates)
  }

  // A hive with an exposure that counts travels only on its own certificate, dated after it.
  claim if succeeds {
    histories = Histories(apiary, calendar.last_day)
    gates = checkpoints.along(apiary, route.stops)
    every hive in result.may_travel {
      histories.of(hive) is some(past) and every gate in gates {
        is_excused(apiary.records.certificates, hive, gate.met(past), gate)
      }
    }
  }

  // If the load stands in a zone within a later stop's look-back, no hive may go as it is, and
  // those that go at all are inspected between that day and the later stop.
  claim if succeeds {
    gates = checkpoints.along(apiary, route.stops)
    every later, gate in gates {
      every rule in gate.rules {
        every day: Day {
          if spoils_entry(gates, later, apiary.records.zones, rule, day) {
            holds_load(result, rule.hazard, day, gate.stop.arrive)
          }
        }
      }
    }
  }

  apiary.check_route(route)
  evidence = Evidence(apiary)
  points = checkpoints.along(apiary, route.stops)
  clearance = judge(evidence, route.load, points)
  prove every hive in clearance.may_travel {
    every at, stop in route.stops {
      may_enter(evidence, hive, points[at])
        and points[at].rules == apiary.region_of(stop.site).rules
    }
  }

  prove every hive in clearance.may_travel {
    every stop in route.stops {
      every rule in apiary.region_of(stop.site).rules {
        rule.needs != :certificate or evidence.inspected.has((hive, rule.hazard))
      }
    }
  }

  prove every hive in clearance.may_travel {
    every point in points {
      evidence.histories.of(hive) is some(past)
        and is_excused(apiary.records.certificates, hive, point.met(past), point)
    }
  } by {
    entry_needs_an_excuse(apiary.records.certificates, evidence, hive, point)
  }

  prove every _, date in evidence.inspected { date <= evidence.today }
  prove every later, point in points {
    every rule in point.rules {
      every day: Day {
        if spoils_entry(points, later, apiary.records.zones, rule, day) {
          holds_load(clearance, rule.hazard, day, point.stop.arrive)
        }
      }
    }
  } by {
    exposure_ahead_holds_load(clearance, evidence, route.load, points, point, rule, day)
  }

  clearance
}

fn judge(evidence: Evidence, load: [Name], points: [Checkpoint]) -> Clearance {
  claim sorts_load(result, evidence, load, points)
  claim plans_visits(result, evidence, points)
  claim points.is_empty() or every hive in load { evidence.histories.of(hive) is not none }
  claim if result.verdict == :clear { result.may_travel == load }

  stops = points.map(point => test_stop(evidence, load, point))
  clearance = sum_up(load, stops)
  prove every hive in load {
    every at, point in points {
      is_barred(evidence, hive, point) == any finding in clearance.stops[at].findings {
        finding.hive == hive and finding.inspect is none
      }
    }
  }

  prove every hive in load {
    clearance.must_stay.has(hive) == any point in points { is_barred(evidence, hive, point) }
  }

  proof answering_findings_is_enough(clearance, evidence, points)
  clearance
}

fn test_stop(evidence: Evidence, load: [Name], point: Checkpoint) -> StopResult {
  claim every finding in result.findings { load.has(finding.hive) }
  claim every hive in load {
    may_enter(evidence, hive, point) == every finding in result.findings { finding.hive != hive }
  }

  claim (result.verdict == :clear) == every hive in load { may_enter(evidence, hive, point) }

  claim every finding in result.findings { is_finding(finding, evidence, point) }
  claim every hive in load { reports_misses(result.findings, evidence, hive, point) }
  claim every hive in load {
    is_barred(evidence, hive, point)
      == any finding in result.findings { finding.hive == hive and finding.inspect is none }
  }

  findings = load.flat_map(hive => test_hive(evidence, hive, point))

  // Each hive's findings are all among the stop's.
  prove every hive in load {
    every finding in test_hive(evidence, hive, point) { findings.has(finding) }
  }

  StopResult {
    site: point.stop.site,
    region: point.region,
    arrive: point.stop.arrive,
    verdict: verdict_of(findings),
    findings,
  }
}

fn test_hive(evidence: Evidence, hive: Name, point: Checkpoint) -> List<Finding> {
  claim result.is_empty() == may_enter(evidence, hive, point)
  claim every finding in result {
    finding.hive == hive and is_finding(finding, evidence, point)
  }

  claim reports_misses(result, evidence, hive, point)

  history = point.history(evidence.histories.of(hive) else panic("the load was checked"))
  point.rules.filter_map(rule => {
    inspected = evidence.inspected.get((hive, rule.hazard))
    short = try entry.shortfall(rule, point.stop.arrive, history, inspected, evidence.today)
    Finding { hive, rule, exposure: short.exposure, inspect: short.inspect }
  })
}

fn verdict_of(findings: [Finding]) -> Verdict {
  if findings.is_empty() { return :clear }
  if findings.any(finding => finding.inspect is none) { :refused } else { :needs_inspection }
}

fn sum_up(load: [Name], take stops: List<StopResult>) -> Clearance {
  proved require every stop in stops {
    every finding in stop.findings { load.has(finding.hive) }
  }

  claim every hive in load {
    result.may_travel.has(hive) == every stop in old stops {
      every finding in stop.findings { finding.hive != hive }
    }
  }

  claim every hive in load {
    result.must_stay.has(hive) == any stop in old stops {
      any finding in stop.findings { finding.hive == hive and finding.inspect is none }
    }
  }

  claim every hive in load {
    result.travel_after_inspection.has(hive)
      == not (result.may_travel.has(hive) or result.must_stay.has(hive))
  }

  claim (result.verdict == :clear) == every stop in old stops { stop.findings.is_empty() }

  claim (result.verdict == :refused) == not result.must_stay.is_empty()
  claim every hive in result.may_travel + result.travel_after_inspection + result.must_stay {
    load.has(hive)
  }

  claim result.stops == old stops
  claim plans_for(result.inspections, result.travel_after_inspection, old stops)

  held = hives_where(stops, _ => true)
  refused = hives_where(stops, finding => finding.inspect is none)
  Clearance {
    verdict: verdict_of(stops.flat_map(stop => stop.findings)),
    may_travel: load.filter(hive => not held.has(hive)),
    travel_after_inspection: load.filter(hive => held.has(hive) and not refused.has(hive)),
    must_stay: load.filter(hive => refused.has(hive)),
    inspections: inspections.plan(needs_of(stops, refused)),
    stops,
  }
}

// A hive that's refused at any stop stays at home, so there's no use in inspecting it.
fn needs_of(stops: [StopResult], refused: Set<Name>) -> List<Need> {
  claim every stop in stops {
    every finding in stop.findings {
      if finding.inspect is some(window) and not refused.has(finding.hive) {
        result.has(Need { hive: finding.hive, hazard: finding.rule.hazard, window })
      }
    }
  }

  claim every need in result {
    not refused.has(need.hive) and any stop in stops {
      any finding in stop.findings {
        finding.hive == need.hive
          and finding.rule.hazard == need.hazard
          and finding.inspect == need.window
      }
    }
  }

  var needs = List<Need>()
  for stop in stops {
    for finding in stop.findings {
      if finding.inspect is some(window) and not refused.has(finding.hive) {
        needs.push(Need { hive: finding.hive, hazard: finding.rule.hazard, window })
      }
    }
  }

  needs
}

fn hives_where(stops: [StopResult], is_wanted: pure fn(Finding) -> Bool) -> Set<Name> {
  claim every stop in stops {
    every finding in stop.findings { not is_wanted(finding) or result.has(finding.hive) }
  }

  claim every hive in result {
    any stop in stops {
      any finding in stop.findings { finding.hive == hive and is_wanted(finding) }
    }
  }

  var hives = Set<Name>()
  for stop in stops {
    for finding in stop.findings {
      if is_wanted(finding) { hives.add(finding.hive) }
    }
  }

  hives
}
