// The library's main entry: decides whether a load may follow a route.
pub module

part terms/clearance, proofs/clearance

import json { Json }
import ./apiary { Apiary, Invalid }
import ./calendar { Day }
import ./checkpoints { Checkpoint, Itineraries }
import ./entry { LastInspections, Window }
import ./exposure { Exposure }
import ./history { Histories }
import ./inspections { Inspection, Need }
import ./inspector { Inspector }
import ./open_day { Applicant }
import ./records { Certificate, DaysOff, Name, Route, Rule, Stop, stops_of }

pub type Verdict = clear | needs_inspection | refused

pub data Clearance {
  verdict: Verdict,

  // Each hive of the load is in one of these three.
  may_travel: List<Name>,
  travel_after_inspection: List<Name>,
  must_stay: List<Name>,
  inspections: List<Inspection>,  // For the hives in `travel_after_inspection`.
  stops: List<StopResult>,
}

// Each stop is judged as if its hives had made all of their earlier stops.
pub data StopResult {
  site: Name,
  region: Name,
  arrive: Day,
  hives: List<Name>?,  // In the load's order, if the stop lists them.
  verdict: Verdict,
  findings: List<Finding>,
}

// A rule that a hive doesn't meet. `exposure` and `inspect` are those of an entry.Shortfall.
pub data Finding { hive: Name, rule: Rule, exposure: Exposure?, inspect: Window? }

pub Clearance is Json
pub Finding is Json

// Saving an answer loses nothing.
claim every answer: Clearance { json.try_decode<Clearance>(json.encode(answer)) == answer }

// Whether even an inspection on the day of arrival would come too soon after the exposure.
pub fn Finding.is_too_soon(self, arrive: Day) -> Bool {
  @exposure is some(had) and arrive.number < entry.first_day_after_wait(@rule, had)
}

// What the records say of the hives, whatever the route.
internal data Evidence {
  histories: Histories,  // As if each hive stayed for good where its records leave it.
  last_inspections: LastInspections,
  inspector: Inspector,
}

internal fn Evidence.new(apiary: Apiary) -> Evidence {
  claim identical(result.histories, Histories(apiary, calendar.last_day))
  claim identical(result.last_inspections, entry.last_inspections(apiary.records.certificates))
  claim result.inspector.today == apiary.records.as_of
  claim result.inspector.days_off == apiary.records.days_off

  Evidence {
    histories: Histories(apiary, calendar.last_day),
    last_inspections: entry.last_inspections(apiary.records.certificates),
    inspector: Inspector(apiary.records.as_of, apiary.records.days_off),
  }
}

internal fn Evidence.history_at(self, hive: Name, point: Checkpoint) -> List<Exposure> {
  claim @histories.of(hive) is some(past) and result == point.met(past)

  point.history(@histories.of(hive) else panic("the load was validated"))
}

internal fn Evidence.applicant(self, hive: Name, point: Checkpoint) -> Applicant {
  Applicant { hive, rules: point.rules, last_inspections: @last_inspections, inspector: @inspector }
}

pub fn decide(apiary: Apiary, route: Route) -> Clearance fails Invalid {
  // Where a region asks for certificates, no hive gets in on one that doesn't list it.
  claim if succeeds {
    every hive in result.may_travel {
      every stop in route.stops {
        if stop.takes(hive) and apiary.region_of(stop.site) returns region {
          every rule in region.rules {
            rule.needs != :certificate or any issued in apiary.records.certificates {
              issued.hives.has(hive) and issued.hazards.has(rule.hazard)
            }
          }
        }
      }
    }
  }

  claim if succeeds and result.verdict == :clear { result.may_travel == route.load }

  // Every range of days for an inspection begins and ends on a working day.
  claim if succeeds { keeps_to_working_days(result, apiary.records.days_off) }

  // The answer is right for each hive's history up to its first stop, the certificates on record,
  // and what it picks up at its own stops.
  claim if succeeds {
    known = Evidence(apiary)
    gates = Itineraries(apiary, route)
    sorts_load(result, known, route.load, gates) and plans_visits(result, known, gates)
  }

  // A hive with an exposure that counts travels only on its own certificate, dated after it.
  claim if succeeds {
    histories = Histories(apiary, calendar.last_day)
    gates = Itineraries(apiary, route)
    every hive in result.may_travel {
      histories.of(hive) is some(past) and every gate in gates.of(hive) {
        is_excused(apiary.records.certificates, hive, gate.met(past), gate)
      }
    }
  }

  // If a hive stands in a zone within the look-back of one of its later stops, it may not go as it
  // is, and if it goes at all, it's inspected between that day and the later stop.
  claim if succeeds {
    every hive in route.load {
      heeds_earlier_stops(result, apiary, hive, stops_of(hive, route.stops))
    }
  }

  apiary.validate_route(route)
  evidence = Evidence(apiary)
  itineraries = Itineraries(apiary, route)
  clearance = judge(apiary, evidence, route, itineraries)
  prove every hive in clearance.may_travel {
    every stop in route.stops {
      if stop.takes(hive) and apiary.region_at(stop.site) is some(region) {
        every rule in region.rules {
          rule.needs != :certificate or evidence.last_inspections.has((hive, rule.hazard))
        }
      }
    }
  } by {
    prove checkpoints.is_itinerary(itineraries.of(hive), apiary, hive, route.stops)
    prove every point in itineraries.of(hive) {
      point.has_its_rules(apiary) and may_enter(evidence, hive, point)
    }

    prove not stop.takes(hive) or any point in itineraries.of(hive) { point.stop.site == stop.site }
  }

  prove every hive in clearance.may_travel {
    every point in itineraries.of(hive) {
      evidence.histories.of(hive) is some(past)
        and is_excused(apiary.records.certificates, hive, point.met(past), point)
    }
  } by {
    entry_needs_an_excuse(apiary.records.certificates, evidence, hive, point)
  }

  prove every hive in route.load {
    heeds_earlier_stops(clearance, apiary, hive, stops_of(hive, route.stops))
  } by {
    earlier_stops_are_heeded(clearance, apiary, evidence, route, itineraries, hive)
  }

  clearance
}

// Decides on a route that has been validated.
internal fn judge(
  apiary: Apiary,
  evidence: Evidence,
  route: Route,
  itineraries: Itineraries,
) -> Clearance {
  claim sorts_load(result, evidence, route.load, itineraries)
  claim plans_visits(result, evidence, itineraries)
  claim keeps_to_working_days(result, evidence.inspector.days_off)
  claim if result.verdict == :clear { result.may_travel == route.load }
  claim every hive in route.load {
    itineraries.of(hive).is_empty() or evidence.histories.of(hive) is not none
  }

  claim every at, stop in result.stops {
    (stop.verdict == :clear) == lets_all_in(evidence, route.load, itineraries, at)
  }

  by_stop = test_load(evidence, route, itineraries)
  spec found = by_stop
  var stops = List<StopResult>()
  for at, findings in take by_stop {
    stop = route.stops[at]
    stops.push(StopResult {
      site: stop.site,
      region: apiary.region_of(stop.site).id,
      arrive: stop.arrive,
      hives: if stop.hives is none { none } else { route.hives_at(stop) },
      verdict: verdict_of(findings),
      findings,
    })
  }

  clearance = sum_up(route.load, stops)
  proof findings_sort_load(clearance, found, evidence, route.load, itineraries)
  proof visits_have_working_ends(clearance, evidence, itineraries)
  proof answering_findings_is_enough(clearance, evidence, itineraries)
  prove every at, findings in found {
    findings.is_empty() == lets_all_in(evidence, route.load, itineraries, at)
  } by {
    no_findings_means_all_enter(found, evidence, route.load, itineraries, at)
  }

  clearance
}

// Returns the findings at each stop, in the load's order.
fn test_load(evidence: Evidence, route: Route, itineraries: Itineraries) -> List<List<Finding>> {
  claim has_only_true_findings(result, evidence, route.load, itineraries)
  claim every hive in route.load {
    every point in itineraries.of(hive) { is_reported(result, evidence, hive, point) }
  }

  var by_stop = List.filled(route.stops.size, List<Finding>())
  for at, hive in route.load {
    invariant has_only_true_findings(by_stop, evidence, route.load, itineraries)
    invariant every done in route.load[..at] {
      every point in itineraries.of(done) { is_reported(by_stop, evidence, done, point) }
    }

    for nth, point in itineraries.of(hive) {
      invariant has_only_true_findings(by_stop, evidence, route.load, itineraries)
      invariant every done in route.load[..at] {
        every passed in itineraries.of(done) { is_reported(by_stop, evidence, done, passed) }
      }

      invariant every passed in itineraries.of(hive)[..nth] {
        is_reported(by_stop, evidence, hive, passed)
      }

      spec earlier = by_stop
      findings = test_hive(evidence, hive, point)
      spec added = findings
      by_stop[point.position].append(findings)
      proof more_findings(earlier, by_stop, added, evidence, route.load, itineraries, hive, point)
    }
  }

  by_stop
}

internal fn test_hive(evidence: Evidence, hive: Name, point: Checkpoint) -> List<Finding> {
  claim result.is_empty() == may_enter(evidence, hive, point)
  claim every finding in result {
    finding.hive == hive and is_finding(finding, evidence, point)
  }

  claim reports_misses(result, evidence, hive, point) and evidence.histories.of(hive) is not none
  claim is_refused_at_checkpoint(evidence, hive, point)
    == any finding in result { finding.inspect is none }

  // It's too soon just when passing an inspection on the day of arrival wouldn't meet the rule.
  claim every finding in result {
    finding.rule.needs == :no_exposure
      or finding.is_too_soon(point.stop.arrive)
        == not would_pass(evidence, hive, point, finding.rule, point.stop.arrive)
  }

  history = evidence.history_at(hive, point)
  point.rules.filter_map(rule => {
    inspected = evidence.last_inspections.get((hive, rule.hazard))
    short = try entry.shortfall(rule, point.stop.arrive, history, inspected, evidence.inspector)
    Finding { hive, rule, exposure: short.exposure, inspect: short.inspect }
  })
}

fn verdict_of(findings: [Finding]) -> Verdict {
  if findings.is_empty() { return :clear }
  if findings.any(finding => finding.inspect is none) { :refused } else { :needs_inspection }
}

fn sum_up(load: [Name], take stops: List<StopResult>) -> Clearance {
  proved require every stop in stops {
    every finding in stop.findings { load.has(finding.hive) }
  }

  claim every hive in load {
    result.may_travel.has(hive) == every stop in old stops {
      every finding in stop.findings { finding.hive != hive }
    }
  }

  claim every hive in load {
    result.must_stay.has(hive) == any stop in old stops {
      any finding in stop.findings { finding.hive == hive and finding.inspect is none }
    }
  }

  claim every hive in load {
    result.travel_after_inspection.has(hive)
      == not (result.may_travel.has(hive) or result.must_stay.has(hive))
  }

  claim (result.verdict == :clear) == every stop in old stops { stop.findings.is_empty() }

  claim (result.verdict == :refused) == not result.must_stay.is_empty()
  claim every hive in result.may_travel + result.travel_after_inspection + result.must_stay {
    load.has(hive)
  }

  claim result.stops == old stops
  claim plans_for(result.inspections, result.travel_after_inspection, old stops)
  claim every visit in result.inspections { has_ends_of_findings(visit.window, old stops) }

  held = hives_where(stops, _ => true)
  refused = hives_where(stops, finding => finding.inspect is none)
  Clearance {
    verdict: verdict_of(stops.flat_map(stop => stop.findings)),
    may_travel: load.filter(hive => not held.has(hive)),
    travel_after_inspection: load.filter(hive => held.has(hive) and not refused.has(hive)),
    must_stay: load.filter(hive => refused.has(hive)),
    inspections: inspections.plan(needs_of(stops, refused)),
    stops,
  }
}

// A hive that's refused at any stop stays at home, so there's no use in inspecting it.
fn needs_of(stops: [StopResult], refused: Set<Name>) -> List<Need> {
  claim every stop in stops {
    every finding in stop.findings {
      if finding.inspect is some(window) and not refused.has(finding.hive) {
        result.has(Need { hive: finding.hive, hazard: finding.rule.hazard, window })
      }
    }
  }

  claim every need in result {
    not refused.has(need.hive) and any stop in stops {
      any finding in stop.findings {
        finding.hive == need.hive
          and finding.rule.hazard == need.hazard
          and finding.inspect == need.window
      }
    }
  }

  var needs = List<Need>()
  for stop in stops {
    for finding in stop.findings {
      if finding.inspect is some(window) and not refused.has(finding.hive) {
        needs.push(Need { hive: finding.hive, hazard: finding.rule.hazard, window })
      }
    }
  }

  needs
}

fn hives_where(stops: [StopResult], is_wanted: pure fn(Finding) -> Bool) -> Set<Name> {
  claim every stop in stops {
    every finding in stop.findings { not is_wanted(finding) or result.has(finding.hive) }
  }

  claim every hive in result {
    any stop in stops {
      any finding in stop.findings { finding.hive == hive and is_wanted(finding) }
    }
  }

  var hives = Set<Name>()
  for stop in stops {
    for finding in stop.findings {
      if is_wanted(finding) { hives.add(finding.hive) }
    }
  }

  hives
}
