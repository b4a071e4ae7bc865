// Takes each hive as far along a route as it can go.
pub module

import json { Json }
import ./apiary { Apiary, Invalid }
import ./calendar { Day }
import ./checkpoints { Checkpoint, Itineraries }
import ./clearance { Clearance, Evidence, Finding }
import ./entry { Window }
import ./history
import ./records { Name, Route, Stop }

// How many days after a stop are searched for one on which a refused hive could enter.
pub const search_days = 365

pub data Plan {
  left_behind: List<LeftBehind>,  // By stop, and then in the load's order.
  route: Route?,                  // This and its clearance are none if no hive can make any stop.
  clearance: Clearance?,
}

// A hive that one stop would refuse.
pub data LeftBehind {
  hive: Name,
  position: Size = 0,  // Among the given route's stops, two of which may have one site and date.
  site: Name,
  arrive: Day,
  waits_at: Name,
  findings: List<Finding>,  // Only those that no inspection could help with.
  could_enter: Day?,        // If it waited there until then, and was inspected if need be.
}

pub Plan is Json
pub LeftBehind is Json { skip position }

// Whether the route that was given clears as it is.
pub fn Plan.was_clear(self) -> Bool { @left_behind.is_empty() and @clearance?.verdict == :clear }

// Takes the stops in order, and never skips an earlier one to save a later one.
pub fn plan(apiary: Apiary, route: Route) -> Plan fails Invalid {
  apiary.check_route(route)
  evidence = Evidence(apiary)
  left_behind = find_left_behind(apiary, evidence, route)
  planned = without(route, left_behind)
  if planned.stops.is_empty() { return Plan { left_behind, route: none, clearance: none } }

  answer = clearance.judge(apiary, evidence, planned, Itineraries(apiary, planned))
  Plan { left_behind, route: planned, clearance: answer }
}

fn find_left_behind(apiary: Apiary, evidence: Evidence, route: Route) -> List<LeftBehind> {
  homes = history.last_sites(apiary)
  attendance = route.attendance()
  route.load
    .flat_map(hive => follow(apiary, evidence, hive, homes[hive], route.stops, attendance[hive]))
    .sorted_by(left => left.position)
}

// Tries a hive that starts at `home` at each of its stops, and returns those that refuse it.
fn follow(
  apiary: Apiary,
  evidence: Evidence,
  hive: Name,
  home: Name,
  stops: [Stop],
  makes: [Bool],
) -> List<LeftBehind> {
  var last: Checkpoint? = none, left_behind = List<LeftBehind>()
  for position, stop in stops {
    if not makes[position] { continue }
    point = checkpoints.next(apiary, last, position, stop.site, stop.arrive)
    refusals = clearance.test_hive(evidence, hive, point).filter(finding => finding.inspect is none)
    if refusals.is_empty() {
      last = point
      continue
    }

    left_behind.push(LeftBehind {
      hive,
      position,
      site: stop.site,
      arrive: stop.arrive,
      waits_at: last?.stop.site else home,
      findings: refusals,
      could_enter: first_chance(apiary, evidence, hive, last, point),
    })
  }

  left_behind
}

// The first day after `refused` on which the hive could get in there, if it waited at `last`.
fn first_chance(
  apiary: Apiary,
  evidence: Evidence,
  hive: Name,
  last: read Checkpoint?,
  refused: Checkpoint,
) -> Day? {
  arrive = refused.stop.arrive
  if arrive == calendar.last_day { return none }

  days = Window {
    first: Day { number: arrive.number + 1 },
    last: Day { number: min(arrive.number + search_days, calendar.last_day.number) },
  }

  latest = checkpoints.next(apiary, last, refused.position, refused.stop.site, days.last)
  entry.first_open_day(latest.rules, evidence.history_at(hive, latest), days)
}

// What remains of the route, which may be nothing.
fn without(route: Route, left_behind: [LeftBehind]) -> Route {
  skipped = Set.of(left_behind.map(left => (left.position, left.hive)))
  var stops = List<Stop>(), traveling = Set<Name>()
  for position, stop in route.stops {
    hives = route.hives_at(stop).filter(hive => not skipped.has((position, hive)))
    if hives.is_empty() { continue }
    traveling.extend(hives)
    stops.push(Stop { site: stop.site, arrive: stop.arrive, hives })
  }

  load = route.load.filter(hive => traveling.has(hive))
  Route {
    load,
    stops: stops.map(stop => if stop.hives == load { Stop { ..stop, hives: none } } else { stop }),
  }
}
