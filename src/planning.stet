// Takes each hive as far along a route as it can go.
pub module

part terms/planning, proofs/planning

import json { Json }
import ./apiary { Apiary, Invalid }
import ./calendar { Day }
import ./checkpoints { Checkpoint, Itineraries }
import ./clearance { Clearance, Evidence, Finding }
import ./entry { Window }
import ./history { Histories }
import ./records { Name, Route, Stop, is_attendance, stops_of }

// How many days after a stop are searched for one on which a refused hive could enter.
pub const search_days = 365

pub data Plan {
  left_behind: List<LeftBehind>,  // By stop, and then in the load's order.
  route: Route?,                  // This and its clearance are none if no hive can make any stop.
  clearance: Clearance?,
}

// A hive that one stop would refuse.
pub data LeftBehind {
  hive: Name,

  // Among the given route's stops, two of which may have one site and date. It isn't in the JSON,
  // so in a plan that was saved and read back it's always 0, and tells no stops apart.
  position: Size = 0,
  site: Name,
  arrive: Day,
  waits_at: Name,
  findings: List<Finding>,         // Only those that no inspection could help with.
  could_enter: Day?,               // If it waited there until then, and was inspected if need be.
  to_arrange: List<Finding> = [],  // The inspections that it needs for that day.
}

pub Plan is Json

// The JSON has no `position`, and no `to_arrange` if that's empty.
pub LeftBehind is Json {
  skip position
  omits_defaults = true
}

// What a refused hive can hope for if it waits. The fields are as in LeftBehind.
data Prospect { could_enter: Day? = none, to_arrange: List<Finding> = [] }

// Whether the route that was given clears as it is.
pub fn Plan.was_clear(self) -> Bool { @left_behind.is_empty() and @clearance?.verdict == :clear }

// Takes the stops in order, and never skips an earlier one to save a later one.
pub fn plan(apiary: Apiary, route: Route) -> Plan fails Invalid {
  // The clearance is the one that `decide` gives for the planned route, where no hive must stay.
  claim if succeeds { (result.route is none) == (result.clearance is none) }
  claim if succeeds and result.clearance is some(answer) { answer.must_stay.is_empty() }
  claim if succeeds and result.route is some(remaining) {
    if clearance.decide(apiary, remaining) returns answer { result.clearance == answer }
  }

  // Every range of days for an inspection begins and ends on a working day.
  claim if succeeds and result.clearance is some(answer) {
    clearance.keeps_to_working_days(answer, apiary.records.days_off)
  }

  // A hive is left behind at just those of its stops where no inspection could get it in, after the
  // stops that it really made. Each entry has the first day that would do, and just the inspections
  // that the hive needs for it. The planned route takes the hive to all of its other stops.
  claim if succeeds {
    known = Evidence(apiary)
    remaining = result.route else Route { load: [], stops: [] }
    lists_refusals(result.left_behind, apiary, known, route)
      and goes_as_far_as_it_can(remaining, apiary, known, route)
  }

  apiary.validate_route(route)
  evidence = Evidence(apiary)
  left_behind = find_left_behind(apiary, evidence, route)
  planned = remaining_route(route, left_behind)
  proof what_remains_is_reachable(left_behind, apiary, evidence, route)
  if planned.stops.is_empty() { return Plan { left_behind, route: none, clearance: none } }

  itineraries = Itineraries(apiary, planned)
  answer = clearance.judge(apiary, evidence, planned, itineraries)
  prove every hive in planned.load {
    every point in itineraries.of(hive) {
      not clearance.is_refused_at_checkpoint(evidence, hive, point)
    }
  } by {
    no_planned_stop_refuses(
      itineraries.of(hive),
      apiary,
      evidence,
      hive,
      planned.stops,
      route.stops,
    )
  }

  prove answer.must_stay.is_empty() or planned.load.has(answer.must_stay[0])
  Plan { left_behind, route: planned, clearance: answer }
}

fn find_left_behind(apiary: Apiary, evidence: Evidence, route: Route) -> List<LeftBehind> {
  proved require go_forward(route.stops, evidence.inspector.today)
  claim lists_refusals(result, apiary, evidence, route)

  homes = history.last_sites(apiary)
  attendance = route.attendance()
  route.load
    .flat_map(hive => follow(apiary, evidence, hive, homes[hive], route.stops, attendance[hive]))
    .sorted_by(left => left.position)
}

// Tries a hive that starts at `home` at each of its stops, and returns those that refuse it.
fn follow(
  apiary: Apiary,
  evidence: Evidence,
  hive: Name,
  home: Name,
  stops: [Stop],
  makes: [Bool],
) -> List<LeftBehind> {
  proved require is_attendance(makes, hive, stops)
  proved require go_forward(stops, evidence.inspector.today)
  claim every left in result {
    left.hive == hive and is_refusal(left, apiary, evidence, stops)
  }

  claim every at in 0..stops.size {
    not is_left_behind_at(apiary, evidence, hive, stops, at)
      or any left in result { left.position == at }
  }

  var last: Checkpoint? = none, left_behind = List<LeftBehind>()
  for position, stop in stops {
    // The hive stands at the last of the stops that it could reach.
    invariant checkpoints.is_last_of(
      last,
      apiary,
      reachable(apiary, evidence, hive, stops[..position]),
    )

    spec made = reachable(apiary, evidence, hive, stops[..position])
    proof one_stop_further(apiary, evidence, hive, stops, position)
    if not makes[position] { continue }

    point = checkpoints.next(apiary, last, position, stop.site, stop.arrive)
    refusals = clearance.test_hive(evidence, hive, point).filter(finding => finding.inspect is none)
    proof checkpoints.next_comes_after(point, apiary, last, made)
    proof clearance.refusals_agree(apiary, evidence, hive, made, point)
    prove refusals.is_empty() == not clearance.is_refused_at_checkpoint(evidence, hive, point)
    if refusals.is_empty() {
      last = point
      continue
    }

    proof reachable_stops_are_by(apiary, evidence, hive, stops[..position], stop.arrive)
    prospect = prospect_of_waiting(apiary, evidence, hive, last, point)
    left_behind.push(LeftBehind {
      hive,
      position,
      site: stop.site,
      arrive: stop.arrive,
      waits_at: last?.stop.site else home,
      findings: refusals,
      could_enter: prospect.could_enter,
      to_arrange: prospect.to_arrange,
    })
  }

  left_behind
}

// The first day after `refused` on which the hive could get in there, if it waited at `last`, and
// what it would be asked for on that day.
fn prospect_of_waiting(
  apiary: Apiary,
  evidence: Evidence,
  hive: Name,
  last: read Checkpoint?,
  refused: Checkpoint,
) -> Prospect {
  proved require evidence.inspector.today <= refused.stop.arrive
  claim every made: List<Stop> {
    if checkpoints.is_last_of(last, apiary, made) and are_by(made, refused.stop.arrive) {
      is_first_chance(result.could_enter, apiary, evidence, hive, made, refused.stop)
        and is_all_it_needs(
          result.to_arrange, result.could_enter, apiary, evidence, hive, made, refused.stop.site,
        )
    }
  }

  days = days_to_search(refused.stop.arrive) else return Prospect {}
  latest = checkpoints.next(apiary, last, refused.position, refused.stop.site, days.last)
  chance = evidence.applicant(hive, latest).first_open_day(evidence.history_at(hive, latest), days)
  spec past = evidence.histories.past(hive)
  prove every made: List<Stop> {
    if checkpoints.is_last_of(last, apiary, made) and are_by(made, refused.stop.arrive) {
      is_first_chance(chance, apiary, evidence, hive, made, refused.stop)
    }
  } by {
    checkpoints.next_comes_after(latest, apiary, last, made)
    prove every day: Day {
      if days.holds(day) {
        evidence.applicant(hive, latest).is_refused_on_day(latest.met(past), day)
          == clearance.is_refused_after_stops(apiary, evidence, hive, made, Stop {
            site: refused.stop.site,
            arrive: day,
          })
      }
    } by {
      clearance.waiting_shows_each_day(apiary, evidence, hive, made, latest, day)
    }
  }

  could_enter = chance else return Prospect {}
  point = checkpoints.next(apiary, last, refused.position, refused.stop.site, could_enter)
  to_arrange = clearance.test_hive(evidence, hive, point)

  // Nothing refuses the hive on that day, so each finding is one that an inspection would meet.
  prove every made: List<Stop> {
    if checkpoints.is_last_of(last, apiary, made)
        and is_first_chance(chance, apiary, evidence, hive, made, refused.stop) {
      point.comes_after(apiary, made)
        and clearance.are_inspections_for(to_arrange, evidence, hive, point)
    }
  } by {
    // The checkpoint is right for the stops that were made, so both kinds of refusal agree there.
    checkpoints.next_comes_after(point, apiary, last, made)
    clearance.refusals_agree(apiary, evidence, hive, made, point)
  }

  Prospect { could_enter, to_arrange }
}

// The days after a stop, as far as the search and the calendar go.
fn days_to_search(arrive: Day) -> Window? {
  if arrive == calendar.last_day { return none }
  Window {
    first: Day { number: arrive.number + 1 },
    last: Day { number: min(arrive.number + search_days, calendar.last_day.number) },
  }
}

// The route with each hive taken out of the stops that leave it behind. Nothing may remain.
fn remaining_route(route: Route, left_behind: [LeftBehind]) -> Route {
  claim every hive in result.load { route.load.has(hive) }
  claim every hive in route.load {
    kept = not_skipped(left_behind, hive, route.stops)
    result.load.has(hive) == not kept.is_empty()
      and (kept.is_empty() or stops_of(hive, result.stops) == kept)
  }

  claim result.stops.is_empty() == result.load.is_empty()

  skipped = Set.of(left_behind.map(left => (left.position, left.hive)))
  var stops = List<Stop>(), traveling = Set<Name>()
  for position, stop in route.stops {
    // So far, each hive has just those of its stops that have no entry for it.
    invariant every hive in route.load {
      kept = not_skipped(left_behind, hive, route.stops[..position])
      stops_of(hive, stops) == kept and traveling.has(hive) == not kept.is_empty()
    }

    invariant stops.is_empty() or any hive in route.load { traveling.has(hive) }

    hives = route.hives_at(stop).filter(hive => not skipped.has((position, hive)))
    prove every hive in route.load {
      hives.has(hive) == (stop.takes(hive) and not is_listed(left_behind, hive, position))
    }

    spec earlier = stops
    spec going = hives
    if not hives.is_empty() {
      prove route.load.has(hives[0])
      traveling.extend(hives)
      stops.push(Stop { site: stop.site, arrive: stop.arrive, hives })
    }

    prove every hive in route.load {
      kept = not_skipped(left_behind, hive, route.stops[..position + 1])
      stops_of(hive, stops) == kept and traveling.has(hive) == not kept.is_empty()
    } by {
      one_stop_kept(left_behind, hive, route.stops, position)
      prove stops_of(hive, stops)
        == stops_of(hive, earlier) + if going.has(hive) { [stop.bare()] } else { [] }
    }
  }

  load = route.load.filter(hive => traveling.has(hive))
  tidy = stops.map(stop => if stop.hives == load { Stop { ..stop, hives: none } } else { stop })
  prove every hive in load { stops_of(hive, tidy) == stops_of(hive, stops) } by {
    same_stops(hive, tidy, stops)
  }

  Route { load, stops: tidy }
}
