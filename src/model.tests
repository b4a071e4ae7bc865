// Compares the library with the slow model in model/, on drawn worlds. Some of the tests also
// compare the library's own answers with each other.
import json
import random
import ./apiary { Apiary }
import ./calendar { Day }
import ./clearance { Clearance, Finding, StopResult }
import ./exposure
import ./history { Histories }
import ./model/day_by_day { Trip, as_taints, narrowed, passed_on, region_with }
import ./model/day_by_day { site_after }
import ./model/reading { entries_of, told_to_arrange }
import ./model/worlds { goes_to, some_world, today }
import ./planning { LeftBehind, Plan }
import ./records { Certificate, Name, Route, Stop }
import ./report
import ./samples { day }

// The route of just this hive, with those of the stops that it makes.
fn alone(hive: Name, stops: [Stop]) -> Route {
  own = stops.filter(stop => goes_to(stop, hive))
  Route { load: [hive], stops: own.map(stop => Stop { ..stop, hives: none }) }
}

// The stops that this hive made before it was left behind, and then that one on `arrive`.
fn attempt(left: LeftBehind, made: [Stop], arrive: Day) -> Route {
  alone(left.hive, made[..left.position] + [Stop { site: left.site, arrive }])
}

fn findings_at_last_stop(apiary: Apiary, route: Route) -> List<Finding> {
  clearance.decide(apiary, route).stops[route.stops.size - 1].findings
}

test "verdicts agree with a day-by-day model" (seed: u64) {
  var rng = random.new(seed)
  (world, route) = some_world(edit rng)
  trip = Trip(world, route)
  result = clearance.decide(Apiary(world), route)
  daily = trip.daily_inspections()
  free = route.load.filter(hive => trip.completes(hive, []))
  barred = route.load.filter(hive => not trip.completes(hive, daily))
  expect result.may_travel == free and result.must_stay == barred
  expect result.travel_after_inspection
    == route.load.filter(hive => not free.has(hive) and not barred.has(hive))
  expect (result.verdict == :clear) == (free == route.load)
  expect (result.verdict == :refused) == not barred.is_empty()
  for at, stop in result.stops {
    expect (stop.verdict == :clear) == route.load.all(hive => trip.enters(hive, at, []))
    expect (stop.verdict == :refused) == route.load.any(hive => not trip.enters(hive, at, daily))
  }
}

test "the inspections get their hives in on any working day, and none is spare" (seed: u64) {
  var rng = random.new(seed)
  (world, route) = some_world(edit rng)
  trip = Trip(world, route)
  result = clearance.decide(Apiary(world), route)
  booked = result.inspections.map(visit => {
    days = trip.inspection_days().filter(date => visit.window.first <= date <= visit.window.last)
    expect days.first() == visit.window.first and days.last() == visit.window.last
    date = days[rng.below(days.size)]
    Certificate { id: "booked", hives: visit.hives, hazards: [visit.hazard], date }
  })

  expect result.inspections.all(visit => visit.window.first.number >= today)
  expect result.travel_after_inspection.all(hive => trip.completes(hive, booked))
  expect Set.of(booked.flat_map(paper => paper.hives)) == Set.of(result.travel_after_inspection)

  for at, paper in booked {
    expect paper.hives.all(hive => not trip.completes(hive, booked[..at] + booked[at + 1..]))
  }
}

test "a history has nothing that the model lacks, and leaves out only what's outdone" (seed: u64) {
  var rng = random.new(seed)
  (world, route) = some_world(edit rng)
  trip = Trip(world, route)
  histories = Histories(Apiary(world), route.stops[0].arrive)
  for hive in world.hives {
    history = histories.of(hive.id) else panic("every hive has a history")
    listed = history.flat_map(had => as_taints(hive.id, had))
    lived = trip.at_gates[0].filter(taint => taint.hive() == hive.id)
    expect history.all(had => had.first <= had.last)
    expect listed.all(taint => lived.has(taint))
    expect lived.all(
      taint => listed.any(
        kept => kept.zone == taint.zone
          and kept.reached == taint.reached
          and kept.contact >= taint.contact
      )
    )
  }
}

test "a history that's cut off at a day is the one that's derived up to that day" (seed: u64) {
  var rng = random.new(seed)
  (world, route) = some_world(edit rng)
  apiary = Apiary(world)
  set_out = route.stops[0].arrive
  whole = Histories(apiary, calendar.last_day)
  short = Histories(apiary, set_out)
  for hive in world.hives {
    expect whole.of(hive.id) is some(past) and short.of(hive.id) == exposure.up_to(past, set_out)
  }
}

test "each missed rule has a finding, with the right exposure and the days to inspect" (seed: u64) {
  var rng = random.new(seed)
  (world, route) = some_world(edit rng)
  trip = Trip(world, route)
  daily = trip.daily_inspections()
  result = clearance.decide(Apiary(world), route)
  expect result.stops.map(stop => Stop { site: stop.site, arrive: stop.arrive, hives: stop.hives })
    == route.stops.map(stop => Stop {
      ..stop,
      hives: stop.hives.map(listed => route.load.filter(hive => listed.has(hive))),
    })

  for at, stop in result.stops {
    missed = route.load.flat_map(hive => {
      trip.rules(at).filter(rule => not trip.meets(hive, at, rule, [])).map(rule => (hive, rule))
    })

    expect stop.region == region_with(world, stop.site).id
    expect stop.findings.map(finding => (finding.hive, finding.rule)) == missed

    for finding in stop.findings {
      counted = trip.counted(finding.hive, at, finding.rule)
      latest = counted.map(taint => taint.contact).max()
      to_blame =
        counted.filter(taint => finding.rule.needs != :no_exposure or taint.contact == latest)
      expect finding.exposure?.last.number == to_blame.map(taint => taint.reached).max()
      if finding.exposure is some(had) { expect to_blame.has(as_taints(finding.hive, had)[0]) }

      useful = daily.filter(paper => trip.meets(finding.hive, at, finding.rule, [paper]))
      expect finding.inspect?.first == useful.first()?.date
      expect finding.inspect?.last == useful.last()?.date
    }
  }
}

test "a hive's findings are those that it would get if it made its stops alone" (seed: u64) {
  var rng = random.new(seed)
  (world, route) = some_world(edit rng)
  apiary = Apiary(world)
  result = clearance.decide(apiary, route)
  for hive in route.load {
    own = clearance.decide(apiary, alone(hive, route.stops))
    expect result.stops.flat_map(stop => stop.findings).filter(finding => finding.hive == hive)
      == own.stops.flat_map(stop => stop.findings)
  }
}

test "a plan leaves behind just what the model does, and says where and why" (seed: u64) {
  var rng = random.new(seed)
  (world, route) = some_world(edit rng)
  apiary = Apiary(world)
  result = planning.plan(apiary, route)
  made = narrowed(world, route).stops
  var missed = List<(Int, Name)>()
  for at, stop in route.stops {
    for hive in route.load {
      if goes_to(stop, hive) and not goes_to(made[at], hive) { missed.push((at, hive)) }
    }
  }

  expect result.left_behind.map(left => (Int(left.position), left.hive)) == missed
  for left in result.left_behind {
    stop = route.stops[left.position]
    expect left.site == stop.site and left.arrive == stop.arrive
    expect left.waits_at == site_after(world, made[..left.position], left.hive)

    findings = findings_at_last_stop(apiary, attempt(left, made, left.arrive))
    expect left.findings == findings.filter(found => found.inspect is none)
  }

  load = route.load.filter(hive => made.any(stop => goes_to(stop, hive)))
  stops = made.filter_map(stop => match (stop.hives else []).size {
    0 => none
    size if size == load.size => Stop { ..stop, hives: none }
    else => stop
  })

  expect result.route == if load.is_empty() { none } else { Route { load, stops } }
}

test "a planned route has no hive that must stay, and needs no more planning" (seed: u64) {
  var rng = random.new(seed)
  (world, route) = some_world(edit rng)
  apiary = Apiary(world)
  result = planning.plan(apiary, route)
  expect Set.of(result.left_behind.map(left => left.hive))
    == Set.of(clearance.decide(apiary, route).must_stay)

  expect result.was_clear() == (clearance.decide(apiary, route).verdict == :clear)

  planned = result.route else return
  answer = clearance.decide(apiary, planned)
  trip = Trip(world, planned)
  expect result.clearance == answer and answer.must_stay.is_empty()
  expect planned.load.all(hive => trip.completes(hive, trip.daily_inspections()))
  expect planning.plan(apiary, planned) == Plan { ..result, left_behind: [] }
}

test "a hive could enter on the first day that `decide` would take it" (seed: u64) {
  var rng = random.new(seed)
  (world, route) = some_world(edit rng)
  apiary = Apiary(world)
  made = narrowed(world, route).stops
  for left in planning.plan(apiary, route).left_behind {
    // In these worlds, a hive that's still refused on day 50 is in a zone that's never lifted.
    days = List.filled_by(50 - left.arrive.number, after => day(left.arrive.number + 1 + after))
    expect left.could_enter == days.first_where(arrive => {
      clearance.decide(apiary, attempt(left, made, arrive)).must_stay.is_empty()
    })

    // It's asked for what `decide` would ask of it on that day.
    arrive = left.could_enter else continue
    expect left.to_arrange == findings_at_last_stop(apiary, attempt(left, made, arrive))
  }
}

test "each refusal is given its true reason" (seed: u64) {
  var rng = random.new(seed)
  (world, route) = some_world(edit rng)
  apiary = Apiary(world)
  trip = Trip(world, route)
  result = clearance.decide(apiary, route)
  for at, stop in result.stops {
    for finding in stop.findings.filter(found => found.inspect is none) {
      single = Clearance { ..result, stops: [StopResult { ..stop, findings: [finding] }] }
      expect report.of_clearance(single).contains(trip.why_refused(at, finding))
    }
  }

  made = narrowed(world, route).stops
  for left in planning.plan(apiary, route).left_behind {
    tried = Trip(world, attempt(left, made, left.arrive))
    for finding in left.findings {
      entry = LeftBehind { ..left, findings: [finding] }
      expect report.of_plan(Plan { left_behind: [entry], route: none, clearance: none })
        .contains(tried.why_refused(tried.route.stops.size - 1, finding))
    }
  }
}

test "an answer that's saved and read back says the same" (seed: u64) {
  var rng = random.new(seed)
  (world, route) = some_world(edit rng)
  apiary = Apiary(world)
  result = clearance.decide(apiary, route)
  expect json.decode_strict<Clearance>(json.encode(result)) == result

  plan = planning.plan(apiary, route)
  saved = json.decode_strict<Plan>(json.encode(plan))
  expect saved.route == plan.route and saved.clearance == plan.clearance
  expect entries_of(saved) == entries_of(plan)

  // The JSON tells stops apart only by site and date.
  if Set.of(route.stops.map(stop => (stop.site, stop.arrive))).size == route.stops.size {
    expect report.of_plan(saved) == report.of_plan(plan)
  }
}

test "a hive that waits gets in with its entry's inspections, and needs each" (seed: u64) {
  var rng = random.new(seed)
  (world, route) = some_world(edit rng)
  made = narrowed(world, route).stops
  for left in planning.plan(Apiary(world), route).left_behind {
    told = told_to_arrange(world, left)
    expect told.is_empty() or left.could_enter is not none

    arrive = left.could_enter else continue
    trip = Trip(world, attempt(left, made, arrive))
    at = trip.route.stops.size - 1
    passed = told.map(((hazard, days)) => passed_on(left.hive, hazard, days[rng.below(days.size)]))
    expect trip.enters(left.hive, at, passed)

    // Each is for a rule that the hive would miss, on just the days that would meet it.
    missed = trip.rules(at).filter(rule => not trip.meets(left.hive, at, rule, []))
    needed = missed.map(rule => {
      days = trip.inspection_days()
        .filter(date => trip.meets(left.hive, at, rule, [passed_on(left.hive, rule.hazard, date)]))
      (rule.hazard, days)
    })

    expect told == Set.of(needed).keys()
  }
}
