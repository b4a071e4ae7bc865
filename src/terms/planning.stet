// The terms that planning.stet's claims are stated in.
part of planning

// The stops that a hive makes, if it goes to each of its own that doesn't refuse it.
spec fn reachable(apiary: Apiary, evidence: Evidence, hive: Name, stops: [Stop]) -> [Stop] {
  claim result.size <= stops.size

  stop = stops.last() else return []
  made = reachable(apiary, evidence, hive, stops[..stops.size - 1])
  goes = stop.takes(hive)
    and not clearance.is_refused_after_stops(apiary, evidence, hive, made, stop.bare())
  if goes { made + [stop.bare()] } else { made }
}

spec fn is_left_behind_at(
  apiary: Apiary,
  evidence: Evidence,
  hive: Name,
  stops: [Stop],
  at: Int,
) -> Bool {
  opaque
  0 <= at < stops.size
    and stops[at].takes(hive)
    and clearance.is_refused_after_stops(
      apiary,
      evidence,
      hive,
      reachable(apiary, evidence, hive, stops[..at]),
      stops[at].bare(),
    )
}

spec fn is_refusal(left: LeftBehind, apiary: Apiary, evidence: Evidence, stops: [Stop]) -> Bool {
  left.position < stops.size
    and is_left_behind_at(apiary, evidence, left.hive, stops, left.position)
    and left.site == stops[left.position].site
    and left.arrive == stops[left.position].arrive
    and is_first_chance(
      left.could_enter,
      apiary,
      evidence,
      left.hive,
      reachable(apiary, evidence, left.hive, stops[..left.position]),
      stops[left.position].bare(),
    )
    and is_all_it_needs(
      left.to_arrange,
      left.could_enter,
      apiary,
      evidence,
      left.hive,
      reachable(apiary, evidence, left.hive, stops[..left.position]),
      left.site,
    )
}

// Whether these are the inspections that get a hive into `site`, if it makes just these stops and
// comes on that day.
spec fn is_all_it_needs(
  to_arrange: [Finding],
  chance: Day?,
  apiary: Apiary,
  evidence: Evidence,
  hive: Name,
  made: [Stop],
  site: Name,
) -> Bool {
  opaque
  arrive = chance else return to_arrange.is_empty()
  any point: Checkpoint {
    point.stop == Stop { site, arrive }
      and point.comes_after(apiary, made)
      and clearance.are_inspections_for(to_arrange, evidence, hive, point)
  }
}

// Whether `chance` is the first of the 365 days after the stop on which the hive isn't refused
// there, or none if it's refused on all of them.
spec fn is_first_chance(
  chance: Day?,
  apiary: Apiary,
  evidence: Evidence,
  hive: Name,
  made: [Stop],
  stop: Stop,
) -> Bool {
  opaque
  (if chance is some(found) { would_do(found, apiary, evidence, hive, made, stop) } else { true })
    and every day: Day {
      not would_do(day, apiary, evidence, hive, made, stop)
        or (chance is some(found) and found.number <= day.number)
    }
}

spec fn would_do(
  day: Day,
  apiary: Apiary,
  evidence: Evidence,
  hive: Name,
  made: [Stop],
  stop: Stop,
) -> Bool {
  stop.arrive.number < day.number <= stop.arrive.number + 365
    and not clearance.is_refused_after_stops(apiary, evidence, hive, made, Stop {
      site: stop.site,
      arrive: day,
    })
}

spec fn are_by(stops: [Stop], day: Day) -> Bool {
  every stop in stops { stop.arrive.number <= day.number }
}

spec fn go_forward(stops: [Stop], today: Day) -> Bool {
  every at, stop in stops {
    today <= stop.arrive and every earlier in 0..at { stops[earlier].arrive <= stop.arrive }
  }
}

spec fn is_listed(left_behind: [LeftBehind], hive: Name, at: Int) -> Bool {
  any left in left_behind { left.hive == hive and left.position == at }
}

// Whether there's an entry for each hive and each stop that refuses it, and for nothing else.
spec fn lists_refusals(
  left_behind: [LeftBehind],
  apiary: Apiary,
  evidence: Evidence,
  route: Route,
) -> Bool {
  (every left in left_behind {
    route.load.has(left.hive) and is_refusal(left, apiary, evidence, route.stops)
  })
    and every hive in route.load {
      every at in 0..route.stops.size {
        not is_left_behind_at(apiary, evidence, hive, route.stops, at)
          or is_listed(left_behind, hive, at)
      }
    }
}

// Whether the planned route has just the hives that can reach a stop, each with just those stops.
spec fn goes_as_far_as_it_can(
  planned: Route,
  apiary: Apiary,
  evidence: Evidence,
  route: Route,
) -> Bool {
  (every hive in planned.load { route.load.has(hive) }) and every hive in route.load {
    made = reachable(apiary, evidence, hive, route.stops)
    planned.load.has(hive) == not made.is_empty()
      and (made.is_empty() or stops_of(hive, planned.stops) == made)
  }
}

// The hive's stops that have no entry for it.
spec fn not_skipped(left_behind: [LeftBehind], hive: Name, stops: [Stop]) -> [Stop] {
  stop = stops.last() else return []
  kept = not_skipped(left_behind, hive, stops[..stops.size - 1])
  goes = stop.takes(hive) and not is_listed(left_behind, hive, stops.size - 1)
  if goes { kept + [stop.bare()] } else { kept }
}
