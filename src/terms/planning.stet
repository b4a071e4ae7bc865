// The terms that planning.stet's claims are stated in.
part of planning

// The stops that a hive makes, if it goes to each of its own that doesn't shut it out.
spec fn reachable(apiary: Apiary, past: [Exposure], hive: Name, stops: [Stop]) -> [Stop] {
  stop = stops.last() else return []
  made = reachable(apiary, past, hive, stops[..stops.size - 1])
  goes = stop.takes(hive) and not clearance.is_shut_out(apiary, past, made, stop.bare())
  if goes { made + [stop.bare()] } else { made }
}

spec fn is_refused_at(
  apiary: Apiary,
  past: [Exposure],
  hive: Name,
  stops: [Stop],
  at: Int,
) -> Bool {
  opaque
  0 <= at < stops.size
    and stops[at].takes(hive)
    and clearance.is_shut_out(
      apiary,
      past,
      reachable(apiary, past, hive, stops[..at]),
      stops[at].bare(),
    )
}

spec fn is_refusal(left: LeftBehind, apiary: Apiary, past: [Exposure], stops: [Stop]) -> Bool {
  left.position < stops.size
    and is_refused_at(apiary, past, left.hive, stops, left.position)
    and left.site == stops[left.position].site
    and left.arrive == stops[left.position].arrive
}

spec fn is_listed(left_behind: [LeftBehind], hive: Name, at: Int) -> Bool {
  any left in left_behind { left.hive == hive and left.position == at }
}

// Whether there's an entry for each hive and each stop that shuts it out, and for nothing else.
spec fn lists_refusals(
  left_behind: [LeftBehind],
  apiary: Apiary,
  histories: Histories,
  route: Route,
) -> Bool {
  (every left in left_behind {
    route.load.has(left.hive) and is_refusal(left, apiary, histories.past(left.hive), route.stops)
  })
    and every hive in route.load {
      every at in 0..route.stops.size {
        not is_refused_at(apiary, histories.past(hive), hive, route.stops, at)
          or is_listed(left_behind, hive, at)
      }
    }
}

// Whether the planned route has just the hives that can reach a stop, each with just those stops.
spec fn goes_as_far_as_it_can(
  planned: Route,
  apiary: Apiary,
  histories: Histories,
  route: Route,
) -> Bool {
  (every hive in planned.load { route.load.has(hive) }) and every hive in route.load {
    made = reachable(apiary, histories.past(hive), hive, route.stops)
    planned.load.has(hive) == not made.is_empty()
      and (made.is_empty() or stops_of(hive, planned.stops) == made)
  }
}

// The hive's stops that have no entry for it.
spec fn not_skipped(left_behind: [LeftBehind], hive: Name, stops: [Stop]) -> [Stop] {
  stop = stops.last() else return []
  kept = not_skipped(left_behind, hive, stops[..stops.size - 1])
  goes = stop.takes(hive) and not is_listed(left_behind, hive, stops.size - 1)
  if goes { kept + [stop.bare()] } else { kept }
}
