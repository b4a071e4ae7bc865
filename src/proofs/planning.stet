part of planning

proof fn one_stop_further(apiary: Apiary, evidence: Evidence, hive: Name, stops: [Stop], at: Int) {
  require 0 <= at < stops.size

  spec made = reachable(apiary, evidence, hive, stops[..at])
  spec goes = stops[at].takes(hive) and not is_left_behind_at(apiary, evidence, hive, stops, at)
  claim reachable(apiary, evidence, hive, stops[..at + 1])
    == if goes { made + [stops[at].bare()] } else { made }
  claim is_left_behind_at(apiary, evidence, hive, stops, at)
    == (stops[at].takes(hive)
      and clearance.is_refused_after_stops(apiary, evidence, hive, made, stops[at].bare()))
}

proof fn one_stop_kept(left_behind: [LeftBehind], hive: Name, stops: [Stop], at: Int) {
  require 0 <= at < stops.size

  spec kept = not_skipped(left_behind, hive, stops[..at])
  spec goes = stops[at].takes(hive) and not is_listed(left_behind, hive, at)
  claim not_skipped(left_behind, hive, stops[..at + 1])
    == if goes { kept + [stops[at].bare()] } else { kept }
}

proof fn same_stops(hive: Name, one: [Stop], other: [Stop]) {
  require one.size == other.size
  require every at, stop in one {
    stop.bare() == other[at].bare() and stop.takes(hive) == other[at].takes(hive)
  }

  claim stops_of(hive, one) == stops_of(hive, other)

  if one.is_empty() { return }
  last = one.size - 1
  same_stops(hive, one[..last], other[..last])
}

proof fn kept_stops_are_reachable(
  left_behind: [LeftBehind],
  apiary: Apiary,
  evidence: Evidence,
  hive: Name,
  stops: [Stop],
  count: Int,
) {
  require 0 <= count <= stops.size
  require every at in 0..stops.size {
    is_listed(left_behind, hive, at) == is_left_behind_at(apiary, evidence, hive, stops, at)
  }

  claim not_skipped(left_behind, hive, stops[..count])
    == reachable(apiary, evidence, hive, stops[..count])

  if count == 0 { return }
  kept_stops_are_reachable(left_behind, apiary, evidence, hive, stops, count - 1)
}

proof fn what_remains_is_reachable(
  left_behind: [LeftBehind],
  apiary: Apiary,
  evidence: Evidence,
  route: Route,
) {
  require lists_refusals(left_behind, apiary, evidence, route)
  claim every hive in route.load {
    not_skipped(left_behind, hive, route.stops) == reachable(apiary, evidence, hive, route.stops)
  } by {
    kept_stops_are_reachable(left_behind, apiary, evidence, hive, route.stops, route.stops.size)
  }
}

proof fn reachable_stops_are_by(
  apiary: Apiary,
  evidence: Evidence,
  hive: Name,
  stops: [Stop],
  day: Day,
) {
  require are_by(stops, day)
  claim are_by(reachable(apiary, evidence, hive, stops), day)

  if not stops.is_empty() {
    reachable_stops_are_by(apiary, evidence, hive, stops[..stops.size - 1], day)
  }
}

proof fn reachable_stops_are_open(
  apiary: Apiary,
  evidence: Evidence,
  hive: Name,
  stops: [Stop],
  today: Day,
) {
  require every stop in stops { today <= stop.arrive }

  spec made = reachable(apiary, evidence, hive, stops)
  claim every nth, stop in made {
    today <= stop.arrive
      and not clearance.is_refused_after_stops(apiary, evidence, hive, made[..nth], stop)
  }

  if stops.is_empty() { return }
  reachable_stops_are_open(apiary, evidence, hive, stops[..stops.size - 1], today)
}

// At each planned stop, the hive has made the same stops as when it was let in there.
proof fn no_planned_stop_refuses(
  points: [Checkpoint],
  apiary: Apiary,
  evidence: Evidence,
  hive: Name,
  planned: [Stop],
  given: [Stop],
) {
  require checkpoints.is_itinerary(points, apiary, hive, planned)
  require stops_of(hive, planned) == reachable(apiary, evidence, hive, given)
  require every stop in given { evidence.inspector.today <= stop.arrive }

  claim every point in points {
    not clearance.is_refused_at_checkpoint(evidence, hive, point)
  }

  if evidence.histories.of(hive) is none { return }
  made = stops_of(hive, planned)
  reachable_stops_are_open(apiary, evidence, hive, given, evidence.inspector.today)

  prove every nth, point in points {
    not clearance.is_refused_at_checkpoint(evidence, hive, point)
  } by {
    clearance.refusals_agree(apiary, evidence, hive, made[..nth], point)
  }
}
