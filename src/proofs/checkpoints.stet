part of checkpoints

// Adding one stay at a time gives all of the hive's stays.
pub proof fn next_comes_after(point: Checkpoint, apiary: Apiary, last: Checkpoint?, made: [Stop]) {
  require is_last_of(last, apiary, made), point.follows(apiary, last)
  claim point.comes_after(apiary, made)

  from = last else return
  zones = apiary.records.zones
  newest = made.size - 1
  earlier = made[..newest]
  prove every at in 0..newest {
    stay_at(apiary, made, at, point.stop.arrive) == stay_at(apiary, earlier, at, from.stop.arrive)
  }

  prove every at in 0..newest {
    exposure.accounts_for(point.picked_up, stay_at(apiary, made, at, point.stop.arrive), zones)
  } by {
    prove exposure.accounts_for(
      from.picked_up,
      stay_at(apiary, earlier, at, from.stop.arrive),
      zones,
    )
  }

  prove every had in from.picked_up {
    any at in 0..made.size {
      exposure.is_from_stay(had, stay_at(apiary, made, at, point.stop.arrive), zones)
    }
  }
}

proof fn one_more_stop(
  earlier: [Checkpoint],
  points: [Checkpoint],
  apiary: Apiary,
  hive: Name,
  stops: [Stop],
  at: Int,
) {
  require 0 <= at < stops.size, is_itinerary(earlier, apiary, hive, stops[..at])
  require if stops[at].takes(hive) {
    points.last() is some(point)
      and points == earlier + [point]
      and point.position == at
      and point.stop == stops[at].bare()
      and point.follows(apiary, earlier.last())
  } else {
    points == earlier
  }

  claim is_itinerary(points, apiary, hive, stops[..at + 1])

  made = stops_of(hive, stops[..at])
  now = stops_of(hive, stops[..at + 1])
  prove now == if stops[at].takes(hive) { made + [stops[at].bare()] } else { made }

  if stops[at].takes(hive) {
    next_comes_after(points[earlier.size], apiary, earlier.last(), made)
  }
}
