part of checkpoints

pub proof fn next_comes_after(point: Checkpoint, apiary: Apiary, last: Checkpoint?, made: [Stop]) {
  require is_last_of(last, apiary, made), point.follows(apiary, last)
  claim point.comes_after(apiary, made)

  from = last else return
  zones = apiary.records.zones
  newest = made.size - 1
  earlier = made[..newest]
  prove from.has_its_rules(apiary) and from.set_out == set_out_on(earlier, from.stop)
  prove every at in 0..newest {
    stay_at(apiary, made, at, point.stop.arrive) == stay_at(apiary, earlier, at, from.stop.arrive)
  }

  prove stay_at(apiary, made, newest, point.stop.arrive) == Stay {
    site: from.stop.site,
    region: from.region,
    first: from.stop.arrive,
    last: point.stop.arrive,
  }

  prove every at in 0..newest {
    exposure.accounts_for(point.picked_up, stay_at(apiary, made, at, point.stop.arrive), zones)
  } by {
    prove exposure.accounts_for(
      from.picked_up,
      stay_at(apiary, earlier, at, from.stop.arrive),
      zones,
    )
  }

  prove every had in from.picked_up {
    any at in 0..made.size {
      exposure.is_from_stay(had, stay_at(apiary, made, at, point.stop.arrive), zones)
    }
  }
}

proof fn one_more_stop(
  earlier: [Checkpoint],
  points: [Checkpoint],
  apiary: Apiary,
  hive: Name,
  stops: [Stop],
  at: Int,
) {
  require 0 <= at < stops.size, is_itinerary(earlier, apiary, hive, stops[..at])
  require if stops[at].takes(hive) {
    points.last() is some(point)
      and points == earlier + [point]
      and point.position == at
      and point.stop == stops[at].bare()
      and point.follows(apiary, earlier.last())
  } else {
    points == earlier
  }

  claim is_itinerary(points, apiary, hive, stops[..at + 1])

  made = stops_of(hive, stops[..at])
  now = stops_of(hive, stops[..at + 1])
  prove stops[..at + 1] == stops[..at] + [stops[at]]
  prove now == if stops[at].takes(hive) { made + [stops[at].bare()] } else { made }
  prove earlier.size == made.size
  prove every nth, point in earlier {
    point.stop == made[nth] and point.comes_after(apiary, made[..nth])
  }

  prove every nth in 0..=made.size { now[..nth] == made[..nth] }
  if stops[at].takes(hive) {
    next_comes_after(points[earlier.size], apiary, earlier.last(), made)
  }

  prove every nth, point in points {
    point.stop == now[nth] and point.comes_after(apiary, now[..nth])
  }
}
