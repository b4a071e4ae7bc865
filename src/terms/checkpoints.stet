// The terms that checkpoints.stet's claims are stated in.
part of checkpoints

pub spec fn Checkpoint.met(self, past: [Exposure]) -> [Exposure] {
  exposure.met_by(past, @set_out) + @picked_up
}

// A hive that made these stops stands at each until the next, and at the last of them until `end`.
pub spec fn stay_at(apiary: Apiary, made: [Stop], at: Int, end: Day) -> Stay {
  require 0 <= at < made.size

  site = made[at].site
  last = if at + 1 < made.size { made[at + 1].arrive } else { end }
  Stay { site, region: apiary.region_at(site)?.id else site, first: made[at].arrive, last }
}

pub spec fn set_out_on(made: [Stop], stop: Stop) -> Day {
  if made.is_empty() { stop.arrive } else { made[0].arrive }
}

pub spec fn Checkpoint.has_its_rules(self, apiary: Apiary) -> Bool {
  apiary.region_at(@stop.site) is some(region) and @region == region.id and @rules == region.rules
}

// Whether this is right for a hive that has made these stops, and no others. Each day that it spent
// in a zone at one of them counts against it, and nothing else does.
pub spec fn Checkpoint.comes_after(self, apiary: Apiary, made: [Stop]) -> Bool {
  opaque
  zones = apiary.records.zones
  @has_its_rules(apiary)
    and @set_out == set_out_on(made, @stop)
    and (every at in 0..made.size {
      exposure.accounts_for(@picked_up, stay_at(apiary, made, at, @stop.arrive), zones)
    })
    and every had in @picked_up {
      any at in 0..made.size {
        exposure.is_from_stay(had, stay_at(apiary, made, at, @stop.arrive), zones)
      }
    }
}

// Whether this adds just the stay at `last` to what the hive had picked up by then.
pub spec fn Checkpoint.follows(self, apiary: Apiary, last: Checkpoint?) -> Bool {
  opaque
  from =
    last else return @has_its_rules(apiary) and @set_out == @stop.arrive and @picked_up.is_empty()
  zones = apiary.records.zones
  stay = Stay {
    site: from.stop.site,
    region: from.region,
    first: from.stop.arrive,
    last: @stop.arrive,
  }

  @has_its_rules(apiary)
    and @set_out == from.set_out
    and (every had in from.picked_up { @picked_up.has(had) })
    and exposure.accounts_for(@picked_up, stay, zones)
    and every had in @picked_up {
      from.picked_up.has(had) or exposure.is_from_stay(had, stay, zones)
    }
}

// Whether `last` is the checkpoint of the last of these stops, or none if there are none.
pub spec fn is_last_of(last: Checkpoint?, apiary: Apiary, made: [Stop]) -> Bool {
  point = last else return made.is_empty()
  made.size > 0
    and point.stop == made[made.size - 1]
    and point.comes_after(apiary, made[..made.size - 1])
}

// Whether there's a checkpoint for each stop that the hive makes, and for no other.
pub spec fn is_itinerary(points: [Checkpoint], apiary: Apiary, hive: Name, stops: [Stop]) -> Bool {
  opaque
  made = stops_of(hive, stops)
  points.size == made.size
    and (every nth, point in points {
      point.stop == made[nth] and point.comes_after(apiary, made[..nth])
    })
    and (every point in points {
      point.position < stops.size
        and stops[point.position].takes(hive)
        and point.stop == stops[point.position].bare()
    })
    and every at, stop in stops {
      not stop.takes(hive) or any point in points { point.position == at }
    }
}

spec fn serves(points: [Checkpoint], apiary: Apiary, makes: [Bool], stops: [Stop]) -> Bool {
  every hive: Name {
    not is_attendance(makes, hive, stops) or is_itinerary(points, apiary, hive, stops)
  }
}
