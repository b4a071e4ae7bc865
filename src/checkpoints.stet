// Lays out what a hive will face at each of its stops, and what it will have met on the way there.
part terms/checkpoints, proofs/checkpoints

import ./apiary { Apiary }
import ./calendar { Day }
import ./exposure { Exposure, Stay }
import ./records { Name, Route, Rule, Stop, is_attendance, stops_of }

pub data Checkpoint {
  position: Size,  // Among all of the route's stops.
  stop: Stop,      // Without its list of hives.
  region: Name,
  rules: List<Rule>,
  set_out: Day,  // The day of the hive's first stop. Until then it's where its records leave it.
  picked_up: List<Exposure>,  // At its earlier stops. This stop's zones only come after entry.
}

// The checkpoints of each hive of a load. Hives that make the same stops share one list.
pub type Itineraries { by_hive: Map<Name, Frozen<List<Checkpoint>>> }

pub fn Itineraries.new(apiary: Apiary, route: Route) -> Itineraries {
  claim every hive in route.load { is_itinerary(result.of(hive), apiary, hive, route.stops) }

  var by_attendance = Map<List<Bool>, Frozen<List<Checkpoint>>>()
  var by_hive = Map<Name, Frozen<List<Checkpoint>>>()
  attendance = route.attendance()
  for hive, makes in attendance {
    invariant every mask, points in by_attendance {
      serves(points.value, apiary, mask, route.stops)
    }

    invariant every done, _ in attendance {
      _rest.has(done)
        or (by_hive.get(done) is some(points)
          and is_itinerary(points.value, apiary, done, route.stops))
    }

    by_hive[hive] =
      by_attendance.get_or_insert_by(makes, () => Frozen.of(along(apiary, route.stops, makes)))
  }

  Itineraries { by_hive }
}

// A hive that's not in the load has none.
pub fn Itineraries.of(self, hive: Name) -> [Checkpoint] {
  if @by_hive.get(hive) is some(points) { points.value } else { [] }
}

fn along(apiary: Apiary, stops: [Stop], makes: [Bool]) -> List<Checkpoint> {
  claim serves(result, apiary, makes, stops)

  var points = List<Checkpoint>()
  for position, stop in stops {
    invariant every hive: Name {
      if is_attendance(makes, hive, stops) { is_itinerary(points, apiary, hive, stops[..position]) }
    }

    spec earlier = points
    if makes[position] {
      points.push(next(apiary, points.last(), position, stop.site, stop.arrive))
    }

    prove every hive: Name {
      if is_attendance(makes, hive, stops) {
        is_itinerary(points, apiary, hive, stops[..position + 1])
      }
    } by {
      one_more_stop(earlier, points, apiary, hive, stops, position)
    }
  }

  points
}

// The checkpoint of a hive that comes from `last`, or else from where its records leave it.
pub fn next(
  apiary: Apiary,
  last: read Checkpoint?,
  position: Size,
  site: Name,
  arrive: Day,
) -> Checkpoint {
  claim result.position == position and result.stop == Stop { site, arrive }
  claim result.follows(apiary, last)

  region = apiary.region_of(site)
  picked_up: List<Exposure> = match last {
    none => []
    some(from) => from.picked_up + from.stay_until(arrive).exposures(apiary.records.zones)
  }

  Checkpoint {
    position,
    stop: Stop { site, arrive },
    region: region.id,
    rules: region.rules,
    set_out: last?.set_out else arrive,
    picked_up,
  }
}

// What a hive has met when it gets here. `past` is what it would meet if it never set out.
pub fn Checkpoint.history(self, past: [Exposure]) -> List<Exposure> {
  claim result == @met(past)

  exposure.up_to(past, @set_out) + @picked_up
}

fn Checkpoint.stay_until(self, last: Day) -> Stay {
  claim result.site == @stop.site and result.region == @region
  claim result.first == @stop.arrive and result.last == last

  Stay { site: @stop.site, region: @region, first: @stop.arrive, last }
}
