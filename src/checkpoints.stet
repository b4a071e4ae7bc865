// Lays out what a hive will face at each of its stops, and what it will have met on the way there.
import ./apiary { Apiary }
import ./calendar { Day }
import ./exposure { Exposure, Stay }
import ./records { Name, Route, Rule, Stop, Zone }

pub data Checkpoint {
  position: Size,  // Among all of the route's stops.
  stop: Stop,      // Without its list of hives.
  region: Name,
  rules: List<Rule>,
  set_out: Day,  // The day of the hive's first stop. Until then it's where its records leave it.
  picked_up: List<Exposure>,  // At its earlier stops. This stop's zones only come after entry.
}

// The checkpoints of each hive of a load. Hives that make the same stops share one list.
pub type Itineraries { by_hive: Map<Name, Frozen<List<Checkpoint>>> }

pub fn Itineraries.new(apiary: Apiary, route: Route) -> Itineraries {
  var by_positions = Map<List<Size>, Frozen<List<Checkpoint>>>()
  var by_hive = Map<Name, Frozen<List<Checkpoint>>>()
  for hive, positions in route.positions_by_hive() {
    by_hive[hive] = by_positions.get_or_insert_by(
      positions,
      () => Frozen.of(along(apiary, route.stops, positions)),
    )
  }

  Itineraries { by_hive }
}

// A hive that's not in the load has none.
pub fn Itineraries.of(self, hive: Name) -> [Checkpoint] {
  if @by_hive.get(hive) is some(points) { points.value } else { [] }
}

fn along(apiary: Apiary, stops: [Stop], positions: [Size]) -> List<Checkpoint> {
  claim result.size == positions.size
  claim every at, point in result {
    point.position == positions[at]
      and point.stop == Stop { ..stops[positions[at]], hives: none }
      and point.set_out == result[0].stop.arrive
      and point.region == apiary.region_of(point.stop.site).id
      and point.rules == apiary.region_of(point.stop.site).rules
  }

  // Each day that the hive spends in a zone counts against it at every later stop.
  claim every later in 0..result.size {
    every at in 0..later {
      exposure.accounts_for(
        result[later].picked_up,
        result[at].stay_until(result[at + 1].stop.arrive),
        apiary.records.zones,
      )
    }
  }

  // Nothing else does.
  claim every later in 0..result.size {
    every had in result[later].picked_up {
      any at in 0..later {
        stay = result[at].stay_until(result[at + 1].stop.arrive)
        exposure.is_from_stay(had, stay, apiary.records.zones)
      }
    }
  }

  var points = List<Checkpoint>()
  for position in positions {
    stop = stops[position]
    points.push(next(apiary, points.last(), position, stop.site, stop.arrive))
  }

  points
}

// The checkpoint of a hive that comes from `last`, or else from where its records leave it.
pub fn next(
  apiary: Apiary,
  last: read Checkpoint?,
  position: Size,
  site: Name,
  arrive: Day,
) -> Checkpoint {
  region = apiary.region_of(site)
  picked_up: List<Exposure> = match last {
    none => []
    some(from) => from.picked_up + from.stay_until(arrive).exposures(apiary.records.zones)
  }

  Checkpoint {
    position,
    stop: Stop { site, arrive },
    region: region.id,
    rules: region.rules,
    set_out: last?.set_out else arrive,
    picked_up,
  }
}

// What a hive has met when it gets here. `past` is what it would meet if it never set out.
pub fn Checkpoint.history(self, past: [Exposure]) -> List<Exposure> {
  claim result == @met(past)

  exposure.up_to(past, @set_out) + @picked_up
}

pub spec fn Checkpoint.met(self, past: [Exposure]) -> [Exposure] {
  exposure.met_by(past, @set_out) + @picked_up
}

pub fn Checkpoint.stay_until(self, last: Day) -> Stay {
  claim result.site == @stop.site and result.region == @region
  claim result.first == @stop.arrive and result.last == last

  Stay { site: @stop.site, region: @region, first: @stop.arrive, last }
}
