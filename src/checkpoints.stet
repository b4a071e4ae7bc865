// Lays out what a load will face at each stop, and what it will have met on the way there.
import ./apiary { Apiary }
import ./calendar { Day }
import ./exposure { Exposure, Stay }
import ./records { Name, Rule, Stop, Zone }

pub data Checkpoint {
  stop: Stop,
  region: Name,
  rules: List<Rule>,
  picked_up: List<Exposure>,  // At the earlier stops. This stop's zones only come after entry.
}

pub fn along(apiary: Apiary, stops: [Stop]) -> List<Checkpoint> {
  claim result.size == stops.size
  claim every at, point in result {
    point.stop == stops[at]
      and point.region == apiary.region_of(point.stop.site).id
      and point.rules == apiary.region_of(point.stop.site).rules
  }

  // Each day that the load spends in a zone counts against it at every later stop.
  claim every later in 0..result.size {
    every at in 0..later {
      exposure.accounts_for(
        result[later].picked_up,
        result[at].stay_until(result[at + 1].stop.arrive),
        apiary.records.zones,
      )
    }
  }

  // Nothing else does.
  claim every later in 0..result.size {
    every had in result[later].picked_up {
      any at in 0..later {
        stay = result[at].stay_until(result[at + 1].stop.arrive)
        exposure.is_from_stay(had, stay, apiary.records.zones)
      }
    }
  }

  var points = List<Checkpoint>()
  for stop in stops {
    region = apiary.region_of(stop.site)
    picked_up: List<Exposure> = match points.last() {
      none => []
      some(last) => last.picked_up + last.stay_until(stop.arrive).exposures(apiary.records.zones)
    }

    points.push(Checkpoint { stop, region: region.id, rules: region.rules, picked_up })
  }

  points
}

pub fn Checkpoint.stay_until(self, last: Day) -> Stay {
  claim result.site == @stop.site and result.region == @region
  claim result.first == @stop.arrive and result.last == last

  Stay { site: @stop.site, region: @region, first: @stop.arrive, last }
}
