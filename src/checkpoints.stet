// Lays out what a load will face at each stop, and what it will have met on the way there.
import ./apiary { Apiary }
import ./calendar { Day }
import ./exposure { Exposure, Stay }
import ./records { Name, Rule, Stop, Zone }

pub data Checkpoint {
  stop: Stop,
  region: Name,
  rules: List<Rule>,
  set_out: Day,  // The day of the first stop, which ends the wait where the records leave a hive.
  picked_up: List<Exposure>,  // At the earlier stops. This stop's zones only come after entry.
}

pub fn along(apiary: Apiary, stops: [Stop]) -> List<Checkpoint> {
  claim result.size == stops.size
  claim every at, point in result {
    point.stop == stops[at]
      and point.set_out == stops[0].arrive
      and point.region == apiary.region_of(point.stop.site).id
      and point.rules == apiary.region_of(point.stop.site).rules
  }

  // Each day that the load spends in a zone counts against it at every later stop.
  claim every later in 0..result.size {
    every at in 0..later {
      exposure.accounts_for(
        result[later].picked_up,
        result[at].stay_until(result[at + 1].stop.arrive),
        apiary.records.zones,
      )
    }
  }

  // Nothing else does.
  claim every later in 0..result.size {
    every had in result[later].picked_up {
      any at in 0..later {
        stay = result[at].stay_until(result[at + 1].stop.arrive)
        exposure.is_from_stay(had, stay, apiary.records.zones)
      }
    }
  }

  var points = List<Checkpoint>()
  for stop in stops {
    region = apiary.region_of(stop.site)
    picked_up: List<Exposure> = match points.last() {
      none => []
      some(last) => last.picked_up + last.stay_until(stop.arrive).exposures(apiary.records.zones)
    }

    set_out = stops[0].arrive
    points.push(Checkpoint { stop, region: region.id, rules: region.rules, set_out, picked_up })
  }

  points
}

// What a hive has met when it gets here. `past` is what it would meet if it never set out.
pub fn Checkpoint.history(self, past: [Exposure]) -> List<Exposure> {
  claim result == @met(past)

  exposure.up_to(past, @set_out) + @picked_up
}

pub spec fn Checkpoint.met(self, past: [Exposure]) -> [Exposure] {
  exposure.met_by(past, @set_out) + @picked_up
}

pub fn Checkpoint.stay_until(self, last: Day) -> Stay {
  claim result.site == @stop.site and result.region == @region
  claim result.first == @stop.arrive and result.last == last

  Stay { site: @stop.site, region: @region, first: @stop.arrive, last }
}
