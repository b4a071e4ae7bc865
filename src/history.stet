// Works out what each hive has been exposed to. Certificates play no part in this.
pub module

import ./apiary { Apiary }
import ./calendar { Day }
import ./exposure { Exposure, Stay }
import ./records { Hive, Name }

pub type Histories { by_hive: Map<Name, List<Exposure>> }

// Derives every hive's history up to `through`. After the records end, each hive is taken to stay
// where it is.
pub fn Histories.new(apiary: Apiary, through: Day) -> Histories {
  require through >= apiary.records.as_of

  var histories = Histories { by_hive: from_locations(apiary, through) }
  for _, hive in apiary.hives {
    if hive.split_from is some(parent) {
      histories.inherit(Split { parent, child: hive.id }, hive.since)
    }
  }

  histories
}

// Returns none if there's no such hive.
pub fn Histories.of(self, hive: Name) -> [Exposure]? { try @by_hive.get(hive) }

data Split { parent: Name, child: Name }

fn Histories.inherit(edit self, split: Split, day: Day) {
  inherited = exposure.inherited(@by_hive[split.parent], split.parent, day)
  @by_hive[split.child].append(inherited)
}

data Arrival { site: Name, date: Day }

fn from_locations(apiary: Apiary, through: Day) -> Map<Name, List<Exposure>> {
  var arrivals = Map.of(apiary.records.hives, hive => (hive.id, List<Arrival>()))

  // The sort is stable, so a hive's moves on one day stay in the order that they're listed.
  for move in apiary.records.moves.sorted_by(move => move.date) {
    for hive in move.hives {
      arrivals[hive].push(Arrival { site: move.site, date: move.date })
    }
  }

  Map.of(
    apiary.records.hives,
    hive => (hive.id, from_standing(apiary, hive, arrivals[hive.id], through)),
  )
}

fn from_standing(apiary: Apiary, hive: Hive, moves: [Arrival], through: Day) -> List<Exposure> {
  var exposures = List<Exposure>()
  if hive.split_from is none { exposures.push(exposure.before_records(hive.since)) }

  arrivals = [Arrival { site: hive.site, date: hive.since }] + moves
  for at, arrival in arrivals {
    last = arrivals.get(at + 1)?.date else through
    region = apiary.region_of(arrival.site).id
    stay = Stay { site: arrival.site, region, first: arrival.date, last }
    exposures.append(stay.exposures(apiary.records.zones))
  }

  exposures
}
