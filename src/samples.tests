// Helpers that the tests share.
import ./calendar { Day }
import ./records { Hive, Move, Name, Records, Region, Requirement, Route, Rule, Stop, Swap, Zone }

pub const sample_records: Str = embed "../examples/records.json"
pub const sample_route: Str = embed "../examples/summer.json"

pub fn day(number: Int) -> Day { Day { number } }

// On day 100, hives A, B and C have stood at home since day 0. The marsh is in zone Z from day 10.
pub fn quiet_records() -> Records {
  Records {
    as_of: day(100),
    hazards: ["rot", "mites"],
    regions: [
      Region { id: "South", sites: ["home", "marsh"], rules: [] },
      Region { id: "North", sites: ["moor"], rules: [] },
    ],
    zones: [Zone { id: "Z", hazard: "rot", sites: ["marsh"], from: day(10) }],
    hives: ["A", "B", "C"].map(id => Hive { id, site: "home", since: day(0) }),
  }
}

// The North, which has the moor, looks back 60 days for rot.
pub fn north_needs(needs: Requirement, moves: [Move] = []) -> Records {
  var records = Records { ..quiet_records(), moves }
  records.regions[1].rules = [Rule { hazard: "rot", needs, look_back_days: 60 }]
  records
}

// The whole load makes each stop, which is a site and the number of a day.
pub fn route_through(load: [Name], stops: [(Name, Int)]) -> Route {
  Route { load, stops: stops.map(((site, date)) => Stop { site, arrive: day(date) }) }
}

// The moves that take a hive to the marsh and back.
pub fn marsh_visit(hive: Name, first: Int, last: Int) -> List<Move> {
  [
    Move { hives: [hive], site: "marsh", date: day(first) },
    Move { hives: [hive], site: "home", date: day(last) },
  ]
}

pub fn split(parent: Name, child: Name, date: Int) -> Hive {
  Hive { id: child, site: "home", since: day(date), split_from: parent }
}

pub fn swapped(one: Name, other: Name, date: Int) -> Swap {
  Swap { hives: [one, other], date: day(date) }
}
