// What a beekeeper supplies. Each type can be built in code or read from JSON.
pub module

import json { Json }
import ./calendar { Day, Weekday }

// Names are printed in reports, where a line break or an escape code could forge a verdict.
pub type Name = Text where is_name(it), "must not be blank or hold control characters"

fn is_name(text: Str) -> Bool {
  not text.is_blank() and text.chars.all(c => not c.is_unsafe_to_print())
}

pub data Records {
  as_of: Day,  // The records are complete up to this day, and plans start from it.
  hazards: List<Name>,
  regions: List<Region>,
  zones: List<Zone>,
  hives: List<Hive>,
  moves: List<Move> = [],
  swaps: List<Swap> = [],
  certificates: List<Certificate> = [],
  days_off: DaysOff = DaysOff {},
}

pub data Region { id: Name, sites: List<Name>, rules: List<Rule> }

// A condition of entry, which looks at the day of arrival and the `look_back_days` before it.
pub data Rule {
  hazard: Name,
  needs: Requirement,
  look_back_days: u32,
  wait_days: u32 = 0,  // Whole days that must lie between an exposure and the inspection.
}

pub type Requirement =
  | no_exposure             // An exposed hive is refused, whatever certificate it has.
  | certificate_if_exposed  // An exposed hive needs a certificate from after its exposure.
  | certificate             // So does every other hive, from within the look-back.

// A restricted zone covers the sites that it lists, and every site of the regions that it lists.
pub data Zone {
  id: Name,
  hazard: Name,
  sites: List<Name> = [],
  regions: List<Name> = [],
  from: Day,
  to: Day? = none,  // The last restricted day, or none until the zone is lifted.
}

// A hive's records begin at `site` on `since`. For a split, that's the day of the split.
pub data Hive { id: Name, site: Name, since: Day, split_from: Name? = none }

// The hives stand at `site` until their next move. On `date` they stand at the old site too.
pub data Move { hives: List<Name>, site: Name, date: Day }

// The hives shared frames or other equipment, each with all the others.
pub data Swap { hives: List<Name>, date: Day }

// The hives were inspected on `date`, and found free of the hazards.
pub data Certificate { id: Name, hives: List<Name>, hazards: List<Name>, date: Day }

// The days on which no inspection can be arranged. Any other day is a working day.
pub data DaysOff { weekdays: List<Weekday> = [], dates: List<Day> = [] }

pub spec fn DaysOff.has(self, day: Int) -> Bool {
  opaque
  (any weekday in @weekdays { Int(weekday) == (day + 3).floor_mod(7) })
    or any date in @dates { date.number == day }
}

pub data Route { load: List<Name>, stops: List<Stop> }

// The hives stand at `site` from `arrive` until each arrives at its own next stop.
pub data Stop {
  site: Name,
  arrive: Day,
  hives: List<Name>? = none,  // Those of the load that go there, or none if all of it does.
}

pub spec fn Stop.takes(self, hive: Name) -> Bool {
  if @hives is some(listed) { listed.has(hive) } else { true }
}

pub spec fn Stop.bare(self) -> Stop { Stop { site: @site, arrive: @arrive } }

// The stops that the hive makes, without their lists of hives.
pub spec fn stops_of(hive: Name, stops: [Stop]) -> [Stop] {
  stops.filter(stop => stop.takes(hive)).map(stop => stop.bare())
}

// The hives that make the stop, in the load's order.
pub fn Route.hives_at(self, stop: Stop) -> List<Name> {
  claim every hive: Name { result.has(hive) == (@load.has(hive) and stop.takes(hive)) }

  listed = Set.of(stop.hives else return @load)
  @load.filter(hive => listed.has(hive))
}

// For each hive of the load, whether it makes each stop.
pub fn Route.attendance(self) -> Map<Name, List<Bool>> {
  claim every hive: Name { result.has(hive) == @load.has(hive) }
  claim every hive, makes in result { is_attendance(makes, hive, @stops) }

  listed = @stops.map(stop => stop.hives.map(hives => Set.of(hives)))
  Map.of(@load, hive => (hive, listed.map(hives => hives?.has(hive) else true)))
}

pub spec fn is_attendance(makes: [Bool], hive: Name, stops: [Stop]) -> Bool {
  makes.size == stops.size and every at, stop in stops { makes[at] == stop.takes(hive) }
}

pub Records is Json
pub Route is Json

// Reading is strict, since a misspelled field that was skipped could hide an exposure.
pub fn Records.parse(text: [u8]) -> Records fails json.Error { json.decode_strict<Records>(text) }

pub fn Route.parse(text: [u8]) -> Route fails json.Error { json.decode_strict<Route>(text) }
