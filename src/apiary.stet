// Checks that records and routes make sense. A name that matched nothing would read as "never
// exposed", so every name has to be declared, and the rest of the library takes only an Apiary.
pub module

import ./calendar { Day }
import ./records { Hive, Name, Records, Region, Route, Zone }

pub type Apiary {
  pub readonly records: Records,
  pub readonly hives: Map<Name, Hive>,  // Each parent comes before the colonies split from it.
  region_by_site: Map<Name, Size>,      // Positions in `records.regions`.
}

// `place` names the record at fault, as in "moves[3]".
pub data Invalid { place: Text, problem: Problem }

pub type Problem =
  | unknown_hive(Text)
  | unknown_site(Text)
  | unknown_region(Text)
  | unknown_hazard(Text)
  | repeated(Text)
  | in_the_future(Day)
  | before_hive_began(Text)
  | own_ancestor(Text)
  | covers_nowhere
  | ends_before_it_starts
  | too_few_hives
  | no_stops
  | arrives_before(Day)

pub Invalid is Shown {
  fn text(self) -> Text {
    reason = match @problem {
      :unknown_hive(name) => "there is no hive {name}"
      :unknown_site(name) => "no region has the site {name}"
      :unknown_region(name) => "there is no region {name}"
      :unknown_hazard(name) => "there is no hazard {name}"
      :repeated(name) => "{name} appears twice"
      :in_the_future(day) => "{day} is after as_of"
      :before_hive_began(name) => "it is dated before the records of {name} begin"
      :own_ancestor(name) => "the splits that lead to {name} go round in a circle"
      :covers_nowhere => "it lists no site or region"
      :ends_before_it_starts => "it ends before it starts"
      :too_few_hives => "it lists too few hives"
      :no_stops => "there are none"
      :arrives_before(day) => "it can't be reached before {day}"
    }

    "{@place}: {reason}"
  }
}

pub fn Apiary.new(take records: Records) -> Apiary fails Invalid {
  check_unique("hazards", records.hazards)
  check_unique("regions", records.regions.map(region => region.id))
  check_unique("regions", records.regions.flat_map(region => region.sites))
  check_unique("zones", records.zones.map(zone => zone.id))
  check_unique("hives", records.hives.map(hive => hive.id))
  check_unique("certificates", records.certificates.map(certificate => certificate.id))

  var region_by_site = Map<Name, Size>()
  for at, region in records.regions {
    for site in region.sites { region_by_site[site] = at }
  }

  hives = by_descent(records.hives)
  apiary = Apiary { records, hives, region_by_site }
  apiary.check_records()
  apiary
}

pub fn Apiary.region_of(self, site: Name) -> read Region {
  @records.regions[@region_by_site.get(site) else panic("the site was checked")]
}

pub fn Apiary.check_route(self, route: Route) fails Invalid {
  claim if succeeds { not route.load.is_empty() and not route.stops.is_empty() }

  // With nothing to test, a load would clear by default.
  if route.load.is_empty() { fail Invalid { place: "load", problem: :too_few_hives } }
  if route.stops.is_empty() { fail Invalid { place: "stops", problem: :no_stops } }
  @check_event("load", route.load, @records.as_of)

  var earliest = @records.as_of
  for at, stop in route.stops {
    place = "stops[{at}]"
    @check_site(place, stop.site)
    if stop.arrive < earliest { fail Invalid { place, problem: :arrives_before(earliest) } }
    earliest = stop.arrive
  }
}

// Indexes the hives, with each parent before the colonies that were split from it.
fn by_descent(hives: [Hive]) -> Map<Name, Hive> {
  ids = Set.of(hives.map(hive => hive.id))
  var ready = List<Hive>(), splits = Map<Name, List<Hive>>()
  for at, hive in hives {
    match hive.split_from {
      none => ready.push(hive)
      some(parent) if ids.has(parent) => splits.get_or_insert(parent, []).push(hive)
      some(parent) => fail Invalid { place: "hives[{at}]", problem: :unknown_hive(parent) }
    }
  }

  var ordered = Map<Name, Hive>()
  while ready.pop() is some(hive) {
    if splits.swap_remove(hive.id) is some(children) { ready.append(children) }
    ordered[hive.id] = hive
  }

  if hives.find_where(hive => not ordered.has(hive.id)) is some(at) {
    fail Invalid { place: "hives[{at}]", problem: :own_ancestor(hives[at].id) }
  }

  ordered
}

fn Apiary.check_records(self) {
  for at, region in @records.regions {
    for rule in region.rules { @check_hazard("regions[{at}]", rule.hazard) }
  }

  for at, zone in @records.zones { @check_zone("zones[{at}]", zone) }

  for at, hive in @records.hives {
    @check_site("hives[{at}]", hive.site)
    @check_event("hives[{at}]", [hive.split_from else hive.id], hive.since)
  }

  for at, move in @records.moves {
    @check_site("moves[{at}]", move.site)
    @check_event("moves[{at}]", move.hives, move.date)
  }

  for at, swap in @records.swaps {
    if swap.hives.size < 2 {
      fail Invalid { place: "swaps[{at}]", problem: :too_few_hives }
    }

    @check_event("swaps[{at}]", swap.hives, swap.date)
  }

  for at, certificate in @records.certificates {
    for hazard in certificate.hazards { @check_hazard("certificates[{at}]", hazard) }
    @check_event("certificates[{at}]", certificate.hives, certificate.date)
  }
}

fn Apiary.check_zone(self, place: Str, zone: Zone) {
  @check_hazard(place, zone.hazard)
  for site in zone.sites { @check_site(place, site) }
  for name in zone.regions {
    if not @records.regions.any(region => region.id == name) {
      fail Invalid { place, problem: :unknown_region(name) }
    }
  }

  if zone.sites.is_empty() and zone.regions.is_empty() {
    fail Invalid { place, problem: :covers_nowhere }
  }

  if zone.to is some(to) and to < zone.from {
    fail Invalid { place, problem: :ends_before_it_starts }
  }
}

// Checks something that happened to these hives. A certificate with a date in the future would
// excuse every exposure until then.
fn Apiary.check_event(self, place: Str, hives: [Name], date: Day) {
  if date > @records.as_of { fail Invalid { place, problem: :in_the_future(date) } }
  check_unique(place, hives)
  for name in hives {
    hive = @hives.get(name) else fail Invalid { place, problem: :unknown_hive(name) }
    if date < hive.since { fail Invalid { place, problem: :before_hive_began(name) } }
  }
}

fn Apiary.check_site(self, place: Str, site: Name) {
  if not @region_by_site.has(site) { fail Invalid { place, problem: :unknown_site(site) } }
}

fn Apiary.check_hazard(self, place: Str, hazard: Name) {
  if not @records.hazards.has(hazard) { fail Invalid { place, problem: :unknown_hazard(hazard) } }
}

fn check_unique(place: Str, names: [Name]) {
  var seen = Set<Name>()
  for name in names {
    if not seen.add(name) { fail Invalid { place, problem: :repeated(name) } }
  }
}
