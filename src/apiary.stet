// Validates records and routes. A name that matched nothing would read as "never exposed", so every
// name has to be declared, and the rest of the library takes only an Apiary.
pub module

import ./calendar { Day, Weekday }
import ./records {
  Certificate, DaysOff, Hive, Move, Name, Records, Region, Route, Rule, Swap, Zone,
}

pub type Apiary {
  pub readonly records: Records,
  pub readonly hives: Map<Name, Hive>,  // Each parent comes before the colonies split from it.
  region_by_site: Map<Name, Size>,      // Positions in `records.regions`.
}
  // Every name in the records is declared, and every date is possible. Each event happens to some
  // hive, each certificate is for some hazard, and each wait is for an inspection.
  claim makes_sense(@records, @hives)

  // No name is declared twice.
  claim @records.hazards.all_distinct(name => name)
    and @records.regions.all_distinct(region => region.id)
    and @records.regions.flat_map(region => region.sites).all_distinct(name => name)
    and @records.zones.all_distinct(zone => zone.id)
    and @records.hives.all_distinct(hive => hive.id)
    and @records.certificates.all_distinct(issued => issued.id)

  claim is_calendar(@records.days_off)

  // The two indexes agree with the records.
  claim every hive in @records.hives { @hives.get(hive.id) == hive }
  claim every name, hive in @hives { hive.id == name and @records.hives.has(hive) }
  claim has_parents_first(@hives.values())
  claim every site, at in @region_by_site {
    at < @records.regions.size and @records.regions[at].sites.has(site)
  }

spec fn makes_sense(records: Records, hives: Map<Name, Hive>) -> Bool {
  (every region in records.regions {
    every rule in region.rules { is_rule(records, rule) }
  })
    and (every zone in records.zones { is_zone(records, zone) })
    and (every hive in records.hives { is_hive(records, hives, hive) })
    and (every move in records.moves { is_move(records, hives, move) })
    and (every swap in records.swaps { is_swap(records, hives, swap) })
    and every issued in records.certificates { is_certificate(records, hives, issued) }
}

spec fn is_rule(records: Records, rule: Rule) -> Bool {
  records.hazards.has(rule.hazard)
    and (rule.wait_days == 0 or rule.needs is :certificate | :certificate_if_exposed)
}

spec fn is_zone(records: Records, zone: Zone) -> Bool {
  records.hazards.has(zone.hazard)
    and (zone.sites.size > 0
      or any region in records.regions { zone.regions.has(region.id) and region.sites.size > 0 })
    and zone.sites.all_distinct(name => name)
    and zone.regions.all_distinct(name => name)
    and (every site in zone.sites { is_site(records, site) })
    and (every name in zone.regions {
      any region in records.regions { region.id == name }
    })
    and zone.from.number <= (zone.to else zone.from).number
}

spec fn is_hive(records: Records, hives: Map<Name, Hive>, hive: Hive) -> Bool {
  is_site(records, hive.site)
    and hive.since.number <= records.as_of.number
    and if hive.split_from is some(parent) { has_begun(hives, parent, hive.since) }
}

spec fn is_move(records: Records, hives: Map<Name, Hive>, move: Move) -> Bool {
  is_site(records, move.site) and is_event(records, hives, move.hives, move.date)
}

spec fn is_swap(records: Records, hives: Map<Name, Hive>, swap: Swap) -> Bool {
  swap.hives.size >= 2 and is_event(records, hives, swap.hives, swap.date)
}

spec fn is_certificate(records: Records, hives: Map<Name, Hive>, issued: Certificate) -> Bool {
  is_event(records, hives, issued.hives, issued.date)
    and not issued.hazards.is_empty()
    and issued.hazards.all_distinct(name => name)
    and every hazard in issued.hazards { records.hazards.has(hazard) }
}

// No day off is listed twice, and some weekday is left to work on.
spec fn is_calendar(days_off: DaysOff) -> Bool {
  days_off.weekdays.all_distinct(weekday => weekday)
    and days_off.dates.all_distinct(date => date)
    and days_off.weekdays.size < 7
}

spec fn is_site(records: Records, site: Name) -> Bool {
  any region in records.regions { region.sites.has(site) }
}

spec fn is_event(records: Records, hives: Map<Name, Hive>, names: [Name], date: Day) -> Bool {
  date.number <= records.as_of.number
    and not names.is_empty()
    and names.all_distinct(name => name)
    and every name in names { has_begun(hives, name, date) }
}

spec fn has_begun(hives: Map<Name, Hive>, name: Name, date: Day) -> Bool {
  hives.get(name) is some(hive) and hive.since.number <= date.number
}

pub spec fn has_parents_first(hives: [Hive]) -> Bool {
  every at, hive in hives {
    hive.split_from is none or any earlier in 0..at { hive.split_from == hives[earlier].id }
  }
}

// `place` names the record at fault, as in "moves[3]".
pub data Invalid { place: Text, problem: Problem }

pub type Problem =
  | unknown_hive(Text)
  | unknown_site(Text)
  | unknown_region(Text)
  | unknown_hazard(Text)
  | repeated(Text)
  | in_the_future(Day)
  | before_hive_began(Text)
  | own_ancestor(Text)
  | covers_nowhere
  | ends_before_it_starts
  | too_few_hives
  | no_hazards
  | wait_without_inspection
  | no_stops
  | not_in_load(Text)
  | makes_no_stop(Text)
  | arrives_before(Day)
  | no_working_day

pub Invalid is Shown {
  fn text(self) -> Text {
    reason = match @problem {
      :unknown_hive(name) => "there is no hive {name}"
      :unknown_site(name) => "no region has the site {name}"
      :unknown_region(name) => "there is no region {name}"
      :unknown_hazard(name) => "there is no hazard {name}"
      :repeated(name) => "{name} appears twice"
      :in_the_future(day) => "{day} is after as_of"
      :before_hive_began(name) => "it is dated before the records of {name} begin"
      :own_ancestor(name) => "the splits that lead to {name} go round in a circle"
      :covers_nowhere => "it covers no site"
      :ends_before_it_starts => "it ends before it starts"
      :too_few_hives => "it lists too few hives"
      :no_hazards => "it lists no hazards"
      :wait_without_inspection => "a no_exposure rule can't have a wait"
      :no_stops => "there are none"
      :not_in_load(name) => "{name} is not in the load"
      :makes_no_stop(name) => "{name} makes no stop"
      :arrives_before(day) => "it can't be reached before {day}"
      :no_working_day => "all seven are off"
    }

    "{@place}: {reason}"
  }
}

pub fn Apiary.new(take records: Records) -> Apiary fails Invalid {
  claim if succeeds { result.records == old records }

  validate_unique("hazards", records.hazards)
  validate_unique("regions", records.regions.map(region => region.id))
  validate_unique("regions", records.regions.flat_map(region => region.sites))
  validate_unique("zones", records.zones.map(zone => zone.id))
  validate_unique("hives", records.hives.map(hive => hive.id))
  validate_unique("certificates", records.certificates.map(certificate => certificate.id))
  validate_days_off(records.days_off)

  region_by_site = by_site(records.regions)
  hives = by_descent(records.hives)
  Validator { records, hives, region_by_site }.validate_records()
  Apiary { records, hives, region_by_site }
}

pub fn Apiary.region_of(self, site: Name) -> read Region {
  claim @records.regions.has(result) and result.sites.has(site)
  claim @region_at(site) == result

  @records.regions[@region_by_site.get(site) else panic("the site was validated")]
}

pub spec fn Apiary.region_at(self, site: Name) -> Region? {
  @records.regions.get(try @region_by_site.get(site))
}

pub fn Apiary.validate_route(self, route: Route) fails Invalid {
  claim if succeeds { not route.load.is_empty() and not route.stops.is_empty() }

  // Every hive and site is declared, and the stops go forward in time from `as_of`.
  claim if succeeds {
    every hive in route.load { @hives.has(hive) }
  }

  claim if succeeds {
    every at, stop in route.stops {
      is_site(@records, stop.site)
        and @records.as_of <= stop.arrive
        and every earlier in 0..at { route.stops[earlier].arrive <= stop.arrive }
    }
  }

  claim if succeeds { shares_out_load(route) }

  // With nothing to test, a load would clear by default.
  if route.load.is_empty() { fail Invalid { place: "load", problem: :too_few_hives } }
  if route.stops.is_empty() { fail Invalid { place: "stops", problem: :no_stops } }
  validate_unique("load", route.load)
  for name in route.load {
    if not @hives.has(name) { fail Invalid { place: "load", problem: :unknown_hive(name) } }
  }

  validator = Validator { records: @records, hives: @hives, region_by_site: @region_by_site }
  var earliest = @records.as_of
  for at, stop in route.stops {
    place = "stops[{at}]"
    validator.validate_site(place, stop.site)
    if stop.arrive < earliest { fail Invalid { place, problem: :arrives_before(earliest) } }
    earliest = stop.arrive
  }

  validate_shares(route)
}

// A stop lists only hives of the load, at least one and none twice, and each hive makes some stop.
spec fn shares_out_load(route: Route) -> Bool {
  (every stop in route.stops {
    if stop.hives is some(listed) {
      not listed.is_empty()
        and listed.all_distinct(name => name)
        and every hive in listed { route.load.has(hive) }
    }
  })
    and every hive in route.load {
      any stop in route.stops { stop.takes(hive) }
    }
}

fn validate_shares(route: Route) {
  claim succeeds == shares_out_load(route)

  load = Set.of(route.load)
  var listed = Set<Name>()
  for at, stop in route.stops {
    invariant every done in route.stops[..at] {
      every hive in done.hives else [] { listed.has(hive) }
    }

    hives = stop.hives else continue
    place = "stops[{at}]"
    if hives.is_empty() { fail Invalid { place, problem: :too_few_hives } }
    validate_unique(place, hives)
    for hive in hives {
      if not load.has(hive) { fail Invalid { place, problem: :not_in_load(hive) } }
    }

    listed.extend(hives)
  }

  // A hive with nothing to be tested at would be free to travel by default.
  if route.stops.all(stop => stop.hives is not none)
      and route.load.first_where(hive => not listed.has(hive)) is some(hive) {
    fail Invalid { place: "load", problem: :makes_no_stop(hive) }
  }
}

fn validate_days_off(days_off: DaysOff) {
  claim succeeds == is_calendar(days_off)

  validate_unique("days_off.weekdays", days_off.weekdays)
  validate_unique("days_off.dates", days_off.dates)
  if days_off.weekdays.size >= Weekday.all.size {
    fail Invalid { place: "days_off.weekdays", problem: :no_working_day }
  }
}

fn by_site(regions: [Region]) -> Map<Name, Size> {
  claim every site, at in result { at < regions.size and regions[at].sites.has(site) }

  var positions = Map<Name, Size>()
  for at, region in regions {
    for site in region.sites { positions[site] = at }
  }

  positions
}

// Indexes the hives, with each parent before the colonies that were split from it.
fn by_descent(hives: [Hive]) -> Map<Name, Hive> {
  proved require hives.all_distinct(hive => hive.id)
  claim if succeeds {
    (every hive in hives { result.has(hive.id) })
      and (every name, hive in result { hive.id == name and hives.has(hive) })
      and has_parents_first(result.values())
  }

  ids = Set.of(hives.map(hive => hive.id))
  var ready = List<Hive>(), splits = Map<Name, List<Hive>>()
  for at, hive in hives {
    invariant every waiting in ready { hives.has(waiting) and waiting.split_from is none }
    invariant every parent, children in splits {
      every child in children { hives.has(child) and child.split_from == parent }
    }

    match hive.split_from {
      none => ready.push(hive)
      some(parent) if ids.has(parent) => splits.get_or_insert(parent, []).push(hive)
      some(parent) => fail Invalid { place: "hives[{at}]", problem: :unknown_hive(parent) }
    }
  }

  var ordered = Map<Name, Hive>()
  while ready.pop() is some(hive) {
    invariant every waiting in ready {
      hives.has(waiting) and if waiting.split_from is some(parent) { ordered.has(parent) }
    }

    invariant every parent, children in splits {
      every child in children { hives.has(child) and child.split_from == parent }
    }

    invariant every name, placed in ordered { placed.id == name and hives.has(placed) }
    invariant has_parents_first(ordered.values())

    if splits.swap_remove(hive.id) is some(children) { ready.append(children) }
    ordered[hive.id] = hive
  }

  if hives.find_where(hive => not ordered.has(hive.id)) is some(at) {
    fail Invalid { place: "hives[{at}]", problem: :own_ancestor(hives[at].id) }
  }

  ordered
}

// The parts of an Apiary, which may not make sense yet.
type Validator {
  records: read Records,
  hives: read Map<Name, Hive>,
  region_by_site: read Map<Name, Size>,
}
  claim every site, _ in @region_by_site { is_site(@records, site) }

fn Validator.validate_records(self) {
  claim if succeeds { makes_sense(@records, @hives) }

  for at, region in @records.regions {
    for nth, rule in region.rules { @validate_rule("regions[{at}]", nth, rule) }
  }

  for at, zone in @records.zones { @validate_zone("zones[{at}]", zone) }
  for at, hive in @records.hives { @validate_hive("hives[{at}]", hive) }
  for at, move in @records.moves { @validate_move("moves[{at}]", move) }
  for at, swap in @records.swaps { @validate_swap("swaps[{at}]", swap) }
  for at, issued in @records.certificates { @validate_certificate("certificates[{at}]", issued) }
}

// `place` is the rule's region, and `nth` its position there.
fn Validator.validate_rule(self, place: Str, nth: Size, rule: Rule) {
  claim if succeeds { is_rule(@records, rule) }

  @validate_hazard(place, rule.hazard)
  if rule.needs == :no_exposure and rule.wait_days > 0 {
    fail Invalid { place: "{place}.rules[{nth}]", problem: :wait_without_inspection }
  }
}

fn Validator.validate_zone(self, place: Str, zone: Zone) {
  claim if succeeds { is_zone(@records, zone) }

  @validate_hazard(place, zone.hazard)
  validate_unique(place, zone.sites)
  validate_unique(place, zone.regions)
  for site in zone.sites { @validate_site(place, site) }
  for name in zone.regions {
    if not @records.regions.any(region => region.id == name) {
      fail Invalid { place, problem: :unknown_region(name) }
    }
  }

  if zone.sites.is_empty() and not @has_site_in(zone.regions) {
    fail Invalid { place, problem: :covers_nowhere }
  }

  if zone.to is some(to) and to < zone.from {
    fail Invalid { place, problem: :ends_before_it_starts }
  }
}

fn Validator.has_site_in(self, regions: [Name]) -> Bool {
  @records.regions.any(region => regions.has(region.id) and not region.sites.is_empty())
}

fn Validator.validate_hive(self, place: Str, hive: Hive) {
  claim if succeeds { is_hive(@records, @hives, hive) }

  @validate_site(place, hive.site)
  @validate_not_in_future(place, hive.since)
  if hive.split_from is some(parent) { @validate_has_begun(place, parent, hive.since) }
}

fn Validator.validate_move(self, place: Str, move: Move) {
  claim if succeeds { is_move(@records, @hives, move) }

  @validate_site(place, move.site)
  @validate_event(place, move.hives, move.date)
}

fn Validator.validate_swap(self, place: Str, swap: Swap) {
  claim if succeeds { is_swap(@records, @hives, swap) }

  if swap.hives.size < 2 { fail Invalid { place, problem: :too_few_hives } }
  @validate_event(place, swap.hives, swap.date)
}

fn Validator.validate_certificate(self, place: Str, issued: Certificate) {
  claim if succeeds { is_certificate(@records, @hives, issued) }

  if issued.hazards.is_empty() { fail Invalid { place, problem: :no_hazards } }
  validate_unique(place, issued.hazards)
  for hazard in issued.hazards { @validate_hazard(place, hazard) }
  @validate_event(place, issued.hives, issued.date)
}

// An event is a move, a swap or an inspection, which happened to these hives on `date`.
fn Validator.validate_event(self, place: Str, hives: [Name], date: Day) {
  claim if succeeds { is_event(@records, @hives, hives, date) }

  if hives.is_empty() { fail Invalid { place, problem: :too_few_hives } }
  @validate_not_in_future(place, date)
  validate_unique(place, hives)
  for name in hives { @validate_has_begun(place, name, date) }
}

// The records end at `as_of`. A certificate with a later date, for one, would excuse every exposure
// until then.
fn Validator.validate_not_in_future(self, place: Str, date: Day) {
  if date > @records.as_of { fail Invalid { place, problem: :in_the_future(date) } }
}

fn Validator.validate_has_begun(self, place: Str, name: Name, date: Day) {
  hive = @hives.get(name) else fail Invalid { place, problem: :unknown_hive(name) }
  if date < hive.since { fail Invalid { place, problem: :before_hive_began(name) } }
}

fn Validator.validate_site(self, place: Str, site: Name) {
  if not @region_by_site.has(site) { fail Invalid { place, problem: :unknown_site(site) } }
}

fn Validator.validate_hazard(self, place: Str, hazard: Name) {
  if not @records.hazards.has(hazard) { fail Invalid { place, problem: :unknown_hazard(hazard) } }
}

fn validate_unique<T: Key + Copy + Owned + Shown>(place: Str, names: [T]) {
  claim succeeds == names.all_distinct(name => name)

  var seen = Set<T>()
  for name in names {
    if not seen.add(name) { fail Invalid { place, problem: :repeated("{name}") } }
  }
}
