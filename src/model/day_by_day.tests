// A slow model that lives through a drawn world one day at a time. It shares only the types of its
// input and output with the library.
import /src/calendar { Day, Weekday }
import /src/clearance { Finding }
import /src/exposure { Exposure }
import /src/records { Certificate, Hive, Name, Records, Region, Route, Rule, Stop, Swap }
import /src/samples { day }
import ./worlds { goes_to, hazards, today }

// A hive's exposure on one day.
pub data Taint {
  zone: Name? = none,    // With no zone, it's from before the records,
  hazard: Name? = none,  // and to every hazard.
  contact: Int,
  reached: Int,
  carrier: Name? = none,
  ancestor: Name? = none,
  path: List<Name>,  // The hives that it has been in today, ending with the one that has it.
}

pub fn Taint.hive(self) -> Name { @path[@path.size - 1] }

// Spells out one of the library's exposures day by day.
pub fn as_taints(hive: Name, had: Exposure) -> List<Taint> {
  zone = if had.source is :zone(named) { some(named) } else { none }
  List.filled_by(had.last.number + 1 - had.first.number, earlier => Taint {
    zone: zone?.id,
    hazard: zone?.hazard,
    contact: had.contact.number - earlier,
    reached: had.last.number - earlier,
    carrier: had.frames_from,
    ancestor: had.inherited_from,
    path: [hive],
  })
}

fn is_working_day(world: Records, date: Day) -> Bool {
  not world.days_off.dates.has(date)
    and not world.days_off.weekdays.has(Weekday.all[date.date().weekday() - 1])
}

pub fn working_days(world: Records, first: Day, last: Day) -> List<Day> {
  List
    .filled_by(last.days_since(first) + 1, after => day(first.number + after))
    .filter(date => is_working_day(world, date))
}

pub fn region_with(world: Records, site: Name) -> Region {
  world.regions.first_where(region => region.sites.has(site)) else panic("each site has a region")
}

fn stand(edit taints: Set<Taint>, world: Records, hive: Name, site: Name, date: Int) {
  for zone in world.zones {
    is_here = zone.sites.has(site) or zone.regions.has(region_with(world, site).id)
    if is_here and zone.from.number <= date <= (zone.to?.number else date) {
      taints.add(Taint {
        zone: zone.id,
        hazard: zone.hazard,
        contact: date,
        reached: date,
        path: [hive],
      })
    }
  }
}

// Passes taints along the day's splits and swaps in every order.
fn mingle(edit taints: Set<Taint>, world: Records, date: Int) {
  var waiting = taints.keys()
  while waiting.pop() is some(taint) {
    var next = List<Taint>()
    for hive in world.hives {
      if hive.since.number != date or hive.split_from != taint.hive() { continue }
      if taint.path.has(hive.id) { continue }

      // What a colony inherits is its own, but a circle mustn't bring a hive's frames back to it.
      is_own = taint.path.size == 1 or not is_on_circle(world, hive)
      path: List<Name> = if is_own { [hive.id] } else { taint.path + [hive.id] }
      next.push(Taint { ..taint, ancestor: taint.ancestor else taint.hive(), path })
    }

    for swap in world.swaps {
      if swap.date.number != date or not swap.hives.has(taint.hive()) { continue }
      for other in swap.hives {
        if taint.path.has(other) { continue }
        path = taint.path + [other]
        next.push(Taint { ..taint, reached: date, carrier: path[0], ancestor: none, path })
      }
    }

    for passed in next {
      if taints.add(passed) { waiting.push(passed) }
    }
  }

  taints = Set.of(taints.map(taint => Taint { ..taint, path: [taint.hive()] }))
}

// Whether a new colony's frames can get back to its parent on the day of the split.
fn is_on_circle(world: Records, colony: Hive) -> Bool {
  var reached = Set.of([colony.id])
  for _ in world.hives {
    for swap in world.swaps {
      if swap.date == colony.since and swap.hives.any(hive => reached.has(hive)) {
        reached.extend(swap.hives)
      }
    }

    for hive in world.hives {
      if hive.since == colony.since and hive.split_from is some(parent) and reached.has(parent) {
        reached.add(hive.id)
      }
    }
  }

  colony.split_from is some(parent) and reached.has(parent)
}

// NOTES.md: the hives on such a circle count as having swapped with each other.
fn with_implied_swaps(world: Records) -> Records {
  implied = world.hives.filter_map(hive => {
    if not is_on_circle(world, hive) { return none }
    Swap { hives: [try hive.split_from, hive.id], date: hive.since }
  })

  Records { ..world, swaps: world.swaps + implied }
}

// Returns the taints that there are at the gate of each stop.
fn live_through(world: Records, route: Route) -> List<List<Taint>> {
  var taints = Set<Taint>(), site_of = Map<Name, Name>(), at_gates = List<List<Taint>>()
  for date in -2..=route.stops[route.stops.size - 1].arrive.number {
    for hive in world.hives {
      if hive.since.number != date { continue }
      site_of[hive.id] = hive.site
      if hive.split_from is none {
        taints.add(Taint { contact: date, reached: date, path: [hive.id] })
      }
    }

    for hive, site in site_of { stand(edit taints, world, hive, site, date) }
    for move in world.moves.filter(move => move.date.number == date) {
      for hive in move.hives {
        site_of[hive] = move.site
        stand(edit taints, world, hive, move.site, date)
      }
    }

    if date <= today { mingle(edit taints, world, date) }
    for stop in route.stops.filter(stop => stop.arrive.number == date) {
      at_gates.push(taints.keys())
      for hive in stop.hives else route.load {
        site_of[hive] = stop.site
        stand(edit taints, world, hive, stop.site, date)
      }
    }
  }

  at_gates
}

pub data Trip { world: Records, route: Route, at_gates: List<List<Taint>> }

pub fn Trip.new(world: Records, route: Route) -> Trip {
  Trip { world, route, at_gates: live_through(with_implied_swaps(world), route) }
}

pub fn Trip.rules(self, at: Int) -> List<Rule> { region_with(@world, @route.stops[at].site).rules }

pub fn Trip.counted(self, hive: Name, at: Int, rule: Rule) -> List<Taint> {
  @at_gates[at].filter(
    taint => taint.hive() == hive
      and taint.contact >= @route.stops[at].arrive.number - Int(rule.look_back_days)
      and (taint.hazard else rule.hazard) == rule.hazard
  )
}

pub fn Trip.meets(self, hive: Name, at: Int, rule: Rule, booked: [Certificate]) -> Bool {
  if not goes_to(@route.stops[at], hive) { return true }
  arrive = @route.stops[at].arrive.number
  taints = @counted(hive, at, rule)
  is_certified = (@world.certificates + booked).any(
    paper => paper.hives.has(hive)
      and paper.hazards.has(rule.hazard)
      and arrive - Int(rule.look_back_days) <= paper.date.number <= arrive
      and taints.all(taint => paper.date.number - taint.reached > rule.wait_days)
  )
  match rule.needs {
    :no_exposure => taints.is_empty()
    :certificate_if_exposed => taints.is_empty() or is_certified
    :certificate => is_certified
  }
}

pub fn Trip.enters(self, hive: Name, at: Int, booked: [Certificate]) -> Bool {
  @rules(at).all(rule => @meets(hive, at, rule, booked))
}

// The days on which an inspection could still be arranged, and be in time for some stop.
pub fn Trip.inspection_days(self) -> List<Day> {
  working_days(@world, day(today), @route.stops[@route.stops.size - 1].arrive)
}

// What the load would have if it passed an inspection on every one of those days.
pub fn Trip.daily_inspections(self) -> List<Certificate> {
  @inspection_days().map(date => Certificate { id: "daily", hives: @route.load, hazards, date })
}

pub fn Trip.completes(self, hive: Name, booked: [Certificate]) -> Bool {
  for at in 0..@route.stops.size {
    if not @enters(hive, at, booked) { return false }
  }

  true
}

// The route as the model would plan it, with every stop kept and its hives listed.
pub fn narrowed(world: Records, route: Route) -> Route {
  var planned = copy route
  for at, stop in route.stops {
    trip = Trip(world, planned)
    planned.stops[at].hives = route.load.filter(
      hive => goes_to(stop, hive) and trip.enters(hive, at, trip.daily_inspections())
    )
  }

  planned
}

// Where the hive stands after its moves, and those of these stops that it makes.
pub fn site_after(world: Records, stops: [Stop], name: Name) -> Name {
  var site = (world.hives.first_where(hive => hive.id == name) else panic("it's a hive")).site
  for date in 0..=today {
    for move in world.moves {
      if move.date.number == date and move.hives.has(name) { site = move.site }
    }
  }

  stops.last_where(stop => goes_to(stop, name))?.site else site
}

pub fn passed_on(hive: Name, hazard: Name, date: Day) -> Certificate {
  Certificate { id: "booked", hives: [hive], hazards: [hazard], date }
}

// Why the model refuses a hive at this stop, in the report's words.
pub fn Trip.why_refused(self, at: Int, finding: Finding) -> Text {
  rule = finding.rule
  if rule.needs == :no_exposure { return "refused for exposure to {rule.hazard} within" }

  on_arrival = passed_on(finding.hive, rule.hazard, @route.stops[at].arrive)
  if @meets(finding.hive, at, rule, [on_arrival]) {
    "refused, as there's no working day for an inspection for {rule.hazard}\n"
  } else {
    "refused, as an inspection for {rule.hazard} would come too soon after the exposure\n"
  }
}
