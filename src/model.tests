// Compares the library with a slow model that lives through a small world one day at a time. The
// model shares only the types of its input with the library.
import random
import ./apiary { Apiary }
import ./clearance
import ./records { Certificate, Hive, Move, Name, Records, Region, Requirement, Route, Rule }
import ./records { Stop, Swap, Zone }
import ./samples { day }

const today = 10
const sites: List<Name> = ["a", "b", "c", "d"]
const hazards: List<Name> = ["rot", "mites"]

fn pick(edit rng: random.Rng, names: [Name]) -> Name { names[rng.below(names.size)] }

// Picks one or more of the names, in any order.
fn pick_some(edit rng: random.Rng, names: [Name]) -> List<Name> {
  var picked = copy names
  rng.shuffle(edit picked)
  picked.truncate(1 + rng.below(names.size))
  picked
}

// Picks a day from `first` to today. Busy days are common, since they're the hard ones.
fn pick_day(edit rng: random.Rng, first: Int) -> Int {
  if first <= 7 and rng.below(3) == 0 { 7 } else { first + rng.below(today + 1 - first) }
}

fn some_world(edit rng: random.Rng) -> (Records, Route) {
  var world = Records { as_of: day(today), hazards, regions: [], zones: [], hives: [] }
  for at in 0..2 {
    rules = List.filled_by(rng.below(3), _ => Rule {
      hazard: pick(edit rng, hazards),
      needs: Requirement.all[rng.below(3)],
      look_back_days: u32(rng.below(16)),
      wait_days: u32(rng.below(3)),
    })

    world.regions.push(Region { id: "R{at}", sites: copy sites[2 * at..2 * at + 2], rules })
  }

  for at in 0..rng.below(4) {
    from = rng.below(16)
    to = if rng.below(5) == 0 { none } else { day(from + rng.below(4)) }
    var zone = Zone { id: "Z{at}", hazard: pick(edit rng, hazards), from: day(from), to }
    if rng.below(4) == 0 { zone.regions = [pick(edit rng, ["R0", "R1"])] }
    if zone.regions.is_empty() { zone.sites = [pick(edit rng, sites)] }
    if rng.below(4) == 0 { zone.sites.push(pick(edit rng, sites)) }
    world.zones.push(zone)
  }

  for at in 0..6 {
    var hive = Hive { id: "H{at}", site: pick(edit rng, sites), since: day(rng.below(3) - 2) }
    if at >= 3 {
      parent = world.hives[rng.below(at)]
      hive.split_from = parent.id
      hive.since = day(pick_day(edit rng, parent.since.number))
    }

    world.hives.push(hive)
  }

  for at in 0..rng.below(16) {
    date = day(pick_day(edit rng, 0))
    var hives = world.hives.filter(hive => hive.since <= date).map(hive => hive.id)
    rng.shuffle(edit hives)
    hives.truncate(if rng.below(4) == 0 { 3 } else { 2 })
    match rng.below(3) {
      0 => world.moves.push(Move { hives, site: pick(edit rng, sites), date })
      1 => world.swaps.push(Swap { hives, date })
      else => world.certificates.push(Certificate {
        id: "V{at}",
        hives,
        hazards: pick_some(edit rng, hazards),
        date,
      })
    }
  }

  rng.shuffle(edit world.hives)
  var route = Route { load: world.hives.map(hive => hive.id), stops: [] }, arrive = today
  if rng.below(2) == 0 { route.load = pick_some(edit rng, route.load) }
  for _ in 0..=rng.below(4) {
    arrive += rng.below(4)
    route.stops.push(Stop { site: pick(edit rng, sites), arrive: day(arrive) })
  }

  (world, route)
}

// A hive's exposure on one day. It's to every hazard if `hazard` is none. `path` lists the hives
// that it has been in today, and ends with the one that has it.
data Taint { hazard: Name?, contact: Int, reached: Int, path: List<Name> }

fn Taint.hive(self) -> Name { @path[@path.size - 1] }

fn region_with(world: Records, site: Name) -> Region {
  world.regions.first_where(region => region.sites.has(site)) else panic("each site has a region")
}

fn stand(edit taints: Set<Taint>, world: Records, hive: Name, site: Name, date: Int) {
  for zone in world.zones {
    is_here = zone.sites.has(site) or zone.regions.has(region_with(world, site).id)
    if is_here and zone.from.number <= date <= (zone.to?.number else date) {
      taints.add(Taint { hazard: zone.hazard, contact: date, reached: date, path: [hive] })
    }
  }
}

// Passes taints along the day's splits and swaps in every order.
fn mingle(edit taints: Set<Taint>, world: Records, date: Int) {
  var waiting = taints.keys()
  while waiting.pop() is some(taint) {
    var next = List<Taint>()
    for hive in world.hives {
      if hive.since.number != date or hive.split_from != taint.hive() { continue }
      if taint.path.has(hive.id) { continue }

      // What the parent had before the day's swaps is the new colony's own too.
      path: List<Name> = if taint.path.size == 1 { [hive.id] } else { taint.path + [hive.id] }
      next.push(Taint { ..taint, path })
    }

    for swap in world.swaps {
      if swap.date.number != date or not swap.hives.has(taint.hive()) { continue }
      for other in swap.hives {
        if taint.path.has(other) { continue }
        next.push(Taint { ..taint, reached: date, path: taint.path + [other] })
      }
    }

    for passed in next {
      if taints.add(passed) { waiting.push(passed) }
    }
  }

  taints = Set.of(taints.map(taint => Taint { ..taint, path: [taint.hive()] }))
}

// NOTES.md: if a new colony and its ancestor both swap frames on the day that they part, they count
// as having swapped with each other, and with the colonies between them.
fn with_implied_swaps(world: Records) -> Records {
  var implied = List<Swap>()
  for hive in world.hives {
    swapping = world.swaps.filter(swap => swap.date == hive.since).flat_map(swap => swap.hives)
    var colony = hive, line: List<Name> = [hive.id]
    while swapping.has(hive.id)
        and colony.since == hive.since
        and colony.split_from is some(parent) {
      line.push(parent)
      if swapping.has(parent) { implied.push(Swap { hives: line, date: hive.since }) }
      colony = world.hives.first_where(other => other.id == parent) else panic("it was picked")
    }
  }

  Records { ..world, swaps: world.swaps + implied }
}

// Returns the taints that there are at the gate of each stop.
fn live_through(world: Records, route: Route) -> List<List<Taint>> {
  var taints = Set<Taint>(), site_of = Map<Name, Name>(), at_gates = List<List<Taint>>()
  for date in -2..=route.stops[route.stops.size - 1].arrive.number {
    for hive in world.hives {
      if hive.since.number != date { continue }
      site_of[hive.id] = hive.site
      if hive.split_from is none {
        taints.add(Taint { hazard: none, contact: date, reached: date, path: [hive.id] })
      }
    }

    for hive, site in site_of { stand(edit taints, world, hive, site, date) }
    for move in world.moves.filter(move => move.date.number == date) {
      for hive in move.hives {
        site_of[hive] = move.site
        stand(edit taints, world, hive, move.site, date)
      }
    }

    if date <= today { mingle(edit taints, world, date) }
    for stop in route.stops.filter(stop => stop.arrive.number == date) {
      at_gates.push(taints.keys())
      for hive in route.load {
        site_of[hive] = stop.site
        stand(edit taints, world, hive, stop.site, date)
      }
    }
  }

  at_gates
}

data Trip { world: Records, route: Route, at_gates: List<List<Taint>> }

fn Trip.new(world: Records, route: Route) -> Trip {
  Trip { world, route, at_gates: live_through(with_implied_swaps(world), route) }
}

fn Trip.enters(self, hive: Name, at: Int, booked: [Certificate]) -> Bool {
  arrive = @route.stops[at].arrive.number
  region_with(@world, @route.stops[at].site).rules.all(rule => {
    start = arrive - Int(rule.look_back_days)
    taints = @at_gates[at].filter(
      taint => taint.hive() == hive
        and taint.contact >= start
        and (taint.hazard else rule.hazard) == rule.hazard
    )
    is_certified = (@world.certificates + booked).any(
      paper => paper.hives.has(hive)
        and paper.hazards.has(rule.hazard)
        and start <= paper.date.number <= arrive
        and taints.all(taint => paper.date.number - taint.reached > rule.wait_days)
    )
    match rule.needs {
      :no_exposure => taints.is_empty()
      :certificate_if_exposed => taints.is_empty() or is_certified
      :certificate => is_certified
    }
  })
}

fn Trip.completes(self, hive: Name, booked: [Certificate]) -> Bool {
  for at in 0..@route.stops.size {
    if not @enters(hive, at, booked) { return false }
  }

  true
}

test "verdicts agree with a day-by-day model" (seed: u64) {
  var rng = random.new(seed)
  (world, route) = some_world(edit rng)
  trip = Trip(world, route)
  result = clearance.decide(Apiary(world), route)
  daily = List.filled_by(20, after => Certificate {
    id: "daily",
    hives: route.load,
    hazards,
    date: day(today + after),
  })

  free = route.load.filter(hive => trip.completes(hive, []))
  barred = route.load.filter(hive => not trip.completes(hive, daily))
  expect result.may_travel == free and result.must_stay == barred
  expect result.travel_after_inspection
    == route.load.filter(hive => not free.has(hive) and not barred.has(hive))
  expect (result.verdict == :clear) == (free == route.load)
  expect (result.verdict == :refused) == not barred.is_empty()
  for at, stop in result.stops {
    expect (stop.verdict == :clear) == route.load.all(hive => trip.enters(hive, at, []))
    expect (stop.verdict == :refused) == route.load.any(hive => not trip.enters(hive, at, daily))
  }
}

test "the inspections get their hives in on any of their days, and none is spare" (seed: u64) {
  var rng = random.new(seed)
  (world, route) = some_world(edit rng)
  trip = Trip(world, route)
  result = clearance.decide(Apiary(world), route)
  booked = result.inspections.map(visit => {
    first = visit.window.first.number
    date = day(first + rng.below(visit.window.last.number + 1 - first))
    Certificate { id: "booked", hives: visit.hives, hazards: [visit.hazard], date }
  })

  expect result.inspections.all(visit => visit.window.first.number >= today)
  expect result.travel_after_inspection.all(hive => trip.completes(hive, booked))
  expect Set.of(booked.flat_map(paper => paper.hives)) == Set.of(result.travel_after_inspection)

  for at, paper in booked {
    expect paper.hives.all(hive => not trip.completes(hive, booked[..at] + booked[at + 1..]))
  }
}
