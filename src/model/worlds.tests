// Draws small apiaries and routes, in which much happens on the same few days.
import random
import /src/calendar { Day, Weekday }
import /src/records { Certificate, DaysOff, Hive, Move, Name, Records, Region, Requirement, Route }
import /src/records { Rule, Stop, Swap, Zone }
import /src/samples { day }

pub const today = 10
const sites: List<Name> = ["a", "b", "c", "d"]
pub const hazards: List<Name> = ["rot", "mites"]

fn pick(edit rng: random.Rng, names: [Name]) -> Name { names[rng.below(names.size)] }

// Picks one or more of the names, in any order.
fn pick_some(edit rng: random.Rng, names: [Name]) -> List<Name> {
  var picked = copy names
  rng.shuffle(edit picked)
  picked.truncate(1 + rng.below(names.size))
  picked
}

// Picks a day from `first` to today. Busy days are common, since they're the hard ones.
fn pick_day(edit rng: random.Rng, first: Int) -> Int {
  if first <= 7 and rng.below(3) == 0 { 7 } else { first + rng.below(today + 1 - first) }
}

fn some_rule(edit rng: random.Rng) -> Rule {
  needs = Requirement.all[rng.below(3)]
  Rule {
    hazard: pick(edit rng, hazards),
    needs,
    look_back_days: u32(rng.below(16)),
    wait_days: if needs == :no_exposure { 0 } else { u32(rng.below(3)) },
  }
}

pub fn some_world(edit rng: random.Rng) -> (Records, Route) {
  var world = Records { as_of: day(today), hazards, regions: [], zones: [], hives: [] }
  for at in 0..2 {
    rules = List.filled_by(rng.below(3), _ => some_rule(edit rng))
    world.regions.push(Region { id: "R{at}", sites: copy sites[2 * at..2 * at + 2], rules })
  }

  for at in 0..rng.below(4) {
    from = rng.below(16)
    to = if rng.below(5) == 0 { none } else { day(from + rng.below(4)) }
    var zone = Zone { id: "Z{at}", hazard: pick(edit rng, hazards), from: day(from), to }
    if rng.below(4) == 0 { zone.regions = [pick(edit rng, ["R0", "R1"])] }
    if zone.regions.is_empty() { zone.sites = [pick(edit rng, sites)] }
    if rng.below(4) == 0 { zone.sites.push_unique(pick(edit rng, sites)) }
    world.zones.push(zone)
  }

  for at in 0..6 {
    var hive = Hive { id: "H{at}", site: pick(edit rng, sites), since: day(rng.below(3) - 2) }
    if at >= 3 {
      parent = world.hives[rng.below(at)]
      hive.split_from = parent.id
      hive.since = day(pick_day(edit rng, parent.since.number))
    }

    world.hives.push(hive)
  }

  for at in 0..rng.below(16) {
    date = day(pick_day(edit rng, 0))
    var hives = world.hives.filter(hive => hive.since <= date).map(hive => hive.id)
    rng.shuffle(edit hives)
    hives.truncate(if rng.below(4) == 0 { 3 } else { 2 })
    match rng.below(3) {
      0 => world.moves.push(Move { hives, site: pick(edit rng, sites), date })
      1 => world.swaps.push(Swap { hives, date })
      else => world.certificates.push(Certificate {
        id: "V{at}",
        hives,
        hazards: pick_some(edit rng, hazards),
        date,
      })
    }
  }

  rng.shuffle(edit world.hives)
  var route = Route { load: world.hives.map(hive => hive.id), stops: [] }, arrive = today
  if rng.below(2) == 0 { route.load = pick_some(edit rng, route.load) }
  for _ in 0..=rng.below(4) {
    arrive += rng.below(4)
    route.stops.push(Stop { site: pick(edit rng, sites), arrive: day(arrive) })
  }

  if rng.below(3) > 0 { share_out(edit rng, edit route) }
  if rng.below(3) > 0 { world.days_off = some_days_off(edit rng) }
  (world, route)
}

// Up to six weekdays are off, and some dates, often in a row.
fn some_days_off(edit rng: random.Rng) -> DaysOff {
  var weekdays = copy Weekday.all[..]
  rng.shuffle(edit weekdays)
  weekdays.truncate(rng.below(7))

  var dates = List<Day>()
  for _ in 0..rng.below(4) {
    first = rng.below(26)
    for number in first..=first + rng.below(5) { dates.push_unique(day(number)) }
  }

  rng.shuffle(edit dates)
  DaysOff { weekdays, dates }
}

// Has some of the stops take only part of the load.
fn share_out(edit rng: random.Rng, edit route: Route) {
  for edit stop in route.stops {
    if rng.below(3) > 0 { stop.hives = pick_some(edit rng, route.load) }
  }

  route.load.retain(hive => route.stops.any(stop => goes_to(stop, hive)))
}

pub fn goes_to(stop: Stop, hive: Name) -> Bool {
  stop.hives is none or (stop.hives else []).has(hive)
}
