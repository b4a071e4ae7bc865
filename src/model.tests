// Compares the library with a slow model that lives through a small world one day at a time. The
// model shares only the types of its input and output with the library. Some of the later tests
// also compare the library's own answers with each other.
import json
import random
import ./apiary { Apiary }
import ./calendar { Day, Weekday }
import ./clearance { Clearance, Finding, StopResult }
import ./exposure { Exposure }
import ./history { Histories }
import ./planning { LeftBehind, Plan }
import ./records { Certificate, Hive, Move, Name, Records, Region, Requirement, Route, Rule }
import ./records { DaysOff, Stop, Swap, Zone }
import ./report
import ./samples { day }

const today = 10
const sites: List<Name> = ["a", "b", "c", "d"]
const hazards: List<Name> = ["rot", "mites"]

fn pick(edit rng: random.Rng, names: [Name]) -> Name { names[rng.below(names.size)] }

// Picks one or more of the names, in any order.
fn pick_some(edit rng: random.Rng, names: [Name]) -> List<Name> {
  var picked = copy names
  rng.shuffle(edit picked)
  picked.truncate(1 + rng.below(names.size))
  picked
}

// Picks a day from `first` to today. Busy days are common, since they're the hard ones.
fn pick_day(edit rng: random.Rng, first: Int) -> Int {
  if first <= 7 and rng.below(3) == 0 { 7 } else { first + rng.below(today + 1 - first) }
}

fn some_rule(edit rng: random.Rng) -> Rule {
  needs = Requirement.all[rng.below(3)]
  Rule {
    hazard: pick(edit rng, hazards),
    needs,
    look_back_days: u32(rng.below(16)),
    wait_days: if needs == :no_exposure { 0 } else { u32(rng.below(3)) },
  }
}

fn some_world(edit rng: random.Rng) -> (Records, Route) {
  var world = Records { as_of: day(today), hazards, regions: [], zones: [], hives: [] }
  for at in 0..2 {
    rules = List.filled_by(rng.below(3), _ => some_rule(edit rng))
    world.regions.push(Region { id: "R{at}", sites: copy sites[2 * at..2 * at + 2], rules })
  }

  for at in 0..rng.below(4) {
    from = rng.below(16)
    to = if rng.below(5) == 0 { none } else { day(from + rng.below(4)) }
    var zone = Zone { id: "Z{at}", hazard: pick(edit rng, hazards), from: day(from), to }
    if rng.below(4) == 0 { zone.regions = [pick(edit rng, ["R0", "R1"])] }
    if zone.regions.is_empty() { zone.sites = [pick(edit rng, sites)] }
    if rng.below(4) == 0 { zone.sites.push_unique(pick(edit rng, sites)) }
    world.zones.push(zone)
  }

  for at in 0..6 {
    var hive = Hive { id: "H{at}", site: pick(edit rng, sites), since: day(rng.below(3) - 2) }
    if at >= 3 {
      parent = world.hives[rng.below(at)]
      hive.split_from = parent.id
      hive.since = day(pick_day(edit rng, parent.since.number))
    }

    world.hives.push(hive)
  }

  for at in 0..rng.below(16) {
    date = day(pick_day(edit rng, 0))
    var hives = world.hives.filter(hive => hive.since <= date).map(hive => hive.id)
    rng.shuffle(edit hives)
    hives.truncate(if rng.below(4) == 0 { 3 } else { 2 })
    match rng.below(3) {
      0 => world.moves.push(Move { hives, site: pick(edit rng, sites), date })
      1 => world.swaps.push(Swap { hives, date })
      else => world.certificates.push(Certificate {
        id: "V{at}",
        hives,
        hazards: pick_some(edit rng, hazards),
        date,
      })
    }
  }

  rng.shuffle(edit world.hives)
  var route = Route { load: world.hives.map(hive => hive.id), stops: [] }, arrive = today
  if rng.below(2) == 0 { route.load = pick_some(edit rng, route.load) }
  for _ in 0..=rng.below(4) {
    arrive += rng.below(4)
    route.stops.push(Stop { site: pick(edit rng, sites), arrive: day(arrive) })
  }

  if rng.below(3) > 0 { share_out(edit rng, edit route) }
  if rng.below(3) > 0 { world.days_off = some_days_off(edit rng) }
  (world, route)
}

// Up to six weekdays are off, and some dates, often in a row.
fn some_days_off(edit rng: random.Rng) -> DaysOff {
  var weekdays = copy Weekday.all[..]
  rng.shuffle(edit weekdays)
  weekdays.truncate(rng.below(7))

  var dates = List<Day>()
  for _ in 0..rng.below(4) {
    first = rng.below(26)
    for number in first..=first + rng.below(5) { dates.push_unique(day(number)) }
  }

  rng.shuffle(edit dates)
  DaysOff { weekdays, dates }
}

fn is_working_day(world: Records, date: Day) -> Bool {
  not world.days_off.dates.has(date)
    and not world.days_off.weekdays.has(Weekday.all[date.date().weekday() - 1])
}

// Has some of the stops take only part of the load.
fn share_out(edit rng: random.Rng, edit route: Route) {
  for edit stop in route.stops {
    if rng.below(3) > 0 { stop.hives = pick_some(edit rng, route.load) }
  }

  route.load.retain(hive => route.stops.any(stop => goes_to(stop, hive)))
}

fn goes_to(stop: Stop, hive: Name) -> Bool { stop.hives is none or (stop.hives else []).has(hive) }

// A hive's exposure on one day.
data Taint {
  zone: Name? = none,    // With no zone, it's from before the records,
  hazard: Name? = none,  // and to every hazard.
  contact: Int,
  reached: Int,
  carrier: Name? = none,
  ancestor: Name? = none,
  path: List<Name>,  // The hives that it has been in today, ending with the one that has it.
}

fn Taint.hive(self) -> Name { @path[@path.size - 1] }

// Spells out one of the library's exposures day by day.
fn as_taints(hive: Name, had: Exposure) -> List<Taint> {
  zone = if had.source is :zone(named) { some(named) } else { none }
  List.filled_by(had.last.number + 1 - had.first.number, earlier => Taint {
    zone: zone?.id,
    hazard: zone?.hazard,
    contact: had.contact.number - earlier,
    reached: had.last.number - earlier,
    carrier: had.frames_from,
    ancestor: had.inherited_from,
    path: [hive],
  })
}

fn region_with(world: Records, site: Name) -> Region {
  world.regions.first_where(region => region.sites.has(site)) else panic("each site has a region")
}

fn stand(edit taints: Set<Taint>, world: Records, hive: Name, site: Name, date: Int) {
  for zone in world.zones {
    is_here = zone.sites.has(site) or zone.regions.has(region_with(world, site).id)
    if is_here and zone.from.number <= date <= (zone.to?.number else date) {
      taints.add(Taint {
        zone: zone.id,
        hazard: zone.hazard,
        contact: date,
        reached: date,
        path: [hive],
      })
    }
  }
}

// Passes taints along the day's splits and swaps in every order.
fn mingle(edit taints: Set<Taint>, world: Records, date: Int) {
  var waiting = taints.keys()
  while waiting.pop() is some(taint) {
    var next = List<Taint>()
    for hive in world.hives {
      if hive.since.number != date or hive.split_from != taint.hive() { continue }
      if taint.path.has(hive.id) { continue }

      // What a colony inherits is its own, but a circle mustn't bring a hive's frames back to it.
      is_own = taint.path.size == 1 or not is_on_circle(world, hive)
      path: List<Name> = if is_own { [hive.id] } else { taint.path + [hive.id] }
      next.push(Taint { ..taint, ancestor: taint.ancestor else taint.hive(), path })
    }

    for swap in world.swaps {
      if swap.date.number != date or not swap.hives.has(taint.hive()) { continue }
      for other in swap.hives {
        if taint.path.has(other) { continue }
        path = taint.path + [other]
        next.push(Taint { ..taint, reached: date, carrier: path[0], ancestor: none, path })
      }
    }

    for passed in next {
      if taints.add(passed) { waiting.push(passed) }
    }
  }

  taints = Set.of(taints.map(taint => Taint { ..taint, path: [taint.hive()] }))
}

// Whether a new colony's frames can get back to its parent on the day of the split.
fn is_on_circle(world: Records, colony: Hive) -> Bool {
  var reached = Set.of([colony.id])
  for _ in world.hives {
    for swap in world.swaps {
      if swap.date == colony.since and swap.hives.any(hive => reached.has(hive)) {
        reached.extend(swap.hives)
      }
    }

    for hive in world.hives {
      if hive.since == colony.since and hive.split_from is some(parent) and reached.has(parent) {
        reached.add(hive.id)
      }
    }
  }

  colony.split_from is some(parent) and reached.has(parent)
}

// NOTES.md: the hives on such a circle count as having swapped with each other.
fn with_implied_swaps(world: Records) -> Records {
  implied = world.hives.filter_map(hive => {
    if not is_on_circle(world, hive) { return none }
    Swap { hives: [try hive.split_from, hive.id], date: hive.since }
  })

  Records { ..world, swaps: world.swaps + implied }
}

// Returns the taints that there are at the gate of each stop.
fn live_through(world: Records, route: Route) -> List<List<Taint>> {
  var taints = Set<Taint>(), site_of = Map<Name, Name>(), at_gates = List<List<Taint>>()
  for date in -2..=route.stops[route.stops.size - 1].arrive.number {
    for hive in world.hives {
      if hive.since.number != date { continue }
      site_of[hive.id] = hive.site
      if hive.split_from is none {
        taints.add(Taint { contact: date, reached: date, path: [hive.id] })
      }
    }

    for hive, site in site_of { stand(edit taints, world, hive, site, date) }
    for move in world.moves.filter(move => move.date.number == date) {
      for hive in move.hives {
        site_of[hive] = move.site
        stand(edit taints, world, hive, move.site, date)
      }
    }

    if date <= today { mingle(edit taints, world, date) }
    for stop in route.stops.filter(stop => stop.arrive.number == date) {
      at_gates.push(taints.keys())
      for hive in stop.hives else route.load {
        site_of[hive] = stop.site
        stand(edit taints, world, hive, stop.site, date)
      }
    }
  }

  at_gates
}

data Trip { world: Records, route: Route, at_gates: List<List<Taint>> }

fn Trip.new(world: Records, route: Route) -> Trip {
  Trip { world, route, at_gates: live_through(with_implied_swaps(world), route) }
}

fn Trip.rules(self, at: Int) -> List<Rule> { region_with(@world, @route.stops[at].site).rules }

fn Trip.counted(self, hive: Name, at: Int, rule: Rule) -> List<Taint> {
  @at_gates[at].filter(
    taint => taint.hive() == hive
      and taint.contact >= @route.stops[at].arrive.number - Int(rule.look_back_days)
      and (taint.hazard else rule.hazard) == rule.hazard
  )
}

fn Trip.meets(self, hive: Name, at: Int, rule: Rule, booked: [Certificate]) -> Bool {
  if not goes_to(@route.stops[at], hive) { return true }
  arrive = @route.stops[at].arrive.number
  taints = @counted(hive, at, rule)
  is_certified = (@world.certificates + booked).any(
    paper => paper.hives.has(hive)
      and paper.hazards.has(rule.hazard)
      and arrive - Int(rule.look_back_days) <= paper.date.number <= arrive
      and taints.all(taint => paper.date.number - taint.reached > rule.wait_days)
  )
  match rule.needs {
    :no_exposure => taints.is_empty()
    :certificate_if_exposed => taints.is_empty() or is_certified
    :certificate => is_certified
  }
}

fn Trip.enters(self, hive: Name, at: Int, booked: [Certificate]) -> Bool {
  @rules(at).all(rule => @meets(hive, at, rule, booked))
}

// Every inspection that could still be arranged.
fn daily_inspections(world: Records, load: [Name]) -> List<Certificate> {
  List
    .filled_by(20, after => day(today + after))
    .filter(date => is_working_day(world, date))
    .map(date => Certificate { id: "daily", hives: load, hazards, date })
}

fn Trip.completes(self, hive: Name, booked: [Certificate]) -> Bool {
  for at in 0..@route.stops.size {
    if not @enters(hive, at, booked) { return false }
  }

  true
}

test "verdicts agree with a day-by-day model" (seed: u64) {
  var rng = random.new(seed)
  (world, route) = some_world(edit rng)
  trip = Trip(world, route)
  result = clearance.decide(Apiary(world), route)
  daily = daily_inspections(world, route.load)
  free = route.load.filter(hive => trip.completes(hive, []))
  barred = route.load.filter(hive => not trip.completes(hive, daily))
  expect result.may_travel == free and result.must_stay == barred
  expect result.travel_after_inspection
    == route.load.filter(hive => not free.has(hive) and not barred.has(hive))
  expect (result.verdict == :clear) == (free == route.load)
  expect (result.verdict == :refused) == not barred.is_empty()
  for at, stop in result.stops {
    expect (stop.verdict == :clear) == route.load.all(hive => trip.enters(hive, at, []))
    expect (stop.verdict == :refused) == route.load.any(hive => not trip.enters(hive, at, daily))
  }
}

test "the inspections get their hives in on any working day, and none is spare" (seed: u64) {
  var rng = random.new(seed)
  (world, route) = some_world(edit rng)
  trip = Trip(world, route)
  result = clearance.decide(Apiary(world), route)
  booked = result.inspections.map(visit => {
    days = daily_inspections(world, [])
      .map(paper => paper.date)
      .filter(date => visit.window.first <= date <= visit.window.last)
    expect days.first() == visit.window.first and days.last() == visit.window.last
    date = days[rng.below(days.size)]
    Certificate { id: "booked", hives: visit.hives, hazards: [visit.hazard], date }
  })

  expect result.inspections.all(visit => visit.window.first.number >= today)
  expect result.travel_after_inspection.all(hive => trip.completes(hive, booked))
  expect Set.of(booked.flat_map(paper => paper.hives)) == Set.of(result.travel_after_inspection)

  for at, paper in booked {
    expect paper.hives.all(hive => not trip.completes(hive, booked[..at] + booked[at + 1..]))
  }
}

test "a history has nothing that the model lacks, and leaves out only what's outdone" (seed: u64) {
  var rng = random.new(seed)
  (world, route) = some_world(edit rng)
  trip = Trip(world, route)
  histories = Histories(Apiary(world), route.stops[0].arrive)
  for hive in world.hives {
    history = histories.of(hive.id) else panic("every hive has a history")
    listed = history.flat_map(had => as_taints(hive.id, had))
    lived = trip.at_gates[0].filter(taint => taint.hive() == hive.id)
    expect history.all(had => had.first <= had.last)
    expect listed.all(taint => lived.has(taint))
    expect lived.all(
      taint => listed.any(
        kept => kept.zone == taint.zone
          and kept.reached == taint.reached
          and kept.contact >= taint.contact
      )
    )
  }
}

test "a history that's cut off at a day is the one that's derived up to that day" (seed: u64) {
  var rng = random.new(seed)
  (world, route) = some_world(edit rng)
  apiary = Apiary(world)
  set_out = route.stops[0].arrive
  whole = Histories(apiary, calendar.last_day)
  short = Histories(apiary, set_out)
  for hive in world.hives {
    expect whole.of(hive.id) is some(past) and short.of(hive.id) == exposure.up_to(past, set_out)
  }
}

test "each missed rule has a finding, with the right exposure and the days to inspect" (seed: u64) {
  var rng = random.new(seed)
  (world, route) = some_world(edit rng)
  trip = Trip(world, route)
  daily = daily_inspections(world, route.load)
  result = clearance.decide(Apiary(world), route)
  expect result.stops.map(stop => Stop { site: stop.site, arrive: stop.arrive, hives: stop.hives })
    == route.stops.map(stop => Stop {
      ..stop,
      hives: stop.hives.map(listed => route.load.filter(hive => listed.has(hive))),
    })

  for at, stop in result.stops {
    missed = route.load.flat_map(hive => {
      trip.rules(at).filter(rule => not trip.meets(hive, at, rule, [])).map(rule => (hive, rule))
    })

    expect stop.region == region_with(world, stop.site).id
    expect stop.findings.map(finding => (finding.hive, finding.rule)) == missed

    for finding in stop.findings {
      counted = trip.counted(finding.hive, at, finding.rule)
      latest = counted.map(taint => taint.contact).max()
      to_blame =
        counted.filter(taint => finding.rule.needs != :no_exposure or taint.contact == latest)
      expect finding.exposure?.last.number == to_blame.map(taint => taint.reached).max()
      if finding.exposure is some(had) { expect to_blame.has(as_taints(finding.hive, had)[0]) }

      useful = daily.filter(paper => trip.meets(finding.hive, at, finding.rule, [paper]))
      expect finding.inspect?.first == useful.first()?.date
      expect finding.inspect?.last == useful.last()?.date
    }
  }
}

test "a hive's findings are those that it would get if it made its stops alone" (seed: u64) {
  var rng = random.new(seed)
  (world, route) = some_world(edit rng)
  apiary = Apiary(world)
  result = clearance.decide(apiary, route)
  for hive in route.load {
    own = route.stops.filter(stop => goes_to(stop, hive)).map(stop => Stop { ..stop, hives: none })
    alone = clearance.decide(apiary, Route { load: [hive], stops: own })
    expect result.stops.flat_map(stop => stop.findings).filter(finding => finding.hive == hive)
      == alone.stops.flat_map(stop => stop.findings)
  }
}

// The route as the model would plan it, with every stop kept and its hives listed.
fn narrowed(world: Records, route: Route) -> Route {
  var planned = copy route
  for at, stop in route.stops {
    trip = Trip(world, planned)
    planned.stops[at].hives = route.load.filter(
      hive => goes_to(stop, hive) and trip.enters(hive, at, daily_inspections(world, [hive]))
    )
  }

  planned
}

// Where the hive stands after its moves, and those of these stops that it makes.
fn site_after(world: Records, stops: [Stop], name: Name) -> Name {
  var site = (world.hives.first_where(hive => hive.id == name) else panic("it's a hive")).site
  for date in 0..=today {
    for move in world.moves {
      if move.date.number == date and move.hives.has(name) { site = move.site }
    }
  }

  stops.last_where(stop => goes_to(stop, name))?.site else site
}

test "a plan leaves behind just what the model does, and says where and why" (seed: u64) {
  var rng = random.new(seed)
  (world, route) = some_world(edit rng)
  apiary = Apiary(world)
  result = planning.plan(apiary, route)
  made = narrowed(world, route).stops
  var missed = List<(Int, Name)>()
  for at, stop in route.stops {
    for hive in route.load {
      if goes_to(stop, hive) and not goes_to(made[at], hive) { missed.push((at, hive)) }
    }
  }

  expect result.left_behind.map(left => (Int(left.position), left.hive)) == missed
  for left in result.left_behind {
    stop = route.stops[left.position]
    expect left.site == stop.site and left.arrive == stop.arrive
    expect left.waits_at == site_after(world, made[..left.position], left.hive)

    own = made[..left.position].filter(earlier => goes_to(earlier, left.hive)) + [stop]
    tried = Route { load: [left.hive], stops: own.map(listed => Stop { ..listed, hives: none }) }
    expect left.findings == clearance.decide(apiary, tried).stops
      .last()?.findings
      .filter(found => found.inspect is none)
  }

  load = route.load.filter(hive => made.any(stop => goes_to(stop, hive)))
  stops = made.filter_map(stop => match (stop.hives else []).size {
    0 => none
    size if size == load.size => Stop { ..stop, hives: none }
    else => stop
  })

  expect result.route == if load.is_empty() { none } else { Route { load, stops } }
}

test "a planned route has no hive that must stay, and needs no more planning" (seed: u64) {
  var rng = random.new(seed)
  (world, route) = some_world(edit rng)
  apiary = Apiary(world)
  result = planning.plan(apiary, route)
  expect Set.of(result.left_behind.map(left => left.hive))
    == Set.of(clearance.decide(apiary, route).must_stay)

  expect result.was_clear() == (clearance.decide(apiary, route).verdict == :clear)

  planned = result.route else return
  answer = clearance.decide(apiary, planned)
  trip = Trip(world, planned)
  expect result.clearance == answer and answer.must_stay.is_empty()
  expect planned.load.all(hive => trip.completes(hive, daily_inspections(world, [hive])))
  expect planning.plan(apiary, planned) == Plan { ..result, left_behind: [] }
}

test "a hive could enter on the first day that `decide` would take it" (seed: u64) {
  var rng = random.new(seed)
  (world, route) = some_world(edit rng)
  apiary = Apiary(world)
  made = narrowed(world, route).stops
  for left in planning.plan(apiary, route).left_behind {
    earlier = made[..left.position]
      .filter(stop => goes_to(stop, left.hive))
      .map(stop => Stop { ..stop, hives: none })

    // In these worlds, a hive that's still refused on day 50 is in a zone that's never lifted.
    days = List.filled_by(50 - left.arrive.number, after => day(left.arrive.number + 1 + after))
    expect left.could_enter == days.first_where(arrive => {
      waited = Route { load: [left.hive], stops: earlier + [Stop { site: left.site, arrive }] }
      clearance.decide(apiary, waited).must_stay.is_empty()
    })

    // It's asked for what `decide` would ask of it on that day.
    arrive = left.could_enter else continue
    waited = Route { load: [left.hive], stops: earlier + [Stop { site: left.site, arrive }] }
    findings = clearance.decide(apiary, waited).stops[earlier.size].findings
    expect left.to_arrange == if findings.is_empty() { none } else { findings }
  }
}

fn passed_on(hive: Name, hazard: Name, date: Day) -> Certificate {
  Certificate { id: "booked", hives: [hive], hazards: [hazard], date }
}

// Why the model refuses a hive at this stop, in the report's words.
fn Trip.why_refused(self, at: Int, finding: Finding) -> Text {
  rule = finding.rule
  if rule.needs == :no_exposure { return "refused for exposure to {rule.hazard} within" }

  on_arrival = passed_on(finding.hive, rule.hazard, @route.stops[at].arrive)
  if @meets(finding.hive, at, rule, [on_arrival]) {
    "refused, as there's no working day for an inspection for {rule.hazard}\n"
  } else {
    "refused, as an inspection for {rule.hazard} would come too soon after the exposure\n"
  }
}

test "each refusal is given its true reason" (seed: u64) {
  var rng = random.new(seed)
  (world, route) = some_world(edit rng)
  apiary = Apiary(world)
  trip = Trip(world, route)
  result = clearance.decide(apiary, route)
  for at, stop in result.stops {
    for finding in stop.findings.filter(found => found.inspect is none) {
      alone = Clearance { ..result, stops: [StopResult { ..stop, findings: [finding] }] }
      expect report.of_clearance(alone).contains(trip.why_refused(at, finding))
    }
  }

  made = narrowed(world, route).stops
  for left in planning.plan(apiary, route).left_behind {
    tried =
      Trip(world, Route { ..route, stops: made[..left.position] + [route.stops[left.position]] })
    for finding in left.findings {
      entry = LeftBehind { ..left, findings: [finding] }
      expect report.of_plan(Plan { left_behind: [entry], route: none, clearance: none })
        .contains(tried.why_refused(left.position, finding))
    }
  }
}

// Each hive that the plan's report leaves behind, with the words of its entry.
fn entries_of(plan: Plan) -> Set<(Text, Text)> {
  var entries = List<Text>()
  for line in report.of_plan(plan).lines()[1..] {
    if line.is_empty() { break }
    if not line.starts_with("    ") { entries.push("") }
    entries[entries.size - 1].add("{line}\n")
  }

  var by_hive = Set<(Text, Text)>()
  for entry in entries {
    (hives, some(words)) = entry.cut(':') else panic("an entry begins with its hives")
    for hive in hives.split(',') { by_hive.add((hive.trim(), words)) }
  }

  by_hive
}

test "an answer that's saved and read back says the same" (seed: u64) {
  var rng = random.new(seed)
  (world, route) = some_world(edit rng)
  apiary = Apiary(world)
  result = clearance.decide(apiary, route)
  expect json.decode_strict<Clearance>(json.encode(result)) == result

  plan = planning.plan(apiary, route)
  saved = json.decode_strict<Plan>(json.encode(plan))
  expect saved.route == plan.route and saved.clearance == plan.clearance
  expect entries_of(saved) == entries_of(plan)

  // The JSON tells stops apart only by site and date.
  if Set.of(route.stops.map(stop => (stop.site, stop.arrive))).size == route.stops.size {
    expect report.of_plan(saved) == report.of_plan(plan)
  }
}

// The hazard and the working days of each inspection that the report lists under "waits at".
fn told_to_arrange(world: Records, left: LeftBehind) -> List<(Name, List<Day>)> {
  text = report.of_plan(Plan { left_behind: [left], route: none, clearance: none })
  text.lines().filter_map(line => {
    words = (try line.strip_prefix("      inspect for ")).words().list()
    dates = words.filter_map(word => Day.read(word))
    (words[0], working_days(world, dates[0], dates[dates.size - 1]))
  })
}

fn working_days(world: Records, first: Day, last: Day) -> List<Day> {
  List
    .filled_by(last.days_since(first) + 1, after => day(first.number + after))
    .filter(date => is_working_day(world, date))
}

test "a hive that waits gets in with its entry's inspections, and needs each" (seed: u64) {
  var rng = random.new(seed)
  (world, route) = some_world(edit rng)
  made = narrowed(world, route).stops
  for left in planning.plan(Apiary(world), route).left_behind {
    told = told_to_arrange(world, left)
    expect told.is_empty() or left.could_enter is not none

    arrive = left.could_enter else continue
    at = left.position
    trip = Trip(world, Route { ..route, stops: made[..at] + [Stop { site: left.site, arrive }] })
    passed = told.map(((hazard, days)) => passed_on(left.hive, hazard, days[rng.below(days.size)]))
    expect trip.enters(left.hive, at, passed)

    // Each is for a rule that the hive would miss, on just the days that would meet it.
    missed = trip.rules(at).filter(rule => not trip.meets(left.hive, at, rule, []))
    needed = missed.map(rule => {
      days = working_days(world, day(today), arrive)
        .filter(date => trip.meets(left.hive, at, rule, [passed_on(left.hive, rule.hazard, date)]))
      (rule.hazard, days)
    })

    expect told == Set.of(needed).keys()
  }
}
