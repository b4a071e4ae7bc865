// Records don't give the hour of a split or a swap. This does one day's work in every possible
// order, with no rule of NOTES.md in it, to see what could really have got where.
import random
import ./apiary { Apiary }
import ./history { Histories }
import ./records { Hive, Name, Records, Region, Swap, Zone }
import ./samples { day }

const old_hives: List<Name> = ["A", "B", "C", "D"]
const new_hives: List<Name> = ["E", "F", "G"]

type Job = split(Hive) | swap(Swap)

// Each hive stands alone in a zone, which has the hive's name. All of the work is on day 1.
fn some_busy_day(edit rng: random.Rng) -> Records {
  var names = old_hives + new_hives[..=rng.below(new_hives.size)]
  hives = names.map(id => {
    parent = if new_hives.has(id) { some(old_hives[rng.below(old_hives.size)]) } else { none }
    Hive { id, site: id, since: day(if parent is none { 0 } else { 1 }), split_from: parent }
  })

  swaps = List.filled_by(1 + rng.below(4), _ => {
    rng.shuffle(edit names)
    Swap { hives: copy names[..if rng.below(5) == 0 { 3 } else { 2 }], date: day(1) }
  })

  Records {
    as_of: day(1),
    hazards: ["rot"],
    regions: [Region { id: "R", sites: names, rules: [] }],
    zones: names.map(id => Zone { id, hazard: "rot", sites: [id], from: day(0) }),
    hives,
    swaps,
  }
}

// `zones` has what each hive that exists so far carries. Adds each hive and zone that can meet.
fn try_orders(jobs: [Job], zones: Map<Name, Set<Name>>, edit met: Set<(Name, Name)>) {
  for hive, carried in zones {
    for zone in carried { met.add((hive, zone)) }
  }

  for at, job in jobs {
    var next = copy zones
    match job {
      :split(colony) => {
        parent = colony.split_from else panic("it's a split")
        next[colony.id] = zones[parent].union(Set.of([colony.id]))
      }
      :swap(shared) => {
        if not shared.hives.all(hive => zones.has(hive)) { continue }
        all = Set.of(shared.hives.flat_map(hive => zones[hive].keys()))
        for hive in shared.hives { next[hive] = all }
      }
    }

    try_orders(jobs[..at] + jobs[at + 1..], next, edit met)
  }
}

test "a hive carries just what some order of the day's work could bring it" (seed: u64) {
  var rng = random.new(seed)
  world = some_busy_day(edit rng)
  splits = world.hives.filter(hive => hive.split_from is not none).map(hive => Job.split(hive))
  var possible = Set<(Name, Name)>()
  try_orders(
    splits + world.swaps.map(shared => Job.swap(shared)),
    Map.of(old_hives, hive => (hive, Set.of([hive]))),
    edit possible,
  )

  histories = Histories(Apiary(world), day(1))
  var found = Set<(Name, Name)>()
  for hive in world.hives {
    for had in histories.of(hive.id) else panic("every hive has a history") {
      if had.source is :zone(zone) { found.add((hive.id, zone.id)) }
    }
  }

  expect found.difference(possible).keys() == [] and possible.difference(found).keys() == []
}
