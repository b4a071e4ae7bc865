// Records give the day of a swap or a split, but not the hour. So whatever could have passed
// between hives in some order of the day's work is taken to have passed.
part terms/pools

import graph
import ./records { Name }

pub data Split { parent: Name, child: Name }

// One day's work. Each split comes after the one that made its parent.
pub data Work { splits: List<Split> = [], swaps: List<List<Name>> = [] }

// The splits that make a pool's new colonies, and then its swaps. A pool is a group of hives that
// can all pass things to each other that day, and may be a single hive.
pub data Step { splits: List<Split> = [], pool: List<Name> }

// For each hive, the hives that it takes from directly: those that it swaps with, and its parent.
type Links = Map<Name, List<Name>>

// The order of the work that passes on the most, in which a pool follows those that it takes from.
pub fn Work.schedule(self) -> List<Step> {
  proved require is_by_descent(@splits)
  claim covers(result, self)

  // Hives share a pool only if the day's work connects them.
  claim every step in result { @connects_all(step.pool) }

  var links = links_of(@swaps)
  spec swapped = links
  link_to_parents(edit links, @splits)

  pools = linked_groups(links)
  prove every pool in pools { respects(pool, swapped) }
  prove every pool in pools { keeps_together(pool, @swaps) }
  prove every hives in @swaps {
    hives.size < 2 or any pool in pools { pool.has(hives[0]) and has_all_or_none(pool, hives) }
  }

  prove every group: List<Name> {
    if @stays_inside(group) { respects(group, links) }
  } by {
    prove respects(group, swapped)
  }

  with_splits(pools, @splits)
}

fn links_of(swaps: [List<Name>]) -> Links {
  claim is_mutual(result)
  claim every hives in swaps {
    hives.size < 2 or every hive in hives { result.has(hive) }
  }

  claim every group: List<Name> { respects(group, result) == keeps_together(group, swaps) }

  var links = Links()
  for hives in swaps { link_in_line(edit links, hives) }

  links
}

fn link_in_line(edit links: Links, hives: [Name]) {
  proved require is_mutual(links)
  claim is_mutual(links)
  claim every hive, _ in old links { links.has(hive) }
  claim hives.size < 2 or every hive in hives { links.has(hive) }
  claim every group: List<Name> {
    respects(group, links) == (respects(group, old links) and has_all_or_none(group, hives))
  }

  for at in 1..hives.size { link(edit links, hives[at - 1], hives[at]) }
}

// These links go one way, since nothing passes from a new colony to its parent.
fn link_to_parents(edit links: Links, splits: [Split]) {
  claim every hive, _ in old links { links.has(hive) }
  claim every split in splits { links.has(split.child) }
  claim every from: Name {
    every to: Name {
      is_linked(links, from, to)
        == (is_linked(old links, from, to) or splits.has(Split { parent: to, child: from }))
    }
  }

  for split in splits {
    _ = links.get_or_insert(split.parent, [])
    links.get_or_insert(split.child, []).push(split.parent)
  }
}

// Each hive comes after those that it takes from, unless they take from it too.
fn givers_first(links: Links) -> List<Name> {
  claim every hive: Name { result.has(hive) == links.has(hive) }

  hives = links.keys()
  edges = hives.flat_map(hive => links[hive].map(giver => (hive, giver)))
  ranks = positions_in(graph.strongly_connected_components(hives, edges))
  hives.sorted_by(hive => ranks[hive])
}

fn positions_in(groups: [List<Name>]) -> Map<Name, Size> {
  claim every hive, at in result { at < groups.size and groups[at].has(hive) }

  var positions = Map<Name, Size>()
  for at, group in groups {
    for hive in group { positions[hive] = at }
  }

  positions
}

// The graph's components aren't proved, so they only choose where each search starts. A poor choice
// would make a pool too large, but couldn't lose an exposure.
fn linked_groups(links: Links) -> List<List<Name>> {
  claim are_apart(result) and follow_givers(result, links)
  claim every hive, _ in links {
    any pool in result { pool.has(hive) }
  }

  claim every pool in result { is_pool(pool, links) }

  var pools = List<List<Name>>(), seen = Set<Name>()
  starts = givers_first(links)
  for start in starts {
    invariant every hive: Name {
      seen.has(hive) == any pool in pools { pool.has(hive) }
    }

    if not seen.has(start) { pools.push(gather(links, start, edit seen)) }
  }

  pools
}

// Finds the hives not yet seen that `start` takes from, directly or through others, and marks them.
fn gather(links: Links, start: Name, edit seen: Set<Name>) -> List<Name> {
  proved require has_givers(seen, links), not seen.has(start)
  claim result.has(start) and is_pool(result, links) and has_givers(seen, links)
  claim every hive in result { not (old seen).has(hive) }
  claim every hive: Name { seen.has(hive) == ((old seen).has(hive) or result.has(hive)) }

  seen.add(start)
  var pool: List<Name> = [start], done = 0
  while done < pool.size {
    invariant is_gathering(pool, links, start, old seen, seen)
    invariant every one in pool[..done] {
      every other: Name { not is_linked(links, one, other) or seen.has(other) }
    }

    spec earlier = pool
    others = links[pool[done]]
    for at, other in others {
      invariant is_gathering(pool, links, start, old seen, seen)
      invariant every met in others[..at] { seen.has(met) }

      prove is_linked(links, earlier[done], other) and pool.has(earlier[done])
      if seen.add(other) { pool.push(other) }
    }

    done += 1
  }

  pool
}

// Puts each split with the pool that its new colony is in.
fn with_splits(pools: [List<Name>], splits: [Split]) -> List<Step> {
  proved require is_by_descent(splits)
  claim result.size == pools.size
  claim every at, step in result { step.pool == pools[at] and has_own_splits(step, splits) }
  claim every split in splits {
    any step in result { step.splits.has(split) }
  }

  positions = positions_in(pools)
  var steps = pools.map(pool => Step { pool })
  for done, split in splits {
    invariant every at, step in steps {
      step.pool == pools[at] and has_own_splits(step, splits[..done])
    }

    steps[positions[split.child]].splits.push(split)
  }

  steps
}

fn link(edit links: Links, one: Name, other: Name) {
  claim every from: Name {
    every to: Name {
      is_new = (from == one and to == other) or (from == other and to == one)
      is_linked(links, from, to) == (is_linked(old links, from, to) or is_new)
    }
  }

  claim every hive: Name {
    links.has(hive) == ((old links).has(hive) or hive == one or hive == other)
  }

  claim if is_mutual(old links) { is_mutual(links) }
  claim every group: List<Name> {
    respects(group, links) == (respects(group, old links) and group.has(one) == group.has(other))
  }

  links.get_or_insert(one, []).push(other)
  links.get_or_insert(other, []).push(one)
  prove is_linked(links, one, other)
}

test "swaps that share a hive make one pool" {
  work = Work { swaps: [["A", "B"], ["C", "D"], ["E", "F", "G"], ["D", "B"]] }
  expect work.schedule() == [Step { pool: ["A", "B", "D", "C"] }, Step { pool: ["E", "F", "G"] }]
}

test "a split comes after its parent's swaps, and before its own" {
  splits = [Split { parent: "A", child: "B" }, Split { parent: "B", child: "C" }]
  expect Work { splits, swaps: [["C", "Y"], ["A", "X"]] }.schedule() == [
    Step { pool: ["A", "X"] },
    Step { splits: [splits[0]], pool: ["B"] },
    Step { splits: [splits[1]], pool: ["C", "Y"] },
  ]
}

test "a new colony shares its parent's pool only if its frames can get back there" {
  splits = [Split { parent: "A", child: "B" }, Split { parent: "C", child: "D" }]
  expect Work { splits, swaps: [["B", "C"]] }.schedule().map(step => step.pool)
    == [["A"], ["B", "C"], ["D"]]
  expect Work { splits, swaps: [["B", "C"], ["D", "A"]] }.schedule()
    == [Step { splits, pool: ["B", "C", "A", "D"] }]
}
