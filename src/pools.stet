// Records give the day of a swap or a split, but not the hour. So whatever could have passed
// between hives in some order of the day's work is taken to have passed.
part terms/pools

import ./records { Name }

pub data Split { parent: Name, child: Name }

// One day's work. Each split comes after the one that made its parent.
pub data Work { splits: List<Split> = [], swaps: List<List<Name>> = [] }

// The order of the work that passes on the most. A pool is a group of hives that swaps link,
// directly or through others.
pub data Schedule { early_splits: List<Split>, pools: List<List<Name>>, late_splits: List<Split> }

type Links = Map<Name, List<Name>>

pub fn Work.schedule(self) -> Schedule {
  proved require is_by_descent(@splits)
  claim result.covers(self)

  // Hives share a pool only if the day's work connects them.
  claim every pool in result.pools {
    every one in pool {
      every other in pool { @connects(one, other) }
    }
  }

  var links = links_of(@swaps)

  // A split comes last, and so inherits the day's swaps, unless a swap needs the new colony.
  needed = with_ancestors(links.keys(), @splits)
  early_splits = @splits.filter(split => needed.has(split.child))
  late_splits = @splits.filter(split => not needed.has(split.child))
  prove is_by_descent(early_splits) and is_by_descent(late_splits)

  spec swapped = links
  link_halves(edit links, early_splits)
  prove every hive, _ in swapped { needed.has(hive) }
  prove every hive, _ in links { needed.has(hive) }

  pools = linked_groups(links)
  prove every pool in pools {
    every hive in pool { needed.has(hive) }
  }

  prove every split in early_splits { needed.has(split.parent) }
  prove every split in late_splits { not needed.has(split.child) }
  prove every pool in pools { respects(pool, swapped) }
  prove every pool in pools { keeps_together(pool, @swaps) }
  prove every group: List<Name> {
    if @stays_inside(group) { respects(group, links) }
  } by {
    prove respects(group, swapped)
  }

  Schedule { early_splits, pools, late_splits }
}

fn links_of(swaps: [List<Name>]) -> Links {
  claim is_mutual(result)
  claim every hives in swaps {
    hives.size < 2 or every hive in hives { result.has(hive) }
  }

  claim every group: List<Name> { respects(group, result) == keeps_together(group, swaps) }

  var links = Links()
  for hives in swaps { link_in_line(edit links, hives) }

  links
}

fn link_in_line(edit links: Links, hives: [Name]) {
  proved require is_mutual(links)
  claim is_mutual(links)
  claim every hive, _ in old links { links.has(hive) }
  claim hives.size < 2 or every hive in hives { links.has(hive) }
  claim every group: List<Name> {
    respects(group, links) == (respects(group, old links) and has_all_or_none(group, hives))
  }

  for at in 1..hives.size { link(edit links, hives[at - 1], hives[at]) }
}

fn with_ancestors(hives: [Name], splits: [Split]) -> Set<Name> {
  proved require is_by_descent(splits)
  claim every hive in hives { result.has(hive) }
  claim every split in splits { not result.has(split.child) or result.has(split.parent) }

  var found = Set.of(hives)
  for split in reverse splits {
    if found.has(split.child) { found.add(split.parent) }
  }

  found
}

// If both halves swap, what reached the parent may have gone on through the new colony.
fn link_halves(edit links: Links, splits: [Split]) {
  proved require is_mutual(links), is_by_descent(splits)
  claim is_mutual(links)
  claim every hive, _ in old links { links.has(hive) }
  claim every hive, _ in links {
    (old links).has(hive) or any split in splits { split.child == hive }
  }

  claim every split in splits {
    not links.has(split.parent) or is_linked(links, split.parent, split.child)
  }

  claim every group: List<Name> {
    if respects(group, links) { respects(group, old links) }
  }

  claim every group: List<Name> {
    if respects(group, old links) and keeps_halves(group, splits) { respects(group, links) }
  }

  for split in splits {
    if links.has(split.parent) { link(edit links, split.parent, split.child) }
  }
}

fn linked_groups(links: Links) -> List<List<Name>> {
  proved require is_mutual(links)
  claim are_apart(result)
  claim every hive, _ in links {
    any pool in result { pool.has(hive) }
  }

  claim every pool in result { is_pool(pool, links) }

  var pools = List<List<Name>>(), seen = Set<Name>()
  for start, _ in links {
    invariant are_apart(pools)
    invariant every hive: Name {
      seen.has(hive) == any pool in pools { pool.has(hive) }
    }

    invariant every pool in pools { is_pool(pool, links) }
    invariant every hive, _ in links { _rest.has(hive) or seen.has(hive) }

    if not seen.has(start) { pools.push(gather(links, start, edit seen)) }
  }

  pools
}

// Finds the hives that are linked to `start`, and marks them as seen.
fn gather(links: Links, start: Name, edit seen: Set<Name>) -> List<Name> {
  proved require is_mutual(links), links.has(start), not seen.has(start)
  proved require every one in seen {
    every other: Name { not is_linked(links, one, other) or seen.has(other) }
  }

  claim result.has(start) and is_pool(result, links)
  claim every hive in result { not (old seen).has(hive) }
  claim every hive: Name { seen.has(hive) == ((old seen).has(hive) or result.has(hive)) }

  seen.add(start)
  var pool: List<Name> = [start], done = 0
  while done < pool.size {
    invariant is_gathering(pool, links, start, old seen, seen)
    invariant every one in pool[..done] {
      every other: Name { not is_linked(links, one, other) or seen.has(other) }
    }

    spec earlier = pool
    others = links[pool[done]]
    for at, other in others {
      invariant is_gathering(pool, links, start, old seen, seen)
      invariant every met in others[..at] { seen.has(met) }

      prove is_linked(links, earlier[done], other) and pool.has(earlier[done])
      if seen.add(other) { pool.push(other) }
    }

    done += 1
  }

  pool
}

fn link(edit links: Links, one: Name, other: Name) {
  claim every from: Name {
    every to: Name {
      is_new = (from == one and to == other) or (from == other and to == one)
      is_linked(links, from, to) == (is_linked(old links, from, to) or is_new)
    }
  }

  claim every hive: Name {
    links.has(hive) == ((old links).has(hive) or hive == one or hive == other)
  }

  claim if is_mutual(old links) { is_mutual(links) }
  claim every group: List<Name> {
    respects(group, links) == (respects(group, old links) and group.has(one) == group.has(other))
  }

  links.get_or_insert(one, []).push(other)
  links.get_or_insert(other, []).push(one)
  prove is_linked(links, one, other)
}

test "swaps that share a hive make one pool" {
  work = Work { swaps: [["A", "B"], ["C", "D"], ["E", "F", "G"], ["D", "B"]] }
  expect work.schedule().pools == [["A", "B", "D", "C"], ["E", "F", "G"]]
}

test "a split comes before the swaps only if one of them needs it" {
  splits = [Split { parent: "A", child: "B" }, Split { parent: "B", child: "C" }]
  expect Work { splits, swaps: [["A", "X"]] }.schedule()
    == Schedule { early_splits: [], pools: [["A", "X"]], late_splits: splits }
  expect Work { splits, swaps: [["C", "X"]] }.schedule()
    == Schedule { early_splits: splits, pools: [["C", "X"]], late_splits: [] }
  expect Work { splits, swaps: [["A", "X"], ["C", "Y"]] }.schedule().pools
    == [["A", "X", "B", "C", "Y"]]
}
