// Records give the day of a swap or a split, but not the hour. So whatever could have passed
// between hives in some order of the day's work is taken to have passed.
import ./records { Name }

pub data Split { parent: Name, child: Name }

// One day's work. Each split comes after the one that made its parent.
pub data Work { splits: List<Split> = [], swaps: List<List<Name>> = [] }

// The order of the work that passes on the most. A pool is a group of hives that swaps link,
// directly or through others.
pub data Schedule { early_splits: List<Split>, pools: List<List<Name>>, late_splits: List<Split> }

pub fn Work.schedule(self) -> Schedule {
  var links = Map<Name, List<Name>>()
  for hives in @swaps {
    for at in 1..hives.size { link(edit links, hives[at - 1], hives[at]) }
  }

  // A split comes last, and so inherits the day's swaps, unless a swap needs the new colony.
  var needed = Set.of(links.keys())
  for split in reverse @splits {
    if needed.has(split.child) { needed.add(split.parent) }
  }

  // If both halves swap, what reached the parent may have gone on through the new colony.
  early_splits = @splits.filter(split => needed.has(split.child))
  for split in early_splits {
    if links.has(split.parent) { link(edit links, split.parent, split.child) }
  }

  late_splits = @splits.filter(split => not needed.has(split.child))
  Schedule { early_splits, pools: linked_groups(links), late_splits }
}

fn linked_groups(links: Map<Name, List<Name>>) -> List<List<Name>> {
  var pools = List<List<Name>>(), seen = Set<Name>()
  for start, _ in links {
    if not seen.add(start) { continue }
    var pool: List<Name> = [start], done = 0
    while done < pool.size {
      for other in links[pool[done]] {
        if seen.add(other) { pool.push(other) }
      }

      done += 1
    }

    pools.push(pool)
  }

  pools
}

fn link(edit links: Map<Name, List<Name>>, one: Name, other: Name) {
  links.get_or_insert(one, []).push(other)
  links.get_or_insert(other, []).push(one)
}

test "swaps that share a hive make one pool" {
  work = Work { swaps: [["A", "B"], ["C", "D"], ["E", "F", "G"], ["D", "B"]] }
  expect work.schedule().pools == [["A", "B", "D", "C"], ["E", "F", "G"]]
}

test "a split comes before the swaps only if one of them needs it" {
  splits = [Split { parent: "A", child: "B" }, Split { parent: "B", child: "C" }]
  expect Work { splits, swaps: [["A", "X"]] }.schedule()
    == Schedule { early_splits: [], pools: [["A", "X"]], late_splits: splits }
  expect Work { splits, swaps: [["C", "X"]] }.schedule()
    == Schedule { early_splits: splits, pools: [["C", "X"]], late_splits: [] }
  expect Work { splits, swaps: [["A", "X"], ["C", "Y"]] }.schedule().pools
    == [["A", "X", "B", "C", "Y"]]
}
