// Records give the day of a swap or a split, but not the hour. So whatever could have passed
// between hives in some order of the day's work is taken to have passed.
import ./records { Name }

pub data Split { parent: Name, child: Name }

// One day's work. Each split comes after the one that made its parent.
pub data Work { splits: List<Split> = [], swaps: List<List<Name>> = [] }

// Returns the groups of hives that the day's swaps link, directly or through others. A colony
// that's split from one of them joins its group, since it may have left with the swapped frames.
pub fn Work.pools(self) -> List<List<Name>> {
  var links = Map<Name, List<Name>>()
  for hives in @swaps {
    for at in 1..hives.size { link(edit links, hives[at - 1], hives[at]) }
  }

  for split in @splits {
    if links.has(split.parent) { link(edit links, split.parent, split.child) }
  }

  var pools = List<List<Name>>(), seen = Set<Name>()
  for start, _ in links {
    if not seen.add(start) { continue }
    var pool: List<Name> = [start], done = 0
    while done < pool.size {
      for other in links[pool[done]] {
        if seen.add(other) { pool.push(other) }
      }

      done += 1
    }

    pools.push(pool)
  }

  pools
}

fn link(edit links: Map<Name, List<Name>>, one: Name, other: Name) {
  links.get_or_insert(one, []).push(other)
  links.get_or_insert(other, []).push(one)
}

test "swaps that share a hive make one pool" {
  work = Work { swaps: [["A", "B"], ["C", "D"], ["E", "F", "G"], ["D", "B"]] }
  expect work.pools() == [["A", "B", "D", "C"], ["E", "F", "G"]]
}

test "a split joins its parent's pool, but a parent doesn't join its split's" {
  splits = [Split { parent: "A", child: "B" }, Split { parent: "B", child: "C" }]
  expect Work { splits, swaps: [["A", "X"]] }.pools() == [["A", "X", "B", "C"]]
  expect Work { splits, swaps: [["C", "X"]] }.pools() == [["C", "X"]]
}
