// The terms that pools.stet's claims are stated in.
part of pools

// Whether no colony is split before it's made.
pub spec fn is_by_descent(splits: [Split]) -> Bool {
  every later, split in splits {
    every at in 0..later + 1 { splits[at].parent != split.child }
  }
}

// Whether the steps have all of the work, in an order that loses nothing.
pub spec fn covers(steps: [Step], work: Work) -> Bool {
  has_splits = every split in work.splits {
    any step in steps { step.splits.has(split) }
  }

  has_swaps = every hives in work.swaps {
    hives.size < 2 or any step in steps {
      every hive in hives { step.pool.has(hive) }
    }
  }

  // Once a step is done, no later one adds to its hives or to their parents.
  is_ordered = every later, step in steps {
    every at in 0..later { leaves_alone(step.pool, steps[at]) }
  }

  has_splits
    and has_swaps
    and is_ordered
    and every step in steps { has_own_splits(step, work.splits) }
}

pub spec fn leaves_alone(pool: [Name], done: Step) -> Bool {
  (every hive in done.pool { not pool.has(hive) })
    and every split in done.splits { not pool.has(split.parent) }
}

// Whether the step's splits are among these, in order, and make colonies of its own pool.
pub spec fn has_own_splits(step: Step, splits: [Split]) -> Bool {
  is_by_descent(step.splits)
    and every split in step.splits { splits.has(split) and step.pool.has(split.child) }
}

spec fn are_apart(pools: [List<Name>]) -> Bool {
  every later, pool in pools {
    every at in 0..later {
      every hive in pool { not pools[at].has(hive) }
    }
  }
}

// Whether a chain of the day's swaps and splits leads from one hive to the other. That's so if
// there's no way to fence them apart without cutting through a swap or a split.
pub spec fn Work.connects(self, one: Name, other: Name) -> Bool {
  every group: List<Name> {
    not @stays_inside(group) or group.has(one) == group.has(other)
  }
}

pub spec fn Work.connects_all(self, hives: [Name]) -> Bool {
  every one in hives {
    every other in hives { @connects(one, other) }
  }
}

pub spec fn Work.stays_inside(self, group: [Name]) -> Bool {
  keeps_together(group, @swaps) and keeps_halves(group, @splits)
}

spec fn keeps_together(group: [Name], swaps: [List<Name>]) -> Bool {
  every hives in swaps { has_all_or_none(group, hives) }
}

spec fn keeps_halves(group: [Name], splits: [Split]) -> Bool {
  every split in splits { group.has(split.parent) == group.has(split.child) }
}

pub spec fn has_all_or_none(group: [Name], hives: [Name]) -> Bool {
  every hive in hives { group.has(hive) == group.has(hives[0]) }
}

spec fn is_linked(links: Links, one: Name, other: Name) -> Bool {
  opaque
  links.get(one) is some(others) and others.has(other)
}

spec fn is_mutual(links: Links) -> Bool {
  every one: Name {
    every other: Name {
      not is_linked(links, one, other) or (links.has(other) and is_linked(links, other, one))
    }
  }
}

// Whether no link leads into the group or out of it.
spec fn respects(group: [Name], links: Links) -> Bool {
  opaque
  every one: Name {
    every other: Name {
      not is_linked(links, one, other) or group.has(one) == group.has(other)
    }
  }
}

spec fn has_givers(hives: Set<Name>, links: Links) -> Bool {
  every one: Name {
    every other: Name {
      not (is_linked(links, one, other) and hives.has(one)) or hives.has(other)
    }
  }
}

// Whether each hive takes only from its own pool and from earlier ones.
spec fn follow_givers(pools: [List<Name>], links: Links) -> Bool {
  every later, pool in pools {
    every at in 0..later {
      every one in pools[at] {
        every other in pool { not is_linked(links, one, other) }
      }
    }
  }
}

// A pool never parts two hives that take from each other, and links join all of its hives.
spec fn is_pool(pool: [Name], links: Links) -> Bool {
  (every one: Name {
    every other: Name {
      not (is_linked(links, one, other) and is_linked(links, other, one))
        or pool.has(one) == pool.has(other)
    }
  }) and every group: List<Name> { not respects(group, links) or has_all_or_none(group, pool) }
}

// What holds of a pool while the search from `start` is still adding to it.
spec fn is_gathering(
  pool: [Name],
  links: Links,
  start: Name,
  seen_before: Set<Name>,
  seen: Set<Name>,
) -> Bool {
  pool.first() == start
    and (every hive in pool { not seen_before.has(hive) })
    and (every hive: Name { seen.has(hive) == (seen_before.has(hive) or pool.has(hive)) })
    and every group: List<Name> { not respects(group, links) or has_all_or_none(group, pool) }
}
