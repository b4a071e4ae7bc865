// The terms that pools.stet's claims are stated in.
part of pools

// Whether no colony is split before it's made.
pub spec fn is_by_descent(splits: [Split]) -> Bool {
  every later, split in splits {
    every at in 0..later + 1 { splits[at].parent != split.child }
  }
}

// Whether the schedule has all of the work, in an order that loses nothing.
pub spec fn Schedule.covers(self, work: Work) -> Bool {
  has_splits = every split: Split {
    work.splits.has(split) == (@early_splits.has(split) or @late_splits.has(split))
  }

  has_swaps = every hives in work.swaps {
    every one in hives {
      every other in hives { one == other or are_pooled(@pools, one, other) }
    }
  }

  // A colony that's split early gets whatever its parent does afterward.
  early_halves_share = every split in @early_splits {
    every pool in @pools { not pool.has(split.parent) or pool.has(split.child) }
  }

  // One that's split late isn't needed before then.
  late_halves_wait = every split in @late_splits {
    (every pool in @pools { not pool.has(split.child) })
      and every early in @early_splits { early.parent != split.child }
  }

  is_ordered = is_by_descent(@early_splits) and is_by_descent(@late_splits) and are_apart(@pools)
  has_splits and has_swaps and early_halves_share and late_halves_wait and is_ordered
}

pub spec fn are_pooled(pools: [List<Name>], one: Name, other: Name) -> Bool {
  any pool in pools { pool.has(one) and pool.has(other) }
}

pub spec fn are_apart(pools: [List<Name>]) -> Bool {
  every later, pool in pools {
    every at in 0..later {
      every hive in pool { not pools[at].has(hive) }
    }
  }
}

// Whether a chain of the day's swaps and splits leads from one hive to the other. That's so if
// there's no way to fence them apart without cutting through a swap or a split.
pub spec fn Work.connects(self, one: Name, other: Name) -> Bool {
  every group: List<Name> {
    not @stays_inside(group) or group.has(one) == group.has(other)
  }
}

pub spec fn Work.stays_inside(self, group: [Name]) -> Bool {
  keeps_together(group, @swaps) and keeps_halves(group, @splits)
}

spec fn keeps_together(group: [Name], swaps: [List<Name>]) -> Bool {
  every hives in swaps { has_all_or_none(group, hives) }
}

spec fn keeps_halves(group: [Name], splits: [Split]) -> Bool {
  every split in splits { group.has(split.parent) == group.has(split.child) }
}

pub spec fn has_all_or_none(group: [Name], hives: [Name]) -> Bool {
  every hive in hives { group.has(hive) == group.has(hives[0]) }
}

spec fn is_linked(links: Links, one: Name, other: Name) -> Bool {
  opaque
  links.get(one) is some(others) and others.has(other)
}

spec fn is_mutual(links: Links) -> Bool {
  every one: Name {
    every other: Name {
      not is_linked(links, one, other) or (links.has(other) and is_linked(links, other, one))
    }
  }
}

// Whether no link leads into the group or out of it.
spec fn respects(group: [Name], links: Links) -> Bool {
  opaque
  every one: Name {
    every other: Name {
      not is_linked(links, one, other) or group.has(one) == group.has(other)
    }
  }
}

// A pool is as large as it has to be to respect the links, and no larger.
spec fn is_pool(pool: [Name], links: Links) -> Bool {
  respects(pool, links)
    and (every hive in pool { links.has(hive) })
    and every group: List<Name> { not respects(group, links) or has_all_or_none(group, pool) }
}

// What holds of a pool while the search from `start` is still adding to it.
spec fn is_gathering(
  pool: [Name],
  links: Links,
  start: Name,
  seen_before: Set<Name>,
  seen: Set<Name>,
) -> Bool {
  pool.first() == start
    and (every hive in pool { links.has(hive) and not seen_before.has(hive) })
    and (every hive: Name { seen.has(hive) == (seen_before.has(hive) or pool.has(hive)) })
    and every group: List<Name> { not respects(group, links) or has_all_or_none(group, pool) }
}
