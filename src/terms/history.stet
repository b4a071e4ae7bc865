// The terms that history.stet's claims are stated in.
part of history

spec fn arrivals_in(moves: [Move], hive: Name) -> [Arrival] {
  moves
    .filter(move => move.hives.has(hive))
    .map(move => Arrival { site: move.site, date: move.date })
}

// A hive's moves by date, and on one day in the order that they're listed.
spec fn moves_of(records: Records, hive: Name) -> [Arrival] {
  arrivals_in(by_date(records.moves), hive)
}

spec fn itinerary(records: Records, hive: Hive) -> [Arrival] {
  [Arrival { site: hive.site, date: hive.since }] + moves_of(records, hive.id)
}

// A stay lasts from one arrival up to and including the day of the next.
spec fn stay_at(arrivals: [Arrival], at: Int, region: Name, through: Day) -> Stay {
  require 0 <= at < arrivals.size

  last = if at + 1 < arrivals.size { arrivals[at + 1].date } else { through }
  Stay { site: arrivals[at].site, region, first: arrivals[at].date, last }
}

spec fn has_stay(
  history: [Exposure],
  records: Records,
  arrivals: [Arrival],
  at: Int,
  through: Day,
) -> Bool {
  0 <= at < arrivals.size and any region in records.regions {
    region.sites.has(arrivals[at].site)
      and exposure.accounts_for(history, stay_at(arrivals, at, region.id, through), records.zones)
  }
}

spec fn is_of_stay(
  had: Exposure,
  records: Records,
  arrivals: [Arrival],
  at: Int,
  through: Day,
) -> Bool {
  0 <= at < arrivals.size and any region in records.regions {
    region.sites.has(arrivals[at].site)
      and exposure.is_from_stay(had, stay_at(arrivals, at, region.id, through), records.zones)
  }
}

spec fn unrecorded_past(hive: Hive) -> Exposure {
  Exposure { source: :unrecorded, first: hive.since, last: hive.since, contact: hive.since }
}

// Whether the history has the time before the hive's records, and each day that it stood in a zone.
spec fn has_own_exposures(history: [Exposure], records: Records, hive: Hive, through: Day) -> Bool {
  arrivals = itinerary(records, hive)
  (hive.split_from is not none or history.has(unrecorded_past(hive)))
    and every at in 0..arrivals.size { has_stay(history, records, arrivals, at, through) }
}

spec fn is_own_exposure(had: Exposure, records: Records, hive: Hive, through: Day) -> Bool {
  arrivals = itinerary(records, hive)
  (hive.split_from is none and had == unrecorded_past(hive))
    or any at in 0..arrivals.size { is_of_stay(had, records, arrivals, at, through) }
}

spec fn is_split_of(split: Split, day: Day, hive: Hive) -> Bool {
  hive.id == split.child and hive.split_from == split.parent and hive.since == day
}

spec fn is_on_record(work: Work, day: Day, apiary: Apiary) -> Bool {
  pools.is_by_descent(work.splits)
    and (every split in work.splits {
      apiary.hives.get(split.child) is some(hive) and is_split_of(split, day, hive)
    })
    and every hives in work.swaps {
      any swap in apiary.records.swaps { swap.hives == hives and swap.date == day }
    }
}

spec fn has_only_splits_of(work: Work, day: Day, hives: [Hive]) -> Bool {
  work.swaps.is_empty() and pools.is_by_descent(work.splits) and every split in work.splits {
    any hive in hives { is_split_of(split, day, hive) }
  }
}

spec fn has_split(days: Map<Day, Work>, hive: Hive) -> Bool {
  parent = hive.split_from else return true
  days.get(hive.since) is some(work) and work.splits.has(Split { parent, child: hive.id })
}

spec fn has_swap(days: Map<Day, Work>, swap: Swap) -> Bool {
  days.get(swap.date) is some(work) and work.swaps.has(swap.hives)
}
