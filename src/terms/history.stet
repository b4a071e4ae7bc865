// The terms that history.stet's claims are stated in.
part of history

spec fn is_split_of(split: Split, day: Day, hive: Hive) -> Bool {
  hive.id == split.child and hive.split_from == split.parent and hive.since == day
}

spec fn is_on_record(work: Work, day: Day, apiary: Apiary) -> Bool {
  pools.is_by_descent(work.splits)
    and (every split in work.splits {
      apiary.hives.get(split.child) is some(hive) and is_split_of(split, day, hive)
    })
    and every hives in work.swaps {
      any swap in apiary.records.swaps { swap.hives == hives and swap.date == day }
    }
}

spec fn has_only_splits_of(work: Work, day: Day, hives: [Hive]) -> Bool {
  work.swaps.is_empty() and pools.is_by_descent(work.splits) and every split in work.splits {
    any hive in hives { is_split_of(split, day, hive) }
  }
}

spec fn has_split(days: Map<Day, Work>, hive: Hive) -> Bool {
  parent = hive.split_from else return true
  days.get(hive.since) is some(work) and work.splits.has(Split { parent, child: hive.id })
}

spec fn has_swap(days: Map<Day, Work>, swap: Swap) -> Bool {
  days.get(swap.date) is some(work) and work.swaps.has(swap.hives)
}
