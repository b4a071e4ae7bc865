// What each stage of a day's work does to the histories, and why that loses and invents nothing.
part of history

spec fn inherits(child: [Exposure], history: [Exposure], parent: Name, day: Day) -> Bool {
  every had in history {
    had.first.number > day.number
      or any got in child { exposure.is_inherited(had, parent, day, got) }
  }
}

spec fn Histories.differs_only_in(self, earlier: Histories, hives: [Name]) -> Bool {
  every hive: Name { hives.has(hive) or @past(hive) == earlier.past(hive) }
}

spec fn Histories.follows_split(self, earlier: Histories, split: Split, day: Day) -> Bool {
  @extends(earlier)
    and @differs_only_in(earlier, [split.child])
    and inherits(@past(split.child), earlier.past(split.parent), split.parent, day)
    and every got in @past(split.child) {
      earlier.past(split.child).has(got) or earlier.is_from_parent(got, split.parent, day)
    }
}

spec fn Histories.follows_splits(self, earlier: Histories, splits: [Split], day: Day) -> Bool {
  opaque
  @extends(earlier)
    and (every split in splits {
      inherits(@past(split.child), @past(split.parent), split.parent, day)
    })
    and every hive: Name {
      every got in @past(hive) {
        earlier.past(hive).has(got) or any split in splits {
          split.child == hive and @is_from_parent(got, split.parent, day)
        }
      }
    }
}

proof fn one_more_split(
  start: Histories,
  earlier: Histories,
  now: Histories,
  splits: [Split],
  at: Int,
  day: Day,
) {
  require 0 <= at < splits.size, pools.is_by_descent(splits)
  require earlier.follows_splits(start, splits[..at], day),
    now.follows_split(earlier, splits[at], day)
  claim now.follows_splits(start, splits[..at + 1], day)

  prove every split in splits[..at + 1] { now.past(split.parent) == earlier.past(split.parent) }
}

spec fn Histories.is_carrier(
  self,
  carrier: Carrier,
  source: Source,
  pool: [Name],
  day: Day,
) -> Bool {
  pool.has(carrier.hive) and exposure.carries(@past(carrier.hive), day, source, carrier.contact)
}

spec fn lists_carrier(
  by_source: Map<Source, List<Carrier>>,
  source: Source,
  hive: Name,
  contact: Int,
) -> Bool {
  any carrier in by_source.get(source) else [] {
    carrier.hive == hive and carrier.contact.number >= contact
  }
}

spec fn has_from_each(
  history: [Exposure],
  hive: Name,
  source: Source,
  carriers: [Carrier],
  day: Day,
) -> Bool {
  every carrier in carriers {
    carrier.hive == hive or has_fresh(history, source, carrier.contact.number, day)
  }
}

spec fn Histories.adds_only_from(
  self,
  earlier: Histories,
  source: Source,
  carriers: [Carrier],
  day: Day,
) -> Bool {
  every hive: Name {
    every got in @past(hive) {
      earlier.past(hive).has(got) or any from in carriers {
        from.hive != hive
          and got == Exposure {
            source,
            first: day,
            last: day,
            contact: from.contact,
            frames_from: from.hive,
          }
      }
    }
  }
}

spec fn takes_all_frames(
  history: [Exposure],
  earlier: Histories,
  hive: Name,
  pool: [Name],
  day: Day,
) -> Bool {
  every giver in pool {
    giver == hive or every had in earlier.past(giver) {
      had.first.number > day.number
        or has_fresh(history, had.source, min(had.contact.number, day.number), day)
    }
  }
}

spec fn takes_only_frames(
  history: [Exposure],
  earlier: Histories,
  hive: Name,
  pool: [Name],
  day: Day,
) -> Bool {
  every got in history {
    earlier.past(hive).has(got) or earlier.is_from_pool(got, hive, pool, day)
  }
}

spec fn Histories.is_from_pool(self, got: Exposure, hive: Name, pool: [Name], day: Day) -> Bool {
  got.frames_from is some(carrier)
    and carrier != hive
    and pool.has(carrier)
    and got.first == day
    and got.last == day
    and got.inherited_from is none
    and exposure.carries(@past(carrier), day, got.source, got.contact)
}

spec fn Histories.has_shared(self, earlier: Histories, pool: [Name], day: Day) -> Bool {
  every hive in pool {
    takes_all_frames(@past(hive), earlier, hive, pool, day)
      and takes_only_frames(@past(hive), earlier, hive, pool, day)
  }
}

spec fn Histories.follows_pool(self, earlier: Histories, pool: [Name], day: Day) -> Bool {
  @extends(earlier) and @differs_only_in(earlier, pool) and @has_shared(earlier, pool, day)
}

spec fn Histories.follows_pools(self, earlier: Histories, groups: [List<Name>], day: Day) -> Bool {
  opaque
  @extends(earlier)
    and (every pool in groups { @has_shared(earlier, pool, day) })
    and every hive: Name {
      @past(hive) == earlier.past(hive) or any pool in groups { pool.has(hive) }
    }
}

proof fn one_more_pool(
  start: Histories,
  earlier: Histories,
  now: Histories,
  groups: [List<Name>],
  at: Int,
  day: Day,
) {
  require 0 <= at < groups.size, pools.are_apart(groups)
  require earlier.follows_pools(start, groups[..at], day),
    now.follows_pool(earlier, groups[at], day)
  claim now.follows_pools(start, groups[..at + 1], day)
}

// What the giver got that day came from a third hive of the pool, which gave it to the taker too.
proof fn pool_passes_frames(
  earlier: Histories,
  now: Histories,
  pool: [Name],
  giver: Name,
  taker: Name,
  day: Day,
) {
  require now.has_shared(earlier, pool, day), pool.has(giver), pool.has(taker), giver != taker
  claim now.passes_frames(giver, taker, day)
}

// The histories before a day's work, before its swaps, after them, and at its end.
spec data Stages { start: Histories, morning: Histories, evening: Histories, end: Histories }

spec fn Stages.follow(self, schedule: Schedule, day: Day) -> Bool {
  @morning.follows_splits(@start, schedule.early_splits, day)
    and @evening.follows_pools(@morning, schedule.pools, day)
    and @end.follows_splits(@evening, schedule.late_splits, day)
}

// Whether the hive has gained nothing that's dated up to `day`.
spec fn Histories.is_settled(self, earlier: Histories, hive: Name, day: Day) -> Bool {
  every had in @past(hive) { had.first.number > day.number or earlier.past(hive).has(had) }
}

proof fn frames_stay_passed(
  earlier: Histories,
  now: Histories,
  giver: Name,
  taker: Name,
  day: Day,
) {
  require earlier.passes_frames(giver, taker, day),
    now.extends(earlier),
    now.is_settled(earlier, giver, day)
  claim now.passes_frames(giver, taker, day)
}

proof fn split_stays_kept(earlier: Histories, now: Histories, split: Split, day: Day) {
  require earlier.keeps_split(split, day),
    now.extends(earlier),
    now.is_settled(earlier, split.parent, day)
  claim now.keeps_split(split, day)
}

proof fn day_keeps_swaps(stages: Stages, schedule: Schedule, work: Work, day: Day) {
  require stages.follow(schedule, day), schedule.covers(work)
  claim every hives in work.swaps { stages.end.keeps_swap(hives, day) }
  claim stages.end.extends(stages.start)

  prove every pool in schedule.pools {
    every giver in pool {
      every taker in pool {
        if giver != taker { stages.end.passes_frames(giver, taker, day) }
      }
    }
  } by {
    pool_passes_frames(stages.morning, stages.evening, pool, giver, taker, day)
    frames_stay_passed(stages.evening, stages.end, giver, taker, day)
  }
}

proof fn pools_keep_split(
  morning: Histories,
  evening: Histories,
  groups: [List<Name>],
  split: Split,
  day: Day,
) {
  require evening.follows_pools(morning, groups, day), morning.keeps_split(split, day)
  require split.parent != split.child
  require every pool in groups { not pool.has(split.parent) or pool.has(split.child) }
  claim evening.keeps_split(split, day)

  if groups.first_where(group => group.has(split.parent)) is some(pool) {
    pool_passes_frames(morning, evening, pool, split.parent, split.child, day)
    prove every had in evening.past(split.parent) {
      morning.past(split.parent).has(had) or (had.first == day and had.last == day)
    }
  }
}

proof fn day_keeps_splits(stages: Stages, schedule: Schedule, work: Work, day: Day) {
  require stages.follow(schedule, day), schedule.covers(work)
  claim every split in work.splits { stages.end.keeps_split(split, day) }

  prove every split in schedule.late_splits { stages.end.keeps_split(split, day) }
  prove every split in schedule.early_splits { stages.end.keeps_split(split, day) } by {
    pools_keep_split(stages.morning, stages.evening, schedule.pools, split, day)
    split_stays_kept(stages.evening, stages.end, split, day)
  }
}

proof fn carrier_had_it_first(
  morning: Histories,
  evening: Histories,
  got: Exposure,
  hive: Name,
  pool: [Name],
  day: Day,
) {
  require morning.is_from_pool(got, hive, pool, day), morning.has_frames_only_before(day.number)
  require evening.extends(morning)
  claim got.frames_from is some(carrier) and evening.is_from_carrier(got, carrier)
}

proof fn day_invents_nothing(stages: Stages, schedule: Schedule, work: Work, day: Day) {
  require stages.follow(schedule, day), schedule.covers(work)
  require stages.morning.has_frames_only_before(day.number)
  require every pool in schedule.pools {
    every one in pool {
      every other in pool { work.connects(one, other) }
    }
  }

  claim stages.end.adds_only(stages.start, work, day)
  claim stages.evening.has_frames_only_before(day.number + 1)

  prove stages.morning.adds_only(stages.start, work, day)
  prove every pool in schedule.pools {
    every hive in pool {
      every got in stages.evening.past(hive) {
        if stages.morning.is_from_pool(got, hive, pool, day) {
          stages.evening.is_from_work(got, hive, work, day)
        }
      }
    }
  } by {
    carrier_had_it_first(stages.morning, stages.evening, got, hive, pool, day)
  }

  prove stages.end.adds_only(stages.evening, work, day)

  additions_add_up(stages.start, stages.morning, stages.evening, work, day)

  // Each of the three stages adds only what the work explains, and so the whole day does.
  additions_add_up(stages.start, stages.evening, stages.end, work, day)
}

proof fn additions_add_up(
  start: Histories,
  earlier: Histories,
  now: Histories,
  work: Work,
  day: Day,
) {
  require earlier.adds_only(start, work, day),
    now.adds_only(earlier, work, day),
    now.extends(earlier)
  claim now.adds_only(start, work, day)
}

proof fn own_exposures_stay(
  earlier: [Exposure],
  now: [Exposure],
  records: Records,
  hive: Hive,
  through: Day,
) {
  require has_own_exposures(earlier, records, hive, through), every had in earlier { now.has(had) }
  claim has_own_exposures(now, records, hive, through)
}

// A later day only adds older exposures to new colonies, which can't have been in earlier work.
proof fn later_work_undoes_nothing(
  earlier: Histories,
  now: Histories,
  apiary: Apiary,
  done: Work,
  done_on: Day,
  work: Work,
  day: Day,
) {
  require is_on_record(done, done_on, apiary),
    is_on_record(work, day, apiary),
    done_on.number < day.number
  require earlier.keeps_work(done, done_on), now.extends(earlier), now.adds_only(earlier, work, day)
  claim now.keeps_work(done, done_on)

  prove every name, hive in apiary.hives {
    if hive.since.number <= done_on.number { now.is_settled(earlier, name, done_on) }
  }

  prove every split in done.splits { now.keeps_split(split, done_on) } by {
    split_stays_kept(earlier, now, split, done_on)
  }

  prove every hives in done.swaps {
    every giver in hives {
      every taker in hives {
        if giver != taker { now.passes_frames(giver, taker, done_on) }
      }
    }
  } by {
    frames_stay_passed(earlier, now, giver, taker, done_on)
  }
}

proof fn connection_is_on_record(apiary: Apiary, work: Work, day: Day, one: Name, other: Name) {
  require is_on_record(work, day, apiary), work.connects(one, other)
  claim are_connected(apiary.records, day, one, other)

  prove every group: List<Name> {
    if is_fenced(group, apiary.records, day) { work.stays_inside(group) }
  }
}

proof fn work_is_explained(
  earlier: Histories,
  now: Histories,
  apiary: Apiary,
  work: Work,
  day: Day,
  through: Day,
) {
  require earlier.is_explained(apiary.records, through), is_on_record(work, day, apiary)
  require now.extends(earlier), now.adds_only(earlier, work, day)
  claim now.is_explained(apiary.records, through)

  prove every hive in apiary.records.hives {
    every got in now.past(hive.id) { now.explains(got, apiary.records, hive, through) }
  } by {
    exposure_is_explained(earlier, now, apiary, work, day, through, hive, got)
  }
}

proof fn exposure_is_explained(
  earlier: Histories,
  now: Histories,
  apiary: Apiary,
  work: Work,
  day: Day,
  through: Day,
  hive: Hive,
  got: Exposure,
) {
  require now.extends(earlier), is_on_record(work, day, apiary), apiary.records.hives.has(hive)
  require earlier.explains(got, apiary.records, hive, through)
    or now.is_from_work(got, hive.id, work, day)
  claim now.explains(got, apiary.records, hive, through)

  if got.frames_from is some(carrier) and work.connects(carrier, hive.id) {
    connection_is_on_record(apiary, work, day, carrier, hive.id)
  }
}
