// What each stage of a day's work does to the histories, and why that loses and invents nothing.
part of history

spec fn inherits(child: [Exposure], history: [Exposure], parent: Name, day: Day) -> Bool {
  every had in history {
    had.first.number > day.number
      or any got in child { exposure.is_inherited(had, parent, day, got) }
  }
}

spec fn Histories.differs_only_in(self, earlier: Histories, hives: [Name]) -> Bool {
  every hive: Name { hives.has(hive) or @past(hive) == earlier.past(hive) }
}

spec fn Histories.follows_split(self, earlier: Histories, split: Split, day: Day) -> Bool {
  @extends(earlier)
    and @differs_only_in(earlier, [split.child])
    and inherits(@past(split.child), earlier.past(split.parent), split.parent, day)
    and every got in @past(split.child) {
      earlier.past(split.child).has(got) or earlier.is_from_parent(got, split.parent, day)
    }
}

spec fn Histories.follows_splits(self, earlier: Histories, splits: [Split], day: Day) -> Bool {
  opaque
  @extends(earlier)
    and (every split in splits {
      inherits(@past(split.child), @past(split.parent), split.parent, day)
    })
    and every hive: Name {
      every got in @past(hive) {
        earlier.past(hive).has(got) or any split in splits {
          split.child == hive and @is_from_parent(got, split.parent, day)
        }
      }
    }
}

proof fn one_more_split(
  start: Histories,
  earlier: Histories,
  now: Histories,
  splits: [Split],
  at: Int,
  day: Day,
) {
  require 0 <= at < splits.size, pools.is_by_descent(splits)
  require earlier.follows_splits(start, splits[..at], day),
    now.follows_split(earlier, splits[at], day)
  claim now.follows_splits(start, splits[..at + 1], day)

  prove every split in splits[..at + 1] { now.past(split.parent) == earlier.past(split.parent) }
}

spec fn Histories.is_carrier(
  self,
  carrier: Carrier,
  source: Source,
  pool: [Name],
  day: Day,
) -> Bool {
  pool.has(carrier.hive) and exposure.carries(@past(carrier.hive), day, source, carrier.contact)
}

spec fn lists_carrier(
  by_source: Map<Source, List<Carrier>>,
  source: Source,
  hive: Name,
  contact: Int,
) -> Bool {
  any carrier in by_source.get(source) else [] {
    carrier.hive == hive and carrier.contact.number >= contact
  }
}

spec fn has_from_each(
  history: [Exposure],
  hive: Name,
  source: Source,
  carriers: [Carrier],
  day: Day,
) -> Bool {
  every carrier in carriers {
    carrier.hive == hive or has_fresh(history, source, carrier.contact.number, day)
  }
}

spec fn Histories.adds_only_from(
  self,
  earlier: Histories,
  source: Source,
  carriers: [Carrier],
  day: Day,
) -> Bool {
  every hive: Name {
    every got in @past(hive) {
      earlier.past(hive).has(got) or any from in carriers {
        from.hive != hive
          and from.contact.number <= day.number
          and got == Exposure {
            source,
            first: day,
            last: day,
            contact: from.contact,
            frames_from: from.hive,
          }
      }
    }
  }
}

spec fn takes_all_frames(
  history: [Exposure],
  earlier: Histories,
  hive: Name,
  pool: [Name],
  day: Day,
) -> Bool {
  every giver in pool {
    giver == hive or every had in earlier.past(giver) {
      had.first.number > day.number
        or has_fresh(history, had.source, min(had.contact.number, day.number), day)
    }
  }
}

spec fn takes_only_frames(
  history: [Exposure],
  earlier: Histories,
  hive: Name,
  pool: [Name],
  day: Day,
) -> Bool {
  every got in history {
    earlier.past(hive).has(got) or earlier.is_from_pool(got, hive, pool, day)
  }
}

spec fn Histories.is_from_pool(self, got: Exposure, hive: Name, pool: [Name], day: Day) -> Bool {
  got.frames_from is some(carrier)
    and carrier != hive
    and pool.has(carrier)
    and got.first == day
    and got.last == day
    and got.inherited_from is none
    and exposure.carries(@past(carrier), day, got.source, got.contact)
}

spec fn Histories.has_shared(self, earlier: Histories, pool: [Name], day: Day) -> Bool {
  every hive in pool {
    takes_all_frames(@past(hive), earlier, hive, pool, day)
      and takes_only_frames(@past(hive), earlier, hive, pool, day)
  }
}

spec fn Histories.follows_pool(self, earlier: Histories, pool: [Name], day: Day) -> Bool {
  @extends(earlier) and @differs_only_in(earlier, pool) and @has_shared(earlier, pool, day)
}

// What the giver got that day came from a third hive of the pool, which gave it to the taker too.
proof fn pool_passes_frames(
  earlier: Histories,
  now: Histories,
  pool: [Name],
  giver: Name,
  taker: Name,
  day: Day,
) {
  require now.has_shared(earlier, pool, day), pool.has(giver), pool.has(taker), giver != taker
  claim now.passes_frames(giver, taker, day)
}

// Whether the hive has gained nothing that's dated up to `day`.
spec fn Histories.is_settled(self, earlier: Histories, hive: Name, day: Day) -> Bool {
  every had in @past(hive) { had.first.number > day.number or earlier.past(hive).has(had) }
}

proof fn frames_stay_passed(
  earlier: Histories,
  now: Histories,
  giver: Name,
  taker: Name,
  day: Day,
) {
  require earlier.passes_frames(giver, taker, day),
    now.extends(earlier),
    now.is_settled(earlier, giver, day)
  claim now.passes_frames(giver, taker, day)
}

proof fn split_stays_kept(earlier: Histories, now: Histories, split: Split, day: Day) {
  require earlier.keeps_split(split, day),
    now.extends(earlier),
    now.is_settled(earlier, split.parent, day)
  claim now.keeps_split(split, day)
}

spec fn Histories.keeps_step(self, step: Step, day: Day) -> Bool {
  @keeps_swap(step.pool, day) and every split in step.splits { @keeps_split(split, day) }
}

proof fn pool_keeps_split(
  earlier: Histories,
  now: Histories,
  pool: [Name],
  split: Split,
  day: Day,
) {
  require now.follows_pool(earlier, pool, day), earlier.keeps_split(split, day)
  require split.parent != split.child, pool.has(split.child)
  claim now.keeps_split(split, day)

  if pool.has(split.parent) {
    pool_passes_frames(earlier, now, pool, split.parent, split.child, day)
    prove every had in now.past(split.parent) {
      earlier.past(split.parent).has(had) or (had.first == day and had.last == day)
    }
  }
}

proof fn step_is_kept(
  earlier: Histories,
  middle: Histories,
  now: Histories,
  step: Step,
  work: Work,
  day: Day,
) {
  require middle.follows_splits(earlier, step.splits, day), now.follows_pool(middle, step.pool, day)
  require pools.has_own_splits(step, work.splits)
  claim now.keeps_step(step, day) and now.extends(earlier)
  claim every hive: Name { step.pool.has(hive) or now.is_settled(earlier, hive, day) }

  prove every split in step.splits { now.keeps_split(split, day) } by {
    pool_keeps_split(middle, now, step.pool, split, day)
  }
}

proof fn step_stays_kept(earlier: Histories, now: Histories, done: Step, pool: [Name], day: Day) {
  require earlier.keeps_step(done, day), now.extends(earlier), pools.leaves_alone(pool, done)
  require every hive: Name { pool.has(hive) or now.is_settled(earlier, hive, day) }
  claim now.keeps_step(done, day)

  prove every split in done.splits { now.keeps_split(split, day) } by {
    split_stays_kept(earlier, now, split, day)
  }

  prove every giver in done.pool {
    every taker in done.pool {
      if giver != taker { now.passes_frames(giver, taker, day) }
    }
  } by {
    frames_stay_passed(earlier, now, giver, taker, day)
  }
}

// Whether a hive that the work connects to this one had the exposure's source at the day's start.
spec fn Histories.is_root_of(self, had: Exposure, hive: Name, work: Work, day: Day) -> Bool {
  opaque
  any origin: Name {
    work.connects(origin, hive) and any root in @past(origin) {
      root.source == had.source
        and root.first.number <= day.number
        and min(root.contact.number, day.number) == min(had.contact.number, day.number)
    }
  }
}

spec fn Histories.has_roots(self, start: Histories, hive: Name, work: Work, day: Day) -> Bool {
  every had in @past(hive) {
    had.first.number > day.number or start.is_root_of(had, hive, work, day)
  }
}

spec fn Histories.is_rooted(self, start: Histories, work: Work, day: Day) -> Bool {
  every hive: Name { @has_roots(start, hive, work, day) }
}

// Whether only the hives of these steps have swapped on `day`.
spec fn Histories.has_swapped_only(self, done: [Step], day: Day) -> Bool {
  opaque
  every hive: Name {
    (any step in done { step.pool.has(hive) })
      or every had in @past(hive) { not is_swapped_on(had, day) }
  }
}

// What holds after some of the day's steps.
spec fn Histories.is_under_way(self, start: Histories, work: Work, done: [Step], day: Day) -> Bool {
  @adds_only(start, work, day)
    and @is_rooted(start, work, day)
    and @has_swapped_only(done, day)
    and @has_frames_only_before(day.number + 1)
}

// The histories at the start of the day, before one of its steps, after that step's splits, and
// after its swaps.
spec data Stages { start: Histories, earlier: Histories, middle: Histories, end: Histories }

// By induction, since a parent that's new itself was made by an earlier split.
proof fn parents_have_roots(stages: Stages, step: Step, count: Int, work: Work, day: Day) {
  require 0 <= count <= step.splits.size, pools.has_own_splits(step, work.splits)
  require stages.middle.follows_splits(stages.earlier, step.splits, day)
  require stages.earlier.is_rooted(stages.start, work, day)
  claim every split in step.splits[..count] {
    stages.middle.has_roots(stages.start, split.parent, work, day)
  }

  if count > 0 { parents_have_roots(stages, step, count - 1, work, day) }
}

proof fn splits_keep_roots(stages: Stages, step: Step, work: Work, day: Day) {
  require pools.has_own_splits(step, work.splits)
  require stages.middle.follows_splits(stages.earlier, step.splits, day)
  require stages.earlier.is_rooted(stages.start, work, day)
  claim stages.middle.is_rooted(stages.start, work, day)

  parents_have_roots(stages, step, step.splits.size, work, day)
  prove every hive: Name { stages.middle.has_roots(stages.start, hive, work, day) }
}

proof fn frames_are_explained(
  stages: Stages,
  got: Exposure,
  hive: Name,
  pool: [Name],
  work: Work,
  day: Day,
) {
  require stages.middle.is_from_pool(got, hive, pool, day), pool.has(hive), work.connects_all(pool)
  require stages.end.extends(stages.middle), stages.end.extends(stages.start)
  require stages.start.has_frames_only_before(day.number),
    stages.middle.is_rooted(stages.start, work, day)
  require every carrier in pool {
    every had in stages.middle.past(carrier) {
      not is_swapped_on(had, day) or had.inherited_from is not none
    }
  }

  claim stages.start.is_root_of(got, hive, work, day)
    and stages.end.is_from_work(got, hive, work, day)

  if got.frames_from is some(carrier) {
    prove every had in stages.middle.past(carrier) {
      if is_passed(had, got) { stages.start.is_root_of(got, hive, work, day) }
    }

    prove stages.start.is_root_of(got, hive, work, day)
    prove stages.end.is_from_carrier(got, carrier)
    prove any origin: Name {
      work.connects(origin, hive) and stages.end.is_origin(origin, got)
    }
  }
}

proof fn step_invents_nothing(stages: Stages, work: Work, steps: [Step], at: Int, day: Day) {
  require 0 <= at < steps.size, pools.covers(steps, work), work.connects_all(steps[at].pool)
  require stages.start.has_frames_only_before(day.number), stages.earlier.extends(stages.start)
  require stages.earlier.is_under_way(stages.start, work, steps[..at], day)
  require stages.middle.follows_splits(stages.earlier, steps[at].splits, day)
  require stages.middle.has_frames_only_before(day.number + 1)
  require stages.end.follows_pool(stages.middle, steps[at].pool, day)
  claim stages.end.is_under_way(stages.start, work, steps[..at + 1], day)

  pool = steps[at].pool
  splits_keep_roots(stages, steps[at], work, day)

  prove every hive in pool {
    every had in stages.middle.past(hive) {
      not is_swapped_on(had, day) or had.inherited_from is not none
    }
  }

  prove every hive in pool {
    every got in stages.end.past(hive) {
      if stages.middle.is_from_pool(got, hive, pool, day) {
        stages.start.is_root_of(got, hive, work, day)
          and stages.end.is_from_work(got, hive, work, day)
      }
    }
  } by {
    frames_are_explained(stages, got, hive, pool, work, day)
  }

  prove stages.end.is_rooted(stages.start, work, day)
  prove stages.end.has_swapped_only(steps[..at + 1], day)
  additions_add_up(stages.start, stages.earlier, stages.middle, work, day)

  // The splits and the swaps each add only what the work explains, and so the whole step does.
  additions_add_up(stages.start, stages.middle, stages.end, work, day)
}

proof fn additions_add_up(
  start: Histories,
  earlier: Histories,
  now: Histories,
  work: Work,
  day: Day,
) {
  require earlier.adds_only(start, work, day),
    now.adds_only(earlier, work, day),
    now.extends(earlier)
  claim now.adds_only(start, work, day)
}

proof fn own_exposures_stay(
  earlier: [Exposure],
  now: [Exposure],
  records: Records,
  hive: Hive,
  through: Day,
) {
  require has_own_exposures(earlier, records, hive, through), every had in earlier { now.has(had) }
  claim has_own_exposures(now, records, hive, through)
}

// A later day only adds older exposures to new colonies, which can't have been in earlier work.
proof fn later_work_undoes_nothing(
  earlier: Histories,
  now: Histories,
  apiary: Apiary,
  done: Work,
  done_on: Day,
  work: Work,
  day: Day,
) {
  require is_on_record(done, done_on, apiary),
    is_on_record(work, day, apiary),
    done_on.number < day.number
  require earlier.keeps_work(done, done_on), now.extends(earlier), now.adds_only(earlier, work, day)
  claim now.keeps_work(done, done_on)

  prove every name, hive in apiary.hives {
    if hive.since.number <= done_on.number { now.is_settled(earlier, name, done_on) }
  }

  prove every split in done.splits { now.keeps_split(split, done_on) } by {
    split_stays_kept(earlier, now, split, done_on)
  }

  prove every hives in done.swaps {
    every giver in hives {
      every taker in hives {
        if giver != taker { now.passes_frames(giver, taker, done_on) }
      }
    }
  } by {
    frames_stay_passed(earlier, now, giver, taker, done_on)
  }
}

proof fn connection_is_on_record(apiary: Apiary, work: Work, day: Day, one: Name, other: Name) {
  require is_on_record(work, day, apiary), work.connects(one, other)
  claim are_connected(apiary.records, day, one, other)

  prove every group: List<Name> {
    if is_fenced(group, apiary.records, day) { work.stays_inside(group) }
  }
}

proof fn work_is_explained(
  earlier: Histories,
  now: Histories,
  apiary: Apiary,
  work: Work,
  day: Day,
  through: Day,
) {
  require earlier.is_explained(apiary.records, through), is_on_record(work, day, apiary)
  require now.extends(earlier), now.adds_only(earlier, work, day)
  claim now.is_explained(apiary.records, through)

  prove every hive in apiary.records.hives {
    every got in now.past(hive.id) { now.explains(got, apiary.records, hive, through) }
  } by {
    exposure_is_explained(earlier, now, apiary, work, day, through, hive, got)
  }
}

proof fn exposure_is_explained(
  earlier: Histories,
  now: Histories,
  apiary: Apiary,
  work: Work,
  day: Day,
  through: Day,
  hive: Hive,
  got: Exposure,
) {
  require now.extends(earlier), is_on_record(work, day, apiary), apiary.records.hives.has(hive)
  require earlier.explains(got, apiary.records, hive, through)
    or now.is_from_work(got, hive.id, work, day)
  claim now.explains(got, apiary.records, hive, through)

  if got.frames_from is some(carrier) and work.connects(carrier, hive.id) {
    connection_is_on_record(apiary, work, day, carrier, hive.id)
  }

  prove every origin: Name {
    if work.connects(origin, hive.id) { are_connected(apiary.records, day, origin, hive.id) }
  } by {
    connection_is_on_record(apiary, work, day, origin, hive.id)
  }
}
