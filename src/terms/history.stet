// The terms that history.stet's claims are stated in.
part of history

spec fn arrivals_in(moves: [Move], hive: Name) -> [Arrival] {
  moves
    .filter(move => move.hives.has(hive))
    .map(move => Arrival { site: move.site, date: move.date })
}

// A hive's moves by date, and on one day in the order that they're listed.
spec fn moves_of(records: Records, hive: Name) -> [Arrival] {
  arrivals_in(by_date(records.moves), hive)
}

spec fn itinerary(records: Records, hive: Hive) -> [Arrival] {
  [Arrival { site: hive.site, date: hive.since }] + moves_of(records, hive.id)
}

// A stay lasts from one arrival up to and including the day of the next.
spec fn stay_at(arrivals: [Arrival], at: Int, region: Name, through: Day) -> Stay {
  require 0 <= at < arrivals.size

  last = if at + 1 < arrivals.size { arrivals[at + 1].date } else { through }
  Stay { site: arrivals[at].site, region, first: arrivals[at].date, last }
}

spec fn has_stay(
  history: [Exposure],
  records: Records,
  arrivals: [Arrival],
  at: Int,
  through: Day,
) -> Bool {
  0 <= at < arrivals.size and any region in records.regions {
    region.sites.has(arrivals[at].site)
      and exposure.accounts_for(history, stay_at(arrivals, at, region.id, through), records.zones)
  }
}

spec fn is_of_stay(
  had: Exposure,
  records: Records,
  arrivals: [Arrival],
  at: Int,
  through: Day,
) -> Bool {
  0 <= at < arrivals.size and any region in records.regions {
    region.sites.has(arrivals[at].site)
      and exposure.is_from_stay(had, stay_at(arrivals, at, region.id, through), records.zones)
  }
}

spec fn unrecorded_past(hive: Hive) -> Exposure {
  Exposure { source: :unrecorded, first: hive.since, last: hive.since, contact: hive.since }
}

// Whether the history has the time before the hive's records, and each day that it stood in a zone.
spec fn has_own_exposures(history: [Exposure], records: Records, hive: Hive, through: Day) -> Bool {
  arrivals = itinerary(records, hive)
  (hive.split_from is not none or history.has(unrecorded_past(hive)))
    and every at in 0..arrivals.size { has_stay(history, records, arrivals, at, through) }
}

spec fn is_own_exposure(had: Exposure, records: Records, hive: Hive, through: Day) -> Bool {
  arrivals = itinerary(records, hive)
  (hive.split_from is none and had == unrecorded_past(hive))
    or any at in 0..arrivals.size { is_of_stay(had, records, arrivals, at, through) }
}

spec fn is_split_of(split: Split, day: Day, hive: Hive) -> Bool {
  hive.id == split.child and hive.split_from == split.parent and hive.since == day
}

spec fn is_on_record(work: Work, day: Day, apiary: Apiary) -> Bool {
  pools.is_by_descent(work.splits)
    and (every split in work.splits {
      apiary.hives.get(split.child) is some(hive) and is_split_of(split, day, hive)
    })
    and every hives in work.swaps {
      any swap in apiary.records.swaps { swap.hives == hives and swap.date == day }
    }
}

spec fn has_only_splits_of(work: Work, day: Day, hives: [Hive]) -> Bool {
  work.swaps.is_empty() and pools.is_by_descent(work.splits) and every split in work.splits {
    any hive in hives { is_split_of(split, day, hive) }
  }
}

spec fn has_split(days: Map<Day, Work>, hive: Hive) -> Bool {
  parent = hive.split_from else return true
  days.get(hive.since) is some(work) and work.splits.has(Split { parent, child: hive.id })
}

spec fn has_swap(days: Map<Day, Work>, swap: Swap) -> Bool {
  days.get(swap.date) is some(work) and work.swaps.has(swap.hives)
}

pub spec fn Histories.past(self, hive: Name) -> [Exposure] {
  opaque
  if @by_hive.get(hive) is some(history) { history.exposures } else { [] }
}

spec fn Histories.extends(self, earlier: Histories) -> Bool {
  every hive: Name {
    every had in earlier.past(hive) { @past(hive).has(had) }
  }
}

// Whether a swap or a split on `day` has to pass the exposure to `taker`. It doesn't if it came
// from there that same day.
spec fn is_owed(had: Exposure, taker: Name, day: Day) -> Bool {
  had.first.number < day.number or (had.first == day and had.frames_from != taker)
}

// Whether the source reached the hive on `day`, with a last contact no earlier than `contact`.
spec fn has_fresh(history: [Exposure], source: Source, contact: Int, day: Day) -> Bool {
  any got in history {
    got.source == source and got.first == day and got.last == day and got.contact.number >= contact
  }
}

spec fn Histories.passes_frames(self, giver: Name, taker: Name, day: Day) -> Bool {
  every had in @past(giver) {
    not is_owed(had, taker, day)
      or has_fresh(@past(taker), had.source, min(had.contact.number, day.number), day)
  }
}

spec fn Histories.keeps_swap(self, hives: [Name], day: Day) -> Bool {
  every giver in hives {
    every taker in hives { giver == taker or @passes_frames(giver, taker, day) }
  }
}

// Whether the history has the exposure, as far as it had got by `day`.
spec fn has_up_to(history: [Exposure], had: Exposure, day: Day) -> Bool {
  any got in history {
    got.source == had.source
      and got.first == had.first
      and got.last.number == min(had.last.number, day.number)
      and got.contact.number >= min(had.contact.number, day.number)
  }
}

spec fn Histories.keeps_split(self, split: Split, day: Day) -> Bool {
  every had in @past(split.parent) {
    not is_owed(had, split.child, day) or has_up_to(@past(split.child), had, day)
  }
}

spec fn Histories.keeps_work(self, work: Work, day: Day) -> Bool {
  opaque
  (every hives in work.swaps { @keeps_swap(hives, day) })
    and every split in work.splits { @keeps_split(split, day) }
}

spec fn Histories.is_from_parent(self, got: Exposure, parent: Name, day: Day) -> Bool {
  any had in @past(parent) { exposure.is_inherited(had, parent, day, got) }
}

// Whether `got` is what a swap on its day takes of the exposure.
spec fn is_passed(had: Exposure, got: Exposure) -> Bool {
  had.source == got.source
    and had.first.number <= got.first.number
    and got.contact.number == min(had.contact.number, got.first.number)
}

spec fn is_swapped_on(had: Exposure, day: Day) -> Bool {
  had.first == day and had.frames_from is not none
}

// The carrier has to have had it before its own swaps that day, though it may have inherited it.
spec fn Histories.is_from_carrier(self, got: Exposure, carrier: Name) -> Bool {
  got.first == got.last and got.inherited_from is none and any had in @past(carrier) {
    is_passed(had, got) and (not is_swapped_on(had, got.first) or had.inherited_from is not none)
  }
}

// Some hive has to have had it before any of that day's swaps, so hives can't just blame each
// other.
spec fn Histories.is_origin(self, origin: Name, got: Exposure) -> Bool {
  any had in @past(origin) { is_passed(had, got) and not is_swapped_on(had, got.first) }
}

spec fn Histories.is_from_work(self, got: Exposure, hive: Name, work: Work, day: Day) -> Bool {
  (any split in work.splits {
    split.child == hive and @is_from_parent(got, split.parent, day)
  })
    or (got.frames_from is some(carrier)
      and carrier != hive
      and got.first == day
      and work.connects(carrier, hive)
      and @is_from_carrier(got, carrier)
      and any origin: Name { work.connects(origin, hive) and @is_origin(origin, got) })
}

spec fn Histories.adds_only(self, earlier: Histories, work: Work, day: Day) -> Bool {
  opaque
  every hive: Name {
    every got in @past(hive) {
      earlier.past(hive).has(got) or @is_from_work(got, hive, work, day)
    }
  }
}

spec fn Histories.has_frames_only_before(self, limit: Int) -> Bool {
  opaque
  every hive: Name {
    every had in @past(hive) { had.frames_from is none or had.first.number < limit }
  }
}

// Whether the records have a chain of swaps and splits on `day` from one hive to the other.
spec fn are_connected(records: Records, day: Day, one: Name, other: Name) -> Bool {
  opaque
  every group: List<Name> {
    not is_fenced(group, records, day) or group.has(one) == group.has(other)
  }
}

// Whether no swap or split on `day` has hives both inside the group and outside it.
spec fn is_fenced(group: [Name], records: Records, day: Day) -> Bool {
  (every swap in records.swaps { swap.date != day or pools.has_all_or_none(group, swap.hives) })
    and every hive in records.hives {
      hive.since != day or group.has(hive.split_from else hive.id) == group.has(hive.id)
    }
}

spec fn Histories.explains(
  self,
  got: Exposure,
  records: Records,
  hive: Hive,
  through: Day,
) -> Bool {
  is_own_exposure(got, records, hive, through)
    or (hive.split_from is some(parent) and @is_from_parent(got, parent, hive.since))
    or (got.frames_from is some(carrier)
      and carrier != hive.id
      and are_connected(records, got.first, carrier, hive.id)
      and @is_from_carrier(got, carrier)
      and any origin: Name {
        are_connected(records, got.first, origin, hive.id) and @is_origin(origin, got)
      })
}

spec fn Histories.is_explained(self, records: Records, through: Day) -> Bool {
  opaque
  every hive in records.hives {
    every got in @past(hive.id) { @explains(got, records, hive, through) }
  }
}
