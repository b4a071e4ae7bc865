// Works out what each hive has been exposed to. Certificates play no part in this.
pub module

part terms/history, proofs/history

import ./apiary { Apiary, has_parents_first }
import ./calendar { Day }
import ./exposure { Exposure, Source, Stay }
import ./hive_history { HiveHistory }
import ./pools { Split, Step, Work }
import ./records { Hive, Move, Name, Records, Swap }

pub type Histories { by_hive: Map<Name, HiveHistory> }

// Derives every hive's history up to `through`. After the records end, each hive is taken to stay
// where it is.
pub fn Histories.new(apiary: Apiary, through: Day) -> Histories {
  require through >= apiary.records.as_of

  // No exposure is lost. A hive has what it met where it stood,
  claim every hive in apiary.records.hives {
    has_own_exposures(result.past(hive.id), apiary.records, hive, through)
  }

  // what its parent carried up to the split,
  claim every hive in apiary.records.hives {
    if hive.split_from is some(parent) {
      result.keeps_split(Split { parent, child: hive.id }, hive.since)
    }
  }

  // and what each hive that it swapped frames with carried by then.
  claim every swap in apiary.records.swaps { result.keeps_swap(swap.hives, swap.date) }

  // No exposure is invented.
  claim result.is_explained(apiary.records, through)

  var histories = Histories { by_hive: from_locations(apiary, through) }
  spec start = histories
  by_day = work_by_day(apiary)
  days = in_order(by_day)
  prove every limit: Int { histories.has_frames_only_before(limit) }
  for at, day in days {
    invariant histories.extends(start) and histories.is_explained(apiary.records, through)
    invariant every done in 0..at { histories.keeps_work(by_day[days[done]], days[done]) }
    invariant at == days.size or histories.has_frames_only_before(days[at].number)

    spec earlier = histories
    work = by_day[day]
    histories.work_through(work, day)
    proof work_is_explained(earlier, histories, apiary, work, day, through)
    prove every done in 0..at { histories.keeps_work(by_day[days[done]], days[done]) } by {
      later_work_undoes_nothing(
        earlier,
        histories,
        apiary,
        by_day[days[done]],
        days[done],
        work,
        day,
      )
    }
  }

  prove every day, work in by_day { histories.keeps_work(work, day) }
  prove every hive in apiary.records.hives {
    has_own_exposures(histories.past(hive.id), apiary.records, hive, through)
  } by {
    own_exposures_stay(start.past(hive.id), histories.past(hive.id), apiary.records, hive, through)
  }

  histories
}

// Returns none if there's no such hive.
pub fn Histories.of(self, hive: Name) -> [Exposure]? {
  claim (result else []) == @past(hive)

  (try @by_hive.get(hive)).exposures
}

fn in_order(by_day: Map<Day, Work>) -> List<Day> {
  claim every day: Day { result.has(day) == by_day.has(day) }
  claim every later, day in result {
    every at in 0..later { result[at].number < day.number }
  }

  by_day.keys().sorted_by(day => day.number)
}

fn work_by_day(apiary: Apiary) -> Map<Day, Work> {
  claim every day, work in result { is_on_record(work, day, apiary) }
  claim every hive in apiary.records.hives { has_split(result, hive) }
  claim every swap in apiary.records.swaps { has_swap(result, swap) }

  var days = splits_by_day(apiary.hives.values())
  for at, swap in apiary.records.swaps {
    invariant every day, work in days { is_on_record(work, day, apiary) }
    invariant every hive in apiary.records.hives { has_split(days, hive) }
    invariant every done in apiary.records.swaps[..at] { has_swap(days, done) }

    days.get_or_insert(swap.date, Work {}).swaps.push(swap.hives)
  }

  days
}

fn splits_by_day(hives: [Hive]) -> Map<Day, Work> {
  proved require has_parents_first(hives), hives.all_distinct(hive => hive.id)
  claim every day, work in result { has_only_splits_of(work, day, hives) }
  claim every hive in hives { has_split(result, hive) }

  var days = Map<Day, Work>()
  for at, hive in hives {
    invariant every day, work in days { has_only_splits_of(work, day, hives[..at]) }
    invariant every done in hives[..at] { has_split(days, done) }

    parent = hive.split_from else continue
    days.get_or_insert(hive.since, Work {}).splits.push(Split { parent, child: hive.id })
  }

  days
}

fn Histories.work_through(edit self, work: Work, day: Day) {
  proved require pools.is_by_descent(work.splits)
  claim @extends(old self) and @keeps_work(work, day)
  claim if (old self).has_frames_only_before(day.number) {
    @adds_only(old self, work, day) and @has_frames_only_before(day.number + 1)
  }

  // No step adds to the hives of an earlier one, or to their parents.
  steps = work.schedule()
  prove if (old self).has_frames_only_before(day.number) {
    @is_under_way(old self, work, steps[..0], day)
  }

  for at, step in steps {
    invariant @extends(old self) and every done in steps[..at] { @keeps_step(done, day) }
    invariant not (old self).has_frames_only_before(day.number)
      or @is_under_way(old self, work, steps[..at], day)

    spec earlier = self
    @inherit_all(step.splits, day)
    spec middle = self
    @share(step.pool, day)
    proof step_is_kept(earlier, middle, self, step, work, day)
    prove every done in steps[..at] { @keeps_step(done, day) } by {
      step_stays_kept(earlier, self, done, step.pool, day)
    }

    prove if (old self).has_frames_only_before(day.number) {
      @is_under_way(old self, work, steps[..at + 1], day)
    } by {
      step_invents_nothing(
        Stages { start: old self, earlier, middle, end: self },
        work,
        steps,
        at,
        day,
      )
    }
  }
}

fn Histories.inherit_all(edit self, splits: [Split], day: Day) {
  proved require pools.is_by_descent(splits)
  claim @follows_splits(old self, splits, day)
  claim every limit: Int {
    if (old self).has_frames_only_before(limit) { @has_frames_only_before(limit) }
  }

  for at, split in splits {
    // A later split never adds to the parent of an earlier one.
    invariant @follows_splits(old self, splits[..at], day)

    spec earlier = self
    @inherit(split, day)
    proof one_more_split(old self, earlier, self, splits, at, day)
  }
}

fn Histories.inherit(edit self, split: Split, day: Day) {
  claim @follows_split(old self, split, day)
  claim every limit: Int {
    if (old self).has_frames_only_before(limit) { @has_frames_only_before(limit) }
  }

  inherited = exposure.inherited(@by_hive[split.parent].exposures, split.parent, day)
  @by_hive[split.child].add_all(inherited)
}

data Carrier { hive: Name, contact: Day }

// Exposes each hive of the pool to what the others carry. What it alone carries doesn't come back
// to it, or a swap with a clean hive would undo its certificate.
fn Histories.share(edit self, pool: [Name], day: Day) {
  claim @follows_pool(old self, pool, day)

  by_source = @carriers_by_source(pool, day)
  for source, carriers in by_source {
    invariant @extends(old self) and @differs_only_in(old self, pool)
    invariant every hive in pool { takes_only_frames(@past(hive), old self, hive, pool, day) }
    invariant every done, givers in by_source {
      _rest.has(done) or every hive in pool { has_from_each(@past(hive), hive, done, givers, day) }
    }

    spec earlier = self
    @spread(source, carriers, pool, day)
    prove every carrier in carriers { (old self).is_carrier(carrier, source, pool, day) }
    prove every done, givers in by_source {
      every hive in pool {
        if has_from_each(earlier.past(hive), hive, done, givers, day) {
          has_from_each(@past(hive), hive, done, givers, day)
        }
      }
    }
  }

  prove every hive in pool { takes_all_frames(@past(hive), old self, hive, pool, day) } by {
    prove every done, givers in by_source { has_from_each(@past(hive), hive, done, givers, day) }
  }
}

fn Histories.carriers_by_source(self, pool: [Name], day: Day) -> Map<Source, List<Carrier>> {
  claim every hive in pool {
    every had in @past(hive) {
      had.first > day
        or lists_carrier(result, had.source, hive, min(had.contact.number, day.number))
    }
  }

  claim every source, carriers in result {
    every carrier in carriers { @is_carrier(carrier, source, pool, day) }
  }

  var by_source = Map<Source, List<Carrier>>()
  for at, hive in pool {
    invariant every done in pool[..at] {
      every had in @past(done) {
        had.first > day
          or lists_carrier(by_source, had.source, done, min(had.contact.number, day.number))
      }
    }

    invariant every source, carriers in by_source {
      every carrier in carriers { @is_carrier(carrier, source, pool, day) }
    }

    carried = @by_hive[hive].carried(day)
    add_carrier(edit by_source, hive, carried)
    prove @past(hive) == @by_hive[hive].exposures
    prove every had in @past(hive) {
      had.first > day
        or lists_carrier(by_source, had.source, hive, min(had.contact.number, day.number))
    }
  }

  by_source
}

fn add_carrier(edit by_source: Map<Source, List<Carrier>>, hive: Name, carried: Map<Source, Day>) {
  claim every source: Source {
    every carrier: Carrier {
      (by_source.get(source) else []).has(carrier)
        == (((old by_source).get(source) else []).has(carrier)
          or (carrier.hive == hive and carried.get(source) == carrier.contact))
    }
  }

  claim every source, contact in carried {
    (by_source.get(source) else []).has(Carrier { hive, contact })
  }

  for source, contact in carried {
    invariant every done: Source {
      every carrier: Carrier {
        (by_source.get(done) else []).has(carrier)
          == (((old by_source).get(done) else []).has(carrier)
            or (carrier.hive == hive
              and carried.get(done) == carrier.contact
              and not _rest.has(done)))
      }
    }

    by_source.get_or_insert(source, []).push(Carrier { hive, contact })
  }
}

fn Histories.spread(edit self, source: Source, carriers: [Carrier], pool: [Name], day: Day) {
  claim @extends(old self) and @differs_only_in(old self, pool)
  claim @adds_only_from(old self, source, carriers, day)
  claim every hive in pool { has_from_each(@past(hive), hive, source, carriers, day) }

  // Every rule that counts an earlier contact counts the latest too, so that one is enough.
  latest_first = carriers.sorted_by(carrier => -carrier.contact.number)
  for at, hive in pool {
    invariant every done in pool[..at] { has_from_each(@past(done), done, source, carriers, day) }

    from = latest_first.first_where(carrier => carrier.hive != hive) else continue
    @add(hive, Exposure {
      source,
      first: day,
      last: day,
      contact: from.contact,
      frames_from: from.hive,
    })
  }
}

fn Histories.add(edit self, hive: Name, take got: Exposure) {
  claim @past(hive) == (old self).past(hive) + [old got]
  claim @extends(old self) and @differs_only_in(old self, [hive])

  @by_hive[hive].add(got)
}

// Where the records leave each hive.
pub fn last_sites(apiary: Apiary) -> Map<Name, Name> {
  arrivals = arrivals_by_hive(apiary)
  Map.of(apiary.records.hives, hive => (hive.id, arrivals[hive.id].last()?.site else hive.site))
}

data Arrival { site: Name, date: Day }

fn from_locations(apiary: Apiary, through: Day) -> Map<Name, HiveHistory> {
  claim every hive in apiary.records.hives {
    result.get(hive.id) is some(history)
      and has_own_exposures(history.exposures, apiary.records, hive, through)
      and every had in history.exposures { is_own_exposure(had, apiary.records, hive, through) }
  }

  claim every _, history in result {
    every had in history.exposures { had.frames_from is none }
  }

  arrivals = arrivals_by_hive(apiary)
  Map.of(
    apiary.records.hives,
    hive => (hive.id, HiveHistory(from_standing(apiary, hive, arrivals[hive.id], through))),
  )
}

fn by_date(moves: [Move]) -> List<Move> {
  claim is_permutation(result, moves)
  claim every at in 1..result.size { result[at - 1].date <= result[at].date }

  // The sort is stable, so a hive's moves on one day stay in the order that they're listed.
  moves.sorted_by(move => move.date)
}

fn arrivals_by_hive(apiary: Apiary) -> Map<Name, List<Arrival>> {
  claim every hive, found in result { found == moves_of(apiary.records, hive) }

  var arrivals = Map.of(apiary.records.hives, hive => (hive.id, List<Arrival>()))
  moves = by_date(apiary.records.moves)
  for done, move in moves {
    invariant every hive, found in arrivals { found == arrivals_in(moves[..done], hive) }

    prove move.hives.all_distinct(name => name)
    for at, hive in move.hives {
      invariant every other, found in arrivals {
        found == arrivals_in(moves[..done + if move.hives[..at].has(other) { 1 } else { 0 }], other)
      }

      arrivals[hive].push(Arrival { site: move.site, date: move.date })
    }
  }

  arrivals
}

fn from_standing(apiary: Apiary, hive: Hive, moves: [Arrival], through: Day) -> List<Exposure> {
  claim if moves == moves_of(apiary.records, hive.id) {
    has_own_exposures(result, apiary.records, hive, through)
      and every had in result { is_own_exposure(had, apiary.records, hive, through) }
  }

  var exposures = List<Exposure>()
  if hive.split_from is none { exposures.push(exposure.before_records(hive.since)) }

  arrivals = [Arrival { site: hive.site, date: hive.since }] + moves
  for at, arrival in arrivals {
    invariant every done in 0..at { has_stay(exposures, apiary.records, arrivals, done, through) }

    last = arrivals.get(at + 1)?.date else through
    region = apiary.region_of(arrival.site).id
    stay = Stay { site: arrival.site, region, first: arrival.date, last }
    exposures.append(stay.exposures(apiary.records.zones))
  }

  exposures
}
