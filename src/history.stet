// Works out what each hive has been exposed to. Certificates play no part in this.
pub module

part terms/history

import ./apiary { Apiary, has_parents_first }
import ./calendar { Day }
import ./exposure { Exposure, Source, Stay }
import ./pools { Split, Work }
import ./records { Hive, Move, Name, Records, Swap }

pub type Histories { by_hive: Map<Name, List<Exposure>> }

// Derives every hive's history up to `through`. After the records end, each hive is taken to stay
// where it is.
pub fn Histories.new(apiary: Apiary, through: Day) -> Histories {
  require through >= apiary.records.as_of

  var histories = Histories { by_hive: from_locations(apiary, through) }
  for entry in work_by_day(apiary).entry_list().sorted_by(entry => entry.key) {
    schedule = entry.value.schedule()
    for split in schedule.early_splits { histories.inherit(split, entry.key) }
    for pool in schedule.pools { histories.share(pool, entry.key) }
    for split in schedule.late_splits { histories.inherit(split, entry.key) }
  }

  histories
}

// Returns none if there's no such hive.
pub fn Histories.of(self, hive: Name) -> [Exposure]? { try @by_hive.get(hive) }

fn work_by_day(apiary: Apiary) -> Map<Day, Work> {
  claim every day, work in result { is_on_record(work, day, apiary) }
  claim every hive in apiary.records.hives { has_split(result, hive) }
  claim every swap in apiary.records.swaps { has_swap(result, swap) }

  var days = splits_by_day(apiary.hives.values())
  for at, swap in apiary.records.swaps {
    invariant every day, work in days { is_on_record(work, day, apiary) }
    invariant every hive in apiary.records.hives { has_split(days, hive) }
    invariant every done in apiary.records.swaps[..at] { has_swap(days, done) }

    days.get_or_insert(swap.date, Work {}).swaps.push(swap.hives)
  }

  days
}

fn splits_by_day(hives: [Hive]) -> Map<Day, Work> {
  proved require has_parents_first(hives), hives.all_distinct(hive => hive.id)
  claim every day, work in result { has_only_splits_of(work, day, hives) }
  claim every hive in hives { has_split(result, hive) }

  var days = Map<Day, Work>()
  for at, hive in hives {
    invariant every day, work in days { has_only_splits_of(work, day, hives[..at]) }
    invariant every done in hives[..at] { has_split(days, done) }

    parent = hive.split_from else continue
    prove every earlier in 0..at + 1 { hives[earlier].split_from != hive.id }
    prove every _, work in days {
      every split in work.splits { split.parent != hive.id }
    }

    days.get_or_insert(hive.since, Work {}).splits.push(Split { parent, child: hive.id })
  }

  days
}

fn Histories.inherit(edit self, split: Split, day: Day) {
  inherited = exposure.inherited(@by_hive[split.parent], split.parent, day)
  @by_hive[split.child].append(inherited)
}

data Carrier { hive: Name, contact: Day }

// Exposes each hive of the pool to what the others carry. What it alone carries doesn't come back
// to it, or a swap with a clean hive would undo its certificate.
fn Histories.share(edit self, pool: [Name], day: Day) {
  var by_source = Map<Source, List<Carrier>>()
  for hive in pool {
    for source, contact in exposure.carried(@by_hive[hive], day) {
      by_source.get_or_insert(source, []).push(Carrier { hive, contact })
    }
  }

  for source, carriers in by_source {
    // Every rule that counts an earlier contact counts the latest too, so that one is enough.
    latest_first = carriers.sorted_by(carrier => -carrier.contact.number)
    for hive in pool {
      from = latest_first.first_where(carrier => carrier.hive != hive) else continue
      @by_hive[hive].push(Exposure {
        source,
        first: day,
        last: day,
        contact: from.contact,
        frames_from: from.hive,
      })
    }
  }
}

data Arrival { site: Name, date: Day }

fn from_locations(apiary: Apiary, through: Day) -> Map<Name, List<Exposure>> {
  claim every hive in apiary.records.hives {
    result.get(hive.id) is some(history)
      and has_own_exposures(history, apiary.records, hive, through)
      and every had in history { is_own_exposure(had, apiary.records, hive, through) }
  }

  arrivals = arrivals_by_hive(apiary)
  Map.of(
    apiary.records.hives,
    hive => (hive.id, from_standing(apiary, hive, arrivals[hive.id], through)),
  )
}

fn by_date(moves: [Move]) -> List<Move> {
  claim is_permutation(result, moves)
  claim every at in 1..result.size { result[at - 1].date <= result[at].date }

  // The sort is stable, so a hive's moves on one day stay in the order that they're listed.
  moves.sorted_by(move => move.date)
}

fn arrivals_by_hive(apiary: Apiary) -> Map<Name, List<Arrival>> {
  claim every hive, found in result { found == moves_of(apiary.records, hive) }

  var arrivals = Map.of(apiary.records.hives, hive => (hive.id, List<Arrival>()))
  moves = by_date(apiary.records.moves)
  for done, move in moves {
    invariant every hive, found in arrivals { found == arrivals_in(moves[..done], hive) }

    prove move.hives.all_distinct(name => name)
    for at, hive in move.hives {
      invariant every other, found in arrivals {
        found == arrivals_in(moves[..done + if move.hives[..at].has(other) { 1 } else { 0 }], other)
      }

      arrivals[hive].push(Arrival { site: move.site, date: move.date })
    }
  }

  arrivals
}

fn from_standing(apiary: Apiary, hive: Hive, moves: [Arrival], through: Day) -> List<Exposure> {
  claim if moves == moves_of(apiary.records, hive.id) {
    has_own_exposures(result, apiary.records, hive, through)
      and every had in result { is_own_exposure(had, apiary.records, hive, through) }
  }

  var exposures = List<Exposure>()
  if hive.split_from is none { exposures.push(exposure.before_records(hive.since)) }

  arrivals = [Arrival { site: hive.site, date: hive.since }] + moves
  for at, arrival in arrivals {
    invariant hive.split_from is not none or exposures.has(unrecorded_past(hive))
    invariant every done in 0..at { has_stay(exposures, apiary.records, arrivals, done, through) }
    invariant every had in exposures {
      (hive.split_from is none and had == unrecorded_past(hive))
        or any done in 0..arrivals.size { is_of_stay(had, apiary.records, arrivals, done, through) }
    }

    last = arrivals.get(at + 1)?.date else through
    region = apiary.region_of(arrival.site).id
    stay = Stay { site: arrival.site, region, first: arrival.date, last }
    prove stay == stay_at(arrivals, at, region, through)
    exposures.append(stay.exposures(apiary.records.zones))
  }

  exposures
}
