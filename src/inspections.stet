// Gathers the inspections that hives need into visits.
pub module

import ./entry { Window }
import ./records { Name }

// One hive has to be found free of a hazard on some day of the window.
pub data Need { hive: Name, hazard: Name, window: Window }

// One visit, on any day of the window, does for all of these hives.
pub data Inspection { hazard: Name, hives: List<Name>, window: Window }

// A window with no days would be inside any other, and of no use.
spec fn is_within(inner: Window, outer: Window) -> Bool {
  inner == outer
    or outer.first.number <= inner.first.number <= inner.last.number <= outer.last.number
}

pub spec fn meets(visit: Inspection, need: Need) -> Bool {
  visit.hazard == need.hazard
    and visit.hives.has(need.hive)
    and is_within(visit.window, need.window)
}

pub spec fn is_called_for(visit: Inspection, needs: [Need]) -> Bool {
  not visit.hives.is_empty() and every hive in visit.hives {
    any need in needs { need.hive == hive and meets(visit, need) }
  }
}

// Whether the window begins when some need's does, and ends when some need's does.
pub spec fn has_ends_of(window: Window, needs: [Need]) -> Bool {
  (any need in needs { need.window.first == window.first })
    and any need in needs { need.window.last == window.last }
}

spec fn implies(strict: Need, need: Need) -> Bool {
  strict.hazard == need.hazard
    and strict.hive == need.hive
    and is_within(strict.window, need.window)
}

// Opens each hive as few times as it can, and then shares visits. They're listed by deadline.
pub fn plan(needs: [Need]) -> List<Inspection> {
  // Whichever day of its window is chosen, some visit meets each need.
  claim every need in needs {
    any visit in result { meets(visit, need) }
  }

  // No hive is opened for nothing.
  claim every visit in result { is_called_for(visit, needs) }

  // So if the needs begin and end on working days, the visits do.
  claim every visit in result { has_ends_of(visit.window, needs) }

  gather(merge_for_each_hive(needs)).sorted_by(visit => visit.window.last)
}

// The visits that each hive would get if it were alone become its needs.
fn merge_for_each_hive(needs: [Need]) -> List<Need> {
  claim every need in needs {
    any strict in result { implies(strict, need) }
  }

  claim every strict in result {
    any need in needs { implies(strict, need) }
  }

  claim every strict in result { has_ends_of(strict.window, needs) }

  var merged = List<Need>()
  groups = by_hive(needs)
  for at, own in groups {
    // The hives so far have had each of their needs merged.
    invariant every done in groups[..at] {
      every need in done {
        any strict in merged { implies(strict, need) }
      }
    }

    // Nothing has been made up.
    invariant every strict in merged {
      has_ends_of(strict.window, needs) and any need in needs { implies(strict, need) }
    }

    hive = own[0].hive
    visits = gather(own)

    // Each visit lists some hive, which can only be this one.
    prove every visit in visits { visit.hives.has(visit.hives[0]) and visit.hives[0] == hive }
    merged.append(visits.map(visit => Need { hive, hazard: visit.hazard, window: visit.window }))
  }

  merged
}

// Each hive's needs, in order of its name.
fn by_hive(needs: [Need]) -> List<List<Need>> {
  claim every need in needs {
    any own in result { own.has(need) }
  }

  claim every own in result {
    every need in own { needs.has(need) and need.hive == own[0].hive }
  }

  needs.sorted_by(need => need.hive[..]).group_by(need => need.hive).values()
}

// Meets the needs with as few visits as there can be, by taking each hazard's in order of deadline.
// The need that opens a visit has the earliest deadline of those that are left, so a later need can
// only put off the visit's first day. One that doesn't fit begins after that deadline, and so after
// every earlier visit's. No two needs that open a visit have a day in common, so fewer wouldn't do.
// A visit lists a hive once for each need that it meets.
fn gather(needs: [Need]) -> List<Inspection> {
  claim every need in needs {
    any visit in result { meets(visit, need) }
  }

  claim every visit in result { is_called_for(visit, needs) }
  claim every visit in result { has_ends_of(visit.window, needs) }

  var visits = List<Inspection>()
  for need in needs.sorted_by(need => (need.hazard[..], need.window.last)) {
    if edit visits.last() is some(last)
        and last.hazard == need.hazard
        and overlap(last.window, need.window) is some(both) {
      last.window = both
      last.hives.push(need.hive)
    } else {
      visits.push(Inspection { hazard: need.hazard, hives: [need.hive], window: need.window })
    }
  }

  visits
}

fn overlap(one: Window, other: Window) -> Window? {
  both = Window { first: max(one.first, other.first), last: min(one.last, other.last) }
  if both.first <= both.last { both } else { none }
}
