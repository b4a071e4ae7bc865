pub module

import json { Json }
import ./calendar { Day }
import ./records { Name, Zone }

// One way in which a hazard may have reached a hive. The contact is never after `last`.
pub data Exposure {
  source: Source,
  first: Day,  // It could reach this hive on any day from `first` to `last`.
  last: Day,
  contact: Day,                  // The last day at the source, which a look-back is measured from.
  frames_from: Name? = none,     // The hive that carried it, if it came with a swap.
  inherited_from: Name? = none,  // The ancestor that it reached, before a split.
} where contact.number <= last.number

pub type Source =
  | zone(ZoneHazard)
  | unrecorded  // Wherever a hive was before its records begin.

pub data ZoneHazard { id: Name, hazard: Name }

pub Exposure is Json
pub Source is Json { tag = :member("type") }

// The days from `first` to `last` at one site.
pub data Stay { site: Name, region: Name, first: Day, last: Day }

pub fn before_records(since: Day) -> Exposure {
  Exposure { source: :unrecorded, first: since, last: since, contact: since }
}

pub fn Stay.exposures(self, zones: [Zone]) -> List<Exposure> {
  claim accounts_for(result, self, zones)
  claim every had in result { is_from_stay(had, self, zones) }

  zones.filter_map(zone => @exposure_to(zone))
}

// Whether the history holds every day of the stay that was spent in one of the zones.
pub spec fn accounts_for(history: [Exposure], stay: Stay, zones: [Zone]) -> Bool {
  every zone in zones {
    every day: Day {
      not is_inside(stay, zone, day) or any had in history {
        had.source == :zone(ZoneHazard { id: zone.id, hazard: zone.hazard })
          and had.first.number <= day.number <= min(had.last.number, had.contact.number)
      }
    }
  }
}

// Whether the stay was in the exposure's zone on its first day and its last, and so all through it.
pub spec fn is_from_stay(had: Exposure, stay: Stay, zones: [Zone]) -> Bool {
  had.first.number <= had.last.number
    and had.contact == had.last
    and had.frames_from is none
    and had.inherited_from is none
    and any zone in zones {
      had.source == :zone(ZoneHazard { id: zone.id, hazard: zone.hazard })
        and is_inside(stay, zone, had.first)
        and is_inside(stay, zone, had.last)
    }
}

pub spec fn is_inside(stay: Stay, zone: Zone, day: Day) -> Bool {
  (zone.sites.has(stay.site) or zone.regions.has(stay.region))
    and stay.first.number <= day.number <= stay.last.number
    and zone.from.number <= day.number
    and (zone.to is none or (zone.to is some(to) and day.number <= to.number))
}

fn Stay.exposure_to(self, zone: Zone) -> Exposure? {
  // The exposure holds exactly the days on which the site was restricted during the stay.
  claim every day: Day {
    is_inside(self, zone, day)
      == (result is some(found) and found.first.number <= day.number <= found.last.number)
  }

  claim if result is some(found) {
    found.source == :zone(ZoneHazard { id: zone.id, hazard: zone.hazard })
      and found.first <= found.last
      and found.contact == found.last
      and found.frames_from is none
      and found.inherited_from is none
  }

  first = max(@first, zone.from)
  last = min(@last, zone.to else @last)
  if first > last or not (zone.sites.has(@site) or zone.regions.has(@region)) { return none }

  source = Source.zone(ZoneHazard { id: zone.id, hazard: zone.hazard })
  Exposure { source, first, last, contact: last }
}

// The history as it stood at the end of `day`.
pub fn up_to(history: [Exposure], day: Day) -> List<Exposure> {
  claim result == met_by(history, day)

  var met = List<Exposure>()
  met.reserve(history.size)
  for had in history {
    if had.first > day { continue }
    met.push(Exposure { ..had, last: min(had.last, day), contact: min(had.contact, day) })
  }

  met
}

pub spec fn met_by(history: [Exposure], day: Day) -> [Exposure] {
  history.filter(had => had.first.number <= day.number).map(had => cut_off(had, day))
}

pub spec fn cut_off(had: Exposure, day: Day) -> Exposure {
  Exposure {
    ..had,
    last: if had.last.number <= day.number { had.last } else { day },
    contact: if had.contact.number <= day.number { had.contact } else { day },
  }
}

// The history that a colony starts with, when it's split on `day` from a parent with this history.
pub fn inherited(history: [Exposure], parent: Name, day: Day) -> List<Exposure> {
  // Everything up to the split is inherited, and nothing else.
  claim every had in history {
    had.first > day or any got in result { is_inherited(had, parent, day, got) }
  }

  claim every got in result {
    any had in history { is_inherited(had, parent, day, got) }
  }

  history.filter(had => had.first <= day).map(had => Exposure {
    ..had,
    last: min(had.last, day),
    contact: min(had.contact, day),
    inherited_from: had.inherited_from else parent,
  })
}

// Whether `part` is what a split on `day` takes of its parent's exposure.
pub spec fn is_inherited(whole: Exposure, parent: Name, day: Day, part: Exposure) -> Bool {
  whole.first.number <= day.number
    and part.source == whole.source
    and part.first == whole.first
    and part.last.number == min(whole.last.number, day.number)
    and part.contact.number == min(whole.contact.number, day.number)
    and part.frames_from == whole.frames_from
    and part.inherited_from == (whole.inherited_from else parent)
}

// What frames from a hive with this history may carry on `day`: each source, with its last contact.
pub fn carried(history: [Exposure], day: Day) -> Map<Source, Day> {
  claim every had in history {
    had.first > day
      or (result.get(had.source) is some(contact) and contact >= min(had.contact, day))
  }

  // The frames carry nothing that the hive hadn't met by then.
  claim every source, contact in result { carries(history, day, source, contact) }

  var contacts = Map<Source, Day>()
  for had in history {
    if had.first > day { continue }
    contact = min(had.contact, day)
    edit latest = contacts.get_or_insert(had.source, contact)
    latest = max(latest, contact)
  }

  contacts
}

// Whether a hive with this history had met the source by `day`, with its last contact on `contact`.
pub spec fn carries(history: [Exposure], day: Day, source: Source, contact: Day) -> Bool {
  any had in history {
    had.source == source
      and had.first.number <= day.number
      and contact.number == min(had.contact.number, day.number)
  }
}
