// One hive's exposures, which are indexed so that a swap needn't read all the earlier swaps again.
import ./calendar { Day }
import ./exposure { Exposure, Source }

pub type HiveHistory {
  pub readonly exposures: List<Exposure>,
  own_count: Size,            // The hive's own come first, and then those that were passed to it.
  latest: Map<Source, Size>,  // The position of the one with the latest contact, of those passed.
}
  claim @own_count <= @exposures.size
  claim every source, at in @latest { at < @exposures.size and @exposures[at].source == source }
  claim every at in @own_count..@exposures.size {
    @latest.get(@exposures[at].source) is some(best)
      and @exposures[best].contact.number >= @exposures[at].contact.number
  }

pub fn HiveHistory.new(take own: List<Exposure>) -> HiveHistory {
  claim result.exposures == old own

  HiveHistory { own_count: own.size, exposures: own, latest: Map() }
}

// Adds an exposure that came with a swap or a split.
pub fn HiveHistory.add(edit self, take got: Exposure) {
  claim @exposures == old @exposures + [old got]

  at = @exposures.size
  @exposures.push(got)
  edit best = @latest.get_or_insert(@exposures[at].source, at)
  if @exposures[at].contact > @exposures[best].contact { best = at }
}

pub fn HiveHistory.add_all(edit self, take passed: List<Exposure>) {
  claim @exposures == old @exposures + old passed

  for got in take passed { @add(got) }
}

// What the hive's frames may carry on `day`: each source, with its last contact.
pub fn HiveHistory.carried(self, day: Day) -> Map<Source, Day> {
  // The index can't answer for a day before the swaps and splits that were added.
  require every _, at in @latest { @exposures[at].first <= day }

  claim every had in @exposures { had.first > day or includes(result, had, day) }

  // The frames carry nothing that the hive hadn't met by then.
  claim every source, contact in result { exposure.carries(@exposures, day, source, contact) }

  var contacts = exposure.carried(@exposures[..@own_count], day)
  for source, at in @latest {
    invariant every had in @exposures[..@own_count] {
      had.first > day or includes(contacts, had, day)
    }

    invariant every done, best in @latest {
      _rest.has(done) or includes(contacts, @exposures[best], day)
    }

    contact = min(@exposures[at].contact, day)
    edit latest = contacts.get_or_insert(source, contact)
    latest = max(latest, contact)
  }

  prove every at in @own_count..@exposures.size { includes(contacts, @exposures[at], day) }
  contacts
}

spec fn includes(contacts: Map<Source, Day>, had: Exposure, day: Day) -> Bool {
  contacts.get(had.source) is some(contact)
    and contact.number >= min(had.contact.number, day.number)
}
