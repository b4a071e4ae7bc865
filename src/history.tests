import ./records { Move, Records, Zone }
import ./samples { day, marsh_visit, quiet_records, split }

// Lists a hive's exposures to zones, each as its zone and the days on which it reached the hive.
fn summary(records: Records, hive: Name) -> List<Text> {
  histories = Histories(Apiary(records), records.as_of)
  exposures = histories.of(hive) else panic("the hive exists")
  exposures.filter_map(found => {
    :zone(zone) = found.source else return none
    var line = "{zone.id} {found.first.number}-{found.last.number}"
    if found.inherited_from is some(ancestor) { line.add(" as {ancestor}") }
    line
  })
}

fn after_moves(moves: [Move]) -> Records { Records { ..quiet_records(), moves } }

test "a hive is exposed while it stands in a zone, including the days that it moves" {
  expect summary(after_moves(marsh_visit("A", 20, 30)), "A") == ["Z 20-30"]
  expect summary(after_moves(marsh_visit("A", 20, 30)), "B") == []
  expect summary(after_moves(marsh_visit("A", 20, 20)), "A") == ["Z 20-20"]
  expect summary(after_moves(marsh_visit("A", 5, 10)), "A") == ["Z 10-10"]
  expect summary(after_moves(marsh_visit("A", 5, 9)), "A") == []
}

test "a lifted zone exposes hives up to its last day" {
  var records = after_moves(marsh_visit("A", 20, 30) + marsh_visit("B", 26, 30))
  records.zones[0].to = day(25)
  expect summary(records, "A") == ["Z 20-25"]
  expect summary(records, "B") == []
}

test "a zone can cover a whole region" {
  var records = after_moves([Move { hives: ["A", "B"], site: "moor", date: day(50) }])
  records.zones.push(Zone { id: "Y", hazard: "mites", regions: ["North"], from: day(0) })
  expect summary(records, each("A", "B")) == ["Y 50-100"]
  expect summary(records, "C") == []
}

test "moves may be listed out of order" {
  moves = marsh_visit("A", 20, 30) + marsh_visit("A", 40, 50)
  expect summary(after_moves(moves.reversed()), "A") == ["Z 20-30", "Z 40-50"]
}

test "the time before a hive's records is an exposure" {
  histories = Histories(Apiary(quiet_records()), day(100))
  expect histories.of("A") is some([only]) and only.source == :unrecorded and only.last == day(0)
  expect histories.of("nobody") is none
}

test "a split inherits up to its own day, and no further" {
  var records = after_moves(marsh_visit("A", 20, 30))
  records.hives.extend([split("A", "D", 19), split("A", "E", 20), split("A", "F", 25)])
  expect summary(records, "D") == []
  expect summary(records, "E") == ["Z 20-20 as A"]
  expect summary(records, "F") == ["Z 20-25 as A"]
}

test "history passes down the generations, in whatever order they're listed, and never up" {
  var records = after_moves(marsh_visit("A", 20, 30) + marsh_visit("E", 60, 70))
  records.hives = [split("D", "E", 40), split("A", "D", 40)] + records.hives
  expect summary(records, "E").sorted() == ["Z 20-30 as A", "Z 60-70"]
  expect summary(records, "D") == ["Z 20-30 as A"]
  expect summary(records, "A") == ["Z 20-30"]
}

test "a split's unrecorded past is its parent's" {
  var records = quiet_records()
  records.hives.push(split("A", "D", 90))
  expect Histories(Apiary(records), day(100)).of("D") is some([only]) and only.contact == day(0)
}
