import ./records { Move, Records, Swap, Zone }
import ./samples { day, marsh_visit, quiet_records, split, swapped }

// Lists a hive's exposures to zones, each as its zone and the days on which it reached the hive.
fn summary(records: Records, hive: Name) -> List<Text> {
  histories = Histories(Apiary(records), records.as_of)
  exposures = histories.of(hive) else panic("the hive exists")
  exposures.filter_map(found => {
    :zone(zone) = found.source else return none
    var line = "{zone.id} {found.first.number}-{found.last.number}"
    if found.frames_from is some(carrier) { line.add(" from {carrier} ({found.contact.number})") }
    if found.inherited_from is some(ancestor) { line.add(" as {ancestor}") }
    line
  })
}

fn after_moves(moves: [Move]) -> Records { Records { ..quiet_records(), moves } }

test "a hive is exposed while it stands in a zone, including the days that it moves" {
  expect summary(after_moves(marsh_visit("A", 20, 30)), "A") == ["Z 20-30"]
  expect summary(after_moves(marsh_visit("A", 20, 30)), "B") == []
  expect summary(after_moves(marsh_visit("A", 20, 20)), "A") == ["Z 20-20"]
  expect summary(after_moves(marsh_visit("A", 5, 10)), "A") == ["Z 10-10"]
  expect summary(after_moves(marsh_visit("A", 5, 9)), "A") == []
}

test "a lifted zone exposes hives up to its last day" {
  var records = after_moves(marsh_visit("A", 20, 30) + marsh_visit("B", 26, 30))
  records.zones[0].to = day(25)
  expect summary(records, "A") == ["Z 20-25"]
  expect summary(records, "B") == []
}

test "a zone can cover a whole region" {
  var records = after_moves([Move { hives: ["A", "B"], site: "moor", date: day(50) }])
  records.zones.push(Zone { id: "Y", hazard: "mites", regions: ["North"], from: day(0) })
  expect summary(records, each("A", "B")) == ["Y 50-100"]
  expect summary(records, "C") == []
}

test "moves may be listed out of order" {
  moves = marsh_visit("A", 20, 30) + marsh_visit("A", 40, 50)
  expect summary(after_moves(moves.reversed()), "A") == ["Z 20-30", "Z 40-50"]
}

test "the time before a hive's records is an exposure" {
  histories = Histories(Apiary(quiet_records()), day(100))
  expect histories.of("A") is some([only]) and only.source == :unrecorded and only.last == day(0)
  expect histories.of("nobody") is none
}

test "a split inherits up to its own day, and no further" {
  var records = after_moves(marsh_visit("A", 20, 30))
  records.hives.extend([split("A", "D", 19), split("A", "E", 20), split("A", "F", 25)])
  expect summary(records, "D") == []
  expect summary(records, "E") == ["Z 20-20 as A"]
  expect summary(records, "F") == ["Z 20-25 as A"]
}

test "history passes down the generations, in whatever order they're listed, and never up" {
  var records = after_moves(marsh_visit("A", 20, 30) + marsh_visit("E", 60, 70))
  records.hives = [split("D", "E", 40), split("A", "D", 40)] + records.hives
  expect summary(records, "E").sorted() == ["Z 20-30 as A", "Z 60-70"]
  expect summary(records, "D") == ["Z 20-30 as A"]
  expect summary(records, "A") == ["Z 20-30"]
}

test "a split's unrecorded past is its parent's" {
  var records = quiet_records()
  records.hives.push(split("A", "D", 90))
  expect Histories(Apiary(records), day(100)).of("D") is some([only]) and only.contact == day(0)
}

// A stands in the zone from day 20 to day 30.
fn after_swaps(swaps: [Swap]) -> Records {
  Records { ..after_moves(marsh_visit("A", 20, 30)), swaps }
}

test "a swap passes on, either way, what a hive has met by then" {
  expect summary(after_swaps([swapped("A", "B", 40)]), "B") == ["Z 40-40 from A (30)"]
  expect summary(after_swaps([swapped("B", "A", 25)]), "B") == ["Z 25-25 from A (25)"]
  expect summary(after_swaps([swapped("A", "B", 20)]), "B") == ["Z 20-20 from A (20)"]
  expect summary(after_swaps([swapped("A", "B", 19)]), "B") == []
}

test "a chain of swaps carries an exposure only forward in time" {
  with_b = swapped("A", "B", 40)
  expect summary(after_swaps([swapped("B", "C", 41), with_b]), "C") == ["Z 41-41 from B (30)"]
  expect summary(after_swaps([swapped("B", "C", 40), with_b]), "C") == ["Z 40-40 from A (30)"]
  expect summary(after_swaps([with_b, swapped("B", "C", 39)]), "C") == []
}

test "a hive's own exposure comes back only with a later swap" {
  expect summary(after_swaps([swapped("A", "B", 40)]), "A") == ["Z 20-30"]
  expect summary(after_swaps([swapped("A", "B", 40), swapped("A", "B", 50)]), "A")
    == ["Z 20-30", "Z 50-50 from B (30)"]
}

test "in a shared pool, each hive gets the latest contact among the others" {
  var records = after_swaps([Swap { hives: ["A", "B", "C"], date: day(60) }])
  records.moves.append(marsh_visit("B", 40, 50))
  expect summary(records, "A") == ["Z 20-30", "Z 60-60 from B (50)"]
  expect summary(records, "B") == ["Z 40-50", "Z 60-60 from A (30)"]
  expect summary(records, "C") == ["Z 60-60 from B (50)"]
}

test "a split inherits its parent's swaps, including those of the same day" {
  var records = after_swaps([swapped("A", "B", 40)])
  records.hives.extend([split("B", "D", 39), split("B", "E", 40), split("B", "F", 41)])
  expect summary(records, "D") == []
  expect summary(records, "E") == ["Z 40-40 from A (30) as B"]
  expect summary(records, "F") == ["Z 40-40 from A (30) as B"]
}

test "a hive that's split and swaps on one day isn't exposed by its own new colony" {
  var records = after_swaps([swapped("A", "B", 40)])
  records.hives.push(split("A", "D", 40))
  expect summary(records, "A") == ["Z 20-30"]
  expect summary(records, "D") == ["Z 20-30 as A"]
}

test "if both halves swap on the day of a split, exposure passes only from the parent" {
  var records = after_swaps([swapped("D", "C", 40), swapped("A", "B", 40)])
  records.hives.push(split("B", "D", 40))
  expect summary(records, "A") == ["Z 20-30"]
  expect summary(records, "D") == ["Z 40-40 from A (30) as B"]
  expect summary(records, "C") == ["Z 40-40 from D (30)"]

  records.hives[3].split_from = "A"
  expect summary(records, "A") == ["Z 20-30"]
  expect summary(records, "D") == ["Z 20-30 as A"]
}

test "a new colony that swaps with its parent gives back what it inherited" {
  var records = after_swaps([swapped("A", "D", 40)])
  records.hives.push(split("A", "D", 40))
  expect summary(records, "A") == ["Z 20-30", "Z 40-40 from D (30)"]
  expect summary(records, "D") == ["Z 20-30 as A", "Z 40-40 from A (30)"]
}

test "a hive ends a day at the last site that's listed for it" {
  expect summary(after_moves(marsh_visit("A", 20, 20).reversed()), "A") == ["Z 20-100"]
}

test "a circle of one day's splits and swaps exposes every hive on it" {
  var records = Records { ..quiet_records(), swaps: [swapped("A", "E", 40)] }
  records.hives.extend([split("A", "D", 40), Hive { ..split("D", "E", 40), site: "marsh" }])
  expect summary(records, each("A", "D")) == ["Z 40-40 from E (40)"]
}
