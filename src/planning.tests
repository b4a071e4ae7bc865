import ./records { Records, Rule }
import ./samples { day, marsh_visit, quiet_records }

// The North, which has the moor, takes no hive that has met rot within 60 days.
fn strict_north() -> Records {
  var records = quiet_records()
  records.regions[1].rules = [Rule { hazard: "rot", needs: :no_exposure, look_back_days: 60 }]
  records
}

fn plan_for(records: Records, load: [Name], stops: [(Name, Int)]) -> Plan {
  route = Route { load, stops: stops.map(((site, date)) => Stop { site, arrive: day(date) }) }
  plan(Apiary(records), route)
}

test "an earlier stop is never skipped to save a later one" {
  result = plan_for(strict_north(), ["A"], [("marsh", 110), ("moor", 120), ("moor", 300)])
  expect result.route == Route { load: ["A"], stops: [Stop { site: "marsh", arrive: day(110) }] }
  expect result.left_behind.map(left => (left.position, left.waits_at[..]))
    == [(1, "marsh"), (2, "marsh")]
}

test "a hive with no stops leaves the load, and the others then make up all of it" {
  records = Records { ..strict_north(), moves: marsh_visit("B", 70, 80) }
  expect plan_for(records, ["C", "B", "A"], [("moor", 110)]).route
    == Route { load: ["C", "A"], stops: [Stop { site: "moor", arrive: day(110) }] }
}

test "a hive waits at the last of its moves, by date and then as they're listed" {
  moves = marsh_visit("A", 90, 90) + marsh_visit("A", 70, 80)[..1]
  result = plan_for(Records { ..strict_north(), moves }, ["A"], [("moor", 110)])
  expect result.left_behind.map(left => left.waits_at) == ["home"]
  expect result.route is none and result.clearance is none
}

test "a route is checked before it's planned" {
  expect plan_for(quiet_records(), ["Z"], [("moor", 110)]) fails Invalid { .. }
}
