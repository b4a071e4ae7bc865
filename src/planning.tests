import ./records { Records, Rule, Zone }
import ./samples { day, marsh_visit, quiet_records, swapped }

// The North, which has the moor, takes no hive that has met rot within 60 days.
fn strict_north() -> Records {
  var records = quiet_records()
  records.regions[1].rules = [Rule { hazard: "rot", needs: :no_exposure, look_back_days: 60 }]
  records
}

fn plan_for(records: Records, load: [Name], stops: [(Name, Int)]) -> Plan {
  route = Route { load, stops: stops.map(((site, date)) => Stop { site, arrive: day(date) }) }
  plan(Apiary(records), route)
}

test "an earlier stop is never skipped to save a later one" {
  result = plan_for(strict_north(), ["A"], [("marsh", 110), ("moor", 120), ("moor", 300)])
  expect result.route == Route { load: ["A"], stops: [Stop { site: "marsh", arrive: day(110) }] }
  expect result.left_behind.map(left => (left.position, left.waits_at[..]))
    == [(1, "marsh"), (2, "marsh")]
}

test "a hive with no stops leaves the load, and the others then make up all of it" {
  records = Records { ..strict_north(), moves: marsh_visit("B", 70, 80) }
  expect plan_for(records, ["C", "B", "A"], [("moor", 110)]).route
    == Route { load: ["C", "A"], stops: [Stop { site: "moor", arrive: day(110) }] }
}

test "a hive waits at the last of its moves, by date and then as they're listed" {
  moves = marsh_visit("A", 90, 90) + marsh_visit("A", 70, 80)[..1]
  result = plan_for(Records { ..strict_north(), moves }, ["A"], [("moor", 110)])
  expect result.left_behind.map(left => left.waits_at) == ["home"]
  expect result.route is none and result.clearance is none
}

test "a route is checked before it's planned" {
  expect plan_for(quiet_records(), ["Z"], [("moor", 110)]) fails Invalid { .. }
}

// The day on which A could enter the moor, if it's refused there on `arrive`.
fn chance_for_a(records: Records, arrive: Int) -> Int? {
  [left] = plan_for(records, ["A"], [("moor", arrive)]).left_behind else panic("A is refused")
  left.could_enter?.number
}

test "the search for a day covers just the 365 after the stop" {
  var records = Records { ..strict_north(), moves: marsh_visit("A", 70, 80) }
  records.regions[1].rules[0].look_back_days = 30
  records.hives[0].since = day(-1000)
  expect chance_for_a(records, 110) == 111

  records.regions[1].rules[0].look_back_days = 394
  expect chance_for_a(records, 110) == 475
  records.regions[1].rules[0].look_back_days = each(395, u32.max_value())
  expect chance_for_a(records, 110) is none
}

test "a zone that begins where a hive waits puts off its day, unless the day comes first" {
  var records = Records { ..strict_north(), moves: marsh_visit("A", 70, 80) }
  records.zones.push(Zone { id: "Y", hazard: "rot", sites: ["home"], from: day(142), to: day(150) })
  expect chance_for_a(records, 110) == 141
  records.zones[1].from = day(141)
  expect chance_for_a(records, 110) == 211
}

test "where a certificate will do, the day follows the wait or the look-back" {
  var records = Records { ..strict_north(), moves: marsh_visit("B", 40, 50) }
  records.swaps = [swapped("A", "B", 99)]
  records.regions[1].rules[0].needs = each(:certificate, :certificate_if_exposed)
  records.regions[1].rules[0].wait_days = 5
  expect chance_for_a(records, 100) == 105
  records.regions[1].rules[0].wait_days = 20
  expect chance_for_a(records, 100) == 111
}

test "the search for a day stops at the end of the calendar" {
  end = calendar.last_day.number
  var records = strict_north()
  records.zones[0].sites = ["home"]
  records.zones[0].to = day(end - 61)
  expect chance_for_a(records, end - 1) == end
  records.zones[0].to = day(end - 60)
  expect chance_for_a(records, end - each(0, 1)) is none
}
