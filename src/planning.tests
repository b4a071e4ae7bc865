import ./records { Certificate, DaysOff, Records, Requirement, Rule, Zone }
import ./samples { day, marsh_visit, north_needs, quiet_records, route_through, swapped }

fn plan_for(records: Records, load: [Name], stops: [(Name, Int)]) -> Plan {
  plan(Apiary(records), route_through(load, stops))
}

test "an earlier stop is never skipped to save a later one" {
  result =
    plan_for(north_needs(:no_exposure), ["A"], [("marsh", 110), ("moor", 120), ("moor", 300)])
  expect result.route == Route { load: ["A"], stops: [Stop { site: "marsh", arrive: day(110) }] }
  expect result.left_behind.map(left => (left.position, left.waits_at[..]))
    == [(1, "marsh"), (2, "marsh")]
}

test "a saved plan loses its positions, and nothing else" {
  result = plan_for(north_needs(:no_exposure), ["A"], [("marsh", 110), ("moor", 120)])
  [left] = result.left_behind else panic("A is refused")
  expect left.position == 1
  expect json.decode_strict<Plan>(json.encode(result))
    == Plan { ..result, left_behind: [LeftBehind { ..left, position: 0 }] }
}

test "a hive with no stops leaves the load, and the others then make up all of it" {
  records = north_needs(:no_exposure, marsh_visit("B", 70, 80))
  expect plan_for(records, ["C", "B", "A"], [("moor", 110)]).route
    == Route { load: ["C", "A"], stops: [Stop { site: "moor", arrive: day(110) }] }
}

test "a hive waits at the last of its moves, by date and then as they're listed" {
  moves = marsh_visit("A", 90, 90) + marsh_visit("A", 70, 80)[..1]
  result = plan_for(north_needs(:no_exposure, moves), ["A"], [("moor", 110)])
  expect result.left_behind.map(left => left.waits_at) == ["home"]
  expect result.route is none and result.clearance is none
}

test "a route is validated before it's planned" {
  expect plan_for(quiet_records(), ["Z"], [("moor", 110)]) fails Invalid { .. }
}

// The day on which A could enter the moor, if it's refused there on `arrive`.
fn chance_for_a(records: Records, arrive: Int) -> Int? {
  [left] = plan_for(records, ["A"], [("moor", arrive)]).left_behind else panic("A is refused")
  left.could_enter?.number
}

test "the search for a day covers just the 365 after the stop" {
  var records = north_needs(:no_exposure, marsh_visit("A", 70, 80))
  records.regions[1].rules[0].look_back_days = 30
  records.hives[0].since = day(-1000)
  expect chance_for_a(records, 110) == 111

  records.regions[1].rules[0].look_back_days = 394
  expect chance_for_a(records, 110) == 475
  records.regions[1].rules[0].look_back_days = each(395, u32.max_value())
  expect chance_for_a(records, 110) is none
}

test "a zone that begins where a hive waits puts off its day, unless the day comes first" {
  var records = north_needs(:no_exposure, marsh_visit("A", 70, 80))
  records.zones.push(Zone { id: "Y", hazard: "rot", sites: ["home"], from: day(142), to: day(150) })
  expect chance_for_a(records, 110) == 141
  records.zones[1].from = day(141)
  expect chance_for_a(records, 110) == 211
}

test "where a certificate will do, the day follows the wait or the look-back" {
  var records = north_needs(:no_exposure, marsh_visit("B", 40, 50))
  records.swaps = [swapped("A", "B", 99)]
  records.regions[1].rules[0].needs = each(:certificate, :certificate_if_exposed)
  records.regions[1].rules[0].wait_days = 5
  expect chance_for_a(records, 100) == 105
  records.regions[1].rules[0].wait_days = 20
  expect chance_for_a(records, 100) == 111
}

test "the search for a day stops at the end of the calendar" {
  end = calendar.last_day.number
  var records = north_needs(:no_exposure)
  records.zones[0].sites = ["home"]
  records.zones[0].to = day(end - 61)
  expect chance_for_a(records, end - 1) == end
  records.zones[0].to = day(end - 60)
  expect chance_for_a(records, end - each(0, 1)) is none
}

// The moor asks this of rot. A met it at the marsh until day 95, and day 102 is a Monday.
fn weekends_off(needs: Requirement, look_back_days: u32, wait_days: u32) -> Records {
  var records = Records { ..quiet_records(), moves: marsh_visit("A", 70, 95) }
  records.regions[1].rules = [Rule { hazard: "rot", needs, look_back_days, wait_days }]
  records.days_off.weekdays = [:saturday, :sunday]
  records
}

test "a hive whose wait ends at the weekend could enter on Monday, or once it's not counted" {
  expect chance_for_a(weekends_off(:certificate_if_exposed, 60, 11), each(105, 107, 108)) == 109
  expect chance_for_a(weekends_off(:certificate_if_exposed, 12, 11), 105) == 108
}

test "a hive could enter on a day off, if an earlier inspection would do" {
  var records = weekends_off(:no_exposure, 12, 0)
  expect chance_for_a(records, 105) == 108
  records.regions[1].rules.push(Rule { hazard: "mites", needs: :certificate, look_back_days: 2 })
  expect chance_for_a(records, 105) == 108
  records.regions[1].rules[1].look_back_days = 1
  expect chance_for_a(records, 105) == 109
}

test "a certificate on record can let a hive in before the inspector is back" {
  var records = weekends_off(:no_exposure, 12, 0)
  records.regions[1].rules.push(Rule { hazard: "mites", needs: :certificate, look_back_days: 9 })
  records.days_off.dates = List.filled_by(30, after => day(100 + after))
  expect chance_for_a(records, 105) == 130
  records.certificates = [Certificate { id: "V", hives: ["A"], hazards: ["mites"], date: day(99) }]
  expect chance_for_a(records, 105) == 108
}

test "there's no day to enter if the inspector is away for all of the 365" {
  var records = weekends_off(:certificate, 5, 0)
  records.days_off = DaysOff { dates: List.filled_by(375, after => day(100 + after)) }
  expect chance_for_a(records, 110) == 475 and chance_for_a(records, 109) is none
}
