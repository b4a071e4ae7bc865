import ./records { Certificate, Records, Stop }
import ./samples { day, marsh_visit, north_needs, quiet_records, route_through, split, swapped }

fn certified(hives: [Name], date: Int) -> Certificate {
  Certificate { id: "V{date}", hives, hazards: ["rot"], date: day(date) }
}

fn travel(records: Records, load: [Name], stops: [(Name, Int)]) -> Clearance {
  decide(Apiary(records), route_through(load, stops))
}

test "one hive holds up the whole load, which clears without it" {
  records = north_needs(:no_exposure, marsh_visit("B", 70, 80))
  all = travel(records, ["A", "B", "C"], [("moor", 110)])
  expect all.verdict == :refused and all.may_travel == ["A", "C"] and all.must_stay == ["B"]
  expect travel(records, all.may_travel, [("moor", 110)]).verdict == :clear
}

test "a stop spoils entry to later stops, and not to itself or earlier ones" {
  var records = north_needs(:no_exposure)
  records.regions[0].rules = records.regions[1].rules
  stops: List<(Name, Int)> = [
    ("moor", 105),
    ("marsh", 110),
    ("home", 120),
    ("moor", 180),
    ("moor", 181),
  ]
  result = travel(records, ["A"], stops)
  expect result.stops.map(stop => stop.verdict) == [:clear, :clear, :refused, :refused, :clear]
  expect result.verdict == :refused and result.must_stay == ["A"]
}

test "passing through a zone within a day counts" {
  records = north_needs(:no_exposure)
  expect travel(records, ["A"], [("marsh", 110), ("moor", 110)]).verdict == :refused
  expect travel(records, ["A"], [("moor", 110), ("marsh", 110)]).verdict == :clear
}

test "a zone that's declared before the load leaves counts" {
  var records = north_needs(:no_exposure)
  records.zones[0].sites = ["home"]
  records.zones[0].from = day(110)
  expect travel(records, ["A"], [("moor", 109)]).verdict == :clear
  expect travel(records, ["A"], [("moor", 110)]).verdict == :refused
}

test "a certificate doesn't pass to a split or with frames" {
  var records = north_needs(:certificate_if_exposed, marsh_visit("A", 70, 80))
  records.certificates = [certified(["A"], 85)]
  records.hives.push(split("A", "D", 90))
  records.swaps = [swapped("A", "B", 90)]
  result = travel(records, ["A", "B", "C", "D"], [("moor", 110)])
  expect result.verdict == :needs_inspection
  expect result.may_travel == ["A", "C"] and result.travel_after_inspection == ["B", "D"]
}

test "a certificate doesn't excuse a stop that's still to come" {
  var records = north_needs(:certificate)
  records.certificates = [certified(["A"], 100)]
  expect travel(records, ["A"], [("home", 110), ("moor", 120)]).verdict == :clear
  expect travel(records, ["A"], [("marsh", 110), ("moor", 120)]).verdict == :refused

  rested = travel(records, ["A"], [("marsh", 110), ("home", 115), ("moor", 120)])
  expect rested.stops[2].findings.map(finding => finding.inspect)
    == [Window { first: day(116), last: day(120) }]
}

test "a hive whose records don't reach back far enough isn't taken to be clean" {
  var records = north_needs(:no_exposure)
  records.hives[0].since = day(50)
  expect travel(records, ["A"], [("moor", 110)]).verdict == :refused
  expect travel(records, ["A"], [("moor", 111)]).verdict == :clear
}

test "a route is validated before it's judged" {
  expect travel(quiet_records(), [], [("moor", 110)]) fails Invalid { .. }
  expect travel(quiet_records(), ["A"], []) fails Invalid { .. }
}

test "an exposure on the way calls for a second inspection, but none for a hive that stays" {
  var records = north_needs(:certificate, marsh_visit("B", 70, 80))
  records.regions[0].rules = [Rule { hazard: "mites", needs: :no_exposure, look_back_days: 60 }]
  records.hives[1].since = day(70)
  result =
    travel(records, ["A", "B"], [("moor", 105), ("marsh", 110), ("home", 115), ("moor", 120)])
  expect result.must_stay == ["B"] and result.travel_after_inspection == ["A"]
  expect result.inspections == [
    Inspection { hazard: "rot", hives: ["A"], window: Window { first: day(100), last: day(105) } },
    Inspection { hazard: "rot", hives: ["A"], window: Window { first: day(116), last: day(120) } },
  ]
}

test "frames given to a new colony don't hold back its parent, or the parent's partner" {
  var records = north_needs(:no_exposure, marsh_visit("C", 70, 80))
  records.hives.push(split("A", "D", 90))
  records.swaps = [swapped("A", "B", 90), swapped("D", "C", 90)]
  result = travel(records, ["A", "B", "C", "D"], [("moor", 110)])
  expect result.may_travel == ["A", "B"] and result.must_stay == ["C", "D"]
}

test "an exposure from before the look-back doesn't spoil a certificate" {
  var records = north_needs(:certificate, marsh_visit("A", 20, 49))
  records.regions[1].rules[0].wait_days = 14
  records.certificates = [certified(["A", "B"], 50)]
  records.swaps = [swapped("A", "B", 90)]
  expect travel(records, ["A", "B"], [("moor", 109)]).may_travel == []
  expect travel(records, ["A", "B"], [("moor", 110)]).verdict == :clear
}

test "hives don't share a visit if their days have only days off in common" {
  var records = north_needs(:certificate)
  records.regions[1].rules[0].look_back_days = 4
  route = Route {
    load: ["A", "B"],
    stops: [
      Stop { site: "moor", arrive: day(108), hives: ["A"] },
      Stop { site: "moor", arrive: day(111), hives: ["B"] },
    ],
  }

  expect decide(Apiary(records), route).inspections.map(visit => visit.hives) == [["A", "B"]]

  records.days_off.dates = [day(107), day(108)]
  expect decide(Apiary(records), route).inspections == [
    Inspection { hazard: "rot", hives: ["A"], window: Window { first: day(104), last: day(106) } },
    Inspection { hazard: "rot", hives: ["B"], window: Window { first: day(109), last: day(111) } },
  ]
}
