import ./samples { sample_records, sample_route }

// Says what's wrong with the sample files once a piece of their text is replaced.
fn records_complaint(original: Str, replacement: Str) -> Text {
  records = Records.parse(sample_records.replace(original, replacement))
  _ = Apiary(records) catch e { return e.text() }
  "accepted"
}

fn route_complaint(original: Str, replacement: Str) -> Text {
  apiary = Apiary(Records.parse(sample_records))
  route = Route.parse(sample_route.replace(original, replacement))
  apiary.validate_route(route) catch e { return e.text() }
  "accepted"
}

test "a name that isn't declared is refused wherever it appears" {
  expect records_complaint(`"hive-beetle", "needs"`, `"X", "needs"`)
    == "regions[3]: there is no hazard X"
  expect records_complaint(`"hive-beetle", "sites"`, `"X", "sites"`)
    == "zones[1]: there is no hazard X"
  expect records_complaint(`["mill-lane"]`, `["X"]`) == "zones[0]: no region has the site X"
  expect records_complaint(`"sites": ["mill-lane"]`, `"regions": ["X"]`)
    == "zones[0]: there is no region X"
  expect records_complaint(`"A2", "site": "home"`, `"A2", "site": "X"`)
    == "hives[1]: no region has the site X"
  expect records_complaint(`from": "B1"`, `from": "X"`) == "hives[3]: there is no hive X"
  expect records_complaint(`["C1"]`, `["X"]`) == "moves[1]: there is no hive X"
  expect records_complaint(`["C1"], "site": "home"`, `["C1"], "site": "X"`)
    == "moves[1]: no region has the site X"
  expect records_complaint(`"B1"], "date"`, `"X"], "date"`) == "swaps[0]: there is no hive X"
  expect records_complaint(`"B1"], "hazards"`, `"X"], "hazards"`)
    == "certificates[0]: there is no hive X"
  expect records_complaint(`["foulbrood"]`, `["X"]`) == "certificates[0]: there is no hazard X"
  expect route_complaint(`"A1"`, `"a1"`) == "load: there is no hive a1"
  expect route_complaint("clover", "X") == "stops[1]: no region has the site X"
}

test "a name can't be declared or listed twice" {
  expect records_complaint(`"hive-beetle"]`, `"foulbrood"]`) == "hazards: foulbrood appears twice"
  expect records_complaint("Downs", "Lowlands") == "regions: Lowlands appears twice"
  expect records_complaint("clover", "home") == "regions: home appears twice"
  expect records_complaint("HB-7", "FB-1") == "zones: FB-1 appears twice"
  expect records_complaint(`"A1"`, `"A2"`) == "hives: A2 appears twice"
  expect records_complaint(`"B1"], "date"`, `"A2"], "date"`) == "swaps[0]: A2 appears twice"
  expect route_complaint("A1", "A2") == "load: A2 appears twice"

  another = `{ "id": "V-104", "hives": [], "hazards": [], "date": "2027-01-01" }`
  expect records_complaint(`"certificates": [`, `"certificates": [` + another + ",")
    == "certificates: V-104 appears twice"
}

test "nothing can have happened after as_of, or to a hive that didn't exist" {
  expect records_complaint("2027-03-10", "2027-04-01") == "accepted"
  expect records_complaint("2027-03-10", "2027-04-02")
    == "certificates[0]: 2027-04-02 is after as_of"
  expect records_complaint("2027-03-28", "9999-12-31") == "swaps[0]: 9999-12-31 is after as_of"
  expect records_complaint("2027-03-15", "2027-05-01") == "moves[1]: 2027-05-01 is after as_of"
  expect records_complaint("2027-03-20", "2027-05-01") == "hives[3]: 2027-05-01 is after as_of"
  expect records_complaint(`"B1"], "hazards"`, `"B2"], "hazards"`)
    == "certificates[0]: it is dated before the records of B2 begin"
  expect records_complaint("2027-03-20", "2026-03-01") == "accepted"
  expect records_complaint("2027-03-20", "2026-02-28")
    == "hives[3]: it is dated before the records of B1 begin"
}

test "a parent may be listed anywhere, but no colony descends from itself" {
  expect records_complaint(`"A1",`, `"A1", "split_from": "C1",`) == "accepted"
  expect records_complaint(`"A1",`, `"A1", "split_from": "A1",`)
    == "hives[0]: the splits that lead to A1 go round in a circle"
  expect records_complaint(`"id": "B1",`, `"id": "B1", "split_from": "B2",`)
    == "hives[2]: the splits that lead to B1 go round in a circle"
}

test "a record that could have no effect is refused" {
  expect records_complaint(`["mill-lane"]`, "[]") == "zones[0]: it covers no site"
  expect records_complaint("2027-06-30", "2027-03-25") == "accepted"
  expect records_complaint("2027-06-30", "2027-03-24") == "zones[1]: it ends before it starts"
  expect records_complaint(`, "B1"], "date"`, `], "date"`) == "swaps[0]: it lists too few hives"
  expect route_complaint(`"A1", "A2", "B1", "B2", "C1"`, "") == "load: it lists too few hives"
  expect Apiary(Records.parse(sample_records))
    .validate_route(Route { load: ["A1"], stops: [] }) fails Invalid { problem: :no_stops, .. }
}

test "a route goes forward in time from as_of" {
  expect route_complaint("2027-04-15", each("2027-04-01", "2027-05-20")) == "accepted"
  expect route_complaint("2027-04-15", "2027-03-31")
    == "stops[0]: it can't be reached before 2027-04-01"
  expect route_complaint("2027-07-01", "2027-05-19")
    == "stops[2]: it can't be reached before 2027-05-20"
}

test "a zone or a certificate can't list a name twice" {
  expect records_complaint(`["mill-lane"]`, `["mill-lane", "mill-lane"]`)
    == "zones[0]: mill-lane appears twice"
  expect records_complaint(`"sites": ["mill-lane"]`, `"regions": ["Downs", "Downs"]`)
    == "zones[0]: Downs appears twice"
  expect records_complaint(`["foulbrood"]`, `["foulbrood", "foulbrood"]`)
    == "certificates[0]: foulbrood appears twice"
}

test "a zone whose regions have no sites covers nowhere" {
  var records = Records.parse(sample_records)
  records.regions.push(Region { id: "Empty", sites: [], rules: [] })
  records.zones[0].sites = []
  records.zones[0].regions = ["Empty", "Downs"]
  expect Apiary(records) succeeds

  records.zones[0].regions = ["Empty"]
  expect Apiary(records) fails Invalid { problem: :covers_nowhere, .. }
}
