import ./samples { sample_records, sample_route }

test "the sample files are read" {
  records = Records.parse(sample_records)
  expect "{records.as_of}" == "2027-04-01"
  expect records.hives[3].split_from == "B1"
  expect records.regions[3].rules[0]
    == Rule { hazard: "foulbrood", needs: :no_exposure, look_back_days: 120 }
  expect Route.parse(sample_route).stops.map(stop => stop.site) == ["apples", "clover", "heather"]
}

fn complaint(original: Str, replacement: Str) -> Text {
  _ = Records.parse(sample_records.replace(original, replacement)) catch e { return "{e}" }
  "accepted"
}

test "a value that doesn't fit is refused, with its place" {
  expect complaint(`"swaps"`, `"swops"`) == "line 30: swops isn't allowed here. Did you mean swaps?"
  expect complaint("2027-03-28", "2027-02-30")
    == `"swaps[0].date": must be a date, such as 2027-03-01`
  expect complaint("180", "-1") == `"regions[1].rules[0].look_back_days": must be 0 to 4294967295`
  expect complaint("no_exposure", "none")
    == `"regions[3].rules[0].needs": must be no_exposure, certificate_if_exposed or certificate`
  expect complaint(`"C1"`, each(`" "`, `"C\n1"`, `"\u001b[2J"`))
    == `"hives[4].id": must not be blank or hold control characters`
}
