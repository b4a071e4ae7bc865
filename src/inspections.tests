import ./samples { day }

fn need(hive: Name, first: Int, last: Int, hazard: Name = "rot") -> Need {
  Need { hive, hazard, window: Window { first: day(first), last: day(last) } }
}

fn visits(needs: [Need]) -> List<Text> {
  plan(needs).map(visit => {
    days = "{visit.window.first.number}-{visit.window.last.number}"
    "{visit.hazard} {days}: {visit.hives.sorted().join(" ")}"
  })
}

test "hives share a visit if their windows share a day" {
  expect visits([]) == []
  expect visits([need("B", 10, 20), need("A", 1, 10)]) == ["rot 10-10: A B"]
  expect visits([need("B", 11, 20), need("A", 1, 10)]) == ["rot 1-10: A", "rot 11-20: B"]
}

test "each hazard has its own visits" {
  expect visits([need("A", 1, 9, "mites"), need("A", 1, 5)]) == ["rot 1-5: A", "mites 1-9: A"]
}

test "a hive is inspected twice only if once won't do" {
  expect visits([need("A", 1, 10), need("A", 8, 20), need("B", 1, 5)])
    == ["rot 1-5: B", "rot 8-10: A"]
  expect visits([need("A", 1, 10), need("A", 12, 20)]) == ["rot 1-10: A", "rot 12-20: A"]
}
