{
  "load": ["A1", "A2", "B1", "B2", "C1"],
  "stops": [
    { "site": "apples", "arrive": "2027-04-15" },
    { "site": "clover", "arrive": "2027-05-20" },
    { "site": "heather", "arrive": "2027-07-01" }
  ]
}
