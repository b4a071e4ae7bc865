{
  "as_of": "2027-04-01",
  "hazards": ["foulbrood", "hive-beetle"],
  "regions": [
    { "id": "Lowlands", "sites": ["home", "mill-lane"], "rules": [] },
    { "id": "Orchard Valley", "sites": ["cherries", "apples"], "rules": [
      { "hazard": "foulbrood", "needs": "certificate_if_exposed", "look_back_days": 180, "wait_days": 14 }
    ] },
    { "id": "Downs", "sites": ["clover"], "rules": [] },
    { "id": "Highlands", "sites": ["heather"], "rules": [
      { "hazard": "foulbrood", "needs": "no_exposure", "look_back_days": 120 },
      { "hazard": "hive-beetle", "needs": "certificate_if_exposed", "look_back_days": 90, "wait_days": 7 }
    ] }
  ],
  "zones": [
    { "id": "FB-1", "hazard": "foulbrood", "sites": ["mill-lane"], "from": "2027-02-01" },
    { "id": "HB-7", "hazard": "hive-beetle", "sites": ["apples"], "from": "2027-03-25", "to": "2027-06-30" }
  ],
  "hives": [
    { "id": "A1", "site": "home", "since": "2026-03-01" },
    { "id": "A2", "site": "home", "since": "2026-03-01" },
    { "id": "B1", "site": "mill-lane", "since": "2026-03-01" },
    { "id": "B2", "site": "home", "since": "2027-03-20", "split_from": "B1" },
    { "id": "C1", "site": "mill-lane", "since": "2026-03-01" }
  ],
  "moves": [
    { "hives": ["B1"], "site": "home", "date": "2027-02-10" },
    { "hives": ["C1"], "site": "home", "date": "2027-03-15" }
  ],
  "swaps": [
    { "hives": ["A2", "B1"], "date": "2027-03-28" }
  ],
  "certificates": [
    { "id": "V-104", "hives": ["A2", "B1"], "hazards": ["foulbrood"], "date": "2027-03-10" }
  ]
}
