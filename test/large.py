#!/usr/bin/env python3
"""Runs the built program on two years of a large commercial operation: large.py [HIVES]"""
import datetime
import json
import random
import sys

from helpers import date, run, write_json

hive_count = int(sys.argv[1]) if len(sys.argv) > 1 else 10_000
today = 730
rng = random.Random(1)

hazards = ["foulbrood", "beetle", "mites"]
sites = [f"site{n}" for n in range(200)]
rules = [
    {"hazard": "foulbrood", "needs": "no_exposure", "look_back_days": 30},
    {"hazard": "beetle", "needs": "certificate_if_exposed", "look_back_days": 365},
    {"hazard": "mites", "needs": "certificate", "look_back_days": 60},
]
regions = [{"id": f"R{n}", "sites": sites[n::20], "rules": rules} for n in range(20)]
regions.append({"id": "Island", "sites": ["island"], "rules": []})
zones = []
for n in range(100):
    start = rng.randrange(today)
    zones.append({"id": f"Z{n}", "hazard": hazards[n % 3], "sites": rng.sample(sites[20:], 3),
                  "from": date(start), "to": date(start + 90)})

names = [f"H{n}" for n in range(hive_count)]
hives = [{"id": name, "site": rng.choice(sites), "since": date(0)} for name in names]

# One long line of descent, and one long chain of swaps on a single day.
line = [f"S{n}" for n in range(hive_count // 5)]
hives += [{"id": child, "site": "island", "since": date(today), "split_from": parent}
          for parent, child in zip(["sick"] + line, line)]
swaps = [{"hives": pair, "date": date(400)} for pair in zip(names, names[1:])]
swaps += [{"hives": rng.sample(names, 2), "date": date(rng.randrange(today))}
          for _ in range(3 * hive_count)]
rng.shuffle(swaps)
moves = [{"hives": rng.sample(names, 20), "site": rng.choice(sites), "date": date(rng.randrange(today))}
         for _ in range(hive_count // 2)]
certificates = [{"id": f"V{name}", "hives": [name], "hazards": hazards,
                 "date": date(today - rng.randrange(90))} for name in names]

# Two hives whose verdicts are known, whatever the rest do.
hives.append({"id": "sick", "site": "island", "since": date(0)})
zones.append({"id": "isle", "hazard": "foulbrood", "sites": ["island"], "from": date(today - 5),
              "to": date(today - 5)})
hives.append({"id": "well", "site": sites[0], "since": date(0)})
rng.shuffle(hives)

records = {"as_of": date(today), "hazards": hazards, "regions": regions, "zones": zones,
           "hives": hives, "moves": moves, "swaps": swaps, "certificates": certificates}
write_json("records.json", records)
load = [hive["id"] for hive in hives]
stops = [{"site": sites[n], "arrive": date(today + 10 + 15 * n)} for n in range(12)]
write_json("route.json", {"load": load, "stops": stops})

done = run("check", "records.json", "route.json", "--json")
result = json.loads(done.output)
assert done.code == 1 and result["verdict"] == "refused"
assert sorted(result["may_travel"] + result["travel_after_inspection"] + result["must_stay"]) == sorted(load)
assert set(line) <= set(result["must_stay"])
assert "well" in result["travel_after_inspection"]
assert {visit["hazard"] for visit in result["inspections"] if "well" in visit["hives"]} == {"mites"}

done = run("check", "records.json", "route.json")
assert done.code == 1 and done.output.startswith("The load doesn't clear.\n")

done = run("history", "records.json", line[-1])
assert done.code == 0 and f"foulbrood: in zone isle on {date(today - 5)}, inherited from sick" in done.output

# Each hive goes to its own half of the stops, so that few of them share an itinerary.
for stop in stops[1:]:
    stop["hives"] = rng.sample(load, len(load) // 2)
write_json("route.json", {"load": load, "stops": stops})

done = run("plan", "records.json", "route.json", "--json")
result = json.loads(done.output)
assert done.code == 1 and result["clearance"]["must_stay"] == []
assert set(line) <= {left["hive"] for left in result["left_behind"] if left["site"] == sites[0]}
assert "well" in result["route"]["load"]

# With weekends and holidays off, every range begins and ends on a working day.
holidays = [date(today + day) for day in rng.sample(range(200), 40)]
write_json("records.json", {**records, "days_off": {"weekdays": ["saturday", "sunday"], "dates": holidays}})

done = run("plan", "records.json", "route.json", "--json")
result = json.loads(done.output)["clearance"]
windows = [visit["window"] for visit in result["inspections"]]
windows += [finding["inspect"] for stop in result["stops"] for finding in stop["findings"]]
ends = {end for window in windows for end in window.values()}
assert done.code == 1 and result["must_stay"] == [] and ends
assert all(datetime.date.fromisoformat(end).weekday() < 5 and end not in holidays for end in ends)
