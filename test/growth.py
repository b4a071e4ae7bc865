#!/usr/bin/env python3
"""Checks that the built program's work keeps in step with the size of its input."""
import json

from helpers import date, run, write_json


def write_input(days, hives, zones):
    """Hives that all share a hive tool every day, while the zones come and go among their sites."""
    names = [f"H{n}" for n in range(hives)]
    sites = [f"site{n}" for n in range(10)]
    rules = [{"hazard": "rot", "needs": "certificate_if_exposed", "look_back_days": 36500}]
    records = {
        "as_of": date(days),
        "hazards": ["rot"],
        "regions": [{"id": "R", "sites": sites + ["moor"], "rules": rules}],
        "zones": [{"id": f"Z{n}", "hazard": "rot", "sites": [sites[n % 10]],
                   "from": date(n * days // zones), "to": date(n * days // zones + 5)}
                  for n in range(zones)],
        "hives": [{"id": name, "site": sites[n % 10], "since": date(0)} for n, name in enumerate(names)],
        "swaps": [{"hives": names, "date": date(day)} for day in range(days)],
    }
    route = {"load": names, "stops": [{"site": "moor", "arrive": date(days + 10)}]}
    write_json("records.json", records)
    write_json("route.json", route)
    return names


def seconds_to_check(**sizes):
    names = write_input(**sizes)
    done = run("check", "records.json", "route.json", "--json")
    assert done.code == 1 and json.loads(done.output)["travel_after_inspection"] == names
    return done.seconds


seconds = seconds_to_check(days=4 * 365, hives=40, zones=40)
assert seconds < 10, f"four years of a small apiary took {seconds:.0f} s"

# Eight times as much of anything may take a few times eight as long. Its square would be 64.
usual = {"days": 300, "hives": 20, "zones": 20}
usual_seconds = max(0.1, seconds_to_check(**usual))
for part, size in usual.items():
    factor = seconds_to_check(**{**usual, part: 8 * size}) / usual_seconds
    assert factor < 30, f"8 times the {part} took {factor:.0f} times as long"
