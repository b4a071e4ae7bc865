#!/usr/bin/env python3
"""Plans a truck's season with the built program: season.py [WEEKS OF RECORDS]"""
import json
import sys

from helpers import date, run, write_json

today = 7 * (int(sys.argv[1]) if len(sys.argv) > 1 else 104)
names = [f"H{n}" for n in range(408)]


def plan(last_restricted_day, days_off=None):
    """The hives swap frames every week, and then wait in a zone that every stop looks back to."""
    yards = [f"yard{n}" for n in range(10)]
    sites = [f"site{n}" for n in range(12)]
    rules = [{"hazard": "rot", "needs": "no_exposure", "look_back_days": 30},
             {"hazard": "mites", "needs": "certificate", "look_back_days": 3650, "wait_days": 7}]
    zones = [{"id": f"Z{n}", "hazard": "mites", "sites": [yards[n % 10]], "from": date(n), "to": date(n)}
             for n in range(20)]
    zones.append({"id": "home", "hazard": "rot", "regions": ["Home"], "from": date(today),
                  "to": date(last_restricted_day)})
    records = {
        "as_of": date(today),
        "hazards": ["rot", "mites"],
        "regions": [{"id": "Home", "sites": yards, "rules": []},
                    {"id": "Away", "sites": sites, "rules": rules}],
        "zones": zones,
        "hives": [{"id": name, "site": yards[n % 10], "since": date(0)} for n, name in enumerate(names)],
        "swaps": [{"hives": names, "date": date(day)} for day in range(0, today, 7)],
    }
    if days_off:
        records["days_off"] = days_off
    stops = [{"site": site, "arrive": date(today + 10 + 15 * n)} for n, site in enumerate(sites)]
    write_json("records.json", records)
    write_json("route.json", {"load": names, "stops": stops})

    done = run("plan", "records.json", "route.json", "--json")
    assert done.seconds < 15, f"the plan took {done.seconds:.0f} s"
    assert done.code == 1
    return json.loads(done.output), stops


# Every hive is refused everywhere, and only the last stop is within 365 days of a chance.
result, stops = plan(today + 175 + 365 - 31)
assert list(result) == ["left_behind"]
assert [(left["site"], left["hive"], left.get("could_enter")) for left in result["left_behind"]] == [
    (stop["site"], name, date(today + 175 + 365) if stop is stops[-1] else None)
    for stop in stops for name in names]

# The zone is lifted in time for the second half of the season.
result, stops = plan(today + 60)
assert [left["could_enter"] for left in result["left_behind"]] == [date(today + 91)] * 6 * len(names)
assert result["route"] == {"load": names, "stops": stops[6:]}
assert result["clearance"]["travel_after_inspection"] == names
assert [[finding["inspect"] for finding in left["to_arrange"]] for left in result["left_behind"]] == [
    [{"first": date(today + 1), "last": date(today + 91)}]] * 6 * len(names)

# The inspector is away until after the last stop, and the hives need certificates.
away = [date(day) for day in range(today, today + 300)]
result, stops = plan(today + 60, {"dates": away})
assert [left["could_enter"] for left in result["left_behind"]] == [date(today + 300)] * 12 * len(names)
assert [[finding["inspect"] for finding in left["to_arrange"]] for left in result["left_behind"]] == [
    [{"first": date(today + 300), "last": date(today + 300)}]] * 12 * len(names)

# One working day lies between two breaks of 500 years.
away = [date(day) for day in range(today - 182_000, today + 182_000) if day != today + 20]
result, stops = plan(today + 60, {"dates": away})
assert result["route"] == {"load": names, "stops": stops[6:]}
assert [visit["window"] for visit in result["clearance"]["inspections"]] == [
    {"first": date(today + 20), "last": date(today + 20)}]
