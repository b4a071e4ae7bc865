# Hive Movement Clearance

Decides whether a load of hives may enter each region on a seasonal route. It works out each hive's
exposure history from where it has stood, its splits and its frame swaps, and tests the stops in
order. Then it names the hives that may travel, those that must stay, and the inspections to arrange.

    stet build
    tmp/main check examples/records.json examples/summer.json
    tmp/main history examples/records.json A2

The first command prints [examples/summer.txt](examples/summer.txt), which begins:

    The load doesn't clear.

    May travel: (none)
    May travel after inspection: A1, A2, B1, B2
    Must stay: C1

    Inspections to arrange
      For foulbrood, from 2027-04-12 to 2027-04-15: A2, B2
      For hive-beetle, from 2027-05-28 to 2027-07-01: A1, A2, B1, B2

Either command takes `--json`. `check` exits with 0 only if the load clears as it is, and with 1 if
it doesn't. Bad input gives 2, and lost output 3.

## The input
Both files are JSON, as in [examples/](examples/). Dates are whole days, and a range includes both of
its ends. A `?` marks what may be left out.

| Records | |
|-|-|
| `as_of` | The day that the records are complete up to. Plans start from it. |
| `hazards` | The names of the diseases and pests. |
| `regions` | `id`, `sites`, `rules` |
| `zones` | `id`, `hazard`, `sites?`, `regions?`, `from`, `to?` |
| `hives` | `id`, `site`, `since`, `split_from?`. For a split, `since` is the day of the split. |
| `moves?` | `hives`, `site`, `date`. A hive stands there until its next move. |
| `swaps?` | `hives`, `date`. Two or more hives shared frames or other equipment. |
| `certificates?` | `id`, `hives`, `hazards`, `date`. The hives were found free of the hazards. |

A route has a `load` of hives, and `stops`, each with a `site` and the day to `arrive`.

A rule has a `hazard`, `look_back_days`, `wait_days?` and `needs`. A hive counts as exposed if it, its
ancestor or the frames that it got were in a zone for that hazard within the look-back.

| `needs` | A hive may enter if |
|-|-|
| `no_exposure` | it isn't exposed. No certificate changes that. |
| `certificate_if_exposed` | it isn't exposed, or has a certificate from after the last exposure reached it, with `wait_days` whole days between. |
| `certificate` | it has a certificate from within the look-back, which also follows any exposure in that way. |

[NOTES.md](NOTES.md) has the finer rules, and the questions that the brief leaves open.

## The library
The library is all of src/ but main.stet, and does no input or output. `Records` and `Route` can be
parsed or built in code. From a module beside them:

```stet
import io
import ./apiary { Apiary }
import ./clearance
import ./records { Records, Route }

fn main() {
  apiary = Apiary(Records.parse(io.read("examples/records.json")))
  result = clearance.decide(apiary, Route.parse(io.read("examples/summer.json")))
  for hive in result.must_stay { Console.print("{hive} stays at home") }
}
```

`history.Histories` gives each hive's exposures, and `report` words the answers.

## What's proved, and what's tested
Proved for all inputs:
- Given the hives' histories, a hive may travel just when it meets every rule at every stop, and the
  load clears just when all of its hives may travel.
- The certificate date that's kept for a hive and a hazard is the latest of those that list both.
- A hive with an exposure that a rule counts meets that rule only by a certificate dated after it.
- For each rule that a hive misses, the days offered for an inspection are exactly those that would
  get it in. Merging such days into visits leaves none of the needs unmet.
- Every day that the load spends in a zone at one stop is held against it at every later stop.
- What a split takes from its parent's history is everything up to the split, and nothing later.

Only tested:
- Putting histories together from moves, splits and swaps, handing them, the certificates and the
  stops to the route's test, and sorting the hives that are held into those to inspect and those that
  must stay. These are compared with a slow day-by-day model on generated apiaries.
- Refusing bad input, and the reports.

Two years' records for 12,000 hives, with 40,000 swaps and a route of 12 stops, take about 5 seconds
and 600 MB (test/large.py).
