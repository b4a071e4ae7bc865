# Hive Movement Clearance

Decides whether a load of hives may enter each region on a seasonal route. It works out each hive's
exposure history from where it has stood, its splits and its frame swaps, and tests the stops in
order. Then it names the hives that may travel, those that must stay, and the inspections to arrange.

    stet build
    tmp/main check examples/records.json examples/summer.json
    tmp/main history examples/records.json A2

The first command prints [examples/summer.txt](examples/summer.txt), which begins:

    The load doesn't clear.

    May travel: (none)
    May travel after inspection: A1, A2, B1, B2
    Must stay: C1

    Inspections to arrange
      For foulbrood, from 2027-04-12 to 2027-04-15: A2, B2
      For hive-beetle, from 2027-05-28 to 2027-07-01: A1, A2, B1, B2

Either command takes `--json`. `check` exits with 0 only if the load clears as it is, and with 1 if
it doesn't. Bad input gives 2, and lost output 3.

## The input
Both files are JSON, as in [examples/](examples/). Dates are whole days, and a range includes both of
its ends. A `?` marks what may be left out.

| Records | |
|-|-|
| `as_of` | The day that the records are complete up to. Plans start from it. |
| `hazards` | The names of the diseases and pests. |
| `regions` | `id`, `sites`, `rules` |
| `zones` | `id`, `hazard`, `sites?`, `regions?`, `from`, `to?` |
| `hives` | `id`, `site`, `since`, `split_from?`. For a split, `since` is the day of the split. |
| `moves?` | `hives`, `site`, `date`. A hive stands there until its next move. |
| `swaps?` | `hives`, `date`. Two or more hives shared frames or other equipment. |
| `certificates?` | `id`, `hives`, `hazards`, `date`. The hives were found free of the hazards. |

A route has a `load` of hives, and `stops`, each with a `site` and the day to `arrive`.

A rule has a `hazard`, `look_back_days`, `wait_days?` and `needs`. A hive counts as exposed if it, its
ancestor or the frames that it got were in a zone for that hazard within the look-back.

| `needs` | A hive may enter if |
|-|-|
| `no_exposure` | it isn't exposed. No certificate changes that. |
| `certificate_if_exposed` | it isn't exposed, or has a certificate from after the last exposure reached it, with `wait_days` whole days between. |
| `certificate` | it has a certificate from within the look-back, which also follows any exposure in that way. |

[NOTES.md](NOTES.md) has the finer rules, and the questions that the brief leaves open.

## The library
The library is all of src/ but main.stet, and does no input or output. `Records` and `Route` can be
parsed or built in code. From a module beside them:

```stet
import io
import ./apiary { Apiary }
import ./clearance
import ./records { Records, Route }

fn main() {
  apiary = Apiary(Records.parse(io.read("examples/records.json")))
  result = clearance.decide(apiary, Route.parse(io.read("examples/summer.json")))
  for hive in result.must_stay { Console.print("{hive} stays at home") }
}
```

It isn't laid out as a package, so another project can't `stet add` it. `history.Histories` gives
each hive's exposures, and `report` words the answers.

## What's proved, and what's tested
These are proved for every input that gets an answer. The numbers are those of the rules in NOTES.md.

Of the histories (`Histories.new`):
- **No exposure is lost (2).** A hive's history has every day that it stood in a zone, and the time
  before its records or else all that its parent carried up to the split. On the day of each swap it
  gets all that the other hives carried by then. The one exception is what came from the hive itself
  on that same day.
- **None is invented (2).** Each exposure is the hive's own, or its parent's cut off at the split, or
  came from the carrier that it names. That carrier had it before its own swaps that day, and some hive
  had it before any of them. A chain of that day's swaps and splits connects all three.

Of the decision (`decide`), on those histories:
- A hive may travel just when it meets every rule at every stop, and the load clears just when all of
  its hives may travel (1). Each hive of the load is in just one of the three lists.
- Where a rule asks for a certificate, only one that lists the hive and the hazard will do (3). A hive
  with an exposure that a rule counts travels only on such a certificate, dated after the exposure
  and the wait (4). None gets it past `no_exposure`.
- If the load stands in a zone on a day that a later stop's rule counts, no hive may travel as it is.
  Those that may go at all are inspected after that day, and by that stop (5). The load picks up
  nothing on the way but the zones of its earlier stops.
- A hive that may travel after inspection has a visit for each rule that it misses. Passing on any day
  of that visit's window meets the rule, and none of those days is before `as_of`. A visit lists no
  other hive. A hive must stay just when it misses a rule that no inspection could meet (6).

Of the input (`Apiary`, `check_route`):
- What's accepted names only declared hives, sites, regions and hazards, and the records have no
  list of names with a repeat. Nothing happens to a hive after `as_of` or before its records begin,
  and no colony descends from itself. Each zone covers a site, and doesn't end before it starts. The
  stops go forward in time from `as_of` (7).

Only tested, against a slow day-by-day model on generated apiaries (src/model.tests):
- That a new colony exposes its parent only if its frames can get back there. The proof lets a chain
  run up a split too. src/orders.tests also compares one day's work with every order of doing it.
- That when both ends of one day's chain of swaps have met the same zone, each end gets the other's
  exposure. The proof's exception would let one of the two go missing.
- That a hive's moves on one day keep the order that they're listed in.
- What the answer says under each stop: its verdict, and each finding's rule, days, exposure, carrier
  and ancestor.
- That no visit could be left out.
- That valid input gets an answer. A program that refused everything would meet the claims.

Only tested, by examples:
- Reading JSON and dates, refusing a load that lists a hive twice, and the messages.
- The reports, the JSON output and the exit codes.

Checked at run time: each lookup of a hive or a site, that swaps are taken in order of date, and that
`Histories.new` isn't given a day before `as_of`. If one failed, the program would stop with no verdict.

The terms that the longer claims use are in src/terms/, and their lemmas are in src/proofs/.

Two years' records for 12,000 hives, with 40,000 swaps and a route of 12 stops, take about 5 seconds
and 700 MB (test/large.py). A history has an entry for each zone that each swap could pass on, so time
and memory grow with swaps times zones (test/growth.py). Ten years of weekly swaps among 300 hives,
with 100 zones between them, take about 10 seconds and 2 GB.
