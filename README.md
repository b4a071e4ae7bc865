# Hive Movement Clearance

This program tells a beekeeper whether a load of hives may enter each region on a seasonal route. It
works out what each hive has been exposed to, from where it has stood, its splits and its frame swaps.
It then tests the stops in order, and names the hives that may travel, those that must stay, and the
inspections to arrange. It can also plan the route so that each hive goes as far as it can.

## Running it
From the project's top, build the program and check the example route against the example records:

    stet build
    tmp/main check examples/records.json examples/summer.json

That prints [examples/summer.txt](examples/summer.txt), which begins:

    The load doesn't clear.

    May travel: (none)
    May travel after inspection: A1, A2, B1, B2
    Must stay: C1

    Inspections to arrange
      For foulbrood, from 2027-04-12 to 2027-04-15: A2, B2
      For hive-beetle, from 2027-05-28 to 2027-07-01: A1, A2, B1, B2

The rest of the report gives the reasons, stop by stop. `check` exits with 0 only if the load clears as
it is, and with 1 if it doesn't, as here.

There are two more commands. `plan` is described under [Plans](#plans), and `history` lists what one hive
has been exposed to:

    tmp/main plan examples/records.json examples/summer.json
    tmp/main history examples/records.json A2

Each command prints JSON if you add `--json`. Each exits with 2 if its input is bad, and with 3 if its
output can't be written.

## Two things that may surprise you
**A newly bought hive can be refused.** Nothing is known of a hive before its `since`, so the time up to
and including that day counts as exposure to every hazard. A hive whose records begin on 2027-03-25 can't
enter the example's Highlands until 07-24, whatever certificate it has. That exposure is passed on by
swaps and splits like any other. A split colony has its parent's history instead.

**Inspections are offered from `as_of`, however old that is.** The program never looks at today's date, so
with old records it can offer days that have already passed. Bring the records and `as_of` up to date
before you run it.

## The input
You supply two JSON files: your [records](examples/records.json) and a [route](examples/summer.json).
Dates are whole days, and a range includes both of its ends. A `?` marks what may be left out.

| In the records | What it holds |
|-|-|
| `as_of` | The day that the records are complete up to. Routes and inspections start from it. |
| `hazards` | The names of the diseases and pests. |
| `regions` | `id`, `sites`, `rules` |
| `zones` | `id`, `hazard`, `sites?`, `regions?`, `from`, `to?` |
| `hives` | `id`, `site`, `since`, `split_from?`. For a split, `since` is the day of the split. |
| `moves?` | `hives`, `site`, `date`. A hive stands there until its next move. |
| `swaps?` | `hives`, `date`. Two or more hives shared frames or other equipment. |
| `certificates?` | `id`, `hives`, `hazards`, `date`. The hives were found free of the hazards. |
| `days_off?` | `weekdays?`, `dates?`. No inspection can be arranged on these [days off](#days-off). |

A move with no hives, or a certificate with no hives or no hazards, is bad input.

A route has a `load` of hives, and `stops`, each with a `site`, the day to `arrive` and `hives?`. Those
are the hives of the load that go there, and without the list, all of them do. Any other hive stays
where it is, and meets that site's zones up to and including the day that it next moves. Each hive is
judged on its own stops, and has to make at least one. `check` repeats a stop's list, in the load's order.

A rule has a `hazard`, `look_back_days`, `wait_days?` and `needs`. A hive counts as exposed if it, its
ancestor or the frames that it got were in a zone for that hazard within the look-back.

| `needs` | A hive may enter if |
|-|-|
| `no_exposure` | it isn't exposed. No certificate changes that, so a `wait_days` above 0 is bad input. |
| `certificate_if_exposed` | it isn't exposed, or has a certificate from after the last exposure reached it, with `wait_days` whole days between. |
| `certificate` | it has a certificate from within the look-back, which also follows any exposure in that way. |

A finding gives one exposure as its cause. Under `no_exposure` it's the one that keeps the hive out
longest, whose last day in a zone, or somewhere unrecorded, is latest. Among equals, and under the other
rules, it's the last to reach the hive.

[NOTES.md](NOTES.md) has the finer rules.

## Plans
`plan` takes the stops in order, and never changes a site or a date. A hive that only needs an
inspection goes. One that no inspection could get in is left behind: it waits where it is, and is tried
at its later stops with the history that it then has. **The plan never skips an earlier stop to save a
later one,** so a hive goes to the orchard even if that costs it the heather. To choose otherwise, take
it out of the earlier stop's `hives`.

For the example files, `plan` prints [examples/summer-plan.txt](examples/summer-plan.txt), which begins:

    Left behind
      C1: can't enter heather on 2027-07-01
        refused for exposure to foulbrood within 120 days
          in zone FB-1 from 2027-02-01 to 2027-03-15
        waits at clover, and could enter on 2027-07-14
          inspect for hive-beetle from 2027-05-28 to 2027-07-14

That day is the first of the 365 after the stop on which the hive could get in, with an inspection if
need be, if it waited there until then. Under it are those inspections, as `check` would give them for
that stop on that day. They aren't among the "Inspections to arrange", which are for the planned route.

Next comes `check`'s report on the planned route, or "No hive can make any stop." The planned route has
no stop without hives, and no hive without stops. A stop has `hives` only if it takes less than the whole
planned load.

- `--json` prints `left_behind`, `route` and `clearance`, which is `check`'s answer for that route. Each
  entry has `hive`, `site`, `arrive`, `waits_at`, `findings`, `could_enter` and `to_arrange`, which has
  the findings for that day. What doesn't exist is left out, and so is an empty `to_arrange`.
- `--route` prints only the planned route, ready to be saved and checked, or nothing if there's none.
  It can't be given with `--json`.

`plan` exits as `check` would on the route that it was given, so with 1 if anything is left behind.

## Days off
The records may list the days on which no inspection can be arranged, for any region or hazard:

    "days_off": { "weekdays": ["saturday", "sunday"], "dates": ["2027-05-31"] }

Either list may be empty or left out. Weekdays are the seven English names, in full and in lower case.
Dates may be in any order, before or after `as_of`, and on a weekday that's off anyway. Any other day
is a working day. An unknown weekday, an impossible date, a repeat in either list, or all seven weekdays
off is bad input.

Each range of days for an inspection, in `check` and `plan`, begins on the first working day that would
do and ends on the last. **Days off inside a range aren't listed,** so pick a working day from it. With
weekends off, A2 can arrive at the apples on Sunday 2027-04-18:

    For foulbrood, from 2027-04-12 to 2027-04-16: A2

If no working day would do, the hive is refused: `check` says that it must stay, and `plan` leaves it
behind. The report says that "there's no working day for an inspection", so an exception from the
inspector would help. It says that one "would come too soon after the exposure" only if that's so even on
the day of arrival. The day on which the hive could enter allows for days off too.

A hive may still arrive on a day off, and days off count toward look-backs and waits. A certificate on
record is good whatever day it's dated. `history` is the same with or without days off.

## The library
The library is all of src/ but main.stet, and does no input or output. `Records` and `Route` can be
parsed or built in code. [examples/must_stay.stet](examples/must_stay.stet) uses it like this:

```stet
import io
import /src/apiary { Apiary }
import /src/clearance
import /src/records { Records, Route }

fn main() {
  apiary = Apiary(Records.parse(io.read("examples/records.json")))
  result = clearance.decide(apiary, Route.parse(io.read("examples/summer.json")))
  for hive in result.must_stay { Console.print("{hive} stays at home") }
}
```

Run it from the project's top, and it prints "C1 stays at home":

    stet run examples/must_stay.stet

The library isn't laid out as a package, so another project can't `stet add` it. `planning.plan` takes
the same arguments as `decide`, `history.Histories` gives each hive's exposures, and `report` words the
answers. A `Clearance` or a `Plan` can be saved as JSON and read back, and `report` gives it the same
reasons.

## What's proved, and what's tested
`stet prove` checks the proofs, and `stet test --scripts` runs the tests. The numbers below are those of
the rules in [NOTES.md](NOTES.md).

These are proved of the library, for every input that gets an answer:
- A hive's history has every day that it stood in a zone, the time before its records, and what came with
  a split or with frames. Each exposure in it has such a cause (2). Some finer points of moves, swaps and
  splits that fall on one day are only tested.
- A hive is judged on its own stops, and on what it has met by each of them (5). It may travel just when
  it meets every rule there, and the load clears just when all of its hives may travel (1).
- A certificate counts only for the hives and hazards that it lists, and never excuses a later exposure
  that the rule counts (3, 4).
- The inspections to arrange get their hives in, if they're passed on any working day in their ranges. A
  hive must stay, or is left behind, just where no inspection could get it in. A planned route takes each
  hive to all of its other stops, and has no hive that must stay (6).
- Every range of days for an inspection begins and ends on a working day (8).
- "Could enter on" gives the first of the next 365 days that would do. The entry has an inspection for
  each rule that the hive would miss on that day, and for no other (10).
- Records and routes that pass validation have only declared names, no event after `as_of`, no stop out of
  order, and no move without hives (7). That `check` and `plan` validate their route is only tested.
- A `Clearance` that's saved as JSON reads back as it was (9).

These are only tested, by examples and, for most of them, against a slow day-by-day model:
- Valid input gets an answer. A program that refused everything would meet the proofs.
- The reports give the true cause and reason for each finding, also for a plan that was saved (9).
- Each range runs from the first day that would do to the last, and no visit could be left out.
- A plan's entries are in order and say where each hive waits, and its route is laid out as above.
- JSON and dates are read correctly, and the days of the week fall on the right dates.
- The command's text, JSON, messages and exit codes are right.

A few assumptions, such as that a hive which is looked up exists, are checked as the program runs. If one
failed, it would stop with no verdict.

The claims stand at the top of the functions that they're about. The terms that the longer ones use are in
src/terms/, their lemmas are in src/proofs/, and the model is in src/model/.

## Speed
Two years' records for 12,000 hives, with 40,000 swaps and a route of 12 stops, take about 5 seconds
and 700 MB (test/large.py). A history has an entry for each zone that each swap could pass on, so time
and memory grow with swaps times zones (test/growth.py). Ten years of weekly swaps among 300 hives,
with 100 zones between them, take about 10 seconds and 2 GB.

A plan can take a few times as long as a check. For 408 hives with two years of weekly swaps, over 12
stops that refuse them all, it takes about 3 seconds (test/season.py).
