# Hive Movement Clearance

Decides whether a load of hives may enter each region on a seasonal route. It works out each hive's
exposure history from where it has stood, its splits and its frame swaps, and tests the stops in
order. Then it names the hives that may travel, those that must stay, and the inspections to arrange.
It can also plan a route, so that each hive goes as far as it can.

    stet build
    tmp/main check examples/records.json examples/summer.json
    tmp/main plan examples/records.json examples/summer.json
    tmp/main history examples/records.json A2

The first command prints [examples/summer.txt](examples/summer.txt), which begins:

    The load doesn't clear.

    May travel: (none)
    May travel after inspection: A1, A2, B1, B2
    Must stay: C1

    Inspections to arrange
      For foulbrood, from 2027-04-12 to 2027-04-15: A2, B2
      For hive-beetle, from 2027-05-28 to 2027-07-01: A1, A2, B1, B2

Each command takes `--json`. `check` exits with 0 only if the load clears as it is, and with 1 if
it doesn't. Bad input gives 2, and lost output 3.

## Plans
`plan` takes the stops in order, and never changes a site or a date. A hive that only needs an
inspection goes. One that no inspection could get in is left behind: it waits where it is, and is tried
at its later stops with the history that it then has. **The plan never skips an earlier stop to save a
later one,** so a hive goes to the orchard even if that costs it the heather. To choose otherwise, take
it out of the earlier stop's `hives`.

The second command above prints [examples/summer-plan.txt](examples/summer-plan.txt), which begins:

    Left behind
      C1: can't enter heather on 2027-07-01
        refused for exposure to foulbrood within 120 days
          in zone FB-1 from 2027-02-01 to 2027-03-15
        waits at clover, and could enter on 2027-07-14
          inspect for hive-beetle from 2027-05-28 to 2027-07-14

That day is the first of the 365 after the stop on which the hive could get in, with an inspection if
need be, if it waited there until then. Under it are those inspections, as `check` would give them for
that stop on that day. They aren't among the "Inspections to arrange", which are for the planned route.

Next comes `check`'s report on the planned route, or "No hive can make any stop." The planned route has
no stop without hives, and no hive without stops. A stop has `hives` only if it takes less than the whole
planned load.

- `--json` prints `left_behind`, `route` and `clearance`, which is `check`'s answer for that route. Each
  entry has `hive`, `site`, `arrive`, `waits_at`, `findings`, `could_enter` and `to_arrange`, which has
  the findings for that day. What doesn't exist is left out, and so is an empty `to_arrange`.
- `--route` prints only the planned route, ready to be saved and checked, or nothing if there's none.
  It can't be given with `--json`.

`plan` exits as `check` would on the route that it was given, so with 1 if anything is left behind.

## Days off
The records may list the days on which no inspection can be arranged, for any region or hazard:

    "days_off": { "weekdays": ["saturday", "sunday"], "dates": ["2027-05-31"] }

Either list may be empty or left out. Weekdays are the seven English names, in full and in lower case.
Dates may be in any order, before or after `as_of`, and on a weekday that's off anyway. Any other day
is a working day. An unknown weekday, an impossible date, a repeat in either list, or all seven weekdays
off is bad input.

Each range of days for an inspection, in `check` and `plan`, begins on the first working day that would
do and ends on the last. **Days off inside a range aren't listed,** so pick a working day from it. With
weekends off, A2 can arrive at the apples on Sunday 2027-04-18:

    For foulbrood, from 2027-04-12 to 2027-04-16: A2

If no working day would do, the hive is refused: `check` says that it must stay, and `plan` leaves it
behind. The report says that "there's no working day for an inspection", so an exception from the
inspector would help. It says that one "would come too soon after the exposure" only if that's so even on
the day of arrival. The day on which the hive could enter allows for days off too.

A hive may still arrive on a day off, and days off count toward look-backs and waits. A certificate on
record is good whatever day it's dated. `history` is the same with or without days off.

## The input
Both files are JSON, as in [examples/](examples/). Dates are whole days, and a range includes both of
its ends. A `?` marks what may be left out.

| Records | |
|-|-|
| `as_of` | The day that the records are complete up to. Plans start from it. |
| `hazards` | The names of the diseases and pests. |
| `regions` | `id`, `sites`, `rules` |
| `zones` | `id`, `hazard`, `sites?`, `regions?`, `from`, `to?` |
| `hives` | `id`, `site`, `since`, `split_from?`. For a split, `since` is the day of the split. |
| `moves?` | `hives`, `site`, `date`. A hive stands there until its next move. |
| `swaps?` | `hives`, `date`. Two or more hives shared frames or other equipment. |
| `certificates?` | `id`, `hives`, `hazards`, `date`. The hives were found free of the hazards. |
| `days_off?` | `weekdays?`, `dates?`. No inspection can be arranged on these days. |

A move with no hives, or a certificate with no hives or no hazards, is bad input.

A route has a `load` of hives, and `stops`, each with a `site`, the day to `arrive` and `hives?`. Those
are the hives of the load that go there, and without the list, all of them do. Any other hive stays
where it is, and meets that site's zones up to and including the day that it next moves. Each hive is
judged on its own stops, and has to make at least one. `check` repeats a stop's list, in the load's order.

A rule has a `hazard`, `look_back_days`, `wait_days?` and `needs`. A hive counts as exposed if it, its
ancestor or the frames that it got were in a zone for that hazard within the look-back.

| `needs` | A hive may enter if |
|-|-|
| `no_exposure` | it isn't exposed. No certificate changes that, so a `wait_days` above 0 is bad input. |
| `certificate_if_exposed` | it isn't exposed, or has a certificate from after the last exposure reached it, with `wait_days` whole days between. |
| `certificate` | it has a certificate from within the look-back, which also follows any exposure in that way. |

A finding gives one exposure as its cause. Under `no_exposure` it's the one that keeps the hive out
longest, whose last day in a zone, or somewhere unrecorded, is latest. Among equals, and under the other
rules, it's the last to reach the hive.

[NOTES.md](NOTES.md) has the finer rules.

## The library
The library is all of src/ but main.stet, and does no input or output. `Records` and `Route` can be
parsed or built in code. From a module beside them:

```stet
import io
import ./apiary { Apiary }
import ./clearance
import ./records { Records, Route }

fn main() {
  apiary = Apiary(Records.parse(io.read("examples/records.json")))
  result = clearance.decide(apiary, Route.parse(io.read("examples/summer.json")))
  for hive in result.must_stay { Console.print("{hive} stays at home") }
}
```

It isn't laid out as a package, so another project can't `stet add` it. `planning.plan` takes the
same arguments as `decide`, `history.Histories` gives each hive's exposures, and `report` words the
answers.

A `Clearance` or a `Plan` can be saved as JSON and read back, and `report` gives it the same reasons.

## What's proved, and what's tested
These are proved for every input that gets an answer. The numbers are those of the rules in NOTES.md.

Of the histories (`Histories.new`):
- **No exposure is lost (2).** A hive's history has every day that it stood in a zone. A split colony
  starts with all that its parent carried up to the split, and any other hive with the time before its
  records. At a swap, a hive gets all that the others carried by then. The one exception is that a
  hive needn't get back what it passed on that same day.
- **None is invented (2).** Each exposure is the hive's own, or its parent's up to the split, or came
  with frames. If it came with frames, the hive that it names did carry it, and some hive had it before
  any of that day's swaps. That day's swaps and splits link both of them to the hive that got it.

Of the decision (`decide`), on those histories:
- A hive is tested at each stop that it makes, and at no other. What counts is its history up to and
  including the day of its first stop, and each day that it has since stood in a zone at an earlier
  stop. It picks up nothing else (5).
- A hive may travel just when it meets every rule at each of its stops, and the load clears just when
  all of its hives may travel (1). Each hive of the load is in just one of the three lists.
- Where a rule asks for a certificate, only one that lists the hive and the hazard will do (3). A hive
  with an exposure that a rule counts travels only on such a certificate, dated after the exposure
  and the wait (4). No certificate gets it past `no_exposure`.
- If a hive stands in a zone at one stop, and a rule at one of its later stops counts that day, it may
  not travel as it is. It must stay, or be inspected after that day and in time for the later stop (5).
- A hive that may travel after inspection has a visit for each rule that it misses. Passing on any
  working day in that visit's range meets the rule, and none of those days is before `as_of`. A visit
  lists only hives that need it (6).
- A hive must stay just when it misses a rule that no inspection on a working day could meet (6).
- Every range of days for an inspection, in a visit or under a stop, begins and ends on a working day
  (8). That these are the first and last days that would do is only tested. With no days off, an
  inspection can be arranged for any day from `as_of` on.
- A clearance that's saved as JSON reads back as it was (9).

Of each finding as it's made (`shortfall`, `test_hive`). That the answers pass it on unchanged, and
that the reports word it so, is only tested.
- Under `no_exposure`, the exposure that's given is one of the hive's. If it meets nothing more, the
  hive meets the rule just when the look-back has passed that exposure.
- Under the other rules, an inspection counts as too soon just when passing one on the day of arrival
  wouldn't meet the rule (9).

Of the plan (`plan`), on the same histories:
- The plan's clearance has no hive that must stay. If `decide` accepts the planned route, it gives that
  same clearance (6). Its ranges begin and end on working days (8).
- A hive is left behind at just those of its stops where no inspection could get it in, given the stops
  that it really made and the days that it waited. The planned route takes it to all of its other
  stops, with their sites and dates, and to no more (5, 6).
- "Could enter on" gives the first of the next 365 days on which the hive could get in if it waited, on
  its certificates or with inspections on working days. It's left out only if there's no such day.
- The entry has an inspection for each rule that the hive would miss on that day, and for no other.
  Passing on any working day in its range meets that rule (10).

Of the checks on the input (`Apiary`, `validate_route`). That `decide` and `plan` run these checks on their
route is only tested.
- What's accepted names only declared hives, sites, regions and hazards, and the records have no
  list of names with a repeat. Nothing happens to a hive after `as_of` or before its records begin,
  and no colony descends from itself. Each zone covers a site, and doesn't end before it starts. No
  stop is dated before `as_of`, or before the stop ahead of it in the list (7).
- Each move and certificate has a hive, and each certificate a hazard. No `no_exposure` rule has a wait.
- A stop's `hives` are all in the load, with at least one and no repeat, and each hive makes a stop.
- No weekday or date is listed twice as a day off, and at most six weekdays are off.

Only tested, against a slow day-by-day model on generated apiaries (src/model.tests):
- That a new colony exposes its parent only if its frames can get back there. The proof alone would
  let an exposure pass from colony to parent on the day of the split. src/orders.tests also compares
  one day's swaps and splits with every order of doing them.
- That when the hives at both ends of one day's chain of swaps have met the same zone, each gets the
  other's exposure. The exception under "No exposure is lost" would let one of the two go missing.
- That a hive's moves on one day keep the order that they're listed in.
- What the answer says under each stop: its hives, its verdict, and each finding's rule, days,
  exposure, carrier and ancestor.
- That the reports give the true reason for each refusal, and the same one for a saved plan (9).
- That a hive gets in if it passes all of the inspections that the text lists in its entry, and that they
  keep the rules' order and repeat no line (10).
- The order of a plan's entries, that none is repeated, and where each says that the hive waits.
- That the planned route has no empty stop, keeps the load's order, and lists `hives` only where needed.
- That no visit could be left out.
- That the days of the week fall on the right dates, where the model uses the standard library's.
- That valid input gets an answer. A program that refused everything would meet the claims.

Only tested, against `decide` on the same apiaries:
- That an entry's refusals and inspections are those that `check` would give, and that `plan` exits as
  `check` would.
- That `decide` accepts a planned route, and that planning it again changes nothing.

Only tested, by examples:
- Reading JSON and dates, refusing a load that lists a hive twice, and the messages.
- The rest of the reports, the JSON output and the exit codes.
- That records with no days off get the verdicts, dates and ranges that they got before `days_off`.

Checked at run time: each lookup of a hive or a site, that swaps are taken in order of date, that no
exposure's `contact` is after its `last`, that some weekday is a working day, and that `Histories.new`
isn't given a day before `as_of`. If one failed, the program would stop with no verdict.

The terms that the longer claims use are in src/terms/, and their lemmas are in src/proofs/.

Two years' records for 12,000 hives, with 40,000 swaps and a route of 12 stops, take about 5 seconds
and 700 MB (test/large.py). A history has an entry for each zone that each swap could pass on, so time
and memory grow with swaps times zones (test/growth.py). Ten years of weekly swaps among 300 hives,
with 100 zones between them, take about 10 seconds and 2 GB.

A plan can take a few times as long as a check. For 408 hives with two years of weekly swaps, over 12
stops that refuse them all, it takes about 3 seconds (test/season.py).
