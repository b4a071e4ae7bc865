# Reviews

## 2027-01-09, after days off (0e954b9)
**No bug found.**

### What was tried
- 6,000 random apiaries, through the built `check` and `plan`, against a day-by-day model written for
  this review. They had splits and swaps on one day, part loads, stops on one day, look-backs of 0 to
  370 days, up to six weekdays off and long holidays. Every verdict, range, planned route, `waits_at`,
  `could_enter` and exit code agreed.
- Odd input: repeated JSON fields, a byte order mark, UTF-16, files cut short, doubled, nested or given
  in the wrong order, malformed dates and days off, the years 0000 and 9999, the largest look-back and
  wait, and names with commas, emoji or control characters. Each was refused with exit 2, or answered.
- Repeated swaps, moves, rules and stops, a link, a pipe, a full disk, and README.md's library example.
- Large input: 12,000 hives with 3,000 zones or 300 stops, and 5,000 splits. Each took under 3 seconds.

### For the owner to decide
None of these breaks the spec or the notes, but each could hurt a user. The cases use the example
records, and dates are in 2027.

1. **A refusal can blame the wait when the cause is the inspector's holiday** (NOTES.md, question 2).
   Weekends and 04-12 to 04-16 are off. Load A2: apples 04-18. The report says that an inspection "would
   come too soon after the exposure", yet any day from 04-12 to 04-18 would be late enough. Nothing
   mentions days off, so the beekeeper won't think to ask for an exception, which would save the stop.
   The JSON never tells the two causes apart.
2. **Frames from a hive that was once in a zone can come after the certificate, and the load still
   clears** (NOTES.md, "Certificates"). Make the Highlands' foulbrood rule `certificate` with a look-back
   of 30 days. A1 is certified on 03-25, and swaps frames on 04-01 with B1, which left zone FB-1 on 02-10.
   Load A1: heather 04-02. It clears, with exit 0. The notes make this a rule, but a region might read
   "never excuses a later exposure" as forbidding it.
3. **A refusal shows only the last exposure to reach the hive, which may not be the one that keeps it
   out longest.** Add a swap of C1 and B1 on 03-30. Load C1: heather 05-01. `check` gives the 120 days
   and "last in zone FB-1 on 2027-02-10", which suggests 06-11. But C1 itself stood there until 03-15,
   and is refused until 07-14. If the partner is instead a hive whose records begin on 03-20, the report
   says only "somewhere unrecorded", and doesn't name FB-1 at all.
4. **"Could enter on" doesn't say when it depends on an inspection, or that it's a last chance.** Load
   A2: apples 04-10. `plan` says "could enter on 2027-04-12", which holds only if A2 is inspected on that
   very day. Or add a foulbrood zone at home from 07-15, and load C1: heather 07-01. It "could enter" on
   07-14, but is refused again on 07-15.
5. **There's no warning of a stop inside a zone.** Load A1: mill-lane 04-15, where FB-1 is in force. It
   prints "The load clears.", with exit 0, since a zone counts only against later stops.
6. **Years of swaps among all the hives are slow, and take gigabytes** (README.md names this). Take five
   years of one weekly swap among 2,000 hives, with 150 zones and 12 stops, which is a file of 5 MB.
   `check` takes 55 seconds, `plan` 79, and `history` for one hive 26. Each needs 5.7 GB, though no rule
   looked back more than 90 days.

### What README.md calls proved
Each sentence was read against its claims, and they hold. Two things that a reader could take as proved
are only tested: that `decide` and `plan` run the checks on a route, and that a range for an inspection
runs from the first day that would do to the last. Also, a plan can take more than "twice as long as a
check": it took about four times as long (1.3 seconds) with 12,000 hives and 3,000 zones. README.md now
says so.

## 2027-01-09, a second review of the same code (86ce731)
**One small bug found,** which only a caller of the library can meet. No verdict or date was wrong.

### Bug: an answer that's saved as JSON and read back gives a false reason for a refusal
- **Input.** The example records, which have no `days_off`. Load A2: apples 2027-04-10. With `result`
  from `clearance.decide`, call `report.of_clearance(json.decode_strict<Clearance>(json.encode(result)))`.
- **Right answer.** "A2: refused, as an inspection for foulbrood would come too soon after the exposure",
  as for `result` itself. A2 got frames on 03-28, the wait is 14 days, and every day is a working day.
  The same caller prints that at e8e1607, before days off, and rule 11 of NOTES.md says that such
  records get exactly the answers that they got then.
- **What it did.** It printed "A2: refused, as there's no working day for an inspection for foulbrood".
  That sends the beekeeper to ask for an exception, which can't help. The decoded answer also no longer
  equals `result`. `report.of_plan` gives the same false reason for a decoded `Plan`.

### What was tried
This review looked where the first didn't. All of the following held.
- On 6,000 random apiaries, through the built program:
  - `history`, for every hive, against a separate model of each source and its last contact.
  - `check`'s text against its JSON.
  - Living each plan: inspect on a day of each range, record the certificates and moves, advance `as_of`,
    and check the next stop. All 18,831 stops cleared.
  - Shuffling the records and the load, or repeating a swap, changed no verdict or visit. Adding a zone
    or a swap, or losing a certificate, never helped a hive.
- 2,135 inputs in which one field was left out, misspelled, `null` or of another type. Each was refused
  with exit 2, or was still valid input. But see 12.
- Misused options, a folder, closed input and output, `plan --route` piped into `plan`, and hives whose
  names look like options, or have quotes, Persian letters or combining accents.
- Other large inputs: 12,000 hives that each move 50 times, zones of 200 sites, 2,000 part loads, 60
  certificates for every hive, five generations of splits, and one swap of 100,000 hives. Each took under
  7 seconds. A route on which 408 hives all make 1,000 stops, among 100 open zones, takes 19 seconds to
  check and 56 to plan, but no real season has one.

### For the owner to decide
These follow the six above. Again the cases use the example records, and dates are in 2027.

7. **A plan can strand a hive in a zone, and not say that there's a way out** (NOTES.md, "There are no
   days in transit"). Take the `to` off HB-7. Load A1: apples 04-15, heather 07-01. A1 "waits at apples,
   and there's no day in the next 365 on which it could enter". Add clover on 06-20, and it gets in on
   07-01 with one inspection. The lower half of the first report also says "The load clears." and "May
   travel: A1", which is true only of the shortened route.
8. **A swap between two certified hives can keep both at home** (NOTES.md, "Certificates"). Certify B1
   and B2 for foulbrood on 03-29. Load B1, B2: apples 04-10 clears. Add a swap between them on 03-30, and
   both must stay, though neither has been in a zone since 02-10. Likewise, B1 loses the use of V-104 if
   it's split and shares equipment with its own new colony that day.
9. **One bought hive can shut others out, with no zone involved** (NOTES.md, "Exposure"). Add N1, whose
   records begin at home on 03-25, with a certificate for both hazards. It swaps with A1 on 03-26. Load
   A1: heather 07-01. A1 is "refused for exposure to foulbrood". README.md's section on the input
   doesn't warn that a late `since` counts as an exposure.
10. **One visit can list hives that stand in different regions.** Move C1 to clover on 03-20. Load A2,
    C1: apples 04-15. There's one visit for both, from 04-12 to 04-15, and it names no site. The list can
    also have a visit more than it needs. Give the Downs a foulbrood `certificate` rule with a look-back
    of 10 days, and stop at clover with A2 on 05-05, A1 on 05-10, 05-18 and 05-26, and B1 on 05-27. Three
    visits are listed, where A1 and A2 on 05-05, and A1 and B1 on 05-17, would do.
11. **No report shows `as_of`, so old records give no warning.** Keep only A1, with no events. Set `as_of`
    to 2026-12-01, take weekends off, and give the Downs the rule in 10. Load A1: clover 01-10. Run on
    01-09, it offers an inspection "from 2026-12-31 to 2027-01-08", all of which has passed. With `as_of`
    15 months before its stop, a load still just "clears".
12. **Two likely slips are accepted, and do nothing.** One is `wait_days` on a `no_exposure` rule: with 60
    on the Highlands' rule, C1 still enters on 07-14. The other is a move whose `hives` is empty, even
    into a zone, though an empty list is refused in a swap or a stop.
