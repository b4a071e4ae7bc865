# Reviews

## 2027-01-09, after days off (0e954b9)
**No bug found.**

### What was tried
- 6,000 random apiaries, through the built `check` and `plan`, against a day-by-day model written for
  this review. They had splits and swaps on one day, part loads, stops on one day, look-backs of 0 to
  370 days, up to six weekdays off and long holidays. Every verdict, range, planned route, `waits_at`,
  `could_enter` and exit code agreed.
- Odd input: repeated JSON fields, a byte order mark, UTF-16, files cut short, doubled, nested or given
  in the wrong order, malformed dates and days off, the years 0000 and 9999, the largest look-back and
  wait, and names with commas, emoji or control characters. Each was refused with exit 2, or answered.
- Repeated swaps, moves, rules and stops, a link, a pipe, a full disk, and README.md's library example.
- Large input: 12,000 hives with 3,000 zones or 300 stops, and 5,000 splits. Each took under 3 seconds.

### For the owner to decide
None of these breaks the spec or the notes, but each could hurt a user. The cases use the example
records, and dates are in 2027.

1. **A refusal can blame the wait when the cause is the inspector's holiday** (NOTES.md, question 2).
   Weekends and 04-12 to 04-16 are off. Load A2: apples 04-18. The report says that an inspection "would
   come too soon after the exposure", yet any day from 04-12 to 04-18 would be late enough. Nothing
   mentions days off, so the beekeeper won't think to ask for an exception, which would save the stop.
   The JSON never tells the two causes apart.
2. **Frames from a hive that was once in a zone can come after the certificate, and the load still
   clears** (NOTES.md, "Certificates"). Make the Highlands' foulbrood rule `certificate` with a look-back
   of 30 days. A1 is certified on 03-25, and swaps frames on 04-01 with B1, which left zone FB-1 on 02-10.
   Load A1: heather 04-02. It clears, with exit 0. The notes make this a rule, but a region might read
   "never excuses a later exposure" as forbidding it.
3. **A refusal shows only the last exposure to reach the hive, which may not be the one that keeps it
   out longest.** Add a swap of C1 and B1 on 03-30. Load C1: heather 05-01. `check` gives the 120 days
   and "last in zone FB-1 on 2027-02-10", which suggests 06-11. But C1 itself stood there until 03-15,
   and is refused until 07-14. If the partner is instead a hive whose records begin on 03-20, the report
   says only "somewhere unrecorded", and doesn't name FB-1 at all.
4. **"Could enter on" doesn't say when it depends on an inspection, or that it's a last chance.** Load
   A2: apples 04-10. `plan` says "could enter on 2027-04-12", which holds only if A2 is inspected on that
   very day. Or add a foulbrood zone at home from 07-15, and load C1: heather 07-01. It "could enter" on
   07-14, but is refused again on 07-15.
5. **There's no warning of a stop inside a zone.** Load A1: mill-lane 04-15, where FB-1 is in force. It
   prints "The load clears.", with exit 0, since a zone counts only against later stops.
6. **Years of swaps among all the hives are slow, and take gigabytes** (README.md names this). Take five
   years of one weekly swap among 2,000 hives, with 150 zones and 12 stops, which is a file of 5 MB.
   `check` takes 55 seconds, `plan` 79, and `history` for one hive 26. Each needs 5.7 GB, though no rule
   looked back more than 90 days.

### What README.md calls proved
Each sentence was read against its claims, and they hold. Two things that a reader could take as proved
are only tested: that `decide` and `plan` run the checks on a route, and that a range for an inspection
runs from the first day that would do to the last. Also, a plan can take more than "twice as long as a
check": it took about four times as long (1.3 seconds) with 12,000 hives and 3,000 zones. README.md now
says so.
