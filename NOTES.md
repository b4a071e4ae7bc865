# Notes

## Rules that must always hold
1. A load clears only when every hive on it clears at every stop that it makes.
2. No exposure is lost: a hive carries what it met where it stood, what came with swapped frames, and
   what its parent colony carried up to the split. And none is invented: it carries nothing else.
3. A certificate helps only the hives that it lists, and only for the hazards that it names.
4. A certificate never excuses an exposure on or after its date, if the rule's look-back counts it.
5. A hive is judged on where it really stands. What it meets at a stop, and on every day that it waits,
   counts against it at every later stop that it makes. A stop that it doesn't make never counts.
6. If I arrange the inspections that I'm told to, and they pass, those hives may travel. A hive is told
   to stay, or is left behind, only where no inspection could get it in. A planned route has no hive
   that must stay.
7. A misspelled name, an impossible date or a move with no hives is refused, and never read as "no
   exposure".
8. Every range of days that I'm given for an inspection begins and ends on a working day.
9. The reason that I'm given for a refusal is true, also after the answer is saved and read back.
10. If a hive waits as the plan says, and passes the inspections in its entry, it may enter on the day
    given. Each of them is for a rule that it would miss on the certificates that it has.

## Other rules
### Exposure
- Only zones, splits and swaps expose a hive. Sharing a site or a truck doesn't.
- A frame swap doesn't restart a region's look-back, which counts from the last day in the zone,
  whichever hive stood there. While the look-back lasts, a certificate has to be dated after the swap.
- On the day of a move, a hive stands at both sites. There are no days in transit, so to have a load
  inspected after it leaves a zone, give it a stop outside the zone first.
- A hive's moves on one day, and stops on one day, happen in the order that they're listed.
- Swaps and splits on one day are taken in the order that passes on the most. What only one hive
  carries doesn't come back to it that day, but does with a later swap.
- When swaps form a chain on one day, "frames from" names the hive that brought the exposure to the
  chain, which may not be the direct partner.
- A split passes nothing from the new colony to its parent. But if that day's swaps and splits lead
  from the colony back to the parent, all the hives on that circle count as having swapped with each
  other. So the parent gets back what the colony inherited. And if a colony is made and split again
  that day, and the youngest swaps with the first parent, the middle one gets what the youngest met.

### Certificates
- A certified hive still passes its exposure on. A colony split from it, or a hive that swaps frames
  with it, needs a certificate of its own.
- An exposure from before the look-back can't spoil a certificate, even where every hive needs one,
  and even if the frames that carried it came after the inspection.
- An inspection on the day of arrival is in time.
- Hives share a visit only if a working day would do for them all.
- A certificate has no expiry of its own. Each rule's look-back says how old it may be.

### Routes
- Every stop is an entry, even after a move inside one region.
- Until its first stop, a hive stands where its records leave it.
- A zone at a stop counts against the later stops, and not against entry to that one.
- In `check`, a hive that's refused at any of its stops must stay for the whole route, and gets no
  inspection. Each stop's own verdict supposes that its hives made all of their earlier stops.

### Plans
- A hive that's left behind is tried only at the later stops that the given route has for it.
- An entry's reasons are only the rules that refuse the hive, and not those that an inspection would
  meet on the stop's own date.
- A day after the one on which a hive could enter may not do, since a zone may begin where it waits. The
  day that's given takes no account of the hive's later stops, and is never after 9999-12-31. It may be a
  day off, if the hive needs no inspection by then, or one on an earlier working day would do.
- Entries are in order of stop, and then in the load's order, which the planned route keeps too. An
  entry's inspections keep the rules' order, and the text repeats no line.
- In the text, hives share an entry only at the same stop, and if they need the same inspections.
  `check`'s report numbers the stops of the planned route, and not those of the given one.
- An entry lists the inspections that `check` would, even where one visit would do for two lines. That
  can happen if a region has two rules for one hazard, or if an inspection for an earlier stop would do.
- A saved plan needn't tell apart two stops with one site and date. Once it's read back, hives that
  those stops leave behind in the same way share one entry.

### Input
- Moves, splits, swaps and certificates can't be dated after `as_of`, or before the records of their
  hives begin. Zones may have any dates. No stop can be before `as_of`.
- Names are compared exactly. An unknown field, a repeated name, an empty load or route, and a zone
  that covers no site are refused.
- A stop's `hives` can't be empty.
- `days_off` and its lists may be left out, but can't be `null`.
