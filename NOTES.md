# Notes

## Open questions
SPEC.md is silent on these. Each says what the program does today.

1. **Does a frame swap restart a region's look-back?** No. The look-back counts from the last day in
   the zone, whichever hive stood there, so frames are as suspect as the hive they came from. If each
   swap restarted it, an apiary that shares frames would never be free of one old exposure. While the
   look-back lasts, a certificate has to be dated after the swap.
2. **Does a certified hive still pass its exposure on?** Yes. Its certificate covers only itself, so
   a colony split from it, or a hive that swaps frames with it, needs a certificate of its own.
3. **Do hives expose each other by sharing a site or a truck?** No. Only zones, splits and swaps do.
4. **What about the time before a hive's records begin?** It counts as exposure to every hazard, up
   to and including the first recorded day, and is passed on like any other.
5. **Is a move inside one region an entry?** Yes. Every stop is tested against its region's rules.
6. **Where every hive needs a certificate, can an exposure from before the look-back spoil one?** No.
   Say that the look-back is 60 days, and A left a zone 61 days ago. A enters on a certificate from
   the day after it left, whatever the wait. So does a hive that was certified a month ago and got A's
   frames yesterday. The stricter reading is that the certificate must follow every exposure.
7. **What if a colony is made and split again on one day, and the second new colony then swaps with
   the first parent?** All three count as having swapped. So the middle one can be held for what only
   the youngest met, which it can't have got. Telling those apart would need the order of the work.

## Rules that must always hold
1. A load clears only when every hive on it clears at every stop.
2. No exposure is lost: a hive carries what it met where it stood, what came with swapped frames, and
   what its parent colony carried up to the split. And none is invented: it carries nothing else.
3. A certificate helps only the hives that it lists, and only for the hazards that it names.
4. A certificate never excuses an exposure on or after its date, if the rule's look-back counts it.
5. What the load meets at one stop counts against it at every later stop.
6. If I arrange the inspections that I'm told to, and they pass, those hives may travel. A hive is
   told to stay only if no inspection could get it in.
7. A misspelled name or an impossible date is refused, and never read as "no exposure".

## Other rules
- On the day of a move, a hive stands at both sites. There are no days in transit, so to have a load
  inspected after it leaves a zone, give it a stop outside the zone first.
- A hive's moves on one day, and stops on one day, happen in the order that they're listed.
- Until the first stop, each hive stays where its records leave it.
- A zone at a stop counts against the later stops, and not against entry to that one.
- Swaps and splits on one day are taken in the order that passes on the most. What only one hive
  carries doesn't come back to it that day, but does with a later swap.
- When swaps form a chain on one day, "frames from" names the hive that brought the exposure to the
  chain, which may not be the direct partner.
- A split passes nothing from the new colony to its parent. But if that day's swaps and splits lead
  from the colony back to the parent, all the hives on that circle count as having swapped with each
  other. So the parent gets back what the colony inherited.
- An inspection on the day of arrival is in time. One on the day of an exposure doesn't excuse it.
- A certificate has no expiry of its own. Each rule's look-back says how old it may be.
- A hive that's refused at any stop must stay for the whole route, and gets no inspection. Each stop's
  own verdict supposes that the whole load got that far.
- Moves, splits, swaps and certificates can't be dated after `as_of`, or before the records of their
  hives begin. Zones may have any dates. No stop can be before `as_of`.
- Names are compared exactly. An unknown field, a repeated name, an empty load or route, and a zone
  that covers no site are refused.
