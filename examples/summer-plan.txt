Left behind
  C1: can't enter heather on 2027-07-01
    refused for exposure to foulbrood within 120 days
      in zone FB-1 from 2027-02-01 to 2027-03-15
    waits at clover, and could enter on 2027-07-14
      inspect for hive-beetle from 2027-05-28 to 2027-07-14

The load doesn't clear until it passes the inspections below.

May travel: (none)
May travel after inspection: A1, A2, B1, B2, C1
Must stay: (none)

Inspections to arrange
  For foulbrood, from 2027-04-12 to 2027-04-15: A2, B2, C1
  For hive-beetle, from 2027-05-28 to 2027-07-01: A1, A2, B1, B2

Stop 1, apples in Orchard Valley on 2027-04-15: needs inspection
  A2: inspect for foulbrood from 2027-04-12 to 2027-04-15
    frames from B1 on 2027-03-28, last in zone FB-1 on 2027-02-10
  B2: inspect for foulbrood from 2027-04-01 to 2027-04-15
    in zone FB-1 from 2027-02-01 to 2027-02-10, inherited from B1
  C1: inspect for foulbrood from 2027-04-01 to 2027-04-15
    in zone FB-1 from 2027-02-01 to 2027-03-15

Stop 2, clover in Downs on 2027-05-20: clear

Stop 3, heather in Highlands on 2027-07-01: needs inspection
  Hives: A1, A2, B1, B2
  A1, A2, B1, B2: inspect for hive-beetle from 2027-05-28 to 2027-07-01
    in zone HB-7 from 2027-04-15 to 2027-05-20
