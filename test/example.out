Period
  2027-03-01 00:00 to 2027-03-08 00:00 (168h)
  A shortfall that crosses either end may be missed. Overlap the periods that you check by 7d.

Timeline
  2027-03-01 09:00     mooring            1h30m  covered
  2027-03-03 02:00     clock put forward  1h     to 2027-03-03 03:00
  2027-03-04 10:00     fire drill         1h     covered
  2027-03-06 01:30(1)  mooring            2h30m  too few recorded as working
  2027-03-06 02:00     clock put back     1h     to 2027-03-06 01:00

Contradictions
  2027-03-06 01:30(1) to 2027-03-06 03:00 (2h30m): mooring
    Needed as master: 1. Qualified and recorded as working: 0.
    Must have worked: Ana Cruz (declared rest)
  2027-03-06 01:30(1) to 2027-03-06 03:00 (2h30m): mooring
    Needed as deckhand: 2. Qualified and recorded as working: 1.
    At least 1 of this group must have worked: Dev Rao (declared rest), Eli Tan (declared rest)

Missing sheets
  None.

Lowest rest in any window
  Seafarer  Limit       Declared  Corrected      Result
  Ana Cruz  10h in 24h  10h       7h30m          FALLS SHORT
  Ana Cruz  77h in 7d   82h       79h30m         met
  Bo Lind   10h in 24h  11h       11h            met
  Bo Lind   77h in 7d   87h30m    87h30m         met
  Cy Okoro  10h in 24h  13h       13h            met
  Cy Okoro  77h in 7d   98h       98h            met
  Dev Rao   10h in 24h  10h       7h30m to 10h   may fall short
  Dev Rao   77h in 7d   82h       79h30m to 82h  met
  Eli Tan   10h in 24h  11h       9h30m to 11h   may fall short
  Eli Tan   77h in 7d   84h       81h30m to 84h  met

Shortfalls
  Ana Cruz, against 10h in 24h
    FALLS SHORT in the windows that start from 2027-03-05 01:31 to 2027-03-06 01:59(1)
      Worst, from 2027-03-05 04:00: declared 10h, corrected 7h30m
  Dev Rao, against 10h in 24h
    May fall short in the windows that start from 2027-03-05 01:31 to 2027-03-06 01:59(1)
      Worst, from 2027-03-05 04:00: declared 10h, corrected 7h30m to 10h
  Eli Tan, against 10h in 24h
    May fall short in the windows that start from 2027-03-05 03:31 to 2027-03-05 06:29
      Worst, from 2027-03-05 04:00: declared 12h, corrected 9h30m to 12h
    May fall short in the windows that start from 2027-03-05 18:31 to 2027-03-06 01:59(1)
      Worst, from 2027-03-05 19:00: declared 12h, corrected 9h30m to 12h
