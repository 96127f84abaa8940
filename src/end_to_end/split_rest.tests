// Limits that look at how rest is split into periods.
import server/scenarios
import ../main { run }
import ../ships { Ship, sheets_for }
import ./outputs { Report, all_clear, days, findings }

with scenarios

// Its log is empty, and its limit is one rest of six hours.
const quiet_ship = Ship {
  log: "",
  needs: "mooring,master,1\nmooring,deckhand,1\npilotage,master,1",
  limits_header: "window,min_rest,max_periods",
  limits: "24h,6h,1",
}

test "enough rest in too many periods falls short" {
  ship = Ship {
    ..quiet_ship,
    sheets: sheets_for(["Ana"], days: 2, rest: "01:00-05:00; 09:00-12:00; 17:00-20:00"),
    limits: "24h,10h,\n24h,10h,2\n24h,6h,1",
  }

  expect run(ship) == findings(Report {
    period: days(2),
    lowest_rest: """
      Seafarer  Limit                     Declared  Corrected  Result
      Ana       10h in 24h                10h       10h        met
      Ana       10h in 24h, in 2 periods  7h        7h         FALLS SHORT
      Ana       6h in 24h, in 1 period    4h        4h         FALLS SHORT
      """,
    shortfalls: """
      Ana, against 10h in 24h, in 2 periods
        FALLS SHORT in the windows that start from 2027-03-01 00:00 to 2027-03-02 00:00
          Worst, from 2027-03-01 00:00: declared 7h, corrected 7h
          Rest periods at best: 4h, 3h, 3h
      Ana, against 6h in 24h, in 1 period
        FALLS SHORT in the windows that start from 2027-03-01 00:00 to 2027-03-02 00:00
          Worst, from 2027-03-01 00:00: declared 4h, corrected 4h
          Rest periods at best: 4h, 3h, 3h
      """,
  })
}

test "a steady routine is met wherever its window starts" {
  ship = Ship {
    ..quiet_ship,
    crew: "Ana,master,,2027-03-02 02:00\nAna,master,2027-03-02 02:00,\nBo,deckhand,,",
    sheets: sheets_for(["Ana"], days: 2, rest: "00:00-07:00; 21:00-24:00")
      + sheets_for(["Bo"], days: 2, rest: "00:00-03:00; 03:00-06:00; 12:00-16:00"),
    limits_header: "Window,Shortest,Min_Rest,MAX_PERIODS",
    limits: "24h,,10h,\n24h,,10h,2\n24h,,6h,1\n24h,,10h,2",
  }

  expect run(ship) == all_clear(Report {
    period: days(2),
    lowest_rest: """
      Seafarer  Limit                     Declared  Corrected  Result
      Ana       10h in 24h                10h       10h        met
      Ana       10h in 24h, in 2 periods  10h       10h        met
      Ana       6h in 24h, in 1 period    10h       10h        met
      Bo        10h in 24h                10h       10h        met
      Bo        10h in 24h, in 2 periods  10h       10h        met
      Bo        6h in 24h, in 1 period    6h        6h         met
      """,
  })
}

test "a brief call-out breaks a night's sleep, or puts it in doubt" {
  ship = Ship {
    ..quiet_ship,
    crew: "Ana,master,,\nBo,deckhand,,\nCy,deckhand,,",
    sheets: sheets_for(["Ana", "Bo", "Cy"], days: 2, rest: "00:00-11:00"),
    log: "2027-03-02 05:15,2027-03-02 05:45,mooring",
    limits: "24h,10h,\n24h,6h,1",
  }

  expect run(ship) == findings(Report {
    period: days(2),
    timeline: "2027-03-02 05:15  mooring  30m  too few recorded as working",
    contradictions: """
      2027-03-02 05:15 to 2027-03-02 05:45 (30m): mooring
        Needed as master: 1. Qualified and recorded as working: 0.
        Must have worked: Ana (declared rest)
      2027-03-02 05:15 to 2027-03-02 05:45 (30m): mooring
        Needed as deckhand: 1. Qualified and recorded as working: 0.
        At least 1 of this group must have worked: Bo (declared rest), Cy (declared rest)
      """,
    lowest_rest: """
      Seafarer  Limit                   Declared  Corrected      Result
      Ana       10h in 24h              11h       10h30m         met
      Ana       6h in 24h, in 1 period  11h       5h15m          FALLS SHORT
      Bo        10h in 24h              11h       10h30m to 11h  met
      Bo        6h in 24h, in 1 period  11h       5h15m to 11h   may fall short
      Cy        10h in 24h              11h       10h30m to 11h  met
      Cy        6h in 24h, in 1 period  11h       5h15m to 11h   may fall short
      """,
    shortfalls: """
      Ana, against 6h in 24h, in 1 period
        FALLS SHORT in the windows that start from 2027-03-01 05:16 to 2027-03-02 00:00
          Worst, from 2027-03-01 05:45: declared 11h, corrected 5h15m
          Rest periods at best: 5h15m, 5h15m
      Bo, against 6h in 24h, in 1 period
        May fall short in the windows that start from 2027-03-01 05:16 to 2027-03-02 00:00
          Worst, from 2027-03-01 05:45: declared 11h, corrected 5h15m to 11h
          Rest periods at worst: 5h15m, 5h15m
      Cy, against 6h in 24h, in 1 period
        May fall short in the windows that start from 2027-03-01 05:16 to 2027-03-02 00:00
          Worst, from 2027-03-01 05:45: declared 11h, corrected 5h15m to 11h
          Rest periods at worst: 5h15m, 5h15m
      """,
  })
}

test "a rest period is an hour shorter if the clock is put forward in it" {
  ship = Ship {
    ..quiet_ship,
    sheets: sheets_for(["Ana"], days: 3, rest: "01:00-07:00"),
    log: "2027-03-02 03:00,2027-03-02 04:00,clock change",
  }

  expect run(ship) == findings(Report {
    period: days(3, hours: 71),
    timeline: "2027-03-02 03:00  clock put forward  1h  to 2027-03-02 04:00",
    lowest_rest: """
      Seafarer  Limit                   Declared  Corrected  Result
      Ana       6h in 24h, in 1 period  5h        5h         FALLS SHORT
      """,
    shortfalls: """
      Ana, against 6h in 24h, in 1 period
        FALLS SHORT in the windows that start from 2027-03-01 06:01 to 2027-03-02 00:59
          Worst, from 2027-03-01 06:01: declared 5h, corrected 5h
          Rest periods at best: 5h, 59m
      """,
  })
}

test "a lost sheet may have held one long rest, or none" {
  ship = Ship {
    ..quiet_ship,
    crew: "Ana,master,,\nBo,deckhand,,",
    sheets: sheets_for(["Ana"], days: 3, rest: "01:00-07:00")
      + "Bo,2027-03-01,01:00-07:00\nBo,2027-03-03,01:00-07:00",
  }

  expect run(ship) == findings(Report {
    period: days(3),
    missing_sheets: "Bo  2027-03-02 00:00 to 2027-03-03 00:00 (24h)",
    lowest_rest: """
      Seafarer  Limit                   Declared  Corrected  Result
      Ana       6h in 24h, in 1 period  6h        6h         met
      Bo        6h in 24h, in 1 period  0h        0h to 6h   may fall short
      """,
    shortfalls: """
      Bo, against 6h in 24h, in 1 period
        May fall short in the windows that start from 2027-03-01 01:01 to 2027-03-02 06:59
          Worst, from 2027-03-01 07:00: declared 0h, corrected 0h to 7h, with no sheet for 7h
          Rest periods at worst: none
      """,
  })
}

test "short breaks aren't rest, but one at the end of the sheets may have gone on" {
  with_breaks = "01:00-09:00; 12:00-12:30; 15:00-15:30; 18:00-19:00"
  ship = Ship {
    ..quiet_ship,
    crew: "Ana,master,,\nBo,deckhand,,",
    sheets: sheets_for(["Ana"], days: 2, rest: with_breaks)
      + sheets_for(["Bo"], days: 2, rest: "00:00-09:30; 23:30-24:00"),
    limits_header: "window,min_rest,max_periods,shortest",
    limits: "24h,10h,,\n24h,10h,,1h\n24h,10h,3,1h",
  }

  expect run(ship) == findings(Report {
    period: days(2),
    lowest_rest: """
      Seafarer  Limit                                              Declared  Corrected     Result
      Ana       10h in 24h                                         10h       10h           met
      Ana       10h in 24h, ignoring rests under 1h                9h        9h            FALLS SHORT
      Ana       10h in 24h, in 3 periods, ignoring rests under 1h  9h        9h            FALLS SHORT
      Bo        10h in 24h                                         10h       10h           met
      Bo        10h in 24h, ignoring rests under 1h                9h30m     9h30m to 10h  may fall short
      Bo        10h in 24h, in 3 periods, ignoring rests under 1h  9h30m     9h30m to 10h  may fall short
      """,
    shortfalls: """
      Ana, against 10h in 24h, ignoring rests under 1h
        FALLS SHORT in the windows that start from 2027-03-01 00:00 to 2027-03-02 00:00
          Worst, from 2027-03-01 00:00: declared 9h, corrected 9h
      Ana, against 10h in 24h, in 3 periods, ignoring rests under 1h
        FALLS SHORT in the windows that start from 2027-03-01 00:00 to 2027-03-02 00:00
          Worst, from 2027-03-01 00:00: declared 9h, corrected 9h
          Rest periods at best: 8h, 1h
      Bo, against 10h in 24h, ignoring rests under 1h
        May fall short in the windows that start from 2027-03-01 23:31 to 2027-03-02 00:00
          Worst, from 2027-03-02 00:00: declared 9h30m, corrected 9h30m to 10h
      Bo, against 10h in 24h, in 3 periods, ignoring rests under 1h
        May fall short in the windows that start from 2027-03-01 23:31 to 2027-03-02 00:00
          Worst, from 2027-03-02 00:00: declared 9h30m, corrected 9h30m to 10h
          Rest periods at worst: 9h30m
      """,
  })
}

test "work outside the period can break a rest for certain" {
  ship = Ship {
    ..quiet_ship,
    sheets: sheets_for(["Ana"], days: 2, rest: "01:00-07:00"),
    log: "2027-03-03 04:00,2027-03-03 05:00,pilotage",
  }

  expect run(ship) == findings(Report {
    period: days(2),
    timeline: "2027-03-03 04:00  pilotage  1h  too few recorded as working",
    contradictions: """
      2027-03-03 04:00 to 2027-03-03 05:00 (1h): pilotage
        Needed as master: 1. Qualified and recorded as working: 0.
        Must have worked: Ana (no sheet)
      """,
    lowest_rest: """
      Seafarer  Limit                   Declared  Corrected  Result
      Ana       6h in 24h, in 1 period  2h        2h to 4h   FALLS SHORT
      """,
    shortfalls: """
      Ana, against 6h in 24h, in 1 period
        FALLS SHORT in the windows that start from 2027-03-02 04:01 to 2027-03-02 05:00
          Worst, from 2027-03-02 05:00: declared 2h, corrected 2h to 4h, with no sheet for 5h
          Rest periods at best: 4h, 2h
      """,
  })
}
