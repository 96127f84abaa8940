// Changes of the ship's clock, which never add or remove a minute of rest.
import server/scenarios
import ../main { run }
import ../ships { Ship }
import ./outputs { Report, all_clear, days, findings, refusal }

with scenarios

test "a date that's repeated has one row, for all 48 hours" {
  ship = Ship {
    sheets: """
      Ana,2027-03-01,00:00(1)-10:00(1); 00:00(2)-10:00(2)
      Ana,2027-03-02,00:00(2)-10:00
      """,
    log: """
      2027-03-01 23:00(1),2027-03-01 01:30(2),mooring
      2027-03-02 00:00,2027-03-01 00:00,clock change
      """,
  }

  expect run(ship) == findings(Report {
    period: "2027-03-01 00:00(1) to 2027-03-03 00:00 (72h)",
    timeline: """
      2027-03-01 23:00(1)  mooring         2h30m  too few recorded as working
      2027-03-02 00:00     clock put back  24h    to 2027-03-01 00:00
      """,
    contradictions: """
      2027-03-01 00:00(2) to 2027-03-01 01:30(2) (1h30m): mooring
        Needed as master: 1. Qualified and recorded as working: 0.
        Must have worked: Ana (declared rest)
      """,
    lowest_rest: """
      Seafarer  Limit       Declared  Corrected  Result
      Ana       10h in 24h  10h       8h30m      FALLS SHORT
      """,
    shortfalls: """
      Ana, against 10h in 24h
        FALLS SHORT in the windows that start from 2027-03-01 00:01(1) to 2027-03-01 01:29(2)
          Worst, from 2027-03-01 01:30(1): declared 10h, corrected 8h30m
      """,
  })
}

test "a date that's skipped needs no sheet" {
  ship = Ship {
    sheets: """
      Ana,2027-03-01,00:00-05:00; 19:00-24:00
      Ana,2027-03-03,00:00-05:00; 19:00-24:00
      """,
    log: """
      2027-03-01 18:00,2027-03-01 19:00,mooring
      2027-03-02 00:00,2027-03-03 00:00,clock change
      """,
  }

  expect run(ship) == all_clear(Report {
    period: days(3, hours: 48),
    timeline: """
      2027-03-01 18:00  mooring            1h   covered
      2027-03-02 00:00  clock put forward  24h  to 2027-03-03 00:00
      """,
    lowest_rest: """
      Seafarer  Limit       Declared  Corrected  Result
      Ana       10h in 24h  10h       10h        met
      """,
  })
}

test "a time that could mean two minutes is refused" {
  ship = Ship {
    sheets: "Ana,2027-03-01,11:00-23:00",
    log: """
      2027-03-01 02:00,2027-03-01 01:00,clock change
      2027-03-01 01:30,2027-03-01 03:00,mooring
      """,
  }

  expect run(ship) == refusal([
    "log.csv:3: the ship's clock reached 2027-03-01 01:30 more than once: "
      + "add (1) to the time for the first, or (2) for the second",
  ])
}

test "a clock change that's logged twice, a minute apart, adds no rest" {
  ship = Ship {
    sheets: "Ana,2027-03-01,00:00-10:00\nAna,2027-03-02,00:00-08:00; 22:00-24:00",
    log: """
      2027-03-02 02:00,2027-03-02 01:00,clock change
      2027-03-02 02:01,2027-03-02 01:01,clock change
      """,
  }

  expect run(ship) == refusal(["log.csv:3: this clock change is already in the log"])
}
