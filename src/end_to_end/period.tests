// The period that a report covers, and work that the log shows outside it.
import server/scenarios
import ../main { run }
import ../ships { Ship, sheets_for }
import ./outputs { Report, all_clear, days, expect_finding, findings, refusal }

with scenarios

test "a report begins with its period, which isn't a finding" {
  ship = Ship {
    sheets: sheets_for(["Ana"], days: 7, rest: "00:00-12:00"),
    limits: "24h,10h\n168h,77h",
    log_header: "start,end,event,note",
    log: "2027-03-01 13:00,2027-03-01 14:00,mooring,\"Berth 4,\nport side\"\n"
      + "2027-03-01 14:00,2027-03-01 15:00,mooring,\"\"\"\"\n"
      + "2027-03-03 14:00,2027-03-03 13:00,clock change,\n",
  }

  expect run(ship) == all_clear(Report {
    period: days(7, hours: 169),
    overlap: "7d",
    timeline: """
      2027-03-01 13:00  mooring         1h  covered
      2027-03-01 14:00  mooring         1h  covered
      2027-03-03 14:00  clock put back  1h  to 2027-03-03 13:00
      """,
    lowest_rest: """
      Seafarer  Limit       Declared  Corrected  Result
      Ana       10h in 24h  11h       11h        met
      Ana       77h in 7d   83h       83h        met
      """,
  })
}

test "the overlap is the longest window, wherever it's listed" {
  result = run(Ship { limits: "24h,10h\n36h30m,1h\n30h,12h" })
  expect_finding(result, "Overlap the periods that you check by 36h30m.\n")
}

test "a mistyped year isn't reviewed as lost days" {
  sheets = "Ana,2027-03-01,00:00-10:00\nAna,2026-03-02,00:00-10:00"
  expect run(Ship { sheets, log: "" }) == refusal([
    "sheets.csv: nobody has a sheet from 2026-03-03 00:00 to 2027-03-01 00:00, "
      + "which is more than 90 days. Check the dates",
  ])
}

test "an operation with no real end, beside a sheet in the wrong century, is refused" {
  ship = Ship {
    sheets: "Ana,2027-03-01,none\nAna,2927-03-02,none",
    log: "2027-03-01 10:00,9999-12-31 00:00,mooring",
  }

  expect run(ship) == refusal([
    "sheets.csv: nobody has a sheet from 2027-03-02 00:00 to 2927-03-02 00:00, "
      + "which is more than 90 days. Check the dates",
  ])
}

test "an operation on a day with no sheet says so" {
  result = run(Ship { log: "2027-04-01 10:00,2027-04-01 11:00,mooring" })
  expect_finding(result, "Must have worked: Ana (no sheet)\n")
}

test "work outside the period is a finding, but adds no doubt" {
  log = "2027-03-03 20:00,2027-03-03 22:00,mooring"
  expect run(Ship { sheets: sheets_for(["Ana"], days: 2), log }) == findings(Report {
    period: days(2),
    timeline: "2027-03-03 20:00  mooring  2h  too few recorded as working",
    contradictions: """
      2027-03-03 20:00 to 2027-03-03 22:00 (2h): mooring
        Needed as master: 1. Qualified and recorded as working: 0.
        Must have worked: Ana (no sheet)
      """,
    lowest_rest: """
      Seafarer  Limit       Declared  Corrected  Result
      Ana       10h in 24h  10h       10h        met
      """,
  })
}

test "work outside the period can still make a shortfall certain" {
  log = "2027-03-03 01:00,2027-03-03 03:00,mooring"
  expect run(Ship { sheets: sheets_for(["Ana"], days: 2), log }) == findings(Report {
    period: days(2),
    timeline: "2027-03-03 01:00  mooring  2h  too few recorded as working",
    contradictions: """
      2027-03-03 01:00 to 2027-03-03 03:00 (2h): mooring
        Needed as master: 1. Qualified and recorded as working: 0.
        Must have worked: Ana (no sheet)
      """,
    lowest_rest: """
      Seafarer  Limit       Declared  Corrected  Result
      Ana       10h in 24h  7h        7h to 8h   FALLS SHORT
      """,
    shortfalls: """
      Ana, against 10h in 24h
        FALLS SHORT in the windows that start from 2027-03-02 01:01 to 2027-03-02 03:00
          Worst, from 2027-03-02 03:00: declared 7h, corrected 7h to 8h, with no sheet for 3h
      """,
  })
}
