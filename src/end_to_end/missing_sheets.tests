// Time with no sheet, which may have been all rest or none.
import server/scenarios
import ../main { run }
import ../ships { Ship, sheets_for }
import ./outputs { Report, days, expect_finding, findings }

with scenarios

const second_day_lost = "Ana,2027-03-01,00:00-10:00\nAna,2027-03-03,00:00-10:00\n"

test "a missing sheet is a finding, and isn't called met" {
  result = run(Ship { crew: "Ana,master,,\nBo,cook,,\nCy,cook,2027-04-01," })
  expect_finding(result, "Missing sheets\n  Bo  2027-03-01 00:00 to 2027-03-02 00:00 (24h)\n\n")
  expect_finding(result, "Bo        10h in 24h  0h        0h to 24h  may fall short\n")
  expect_finding(result, "Cy        10h in 24h  -         -          not aboard\n")
}

test "sheets are said to be missing where every window is met anyway" {
  result = run(Ship { sheets: second_day_lost, limits: "72h,20h" })
  expect_finding(result, "Ana       20h in 3d  20h       20h to 44h  sheets missing\n")
}

test "a limit that's longer than the sheets is left in doubt" {
  result = run(Ship { limits: "7d,77h" })
  expect_finding(result, "declared 10h, corrected 10h to 154h, with no sheet for 144h\n")
}

test "a lost sheet widens the range" {
  ship = Ship {
    crew: "Ana,master,,\nBo,master,,",
    sheets: second_day_lost + sheets_for(["Bo"], days: 3, rest: "00:00-12:00"),
    log: "2027-03-02 02:00,2027-03-02 04:00,mooring",
  }

  expect run(ship) == findings(Report {
    period: days(3),
    timeline: "2027-03-02 02:00  mooring  2h  too few recorded as working",
    contradictions: """
      2027-03-02 02:00 to 2027-03-02 04:00 (2h): mooring
        Needed as master: 1. Qualified and recorded as working: 0.
        At least 1 of this group must have worked: Ana (no sheet), Bo (declared rest)
      """,
    missing_sheets: "Ana  2027-03-02 00:00 to 2027-03-03 00:00 (24h)",
    lowest_rest: """
      Seafarer  Limit       Declared  Corrected   Result
      Ana       10h in 24h  0h        0h to 10h   may fall short
      Bo        10h in 24h  12h       10h to 12h  met
      """,
    shortfalls: """
      Ana, against 10h in 24h
        May fall short in the windows that start from 2027-03-01 00:01 to 2027-03-02 09:59
          Worst, from 2027-03-01 10:00: declared 0h, corrected 0h to 10h, with no sheet for 10h
      """,
  })
}

test "time aboard is reviewed after a person's last sheet, and if they have none" {
  ship = Ship {
    crew: "Ana,master,,\nBo,master,,\nCy,master,,\nDev,master,,2027-03-03 00:00",
    sheets: sheets_for(["Ana"], days: 3) + sheets_for(["Bo", "Dev"], days: 2),
    log: "",
  }

  expect run(ship) == findings(Report {
    period: days(3),
    missing_sheets: """
      Bo  2027-03-03 00:00 to 2027-03-04 00:00 (24h)
      Cy  2027-03-01 00:00 to 2027-03-04 00:00 (72h)
      """,
    lowest_rest: """
      Seafarer  Limit       Declared  Corrected  Result
      Ana       10h in 24h  10h       10h        met
      Bo        10h in 24h  0h        0h to 10h  may fall short
      Cy        10h in 24h  0h        0h to 24h  may fall short
      Dev       10h in 24h  10h       10h        met
      """,
    shortfalls: """
      Bo, against 10h in 24h
        May fall short in the windows that start from 2027-03-02 00:01 to 2027-03-03 00:00
          Worst, from 2027-03-02 10:00: declared 0h, corrected 0h to 10h, with no sheet for 10h
      Cy, against 10h in 24h
        May fall short in the windows that start from 2027-03-01 00:00 to 2027-03-03 00:00
          Worst, from 2027-03-01 00:00: declared 0h, corrected 0h to 24h, with no sheet for 24h
      """,
  })
}

test "a break ashore widens the range, but isn't a missing sheet" {
  ship = Ship {
    crew: "Ana,master,,\nBo,master,,2027-03-02 06:00\nBo,master,2027-03-02 12:00,",
    sheets: """
      Ana,2027-03-01,00:00-10:00
      Ana,2027-03-03,00:00-10:00
      Bo,2027-03-01,00:00-10:00
      Bo,2027-03-02,00:00-10:00
      Bo,2027-03-03,00:00-10:00
      """,
    log: "",
    limits: "72h,20h",
  }

  expect run(ship) == findings(Report {
    period: days(3),
    overlap: "3d",
    missing_sheets: "Ana  2027-03-02 00:00 to 2027-03-03 00:00 (24h)",
    lowest_rest: """
      Seafarer  Limit      Declared  Corrected   Result
      Ana       20h in 3d  20h       20h to 44h  sheets missing
      Bo        20h in 3d  26h       26h to 32h  met
      """,
  })
}
