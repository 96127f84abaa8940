// A seafarer's own copy, which --seafarer prints.
import server/scenarios { CommandResult }
import ../main { run }
import ../ships { Ship, sheets_for }
import ./outputs { Report, all_clear, days, findings, refusal }

with scenarios

fn copy_for(name: Str, ship: Ship) -> CommandResult { run(ship, "ship --seafarer '{name}'") }

// The second mooring is at a time when all four of them declared rest.
const crew_of_four = Ship {
  crew: "Ana Cruz,master,,\nBo Lind,deckhand,,\nChristopher Tan,deckhand,,\nDee Rao,cook,,",
  sheets: sheets_for(["Ana Cruz", "Bo Lind", "Christopher Tan", "Dee Rao"], days: 2),
  log: "2027-03-01 14:00,2027-03-01 15:00,mooring\n2027-03-02 02:00,2027-03-02 04:00,mooring",
  needs: "mooring,master,1\nmooring,deckhand,1\npilotage,master,1\ndrill,deckhand,3",
}

// ## Finding the seafarer

test "a seafarer is found by any name that their sheets could have" {
  ship = Ship { crew: "Zoë B,cook,,\nZoë,master,,", sheets: "zoë,2027-03-01,00:00-10:00" }
  result = run(ship, "--seafarer '{each("Zoë", "ZOË", " zoë ", "Zoe\u{308}")}' ship")
  expect result.exit_code == 0
  expect result.stdout.contains("Result\n  Zoë       10h in 24h  10h       10h        met\n\n")
}

test "a name that isn't wholly in the crew list is refused as it was typed" {
  name = each("", "An", "master", "Ana \"Ñ\" Cruz")
  expect copy_for(name, Ship {}) == refusal(["\"{name}\" isn't in crew.csv"])
}

test "a misspelled name gets no copy" {
  expect copy_for("Ana Cruise", crew_of_four) == refusal(["\"Ana Cruise\" isn't in crew.csv"])
}

test "two seafarers at once are refused, even if they're the same" {
  result = run(Ship {}, "ship --seafarer {each("Ana", "Bo")} --seafarer=Ana")
  expect result.exit_code == 2 and result.stdout == ""
  expect result.stderr.contains("--seafarer was given twice")
}

test "someone else's bad row is refused as it is for the full report" {
  ship = Ship { ..crew_of_four, sheets: crew_of_four.sheets + "Dee Rao,2027-03-03,00:00-25:00" }
  result = copy_for(each("Ana Cruz", "Ana Cruise"), ship)
  expect result.exit_code == 2 and result.stdout == ""
  expect result.stderr.starts_with("rest-check: sheets.csv:10: ")
  expect result == run(ship)
}

// ## What a copy shows

test "a copy has the ship's timeline, and only its owner's findings" {
  expect copy_for("Ana Cruz", crew_of_four) == findings(Report {
    period: days(2),
    timeline: """
      2027-03-01 14:00  mooring  1h  covered
      2027-03-02 02:00  mooring  2h  too few recorded as working
      """,
    contradictions: """
      2027-03-02 02:00 to 2027-03-02 04:00 (2h): mooring
        Needed as master: 1. Qualified and recorded as working: 0.
        Must have worked: Ana Cruz (declared rest)
      """,
    lowest_rest: """
      Seafarer  Limit       Declared  Corrected  Result
      Ana Cruz  10h in 24h  10h       8h         FALLS SHORT
      """,
    shortfalls: """
      Ana Cruz, against 10h in 24h
        FALLS SHORT in the windows that start from 2027-03-01 02:01 to 2027-03-02 00:00
          Worst, from 2027-03-01 04:00: declared 10h, corrected 8h
      """,
  })
}

test "a copy with no findings exits with 0, whatever was found about others" {
  expect copy_for("dee RAO", crew_of_four) == all_clear(Report {
    period: days(2),
    timeline: """
      2027-03-01 14:00  mooring  1h  covered
      2027-03-02 02:00  mooring  2h  too few recorded as working
      """,
    lowest_rest: """
      Seafarer  Limit       Declared  Corrected  Result
      Dee Rao   10h in 24h  10h       10h        met
      """,
  })
}

test "a copy leaves out the others who must have worked" {
  ship = Ship {
    crew: "Ana,master,,\nBo,deckhand,,\nCy,deckhand,,",
    sheets: sheets_for(["Ana", "Bo", "Cy"], days: 2),
    log: "2027-03-01 05:00,2027-03-01 06:00,pilotage\n2027-03-02 04:30,2027-03-02 05:30,drill",
    needs: crew_of_four.needs,
    limits_header: "window,min_rest,max_periods",
    limits: "24h,10h,\n24h,6h,1",
  }

  expect copy_for("Cy", ship) == findings(Report {
    period: days(2),
    timeline: """
      2027-03-01 05:00  pilotage  1h  too few recorded as working
      2027-03-02 04:30  drill     1h  too few recorded as working
      """,
    contradictions: """
      2027-03-02 04:30 to 2027-03-02 05:30 (1h): drill
        Needed as deckhand: 3. Qualified and recorded as working: 0.
        Must have worked: Cy (declared rest)
        Even the whole crew would have left 1 place unfilled.
      """,
    lowest_rest: """
      Seafarer  Limit                   Declared  Corrected  Result
      Cy        10h in 24h              10h       9h         FALLS SHORT
      Cy        6h in 24h, in 1 period  10h       4h30m      FALLS SHORT
      """,
    shortfalls: """
      Cy, against 10h in 24h
        FALLS SHORT in the windows that start from 2027-03-01 04:31 to 2027-03-02 00:00
          Worst, from 2027-03-01 05:30: declared 10h, corrected 9h
      Cy, against 6h in 24h, in 1 period
        FALLS SHORT in the windows that start from 2027-03-01 04:31 to 2027-03-02 00:00
          Worst, from 2027-03-01 05:30: declared 10h, corrected 4h30m
          Rest periods at best: 4h30m, 4h30m
      """,
  })
}

test "a copy says how many others are in its owner's group" {
  ship = Ship {
    crew: "Bo,deckhand,,\nCy,deckhand,,\nDee,deckhand,,",
    sheets: """
      Bo,2027-03-01,00:00-10:00
      Cy,2027-03-01,00:00-10:00
      Dee,2027-03-01,00:00-10:00
      """,
    log: "2027-03-01 02:00,2027-03-01 04:00,mooring",
    needs: "mooring,deckhand,2",
  }

  expect copy_for("Cy", ship) == findings(Report {
    period: days(1),
    timeline: "2027-03-01 02:00  mooring  2h  too few recorded as working",
    contradictions: """
      2027-03-01 02:00 to 2027-03-01 04:00 (2h): mooring
        Needed as deckhand: 2. Qualified and recorded as working: 0.
        At least 2 of this group must have worked: Cy (declared rest) and 2 others
      """,
    lowest_rest: """
      Seafarer  Limit       Declared  Corrected  Result
      Cy        10h in 24h  10h       8h to 10h  may fall short
      """,
    shortfalls: """
      Cy, against 10h in 24h
        May fall short in the window that starts at 2027-03-01 00:00
          Worst, from 2027-03-01 00:00: declared 10h, corrected 8h to 10h
      """,
  })
}

test "a copy leaves out a group that its owner isn't in" {
  ship = Ship {
    crew: "Ana,master; deckhand,,\nBo,deckhand,,\nCy,deckhand,,",
    sheets: sheets_for(["Ana", "Bo", "Cy"], days: 2),
    log: "2027-03-02 02:00,2027-03-02 03:00,mooring",
    needs: crew_of_four.needs,
  }

  expect copy_for("Ana", ship) == findings(Report {
    period: days(2),
    timeline: "2027-03-02 02:00  mooring  1h  too few recorded as working",
    contradictions: """
      2027-03-02 02:00 to 2027-03-02 03:00 (1h): mooring
        Needed as master or deckhand: 2. Qualified and recorded as working: 0.
        Must have worked: Ana (declared rest)
      """,
    lowest_rest: """
      Seafarer  Limit       Declared  Corrected  Result
      Ana       10h in 24h  10h       9h         FALLS SHORT
      """,
    shortfalls: """
      Ana, against 10h in 24h
        FALLS SHORT in the windows that start from 2027-03-01 02:01 to 2027-03-02 00:00
          Worst, from 2027-03-01 03:00: declared 10h, corrected 9h
      """,
  })
}

test "a copy has the whole crew's period, and only its owner's missing sheets" {
  ship = Ship {
    crew: "Ana,master,,\nBo,deckhand,,",
    sheets: sheets_for(["Ana"], days: 2) + "Bo,2027-03-02,00:00-11:00\nBo,2027-03-03,01:00-12:00",
    log: "2027-03-02 12:00,2027-03-02 13:00,clock change",
    needs: crew_of_four.needs,
  }

  expect copy_for("Bo", ship) == findings(Report {
    period: days(3, hours: 71),
    timeline: "2027-03-02 12:00  clock put forward  1h  to 2027-03-02 13:00",
    missing_sheets: "Bo  2027-03-01 00:00 to 2027-03-02 00:00 (24h)",
    lowest_rest: """
      Seafarer  Limit       Declared  Corrected  Result
      Bo        10h in 24h  0h        0h to 11h  may fall short
      """,
    shortfalls: """
      Bo, against 10h in 24h
        May fall short in the windows that start from 2027-03-01 00:00 to 2027-03-01 09:59
          Worst, from 2027-03-01 00:00: declared 0h, corrected 0h to 24h, with no sheet for 24h
      """,
  })
}

test "someone who wasn't aboard gets a copy that says so" {
  ship = Ship {
    crew: "Ana,master,,\nBo,deckhand,2027-03-06 00:00,",
    sheets: sheets_for(["Ana"], days: 2, rest: "00:00-08:00"),
    log: "",
    needs: crew_of_four.needs,
  }

  expect copy_for("Bo", ship) == all_clear(Report {
    period: days(2),
    lowest_rest: """
      Seafarer  Limit       Declared  Corrected  Result
      Bo        10h in 24h  -         -          not aboard
      """,
  })
}
