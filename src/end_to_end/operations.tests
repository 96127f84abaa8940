// Staffing the log's operations, and counting each of them once.
import server/scenarios
import ../main { run }
import ../ships { Ship, sheets_for }
import ./outputs { Report, days, expect_finding, findings, refusal }

with scenarios

test "a handover covers one operation, but one worker can't cover two" {
  ship = Ship {
    crew: "Bo,deckhand,,\nCy,deckhand,,",
    sheets: "Bo,2027-03-01,03:00-14:00\nCy,2027-03-01,00:00-03:00; 15:00-23:00",
    log: """
      2027-03-01 02:00,2027-03-01 06:00,mooring
      2027-03-01 05:00,2027-03-01 07:00,drill
      """,
    needs: "mooring,deckhand,1\ndrill,deckhand,1",
  }

  expect run(ship) == findings(Report {
    period: days(1),
    timeline: """
      2027-03-01 02:00  mooring  4h  too few recorded as working
      2027-03-01 05:00  drill    2h  too few recorded as working
      """,
    contradictions: """
      2027-03-01 05:00 to 2027-03-01 06:00 (1h): mooring and drill
        Needed as deckhand: 2. Qualified and recorded as working: 1.
        Must have worked: Bo (declared rest)
      """,
    lowest_rest: """
      Seafarer  Limit       Declared  Corrected  Result
      Bo        10h in 24h  11h       10h        met
      Cy        10h in 24h  11h       11h        met
      """,
  })
}

test "a place that nobody could fill is a finding" {
  result = run(Ship { needs: "mooring,master,3" })
  expect_finding(result, "Even the whole crew would have left 2 places unfilled.")
}

test "ditto marks don't swallow an operation" {
  ship = Ship {
    sheets: sheets_for(["Ana"], days: 2),
    log_header: "start,end,event,note",
    log: """
      2027-03-01 12:00,2027-03-01 13:00,mooring,Berth 4
      2027-03-01 18:00,2027-03-01 19:00,mooring,"
      2027-03-02 02:00,2027-03-02 04:00,mooring,"

      """,
  }

  advice = "a quote isn't closed on its line. If it's a ditto mark, write out what it stands for"
  expect run(ship) == refusal(["log.csv:3: {advice}", "log.csv:4: {advice}"])
}

test "a mooring that's logged twice, a minute apart, accuses nobody" {
  ship = Ship {
    crew: "Ana,master,,\nBo,master,,",
    sheets: sheets_for(["Ana"], days: 2) + sheets_for(["Bo"], days: 2, rest: "12:00-22:00"),
    log: """
      2027-03-01 12:00,2027-03-01 13:00,mooring
      2027-03-01 12:01,2027-03-01 13:00,Mooring
      """,
  }

  expect run(ship) == refusal([
    "log.csv:3: this operation is already in the log for some of this time. "
      + "If there were really two at once, give them different names",
  ])
}
