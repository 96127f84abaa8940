// Which roles, events and names match, however they were typed.
import server/scenarios
import ../main { run }
import ../ships { Ship }
import ./outputs { Report, all_clear, days, expect_finding, findings, refusal }

with scenarios

test "capitals, accents and odd spaces in a role or an event accuse nobody" {
  ship = Ship {
    crew: """
      Ali,YAĞCI,,
      Can,Yağcı,,
      Nikos,ΝΑΥΤΗΣ,,
      Petros,Ναύτης,,
      Cy,Fire\u{a0} \u{200b}party,,
      Bo,fire party,,
      """,
    sheets: """
      Ali,2027-03-01,12:00-24:00
      Can,2027-03-01,00:00-10:00
      Nikos,2027-03-01,12:00-24:00
      Petros,2027-03-01,00:00-10:00
      Cy,2027-03-01,12:00-24:00
      Bo,2027-03-01,00:00-10:00
      """,
    log: "2027-03-01 02:00,2027-03-01 04:00,ΓΥΜΝΑΣΙΟ",
    needs: "γυμνάσιο,Yağcı,1\nγυμνάσιο,Ναύτης,1\nγυμνάσιο,fire party,1",
  }

  expect run(ship) == all_clear(Report {
    period: days(1),
    timeline: "2027-03-01 02:00  ΓΥΜΝΑΣΙΟ  2h  covered",
    lowest_rest: """
      Seafarer  Limit       Declared  Corrected  Result
      Ali       10h in 24h  12h       12h        met
      Can       10h in 24h  10h       10h        met
      Nikos     10h in 24h  12h       12h        met
      Petros    10h in 24h  10h       10h        met
      Cy        10h in 24h  12h       12h        met
      Bo        10h in 24h  10h       10h        met
      """,
  })
}

test "a letter with a stroke makes another role" {
  ship = Ship {
    crew: "Bo,Sjømann,,\nCy,Sjomann,,",
    sheets: "Bo,2027-03-01,00:00-10:00\nCy,2027-03-01,12:00-24:00",
    log: "2027-03-01 02:00,2027-03-01 04:00,mooring",
    needs: "mooring,Sjømann,1",
  }

  expect run(ship) == findings(Report {
    period: days(1),
    timeline: "2027-03-01 02:00  mooring  2h  too few recorded as working",
    contradictions: """
      2027-03-01 02:00 to 2027-03-01 04:00 (2h): mooring
        Needed as Sjømann: 1. Qualified and recorded as working: 0.
        Must have worked: Bo (declared rest)
      """,
    lowest_rest: """
      Seafarer  Limit       Declared  Corrected  Result
      Bo        10h in 24h  10h       8h         FALLS SHORT
      Cy        10h in 24h  12h       12h        met
      """,
    shortfalls: """
      Bo, against 10h in 24h
        FALLS SHORT in the window that starts at 2027-03-01 00:00
          Worst, from 2027-03-01 00:00: declared 10h, corrected 8h
      """,
    unneeded_roles: "Sjomann",
  })
}

test "names that differ only in an accent are two people" {
  ship = Ship {
    crew: "Hùng,master,,2027-03-01\nHưng,master,2027-03-02,",
    sheets: "Hùng,2027-03-01,00:00-10:00\nHưng,2027-03-02,14:00-24:00",
    log: "",
  }

  expect run(ship) == all_clear(Report {
    period: days(2),
    lowest_rest: """
      Seafarer  Limit       Declared  Corrected  Result
      Hùng      10h in 24h  10h       10h        met
      Hưng      10h in 24h  10h       10h        met
      """,
  })
}

test "a role that may be misspelled is listed, without its control characters" {
  result = run(Ship { crew: "Ana,mas\u{1b}tr,," })
  expect_finding(result, "Roles that no operation needs\n  mas\u{fffd}tr\n")
}

test "a blank roles cell doesn't get a colleague accused" {
  ship = Ship {
    crew: "Bo,deckhand,,\nCy,,,",
    sheets: "Bo,2027-03-01,00:00-10:00\nCy,2027-03-01,12:00-24:00",
    log: "2027-03-01 02:00,2027-03-01 04:00,mooring",
    needs: "mooring,deckhand,1",
  }

  expect run(ship) == refusal([
    "crew.csv:3: no role is listed. If no operation needs this person, give their job, such as cook",
  ])
}
