// Joining and leaving, and when a bare date will do for either.
import server/scenarios
import ../main { run }
import ../ships { Ship, sheets_for }
import ./outputs { Report, all_clear, days, expect_finding, refusal }

with scenarios

fn time_is_needed(line: Int, date: Str, column: Str) -> Text {
  "crew.csv:{line}: \"mooring\" needs this person's role during {date}, "
    + "so give the time when they {column} as well as the date"
}

test "a relief doesn't cover a mooring on a guess at when she joined" {
  ship = Ship {
    crew: "Dan,master,,\nEva,master,2027-03-01,",
    sheets: "Dan,2027-03-01,00:00-10:00\nEva,2027-03-01,20:00-24:00",
    log: "2027-03-01 02:00,2027-03-01 04:00,mooring",
  }

  expect run(ship) == refusal([time_is_needed(3, "2027-03-01", "joined")])

  with_time = Ship { ..ship, crew: "Dan,master,,\nEva,master,2027-03-01 18:00," }
  expect_finding(run(with_time), "Must have worked: Dan (declared rest)\n")
}

test "one minute of a mooring on the day that someone left is enough to need a time" {
  ship = Ship {
    crew: "Dan,master,,2027-03-02\nEva,master,,",
    sheets: sheets_for(["Dan"], days: 2) + sheets_for(["Eva"], days: 2, rest: "12:00-24:00"),
    log: "2027-03-01 23:00,2027-03-02 00:01,mooring",
  }

  expect run(ship) == refusal([time_is_needed(2, "2027-03-02", "left")])
}

test "a bare date is refused for an operation in the other date's minutes inside it" {
  ship = Ship {
    crew: "Dan,master,,\nEva,master,2027-03-02,",
    sheets: """
      Dan,2027-03-01,08:00-20:00
      Dan,2027-03-02,06:00-18:00
      Eva,2027-03-02,06:00-18:00
      """,
    log: """
      2027-03-02 01:00,2027-03-01 23:00,clock change
      2027-03-01 23:15(2),2027-03-01 23:45(2),mooring
      """,
  }

  expect run(ship) == refusal([time_is_needed(3, "2027-03-02", "joined")])
}

test "bare dates that decide nothing, a clock put back in three steps and a note are accepted" {
  ship = Ship {
    crew: "Dan,master,,\nEva,master,2027-03-02,\nFlo,cook,2027-03-01,",
    sheets: """
      Dan,2027-03-01,00:00-11:00
      Dan,2027-03-02,00:00-11:00; 23:40-24:00
      Dan,2027-03-03,00:00-10:00; 23:00-24:00
      Eva,2027-03-02,00:00-11:00; 23:40-24:00
      Eva,2027-03-03,00:00-10:00; 23:00-24:00
      Flo,2027-03-01,00:00-11:00
      Flo,2027-03-02,00:00-11:00; 23:40-24:00
      Flo,2027-03-03,00:00-10:00; 23:00-24:00
      """,
    log: """
      2027-03-01 22:00,2027-03-02 00:00,mooring
      2027-03-02 22:00,2027-03-02 21:40,clock change
      2027-03-03 02:00,2027-03-03 01:40,clock change
      2027-03-03 06:00,2027-03-03 05:40,clock change
      """,
    limits_header: "window,min_rest,Note,",
    limits: "24h,10h,the daily limit,",
  }

  expect run(ship) == all_clear(Report {
    period: days(3, hours: 73),
    timeline: """
      2027-03-01 22:00  mooring         2h   covered
      2027-03-02 22:00  clock put back  20m  to 2027-03-02 21:40
      2027-03-03 02:00  clock put back  20m  to 2027-03-03 01:40
      2027-03-03 06:00  clock put back  20m  to 2027-03-03 05:40
      """,
    lowest_rest: """
      Seafarer  Limit       Declared  Corrected  Result
      Dan       10h in 24h  11h       11h        met
      Eva       10h in 24h  11h       11h        met
      Flo       10h in 24h  11h       11h        met
      """,
    unneeded_roles: "cook",
  })
}
