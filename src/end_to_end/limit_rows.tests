// What limits.csv may hold, and how each limit is named in the report.
import server/scenarios
import ../main { run }
import ../ships { Ship, sheets_for }
import ./outputs { expect_finding, refusal }

with scenarios

// Takes the headings that come after the two that are needed.
fn with_limits(headings: Str, rows: Str) -> Ship {
  Ship { limits_header: "window,min_rest,{headings}", limits: rows }
}

test "max_periods is blank, or a whole number from 1 on" {
  result = run(with_limits("max_periods", "24h,10h,\n24h,10h,1000\n24h,11h,1"))
  expect_finding(result, "10h in 24h                   10h       10h        met\n")
  expect_finding(result, "10h in 24h, in 1000 periods  10h       10h        met\n")
  expect_finding(result, "11h in 24h, in 1 period      10h       10h        FALLS SHORT\n")

  bad = each("0", "-1", "1.5", "2h", "two", "1 2", "99999999999999999999")
  expect run(with_limits("max_periods", "24h,10h,2\n24h,6h,{bad}"))
    == refusal(["limits.csv:3: \"{bad}\" isn't a number of periods such as 1 or 2"])
}

test "a limit of no periods is refused at its line" {
  ship = Ship {
    ..with_limits("max_periods", "24h,10h,2\n24h,6h,0"),
    crew: "Ana,master,,2027-03-02 02:00\nAna,master,2027-03-02 02:00,\nBo,deckhand,,",
    sheets: sheets_for(["Ana"], days: 2, rest: "00:00-07:00; 21:00-24:00")
      + sheets_for(["Bo"], days: 2, rest: "00:00-06:00; 12:00-16:00"),
    log: "",
  }

  expect run(ship) == refusal(["limits.csv:3: \"0\" isn't a number of periods such as 1 or 2"])
}

test "shortest is blank, or a length that fits in the window" {
  result = run(with_limits("shortest", "24h,1h,\n24h,1h,90m\n24h,1h,1d"))
  expect_finding(result, "1h in 24h                              10h       10h        met\n")
  expect_finding(result, "1h in 24h, ignoring rests under 1h30m  10h       10h        met\n")
  expect_finding(
    result,
    "1h in 24h, ignoring rests under 24h    0h        0h to 10h  may fall short\n",
  )

  expect run(with_limits("shortest", "24h,1h,24h1m\n24h,1h,0m\n24h,1h,1")) == refusal([
    "limits.csv:2: the shortest rest is longer than its window",
    "limits.csv:3: \"0m\" isn't a length in whole minutes such as 10h, 10h30m or 7d",
    "limits.csv:4: \"1\" isn't a length in whole minutes such as 10h, 10h30m or 7d",
  ])
}

test "limits are one only if all four of their values agree" {
  rows = "24h,10h,2,1h\n1d,600m,2,60m\n24h,10h,2,\n24h,10h,,1h\n24h,10h,3,1h\n24h,10h,2,2h"
  report = run(with_limits("max_periods,shortest", rows)).stdout
  expect report.count("10h in 24h") == 5
  expect report.count("10h in 24h, in 2 periods, ignoring rests under 1h") == 1
}

test "a misspelled heading doesn't drop a limit's rule" {
  sheets = "Ana,2027-03-01,00:00-04:00; 08:00-11:00; 16:00-19:00"
  advice = "The headings can be window, min_rest, max_periods, shortest and note"
  expect run(Ship { ..with_limits("max periods", "24h,10h,2"), sheets, log: "" })
    == refusal(["limits.csv:2: nothing under \"max periods\" would be applied. {advice}"])
  expect run(with_limits(",note,min", "24h,10h,,x,\n7d,77h,2,x,1h")) == refusal([
    "limits.csv:3: nothing under a blank heading or \"min\" would be applied. {advice}",
  ])
}
