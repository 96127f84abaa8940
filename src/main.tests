// Runs the real main on a simulated machine. The tests of each topic are in end_to_end/.
import server/scenarios { CommandResult, run_command, write_file }
import ./end_to_end/outputs { refusal }
import ./ships { Ship }

with scenarios

const example = embed "../example/"
const example_report: Str = embed "../test/example.out"

// Puts the ship's files in the folder "ship" of a new machine, and runs the command there.
pub fn run(ship: Ship, arguments: Str = "ship") -> CommandResult {
  files = ship.files()
  var result = CommandResult {}
  scenarios.run(main, autostart: false, () => {
    write_file("ship/crew.csv", files.crew)
    write_file("ship/sheets.csv", files.sheets)
    write_file("ship/log.csv", files.log)
    write_file("ship/needs.csv", files.needs)
    write_file("ship/limits.csv", files.limits)
    result = run_command(arguments)
  })

  result
}

test "the example" {
  scenarios.run(main, autostart: false, () => {
    for (name, bytes) in example { write_file("ship/{name}", bytes) }
    expect run_command("ship") == CommandResult { exit_code: 1, stdout: example_report }
  })
}

test "sheets that are in order exit with 0" {
  result = run(Ship {})
  expect result.exit_code == 0
  expect result.stdout.contains("Ana       10h in 24h  10h       10h        met\n")
}

test "input that can't be used exits with 2, and prints no report" {
  expect run(Ship { limits: "10h,24h\n24,10h" }) == refusal([
    "limits.csv:2: the rest is longer than its window",
    "limits.csv:3: \"24\" isn't a length in whole minutes such as 10h, 10h30m or 7d",
  ])

  expect run(Ship { limits: "" }) == refusal(["limits.csv: there are no rows"])
  expect run(Ship {}, "boat") == refusal(["\"boat/crew.csv\": no such file or folder"])
}

// The folder "ship" holds one day of a master whose sheet is in order.
fn with_ship(scene: fn()) {
  files = [
    ("ship/crew.csv", "name,roles,joined,left\nAna,master,,\n"),
    ("ship/sheets.csv", "name,date,rest\nAna,2027-03-01,00:00-10:00\n"),
    ("ship/log.csv", "start,end,event\n2027-03-01 10:00,2027-03-01 11:00,mooring\n"),
    ("ship/needs.csv", "operation,role,count\nmooring,master,1\n"),
    ("ship/limits.csv", "window,min_rest\n24h,10h\n"),
  ]
  scenarios.run(main, autostart: false, files: files.map(x => (x.0, x.1.bytes)), scene)
}

test "a seafarer is found by any name that their sheets could have" {
  with_ship(() => {
    write_file("ship/crew.csv", "name,roles,joined,left\nZoë B,cook,,\nZoë,master,,\n")
    write_file("ship/sheets.csv", "name,date,rest\nzoë,2027-03-01,00:00-10:00\n")
    result = run_command("--seafarer '{each("Zoë", "ZOË", " zoë ", "Zoe\u{308}")}' ship")
    expect result.exit_code == 0
    expect result.stdout.contains("Result\n  Zoë       10h in 24h  10h       10h        met\n\n")
  })
}

test "a name that isn't wholly in the crew list is refused as it was typed" {
  with_ship(() => {
    name = each("", "An", "master", "Ana \"Ñ\" Cruz")
    expect run_command("ship --seafarer '{name}'")
      == CommandResult { exit_code: 2, stderr: "rest-check: \"{name}\" isn't in crew.csv\n" }
  })
}

test "two seafarers at once are refused, even if they're the same" {
  with_ship(() => {
    result = run_command("ship --seafarer {each("Ana", "Bo")} --seafarer=Ana")
    expect result.exit_code == 2 and result.stdout == ""
    expect result.stderr.contains("--seafarer was given twice")
  })
}

fn expect_copy(name: Str, exit_code: u8, lines: Str) {
  expect run_command("ship --seafarer '{name}'") == CommandResult { exit_code, stdout: "{lines}\n" }
}

// Gives each of these people two days of sheets, with rest from 00:00 to 10:00.
fn sheets_for(names: [Str]) -> Text {
  rows = names.map(name => "{name},2027-03-01,00:00-10:00\n{name},2027-03-02,00:00-10:00\n")
  "name,date,rest\n" + rows.join("")
}

const four_names: [Str] = ["Ana Cruz", "Bo Lind", "Christopher Tan", "Dee Rao"]

// The second mooring is at a time when all four of them declared rest.
fn with_crew_of_four(scene: fn()) {
  with_ship(() => {
    write_file(
      "ship/crew.csv",
      """
        name,roles,joined,left
        Ana Cruz,master,,
        Bo Lind,deckhand,,
        Christopher Tan,deckhand,,
        Dee Rao,cook,,
        """,
    )
    write_file("ship/sheets.csv", sheets_for(four_names))
    write_file(
      "ship/log.csv",
      """
        start,end,event
        2027-03-01 14:00,2027-03-01 15:00,mooring
        2027-03-02 02:00,2027-03-02 04:00,mooring
        """,
    )
    write_file(
      "ship/needs.csv",
      """
        operation,role,count
        mooring,master,1
        mooring,deckhand,1
        pilotage,master,1
        drill,deckhand,3
        """,
    )
    scene()
  })
}

test "a copy has the ship's timeline, and only its owner's findings" {
  with_crew_of_four(() => {
    expect_copy("Ana Cruz", 1, """
      Period
        2027-03-01 00:00 to 2027-03-03 00:00 (48h)
        A shortfall that crosses either end may be missed. Overlap the periods that you check by 24h.

      Timeline
        2027-03-01 14:00  mooring  1h  covered
        2027-03-02 02:00  mooring  2h  too few recorded as working

      Contradictions
        2027-03-02 02:00 to 2027-03-02 04:00 (2h): mooring
          Needed as master: 1. Qualified and recorded as working: 0.
          Must have worked: Ana Cruz (declared rest)

      Missing sheets
        None.

      Lowest rest in any window
        Seafarer  Limit       Declared  Corrected  Result
        Ana Cruz  10h in 24h  10h       8h         FALLS SHORT

      Shortfalls
        Ana Cruz, against 10h in 24h
          FALLS SHORT in the windows that start from 2027-03-01 02:01 to 2027-03-02 00:00
            Worst, from 2027-03-01 04:00: declared 10h, corrected 8h
      """)
  })
}

test "a copy with no findings exits with 0, whatever was found about others" {
  with_crew_of_four(() => {
    expect_copy("dee RAO", 0, """
      Period
        2027-03-01 00:00 to 2027-03-03 00:00 (48h)
        A shortfall that crosses either end may be missed. Overlap the periods that you check by 24h.

      Timeline
        2027-03-01 14:00  mooring  1h  covered
        2027-03-02 02:00  mooring  2h  too few recorded as working

      Contradictions
        None.

      Missing sheets
        None.

      Lowest rest in any window
        Seafarer  Limit       Declared  Corrected  Result
        Dee Rao   10h in 24h  10h       10h        met

      Shortfalls
        None.
      """)
  })
}

test "a copy leaves out the others who must have worked" {
  with_crew_of_four(() => {
    write_file(
      "ship/crew.csv",
      """
        name,roles,joined,left
        Ana,master,,
        Bo,deckhand,,
        Cy,deckhand,,
        """,
    )
    write_file("ship/sheets.csv", sheets_for(["Ana", "Bo", "Cy"]))
    write_file(
      "ship/log.csv",
      """
        start,end,event
        2027-03-01 05:00,2027-03-01 06:00,pilotage
        2027-03-02 04:30,2027-03-02 05:30,drill
        """,
    )
    write_file("ship/limits.csv", "window,min_rest,max_periods\n24h,10h,\n24h,6h,1\n")
    expect_copy("Cy", 1, """
      Period
        2027-03-01 00:00 to 2027-03-03 00:00 (48h)
        A shortfall that crosses either end may be missed. Overlap the periods that you check by 24h.

      Timeline
        2027-03-01 05:00  pilotage  1h  too few recorded as working
        2027-03-02 04:30  drill     1h  too few recorded as working

      Contradictions
        2027-03-02 04:30 to 2027-03-02 05:30 (1h): drill
          Needed as deckhand: 3. Qualified and recorded as working: 0.
          Must have worked: Cy (declared rest)
          Even the whole crew would have left 1 place unfilled.

      Missing sheets
        None.

      Lowest rest in any window
        Seafarer  Limit                   Declared  Corrected  Result
        Cy        10h in 24h              10h       9h         FALLS SHORT
        Cy        6h in 24h, in 1 period  10h       4h30m      FALLS SHORT

      Shortfalls
        Cy, against 10h in 24h
          FALLS SHORT in the windows that start from 2027-03-01 04:31 to 2027-03-02 00:00
            Worst, from 2027-03-01 05:30: declared 10h, corrected 9h
        Cy, against 6h in 24h, in 1 period
          FALLS SHORT in the windows that start from 2027-03-01 04:31 to 2027-03-02 00:00
            Worst, from 2027-03-01 05:30: declared 10h, corrected 4h30m
            Rest periods at best: 4h30m, 4h30m
      """)
  })
}

test "a copy leaves out a group that its owner isn't in" {
  with_crew_of_four(() => {
    write_file(
      "ship/crew.csv",
      """
        name,roles,joined,left
        Ana,master; deckhand,,
        Bo,deckhand,,
        Cy,deckhand,,
        """,
    )
    write_file("ship/sheets.csv", sheets_for(["Ana", "Bo", "Cy"]))
    write_file("ship/log.csv", "start,end,event\n2027-03-02 02:00,2027-03-02 03:00,mooring\n")
    expect_copy("Ana", 1, """
      Period
        2027-03-01 00:00 to 2027-03-03 00:00 (48h)
        A shortfall that crosses either end may be missed. Overlap the periods that you check by 24h.

      Timeline
        2027-03-02 02:00  mooring  1h  too few recorded as working

      Contradictions
        2027-03-02 02:00 to 2027-03-02 03:00 (1h): mooring
          Needed as master or deckhand: 2. Qualified and recorded as working: 0.
          Must have worked: Ana (declared rest)

      Missing sheets
        None.

      Lowest rest in any window
        Seafarer  Limit       Declared  Corrected  Result
        Ana       10h in 24h  10h       9h         FALLS SHORT

      Shortfalls
        Ana, against 10h in 24h
          FALLS SHORT in the windows that start from 2027-03-01 02:01 to 2027-03-02 00:00
            Worst, from 2027-03-01 03:00: declared 10h, corrected 9h
      """)
  })
}

test "a copy has the whole crew's period, and only its owner's missing sheets" {
  with_crew_of_four(() => {
    write_file("ship/crew.csv", "name,roles,joined,left\nAna,master,,\nBo,deckhand,,\n")
    write_file(
      "ship/sheets.csv",
      """
        name,date,rest
        Ana,2027-03-01,00:00-10:00
        Ana,2027-03-02,00:00-10:00
        Bo,2027-03-02,00:00-11:00
        Bo,2027-03-03,01:00-12:00
        """,
    )
    write_file("ship/log.csv", "start,end,event\n2027-03-02 12:00,2027-03-02 13:00,clock change\n")
    expect_copy("Bo", 1, """
      Period
        2027-03-01 00:00 to 2027-03-04 00:00 (71h)
        A shortfall that crosses either end may be missed. Overlap the periods that you check by 24h.

      Timeline
        2027-03-02 12:00  clock put forward  1h  to 2027-03-02 13:00

      Contradictions
        None.

      Missing sheets
        Bo  2027-03-01 00:00 to 2027-03-02 00:00 (24h)

      Lowest rest in any window
        Seafarer  Limit       Declared  Corrected  Result
        Bo        10h in 24h  0h        0h to 11h  may fall short

      Shortfalls
        Bo, against 10h in 24h
          May fall short in the windows that start from 2027-03-01 00:00 to 2027-03-01 09:59
            Worst, from 2027-03-01 00:00: declared 0h, corrected 0h to 24h, with no sheet for 24h
      """)
  })
}

test "someone who wasn't aboard gets a copy that says so" {
  with_crew_of_four(() => {
    write_file(
      "ship/crew.csv",
      "name,roles,joined,left\nAna,master,,\nBo,deckhand,2027-03-06 00:00,\n",
    )
    write_file(
      "ship/sheets.csv",
      "name,date,rest\nAna,2027-03-01,00:00-08:00\nAna,2027-03-02,00:00-08:00\n",
    )
    write_file("ship/log.csv", "start,end,event\n")
    expect_copy("Bo", 0, """
      Period
        2027-03-01 00:00 to 2027-03-03 00:00 (48h)
        A shortfall that crosses either end may be missed. Overlap the periods that you check by 24h.

      Timeline
        None.

      Contradictions
        None.

      Missing sheets
        None.

      Lowest rest in any window
        Seafarer  Limit       Declared  Corrected  Result
        Bo        10h in 24h  -         -          not aboard

      Shortfalls
        None.
      """)
  })
}

test "a misspelled name gets no copy" {
  with_crew_of_four(() => {
    expect run_command("ship --seafarer 'Ana Cruise'")
      == CommandResult { exit_code: 2, stderr: "rest-check: \"Ana Cruise\" isn't in crew.csv\n" }
  })
}

test "someone else's bad row is refused as it is for the full report" {
  with_crew_of_four(() => {
    write_file("ship/sheets.csv", sheets_for(four_names) + "Dee Rao,2027-03-03,00:00-25:00\n")
    result = run_command("ship --seafarer '{each("Ana Cruz", "Ana Cruise")}'")
    expect result.exit_code == 2 and result.stdout == ""
    expect result.stderr.starts_with("rest-check: sheets.csv:10: ")
    expect result == run_command("ship")
  })
}
