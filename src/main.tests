// Runs the real main on a simulated machine. The tests of each topic are in end_to_end/.
import server/scenarios { CommandResult, run_command, write_file }
import ./end_to_end/outputs { refusal }
import ./ships { Ship }

with scenarios

const example = embed "../example/"
const example_report: Str = embed "../test/example.out"

// Puts the ship's files in the folder "ship" of a new machine, and runs the command there.
pub fn run(ship: Ship, arguments: Str = "ship") -> CommandResult {
  files = ship.files()
  var result = CommandResult {}
  scenarios.run(main, autostart: false, () => {
    write_file("ship/crew.csv", files.crew)
    write_file("ship/sheets.csv", files.sheets)
    write_file("ship/log.csv", files.log)
    write_file("ship/needs.csv", files.needs)
    write_file("ship/limits.csv", files.limits)
    result = run_command(arguments)
  })

  result
}

test "the example" {
  scenarios.run(main, autostart: false, () => {
    for (name, bytes) in example { write_file("ship/{name}", bytes) }
    expect run_command("ship") == CommandResult { exit_code: 1, stdout: example_report }
  })
}

test "sheets that are in order exit with 0" {
  result = run(Ship {})
  expect result.exit_code == 0
  expect result.stdout.contains("Ana       10h in 24h  10h       10h        met\n")
}

test "input that can't be used exits with 2, and prints no report" {
  expect run(Ship { limits: "10h,24h\n24,10h" }) == refusal([
    "limits.csv:2: the rest is longer than its window",
    "limits.csv:3: \"24\" isn't a length in whole minutes such as 10h, 10h30m or 7d",
  ])

  expect run(Ship { limits: "" }) == refusal(["limits.csv: there are no rows"])
  expect run(Ship {}, "boat") == refusal(["\"boat/crew.csv\": no such file or folder"])
}
