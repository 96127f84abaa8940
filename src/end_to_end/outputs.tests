// Writes out all that the command should print, from the parts that a test is about. It calls none
// of the program's code.
import server/scenarios { CommandResult }

pub data Report {
  period: Text,
  overlap: Text = "24h",
  timeline: Text = "None.",
  contradictions: Text = "None.",
  missing_sheets: Text = "None.",
  lowest_rest: Text,
  shortfalls: Text = "None.",
  unneeded_roles: Text? = none,
}

// Returns the period of the first days of March. Give its hours if the clock was changed.
pub fn days(count: Int, hours: Int? = none) -> Text {
  "2027-03-01 00:00 to 2027-03-0{count + 1} 00:00 ({hours else (24 * count)}h)"
}

fn section(title: Str, body: Str) -> Text {
  "{title}\n" + body.lines().map(line => "  {line}\n").join("")
}

fn Report.text(self) -> Text {
  advice = "A shortfall that crosses either end may be missed. "
    + "Overlap the periods that you check by {@overlap}."
  var sections: List<Text> = [
    section("Period", "{@period}\n{advice}"),
    section("Timeline", @timeline),
    section("Contradictions", @contradictions),
    section("Missing sheets", @missing_sheets),
    section("Lowest rest in any window", @lowest_rest),
    section("Shortfalls", @shortfalls),
  ]
  if @unneeded_roles is some(roles) {
    sections.push(section("Roles that no operation needs", roles))
  }

  sections.join("\n")
}

pub fn all_clear(report: Report) -> CommandResult {
  CommandResult { exit_code: 0, stdout: report.text() }
}

pub fn findings(report: Report) -> CommandResult {
  CommandResult { exit_code: 1, stdout: report.text() }
}

pub fn refusal(messages: [Str]) -> CommandResult {
  stderr = messages.map(message => "rest-check: {message}\n").join("")
  CommandResult { exit_code: 2, stderr }
}

pub fn expect_finding(result: CommandResult, text: Str) {
  expect result.exit_code == 1
  expect result.stdout.contains(text)
}
