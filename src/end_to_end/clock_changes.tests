// Changes of the ship's clock, which never add or remove a minute of rest.
import server/scenarios
import ../main { run }
import ../ships { Ship }
import ./outputs { refusal }

with scenarios

test "a clock change that's logged twice, a minute apart, adds no rest" {
  ship = Ship {
    sheets: "Ana,2027-03-01,00:00-10:00\nAna,2027-03-02,00:00-08:00; 22:00-24:00",
    log: """
      2027-03-02 02:00,2027-03-02 01:00,clock change
      2027-03-02 02:01,2027-03-02 01:01,clock change
      """,
  }

  expect run(ship) == refusal(["log.csv:3: this clock change is already in the log"])
}
