import ./crew { crew_of, mistakes }

// Returns the hours of rest and the hours recorded.
fn hours(change: Str, sheets: Str) -> (Int, Int) {
  ana = crew_of("Ana,cook,,", sheets, change).members[0]
  (ana.rest.list.sum(span => span.length()) / 60, ana.recorded.list.sum(span => span.length()) / 60)
}

test hours {
  "", "Ana,2027-03-01,00:00-06:00; 20:00 - 24:00"                   => (10, 24)
  "", "ANA,2027-03-01,none"                                         => (0, 24)
  "2027-03-01 02:00,2027-03-01 03:00", "Ana,2027-03-01,00:00-06:00" => (5, 23)
  "2027-03-01 02:00,2027-03-01 01:00", "Ana,2027-03-01,00:00-06:00" => (7, 25)
  "2027-03-01 24:00,2027-03-01 23:00", "Ana,2027-03-01,20:00-24:00(2)" => (5, 25)
  "2027-03-01 24:00,2027-03-01 23:00", "Ana,2027-03-02,00:00-06:00" => (6, 24)
  "2027-03-01 24:00,2027-03-01 00:00", "Ana,2027-03-01,20:00(1)-06:00(2)" => (10, 48)
  "2027-03-02 01:00,2027-03-01 23:00", "Ana,2027-03-01,22:00-24:00(2)" => (3, 25)
}

test "mistakes in the sheets" {
  sheets = """
    Ana,2027-03-01,none
    Ana,2027-03-01,none
    Bo,2027-03-01,none
    Ana,2027-03-02,none
    Ana,2027-03-03,
    Ana,2027-03-04,22:00-06:00
    Ana,2027-03-05,00:00-06:00;05:00-07:00
    Ana,2027-03-06,00:00-06:00 08:00-09:00
    Ana,2027-03-10,none
    """
  expect mistakes("Ana,cook,,2027-03-09", sheets, "2027-03-01 24:00,2027-03-03 00:00") == [
    "sheets.csv:3: Ana already has a row for 2027-03-01",
    "sheets.csv:4: \"Bo\" isn't in crew.csv",
    "sheets.csv:5: the ship's clock skipped 2027-03-02",
    "sheets.csv:6: the rest is blank. Write \"none\" if there was none, or leave out the row if it isn't known",
    "sheets.csv:7: 22:00-06:00 has to end after it starts. A day's last period ends by 24:00",
    "sheets.csv:8: 05:00-07:00 overlaps another period",
    "sheets.csv:9: \"00:00-06:00 08:00-09:00\" isn't a period such as 00:00-06:00. Put a ; between periods",
    "sheets.csv:10: crew.csv says that Ana wasn't aboard on 2027-03-10",
  ]
}

test "the end of a day that's repeated isn't guessed" {
  expect mistakes(
    "Ana,cook,,",
    "Ana,2027-03-01,20:00(1)-24:00",
    "2027-03-01 24:00,2027-03-01 00:00",
  )
    == [
      "sheets.csv:2: the ship's clock reached 2027-03-01 24:00 more than once: add (1) to the time for the first, or (2) for the second",
    ]
}

test "the whole crew may be without sheets for 90 days of real time, and no longer" {
  ninety_days = "Ana,2027-01-01,none\nAna,2027-04-02,none"
  expect mistakes("Ana,cook,,", ninety_days).is_empty()
  expect mistakes("Ana,cook,,", ninety_days, "2027-02-01 02:00,2027-02-01 01:59").size == 1

  a_day_more = "Ana,2027-01-01,none\nAna,2027-04-03,none"
  expect mistakes("Ana,cook,,", a_day_more).size == 1
  expect mistakes("Ana,cook,,", a_day_more, "2027-02-01 24:00,2027-02-03 00:00").is_empty()
  expect mistakes("Ana,cook,,\nBo,cook,,", a_day_more + "\nBo,2027-02-01,none").is_empty()
}

test "each time with no sheets is listed, even if nobody was aboard" {
  sheets = "Ana,2028-01-01,none\nAna,2027-01-01,none\nAna,2029-01-01,none"
  advice = "which is more than 90 days. Check the dates"
  expect mistakes("Ana,cook,,2027-01-01 12:00\nAna,cook,2028-01-01,", sheets) == [
    "sheets.csv: nobody has a sheet from 2027-01-01 12:00 to 2028-01-01 00:00, {advice}",
    "sheets.csv: nobody has a sheet from 2028-01-02 00:00 to 2029-01-01 00:00, {advice}",
  ]
}
