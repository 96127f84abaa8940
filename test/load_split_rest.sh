#!/bin/sh
# Limits that look at how rest is split have to stay quick, however many periods a window has. Each
# ship here is a year of 30 people. They need about 4 seconds of processor time in all.
set -e
. "$(dirname "$0")/ships.sh"

# Half of the people rest in two periods a day, and the others in twenty half-hours and a few
# minutes more. A drill each week puts some rest in doubt.
voyage='
  need("drill", "hand", 20)
  for (p = 0; p < 30; p++) person("p" p, "hand")
  for (day = 1; day <= 365; day++) {
    date = date_of(day)
    if (day_of_month(date) % 7 == 0) event(date " 04:45", date " 05:00", "drill")
    for (p = 0; p < 30; p++) {
      rest = p < 15 ? "01:00-09:00;14:00-18:00" : ""
      if (p >= 15) for (hour = 1; hour <= 20; hour++)
        rest = rest time(hour * 60) "-" time(hour * 60 + 30 + (p + day_of_month(date) + hour) % 10) ";"
      sheet("p" p, date, rest)
    }
  }'

# Takes a ship, and how many of its results fall short, may fall short and are met.
check_ship() {
  run_within 60 "$1"
  test "$code" = 1
  expect_lines "$2" ' FALLS SHORT$'
  expect_lines "$3" ' may fall short$'
  expect_lines "$4" ' met$'
}

write_ship usual 'limit("24h", "10h", 2); limit("24h", "6h", 1); limit("7d", "77h", "", "1h")' "$voyage"
check_ship usual 45 30 15

# A window with thousands of periods mustn't be sorted again each time that it moves.
write_ship long 'limit("180d", "1800h", 2000); limit("180d", "1800h", "", "10m")' "$voyage"
check_ship long 15 0 45
