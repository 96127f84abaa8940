#!/bin/sh
# The work has to go by the period, however few sheets it has and however far the log runs past it.
# This is ten years of 30 people, with as few sheets as are accepted, and a watch that runs on for
# centuries either side. It needs about 7 seconds of processor time.
set -e
. "$(dirname "$0")/ships.sh"

# A quarter is too long to go without a sheet, unless it begins with two of them.
write_ship lost '
  limit("24h", "10h"); limit("7d", "77h")
  need("watch", "master", 1)
  event("1027-01-01 00:00", "9999-12-31 00:00", "watch")
  person("Ana", "master")
  for (p = 1; p < 30; p++) person("p" p, "cook")
  for (year = 2027; year < 2037; year++) for (month = 1; month <= 12; month += 3)
    for (day = 1; day <= 2; day++) sheet("Ana", sprintf("%d-%02d-%02d", year, month, day), "none")'

run_within 60 lost
test "$code" = 1
expect_lines 2 '^  Ana .* FALLS SHORT$'
expect_lines 58 '^  p.* 0h to .* may fall short$'
