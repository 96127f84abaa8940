#!/bin/sh
# Hundreds of gaps that a whole group could have covered mustn't get anyone named, on a year of a
# cargo ship or a month of a cruise ship. Then --seafarer has to cut one person's copy out of the
# cruise ship's report.
set -e
. "$(dirname "$0")/ships.sh"

# Everyone rests for 12 hours a day, the clock changes daily, and there are two drills a day.
voyage='
  limit("24h", "10h"); limit("7d", "77h")
  for (role = 0; role < 10; role++) need("drill", "r" role, per_role)
  for (p = 0; p < people; p++) person("p" p, "r" p % 10 ";r" (p + 1) % 10)
  for (day = 1; day <= days; day++) {
    date = date_of(day)
    event(date " 02:00", date (day_of_month(date) % 2 ? " 03:00" : " 01:00"), "clock change")
    event(date " 05:00", date " 08:00", "drill")
    event(date " 17:00", date " 20:00", "drill")
    for (p = 0; p < people; p++) sheet("p" p, date, half_day_from(18 * 60 + p % 60))
  }'

# check_ship FOLDER PEOPLE
check_ship() {
  run_within 60 "$1"
  test "$code" = 1

  # Anyone could have covered, so nobody is named, and each person's daily rest is in doubt.
  expect_lines 0 'Must have worked\|FALLS SHORT'
  expect_lines "$2" '10h in 24h .* may fall short$'
}

write_ship cargo 'people = 30; days = 365; per_role = 2' "$voyage"
check_ship cargo 30
write_ship cruise 'people = 1000; days = 31; per_role = 40' "$voyage"
check_ship cruise 1000
mv out full

# A copy has one person's rows of the full report, and only counts the others in their groups.
# The option comes first, so that the name mustn't be taken for the folder that may be read.
run_within 60 --seafarer P737 cruise
test "$code" = 1
test "$(grep -ow 'p[0-9][0-9]*' out | sort -u)" = p737
test "$(grep '^  p737 ' out | tr -s ' ')" = "$(grep '^  p737 ' full | tr -s ' ')"
expect_lines "$(grep -c 'p737 (' full)" 'p737 (declared rest) and [0-9,]* others$'
