#!/bin/sh
# Staffing has to stay quick when it's worked out afresh for every minute of a month. This liner has
# 1,500 people in 100 roles, whose sheets are kept to the minute, and a watch that never stops. It
# needs about 5 seconds of processor time.
set -e
. "$(dirname "$0")/ships.sh"

# Everyone rests for 12 hours a day, and the 15 people of a role take turns round the clock.
write_ship liner '
  limit("24h", "10h"); limit("7d", "77h")
  event("2027-01-01 00:00", "2027-01-31 24:00", "watch")
  for (role = 0; role < 100; role++) need("watch", "r" role, 1)
  for (p = 0; p < 1500; p++) {
    role = int(p / 15)
    person("p" p, "r" role)
    rest = half_day_from((p * 96 + role) % 1440)
    for (day = 1; day <= 31; day++) sheet("p" p, date_of(day), rest)
  }'

run_within 30 liner
test "$code" = 0
expect_lines 1 'watch  744h  covered$'
expect_lines 3000 ' met$'
