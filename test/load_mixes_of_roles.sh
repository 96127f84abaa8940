#!/bin/sh
# No mix of roles, places and operations may make a large ship slow to check. Each ship here has
# 1,500 people and two days of sheets that are kept to the minute, so the workers change every
# minute. It gets 6 seconds of processor time, and the slowest needs nearly 4. That takes the
# optimized build of `stet test --thorough --scripts`.
set -e
. "$(dirname "$0")/ships.sh"

voyage='
  limit("24h", "10h")
  for (role = 0; role < roles; role++) need("duty", "r" role, places / roles)
  for (day = 1; day <= 2; day++) event(date_of(day) " 00:00", date_of(day) " " time(hours * 60), "duty")
  for (p = 0; p < 1500; p++) {
    held = "r" p % roles
    if (mix == "linked") held = held ";r" (p + 1) % roles
    if (mix == "ranked") held = "r" p % (roles / 2) (p < 750 ? ";r" (roles / 2 + p % (roles / 2)) : "")
    person("p" p, held)
    for (day = 1; day <= 2; day++) sheet("p" p, date_of(day), half_day_from(p * 389 % 1440))
  }'

failures=0

# Everyone has one role, or the next as well, or the senior half also have a role of their own.
for mix in single linked ranked; do
  for roles in 2 100; do
    # These are places by hours a day. About 750 people are working at any time.
    for duty in 100x24 700x24 1200x1; do
      ship="$mix-$roles-$duty"
      write_ship "$ship" "mix = \"$mix\"; roles = $roles; places = ${duty%x*}; hours = ${duty#*x}" "$voyage"
      run_within 6 "$ship"
      if test "$code" -gt 1; then
        echo "$ship: out of time, or failed, with $code"
        failures=$((failures + 1))
      fi
    done
  done
done

test "$failures" = 0
