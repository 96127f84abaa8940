#!/bin/sh
# No mix of roles, places and operations may make a large ship slow to check. Each ship here has
# 1,500 people and two days of sheets that are kept to the minute, so the workers change every
# minute. It gets 6 seconds of processor time, which is over four times what the slowest needs.
set -e

# Writes a folder for this many roles, way of holding them, places in all, and hours logged a day.
write_ship() {
  mkdir "$1"
  printf 'window,min_rest\n24h,10h\n' > "$1/limits.csv"
  awk -v ship="$1" -v roles="$2" -v tickets="$3" -v places="$4" -v hours="$5" '
    function time(minute) { return sprintf("%02d:%02d", minute / 60, minute % 60) }
    BEGIN {
      crew = ship "/crew.csv"; sheets = ship "/sheets.csv"; logbook = ship "/log.csv"; needs = ship "/needs.csv"
      print "name,roles,joined,left" > crew
      print "name,date,rest" > sheets
      print "start,end,event" > logbook
      print "operation,role,count" > needs
      for (role = 0; role < roles; role++) printf "duty,r%d,%d\n", role, places / roles > needs
      for (day = 1; day <= 2; day++) printf "2027-01-0%d 00:00,2027-01-0%d %s,duty\n", day, day, time(hours * 60) > logbook
      for (p = 0; p < 1500; p++) {
        held = "r" p % roles
        if (tickets == "linked") held = held ";r" (p + 1) % roles
        if (tickets == "ranked") held = p < 750 ? "r" p % (roles / 2) ";r" (roles / 2 + p % (roles / 2)) : "r" p % (roles / 2)
        printf "p%d,%s,,\n", p, held > crew
        from = p * 389 % 1440
        rest = from <= 720 ? time(from) "-" time(from + 720) : "00:00-" time(from - 720) ";" time(from) "-24:00"
        for (day = 1; day <= 2; day++) printf "p%d,2027-01-0%d,%s\n", p, day, rest > sheets
      }
    }'
}

failures=0

# Everyone has one role, or the next as well, or the senior half also have a role of their own.
for tickets in single linked ranked; do
  for roles in 2 100; do
    # These are places by hours a day. About 750 people are working at any time.
    for duty in 100x24 700x24 1200x1; do
      ship="$tickets-$roles-$duty"
      write_ship "$ship" "$roles" "$tickets" "${duty%x*}" "${duty#*x}"
      code=0
      (ulimit -t 6 && exec "$PROGRAM" "$ship" > out) || code=$?
      if test "$code" -gt 1; then
        echo "$ship: out of time, or failed, with $code"
        failures=$((failures + 1))
      fi
    done
  done
done

test "$failures" = 0
