#!/bin/sh
# Runs the built program on a month of a liner: 1,500 people in 100 roles, whose sheets are kept to
# the minute, and a watch that never stops. It needs about 3 seconds of processor time.
set -e

mkdir liner
printf 'window,min_rest\n24h,10h\n7d,77h\n' > liner/limits.csv
printf 'start,end,event\n2027-01-01 00:00,2027-01-31 24:00,watch\n' > liner/log.csv
awk '
  function time(minute) { return sprintf("%02d:%02d", minute / 60, minute % 60) }
  BEGIN {
    crew = "liner/crew.csv"; sheets = "liner/sheets.csv"; needs = "liner/needs.csv"
    print "name,roles,joined,left" > crew
    print "name,date,rest" > sheets
    print "operation,role,count" > needs
    for (role = 0; role < 100; role++) printf "watch,r%d,1\n", role > needs

    # Everyone rests for 12 hours a day, and the 15 people of a role take turns round the clock.
    for (p = 0; p < 1500; p++) {
      printf "p%d,r%d,,\n", p, p / 15 > crew
      from = (p * 96 + int(p / 15)) % 1440
      rest = from <= 720 ? time(from) "-" time(from + 720) : "00:00-" time(from - 720) ";" time(from) "-24:00"
      for (day = 1; day <= 31; day++) printf "p%d,2027-01-%02d,%s\n", p, day, rest > sheets
    }
  }'

(ulimit -t 30 && exec "$PROGRAM" liner > out)
grep -q 'watch  744h  covered$' out
test "$(grep -c ' met$' out)" = 3000
