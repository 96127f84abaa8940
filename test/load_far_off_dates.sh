#!/bin/sh
# Runs the built program on ten years of 30 people, with as few sheets as it accepts, and a watch
# that runs on for centuries either side. It needs about 7 seconds of processor time.
set -e

mkdir ship
printf 'window,min_rest\n24h,10h\n7d,77h\n' > ship/limits.csv
printf 'operation,role,count\nwatch,master,1\n' > ship/needs.csv
printf 'start,end,event\n1027-01-01 00:00,9999-12-31 00:00,watch\n' > ship/log.csv
awk 'BEGIN {
  crew = "ship/crew.csv"; sheets = "ship/sheets.csv"
  print "name,roles,joined,left\nAna,master,," > crew
  for (p = 1; p < 30; p++) printf "p%d,cook,,\n", p > crew
  print "name,date,rest" > sheets

  # A quarter is too long to go without a sheet, unless it begins with two of them.
  for (year = 2027; year < 2037; year++) for (month = 1; month <= 12; month += 3)
    printf "Ana,%d-%02d-01,none\nAna,%d-%02d-02,none\n", year, month, year, month > sheets
}'

code=0
(ulimit -t 60 && exec "$PROGRAM" ship > out) || code=$?
test "$code" = 1
test "$(grep -c '^  Ana .* FALLS SHORT$' out)" = 2
test "$(grep -c '^  p.* 0h to .* may fall short$' out)" = 58
