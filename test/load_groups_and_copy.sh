#!/bin/sh
# Runs the built program on a year of a cargo ship, and on a month of a cruise ship.
set -e

# Writes a folder for this many people, months and people per role.
# Everyone rests for 12 hours a day, the clock changes daily, and there are two operations a day.
write_ship() {
  mkdir "$1"
  printf 'window,min_rest\n24h,10h\n7d,77h\n' > "$1/limits.csv"
  awk -v ship="$1" -v people="$2" -v months="$3" -v count="$4" 'BEGIN {
    crew = ship "/crew.csv"; sheets = ship "/sheets.csv"; logbook = ship "/log.csv"; needs = ship "/needs.csv"
    print "name,roles,joined,left" > crew
    print "name,date,rest" > sheets
    print "start,end,event" > logbook
    print "operation,role,count" > needs
    for (role = 0; role < 10; role++) printf "drill,r%d,%d\n", role, count > needs
    for (p = 0; p < people; p++) printf "p%d,r%d;r%d,,\n", p, p % 10, (p + 1) % 10 > crew
    split("31 28 31 30 31 30 31 31 30 31 30 31", days)
    for (month = 1; month <= months; month++) for (day = 1; day <= days[month]; day++) {
      date = sprintf("2027-%02d-%02d", month, day)
      printf "%s 02:00,%s %s,clock change\n", date, date, (day % 2 ? "03:00" : "01:00") > logbook
      printf "%s 05:00,%s 08:00,drill\n%s 17:00,%s 20:00,drill\n", date, date, date, date > logbook
      for (p = 0; p < people; p++)
        printf "p%d,%s,00:00-06:%02d;18:%02d-24:00\n", p, date, p % 60, p % 60 > sheets
    }
  }'
}

check_ship() {
  code=0
  "$PROGRAM" "$1" > "$1.out" || code=$?
  test "$code" = 1

  # Anyone could have covered, so nobody is named, and each person's daily rest is in doubt.
  test "$(grep -c 'Must have worked\|FALLS SHORT' "$1.out")" = 0
  test "$(grep -c '10h in 24h .* may fall short$' "$1.out")" = "$2"
}

write_ship cargo 30 12 2
check_ship cargo 30
write_ship cruise 1000 1 40
check_ship cruise 1000

# A copy has one person's rows of the full report, and only counts the others in their groups.
# The option comes first, so that the name mustn't be taken for the folder that may be read.
code=0
"$PROGRAM" --seafarer P737 cruise > copy.out || code=$?
test "$code" = 1
test "$(grep -ow 'p[0-9][0-9]*' copy.out | sort -u)" = p737
test "$(grep '^  p737 ' copy.out | tr -s ' ')" = "$(grep '^  p737 ' cruise.out | tr -s ' ')"
test "$(grep -c 'p737 (declared rest) and [0-9,]* others$' copy.out)" = "$(grep -c 'p737 (' cruise.out)"
