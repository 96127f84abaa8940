#!/bin/sh
# Runs the built program on a year of 30 people, against limits that look at how rest is split.
# It needs about 3 seconds of processor time.
set -e

# Writes a folder with these limits. Half of the people rest in two periods a day, and the others in
# twenty half-hours and a few minutes more. A drill each week puts some rest in doubt.
write_ship() {
  mkdir "$1"
  printf 'window,min_rest,max_periods,shortest\n%b' "$2" > "$1/limits.csv"
  printf 'operation,role,count\ndrill,hand,20\n' > "$1/needs.csv"
  awk -v ship="$1" 'BEGIN {
    crew = ship "/crew.csv"; sheets = ship "/sheets.csv"; logbook = ship "/log.csv"
    print "name,roles,joined,left" > crew
    print "name,date,rest" > sheets
    print "start,end,event" > logbook
    for (p = 0; p < 30; p++) printf "p%d,hand,,\n", p > crew
    split("31 28 31 30 31 30 31 31 30 31 30 31", days)
    for (month = 1; month <= 12; month++) for (day = 1; day <= days[month]; day++) {
      date = sprintf("2027-%02d-%02d", month, day)
      if (day % 7 == 0) printf "%s 04:45,%s 05:00,drill\n", date, date > logbook
      for (p = 0; p < 30; p++) {
        rest = p < 15 ? "01:00-09:00;14:00-18:00" : ""
        if (p >= 15) for (hour = 1; hour <= 20; hour++)
          rest = rest sprintf("%02d:00-%02d:%02d;", hour, hour, 30 + (p + day + hour) % 10)
        printf "p%d,%s,%s\n", p, date, rest > sheets
      }
    }
  }'
}

# Takes a ship, and how many of its results fall short, may fall short and are met.
check_ship() {
  code=0
  (ulimit -t 60 && exec "$PROGRAM" "$1" > out) || code=$?
  test "$code" = 1
  test "$(grep -c ' FALLS SHORT$' out)" = "$2"
  test "$(grep -c ' may fall short$' out)" = "$3"
  test "$(grep -c ' met$' out)" = "$4"
}

write_ship usual '24h,10h,2,\n24h,6h,1,\n7d,77h,,1h\n'
check_ship usual 45 30 15

# A window with thousands of periods mustn't be sorted again each time that it moves.
write_ship long '180d,1800h,2000,\n180d,1800h,,10m\n'
check_ship long 15 0 45
