# Writes the rows of a ship's five files, in the folder `ship`. ships.sh runs this.

BEGIN {
  write("crew", "name,roles,joined,left")
  write("sheets", "name,date,rest")
  write("log", "start,end,event")
  write("needs", "operation,role,count")
  write("limits", "window,min_rest,max_periods,shortest")
}

function write(file, row) { print row > (ship "/" file ".csv") }

function person(name, roles) { write("crew", name "," roles ",,") }
function sheet(name, date, rest) { write("sheets", name "," date "," rest) }
function event(start, end, name) { write("log", start "," end "," name) }
function need(operation, role, count) { write("needs", operation "," role "," count) }

# The last two may be left out.
function limit(window, rest, max_periods, shortest) {
  write("limits", window "," rest "," max_periods "," shortest)
}

function time(minute) { return sprintf("%02d:%02d", minute / 60, minute % 60) }

# Returns a day's rest for someone who rests for 12 hours from this minute of each day.
function half_day_from(minute) {
  if (minute <= 720) return time(minute) "-" time(minute + 720)
  return "00:00-" time(minute - 720) ";" time(minute) "-24:00"
}

# Returns this day of 2027, where 1 January is 1. The parameters after the gap are its locals.
function date_of(day,    lengths, month) {
  split("31 28 31 30 31 30 31 31 30 31 30 31", lengths)
  for (month = 1; day > lengths[month]; month++) day -= lengths[month]
  return sprintf("2027-%02d-%02d", month, day)
}

function day_of_month(date) { return substr(date, 9) + 0 }
