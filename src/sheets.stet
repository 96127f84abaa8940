// Reads sheets.csv, which has the rest that each member of the crew declared.
import time
import unicode { name_key }
import ./clock { ShipClock }
import ./crew { Seafarer, is_within }
import ./notation { minute_text, minutes_per_day, mistake, read_date, read_time_on, spans_of_day }
import ./roster { Person }
import ./rows { BadInput, Row, bad_file, each_row }
import ./spans { Span, Spans, covers }

// A longer time in which nobody has a sheet is taken for a mistyped date, and not for lost days.
const longest_hole_days = 90

// What one row of a sheet says.
type Day { recorded: List<Span>, rest: List<Span> }
  claim is_within(@rest, @recorded)

pub spec fn has_any_sheet(members: [Seafarer], minute: Int) -> Bool {
  any seafarer in members { covers(seafarer.recorded.list, minute) }
}

// Gives each member their sheets. Returns the period, which runs from the first sheet to the last.
pub fn read(text: Str, edit members: List<Seafarer>, clock: ShipClock) -> Span {
  claim if succeeds {
    has_any_sheet(members, result.start) and has_any_sheet(members, result.end - 1)
  }

  claim if succeeds {
    every minute: Int {
      if has_any_sheet(members, minute) { result.has(minute) }
    }
  }

  for person, days in read_days(text, members, clock) {
    give_days(edit members[person], days.values())
  }

  recorded = Spans.of(members.flat_map(seafarer => seafarer.recorded.list))
  period = recorded.extent() else fail bad_file("sheets.csv", "there are no rows")
  check_holes(recorded.holes(period), clock)
  period
}

fn give_days(edit seafarer: Seafarer, days: [Day]) {
  seafarer.set_sheets(days.flat_map(day => day.recorded), days.flat_map(day => day.rest))
}

fn read_days(text: Str, members: [Seafarer], clock: ShipClock) -> Map<Person, Map<time.Date, Day>> {
  var person_by_name = Map<Text, Person>(), sheets = Map<Person, Map<time.Date, Day>>()
  for person, seafarer in members { person_by_name[name_key(seafarer.name)] = person }

  each_row("sheets.csv", text, ["name", "date", "rest"], row => {
    name = row.filled_cell("name")
    person = person_by_name.get(name_key(name)) else fail mistake("\"{name}\" isn't in crew.csv")
    date = read_date(row.cell("date"))
    edit days = sheets.get_or_insert(person, Map())
    if days.has(date) { fail mistake("{name} already has a row for {date}") }
    days[date] = read_day(row, date, members[person], clock)
  })

  sheets
}

fn read_day(row: Row, date: time.Date, seafarer: Seafarer, clock: ShipClock) -> Day {
  day = spans_of_day(clock, date)
  aboard = seafarer.aboard()
  recorded = day.flat_map(part => aboard.within(part))
  if recorded.is_empty() {
    fail mistake("crew.csv says that {seafarer.name} wasn't aboard on {date}")
  }

  // A clock that's put back over midnight splits a day, and the part between is another row's.
  rest = Spans.of(read_rest(row, date, day, clock))
  Day { recorded, rest: recorded.flat_map(part => rest.within(part)) }
}

fn read_rest(row: Row, date: time.Date, day: [Span], clock: ShipClock) -> List<Span> {
  items = row.items("rest")
  if items.is_empty() {
    fail mistake(
      "the rest is blank. Write \"none\" if there was none, or leave out the row if it isn't known"
    )
  }

  if items is [only] and name_key(only) == "none" { return [] }

  var periods = List<Span>()
  for item in items {
    [from, to] = item.split('-').list()
      else fail mistake("\"{item}\" isn't a period such as 00:00-06:00. Put a ; between periods")
    start = read_time_on(date, from.trim()).minute(clock, day)
    end = read_time_on(date, to.trim()).minute(clock, day)
    period = Span.between(start, end)
      else fail mistake("{item} has to end after it starts. A day's last period ends by 24:00")
    if periods.any(other => other.overlap(period) is not none) {
      fail mistake("{item} overlaps another period")
    }

    periods.push(period)
  }

  periods
}

// Takes the parts of the period in which nobody has a sheet.
fn check_holes(holes: [Span], clock: ShipClock) {
  too_long = holes.filter(hole => hole.length() > longest_hole_days * minutes_per_day)
  messages = too_long.map(hole => {
    (from, to) = (minute_text(clock, hole.start), minute_text(clock, hole.end))
    "sheets.csv: nobody has a sheet from {from} to {to}, "
      + "which is more than {longest_hole_days} days. Check the dates"
  })

  if not messages.is_empty() { fail BadInput { messages } }
}
