// Reads the five files, and works out all that the report shows.
import unicode { name_key }
import ./contradictions { Contradiction }
import ./crew { Crew }
import ./logbook { Logbook }
import ./notation { mistake, read_length }
import ./periods { PeriodCount }
import ./review { Review }
import ./rolling { Limit }
import ./rows { Row, bad_file, each_row }
import ./spans { Span }

// The review goes a minute at a time through a window. Only a typo makes one longer than this, and
// centuries wouldn't fit in memory.
const ten_years = 10 * 366 * 24 * 60

// The text of each CSV file.
pub data Files { crew: Text, sheets: Text, log: Text, needs: Text, limits: Text }

pub data Audit {
  log: Logbook,
  crew: Crew,
  limits: List<Limit>,
  period: Span,  // from the first sheet to the last
  contradictions: List<Contradiction>,
  short_operations: Set<Size>,  // the positions in the log of those that had too few people
  reviews: List<Review>,        // There's one for each member of the crew.
}

pub fn Audit.of(files: Files) -> Audit {
  limits = read_limits(files.limits)
  log = logbook.read(files.needs, files.log)
  listed = crew.read(files.crew, files.sheets, log)
  found = contradictions.find(log, listed.members)
  reviews = review.review_all(listed.members, found, limits)
  period = review.period_of(listed.members)
  short_operations = Set.of(found.flat_map(each => each.operations))
  Audit { log, crew: listed, limits, period, contradictions: found, short_operations, reviews }
}

// Whether the sheets are complete, agree with the log and meet every limit.
pub fn Audit.is_clear(self) -> Bool {
  @contradictions.is_empty() and @reviews.all(each => {
    each.missing.is_empty() and each.limits.all(limit => limit.shortfalls.is_empty())
  })
}

fn read_limits(text: Str) -> List<Limit> {
  var limits = List<Limit>()
  optional = ["max_periods", "shortest"]
  each_row("limits.csv", text, ["window", "min_rest"], optional, row => {
    check_all_applied(row)
    (window, rest) = (read_length(row.cell("window")), read_length(row.cell("min_rest")))
    if rest > window { fail mistake("the rest is longer than its window") }
    if window > ten_years { fail mistake("the window is longer than ten years") }
    max_periods = read_max_periods(row.cell("max_periods"))
    shortest = read_shortest(row.cell("shortest"), window)
    limits.push_unique(Limit { window, rest, max_periods, shortest })
  })

  if limits.is_empty() { fail bad_file("limits.csv", "there are no rows") }
  limits
}

// A value under a misspelled heading would be a rule that's never checked.
fn check_all_applied(row: Row) {
  places = row.unread
    .filter(heading => name_key(heading) != "note")
    .map(heading => if heading.is_blank() { "a blank heading" } else { "\"{heading}\"" })
  if places.is_empty() { return }

  fail mistake(
    "nothing under {places.join(" or ")} would be applied. "
      + "The headings can be window, min_rest, max_periods, shortest and note"
  )
}

fn read_max_periods(text: Str) -> PeriodCount? {
  if text.is_empty() { return none }
  if text.to_int() is some(count) and count >= 1 { return count }
  fail mistake("\"{text}\" isn't a number of periods such as 1 or 2")
}

fn read_shortest(text: Str, window: Int) -> Size? {
  if text.is_empty() { return none }
  shortest = read_length(text)
  if shortest > window { fail mistake("the shortest rest is longer than its window") }
  shortest
}
