// Reads the agency's limits from limits.csv, and says which rest each one counts.
import unicode { name_key }
import ./notation { minutes_per_day, mistake, read_length }
import ./periods { PeriodCount, figure_of }
import ./rows { Row, bad_file, each_row }

// The review goes a minute at a time through a window. Only a typo makes one longer than this, and
// centuries wouldn't fit in memory.
const ten_years = 10 * 366 * minutes_per_day

// At least `rest` minutes of rest in any `window` minutes.
pub data Limit {
  window: Size,
  rest: Size,
  max_periods: PeriodCount? = none,  // Only this many of a window's rest periods count.
  shortest: Size? = none,            // A rest period that's shorter than this doesn't count.
} where 0 < rest <= window and 0 < (shortest else 1) <= window

// Whether all rest counts, however it's split.
pub fn Limit.is_plain(self) -> Bool { @max_periods is none and @shortest is none }

pub fn read(text: Str) -> List<Limit> {
  var limits = List<Limit>()
  optional = ["max_periods", "shortest"]
  each_row("limits.csv", text, ["window", "min_rest"], optional, row => {
    check_all_applied(row)
    (window, rest) = (read_length(row.cell("window")), read_length(row.cell("min_rest")))
    if rest > window { fail mistake("the rest is longer than its window") }
    if window > ten_years { fail mistake("the window is longer than ten years") }
    max_periods = read_max_periods(row.cell("max_periods"))
    shortest = read_shortest(row.cell("shortest"), window)
    limits.push_unique(Limit { window, rest, max_periods, shortest })
  })

  if limits.is_empty() { fail bad_file("limits.csv", "there are no rows") }
  limits
}

// A value under a misspelled heading would be a rule that's never checked.
fn check_all_applied(row: Row) {
  places = row.unread
    .filter(heading => name_key(heading) != "note")
    .map(heading => if heading.is_blank() { "a blank heading" } else { "\"{heading}\"" })
  if places.is_empty() { return }

  fail mistake(
    "nothing under {places.join(" or ")} would be applied. "
      + "The headings can be window, min_rest, max_periods, shortest and note"
  )
}

fn read_max_periods(text: Str) -> PeriodCount? {
  if text.is_empty() { return none }
  if text.to_int() is some(count) and count >= 1 { return count }
  fail mistake("\"{text}\" isn't a number of periods such as 1 or 2")
}

fn read_shortest(text: Str, window: Int) -> Size? {
  if text.is_empty() { return none }
  shortest = read_length(text)
  if shortest > window { fail mistake("the shortest rest is longer than its window") }
  shortest
}

// ## Which rest a limit counts

// A minute counts unless it's work, or is between two minutes of work that leave too short a rest.
pub spec fn Limit.counts(self, at: Int, rested: fn(Int) -> Bool) -> Bool {
  shortest = @shortest else 1
  every before in at - shortest..=at {
    every after in at..=before + shortest { rested(before) or rested(after) }
  }
}

// So a rest period counts exactly if its whole length is enough, wherever a window may cut it.
pub proof fn whole_length_decides(limit: Limit, start: Int, end: Int, rested: fn(Int) -> Bool) {
  require not rested(start - 1), not rested(end), every at in start..end { rested(at) }
  claim every at in start..end {
    limit.counts(at, rested) == (end - start >= (limit.shortest else 0))
  }
}

pub spec fn Limit.counted(self, start: Int, end: Int, rested: fn(Int) -> Bool) -> [Bool] {
  range_list(start, end).map(at => @counts(at, rested))
}

// A window's rest as this limit counts it, given which real minutes were rest.
pub spec fn Limit.figure(self, start: Int, rested: fn(Int) -> Bool) -> Int {
  figure_of(@counted(start, start + @window, rested), @max_periods else @window)
}

pub proof fn more_rest_is_no_worse(
  limit: Limit,
  start: Int,
  less: fn(Int) -> Bool,
  more: fn(Int) -> Bool,
) {
  require every at in start - limit.window..start + 2 * limit.window { not less(at) or more(at) }
  claim limit.figure(start, less) <= limit.figure(start, more)

  end = start + limit.window
  (a, b) = (limit.counted(start, end, less), limit.counted(start, end, more))
  prove every at in start..end { not limit.counts(at, less) or limit.counts(at, more) }
  prove periods.is_within(a, b)
  periods.moving_on(a, [], b, limit.max_periods else limit.window)
  prove a + [] == a and [] + b == b
}

// No figure is above the window's plain total, and a plain limit's is just that.
pub proof fn plain_total_is_the_most(limit: Limit, start: Int, rested: fn(Int) -> Bool) {
  claim limit.figure(start, rested) <= range_list(start, start + limit.window).count(rested)
  claim if limit.is_plain() {
    limit.figure(start, rested) == range_list(start, start + limit.window).count(rested)
  }

  end = start + limit.window
  periods.total_is_the_most(limit.counted(start, end, rested), limit.max_periods else limit.window)
}
