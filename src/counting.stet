// Counts one person's rest in the windows of one limit.
part proofs/counting

import ./crew { Seafarer }
import ./evidence { Evidence, surely_rested, surely_worked }
import ./limits { Limit }
import ./periods
import ./rolling { Minute, Totals, Verdict, are_totals_of, window_at }
import ./spans { Span, Spans, bridges, covers }

// A window is counted three times: for the declared rest, and for the bottom and top of its range.
// For the least, only sure rest is rest. For the most, everything but sure work is.
pub type Basis = declared | least | most

// One person and one limit, in real minutes. A window goes by the minute at which it starts.
pub data Case { seafarer: read Seafarer, evidence: read Evidence, limit: Limit, period: Span }

pub spec fn Case.is_aboard(self, at: Int) -> Bool {
  @period.start <= at < @period.end and @seafarer.is_aboard(at)
}

pub spec fn Case.is_aboard_throughout(self, start: Int) -> Bool {
  every at in start..start + @limit.window { @is_aboard(at) }
}

// Work that's known only from the log may be taken in, as far as a window reaches from the period.
pub spec fn Case.is_known(self, at: Int, with_log: Bool) -> Bool {
  covers(@seafarer.recorded.list, at)
    or @is_aboard(at)
    or (with_log
      and covers(@evidence.must_have_worked.list, at)
      and @period.start - @limit.window <= at < @period.end + @limit.window)
}

pub spec fn Case.has_sheets_in_period(self) -> Bool {
  every at: Int {
    if covers(@seafarer.recorded.list, at) { @period.has(at) }
  }
}

spec fn Case.is_rest(self, at: Int, basis: Basis) -> Bool {
  match basis {
    :declared => covers(@seafarer.rest.list, at)
    :least => surely_rested(@seafarer, @evidence, at)
    :most => not (@is_known(at, with_log: true) and surely_worked(@seafarer, @evidence, at))
  }
}

pub spec fn Case.counts(self, at: Int, basis: Basis) -> Bool {
  @limit.counts(at, minute => @is_rest(minute, basis))
}

spec fn Case.figure(self, start: Int, basis: Basis) -> Int {
  opaque
  @limit.figure(start, minute => @is_rest(minute, basis))
}

pub spec fn Case.declared(self, start: Int) -> Int { @figure(start, :declared) }

pub spec fn Case.least(self, start: Int) -> Int { @figure(start, :least) }

pub spec fn Case.most(self, start: Int) -> Int { @figure(start, :most) }

// However each uncertain minute was really spent, the rest that the limit counts is within the
// range. A correction never puts the bottom above what was declared. If all rest counts, only time
// with no sheet can put the top above it.
pub proof fn range_holds_the_truth(case: Case, start: Int, rested: fn(Int) -> Bool) {
  require every at in start - case.limit.window..start + 2 * case.limit.window {
    rested(at) or not surely_rested(case.seafarer, case.evidence, at)
  }

  require every at in start - case.limit.window..start + 2 * case.limit.window {
    not (rested(at) and surely_worked(case.seafarer, case.evidence, at))
  }

  claim case.least(start) <= case.limit.figure(start, rested) <= case.most(start)
  claim case.least(start) <= case.declared(start)
  claim if case.limit.is_plain() {
    case.most(start) <= case.declared(start) + case.without_sheet(start)
  }

  limits.more_rest_is_no_worse(case.limit, start, at => case.is_rest(at, :least), rested)
  limits.more_rest_is_no_worse(case.limit, start, rested, at => case.is_rest(at, :most))
  limits.more_rest_is_no_worse(
    case.limit,
    start,
    at => case.is_rest(at, :least),
    at => case.is_rest(at, :declared),
  )
  if case.limit.is_plain() {
    plain_figure(case, start, :declared)
    plain_figure(case, start, :most)
    only_lost_sheets_add_rest(case, start, start + case.limit.window)
  }
}

spec fn Case.without_sheet(self, start: Int) -> Int {
  @limit.window
    - range_list(start, start + @limit.window).count(at => covers(@seafarer.recorded.list, at))
}

pub spec fn Case.has_totals(self, start: Int, totals: Totals) -> Bool {
  totals.declared == @declared(start)
    and totals.least == @least(start)
    and totals.most == @most(start)
    and totals.without_sheet == @without_sheet(start)
}

// Work that's known only from the log counts as far as one window's length from the period.
pub fn Case.logged_work_bounds(self) -> Span {
  Span { start: @period.start - @limit.window, end: @period.end + @limit.window }
}

// Returns the totals of the window at each of these starts, as the limit counts them.
//
// There are two ways to count. Going by rest periods is right for any limit, but takes a pass for
// each figure, through every minute of every window. If all rest counts, one pass of plain sums
// gives the same answer in less time, and can stop at the last minute that's known.
pub fn Case.totals_from(self, starts: Span) -> List<Totals> {
  proved require @has_sheets_in_period() and starts.start >= @period.start - @limit.window
  claim result.size == starts.end - starts.start
  claim every at, totals in result { @has_totals(starts.start + at, totals) }

  if @limit.is_plain() { @plain_totals_from(starts) } else { @split_totals_from(starts) }
}

// Returns all the minutes of the windows at these starts.
fn Case.spanned_by(self, starts: Span) -> Span {
  Span { start: starts.start, end: starts.end - 1 + @limit.window }
}

// Changes each of the minutes that's in `spans`. The list has one item for each minute of `bounds`.
fn mark<T: Plain + Equal>(edit minutes: List<T>, bounds: Span, spans: Spans, change: fn(T) -> T) {
  require minutes.size == bounds.length()
  claim minutes.size == old minutes.size
  claim every at, was in old minutes {
    minutes[at] == if covers(spans.list, bounds.start + at) { change(was) } else { was }
  }

  parts = spans.within(bounds)
  for done, span in parts {
    invariant every i, was in old minutes {
      minutes[i] == if covers(parts[..done], bounds.start + i) { change(was) } else { was }
    }

    for at in span.start - bounds.start..span.end - bounds.start {
      minutes[at] = change(minutes[at])
    }
  }
}

// ## Counting all rest, however it's split

fn Case.plain_totals_from(self, starts: Span) -> List<Totals> {
  proved require @limit.is_plain()
  proved require @has_sheets_in_period() and starts.start >= @period.start - @limit.window
  claim result.size == starts.end - starts.start
  claim every at, totals in result { @has_totals(starts.start + at, totals) }

  // A long window may run far past the last minute that's known.
  later =
    @evidence.must_have_worked.within(Span { start: @period.end, end: @period.end + @limit.window })
  known_until = later.last()?.end else @period.end
  seen = Span { start: starts.start, end: min(@spanned_by(starts).end, known_until) }
  minutes = minutes_in(seen, @seafarer, @evidence)
  windows = rolling.rolling_totals(minutes, @limit.window, starts.length())

  prove every at, totals in windows { @has_totals(starts.start + at, totals) } by {
    totals_are_real(self, starts.start, minutes, at, totals)
    plain_totals_are_figures(self, starts.start + at, totals)
  }

  windows
}

spec fn describes(minute: Minute, seafarer: Seafarer, evidence: Evidence, at: Int) -> Bool {
  minute.has_sheet == covers(seafarer.recorded.list, at)
    and minute.is_declared == covers(seafarer.rest.list, at)
    and minute.is_rest == surely_rested(seafarer, evidence, at)
    and minute.is_work == surely_worked(seafarer, evidence, at)
}

fn minutes_in(bounds: Span, seafarer: Seafarer, evidence: Evidence) -> List<Minute> {
  claim result.size == bounds.end - bounds.start
  claim every at, minute in result { describes(minute, seafarer, evidence, bounds.start + at) }

  var minutes = List.filled(bounds.length(), Minute.unrecorded)
  mark(edit minutes, bounds, seafarer.recorded, _ => :work)
  mark(edit minutes, bounds, seafarer.rest, _ => :rest)
  mark(edit minutes, bounds, evidence.may_have_worked, minute => minute.doubted())
  mark(edit minutes, bounds, evidence.must_have_worked, minute => minute.disproved())
  minutes
}

// ## Counting by rest periods

fn Case.split_totals_from(self, starts: Span) -> List<Totals> {
  proved require @has_sheets_in_period()
  claim result.size == starts.end - starts.start
  claim every at, totals in result { @has_totals(starts.start + at, totals) }

  declared = @figures_from(starts, :declared)
  least = @figures_from(starts, :least)
  most = @figures_from(starts, :most)
  with_sheet = @with_sheet_from(starts)
  List.filled_by(starts.length(), at => Totals {
    declared: declared[at],
    least: least[at],
    most: most[at],
    without_sheet: @limit.window - with_sheet[at],
  })
}

// Returns how many minutes have a sheet, in the window at each of these starts.
fn Case.with_sheet_from(self, starts: Span) -> List<Int> {
  claim result.size == starts.end - starts.start
  claim every at, count in result { @limit.window - count == @without_sheet(starts.start + at) }

  seen = @spanned_by(starts)
  var has_sheet = List.filled(seen.length(), false)
  mark(edit has_sheet, seen, @seafarer.recorded, _ => true)
  rolling.rolling_counts(has_sheet, @limit.window)
}

fn Case.figures_from(self, starts: Span, basis: Basis) -> List<Int> {
  proved require @has_sheets_in_period()
  claim result.size == starts.end - starts.start
  claim every at, figure in result { figure == @figure(starts.start + at, basis) }

  seen = @spanned_by(starts)
  var counted = List.filled(seen.length(), true)
  mark(edit counted, seen, @uncounted(seen, basis), _ => false)

  // A window can't have more periods than minutes.
  periods.rolling_figures(counted, @limit.window, @limit.max_periods else @limit.window)
}

// Returns a window's rest periods: at best if it falls short, and otherwise at worst.
pub fn Case.periods_behind(self, verdict: Verdict, start: Int) -> List<Int>? {
  proved require @has_sheets_in_period()

  if @limit.max_periods is none { return none }
  window = Span { start, end: start + @limit.window }
  uncounted = @uncounted(window, if verdict == :falls_short { :most } else { :least })
  periods.lengths_in(window, uncounted.holes(window))
}

// Inside `bounds`, this has just the minutes that aren't rest or are in too short a rest.
fn Case.uncounted(self, bounds: Span, basis: Basis) -> Spans {
  proved require @has_sheets_in_period()
  claim every at in bounds.start..bounds.end { covers(result.list, at) != @counts(at, basis) }

  // A rest goes by its whole length, so this looks far enough out to tell whether it's too short.
  shortest = @limit.shortest else 1
  around = Span { start: bounds.start - shortest, end: bounds.end + shortest }
  unrested = @unrested(around, basis)
  prove every at in bounds.start..bounds.end {
    bridges(unrested, shortest, at) != @counts(at, basis)
  } by {
    short_rests_are_bridged(self, unrested, around, at, basis)
  }

  Spans.bridging(unrested, shortest)
}

// Returns the parts of `bounds` that aren't rest on this basis, in any order.
fn Case.unrested(self, bounds: Span, basis: Basis) -> List<Span> {
  proved require @has_sheets_in_period()
  claim every at: Int {
    covers(result, at) == (bounds.start <= at < bounds.end and not @is_rest(at, basis))
  }

  rest = @seafarer.rest
  named = @evidence.must_have_worked
  match basis {
    :declared => rest.holes(bounds)
    :least => rest.holes(bounds) + named.within(bounds) + @evidence.may_have_worked.within(bounds)
    :most => {
      near = bounds.overlap(@logged_work_bounds()) else return []
      @seafarer.recorded.within(near).flat_map(span => rest.holes(span)) + named.within(near)
    }
  }
}
