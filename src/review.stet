// Corrects one person's sheet by the contradictions, and holds it against each limit.
part proofs/review

import ./contradictions { Contradiction }
import ./crew { Seafarer }
import ./evidence { Evidence, surely_rested, surely_worked }
import ./periods
import ./rolling { Limit, Minute, Totals, Verdict, are_totals_of, window_at }
import ./spans { Span, Spans, are_apart, bridges, covers }

// Each window that starts from `first_start` to `last_start` has this verdict.
pub data Shortfall {
  verdict: Verdict,
  first_start: Int,
  last_start: Int,
  worst_start: Int,
  worst: Totals,
  worst_periods: List<Int>? = none,  // This is none unless the limit has `max_periods`.
}

// The lowest of each total. They may come from different windows.
pub data Lowest { declared: Int, least: Int, most: Int }

pub data LimitReview {
  limit: Limit,
  lowest: Lowest? = none,  // This is none if the person has no window to review.
  shortfalls: List<Shortfall> = [],
}

pub data Review {
  missing: List<Span>,  // the time aboard that has no sheet
  limits: List<LimitReview>,
}

// Returns a review for each member, of the time from the first sheet to the last.
pub fn review_all(members: [Seafarer], found: [Contradiction], limits: [Limit]) -> List<Review> {
  period = period_of(members)
  var reviews = List<Review>()
  for person, seafarer in members {
    evidence = Evidence.on(person, found)
    reviews.push(Review {
      missing: missing_sheets(seafarer, period),
      limits: limits.map(limit => review_limit(Case { seafarer, evidence, limit, period })),
    })
  }

  reviews
}

spec fn has_any_sheet(members: [Seafarer], minute: Int) -> Bool {
  any seafarer in members { covers(seafarer.recorded.list, minute) }
}

pub fn period_of(members: [Seafarer]) -> Span {
  claim has_any_sheet(members, result.start) and has_any_sheet(members, result.end - 1)
  claim every minute: Int {
    if has_any_sheet(members, minute) { result.has(minute) }
  }

  Spans.of(members.flat_map(seafarer => seafarer.recorded.list)).extent()
    else panic("crew.read refuses a file with no sheets")
}

fn missing_sheets(seafarer: Seafarer, period: Span) -> List<Span> {
  claim every minute: Int {
    covers(result, minute)
      == (period.has(minute)
        and seafarer.is_aboard(minute)
        and not covers(seafarer.recorded.list, minute))
  }

  seafarer.aboard().within(period).flat_map(span => seafarer.recorded.holes(span))
}

// A window is counted three times: for the declared rest, and for the bottom and top of its range.
// The least takes only sure rest for rest, and the most takes everything but sure work.
type Basis = declared | least | most

// One person and one limit, in real minutes. A window goes by the minute at which it starts.
data Case { seafarer: read Seafarer, evidence: read Evidence, limit: Limit, period: Span }

spec fn Case.is_aboard(self, at: Int) -> Bool {
  @period.start <= at < @period.end and @seafarer.is_aboard(at)
}

spec fn Case.is_aboard_throughout(self, start: Int) -> Bool {
  every at in start..start + @limit.window { @is_aboard(at) }
}

// Work that's known only from the log may be taken in, as far as a window reaches from the period.
spec fn Case.is_known(self, at: Int, with_log: Bool) -> Bool {
  covers(@seafarer.recorded.list, at)
    or @is_aboard(at)
    or (with_log
      and covers(@evidence.must_have_worked.list, at)
      and @period.start - @limit.window <= at < @period.end + @limit.window)
}

// The minute is known, or is in a break that's shorter than the window.
spec fn Case.is_in_stretch(self, at: Int, with_log: Bool) -> Bool {
  any before: Int {
    any after: Int {
      before <= at <= after
        and after - before <= @limit.window
        and @is_known(before, with_log)
        and @is_known(after, with_log)
    }
  }
}

// The window lies inside a stretch, or is the first of one.
spec fn Case.fits_stretch(self, start: Int, with_log: Bool) -> Bool {
  @is_in_stretch(start, with_log)
    and (@is_in_stretch(start + @limit.window - 1, with_log)
      or not @is_in_stretch(start - 1, with_log))
}

// A window that only the log brings in counts just if it falls short.
spec fn Case.is_reviewed(self, start: Int) -> Bool {
  @fits_stretch(start, with_log: false)
    or (@fits_stretch(start, with_log: true) and @most(start) < @limit.rest)
}

spec fn Case.is_rest(self, at: Int, basis: Basis) -> Bool {
  match basis {
    :declared => covers(@seafarer.rest.list, at)
    :least => surely_rested(@seafarer, @evidence, at)
    :most => not (@is_known(at, with_log: true) and surely_worked(@seafarer, @evidence, at))
  }
}

spec fn Case.counts(self, at: Int, basis: Basis) -> Bool {
  @limit.counts(at, minute => @is_rest(minute, basis))
}

spec fn Case.figure(self, start: Int, basis: Basis) -> Int {
  opaque
  @limit.figure(start, minute => @is_rest(minute, basis))
}

spec fn Case.declared(self, start: Int) -> Int { @figure(start, :declared) }

spec fn Case.least(self, start: Int) -> Int { @figure(start, :least) }

spec fn Case.most(self, start: Int) -> Int { @figure(start, :most) }

// However each uncertain minute was really spent, the rest that the limit counts is within the
// range. A correction never puts the bottom above what was declared. If all rest counts, only time
// with no sheet can put the top above it.
pub proof fn range_holds_the_truth(case: Case, start: Int, rested: fn(Int) -> Bool) {
  require every at in start - case.limit.window..start + 2 * case.limit.window {
    rested(at) or not surely_rested(case.seafarer, case.evidence, at)
  }

  require every at in start - case.limit.window..start + 2 * case.limit.window {
    not (rested(at) and surely_worked(case.seafarer, case.evidence, at))
  }

  claim case.least(start) <= case.limit.figure(start, rested) <= case.most(start)
  claim case.least(start) <= case.declared(start)
  claim if case.limit.is_plain() {
    case.most(start) <= case.declared(start) + case.without_sheet(start)
  }

  rolling.more_rest_is_no_worse(case.limit, start, at => case.is_rest(at, :least), rested)
  rolling.more_rest_is_no_worse(case.limit, start, rested, at => case.is_rest(at, :most))
  rolling.more_rest_is_no_worse(
    case.limit,
    start,
    at => case.is_rest(at, :least),
    at => case.is_rest(at, :declared),
  )
  if case.limit.is_plain() {
    plain_figure(case, start, :declared)
    plain_figure(case, start, :most)
    only_lost_sheets_add_rest(case, start, start + case.limit.window)
  }
}

spec fn Case.without_sheet(self, start: Int) -> Int {
  @limit.window
    - range_list(start, start + @limit.window).count(at => covers(@seafarer.recorded.list, at))
}

spec fn Case.has_totals(self, start: Int, totals: Totals) -> Bool {
  totals.declared == @declared(start)
    and totals.least == @least(start)
    and totals.most == @most(start)
    and totals.without_sheet == @without_sheet(start)
}

// The window is in a shortfall if it may be under the limit, and has no total below the lowest.
spec fn Case.is_answered(self, start: Int, review: LimitReview) -> Bool {
  (@least(start) >= @limit.rest
      or any each in review.shortfalls { each.first_start <= start <= each.last_start })
    and review.lowest is some(lowest)
    and lowest.declared <= @declared(start)
    and lowest.least <= @least(start)
    and lowest.most <= @most(start)
}

// It's called certain exactly if even the most rest is too little, in each of its windows.
spec fn Case.is_true(self, shortfall: Shortfall) -> Bool {
  shortfall.first_start <= shortfall.worst_start <= shortfall.last_start
    and @has_totals(shortfall.worst_start, shortfall.worst)
    and every start in shortfall.first_start..=shortfall.last_start {
      @is_reviewed(start) and match shortfall.verdict {
        :falls_short => @most(start) < @limit.rest
        :may_fall_short => @least(start) < @limit.rest <= @most(start)
        :met => false
      }
    }
}

// A certain shortfall is reported in a window that overlaps this one.
spec fn Case.is_flagged(self, start: Int, review: LimitReview) -> Bool {
  any each in review.shortfalls {
    each.verdict == :falls_short
      and each.first_start - @limit.window < start < each.last_start + @limit.window
  }
}

// Each of the lowest totals is that of some window.
spec fn Case.attains(self, lowest: Lowest?) -> Bool {
  if lowest is some(low) {
    (any start: Int { @is_reviewed(start) and @declared(start) == low.declared })
      and (any start: Int { @is_reviewed(start) and @least(start) == low.least })
      and any start: Int { @is_reviewed(start) and @most(start) == low.most }
  }
}

spec fn Case.has_sheets_in_period(self) -> Bool {
  every at: Int {
    if covers(@seafarer.recorded.list, at) { @period.has(at) }
  }
}

fn review_limit(case: Case) -> LimitReview {
  proved require case.has_sheets_in_period()
  claim result.limit == case.limit
  claim every start: Int {
    if case.is_reviewed(start) { case.is_answered(start, result) }
  }

  claim every shortfall in result.shortfalls { case.is_true(shortfall) }
  claim case.attains(result.lowest)

  // Whichever sheets are lost, each window of the time aboard in the period is answered for, and
  // each minute of a shorter tour is in a window that is.
  claim every start: Int {
    if case.is_aboard_throughout(start) { case.is_answered(start, result) }
  }

  claim every at: Int {
    if case.is_aboard(at) {
      any start: Int {
        start <= at < start + case.limit.window and case.is_answered(start, result)
      }
    }
  }

  // A window is only put in doubt if it would be reviewed with an empty log.
  claim every shortfall in result.shortfalls {
    shortfall.verdict == :falls_short
      or every start in shortfall.first_start..=shortfall.last_start {
        case.fits_stretch(start, with_log: false)
      }
  }

  // Whichever windows are reviewed, nobody who is known to have worked too long is let off.
  claim every start: Int {
    if case.most(start) < case.limit.rest { case.is_flagged(start, result) }
  }

  (aboard, known) = (case.stretches(with_log: false), case.stretches(with_log: true))
  reviewed = case.reviewed_starts(aboard, known).list
  var review = LimitReview { limit: case.limit }
  for done, starts in reviewed {
    // Later windows never undo what was found in earlier ones.
    invariant every start: Int {
      if covers(reviewed[..done], start) { case.is_answered(start, review) }
    }

    prove case.is_reviewed(starts.start)
    review.add(starts.start, case.totals_from(starts), case)
  }

  prove every start: Int {
    if case.most(start) < case.limit.rest { case.is_flagged(start, review) }
  } by {
    overwork_is_flagged(case, known, review, start)
  }

  prove every at: Int {
    if case.is_aboard(at) {
      any start: Int {
        start <= at < start + case.limit.window and case.is_answered(start, review)
      }
    }
  } by {
    is_in_a_window(case, aboard, review, at)
  }

  review
}

// Work that's known only from the log counts as far as one window's length from the period.
fn Case.logged_work_bounds(self) -> Span {
  Span { start: @period.start - @limit.window, end: @period.end + @limit.window }
}

fn Case.stretches(self, with_log: Bool) -> List<Span> {
  proved require @has_sheets_in_period()
  claim are_stretches(self, result, with_log)

  var known = @seafarer.recorded.list + @seafarer.aboard().within(@period)
  if with_log {
    known.append(@evidence.must_have_worked.within(@logged_work_bounds()))
  }

  stretches = Spans.bridging(known, @limit.window).list
  proof bridging_gives_stretches(self, known, stretches, with_log)
  stretches
}

// Takes the stretches without the log's work, and those with it.
fn Case.reviewed_starts(self, aboard: [Span], known: [Span]) -> Spans {
  proved require @has_sheets_in_period()
  proved require are_stretches(self, aboard, with_log: false)
  proved require are_stretches(self, known, with_log: true)
  claim every start: Int { covers(result.list, start) == @is_reviewed(start) }

  usual = window_starts(aboard, @limit.window)
  further = window_starts(known, @limit.window).list.flat_map(starts => usual.holes(starts))
  prove every start: Int {
    covers(further, start)
      == (@fits_stretch(start, with_log: true) and not @fits_stretch(start, with_log: false))
  }

  var short = List<Span>()
  for done, starts in further {
    invariant every start: Int {
      covers(short, start) == (covers(further[..done], start) and @most(start) < @limit.rest)
    }

    prove covers(further, starts.start)
    prove covers(known, starts.start)
    short.append(@falling_short(starts))
  }

  Spans.of(usual.list + short)
}

fn window_starts(stretches: [Span], window: Size) -> Spans {
  claim every start: Int {
    covers(result.list, start) == starts_in(stretches, window, start)
  }

  Spans.of(stretches.map(each => Span { ..each, end: max(each.end - window, each.start) + 1 }))
}

// Returns those of these starts whose windows surely have too little rest.
fn Case.falling_short(self, starts: Span) -> List<Span> {
  proved require @has_sheets_in_period() and starts.start >= @period.start - @limit.window
  claim every start: Int {
    covers(result, start) == (starts.start <= start < starts.end and @most(start) < @limit.rest)
  }

  prove every start in starts.start..starts.end { @least(start) <= @most(start) } by {
    least_is_at_most(self, start)
  }

  rolling.shortfalls(@totals_from(starts), @limit)
    .filter(run => run.verdict == :falls_short)
    .map(run => Span { start: starts.start + run.first, end: starts.start + run.last + 1 })
}

// Returns the totals of the window at each of these starts, as the limit counts them.
fn Case.totals_from(self, starts: Span) -> List<Totals> {
  proved require @has_sheets_in_period() and starts.start >= @period.start - @limit.window
  claim result.size == starts.end - starts.start
  claim every at, totals in result { @has_totals(starts.start + at, totals) }

  var windows = @plain_totals_from(starts)
  if @limit.is_plain() {
    prove every at, totals in windows { @has_totals(starts.start + at, totals) } by {
      plain_totals_are_figures(self, starts.start + at, totals)
    }

    return windows
  }

  declared = @figures_from(starts, :declared)
  least = @figures_from(starts, :least)
  most = @figures_from(starts, :most)
  for at, edit totals in windows {
    totals = Totals { ..totals, declared: declared[at], least: least[at], most: most[at] }
  }

  windows
}

fn Case.figures_from(self, starts: Span, basis: Basis) -> List<Int> {
  proved require @has_sheets_in_period()
  claim result.size == starts.end - starts.start
  claim every at, figure in result { figure == @figure(starts.start + at, basis) }

  seen = Span { start: starts.start, end: starts.end - 1 + @limit.window }
  var counted = List.filled(seen.length(), true)
  mark(edit counted, seen, @uncounted(seen, basis), _ => false)

  // A window can't have more periods than minutes.
  periods.rolling_figures(counted, @limit.window, @limit.max_periods else @limit.window)
}

// Returns a window's rest periods: at best if it falls short, and otherwise at worst.
fn Case.periods_behind(self, verdict: Verdict, start: Int) -> List<Int>? {
  proved require @has_sheets_in_period()

  if @limit.max_periods is none { return none }
  window = Span { start, end: start + @limit.window }
  uncounted = @uncounted(window, if verdict == :falls_short { :most } else { :least })
  periods.lengths_in(window, uncounted.holes(window))
}

// Inside `bounds`, this has just the minutes that aren't rest or are in too short a rest.
fn Case.uncounted(self, bounds: Span, basis: Basis) -> Spans {
  proved require @has_sheets_in_period()
  claim every at in bounds.start..bounds.end { covers(result.list, at) != @counts(at, basis) }

  // A rest goes by its whole length, so this looks far enough out to tell whether it's too short.
  shortest = @limit.shortest else 1
  around = Span { start: bounds.start - shortest, end: bounds.end + shortest }
  unrested = @unrested(around, basis)
  prove every at in bounds.start..bounds.end {
    bridges(unrested, shortest, at) != @counts(at, basis)
  } by {
    short_rests_are_bridged(self, unrested, around, at, basis)
  }

  Spans.bridging(unrested, shortest)
}

// Returns the parts of `bounds` that aren't rest on this basis, in any order.
fn Case.unrested(self, bounds: Span, basis: Basis) -> List<Span> {
  proved require @has_sheets_in_period()
  claim every at: Int {
    covers(result, at) == (bounds.start <= at < bounds.end and not @is_rest(at, basis))
  }

  rest = @seafarer.rest
  named = @evidence.must_have_worked
  match basis {
    :declared => rest.holes(bounds)
    :least => rest.holes(bounds) + named.within(bounds) + @evidence.may_have_worked.within(bounds)
    :most => {
      near = bounds.overlap(@logged_work_bounds()) else return []
      @seafarer.recorded.within(near).flat_map(span => rest.holes(span)) + named.within(near)
    }
  }
}

// Returns the totals of all the rest in the window at each of these starts, however it's split.
fn Case.plain_totals_from(self, starts: Span) -> List<Totals> {
  proved require @has_sheets_in_period() and starts.start >= @period.start - @limit.window
  claim result.size == starts.end - starts.start
  claim every at, totals in result { @has_plain_totals(starts.start + at, totals) }

  // A long window may run far past the last minute that's known.
  later =
    @evidence.must_have_worked.within(Span { start: @period.end, end: @period.end + @limit.window })
  known_until = later.last()?.end else @period.end
  seen = Span { start: starts.start, end: min(starts.end - 1 + @limit.window, known_until) }
  minutes = minutes_in(seen, @seafarer, @evidence)
  windows = rolling.rolling_totals(minutes, @limit.window, starts.length())

  prove every at, totals in windows { @has_plain_totals(starts.start + at, totals) } by {
    totals_are_real(self, starts.start, minutes, at, totals)
  }

  windows
}

spec fn describes(minute: Minute, seafarer: Seafarer, evidence: Evidence, at: Int) -> Bool {
  minute.has_sheet == covers(seafarer.recorded.list, at)
    and minute.is_declared == covers(seafarer.rest.list, at)
    and minute.is_rest == surely_rested(seafarer, evidence, at)
    and minute.is_work == surely_worked(seafarer, evidence, at)
}

fn minutes_in(bounds: Span, seafarer: Seafarer, evidence: Evidence) -> List<Minute> {
  claim result.size == bounds.end - bounds.start
  claim every at, minute in result { describes(minute, seafarer, evidence, bounds.start + at) }

  var minutes = List.filled(bounds.length(), Minute.unrecorded)
  mark(edit minutes, bounds, seafarer.recorded, _ => :work)
  mark(edit minutes, bounds, seafarer.rest, _ => :rest)
  mark(edit minutes, bounds, evidence.may_have_worked, minute => minute.doubted())
  mark(edit minutes, bounds, evidence.must_have_worked, minute => minute.disproved())
  minutes
}

fn mark<T: Plain + Equal>(edit minutes: List<T>, bounds: Span, spans: Spans, change: fn(T) -> T) {
  require minutes.size == bounds.length()
  claim minutes.size == old minutes.size
  claim every at, was in old minutes {
    minutes[at] == if covers(spans.list, bounds.start + at) { change(was) } else { was }
  }

  parts = spans.within(bounds)
  for done, span in parts {
    invariant every i, was in old minutes {
      minutes[i] == if covers(parts[..done], bounds.start + i) { change(was) } else { was }
    }

    for at in span.start - bounds.start..span.end - bounds.start {
      minutes[at] = change(minutes[at])
    }
  }
}

// Takes in the windows that start at each minute from `start` on.
fn LimitReview.add(edit self, start: Int, windows: [Totals], case: Case) {
  proved require case.has_sheets_in_period() and @limit == case.limit and case.attains(@lowest)
  proved require every at, totals in windows {
    case.is_reviewed(start + at) and case.has_totals(start + at, totals)
  }

  proved require every shortfall in @shortfalls { case.is_true(shortfall) }
  claim case.attains(@lowest)
  claim @limit == case.limit and every shortfall in @shortfalls { case.is_true(shortfall) }
  claim every at: Int {
    if start <= at < start + windows.size or case.is_answered(at, old self) {
      case.is_answered(at, self)
    }
  }

  for done, totals in windows {
    invariant if old @lowest is some(was) {
      @lowest is some(now)
        and now.declared <= was.declared
        and now.least <= was.least
        and now.most <= was.most
    }

    invariant every each in windows[..done] {
      @lowest is some(now)
        and now.declared <= each.declared
        and now.least <= each.least
        and now.most <= each.most
    }

    lowest = @lowest
      else Lowest { declared: totals.declared, least: totals.least, most: totals.most }
    @lowest = Lowest {
      declared: min(lowest.declared, totals.declared),
      least: min(lowest.least, totals.least),
      most: min(lowest.most, totals.most),
    }
  }

  runs = rolling.shortfalls(windows, @limit)
  for done, run in runs {
    invariant @shortfalls.size == old @shortfalls.size + done
    invariant every i in 0..done {
      @shortfalls[old @shortfalls.size + i].first_start == start + runs[i].first
        and @shortfalls[old @shortfalls.size + i].last_start == start + runs[i].last
    }

    @shortfalls.push(Shortfall {
      verdict: run.verdict,
      first_start: start + run.first,
      last_start: start + run.last,
      worst_start: start + run.worst,
      worst: windows[run.worst],
      worst_periods: case.periods_behind(run.verdict, start + run.worst),
    })
  }
}
