part of counting

// ## Why a plain limit's totals are those of real time

// A window's minutes are counted in the list, and any that are past its end count for nothing.
proof fn same_count(
  minutes: [Minute],
  start: Int,
  end: Int,
  f: fn(Minute) -> Bool,
  g: fn(Int) -> Bool,
) {
  require start + minutes.size <= end
  require every at, minute in minutes { f(minute) == g(start + at) }
  require every at in start + minutes.size..end { not g(at) }
  decreases end - start
  claim minutes.count(f) == range_list(start, end).count(g)

  if start + minutes.size < end {
    same_count(minutes, start, end - 1, f, g)
  } else if minutes.size > 0 {
    same_count(minutes[..minutes.size - 1], start, end - 1, f, g)
  }
}

spec fn Case.has_plain_totals(self, start: Int, totals: Totals) -> Bool {
  window = range_list(start, start + @limit.window)
  totals.declared == window.count(at => covers(@seafarer.rest.list, at))
    and totals.least == window.count(at => surely_rested(@seafarer, @evidence, at))
    and totals.most
      == @limit.window - window.count(
        at => @is_known(at, with_log: true) and surely_worked(@seafarer, @evidence, at)
      )
    and totals.without_sheet == @without_sheet(start)
}

proof fn totals_are_real(case: Case, first: Int, minutes: [Minute], offset: Int, totals: Totals) {
  require case.period.start - case.limit.window <= first
  require first + minutes.size <= case.period.end + case.limit.window
  require every at, minute in minutes {
    describes(minute, case.seafarer, case.evidence, first + at)
  }

  require every at in first + minutes.size..first + offset + case.limit.window {
    not case.is_known(at, with_log: true)
  }

  require 0 <= offset <= minutes.size
  require are_totals_of(totals, window_at(minutes, offset, case.limit.window), case.limit.window)
  claim case.has_plain_totals(first + offset, totals)

  seen = window_at(minutes, offset, case.limit.window)
  start = first + offset
  end = start + case.limit.window
  same_count(
    seen,
    start,
    end,
    minute => minute.has_sheet,
    at => covers(case.seafarer.recorded.list, at),
  )
  same_count(
    seen,
    start,
    end,
    minute => minute.is_declared,
    at => covers(case.seafarer.rest.list, at),
  )
  same_count(
    seen,
    start,
    end,
    minute => minute.is_rest,
    at => surely_rested(case.seafarer, case.evidence, at),
  )
  same_count(
    seen,
    start,
    end,
    minute => minute.is_work,
    at => case.is_known(at, with_log: true) and surely_worked(case.seafarer, case.evidence, at),
  )
}

proof fn plain_totals_are_figures(case: Case, start: Int, totals: Totals) {
  require case.limit.is_plain(), case.has_plain_totals(start, totals)
  claim case.has_totals(start, totals)

  window = range_list(start, start + case.limit.window)
  plain_figure(case, start, :declared)
  plain_figure(case, start, :least)
  plain_figure(case, start, :most)
  prove totals.declared == window.count(at => case.is_rest(at, :declared))
  prove totals.least == window.count(at => case.is_rest(at, :least))
  prove totals.most == window.count(at => case.is_rest(at, :most))
}

proof fn plain_figure(case: Case, start: Int, basis: Basis) {
  require case.limit.is_plain()
  claim case.figure(start, basis)
    == range_list(start, start + case.limit.window).count(at => case.is_rest(at, basis))

  limits.plain_total_is_the_most(case.limit, start, at => case.is_rest(at, basis))
}

proof fn only_lost_sheets_add_rest(case: Case, start: Int, end: Int) {
  require start <= end
  decreases end - start
  claim range_list(start, end).count(at => case.is_rest(at, :most))
      + range_list(start, end).count(at => covers(case.seafarer.recorded.list, at))
    <= range_list(start, end).count(at => case.is_rest(at, :declared)) + end - start

  if start < end { only_lost_sheets_add_rest(case, start, end - 1) }
}

// ## Why the figures of a limit that isn't plain are those of real time

pub spec fn Case.counted(self, start: Int, end: Int, basis: Basis) -> [Bool] {
  claim result.size == max(end - start, 0)
  claim every at, is_counted in result { is_counted == @counts(start + at, basis) }

  @limit.counted(start, end, at => @is_rest(at, basis))
}

proof fn figure_is_real(case: Case, start: Int, counted: [Bool], basis: Basis) {
  require counted.size == case.limit.window
  require every at, is_counted in counted { is_counted == case.counts(start + at, basis) }
  claim periods.figure_of(counted, case.limit.max_periods else case.limit.window)
    == case.figure(start, basis)
}

proof fn short_rests_are_bridged(
  case: Case,
  unrested: [Span],
  around: Span,
  at: Int,
  basis: Basis,
) {
  require around.start + (case.limit.shortest else 1)
    <= at
    < around.end - (case.limit.shortest else 1)
  require every minute: Int {
    covers(unrested, minute)
      == (around.start <= minute < around.end and not case.is_rest(minute, basis))
  }

  claim bridges(unrested, case.limit.shortest else 1, at) != case.counts(at, basis)

  shortest = case.limit.shortest else 1
  prove every a in unrested {
    every b in unrested {
      if a.start <= at < b.end and b.start - a.end < shortest { not case.counts(at, basis) }
    }
  } by {
    prove covers(unrested, min(at, a.end - 1)) or at < a.start
    prove covers(unrested, max(at, b.start)) or at >= b.end
  }
}

// ## How figures compare

// A window has no more rest than another if it holds all of that one's minutes that don't count.
pub proof fn no_more_inside(case: Case, start: Int, inside: Int) {
  require inside - case.limit.window < start < inside + case.limit.window
  require every at in start..start + case.limit.window {
    case.counts(at, :most) or inside <= at < inside + case.limit.window
  }

  claim case.most(inside) <= case.most(start)

  // The two windows share a part, and each has one of its own.
  (first, second) = (min(start, inside), max(start, inside))
  window = case.limit.window
  passed = case.counted(first, second, :most)
  kept = case.counted(second, first + window, :most)
  added = case.counted(first + window, second + window, :most)

  periods.moving_on(passed, kept, added, case.limit.max_periods else window)
  figure_is_real(case, first, passed + kept, :most)
  figure_is_real(case, second, kept + added, :most)
}

pub proof fn least_is_at_most(case: Case, start: Int) {
  claim case.least(start) <= case.most(start)

  limits.more_rest_is_no_worse(
    case.limit,
    start,
    at => case.is_rest(at, :least),
    at => case.is_rest(at, :most),
  )
}
