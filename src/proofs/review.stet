// Why the windows that are cut from the stretches have the totals of real time.
part of review

spec fn are_stretches(case: Case, stretches: [Span], with_log: Bool) -> Bool {
  are_apart(stretches, case.limit.window)
    and (every at: Int {
      if covers(stretches, at) { case.period.start - case.limit.window <= at }
    })
    and (every at: Int { covers(stretches, at) == case.is_in_stretch(at, with_log) })
    and (every at: Int {
      starts_in(stretches, case.limit.window, at) == case.fits_stretch(at, with_log)
    })
    and every at: Int {
      if case.is_known(at, with_log) { covers(stretches, at) }
    }
}

spec fn starts_in(stretches: [Span], window: Int, start: Int) -> Bool {
  any stretch in stretches {
    stretch.start <= start <= max(stretch.end - window, stretch.start)
  }
}

proof fn is_in_a_window(case: Case, stretches: [Span], review: LimitReview, at: Int) {
  require are_stretches(case, stretches, with_log: false), case.is_aboard(at)
  require every start: Int {
    if case.is_reviewed(start) { case.is_answered(start, review) }
  }

  claim any start: Int {
    start <= at < start + case.limit.window and case.is_answered(start, review)
  }

  if stretches.first_where(each => each.start <= at < each.end) is some(stretch) {
    start = max(stretch.start, at - case.limit.window + 1)
    prove starts_in(stretches, case.limit.window, start)
  }
}

proof fn bridging_gives_stretches(case: Case, known: [Span], stretches: [Span], with_log: Bool) {
  require every at: Int { covers(known, at) == case.is_known(at, with_log) }
  require every at: Int {
    covers(stretches, at) == bridges(known, case.limit.window, at)
  }

  require are_apart(stretches, case.limit.window), case.has_sheets_in_period()
  claim are_stretches(case, stretches, with_log)

  prove every at: Int {
    bridges(known, case.limit.window, at) == case.is_in_stretch(at, with_log)
  } by {
    prove every a in known {
      case.is_known(a.end - 1, with_log) and case.is_known(a.start, with_log)
    }
  }
}

// A window's minutes are counted in the list, and any that are past its end count for nothing.
proof fn same_count(
  minutes: [Minute],
  start: Int,
  end: Int,
  f: fn(Minute) -> Bool,
  g: fn(Int) -> Bool,
) {
  require start + minutes.size <= end
  require every at, minute in minutes { f(minute) == g(start + at) }
  require every at in start + minutes.size..end { not g(at) }
  decreases end - start
  claim minutes.count(f) == range_list(start, end).count(g)

  if start + minutes.size < end {
    same_count(minutes, start, end - 1, f, g)
  } else if minutes.size > 0 {
    same_count(minutes[..minutes.size - 1], start, end - 1, f, g)
  }
}

proof fn totals_are_real(case: Case, first: Int, minutes: [Minute], offset: Int, totals: Totals) {
  require case.period.start - case.limit.window <= first
  require first + minutes.size <= case.period.end + case.limit.window
  require every at, minute in minutes {
    describes(minute, case.seafarer, case.evidence, first + at)
  }

  require every at in first + minutes.size..first + offset + case.limit.window {
    not case.is_known(at, with_log: true)
  }

  require 0 <= offset <= minutes.size
  require are_totals_of(totals, window_at(minutes, offset, case.limit.window), case.limit.window)
  claim case.has_totals(first + offset, totals)

  seen = window_at(minutes, offset, case.limit.window)
  start = first + offset
  end = start + case.limit.window
  same_count(
    seen,
    start,
    end,
    minute => minute.has_sheet,
    at => covers(case.seafarer.recorded.list, at),
  )
  same_count(
    seen,
    start,
    end,
    minute => minute.is_declared,
    at => covers(case.seafarer.rest.list, at),
  )
  same_count(
    seen,
    start,
    end,
    minute => minute.is_rest,
    at => surely_rested(case.seafarer, case.evidence, at),
  )
  same_count(
    seen,
    start,
    end,
    minute => minute.is_work,
    at => case.is_known(at, with_log: true) and surely_worked(case.seafarer, case.evidence, at),
  )
}

// ## Why no certain shortfall is lost
// A window that runs off a stretch holds no known work that the nearest one inside it doesn't.

proof fn count_splits(start: Int, middle: Int, end: Int, f: fn(Int) -> Bool) {
  require start <= middle <= end
  claim range_list(start, end).count(f)
    == range_list(start, middle).count(f) + range_list(middle, end).count(f)
}

proof fn no_fewer_inside(start: Int, inside: Int, window: Int, f: fn(Int) -> Bool) {
  require inside - window < start < inside + window
  require every at in start..start + window {
    if f(at) { inside <= at < inside + window }
  }

  claim range_list(start, start + window).count(f) <= range_list(inside, inside + window).count(f)

  from = max(start, inside)
  to = min(start, inside) + window
  count_splits(start, from, start + window, f)    // Each window has a part before the shared one,
  count_splits(inside, from, inside + window, f)  // which may be empty,
  count_splits(from, to, start + window, f)       // and a part after it,
  count_splits(from, to, inside + window, f)      // which may be empty too.
  prove range_list(start, from).count(f) == 0
  prove range_list(to, start + window).count(f) == 0
}

proof fn overwork_is_flagged(case: Case, stretches: [Span], review: LimitReview, start: Int) {
  require are_stretches(case, stretches, with_log: true), case.most(start) < case.limit.rest
  require every at: Int {
    if case.is_reviewed(at) { case.is_answered(at, review) }
  }

  require every shortfall in review.shortfalls { case.is_true(shortfall) }
  require -(1 << 63) <= start < 1 << 63
  claim case.is_flagged(start, review)

  window = case.limit.window
  if range_list(start, start + window).first_where(at => case.is_known(at, with_log: true))
      is some(known) {
    if stretches.first_where(each => each.start <= known < each.end) is some(stretch) {
      inside = max(stretch.start, min(start, stretch.end - window))

      no_fewer_inside(
        start,
        inside,
        window,
        at => case.is_known(at, with_log: true) and surely_worked(case.seafarer, case.evidence, at),
      )
      least_is_at_most(case, inside)
    }
  }
}

proof fn least_is_at_most(case: Case, start: Int) { claim case.least(start) <= case.most(start) }
