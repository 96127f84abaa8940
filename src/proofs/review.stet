part of review

// ## Why the windows that are cut from the stretches are the right ones

spec fn are_stretches(case: Case, stretches: [Span], with_log: Bool) -> Bool {
  are_apart(stretches, case.limit.window)
    and (every at: Int {
      if covers(stretches, at) { case.period.start - case.limit.window <= at }
    })
    and (every at: Int { covers(stretches, at) == is_in_stretch(case, at, with_log) })
    and (every at: Int {
      starts_in(stretches, case.limit.window, at) == fits_stretch(case, at, with_log)
    })
    and every at: Int {
      if case.is_known(at, with_log) { covers(stretches, at) }
    }
}

spec fn starts_in(stretches: [Span], window: Int, start: Int) -> Bool {
  any stretch in stretches {
    stretch.start <= start <= max(stretch.end - window, stretch.start)
  }
}

proof fn is_in_a_window(case: Case, stretches: [Span], review: LimitReview, at: Int) {
  require are_stretches(case, stretches, with_log: false), case.is_aboard(at)
  require every start: Int {
    if is_reviewed(case, start) { is_answered(case, start, review) }
  }

  claim any start: Int {
    start <= at < start + case.limit.window and is_answered(case, start, review)
  }

  if stretches.first_where(each => each.start <= at < each.end) is some(stretch) {
    start = max(stretch.start, at - case.limit.window + 1)
    prove starts_in(stretches, case.limit.window, start)
  }
}

proof fn bridging_gives_stretches(case: Case, known: [Span], stretches: [Span], with_log: Bool) {
  require every at: Int { covers(known, at) == case.is_known(at, with_log) }
  require every at: Int {
    covers(stretches, at) == bridges(known, case.limit.window, at)
  }

  require are_apart(stretches, case.limit.window), case.has_sheets_in_period()
  claim are_stretches(case, stretches, with_log)

  prove every at: Int {
    bridges(known, case.limit.window, at) == is_in_stretch(case, at, with_log)
  } by {
    prove every a in known {
      case.is_known(a.end - 1, with_log) and case.is_known(a.start, with_log)
    }
  }
}

// ## Why no certain shortfall is lost
// A window that runs off a stretch holds no known work that the nearest one inside it doesn't.

proof fn overwork_is_flagged(case: Case, stretches: [Span], review: LimitReview, start: Int) {
  require are_stretches(case, stretches, with_log: true), case.most(start) < case.limit.rest
  require every at: Int {
    if is_reviewed(case, at) { is_answered(case, at, review) }
  }

  require every shortfall in review.shortfalls { is_true(case, shortfall) }
  require -(1 << 63) <= start < 1 << 63
  claim is_flagged(case, start, review)

  // What doesn't count is known work, or a rest between two minutes of it, shorter than a window.
  window = case.limit.window
  prove every at in start..start + window {
    if not case.counts(at, :most) { covers(stretches, at) }
  }

  if range_list(start, start + window).first_where(at => not case.counts(at, :most))
      is some(known) {
    if stretches.first_where(each => each.start <= known < each.end) is some(stretch) {
      inside = max(stretch.start, min(start, stretch.end - window))
      counting.no_more_inside(case, start, inside)
      counting.least_is_at_most(case, inside)
    }
  } else {
    counted = case.counted(start, start + window, :most)
    periods.unbroken_rest_counts(counted, case.limit.max_periods else window)
  }
}
