part of review

// ## Why each minute aboard is in a window

proof fn is_in_a_window(case: Case, stretches: [Span], review: LimitReview, at: Int) {
  require are_stretches(case, stretches, with_log: false), case.is_aboard(at)
  require every start: Int {
    if is_reviewed(case, start) { is_answered(case, start, review) }
  }

  claim any start: Int {
    start <= at < start + case.limit.window and is_answered(case, start, review)
  }

  if stretches.first_where(each => each.start <= at < each.end) is some(stretch) {
    start = max(stretch.start, at - case.limit.window + 1)
    prove starts_in(stretches, case.limit.window, start)
  }
}

// ## Why no certain shortfall is lost
// A window that runs off a stretch holds no known work that the nearest one inside it doesn't.

proof fn overwork_is_flagged(case: Case, stretches: [Span], review: LimitReview, start: Int) {
  require are_stretches(case, stretches, with_log: true), case.most(start) < case.limit.rest
  require every at: Int {
    if is_reviewed(case, at) { is_answered(case, at, review) }
  }

  require every shortfall in review.shortfalls { is_true(case, shortfall) }
  require -(1 << 63) <= start < 1 << 63
  claim is_flagged(case, start, review)

  // What doesn't count is known work, or a rest between two minutes of it, shorter than a window.
  window = case.limit.window
  prove every at in start..start + window {
    if not case.counts(at, :most) { covers(stretches, at) }
  }

  if range_list(start, start + window).first_where(at => not case.counts(at, :most))
      is some(known) {
    if stretches.first_where(each => each.start <= known < each.end) is some(stretch) {
      inside = max(stretch.start, min(start, stretch.end - window))
      counting.no_more_inside(case, start, inside)
      counting.least_is_at_most(case, inside)
    }
  } else {
    counted = case.counted(start, start + window, :most)
    periods.unbroken_rest_counts(counted, case.limit.max_periods else window)
  }
}
