// Collects each person's missing sheets, lowest rest and shortfalls. windows.stet chooses which
// windows to look at, and counting.stet counts their rest.
part proofs/review

import ./contradictions { Contradiction }
import ./counting { Case }
import ./crew { Seafarer }
import ./evidence { Evidence }
import ./limits { Limit }
import ./periods
import ./rolling { Totals, Verdict }
import ./sheets { has_any_sheet }
import ./spans { Span, covers }
import ./windows {
  are_stretches, fits_stretch, is_reviewed, reviewed_starts, starts_in, stretches_of,
}

// Each window that starts from `first_start` to `last_start` has this verdict.
pub data Shortfall {
  verdict: Verdict,
  first_start: Int,
  last_start: Int,
  worst_start: Int,
  worst: Totals,
  worst_periods: List<Int>? = none,  // This is none unless the limit has `max_periods`.
}

// The lowest of each total. They may come from different windows.
pub data Lowest { declared: Int, least: Int, most: Int }

pub data LimitReview {
  limit: Limit,
  lowest: Lowest? = none,  // This is none if the person has no window to review.
  shortfalls: List<Shortfall> = [],
}

pub data Review {
  missing: List<Span>,  // the time aboard that has no sheet
  limits: List<LimitReview>,
}

// Returns a review for each member.
pub fn review_all(
  members: [Seafarer],
  period: Span,
  found: [Contradiction],
  limits: [Limit],
) -> List<Review> {
  proved require every minute: Int {
    if has_any_sheet(members, minute) { period.has(minute) }
  }

  var reviews = List<Review>()
  for person, seafarer in members {
    evidence = Evidence.on(person, found)
    reviews.push(Review {
      missing: missing_sheets(seafarer, period),
      limits: limits.map(limit => review_limit(Case { seafarer, evidence, limit, period })),
    })
  }

  reviews
}

fn missing_sheets(seafarer: Seafarer, period: Span) -> List<Span> {
  claim every minute: Int {
    covers(result, minute)
      == (period.has(minute)
        and seafarer.is_aboard(minute)
        and not covers(seafarer.recorded.list, minute))
  }

  seafarer.aboard().within(period).flat_map(span => seafarer.recorded.holes(span))
}

// The window is in a shortfall if it may be under the limit, and has no total below the lowest.
spec fn is_answered(case: Case, start: Int, review: LimitReview) -> Bool {
  (case.least(start) >= case.limit.rest
      or any each in review.shortfalls { each.first_start <= start <= each.last_start })
    and review.lowest is some(lowest)
    and lowest.declared <= case.declared(start)
    and lowest.least <= case.least(start)
    and lowest.most <= case.most(start)
}

// It's called certain exactly if even the most rest is too little, in each of its windows.
spec fn is_true(case: Case, shortfall: Shortfall) -> Bool {
  shortfall.first_start <= shortfall.worst_start <= shortfall.last_start
    and case.has_totals(shortfall.worst_start, shortfall.worst)
    and every start in shortfall.first_start..=shortfall.last_start {
      is_reviewed(case, start) and match shortfall.verdict {
        :falls_short => case.most(start) < case.limit.rest
        :may_fall_short => case.least(start) < case.limit.rest <= case.most(start)
        :met => false
      }
    }
}

// A certain shortfall is reported in a window that overlaps this one.
spec fn is_flagged(case: Case, start: Int, review: LimitReview) -> Bool {
  any each in review.shortfalls {
    each.verdict == :falls_short
      and each.first_start - case.limit.window < start < each.last_start + case.limit.window
  }
}

// Each of the lowest totals is that of some window.
spec fn is_attained(case: Case, lowest: Lowest?) -> Bool {
  if lowest is some(low) {
    (any start: Int {
      is_reviewed(case, start) and case.declared(start) == low.declared
    })
      and (any start: Int { is_reviewed(case, start) and case.least(start) == low.least })
      and any start: Int { is_reviewed(case, start) and case.most(start) == low.most }
  }
}

fn review_limit(case: Case) -> LimitReview {
  proved require case.has_sheets_in_period()
  claim result.limit == case.limit
  claim every start: Int {
    if is_reviewed(case, start) { is_answered(case, start, result) }
  }

  claim every shortfall in result.shortfalls { is_true(case, shortfall) }
  claim is_attained(case, result.lowest)

  // Whichever sheets are lost, each window of the time aboard in the period is answered for, and
  // each minute of a shorter tour is in a window that is.
  claim every start: Int {
    if case.is_aboard_throughout(start) { is_answered(case, start, result) }
  }

  claim every at: Int {
    if case.is_aboard(at) {
      any start: Int {
        start <= at < start + case.limit.window and is_answered(case, start, result)
      }
    }
  }

  // A window is only put in doubt if it would be reviewed with an empty log.
  claim every shortfall in result.shortfalls {
    shortfall.verdict == :falls_short
      or every start in shortfall.first_start..=shortfall.last_start {
        fits_stretch(case, start, with_log: false)
      }
  }

  // Whichever windows are reviewed, nobody who is known to have worked too long is let off.
  claim every start: Int {
    if case.most(start) < case.limit.rest { is_flagged(case, start, result) }
  }

  (aboard, known) = (stretches_of(case, with_log: false), stretches_of(case, with_log: true))
  reviewed = reviewed_starts(case, aboard, known).list
  var review = LimitReview { limit: case.limit }
  for done, starts in reviewed {
    // Later windows never undo what was found in earlier ones.
    invariant every start: Int {
      if covers(reviewed[..done], start) { is_answered(case, start, review) }
    }

    prove is_reviewed(case, starts.start)
    review.add(starts.start, case.totals_from(starts), case)
  }

  prove every start: Int {
    if case.most(start) < case.limit.rest { is_flagged(case, start, review) }
  } by {
    overwork_is_flagged(case, known, review, start)
  }

  prove every at: Int {
    if case.is_aboard(at) {
      any start: Int {
        start <= at < start + case.limit.window and is_answered(case, start, review)
      }
    }
  } by {
    is_in_a_window(case, aboard, review, at)
  }

  review
}

// Takes in the windows that start at each minute from `start` on.
fn LimitReview.add(edit self, start: Int, windows: [Totals], case: Case) {
  proved require case.has_sheets_in_period() and @limit == case.limit and is_attained(case, @lowest)
  proved require every at, totals in windows {
    is_reviewed(case, start + at) and case.has_totals(start + at, totals)
  }

  proved require every shortfall in @shortfalls { is_true(case, shortfall) }
  claim is_attained(case, @lowest)
  claim @limit == case.limit and every shortfall in @shortfalls { is_true(case, shortfall) }
  claim every at: Int {
    if start <= at < start + windows.size or is_answered(case, at, old self) {
      is_answered(case, at, self)
    }
  }

  for done, totals in windows {
    invariant if old @lowest is some(was) {
      @lowest is some(now)
        and now.declared <= was.declared
        and now.least <= was.least
        and now.most <= was.most
    }

    invariant every each in windows[..done] {
      @lowest is some(now)
        and now.declared <= each.declared
        and now.least <= each.least
        and now.most <= each.most
    }

    lowest = @lowest
      else Lowest { declared: totals.declared, least: totals.least, most: totals.most }
    @lowest = Lowest {
      declared: min(lowest.declared, totals.declared),
      least: min(lowest.least, totals.least),
      most: min(lowest.most, totals.most),
    }
  }

  runs = rolling.shortfalls(windows, @limit)
  for done, run in runs {
    invariant @shortfalls.size == old @shortfalls.size + done
    invariant every i in 0..done {
      @shortfalls[old @shortfalls.size + i].first_start == start + runs[i].first
        and @shortfalls[old @shortfalls.size + i].last_start == start + runs[i].last
    }

    @shortfalls.push(Shortfall {
      verdict: run.verdict,
      first_start: start + run.first,
      last_start: start + run.last,
      worst_start: start + run.worst,
      worst: windows[run.worst],
      worst_periods: case.periods_behind(run.verdict, start + run.worst),
    })
  }
}
