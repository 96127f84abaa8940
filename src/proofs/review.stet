// Why the windows that are cut from the stretches have the totals of real time.
part of review

spec fn are_stretches(case: Case, stretches: [Span]) -> Bool {
  are_apart(stretches, case.limit.window)
    and (every at: Int {
      if covers(stretches, at) {
        case.period.start - case.limit.window <= at < case.period.end + case.limit.window
      }
    })
    and (every at: Int { covers(stretches, at) == case.is_in_stretch(at) })
    and every at: Int {
      if case.is_known(at) { covers(stretches, at) }
    }
}

spec fn starts_in(stretches: [Span], window: Int, start: Int) -> Bool {
  any stretch in stretches {
    stretch.start <= start <= max(stretch.end - window, stretch.start)
  }
}

proof fn bridging_gives_stretches(case: Case, known: [Span], stretches: [Span]) {
  require every at: Int { covers(known, at) == case.is_known(at) }
  require every at: Int {
    covers(stretches, at) == bridges(known, case.limit.window, at)
  }

  require are_apart(stretches, case.limit.window)
  require every at: Int {
    if covers(case.seafarer.recorded.list, at) { case.period.has(at) }
  }

  claim are_stretches(case, stretches)

  prove every at: Int {
    bridges(known, case.limit.window, at) == case.is_in_stretch(at)
  } by {
    prove every a in known { case.is_known(a.end - 1) and case.is_known(a.start) }
    prove if covers(known, at) { case.is_in_stretch(at) }
  }
}

proof fn reviewed_starts_in(case: Case, stretches: [Span], start: Int) {
  require are_stretches(case, stretches), case.is_reviewed(start)
  claim starts_in(stretches, case.limit.window, start)
}

// A window's minutes are counted in the list, and any that are past its end count for nothing.
proof fn same_count(
  minutes: [Minute],
  start: Int,
  end: Int,
  f: fn(Minute) -> Bool,
  g: fn(Int) -> Bool,
) {
  require start + minutes.size <= end
  require every at, minute in minutes { f(minute) == g(start + at) }
  require every at in start + minutes.size..end { not g(at) }
  decreases end - start
  claim minutes.count(f) == range_list(start, end).count(g)

  if start + minutes.size < end {
    same_count(minutes, start, end - 1, f, g)
  } else if minutes.size > 0 {
    same_count(minutes[..minutes.size - 1], start, end - 1, f, g)
  }
}

proof fn totals_are_real(
  case: Case,
  stretches: [Span],
  index: Int,
  minutes: [Minute],
  offset: Int,
  totals: Totals,
) {
  require are_stretches(case, stretches), 0 <= index < stretches.size
  require minutes.size == stretches[index].end - stretches[index].start
  require every at, minute in minutes {
    describes(minute, case.seafarer, case.evidence, stretches[index].start + at)
  }

  require 0 <= offset <= max(minutes.size - case.limit.window, 0)
  require are_totals_of(totals, window_at(minutes, offset, case.limit.window), case.limit.window)
  claim case.has_totals(stretches[index].start + offset, totals)

  seen = window_at(minutes, offset, case.limit.window)
  start = stretches[index].start + offset
  end = start + case.limit.window
  prove every at, minute in seen { describes(minute, case.seafarer, case.evidence, start + at) }
  prove every at in start..start + seen.size {
    covers(stretches, at)
      and case.period.start - case.limit.window <= at < case.period.end + case.limit.window
  }

  prove every at in start + seen.size..end { not case.is_known(at) }
  same_count(
    seen,
    start,
    end,
    minute => minute.is_declared,
    at => covers(case.seafarer.rest.list, at),
  )
  same_count(
    seen,
    start,
    end,
    minute => minute.is_rest,
    at => surely_rested(case.seafarer, case.evidence, at),
  )
  same_count(
    seen,
    start,
    end,
    minute => minute.is_work,
    at => case.is_known(at) and surely_worked(case.seafarer, case.evidence, at),
  )
}
