part of contradictions

// ## Why the first minute of a span stands for all of it

// `other` neither starts nor ends inside `span`.
spec fn is_uncut(span: Span, other: Span) -> Bool {
  (other.start <= span.start or span.end <= other.start)
    and (other.end <= span.start or span.end <= other.end)
}

spec fn is_steady(span: Span, log: Logbook, members: [Seafarer]) -> Bool {
  (every each in log.operations { is_uncut(span, each.span) }) and every seafarer in members {
    (every tour in seafarer.tours { is_uncut(span, tour.span) })
      and (every each in seafarer.recorded.list { is_uncut(span, each) })
      and every each in seafarer.rest.list { is_uncut(span, each) }
  }
}

spec fn has_spans_of(all: [Span], seafarer: Seafarer) -> Bool {
  (every tour in seafarer.tours { all.has(tour.span) })
    and (every each in seafarer.recorded.list { all.has(each) })
    and every each in seafarer.rest.list { all.has(each) }
}

spec fn lists_gaps_at(
  current: [Contradiction],
  minute: Int,
  log: Logbook,
  members: [Seafarer],
) -> Bool {
  any staffing: Staffing {
    staffing.is_at(minute, log, members)
      and staffing.is_checked()
      and every gap: Gap { is_listed(current, gap, minute) == staffing.gaps.has(gap) }
  }
}

proof fn is_right_throughout(
  span: Span,
  current: [Contradiction],
  found: [Contradiction],
  minute: Int,
  log: Logbook,
  members: [Seafarer],
) {
  require is_steady(span, log, members), span.start <= minute < span.end
  require every each in current { each.span == span }
  require if is_busy(log, span.start) {
    lists_gaps_at(current, span.start, log, members)
  } else {
    current.is_empty()
  }

  require every gap: Gap {
    is_listed(found, gap, minute) == is_listed(current, gap, minute)
  }

  claim is_right_at(found, minute, log, members)
}

// ## Why the running operations are those of the minute

spec fn is_rising(positions: [Size]) -> Bool {
  every j in 0..positions.size {
    every i in 0..j { positions[i] < positions[j] }
  }
}

// The first `started` operations are those that began before `now`, and `running` has any of them
// that isn't over.
spec fn are_running(running: [Size], started: Int, now: Int, log: Logbook) -> Bool {
  0 <= started <= log.operations.size
    and is_rising(running)
    and (every at in running { at < started })
    and every at in 0..started {
      log.operations[at].span.start < now
        and (log.operations[at].span.end <= now or running.has(at))
    }
}

spec fn are_running_at(running: [Size], minute: Int, log: Logbook) -> Bool {
  is_rising(running)
    and (every at in running { at < log.operations.size })
    and every at, each in log.operations {
      running.has(at) == (each.span.start <= minute < each.span.end)
    }
}

spec fn places_among(running: [Size], operations: [Operation], role: Int) -> Int {
  running.sum(at => if at < operations.size { places_for(role, operations[at].needs) } else { 0 })
}

proof fn running_needs_add_up(running: [Size], operations: [Operation], minute: Int, role: Int) {
  require is_rising(running),
    operations.size <= 1 << 48,
    every at in running { at < operations.size }
  require every at, each in operations {
    running.has(at) == (each.span.start <= minute < each.span.end)
  }

  decreases operations.size
  claim places_among(running, operations, role)
    == operations.sum(each => if each.span.start <= minute < each.span.end {
      places_for(role, each.needs)
    } else {
      0
    })

  last = operations.size - 1
  if last >= 0 {
    earlier = if running.has(last) { running[..running.size - 1] } else { running }
    running_needs_add_up(earlier, operations[..last], minute, role)
  }
}

// ## Why merging changes no minute's gaps

// The minute up to which the first `done` spans go.
spec fn reached(spans: [Span], done: Int) -> Int {
  if spans.is_empty() { return 0 }
  if 0 < done <= spans.size { spans[done - 1].end } else { spans[0].start }
}

spec fn is_done_until(now: Int, found: [Contradiction], ongoing: [Size]) -> Bool {
  (every each in found { each.span.end <= now })
    and every at in ongoing { at < found.size and found[at].span.end == now }
}

spec fn are_merged(
  found: [Contradiction],
  before: [Contradiction],
  added: [Contradiction],
) -> Bool {
  every minute: Int {
    every gap: Gap {
      is_listed(found, gap, minute)
        == (is_listed(before, gap, minute) or is_listed(added, gap, minute))
    }
  }
}

proof fn merges_add_up(
  first: [Contradiction],
  before: [Contradiction],
  found: [Contradiction],
  added: [Contradiction],
  done: Int,
) {
  require 0 <= done < added.size,
    are_merged(before, first, added[..done]),
    are_merged(found, before, [added[done]])
  claim are_merged(found, first, added[..done + 1])
}

proof fn is_still_right(
  before: [Contradiction],
  found: [Contradiction],
  minute: Int,
  log: Logbook,
  members: [Seafarer],
) {
  require is_right_at(before, minute, log, members)
  require every gap: Gap {
    is_listed(found, gap, minute) == is_listed(before, gap, minute)
  }

  claim is_right_at(found, minute, log, members)
}
