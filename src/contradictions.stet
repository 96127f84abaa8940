// Walks along the timeline, and finds when the sheets don't show enough people for the log.
part proofs/contradictions

import ./crew { Seafarer }
import ./gaps { Gap }
import ./logbook { Logbook, Need, Operation }
import ./roster { Person, Role }
import ./spans { Span, covers }

// A gap that stayed the same throughout `span`.
pub data Contradiction {
  span: Span,
  operations: List<Size>,  // the positions in the log of those that needed the gap's roles
  gap: Gap,
  without_sheet: List<Person>,  // The gap's other people were recorded as resting.
  hidden_in_group: Size = 0,    // how many of the gap's group a seafarer's copy leaves out
}

// The staffing of one minute, and the gaps in it.
spec data Staffing {
  needs: List<Size>,
  qualified: List<List<Role>>,
  is_working: List<Bool>,
  gaps: List<Gap>,
}

spec fn places_for(role: Int, needs: [Need]) -> Int {
  needs.sum(need => if need.role == role { Int(need.count) } else { 0 })
}

// It needs the places of all the operations that are going on, added together.
spec fn Staffing.is_at(self, minute: Int, log: Logbook, members: [Seafarer]) -> Bool {
  @needs.size == log.roles.size
    and @qualified.size == members.size
    and @is_working.size == members.size
    and (every role, need in @needs {
      need == log.operations.sum(each => if each.span.start <= minute < each.span.end {
        places_for(role, each.needs)
      } else {
        0
      })
    })
    and every person, seafarer in members {
      seafarer.has_roles(@qualified[person], minute)
        and @is_working[person]
          == (covers(seafarer.recorded.list, minute) and not covers(seafarer.rest.list, minute))
    }
}

spec fn Staffing.is_checked(self) -> Bool {
  opaque
  gaps.find_gaps(@needs, @qualified, @is_working) returns _
    and gaps.find_gaps(@needs, @qualified, @is_working) == @gaps
}

spec fn is_listed(found: [Contradiction], gap: Gap, minute: Int) -> Bool {
  any each in found {
    each.span.start <= minute < each.span.end and each.gap == gap
  }
}

spec fn is_busy(log: Logbook, minute: Int) -> Bool {
  any each in log.operations { each.span.start <= minute < each.span.end }
}

// The gaps that are listed for this minute are just those that its own staffing has.
spec fn is_right_at(
  found: [Contradiction],
  minute: Int,
  log: Logbook,
  members: [Seafarer],
) -> Bool {
  if is_busy(log, minute) {
    any staffing: Staffing {
      staffing.is_at(minute, log, members)
        and staffing.is_checked()
        and every gap: Gap { is_listed(found, gap, minute) == staffing.gaps.has(gap) }
    }
  } else {
    every gap: Gap { not is_listed(found, gap, minute) }
  }
}

// In each of its minutes, it lists just the operations that were going on and needed its roles.
spec fn Contradiction.lists_its_operations(self, log: Logbook) -> Bool {
  every minute in @span.start..@span.end {
    every at, each in log.operations {
      @operations.has(at)
        == (each.span.start <= minute < each.span.end
          and any need in each.needs { @gap.roles.has(need.role) })
    }
  }
}

// Returns them in order of their starts. Operations that overlap are staffed together, so that
// nobody is counted for two of them.
pub fn find(log: Logbook, members: [Seafarer]) -> List<Contradiction> {
  proved require log.is_in_order()
  claim every minute: Int { is_right_at(result, minute, log, members) }
  claim every each in result { each.lists_its_operations(log) }

  spans = steady_spans(log, members)
  var found = List<Contradiction>(), ongoing = List<Size>(), running = List<Size>(), started = 0
  for done, span in spans {
    invariant every minute: Int {
      if minute < reached(spans, done) { is_right_at(found, minute, log, members) }
    }

    update_running(edit running, edit started, span, log)
    current: List<Contradiction> = if running.is_empty() {
      []
    } else {
      contradictions_in(span, running, log, members)
    }

    spec before = found
    spec added = current
    merge(edit found, edit ongoing, span, current, proof_only(log))
    prove every minute: Int {
      if minute < span.end { is_right_at(found, minute, log, members) }
    } by {
      if minute < span.start {
        is_still_right(before, found, minute, log, members)
      } else {
        is_right_throughout(span, added, found, minute, log, members)
      }
    }
  }

  found
}

// `running` has the positions of the operations that are going on, among the first `started`.
fn update_running(edit running: List<Size>, edit started: Int, span: Span, log: Logbook) {
  proved require log.is_in_order(), are_running(running, started, span.start, log)
  proved require every each in log.operations { is_uncut(span, each.span) }
  claim are_running(running, started, span.end, log)
  claim are_running_at(running, span.start, log)

  while log.operations.get(started) is some(next) and next.span.start <= span.start {
    invariant every at in 0..started {
      log.operations[at].span.start <= span.start
        and (log.operations[at].span.end <= span.start or running.has(at))
    }

    running.push(started)
    started += 1
  }

  running.retain(at => log.operations[at].span.end > span.start)
}

// Adds the contradictions of `span`. One that continues an ongoing one makes that longer.
fn merge(
  edit found: List<Contradiction>,
  edit ongoing: List<Size>,
  span: Span,
  take current: List<Contradiction>,
  log: ProofOnly<Logbook>,
) {
  proved require is_done_until(span.start, found, ongoing)
  proved require every each in current { each.span == span and each.lists_its_operations(log) }
  proved require every each in found { each.lists_its_operations(log) }
  claim every each in found { each.lists_its_operations(log) }
  claim is_done_until(span.end, found, ongoing)
  claim are_merged(found, old found, old current)

  previous = replace(edit ongoing, [])
  for done, contradiction in take current {
    invariant is_done_until(span.end, found, ongoing)
    invariant every at in previous {
      at < found.size and found[at].span.start < span.start <= found[at].span.end
    }

    spec before = found
    if previous.first_where(at => contradiction.continues(found[at])) is some(at) {
      found[at].span = Span { start: found[at].span.start, end: span.end }
      ongoing.push(at)
    } else {
      ongoing.push(found.size)
      found.push(contradiction)
    }

    proof merges_add_up(old found, before, found, old current, done)
  }
}

fn Contradiction.continues(self, previous: Contradiction) -> Bool {
  @gap == previous.gap
    and @operations == previous.operations
    and @without_sheet == previous.without_sheet
}

// Cuts the timeline wherever an operation, a tour, a sheet or a rest begins or ends.
fn steady_spans(log: Logbook, members: [Seafarer]) -> List<Span> {
  claim every at in 1..result.size { result[at - 1].end == result[at].start }
  claim every span in result { is_steady(span, log, members) }
  claim every each in log.operations {
    reached(result, 0) <= each.span.start and each.span.end <= reached(result, result.size)
  }

  var all = log.operations.map(operation => operation.span)
  for done, seafarer in members {
    invariant every each in members[..done] { has_spans_of(all, each) }

    all.append(seafarer.tours.map(tour => tour.span))
    all.extend(seafarer.recorded.list)
    all.extend(seafarer.rest.list)
  }

  spans = cut_by(all)
  spans
}

// Cuts the time from the first start to the last end, at each start and end.
fn cut_by(all: [Span]) -> List<Span> {
  claim every at in 1..result.size { result[at - 1].end == result[at].start }
  claim every span in result {
    every each in all { is_uncut(span, each) }
  }

  claim every each in all {
    reached(result, 0) <= each.start and each.end <= reached(result, result.size)
  }

  var cuts = List<Int>()
  for done, span in all {
    invariant every each in all[..done] { cuts.has(each.start) and cuts.has(each.end) }

    cuts.extend([span.start, span.end])
  }

  cuts.sort()

  var spans = List<Span>()
  for at in 1..cuts.size {
    invariant if spans.is_empty() {
      cuts.is_empty() or cuts[at - 1] == cuts[0]
    } else {
      spans[0].start == cuts[0] and spans[spans.size - 1].end == cuts[at - 1]
    }

    if Span.between(cuts[at - 1], cuts[at]) is some(span) { spans.push(span) }
  }

  spans
}

// Nothing changes during `span`, so its first minute stands for all of it.
fn contradictions_in(
  span: Span,
  running: [Size],
  log: Logbook,
  members: [Seafarer],
) -> List<Contradiction> {
  proved require are_running_at(running, span.start, log)
  proved require every each in log.operations { is_uncut(span, each.span) }
  claim every each in result { each.span == span and each.lists_its_operations(log) }
  claim lists_gaps_at(result, span.start, log, members)

  needs = needs_of(running, log)
  qualified = members.map(seafarer => seafarer.roles_at(span.start))
  is_working = members.map(seafarer => seafarer.is_recorded_working(span.start))
  found = gaps.find_gaps(needs, qualified, is_working)
  spec staffing = Staffing { needs, qualified, is_working, gaps: found }
  prove staffing.is_checked()
  prove every role in 0..needs.size {
    needs[role] == log.operations.sum(each => if each.span.start <= span.start < each.span.end {
      places_for(role, each.needs)
    } else {
      0
    })
  } by {
    running_needs_add_up(running, log.operations, span.start, role)
  }

  found.map(gap => Contradiction {
    span,
    operations: running.filter(
      at => log.operations[at].needs.any(need => gap.roles.has(need.role))
    ),
    without_sheet: (gap.named + gap.group).filter(
      person => not members[person].recorded.has(span.start)
    ),
    gap,
  })
}

fn needs_of(running: [Size], log: Logbook) -> List<Size> {
  claim result.size == log.roles.size
  claim every role, need in result { need == places_among(running, log.operations, role) }

  var needs = List<Size>.filled(log.roles.size, 0)
  for done, at in running {
    invariant every role, total in needs {
      total == places_among(running[..done], log.operations, role)
    }

    for counted, need in log.operations[at].needs {
      invariant every role, total in needs {
        total
          == places_among(running[..done], log.operations, role)
            + places_for(role, log.operations[at].needs[..counted])
      }

      needs[need.role] += need.count
    }
  }

  needs
}
