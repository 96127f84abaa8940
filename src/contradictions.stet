// Walks along the timeline, and finds when the sheets don't show enough people for the log.
import ./crew { Seafarer }
import ./gaps { Gap }
import ./logbook { Logbook }
import ./roster { Person }
import ./spans { Span }

// A gap that stayed the same throughout `span`.
pub data Contradiction {
  span: Span,
  operations: List<Size>,  // the positions in the log of those that needed the gap's roles
  gap: Gap,
  without_sheet: List<Person>,  // The gap's other people were recorded as resting.
}

// Returns them in order of their starts. Operations that overlap are staffed together, so that
// nobody is counted for two of them.
pub fn find(log: Logbook, members: [Seafarer]) -> List<Contradiction> {
  var found = List<Contradiction>(), ongoing = List<Size>(), running = List<Size>(), started = 0
  for span in steady_spans(log, members) {
    while log.operations.get(started) is some(next) and next.span.start <= span.start {
      running.push(started)
      started += 1
    }

    running.retain(at => log.operations[at].span.end > span.start)
    previous = replace(edit ongoing, [])
    if running.is_empty() { continue }

    for contradiction in contradictions_in(span, running, log, members) {
      if previous.first_where(at => contradiction.continues(found[at])) is some(at) {
        found[at].span = Span { start: found[at].span.start, end: span.end }
        ongoing.push(at)
      } else {
        ongoing.push(found.size)
        found.push(contradiction)
      }
    }
  }

  found
}

fn Contradiction.continues(self, previous: Contradiction) -> Bool {
  @gap == previous.gap
    and @operations == previous.operations
    and @without_sheet == previous.without_sheet
}

// Cuts the timeline wherever an operation, a tour, a sheet or a rest begins or ends.
fn steady_spans(log: Logbook, members: [Seafarer]) -> List<Span> {
  var all = log.operations.map(operation => operation.span)
  for seafarer in members {
    all.append(seafarer.tours.map(tour => tour.span))
    all.extend(seafarer.recorded.list)
    all.extend(seafarer.rest.list)
  }

  var cuts = List<Int>()
  for span in all { cuts.extend([span.start, span.end]) }
  cuts.sort()

  var spans = List<Span>()
  for at in 1..cuts.size {
    if Span.between(cuts[at - 1], cuts[at]) is some(span) { spans.push(span) }
  }

  spans
}

// Nothing changes during `span`, so its first minute stands for all of it.
fn contradictions_in(
  span: Span,
  running: [Size],
  log: Logbook,
  members: [Seafarer],
) -> List<Contradiction> {
  var needs = List<Size>.filled(log.roles.size, 0)
  for at in running {
    for need in log.operations[at].needs { needs[need.role] += need.count }
  }

  qualified = members.map(seafarer => seafarer.roles_at(span.start))
  is_working = members.map(seafarer => seafarer.is_recorded_working(span.start))
  gaps.find_gaps(needs, qualified, is_working).map(gap => Contradiction {
    span,
    operations: running.filter(
      at => log.operations[at].needs.any(need => gap.roles.has(need.role))
    ),
    without_sheet: (gap.named + gap.group).filter(
      person => not members[person].recorded.has(span.start)
    ),
    gap,
  })
}
