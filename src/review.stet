// Corrects one person's sheet by the contradictions, and holds it against each limit.
import ./contradictions { Contradiction }
import ./crew { Seafarer }
import ./rolling { Limit, Minute, Totals, Verdict }
import ./roster { Person }
import ./spans { Span, Spans, covers }

// Each window that starts from `first_start` to `last_start` has this verdict.
pub data Shortfall {
  verdict: Verdict,
  first_start: Int,
  last_start: Int,
  worst_start: Int,
  worst: Totals,
}

// The lowest of each total. They may come from different windows.
pub data Lowest { declared: Int, least: Int, most: Int }

pub data LimitReview {
  limit: Limit,
  lowest: Lowest? = none,  // This is none if nothing is known of the person's time.
  shortfalls: List<Shortfall> = [],
}

pub data Review {
  missing: List<Span>,  // the time aboard that has no sheet
  limits: List<LimitReview>,
}

// What the log says of a person who wasn't recorded as working.
data Evidence { must_have_worked: Spans, may_have_worked: Spans }

// Returns a review for each member, of the time from the first sheet to the last.
pub fn review_all(members: [Seafarer], found: [Contradiction], limits: [Limit]) -> List<Review> {
  period = Spans.of(members.flat_map(seafarer => seafarer.recorded.list)).extent()
    else panic("crew.read refuses a file with no sheets")
  var reviews = List<Review>()
  for person, seafarer in members {
    evidence = evidence_on(person, found)
    reviews.push(Review {
      missing: seafarer.aboard().within(period).flat_map(span => seafarer.recorded.holes(span)),
      limits: limits.map(limit => review_limit(seafarer, evidence, limit, period)),
    })
  }

  reviews
}

fn evidence_on(person: Person, found: [Contradiction]) -> Evidence {
  claim every minute: Int {
    covers(result.must_have_worked.list, minute)
      == any each in found { each.span.has(minute) and each.gap.named.has(person) }
  }

  claim every minute: Int {
    covers(result.may_have_worked.list, minute)
      == any each in found { each.span.has(minute) and each.gap.group.has(person) }
  }

  var must = List<Span>(), may = List<Span>()
  for at, contradiction in found {
    invariant every minute: Int {
      covers(must, minute)
        == any each in found[..at] { each.span.has(minute) and each.gap.named.has(person) }
    }

    invariant every minute: Int {
      covers(may, minute)
        == any each in found[..at] { each.span.has(minute) and each.gap.group.has(person) }
    }

    if contradiction.gap.named.has(person) { must.push(contradiction.span) }
    if contradiction.gap.group.has(person) { may.push(contradiction.span) }
  }

  Evidence { must_have_worked: Spans.of(must), may_have_worked: Spans.of(may) }
}

fn review_limit(seafarer: Seafarer, evidence: Evidence, limit: Limit, period: Span) -> LimitReview {
  // Work that's known only from the log counts too, as far as a window can reach from the period.
  reach = Span { start: period.start - limit.window, end: period.end + limit.window }
  known = seafarer.recorded.list + evidence.must_have_worked.within(reach)

  // A window that runs off a stretch holds no known work that one inside the stretch doesn't, so no
  // certain shortfall is lost by looking only at those.
  var review = LimitReview { limit }
  for stretch in Spans.bridging(known, limit.window).list {
    review.add(
      stretch.start,
      rolling.rolling_totals(minutes_in(stretch, seafarer, evidence), limit.window),
    )
  }

  review
}

// Declared rest stands unless a gap names the person, or has them in its group.
spec fn surely_rested(seafarer: Seafarer, evidence: Evidence, at: Int) -> Bool {
  covers(seafarer.rest.list, at)
    and not covers(evidence.must_have_worked.list, at)
    and not covers(evidence.may_have_worked.list, at)
}

// Being in a group is never taken as proof of work, and nor is having no sheet.
spec fn surely_worked(seafarer: Seafarer, evidence: Evidence, at: Int) -> Bool {
  (covers(seafarer.recorded.list, at) and not covers(seafarer.rest.list, at))
    or covers(evidence.must_have_worked.list, at)
}

spec fn describes(minute: Minute, seafarer: Seafarer, evidence: Evidence, at: Int) -> Bool {
  minute.has_sheet == covers(seafarer.recorded.list, at)
    and minute.is_declared == covers(seafarer.rest.list, at)
    and minute.is_rest == surely_rested(seafarer, evidence, at)
    and minute.is_work == surely_worked(seafarer, evidence, at)
}

fn minutes_in(stretch: Span, seafarer: Seafarer, evidence: Evidence) -> List<Minute> {
  claim result.size == stretch.end - stretch.start
  claim every at, minute in result { describes(minute, seafarer, evidence, stretch.start + at) }

  var minutes = List.filled(stretch.length(), Minute.unrecorded)
  mark(edit minutes, stretch, seafarer.recorded, _ => :work)
  mark(edit minutes, stretch, seafarer.rest, _ => :rest)
  mark(edit minutes, stretch, evidence.may_have_worked, minute => minute.doubted())
  mark(edit minutes, stretch, evidence.must_have_worked, minute => minute.disproved())
  minutes
}

fn mark(edit minutes: List<Minute>, stretch: Span, spans: Spans, change: fn(Minute) -> Minute) {
  require minutes.size == stretch.length()
  claim minutes.size == old minutes.size
  claim every at, was in old minutes {
    minutes[at] == if covers(spans.list, stretch.start + at) { change(was) } else { was }
  }

  parts = spans.within(stretch)
  for done, span in parts {
    invariant minutes.size == old minutes.size
    invariant every i, was in old minutes {
      minutes[i] == if covers(parts[..done], stretch.start + i) { change(was) } else { was }
    }

    for at in span.start - stretch.start..span.end - stretch.start {
      invariant minutes.size == old minutes.size
      invariant every i, was in old minutes {
        minutes[i]
          == if covers(parts[..done], stretch.start + i) or span.start - stretch.start <= i < at {
            change(was)
          } else {
            was
          }
      }

      minutes[at] = change(minutes[at])
    }
  }
}

// Takes in the windows of a stretch that begins at `start`.
fn LimitReview.add(edit self, start: Int, windows: [Totals]) {
  for totals in windows {
    lowest = @lowest
      else Lowest { declared: totals.declared, least: totals.least, most: totals.most }
    @lowest = Lowest {
      declared: min(lowest.declared, totals.declared),
      least: min(lowest.least, totals.least),
      most: min(lowest.most, totals.most),
    }
  }

  for run in rolling.shortfalls(windows, @limit) {
    @shortfalls.push(Shortfall {
      verdict: run.verdict,
      first_start: start + run.first,
      last_start: start + run.last,
      worst_start: start + run.worst,
      worst: windows[run.worst],
    })
  }
}
