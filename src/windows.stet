// Chooses which of a person's windows are held against a limit.
//
// A stretch is their time aboard in the period, with any breaks that are shorter than the window.
// Windows start at every minute and stay inside a stretch, or run on past one that's too short.
part proofs/windows

import ./counting { Case }
import ./rolling
import ./spans { Span, Spans, are_apart, bridges, covers }

// The minute is known, or is in a break that's shorter than the window.
spec fn is_in_stretch(case: Case, at: Int, with_log: Bool) -> Bool {
  any before: Int {
    any after: Int {
      before <= at <= after
        and after - before <= case.limit.window
        and case.is_known(before, with_log)
        and case.is_known(after, with_log)
    }
  }
}

// The window lies inside a stretch, or is the first of one.
pub spec fn fits_stretch(case: Case, start: Int, with_log: Bool) -> Bool {
  is_in_stretch(case, start, with_log)
    and (is_in_stretch(case, start + case.limit.window - 1, with_log)
      or not is_in_stretch(case, start - 1, with_log))
}

// A window that only the log brings in counts just if it falls short.
pub spec fn is_reviewed(case: Case, start: Int) -> Bool {
  fits_stretch(case, start, with_log: false)
    or (fits_stretch(case, start, with_log: true) and case.most(start) < case.limit.rest)
}

pub fn stretches_of(case: Case, with_log: Bool) -> List<Span> {
  proved require case.has_sheets_in_period()
  claim are_stretches(case, result, with_log)

  var known = case.seafarer.recorded.list + case.seafarer.aboard().within(case.period)
  if with_log {
    known.append(case.evidence.must_have_worked.within(case.logged_work_bounds()))
  }

  stretches = Spans.bridging(known, case.limit.window).list
  proof bridging_gives_stretches(case, known, stretches, with_log)
  stretches
}

// Takes the stretches without the log's work, and those with it.
pub fn reviewed_starts(case: Case, aboard: [Span], known: [Span]) -> Spans {
  proved require case.has_sheets_in_period()
  proved require are_stretches(case, aboard, with_log: false)
  proved require are_stretches(case, known, with_log: true)
  claim every start: Int { covers(result.list, start) == is_reviewed(case, start) }

  usual = window_starts(aboard, case.limit.window)
  further = window_starts(known, case.limit.window).list.flat_map(starts => usual.holes(starts))
  prove every start: Int {
    covers(further, start)
      == (fits_stretch(case, start, with_log: true)
        and not fits_stretch(case, start, with_log: false))
  }

  var short = List<Span>()
  for done, starts in further {
    invariant every start: Int {
      covers(short, start)
        == (covers(further[..done], start) and case.most(start) < case.limit.rest)
    }

    prove covers(further, starts.start)
    prove covers(known, starts.start)
    short.append(falling_short(case, starts))
  }

  Spans.of(usual.list + short)
}

fn window_starts(stretches: [Span], window: Size) -> Spans {
  claim every start: Int {
    covers(result.list, start) == starts_in(stretches, window, start)
  }

  Spans.of(stretches.map(each => Span { ..each, end: max(each.end - window, each.start) + 1 }))
}

// Returns those of these starts whose windows surely have too little rest.
fn falling_short(case: Case, starts: Span) -> List<Span> {
  proved require case.has_sheets_in_period()
    and starts.start >= case.period.start - case.limit.window
  claim every start: Int {
    covers(result, start)
      == (starts.start <= start < starts.end and case.most(start) < case.limit.rest)
  }

  prove every start in starts.start..starts.end { case.least(start) <= case.most(start) } by {
    counting.least_is_at_most(case, start)
  }

  rolling.shortfalls(case.totals_from(starts), case.limit)
    .filter(run => run.verdict == :falls_short)
    .map(run => Span { start: starts.start + run.first, end: starts.start + run.last + 1 })
}
