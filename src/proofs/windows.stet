// Why the windows that are cut from the stretches are the right ones.
part of windows

pub spec fn are_stretches(case: Case, stretches: [Span], with_log: Bool) -> Bool {
  are_apart(stretches, case.limit.window)
    and (every at: Int {
      if covers(stretches, at) { case.period.start - case.limit.window <= at }
    })
    and (every at: Int { covers(stretches, at) == is_in_stretch(case, at, with_log) })
    and (every at: Int {
      starts_in(stretches, case.limit.window, at) == fits_stretch(case, at, with_log)
    })
    and every at: Int {
      if case.is_known(at, with_log) { covers(stretches, at) }
    }
}

pub spec fn starts_in(stretches: [Span], window: Int, start: Int) -> Bool {
  any stretch in stretches {
    stretch.start <= start <= max(stretch.end - window, stretch.start)
  }
}

proof fn bridging_gives_stretches(case: Case, known: [Span], stretches: [Span], with_log: Bool) {
  require every at: Int { covers(known, at) == case.is_known(at, with_log) }
  require every at: Int {
    covers(stretches, at) == bridges(known, case.limit.window, at)
  }

  require are_apart(stretches, case.limit.window), case.has_sheets_in_period()
  claim are_stretches(case, stretches, with_log)

  prove every at: Int {
    bridges(known, case.limit.window, at) == is_in_stretch(case, at, with_log)
  } by {
    prove every a in known {
      case.is_known(a.end - 1, with_log) and case.is_known(a.start, with_log)
    }
  }
}
