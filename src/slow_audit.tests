// What SPEC.md, README.md and NOTES.md say of a voyage, worked out a minute at a time. It never
// looks at the ship's clock, and calls none of the program's code.
import ./brute_force { most_places, only }
import ./review { Lowest, Shortfall }
import ./rolling { Totals, Verdict }
import ./voyages { Entry, Limit, Operation, Sailor, Voyage }

// What the log shows of one minute.
pub data Finding {
  short_operations: List<Text> = [],
  named: List<Size> = [],
  group: List<Size> = [],
  without_sheet: List<Size> = [],
  from_groups: Int = 0,
  unfilled: Int = 0,
}

data Situation { running: List<Operation>, qualified: List<List<Size>>, entries: List<Entry> }

fn Situation.finding(self) -> Finding {
  needs = List<Size>.filled_by(3, role => @running.sum(each => each.needs[role]))
  workers = only(@qualified, person => @entries[person] == :work)
  (by_workers, by_all) = (most_places(needs, workers), most_places(needs, @qualified))
  var finding = Finding { unfilled: needs.sum() - by_all }

  // An operation is short if one more worker would have helped in any of its roles.
  for operation in @running {
    for role, need in operation.needs {
      if need > 0 and most_places(needs, workers + [[role]]) > by_workers {
        finding.short_operations.push_unique(operation.name)
      }
    }
  }

  for person, entry in @entries {
    if entry == :work { continue }
    if most_places(needs, only(@qualified, each => each != person)) < by_all {
      finding.named.push(person)
    } else if most_places(needs, workers + [@qualified[person]]) > by_workers {
      finding.group.push(person)
    } else {
      continue
    }

    if entry == :no_sheet { finding.without_sheet.push(person) }
  }

  finding.from_groups = by_all - by_workers - finding.named.size
  finding
}

// Returns one for each real minute.
pub fn findings(voyage: Voyage) -> List<Finding> {
  var known = Map<Situation, Finding>(), all = List.filled(voyage.horizon, Finding {})
  for minute in 0..voyage.horizon {
    if not voyage.operations.any(each => each.start <= minute < each.end) { continue }
    situation = Situation {
      running: voyage.operations.filter(each => each.start <= minute < each.end),
      qualified: voyage.sailors.map(sailor => sailor.roles_at(minute)),
      entries: voyage.sailors.map(sailor => sailor.sheet[minute]),
    }

    all[minute] = known.get_or_insert_by(situation, () => situation.finding())
  }

  all
}

// The real minutes from the first sheet to the last, of which the second is past the end.
pub fn period(voyage: Voyage) -> (Int, Int) {
  var start = voyage.horizon, end = 0
  for sailor in voyage.sailors {
    start = min(start, sailor.sheet.find_where(entry => entry != :no_sheet) else start)
    end = max(end, 1 + (sailor.sheet.find_last_where(entry => entry != :no_sheet) else -1))
  }

  (start, end)
}

// How many of the minutes before each real minute passed a test.
type Tally { before: List<Int> }

fn Tally.of(horizon: Int, is_counted: fn(Int) -> Bool) -> Tally {
  var before: List<Int> = [0]
  for minute in 0..horizon { before.push(before[minute] + Int(is_counted(minute))) }
  Tally { before }
}

fn Tally.between(self, start: Int, end: Int) -> Int {
  @before[end.clamp(0, @before.size - 1)] - @before[start.clamp(0, @before.size - 1)]
}

fn Tally.has(self, minute: Int) -> Bool { @between(minute, minute + 1) == 1 }

// The rest periods in some real minutes. Each has its first minute and the one after its last.
type Rests { list: List<(Int, Int)> }

fn Rests.of(start: Int, end: Int, is_rest: fn(Int) -> Bool) -> Rests {
  var list = List<(Int, Int)>(), first = start
  for minute in start..=end {
    if minute < end and is_rest(minute) { continue }
    if minute > first { list.push((first, minute)) }
    first = minute + 1
  }

  Rests { list }
}

// Drops the short ones, cuts the others off at a window's ends, and joins the pieces that hold its
// first and last minutes.
fn Rests.lengths(self, start: Int, limit: Limit) -> List<Int> {
  end = start + limit.window
  var lengths = List<Int>(), holds_first = false
  for (from, to) in @list {
    if to - from < (limit.shortest else 0) or to <= start or from >= end { continue }
    length = min(to, end) - max(from, start)
    if holds_first and to >= end { lengths[0] += length } else { lengths.push(length) }
    if from <= start { holds_first = true }
  }

  lengths.sort_by(length => -length)
  lengths
}

fn Rests.figure(self, start: Int, limit: Limit) -> Int {
  lengths = @lengths(start, limit)
  lengths.first_items(limit.max_periods else lengths.size).sum()
}

// One person's time, as one limit sees it.
pub type Record {
  limit: Limit,
  period: (Int, Int),
  aboard: Tally,
  declared: Tally,
  sure_rest: Tally,
  sure_work: Tally,
  with_sheet: Tally,
  declared_rests: Rests,
  sure_rests: Rests,
  possible_rests: Rests,
}

pub fn Record.of(
  person: Size,
  sailor: Sailor,
  found: [Finding],
  limit: Limit,
  period: (Int, Int),
) -> Record {
  (sheet, window) = (sailor.sheet, limit.window)
  declared = Tally.of(sheet.size, at => sheet[at] == :rest)
  sure_rest = Tally.of(sheet.size, at => {
    sheet[at] == :rest and not found[at].named.has(person) and not found[at].group.has(person)
  })

  sure_work = Tally.of(sheet.size, at => sheet[at] == :work or found[at].named.has(person))
  Record {
    limit,
    period,
    aboard: Tally.of(sheet.size, at => sailor.is_aboard(at)),
    declared,
    sure_rest,
    sure_work,
    with_sheet: Tally.of(sheet.size, at => sheet[at] != :no_sheet),
    declared_rests: Rests.of(0, sheet.size, at => declared.has(at)),
    sure_rests: Rests.of(0, sheet.size, at => sure_rest.has(at)),
    possible_rests: Rests.of(period.0 - 3 * window, period.1 + 3 * window, at => {
      not (sure_work.has(at) and period.0 - window <= at < period.1 + window)
    }),
  }
}

pub fn Record.totals(self, start: Int) -> Totals {
  plain = @plain_totals(start)
  if @limit.max_periods is none and @limit.shortest is none { return plain }
  Totals {
    ..plain,
    declared: @declared_rests.figure(start, @limit),
    least: @sure_rests.figure(start, @limit),
    most: @possible_rests.figure(start, @limit),
  }
}

// Nothing counts as known that's more than a window's length after the period.
fn Record.plain_totals(self, start: Int) -> Totals {
  window = @limit.window
  end = min(start, @period.1) + window
  Totals {
    declared: @declared.between(start, end),
    least: @sure_rest.between(start, end),
    most: window - @sure_work.between(start, end),
    without_sheet: window - @with_sheet.between(start, end),
  }
}

// Returns the start of each window in the stretches of known time, which may take in the work
// that's up to `reach` minutes outside the period.
fn Record.starts(self, window: Int, period: (Int, Int), reach: Int) -> Set<Int> {
  var stretches = List<(Int, Int)>()
  for at in period.0 - reach..period.1 + reach {
    is_aboard = period.0 <= at < period.1 and @aboard.between(at, at + 1) == 1
    if not is_aboard and @sure_work.between(at, at + 1) == 0 { continue }
    if stretches.last() is some((start, end)) and at - end < window {
      stretches[stretches.size - 1] = (start, at + 1)
    } else {
      stretches.push((at, at + 1))
    }
  }

  Set.of(stretches.flat_map(((first, end)) => {
    List.filled_by(max(end - first - window, 0) + 1, at => first + at)
  }))
}

data Window { start: Int, totals: Totals, verdict: Verdict }

fn verdict_on(totals: Totals, limit: Limit) -> Verdict {
  if totals.least >= limit.rest { return :met }
  if totals.most >= limit.rest { :may_fall_short } else { :falls_short }
}

fn Record.shortfall_of(self, run: [Window]) -> Shortfall {
  worst = run.min_by(each => if each.verdict == :falls_short {
    (each.totals.most, each.totals.least)
  } else {
    (each.totals.least, each.totals.most)
  }) else panic("no run is empty")

  rests = if worst.verdict == :falls_short { @possible_rests } else { @sure_rests }
  Shortfall {
    verdict: worst.verdict,
    first_start: run[0].start,
    last_start: run[run.size - 1].start,
    worst_start: worst.start,
    worst: worst.totals,
    worst_periods: @limit.max_periods.map(_ => rests.lengths(worst.start, @limit)),
  }
}

pub fn Record.review(self) -> (Lowest?, List<Shortfall>) {
  (limit, period) = (@limit, @period)
  always = @starts(limit.window, period, reach: 0)
  further = @starts(limit.window, period, reach: limit.window)
  var all = List<Window>(), runs = List<List<Window>>()
  for start in period.0 - limit.window..period.1 + limit.window {
    totals = @totals(start)
    window = Window { start, totals, verdict: verdict_on(totals, limit) }
    if not (always.has(start) or (further.has(start) and window.verdict == :falls_short)) {
      continue
    }

    is_same_run =
      all.last() is some(last) and last.start == start - 1 and last.verdict == window.verdict
    if not is_same_run { runs.push([]) }
    runs[runs.size - 1].push(window)
    all.push(window)
  }

  (lowest_of(all), runs.filter(run => run[0].verdict != :met).map(run => @shortfall_of(run)))
}

fn lowest_of(windows: [Window]) -> Lowest? {
  Lowest {
    declared: try windows.map(window => window.totals.declared).min(),
    least: try windows.map(window => window.totals.least).min(),
    most: try windows.map(window => window.totals.most).min(),
  }
}
