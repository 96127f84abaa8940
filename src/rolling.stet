// Adds up one person's rest in every window of a given length, and compares it with a limit.
import ./limits { Limit }

// What's known of one minute of a person's time. The columns say whether the sheet shows rest,
// whether it's sure that they rested, whether it's sure that they worked, and whether there's a
// sheet.
pub table Minute  | is_declared: Bool | is_rest: Bool | is_work: Bool | has_sheet: Bool {
  work            | false             | false         | true          | true
  rest            | true              | true          | false         | true
  doubtful_rest   | true              | false         | false         | true
  disproved_rest  | true              | false         | true          | true
  unrecorded      | false             | false         | false         | false
  unrecorded_work | false             | false         | true          | false
}

// Returns what's known once the log shows that the person may have been working.
pub fn Minute.doubted(self) -> Minute {
  // Their rest is no longer sure, and nothing is held against them.
  claim not result.is_rest and result.is_work == @is_work
  claim result.is_declared == @is_declared and result.has_sheet == @has_sheet

  if self == :rest { :doubtful_rest } else { self }
}

// Returns what's known once the log shows that the person must have been working.
pub fn Minute.disproved(self) -> Minute {
  claim not result.is_rest and result.is_work
  claim result.is_declared == @is_declared and result.has_sheet == @has_sheet

  match self {
    :work => :work
    :rest | :doubtful_rest | :disproved_rest => :disproved_rest
    :unrecorded | :unrecorded_work => :unrecorded_work
  }
}

// The minutes of rest in one window. The corrected total is from `least` to `most`.
pub data Totals { declared: Int, least: Int, most: Int, without_sheet: Int }

pub type Verdict = met | may_fall_short | falls_short

pub fn Totals.verdict(self, limit: Limit) -> Verdict {
  if @most < limit.rest { return :falls_short }
  if @least < limit.rest { :may_fall_short } else { :met }
}

// Counts a minute in a window in place of an unrecorded one, or with a `sign` of -1, undoes that.
fn Totals.count(edit self, minute: Minute, sign: Int) {
  if minute.is_declared { @declared += sign }
  if minute.is_rest { @least += sign }
  if minute.is_work { @most -= sign }
  if minute.has_sheet { @without_sheet -= sign }
}

// The minutes of the window that starts at `start`, as far as the record goes.
pub spec fn window_at(minutes: [Minute], start: Int, window: Int) -> [Minute] {
  if 0 <= start <= minutes.size and window >= 0 {
    minutes[start..min(start + window, minutes.size)]
  } else {
    []
  }
}

pub spec fn are_totals_of(totals: Totals, minutes: [Minute], window: Int) -> Bool {
  totals.declared == minutes.count(minute => minute.is_declared)
    and totals.least == minutes.count(minute => minute.is_rest)
    and totals.most == window - minutes.count(minute => minute.is_work)
    and totals.without_sheet == window - minutes.count(minute => minute.has_sheet)
}

// Returns the totals of the windows that start at the first `count` minutes. The part of a window
// that's past the last minute is unrecorded.
pub fn rolling_totals(minutes: [Minute], window: Size, count: Int) -> List<Totals> {
  require 1 <= count <= minutes.size + 1, window >= 1
  claim result.size == count
  claim every start, totals in result {
    are_totals_of(totals, window_at(minutes, start, window), window)
  }

  var totals = Totals { declared: 0, least: 0, most: window, without_sheet: window }
  for end in 0..min(window, minutes.size) {
    invariant are_totals_of(totals, minutes[..end], window)

    totals.count(minutes[end], 1)
  }

  var all: List<Totals> = [totals]
  for passed in 0..count - 1 {
    invariant all.size == passed + 1
    invariant are_totals_of(totals, window_at(minutes, passed, window), window)
    invariant every start, each in all {
      are_totals_of(each, window_at(minutes, start, window), window)
    }

    totals.count(minutes[passed], -1)
    if passed + window < minutes.size { totals.count(minutes[passed + window], 1) }
    prove are_totals_of(totals, window_at(minutes, all.size, window), window)
    all.push(totals)
  }

  all
}

// Returns how many of the minutes are true, in each window that fits in them.
pub fn rolling_counts(minutes: [Bool], window: Size) -> List<Int> {
  require 1 <= window <= minutes.size
  claim result.size == minutes.size - window + 1
  claim every start, count in result { count == minutes[start..start + window].count(each => each) }

  var count = minutes[..window].count(each => each)
  var all: List<Int> = [count]
  for passed in 0..minutes.size - window {
    invariant count == minutes[passed..passed + window].count(each => each)

    count += Int(minutes[passed + window]) - Int(minutes[passed])
    all.push(count)
  }

  all
}

// The windows from `first` to `last`, which all have the same verdict. `worst` is the earliest of
// those with the least rest.
pub data Run { verdict: Verdict, first: Size, last: Size, worst: Size }

// A certain shortfall is measured by the most rest that's possible, and a doubtful one by the
// least.
fn is_worse(a: Totals, b: Totals, verdict: Verdict) -> Bool {
  if verdict == :falls_short {
    (a.most, a.least) < (b.most, b.least)
  } else {
    (a.least, a.most) < (b.least, b.most)
  }
}

// A run is called certain exactly if even the most rest is too little, in each of its windows.
pub spec fn is_fair(run: Run, windows: [Totals], limit: Limit) -> Bool {
  run.first <= run.worst <= run.last < windows.size and every at in run.first..=run.last {
    match run.verdict {
      :falls_short => windows[at].most < limit.rest
      :may_fall_short => windows[at].least < limit.rest <= windows[at].most
      :met => false
    }
  }
}

// Returns the runs of windows that don't surely meet the limit, in order.
pub fn shortfalls(windows: [Totals], limit: Limit) -> List<Run> {
  // No window that may be short is left out.
  claim every at, totals in windows {
    if totals.least < limit.rest {
      any run in result { run.first <= at <= run.last }
    }
  }

  claim every run in result { is_fair(run, windows, limit) }

  var runs = List<Run>()
  for at, totals in windows {
    invariant every run in runs { run.last < at and is_fair(run, windows, limit) }

    verdict = totals.verdict(limit)
    if verdict == :met { continue }
    if runs.last() is some(run) and run.last == at - 1 and run.verdict == verdict {
      worst = if is_worse(totals, windows[run.worst], verdict) { at } else { run.worst }
      runs[runs.size - 1] = Run { ..run, last: at, worst }
    } else {
      runs.push(Run { verdict, first: at, last: at, worst: at })
    }
  }

  runs
}
