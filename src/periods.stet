// Adds up the longest few rest periods in every window of a given length.
part proofs/periods

import ./spans { Span }

pub type PeriodCount = Int where it >= 1

// The lengths of the rest before, between and after the minutes of work, even if they're 0.
spec fn runs_of(rested: [Bool]) -> [Int] {
  claim 1 <= result.size <= rested.size + 1 and every run in result { run >= 0 }

  is_rest = rested.last() else return [0]
  extended(runs_of(rested[..rested.size - 1]), is_rest)
}

spec fn extended(runs: [Int], is_rest: Bool) -> [Int] {
  last = runs.last() else return []
  if is_rest { runs[..runs.size - 1] + [last + 1] } else { runs + [0] }
}

spec fn inner_runs(runs: [Int]) -> [Int] {
  if runs.size < 2 { [] } else { runs[1..runs.size - 1] }
}

// The rest at a window's two ends is one period.
spec fn joined(runs: [Int]) -> [Int] {
  if runs.size < 2 { runs } else { inner_runs(runs) + [runs[0] + runs[runs.size - 1]] }
}

// The most that any `count` or fewer of these add up to.
spec fn longest(lengths: [Int], count: Int) -> Int {
  claim result >= 0

  if count <= 0 or lengths.size == 0 { return 0 }
  others = lengths[..lengths.size - 1]
  max(longest(others, count), longest(others, count - 1) + lengths[lengths.size - 1])
}

// Takes whether each minute of a window is rest.
pub spec fn figure_of(rested: [Bool], max_periods: Int) -> Int {
  opaque
  longest(joined(runs_of(rested)), max_periods)
}

// Keeps the total of the longest `count` of some periods, as they come and go.
type Ranking {
  count: PeriodCount,
  lengths: List<Int> = [],  // longest first
  total: Int = 0,
}

// Returns what one more period would add to the total, by taking the last place that counts.
fn Ranking.gain(self, length: Int) -> Int { max(length - (@lengths.get(@count - 1) else 0), 0) }

fn Ranking.add(edit self, length: Int) {
  proved require @is_right() and length >= 0
  claim @is_right() and @count == old @count
  claim is_permutation(@lengths, old @lengths + positive([length]))

  if length == 0 { return }
  @total += @gain(length)
  @lengths.insert(@lengths.partition_point(each => each >= length), length)
  proof gain_is_right(old @lengths, @count, length)
  proof order_is_ignored(@lengths, old @lengths + [length], @count)
}

fn Ranking.remove(edit self, length: Int) {
  proved require @is_right() and (length == 0 or @lengths.has(length))
  claim @is_right() and @count == old @count
  claim is_permutation(@lengths + positive([length]), old @lengths)

  if length == 0 { return }
  _ = @lengths.remove(@lengths.partition_point(each => each >= length) - 1)
  @total -= @gain(length)
  proof gain_is_right(@lengths, @count, length)
  proof order_is_ignored(@lengths + [length], old @lengths, @count)
}

// Some minutes in a row, which are taken in at one end and dropped at the other.
type Window {
  runs: Deque<Int>,  // the rest before, between and after the minutes of work, even if it's 0
  inner: Ranking,    // all of those but the first and the last
}

fn Window.new(max_periods: PeriodCount) -> Window {
  claim result.is_right(max_periods) and result.runs.items() == [0]

  Window { runs: Deque.of([0]), inner: Ranking { count: max_periods } }
}

fn Window.add(edit self, is_rest: Bool) {
  proved require @is_right(@inner.count)
  claim @is_right(old @inner.count) and @runs.items() == extended(old @runs.items(), is_rest)

  last = @runs.size - 1
  if is_rest {
    @runs[last] += 1
  } else {
    if last > 0 { @inner.add(@runs[last]) }
    @runs.push_back(0)
  }
}

fn Window.drop_first(edit self) {
  proved require @is_right(@inner.count) and @runs.items() != [0]
  claim @is_right(old @inner.count) and @runs.items() == shortened(old @runs.items())

  if @runs[0] > 0 {
    @runs[0] -= 1
  } else {
    @runs.pop_front()
    if @runs.size > 1 { @inner.remove(@runs[0]) }
  }
}

fn Window.figure(self) -> Int {
  proved require @is_right(@inner.count)
  claim result == longest(joined(@runs.items()), @inner.count)

  ends = if @runs.size == 1 { @runs[0] } else { @runs[0] + @runs[@runs.size - 1] }
  proof ranking_gives_figure(@inner.lengths, inner_runs(@runs.items()), @inner.count, ends)
  @inner.total + @inner.gain(ends)
}

// Takes whether each minute is rest. Returns the total of the longest `max_periods` periods in each
// window that fits in those minutes.
pub fn rolling_figures(rested: [Bool], length: Size, max_periods: PeriodCount) -> List<Int> {
  require 1 <= length <= rested.size
  claim result.size == rested.size - length + 1
  claim every start, figure in result {
    figure == figure_of(rested[start..start + length], max_periods)
  }

  var window = Window.new(max_periods), figures = List<Int>()
  for at, is_rest in rested {
    invariant figures.size == max(at + 1 - length, 0)
    invariant window.runs.items() == runs_of(rested[figures.size..at])

    window.add(is_rest)
    spec seen = rested[figures.size..at + 1]
    if at + 1 < length { continue }
    figures.push(window.figure())
    proof first_minute_is_dropped(seen)
    window.drop_first()
  }

  figures
}

// Takes the rest in one window, in order. Returns the lengths of its periods, longest first.
pub fn lengths_in(window: Span, pieces: [Span]) -> List<Int> {
  var lengths = pieces.map(piece => piece.length())
  if pieces is [first, .., last] and first.start == window.start and last.end == window.end {
    lengths[0] += lengths.remove(lengths.size - 1)
  }

  lengths.sorted_by(length => -length)
}
