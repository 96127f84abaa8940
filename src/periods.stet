// Adds up the longest few rest periods in every window of a given length.
import ./spans { Span }

pub type PeriodCount = Int where it >= 1

// Keeps the total of the longest `count` of some periods, as they come and go.
type Ranking {
  count: PeriodCount,
  lengths: List<Int> = [],  // longest first
  total: Int = 0,
}

// Returns what one more period would add to the total, by taking the last place that counts.
fn Ranking.gain(self, length: Int) -> Int { max(length - (@lengths.get(@count - 1) else 0), 0) }

fn Ranking.add(edit self, length: Int) {
  if length == 0 { return }
  @total += @gain(length)
  @lengths.insert(@lengths.partition_point(each => each >= length), length)
}

fn Ranking.remove(edit self, length: Int) {
  if length == 0 { return }
  _ = @lengths.remove(@lengths.partition_point(each => each >= length) - 1)
  @total -= @gain(length)
}

// Some minutes in a row, which are taken in at one end and dropped at the other.
type Window {
  runs: Deque<Int>,  // the rest before, between and after the minutes of work, even if it's 0
  inner: Ranking,    // all of those but the first and the last
}

fn Window.new(max_periods: PeriodCount) -> Window {
  Window { runs: Deque.of([0]), inner: Ranking { count: max_periods } }
}

fn Window.add(edit self, is_rest: Bool) {
  last = @runs.size - 1
  if is_rest {
    @runs[last] += 1
  } else {
    if last > 0 { @inner.add(@runs[last]) }
    @runs.push_back(0)
  }
}

fn Window.drop_first(edit self) {
  if @runs[0] > 0 {
    @runs[0] -= 1
  } else {
    @runs.pop_front()
    if @runs.size > 1 { @inner.remove(@runs[0]) }
  }
}

// The rest at the two ends is one period.
fn Window.figure(self) -> Int {
  ends = if @runs.size == 1 { @runs[0] } else { @runs[0] + @runs[@runs.size - 1] }
  @inner.total + @inner.gain(ends)
}

// Takes whether each minute is rest. Returns the total of the longest `max_periods` periods in each
// window that fits in those minutes.
pub fn rolling_figures(rested: [Bool], length: Size, max_periods: PeriodCount) -> List<Int> {
  require 1 <= length <= rested.size

  var window = Window.new(max_periods), figures = List<Int>()
  for at, is_rest in rested {
    window.add(is_rest)
    if at + 1 < length { continue }
    figures.push(window.figure())
    window.drop_first()
  }

  figures
}

// Takes the rest in one window, in order. Returns the lengths of its periods, longest first.
pub fn lengths_in(window: Span, pieces: [Span]) -> List<Int> {
  var lengths = pieces.map(piece => piece.length())
  if pieces is [first, .., last] and first.start == window.start and last.end == window.end {
    lengths[0] += lengths.remove(lengths.size - 1)
  }

  lengths.sorted_by(length => -length)
}
