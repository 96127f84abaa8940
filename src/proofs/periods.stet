// Why a window that's moved a minute at a time keeps the right figure.
part of periods

spec fn positive(lengths: [Int]) -> [Int] { lengths.filter(length => length > 0) }

spec fn is_ranked(lengths: [Int]) -> Bool {
  (every length in lengths { length > 0 }) and every j in 0..lengths.size {
    every i in 0..j { lengths[i] >= lengths[j] }
  }
}

spec fn Ranking.is_right(self) -> Bool {
  is_ranked(@lengths) and @total == longest(@lengths, @count)
}

spec fn Window.is_right(self, max_periods: Int) -> Bool {
  @runs.items().size >= 1
    and (every run in @runs.items() { run >= 0 })
    and @inner.count == max_periods
    and @inner.is_right()
    and is_permutation(@inner.lengths, positive(inner_runs(@runs.items())))
}

spec fn shortened(runs: [Int]) -> [Int] {
  first = runs.first() else return []
  if first > 0 { [first - 1] + runs[1..] } else { runs[1..] }
}

proof fn runs_from_the_front(is_rest: Bool, others: [Bool]) {
  claim runs_of([is_rest] + others)
    == if is_rest { [runs_of(others)[0] + 1] + runs_of(others)[1..] } else { [0] + runs_of(others) }

  if others.size > 0 { runs_from_the_front(is_rest, others[..others.size - 1]) }
}

proof fn first_minute_is_dropped(rested: [Bool]) {
  require rested.size > 0
  claim runs_of(rested) != [0] and shortened(runs_of(rested)) == runs_of(rested[1..])
}

// ## The longest few of some lengths

proof fn more_count_for_more(lengths: [Int], count: Int) {
  claim longest(lengths, count - 1) <= longest(lengths, count)

  if lengths.size > 0 {
    more_count_for_more(lengths[..lengths.size - 1], count)
    more_count_for_more(lengths[..lengths.size - 1], count - 1)
  }
}

proof fn one_more(lengths: [Int], length: Int, count: Int) {
  claim longest(lengths + [length], count)
    == if count <= 0 {
      0
    } else {
      max(longest(lengths, count), longest(lengths, count - 1) + length)
    }
}

proof fn any_may_be_last(lengths: [Int], at: Int, count: Int) {
  require 0 <= at < lengths.size
  claim longest(lengths, count) == longest(lengths.without(at) + [lengths[at]], count)

  last = lengths.size - 1
  if at < last {
    any_may_be_last(lengths[..last], at, count)
    any_may_be_last(lengths[..last], at, count - 1)
  }
}

proof fn order_is_ignored(a: [Int], b: [Int], count: Int) {
  require is_permutation(a, b)
  decreases a.size
  claim longest(a, count) == longest(b, count)

  if a.last() is some(last) and b.find_where(each => each == last) is some(at) {
    order_is_ignored(a[..a.size - 1], b.without(at), count)
    order_is_ignored(a[..a.size - 1], b.without(at), count - 1)
    any_may_be_last(b, at, count)
  }
}

proof fn zeros_are_ignored(lengths: [Int], count: Int) {
  claim longest(positive(lengths), count) == longest(lengths, count)

  if lengths.last() is some(last) {
    others = lengths[..lengths.size - 1]
    zeros_are_ignored(others, count)
    zeros_are_ignored(others, count - 1)
    more_count_for_more(others, count)
  }
}

// So `longest` is the total of the first few, once they're in order.
proof fn longest_come_first(lengths: [Int], count: Int) {
  require is_ranked(lengths), count >= 1
  claim longest(lengths, count) == longest(lengths, count - 1) + (lengths.get(count - 1) else 0)

  if lengths.size > 0 {
    longest_come_first(lengths[..lengths.size - 1], count)
    if count > 1 { longest_come_first(lengths[..lengths.size - 1], count - 1) }
  }
}

proof fn gain_is_right(lengths: [Int], count: Int, length: Int) {
  require is_ranked(lengths), count >= 1
  claim longest(lengths + [length], count)
    == longest(lengths, count) + max(length - (lengths.get(count - 1) else 0), 0)
}

proof fn ranking_gives_figure(ranked: [Int], inner: [Int], count: Int, ends: Int) {
  require is_ranked(ranked), count >= 1, is_permutation(ranked, positive(inner))
  claim longest(inner + [ends], count)
    == longest(ranked, count) + max(ends - (ranked.get(count - 1) else 0), 0)

  longest_come_first(ranked, count)
  order_is_ignored(ranked, positive(inner), count - 1)
  zeros_are_ignored(inner, count)
}

// ## Why more rest never lowers a figure

proof fn turning_changes_nothing(is_rest: Bool, others: [Bool], count: Int) {
  claim figure_of([is_rest] + others, count) == figure_of(others + [is_rest], count)

  runs = runs_of(others)
  runs_from_the_front(is_rest, others)
  if is_rest {
    prove joined([runs[0] + 1] + runs[1..]) == joined(extended(runs, true))
  } else {
    // The periods are the same, but the first has become the last.
    prove joined([0] + runs) == runs and joined(runs + [0]) == runs.without(0) + [runs[0]]
    any_may_be_last(runs, 0, count)
  }
}

// Rest in the last minute joins the period before it to the first one.
proof fn last_minute_helps(others: [Bool], count: Int) {
  claim figure_of(others + [false], count) <= figure_of(others + [true], count)

  runs = runs_of(others)
  (first, last) = (runs[0], runs[runs.size - 1])
  if runs.size > 1 {
    inner = inner_runs(runs)
    prove joined(extended(runs, true)) == inner + [first + last + 1]
    one_more(inner + [last], first, count)
    more_count_for_more(inner, count - 1)
  }
}

proof fn runs_add_up(rested: [Bool]) {
  claim runs_of(rested).sum() == rested.count(is_rest => is_rest)

  if rested.size > 0 { runs_add_up(rested[..rested.size - 1]) }
}

proof fn sum_is_the_most(lengths: [Int], count: Int) {
  require every length in lengths { length >= 0 }
  claim longest(lengths, count) <= lengths.sum()
  claim if count >= lengths.size { longest(lengths, count) == lengths.sum() }

  if lengths.size > 0 {
    sum_is_the_most(lengths[..lengths.size - 1], count)
    sum_is_the_most(lengths[..lengths.size - 1], count - 1)
  }
}

proof fn is_one_run(rested: [Bool]) {
  require rested.all(is_rest => is_rest)
  claim runs_of(rested) == [rested.size]

  if rested.size > 0 { is_one_run(rested[..rested.size - 1]) }
}

// ## How figures compare, for the proofs of other modules

pub spec fn is_within(less: [Bool], more: [Bool]) -> Bool {
  less.size == more.size and every at, is_rest in less { not is_rest or more[at] }
}

// Trading a window's first minutes for as many after its end turns it round, which changes nothing
// if they're alike. So it comes down to which have the more rest.
pub proof fn moving_on(passed: [Bool], kept: [Bool], added: [Bool], max_periods: Int) {
  require passed.size == added.size
  decreases passed.size
  claim if is_within(passed, added) {
    figure_of(passed + kept, max_periods) <= figure_of(kept + added, max_periods)
  }

  claim if is_within(added, passed) {
    figure_of(kept + added, max_periods) <= figure_of(passed + kept, max_periods)
  }

  if passed.size > 0 {
    middle = passed[1..] + kept
    turning_changes_nothing(passed[0], middle, max_periods)
    last_minute_helps(middle, max_periods)
    moving_on(passed[1..], kept + [added[0]], added[1..], max_periods)
  }
}

// A figure is never above the plain total, and is just that if every period counts.
pub proof fn total_is_the_most(rested: [Bool], max_periods: Int) {
  claim figure_of(rested, max_periods) <= rested.count(is_rest => is_rest)
  claim if max_periods >= rested.size {
    figure_of(rested, max_periods) == rested.count(is_rest => is_rest)
  }

  runs = runs_of(rested)
  runs_add_up(rested)
  sum_is_the_most(joined(runs), max_periods)
}

pub proof fn unbroken_rest_counts(rested: [Bool], max_periods: Int) {
  require rested.all(is_rest => is_rest), max_periods >= 1
  claim figure_of(rested, max_periods) == rested.size

  is_one_run(rested)
}
