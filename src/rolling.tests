type Length = Size where 1 <= it <= 6

test "each window's totals are those of its own minutes" (minutes: [Minute], window: Length) {
  count = each(max(minutes.size - window + 1, 1), minutes.size + 1)
  all = rolling_totals(minutes, window, count)
  expect all.size == count
  for start, totals in all {
    seen = List.filled_by(window, at => minutes.get(start + at) else :unrecorded)
    expect totals == Totals {
      declared: seen.count(minute => minute is :rest | :doubtful_rest | :disproved_rest),
      least: seen.count(minute => minute is :rest),
      most: seen.count(minute => minute is :rest | :doubtful_rest | :unrecorded),
      without_sheet: seen.count(minute => minute is :unrecorded | :unrecorded_work),
    }
  }
}

test "each window's count is that of its own minutes" (minutes: [Bool; 12], window: Length) {
  expect rolling_counts(minutes, window)
    == List.filled_by(13 - window, start => minutes[start..start + window].count(each => each))
}

fn runs_in(minutes: [Minute]) -> List<Run> {
  shortfalls(rolling_totals(minutes, 3, max(minutes.size - 2, 1)), Limit { window: 3, rest: 2 })
}

test "exactly the limit is enough" {
  expect runs_in([:rest, :rest, :work, :rest, :rest]).is_empty()
}

test "a run ends where the verdict changes, and knows its worst window" {
  expect runs_in([:rest, :doubtful_rest, :work, :disproved_rest, :work, :rest, :rest]) == [
    Run { verdict: :may_fall_short, first: 0, last: 0, worst: 0 },
    Run { verdict: :falls_short, first: 1, last: 3, worst: 2 },
  ]
}

test "a record that's shorter than the window can still settle it" {
  expect runs_in([:work, :work]) == [Run { verdict: :falls_short, first: 0, last: 0, worst: 0 }]
  expect runs_in([:work, :rest]) == [Run { verdict: :may_fall_short, first: 0, last: 0, worst: 0 }]
  expect runs_in([:rest, :rest]).is_empty()
}
