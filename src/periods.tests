// Each character is a minute, which is rest if it's a z.
fn figures_of(minutes: Str, length: Size, max_periods: PeriodCount) -> List<Int> {
  rolling_figures(minutes.bytes.map(minute => minute == 'z'), length, max_periods)
}

test "only the longest periods count" {
  expect [1, 2, 3, 4].map(count => figures_of("-zz-z-zzzz-", 11, count)[0]) == [4, 6, 7, 7]
}

test "a period is cut off at a window's ends" {
  expect figures_of("---zzzz---", 3, 1) == [0, 1, 2, 3, 3, 2, 1, 0]
}

test "a steady routine gets one answer wherever its window starts" {
  expect figures_of("zzz-zz--".repeat(3), 8, 1) == List.filled(17, 3)
}

// Turns the window round until it starts with work, so that the rest at its ends is in one piece.
fn slow_figure(take minutes: List<Bool>, max_periods: Int) -> Int {
  minutes.rotate_left(minutes.find(false) else 0)
  minutes
    .split_where(is_rest => not is_rest)
    .map(period => period.size)
    .sorted()
    .last_items(max_periods)
    .sum()
}

type Length = Size where 1 <= it <= 30
type Count = PeriodCount where it <= 6

test "each window's figure is that of its own minutes" (
  rested: [Bool; 60],
  length: Length,
  count: Count,
) {
  expect rolling_figures(rested, length, count)
    == List.filled_by(61 - length, start => slow_figure(rested[start..start + length], count))
}

test "more rest never lowers a figure, and none is above the plain total" (
  rested: [Bool; 30],
  count: Count,
) {
  var more = rested
  more[each(0..30)] = true
  figure = rolling_figures(rested, 30, count)[0]
  expect figure <= rolling_figures(more, 30, count)[0]
  expect figure <= rested.count(is_rest => is_rest)
}

fn lengths_of(pieces: [(Int, Int)]) -> List<Int> {
  lengths_in(Span { start: 0, end: 20 }, pieces.map(((start, end)) => Span { start, end }))
}

test "the pieces at a window's ends are listed as one period only if they hold both" {
  expect lengths_of([(0, 2), (5, 9), (17, 20)]) == [5, 4]
  expect lengths_of([(1, 2), (5, 9), (17, 20)]) == [4, 3, 1]
  expect lengths_of([(0, 2), (5, 9), (17, 19)]) == [4, 2, 2]
  expect lengths_of([(0, 20)]) == [20]
  expect lengths_of([]) == []
}
