type Small = Int where 0 <= it <= 12

fn span_of(pair: (Small, Small)) -> Span { Span { start: pair.0, end: pair.0 + pair.1 + 1 } }

test "a set holds each minute of its spans once" (pairs: [(Small, Small)], ends: (Small, Small)) {
  given = pairs.map(span_of)
  spans = Spans.of(given)
  var added = Spans.of([])
  for span in given { added.add(span) }
  expect added == spans

  bounds = span_of(ends)
  for minute in -1..27 {
    is_in = given.any(span => span.start <= minute and minute < span.end)
    is_in_bounds = bounds.start <= minute and minute < bounds.end
    expect spans.has(minute) == is_in
    expect spans.list.count(span => span.has(minute)) == Int(is_in)
    expect spans.within(bounds).count(span => span.has(minute)) == Int(is_in_bounds and is_in)
    expect spans.holes(bounds).count(span => span.has(minute)) == Int(is_in_bounds and not is_in)
  }
}

test "only a break that's shorter than the given length is bridged" {
  spans = [Span { start: 7, end: 9 }, Span { start: 0, end: 4 }]
  expect Spans.bridging(spans, 3).list.size == 2
  expect Spans.bridging(spans, 4).list == [Span { start: 0, end: 9 }]
  expect Spans.of(spans).extent() == Span { start: 0, end: 9 }
  expect Spans.of([]).extent() is none
}
