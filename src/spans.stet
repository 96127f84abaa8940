// Stretches of real time. A minute is a position on the one timeline that everything is put on, so
// subtracting two of them gives the time that really passed, whatever the ship's clock did.

// The minutes from `start` up to, but not including, `end`.
pub data Span { start: Int, end: Int } where start < end

// Returns none if there would be no minute in it.
pub fn Span.between(start: Int, end: Int) -> Span? {
  if start < end { Span { start, end } } else { none }
}

pub fn Span.length(self) -> Int { @end - @start }

pub fn Span.has(self, minute: Int) -> Bool { @start <= minute < @end }

pub fn Span.overlap(self, other: Span) -> Span? {
  Span.between(max(@start, other.start), min(@end, other.end))
}

pub spec fn covers(spans: [Span], minute: Int) -> Bool {
  any span in spans { span.start <= minute < span.end }
}

// The spans are in order, with at least `distance` minutes from each to the next.
pub spec fn are_apart(spans: [Span], distance: Int) -> Bool {
  every j in 0..spans.size {
    every i in 0..j { spans[j].start - spans[i].end >= distance }
  }
}

// The minute is in one of the spans, or between two that are less than `break_length` apart.
pub spec fn bridges(spans: [Span], break_length: Int, minute: Int) -> Bool {
  any a in spans {
    any b in spans { a.start <= minute < b.end and b.start - a.end < break_length }
  }
}

// A set of minutes, kept as spans that are in order and don't touch.
pub type Spans { pub readonly list: List<Span> = [] }
  claim are_apart(@list, 1)

// The spans may be in any order, and may overlap.
pub fn Spans.of(spans: [Span]) -> Spans {
  claim every minute: Int { covers(result.list, minute) == covers(spans, minute) }

  Spans.bridging(spans, 1)
}

// Like `of`, but also takes in each break between the spans that's shorter than `break_length`.
pub fn Spans.bridging(spans: [Span], break_length: Int) -> Spans {
  require break_length >= 1
  claim are_apart(result.list, break_length)
  claim every span in spans {
    any whole in result.list { whole.start <= span.start and span.end <= whole.end }
  }

  claim every minute: Int {
    covers(result.list, minute) == bridges(spans, break_length, minute)
  }

  sorted = spans.sorted_by(each => each.start)
  var list = List<Span>()
  for at, span in sorted {
    invariant every whole in list {
      every next in sorted[at..] { whole.start <= next.start }
    }

    invariant every whole in list {
      any done in spans { done.end == whole.end }
    }

    invariant every minute: Int {
      if covers(list, minute) { bridges(spans, break_length, minute) }
    }

    if list.last() is some(last) and span.start - last.end < break_length {
      list[list.size - 1] = Span { start: last.start, end: max(last.end, span.end) }
    } else {
      list.push(span)
    }
  }

  Spans { list }
}

pub fn Spans.add(edit self, span: Span) {
  claim every minute: Int {
    covers(@list, minute) == (span.start <= minute < span.end or covers(old @list, minute))
  }

  // It takes the place of the spans that it touches.
  first = @list.partition_point(each => each.end < span.start)
  end = @list.partition_point(each => each.start <= span.end)
  whole = if first < end {
    Span { start: min(span.start, @list[first].start), end: max(span.end, @list[end - 1].end) }
  } else {
    span
  }

  @list.remove_range(first, end)
  @list.insert(first, whole)
}

// Returns the spans that end after this minute.
fn Spans.after(self, minute: Int) -> [Span] {
  claim are_apart(result, 1)
  claim every span in result { span.end > minute }
  claim every later: Int {
    if later >= minute { covers(result, later) == covers(@list, later) }
  }

  @list[@list.partition_point(span => span.end <= minute)..]
}

pub fn Spans.has(self, minute: Int) -> Bool {
  claim result == covers(@list, minute)

  @after(minute).first() is some(span) and span.has(minute)
}

// Returns the parts of `bounds` that are in this set.
pub fn Spans.within(self, bounds: Span) -> List<Span> {
  claim are_apart(result, 1)
  claim every part in result { bounds.start <= part.start and part.end <= bounds.end }
  claim every minute: Int {
    covers(result, minute) == (bounds.start <= minute < bounds.end and covers(@list, minute))
  }

  later = @after(bounds.start)
  var parts = List<Span>()
  for at, span in later {
    invariant parts.size == at
    invariant every i in 0..at {
      parts[i].start == max(later[i].start, bounds.start)
        and parts[i].end == min(later[i].end, bounds.end)
    }

    parts.push(span.overlap(bounds) else break)
  }

  parts
}

// Returns the parts of `bounds` that aren't in this set.
pub fn Spans.holes(self, bounds: Span) -> List<Span> {
  claim are_apart(result, 1)
  claim every minute: Int {
    covers(result, minute) == (bounds.start <= minute < bounds.end and not covers(@list, minute))
  }

  parts = @within(bounds)
  var holes = List<Span>(), start = bounds.start
  for at, part in parts {
    invariant start == if at == 0 { bounds.start } else { parts[at - 1].end }
    invariant are_apart(holes, 1) and every hole in holes { hole.end < start }
    invariant every minute: Int {
      covers(holes, minute) == (bounds.start <= minute < start and not covers(parts, minute))
    }

    if Span.between(start, part.start) is some(hole) { holes.push(hole) }
    start = part.end
  }

  if Span.between(start, bounds.end) is some(hole) { holes.push(hole) }
  holes
}

// Returns the span from the first minute to the last, or none if there are no minutes.
pub fn Spans.extent(self) -> Span? {
  claim (result is none) == @list.is_empty()
  claim if result is some(all) {
    covers(@list, all.start) and covers(@list, all.end - 1) and every minute: Int {
      if covers(@list, minute) { all.start <= minute < all.end }
    }
  }

  Span { start: (try @list.first()).start, end: (try @list.last()).end }
}
