// Stretches of real time. A minute is a position on the one timeline that everything is put on, so
// subtracting two of them gives the time that really passed, whatever the ship's clock did.

// The minutes from `start` up to, but not including, `end`.
pub data Span { start: Int, end: Int } where start < end

// Returns none if there would be no minute in it.
pub fn Span.between(start: Int, end: Int) -> Span? {
  if start < end { Span { start, end } } else { none }
}

pub fn Span.length(self) -> Int { @end - @start }

pub fn Span.has(self, minute: Int) -> Bool { @start <= minute < @end }

pub fn Span.overlap(self, other: Span) -> Span? {
  Span.between(max(@start, other.start), min(@end, other.end))
}

// A set of minutes, kept as spans that are in order and don't touch.
pub type Spans { pub readonly list: List<Span> = [] }

// The spans may be in any order, and may overlap.
pub fn Spans.of(spans: [Span]) -> Spans { Spans.bridging(spans, 1) }

// Like `of`, but also takes in each break between the spans that's shorter than `break_length`.
pub fn Spans.bridging(spans: [Span], break_length: Int) -> Spans {
  require break_length >= 1

  var list = List<Span>()
  for span in spans.sorted_by(each => each.start) {
    if list.last() is some(last) and span.start - last.end < break_length {
      list[list.size - 1] = Span { start: last.start, end: max(last.end, span.end) }
    } else {
      list.push(span)
    }
  }

  Spans { list }
}

// Returns the spans that end after this minute.
fn Spans.after(self, minute: Int) -> [Span] {
  @list[@list.partition_point(span => span.end <= minute)..]
}

pub fn Spans.has(self, minute: Int) -> Bool {
  @after(minute).first() is some(span) and span.has(minute)
}

// Returns the parts of `bounds` that are in this set.
pub fn Spans.within(self, bounds: Span) -> List<Span> {
  var parts = List<Span>()
  for span in @after(bounds.start) { parts.push(span.overlap(bounds) else break) }
  parts
}

// Returns the parts of `bounds` that aren't in this set.
pub fn Spans.holes(self, bounds: Span) -> List<Span> {
  var holes = List<Span>(), start = bounds.start
  for part in @within(bounds) {
    if Span.between(start, part.start) is some(hole) { holes.push(hole) }
    start = part.end
  }

  if Span.between(start, bounds.end) is some(hole) { holes.push(hole) }
  holes
}

// Returns the span from the first minute to the last, or none if there are no minutes.
pub fn Spans.extent(self) -> Span? {
  Span { start: (try @list.first()).start, end: (try @list.last()).end }
}
