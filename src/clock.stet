// Converts between what the ship's clock showed and minutes of real time. Lengths are only ever
// measured in real time, which is why a clock change can't create or remove rest.
import ./spans { Span }

// A date and time on the ship's clock, counted from 1970-01-01 00:00 on that clock. It's a type of
// its own so that it can't be taken for a real minute.
pub data Reading { minutes: Int }

// This reaches far past any date that can be written.
pub const all_time = Span { start: -(1 << 60), end: 1 << 60 }

// During `span`, the clock showed the real minute plus `ahead`.
data Setting { span: Span, ahead: Int }

pub type ShipClock { settings: List<Setting> } where settings.size > 0

// A clock change has to come after the one before it.
pub data OutOfOrder {}

// Real time is counted by this clock, as it ran before its first change.
pub fn ShipClock.new() -> ShipClock {
  ShipClock { settings: [Setting { span: all_time, ahead: 0 }] }
}

// Records that the clock was set to `to` when it showed `from`, and returns the real minute of
// that.
pub fn ShipClock.change(edit self, from: Reading, to: Reading) -> Int {
  last = @settings[@settings.size - 1]
  minute = from.minutes - last.ahead
  before = Span.between(last.span.start, minute) else fail OutOfOrder {}
  after = Span.between(minute, last.span.end) else panic("no date is at the end of time")
  @settings[@settings.size - 1].span = before
  @settings.push(Setting { span: after, ahead: to.minutes - minute })
  minute
}

// Returns what the clock showed. At the moment of a change, that's the new time.
pub fn ShipClock.reading_at(self, minute: Int) -> Reading {
  setting =
    @settings.first_where(each => each.span.has(minute)) else panic("the settings cover all time")
  Reading { minutes: minute + setting.ahead }
}

// Returns each real minute at which the clock showed this reading, in order. There's none if it
// jumped over it, and several if it was put back. The moment of a change counts for both the old
// time and the new one.
pub fn ShipClock.minutes_at(self, reading: Reading) -> List<Int> {
  var minutes = List<Int>()
  for setting in @settings {
    minute = reading.minutes - setting.ahead
    if setting.span.start <= minute <= setting.span.end { minutes.push_unique(minute) }
  }

  minutes
}

// Returns the real time, in order, during which the clock showed at least `from` and less than
// `to`. A day has several parts if the clock was changed on it, and none if it was skipped.
pub fn ShipClock.spans_showing(self, from: Reading, to: Reading) -> List<Span> {
  var spans = List<Span>()
  for setting in @settings {
    start = max(setting.span.start, from.minutes - setting.ahead)
    end = min(setting.span.end, to.minutes - setting.ahead)
    if start < end { spans.push(Span { start, end }) }
  }

  spans
}
