// Converts between what the ship's clock showed and minutes of real time. Lengths are only ever
// measured in real time, which is why a clock change can't create or remove rest.
part proofs/clock

import ./spans { Span }

// A date and time on the ship's clock, counted from 1970-01-01 00:00 on that clock. It's a type of
// its own so that it can't be taken for a real minute.
pub data Reading { minutes: Int }

// This reaches far past any date that can be written.
pub const all_time = Span { start: -(1 << 60), end: 1 << 60 }

// During `span`, the clock showed the real minute plus `ahead`.
data Setting { span: Span, ahead: Int }

pub type ShipClock { settings: List<Setting> } where settings.size > 0
  // The clock has exactly one setting at each real minute.
  claim every i in 0..@settings.size {
    every j in i + 1..@settings.size { @settings[i].span.end <= @settings[j].span.start }
  }
  claim @settings[0].span.start == all_time.start
  claim @settings[@settings.size - 1].span.end == all_time.end
  claim every minute in all_time.start..all_time.end {
    any each in @settings { each.span.has(minute) }
  }

pub spec fn ShipClock.shown(self, minute: Int) -> Int {
  setting = @settings.first_where(each => each.span.has(minute)) else return minute
  minute + setting.ahead
}

// The clock showed this reading as the minute began, or had just run up to it and was changed.
pub spec fn ShipClock.reaches(self, reading: Reading, minute: Int) -> Bool {
  (all_time.start <= minute < all_time.end and @shown(minute) == reading.minutes)
    or (all_time.start < minute <= all_time.end and @shown(minute - 1) + 1 == reading.minutes)
}

pub spec fn ShipClock.times_reached_before(self, reading: Reading, end: Int) -> Int {
  range_list(all_time.start, end).count(minute => @reaches(reading, minute))
}

pub spec fn is_rising(minutes: [Int]) -> Bool {
  every j in 0..minutes.size {
    every i in 0..j { minutes[i] < minutes[j] }
  }
}

// A clock change has to come after the one before it.
pub data OutOfOrder {}

// Real time is counted by this clock, as it ran before its first change.
pub fn ShipClock.new() -> ShipClock {
  claim every minute in all_time.start..all_time.end { result.shown(minute) == minute }

  ShipClock { settings: [Setting { span: all_time, ahead: 0 }] }
}

// Records that the clock was set to `to` when it showed `from`, and returns the real minute of
// that.
pub fn ShipClock.change(edit self, from: Reading, to: Reading) -> Int {
  // A change leaves the past alone, and the clock runs on from its new time.
  claim if succeeds {
    every minute in all_time.start..result { @shown(minute) == (old self).shown(minute) }
  }

  claim if succeeds {
    every minute in result..all_time.end { @shown(minute) == to.minutes + (minute - result) }
  }

  claim if succeeds { (old self).shown(result) == from.minutes }

  last = @settings[@settings.size - 1]
  minute = from.minutes - last.ahead
  before = Span.between(last.span.start, minute) else fail OutOfOrder {}
  after = Span.between(minute, last.span.end) else panic("no date is at the end of time")
  @settings[@settings.size - 1].span = before
  @settings.push(Setting { span: after, ahead: to.minutes - minute })
  minute
}

// Returns what the clock showed. At the moment of a change, that's the new time.
pub fn ShipClock.reading_at(self, minute: Int) -> Reading {
  claim result.minutes == @shown(minute)

  setting =
    @settings.first_where(each => each.span.has(minute)) else panic("the settings cover all time")
  Reading { minutes: minute + setting.ahead }
}

// Returns each real minute at which the clock showed this reading, in order. There's none if it
// jumped over it, and several if it was put back. The moment of a change counts for both the old
// time and the new one.
pub fn ShipClock.minutes_at(self, reading: Reading) -> List<Int> {
  // The marks (1) and (2) count along this list, so it has just those minutes, each once, in order.
  claim every minute: Int { result.has(minute) == @reaches(reading, minute) }
  claim is_rising(result)
  claim every at, minute in result { @times_reached_before(reading, minute) == at }

  var minutes = List<Int>()
  for at, setting in @settings {
    invariant every each in @settings[..at] {
      if each.span.start <= reading.minutes - each.ahead <= each.span.end {
        minutes.has(reading.minutes - each.ahead)
      }
    }

    invariant every minute in minutes {
      @reaches(reading, minute) and at > 0 and minute <= @settings[at - 1].span.end
    }

    minute = reading.minutes - setting.ahead
    if setting.span.start <= minute <= setting.span.end { minutes.push_unique(minute) }
  }

  prove every at, minute in minutes { @times_reached_before(reading, minute) == at } by {
    all_are_counted(minutes, self, reading, minute)
    position_is_count(minutes, at)
  }

  minutes
}

// Returns the n of the mark (n) that this real minute is written with, or none if the clock reached
// its reading at no other.
pub fn ShipClock.pass_at(self, minute: Int) -> Int? {
  claim (result is none)
    == every other: Int { other == minute or not @reaches(@reading_at(minute), other) }
  claim if result is some(pass) {
    pass == @times_reached_before(@reading_at(minute), minute) + 1
  }

  minutes = @minutes_at(@reading_at(minute))
  prove minutes.has(minute)
  prove minutes.size == 1
    or (minutes[0] != minutes[1] and minutes.has(minutes[0]) and minutes.has(minutes[1]))
  prove every at, each in minutes { minutes.count(other => other <= each) == at + 1 } by {
    position_is_count(minutes, at)
  }

  if minutes.size == 1 { none } else { minutes.count(each => each <= minute) }
}

// Returns the real time, in order, during which the clock showed at least `from` and less than
// `to`. A day has several parts if the clock was changed on it, and none if it was skipped.
pub fn ShipClock.spans_showing(self, from: Reading, to: Reading) -> List<Span> {
  // A real minute is counted once if the clock showed such a time, and otherwise not at all. So
  // each minute belongs to exactly one day.
  claim every minute in all_time.start..all_time.end {
    result.count(span => span.has(minute)) == Int(from.minutes <= @shown(minute) < to.minutes)
  }

  var spans = List<Span>()
  for at, setting in @settings {
    invariant every minute in all_time.start..all_time.end {
      spans.count(span => span.has(minute)) == Int(
        from.minutes <= @shown(minute) < to.minutes
          and any each in @settings[..at] { each.span.has(minute) }
      )
    }

    start = max(setting.span.start, from.minutes - setting.ahead)
    end = min(setting.span.end, to.minutes - setting.ahead)
    if start < end { spans.push(Span { start, end }) }
  }

  spans
}
