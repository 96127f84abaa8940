// How times and lengths are written, in the input and in the report.
import time
import ./clock { Reading, ShipClock, all_time, is_rising }
import ./spans { Span }

pub const minutes_per_day = 24 * 60
const last_day = 2_932_896  // This is the day number of 9999-12-31.

// Something that's wrong with the input, in words for the person who has to mend it.
pub data Mistake { message: Text }

pub fn mistake(message: Str) -> Mistake { Mistake { message } }

// A time as it's written. `pass` is the 2 of 01:30(2), which means the second time that the clock
// showed 01:30 on that date.
pub data ShipTime { text: Text, reading: Reading, pass: Int? = none }

pub fn read_date(text: Str) -> time.Date {
  time.Date.parse(text) else fail mistake("\"{text}\" isn't a date such as 2027-03-01")
}

fn reading_on(date: time.Date, minutes: Int) -> Reading {
  Reading { minutes: date.day_number() * minutes_per_day + minutes }
}

// Returns the real time during which the clock showed this date, in order. It's never empty.
pub fn spans_of_day(clock: ShipClock, date: time.Date) -> List<Span> {
  spans = clock.spans_showing(reading_on(date, 0), reading_on(date, minutes_per_day))
  if spans.is_empty() { fail mistake("the ship's clock skipped {date}") }
  spans
}

fn parse_time_on(date: time.Date, text: Str) -> ShipTime? {
  (face, mark) = text.cut('(')
  (hour_digits, some(minute_digits)) = face.cut(':') else return none
  if hour_digits.size > 2 or minute_digits.size != 2 { return none }
  hour = try Int.of(try hour_digits.parse_digits(10))
  minute = try Int.of(try minute_digits.parse_digits(10))
  if minute >= 60 or hour * 60 + minute > minutes_per_day { return none }

  reading = reading_on(date, hour * 60 + minute)
  some(marked) = mark else return ShipTime { text: "{date} {text}", reading }
  digits = try marked.strip_suffix(")")
  ShipTime { text: "{date} {text}", reading, pass: try Int.of(try digits.parse_digits(10)) }
}

// Reads a time from 00:00 to 24:00, which may have a pass.
pub fn read_time_on(date: time.Date, text: Str) -> ShipTime {
  parse_time_on(date, text) else fail mistake("\"{text}\" isn't a time such as 06:30")
}

pub fn read_date_and_time(text: Str) -> ShipTime {
  [date, face] = text.words().list()
    else fail mistake("\"{text}\" isn't a date and time such as 2027-03-01 06:30")
  read_time_on(read_date(date), face)
}

// Whether the writer could have meant this real minute.
pub spec fn ShipTime.could_mean(self, minute: Int, clock: ShipClock, bounds: [Span]) -> Bool {
  clock.reaches(@reading, minute)
    and (if @pass is some(pass) { pass == clock.times_reached_before(@reading, minute) + 1 })
    and any span in bounds { span.start <= minute <= span.end }
}

// Returns the real minute that this means, in `bounds` or at the end of one of them. It fails
// unless there's exactly one.
pub fn ShipTime.minute(self, clock: ShipClock, bounds: [Span] = [all_time]) -> Int {
  // A time is never guessed at, and one that's clear is never refused.
  claim if succeeds {
    every minute: Int { @could_mean(minute, clock, bounds) == (minute == result) }
  }

  claim if fails {
    every minute: Int {
      if @could_mean(minute, clock, bounds) {
        any other: Int { other != minute and @could_mean(other, clock, bounds) }
      }
    }
  }

  reached = clock.minutes_at(@reading)
  var minutes = List<Int>()
  for at, minute in reached {
    invariant every each: Int {
      minutes.has(each) == (reached[..at].has(each) and @could_mean(each, clock, bounds))
    }

    is_named_pass = @pass is none or @pass == at + 1
    if is_named_pass and bounds.any(span => span.start <= minute <= span.end) {
      minutes.push(minute)
    }
  }

  if minutes is [only] { return only }

  prove minutes.is_empty()
    or (minutes[0] != minutes[1]
      and @could_mean(minutes[0], clock, bounds)
      and @could_mean(minutes[1], clock, bounds))
  if @pass is not none { fail mistake("{@text} doesn't fit the log's clock changes") }
  if minutes.is_empty() { fail mistake("the ship's clock skipped {@text}") }
  fail mistake(
    "the ship's clock reached {@text} more than once: "
      + "add (1) to the time for the first, or (2) for the second"
  )
}

pub fn reading_text(reading: Reading) -> Text {
  // The end of the calendar's last day can only be written as 24:00.
  day = min(reading.minutes.floor_div(minutes_per_day), last_day)
  minutes = reading.minutes - day * minutes_per_day
  "{time.Date.from_day_number(day)} {(minutes / 60).zero_pad(2)}:{(minutes % 60).zero_pad(2)}"
}

// Writes a real minute in ship's time, with its pass if it needs one.
pub fn minute_text(clock: ShipClock, minute: Int) -> Text {
  face = reading_text(clock.reading_at(minute))
  if clock.pass_at(minute) is some(pass) { "{face}({pass})" } else { face }
}

// Reads a length such as 10h, 10h30m or 7d, and returns its minutes.
pub fn read_length(text: Str) -> Int {
  if time.parse_duration(text) is some(length)
      and length > 0s
      and length.micros() % 1m.micros() == 0 {
    return length.seconds() / 60
  }

  fail mistake("\"{text}\" isn't a length in whole minutes such as 10h, 10h30m or 7d")
}

pub fn length_text(minutes: Int) -> Text {
  if minutes % 60 == 0 { return "{minutes / 60}h" }
  if minutes < 60 { "{minutes}m" } else { "{minutes / 60}h{(minutes % 60).zero_pad(2)}m" }
}
