fn at(hours: Int) -> Reading { Reading { minutes: hours * 60 } }

fn changed(from: Int, to: Int) -> ShipClock {
  var clock = ShipClock.new()
  _ = clock.change(at(from), at(to))
  clock
}

fn hours_on_first_day(clock: ShipClock) -> Int {
  clock.spans_showing(at(0), at(24)).sum(span => span.length()) / 60
}

expect hours_on_first_day(changed(2, 3)) == 23
expect hours_on_first_day(changed(2, 1)) == 25
expect hours_on_first_day(changed(24, 0)) == 48
expect hours_on_first_day(changed(0, 24)) == 0

test "a clock that's put back shows an hour twice, and one that's put on skips it" {
  expect changed(2, 1).minutes_at(Reading { minutes: 90 }) == [90, 150]
  expect changed(2, 1).minutes_at(at(2)) == [120, 180]
  expect changed(2, 3).minutes_at(Reading { minutes: 150 }).is_empty()
  expect changed(2, 3).minutes_at(at(2)) == [120]
  expect changed(2, 3).minutes_at(at(3)) == [120]
}

test "a clock that's put back twice reaches a time three times" {
  var clock = changed(2, 1)
  _ = clock.change(at(2), at(1))
  expect clock.minutes_at(Reading { minutes: 90 }) == [90, 150, 210]
  expect [30, 90, 150, 210, 270].map(minute => clock.pass_at(minute)) == [none, 1, 2, 3, none]
}

test "changes have to come in order" {
  var clock = changed(2, 3)
  expect clock.change(at(1), at(2)) fails OutOfOrder {}
  expect clock.change(at(3), at(4)) fails OutOfOrder {}
  expect clock.change(at(4), at(5)) == 180
}

type Wait = Int where 1 <= it <= 20
type Shift = Int where -30 <= it <= 30

test "it agrees with a clock that ticks" (changes: [(Wait, Shift)]) {
  var clock = ShipClock.new(), shown = List<Int>(), face = 0
  for (wait, shift) in changes {
    for _ in 0..wait {
      shown.push(face)
      face += 1
    }

    expect clock.change(Reading { minutes: face }, Reading { minutes: face + shift }) == shown.size
    face += shift
  }

  shown.push(face)
  spans = clock.spans_showing(Reading { minutes: 5 }, Reading { minutes: 25 })
  for minute, minutes in shown {
    expect clock.reading_at(minute) == Reading { minutes }
    expect clock.minutes_at(Reading { minutes }).has(minute)
    expect spans.count(span => span.has(minute)) == Int(5 <= minutes < 25)
  }
}
