fn changed(from: Str, to: Str) -> ShipClock {
  var clock = ShipClock.new()
  _ = clock.change(read_date_and_time(from).reading, read_date_and_time(to).reading)
  clock
}

fn minute_of(text: Str, clock: ShipClock) -> Int { read_date_and_time(text).minute(clock) }

test "a time that the clock showed twice needs a pass" {
  clock = changed("1970-01-01 02:00", "1970-01-01 01:00")
  expect minute_of("1970-01-01 01:30(1)", clock) == 90
  expect minute_of("1970-01-01 01:30(2)", clock) == 150
  expect minute_of("1970-01-01 3:00", clock) == 240
  expect minute_of("1970-01-01 24:00", clock) == 25 * 60
  expect minute_of(
    each("1970-01-01 01:30", "1970-01-01 01:30(0)", "1970-01-01 01:30(3)"),
    clock,
  ) fails Mistake { .. }
}

test "a time that the clock skipped is refused" {
  expect minute_of(
    "1970-01-01 02:30",
    changed("1970-01-01 02:00", "1970-01-01 03:00"),
  ) fails Mistake { message: "the ship's clock skipped 1970-01-01 02:30" }
}

test "a malformed time is refused" {
  face =
    each("", "24:01", "12:60", "1200", "12:0", "-1:00", "012:00", "12:00(", "12:00(a)", "1:00 x")
  expect read_date_and_time("2027-03-01 {face}") fails Mistake { .. }
  expect read_date_and_time("2027-02-29 12:00") fails Mistake { .. }
}

test "every minute reads back as it's written" (minute: i16) {
  clock =
    changed("1970-01-01 00:30", each("1969-12-31 23:30", "1969-12-31 00:30", "1970-01-02 00:30"))
  expect minute_of(minute_text(clock, minute), clock) == minute
}

test "the ends of the calendar can be written" {
  text = each("0000-01-01 00:00", "9999-12-31 24:00")
  expect reading_text(read_date_and_time(text).reading) == text
}

test read_length {
  "10h"    => 600
  "10h30m" => 630
  "7d"     => 10_080
}

test "a length has to be whole minutes, and above zero" {
  expect read_length(each("", "10", "0h", "-1h", "90s")) fails Mistake { .. }
}

test length_text {
  0   => "0h"
  45  => "45m"
  600 => "10h"
  605 => "10h05m"
}
