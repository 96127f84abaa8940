// Why a minute's position is the number of earlier ones.
part of clock

proof fn all_are_counted(minutes: [Int], clock: ShipClock, reading: Reading, end: Int) {
  require is_rising(minutes), all_time.start <= end <= all_time.end
  require every minute: Int { minutes.has(minute) == clock.reaches(reading, minute) }
  decreases end - all_time.start
  claim clock.times_reached_before(reading, end) == minutes.count(minute => minute < end)

  if end > all_time.start {
    all_are_counted(minutes, clock, reading, end - 1)
    counted_once(minutes, end - 1)
  }
}

proof fn counted_once(minutes: [Int], last: Int) {
  require is_rising(minutes)
  claim minutes.count(minute => minute < last + 1)
    == minutes.count(minute => minute < last) + Int(minutes.has(last))

  if minutes.size > 0 { counted_once(minutes[..minutes.size - 1], last) }
}

proof fn position_is_count(minutes: [Int], at: Int) {
  require is_rising(minutes), 0 <= at < minutes.size
  claim minutes.count(minute => minute < minutes[at]) == at
  claim minutes.count(minute => minute <= minutes[at]) == at + 1
}
