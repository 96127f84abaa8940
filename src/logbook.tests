import ./notation { reading_text }
import ./rows { BadInput }

const mooring = "operation,role,count\nmooring,master,1\nMooring,deckhand,2\n"

fn mistakes(needs: Str, log: Str) -> List<Text> {
  _ = read(needs, "start,end,event\n{log}") catch BadInput(e) { return e.messages }
  []
}

test "an operation across a clock change has its real length, wherever the change is listed" {
  log = read(mooring, """
    start,end,event
    1970-01-01 09:00,1970-01-01 10:00,mooring
    1970-01-01 00:30,1970-01-01 02:30,MOORING
    1970-01-01 02:00,1970-01-01 01:00,Clock change
    """)
  expect log.roles == ["master", "deckhand"]
  expect log.operations.map(operation => operation.span)
    == [Span { start: 30, end: 210 }, Span { start: 600, end: 660 }]
  expect log.operations[0].needs == [Need { role: 0, count: 1 }, Need { role: 1, count: 2 }]
}

test "mistakes in the needs" {
  expect mistakes(mooring + "mooring,Master,1\ndrill,a,0\ndrill,a;b,1\nclock change,a,1\n", "") == [
    "needs.csv:4: this operation already has a row for Master",
    "needs.csv:5: \"0\" isn't a number of people",
    "needs.csv:6: each role needs a row of its own",
    "needs.csv:7: a clock change isn't an operation",
  ]
}

test "a role or an event is the same mistake however it's typed" {
  rows = "MOORING,Deck hánd,1\nClockChange,a,1\ndrill,\u{200b},1\n\u{ad},a,1\n"
  expect mistakes(mooring + rows, "") == [
    "needs.csv:4: this operation already has a row for Deck hánd",
    "needs.csv:5: a clock change isn't an operation",
    "needs.csv:6: the role is blank",
    "needs.csv:7: the operation is blank",
  ]
  expect mistakes(mooring, "2027-03-01 02:00,2027-03-01 03:00,\u{200b}")
    == ["log.csv:2: the event is blank"]
}

test "mistakes in the clock changes" {
  log = """
    2027-03-02 02:00,2027-03-02 01:00,clock change
    2027-03-02 02:00,2027-03-02 01:00,clock change
    2027-03-01 02:00,2027-03-01 01:00,clock change
    2027-03-03 02:00,2027-03-03 02:00,clock change
    2027-03-04 02:00,2027-03-04 01:00(2),clock change
    """
  expect mistakes(mooring, log) == [
    "log.csv:3: this clock change is already in the log",
    "log.csv:4: clock changes have to be listed in the order in which they happened",
    "log.csv:5: a clock change starts at the old time and ends at the new one",
    "log.csv:6: a clock change's times don't take a (2)",
  ]
}

test "mistakes in the operations" {
  log = """
    2027-03-01 02:00,2027-03-01 03:00,mooring
    2027-03-01 02:00,2027-03-01 03:00,mooring
    2027-03-01 02:00,2027-03-01 02:00,mooring
    2027-03-01 02:00,2027-03-01 03:00,moorin
    """
  expect mistakes(mooring, log) == [
    "log.csv:3: this operation is already in the log for some of this time. If there were really two at once, give them different names",
    "log.csv:4: an operation has to end after it starts",
    "log.csv:5: needs.csv has no roles for \"moorin\"",
  ]
}

test "a date-line crossing that's entered again after another change is refused" {
  log = """
    2027-03-01 24:00,2027-03-01 00:00,clock change
    2027-03-01 02:00,2027-03-01 03:00,clock change
    2027-03-01 24:00,2027-03-01 00:00,clock change
    """
  expect mistakes(mooring, log) == ["log.csv:4: this clock change is already in the log"]
}

// The clock may be changed by an hour at 02:00 on a day. `to` is blank if it wasn't.
fn nightly_change(day: Int, to: Str) -> List<Text> {
  if to.is_empty() { [] } else { ["2027-03-0{day} 02:00,2027-03-0{day} {to},clock change\n"] }
}

test "a true log is accepted, and is refused once any run of its rows is pasted twice" {
  // After 2 March, the ship repeats the date, goes on to the next or skips one.
  next_day = each(2, 3, 4)
  crossing = "2027-03-02 24:00,2027-03-0{next_day} 00:00,clock change\n"
  var rows = nightly_change(2, each("", "01:00", "03:00"))
  if next_day != 3 { rows.push(crossing) }
  rows.append(nightly_change(next_day, each("", "01:00", "03:00")))
  rows.append(nightly_change(next_day + 1, each("", "01:00", "03:00")))
  expect mistakes(mooring, rows.join("")).is_empty()

  for end in 1..=rows.size {
    for start in 0..end {
      expect not mistakes(mooring, (rows[..end] + rows[start..]).join("")).is_empty()
    }

    if rows[..end].has(crossing) {
      expect not mistakes(mooring, (rows[..end] + [crossing] + rows[end..]).join("")).is_empty()
    }
  }
}

// Takes what the clock showed before and after, in minutes from 1970.
fn change_row(from: Int, to: Int) -> Text {
  faces = [from, to].map(minutes => reading_text(Reading { minutes }))
  "{faces.join(",")},clock change\n"
}

type Slip = Int where -60 < it < 60

test "a change isn't counted again if its times are copied wrongly" (slips: (Slip, Slip)) {
  shift = each(-1440, -60, -20, 20, 60, 1440)
  log = change_row(0, shift)  // It's at midnight, so the copy may have another date.
  (from, to) = (slips.0, shift + slips.1)
  if (to - from).sign() == shift.sign() {
    expect mistakes(mooring, log + change_row(from, to))
      == ["log.csv:3: this clock change is already in the log"]
  }
}

table Step   | minutes: Int {
  minute     | 1
  third      | 20
  two_thirds | 40
  nearly     | 59
  hour       | 60
  over       | 61
  two_hours  | 120
  day        | 1440
}

test "clock changes are refused at the first that's the same as an earlier one, and only then" (
  steps: List<(Step, Step, Bool)>,  // how long the clock ran, how far it was moved, and if back
) {
  var log = "", face = 0, earlier = List<(Int, Int)>()
  for (wait, move, is_back) in steps {
    from = face + wait.minutes
    face = from + if is_back { -move.minutes } else { move.minutes }
    log.add(change_row(from, face))

    var is_repeat = false, furthest_back = Int.max_value()
    for (start, end) in reverse earlier {
      is_same = (end < start) == is_back and -60 < from - start < 60 and -60 < face - end < 60
      if is_same and furthest_back >= end - start { is_repeat = true }
      furthest_back = min(furthest_back, end - start)
    }

    if is_repeat {
      expect mistakes(mooring, log)
        == ["log.csv:{earlier.size + 2}: this clock change is already in the log"]
      return
    }

    earlier.push((from, face))
  }

  expect mistakes(mooring, log).is_empty()
}

table Event | written: Str | kind: Int {
  mooring   | "mooring"    | 0
  shouted   | "MOORING"    | 0
  accented  | "Mó oring"   | 0
  drill     | "drill"      | 1
}

type Start = Int where 0 <= it <= 12
type Length = Int where 1 <= it <= 6

// The clock is put back from 00:10 to 00:05, so it reaches the times between them twice.
fn time_at(minute: Int) -> Text {
  (face, pass) = if minute < 10 {
    (minute, 1)
  } else {
    (minute - 5, if minute <= 15 { 2 } else { 1 })
  }

  "1970-01-01 00:{face.zero_pad(2)}({pass})"
}

test "a row is refused just if an earlier one of its kind shares a real minute" (
  entries: List<(Event, Start, Length)>,
) {
  var log = "start,end,event\n", places = List<Text>()
  var logged = Set<(Int, Int)>()  // each kind and minute so far
  for at, (event, start, length) in entries {
    log.add("{time_at(start)},{time_at(start + length)},{event.written}\n")
    minutes = List.filled_by(length, passed => (event.kind, start + passed))
    if minutes.any(each => logged.has(each)) { places.push("log.csv:{at + 2}") }
    logged.extend(minutes)
  }

  log.add("1970-01-01 00:10,1970-01-01 00:05,clock change\n")
  result = read(mooring + "drill,master,1\n", log) catch BadInput(e) {
    expect e.messages.map(message => "{message.cut_text(": ").0}") == places
    return
  }

  expect places.is_empty()
  expect result.operations.size == entries.size
  expect result.operations.sum(operation => operation.span.length()) == logged.size
}
