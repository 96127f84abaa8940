// Makes up a voyage in real minutes, and writes its files as a ship with a changing clock would.
// It calls none of the program's code.
import ./audit { Files }
import ./brute_force { Need, Qualifications }

pub const day = 24 * 60

// A voyage's real minutes count from 2027-03-01 00:00, and the program's from 1970.
pub const origin = 20_878 * 24 * 60

// This leaves room for the clock to be put back.
const departure = 4 * day

type Hour = Int where 0 <= it < 240
type Hours = Int where 0 <= it <= 12
type Minutes = Int where 0 <= it < 60
type Periods = Int where 1 <= it <= 4

// A time after the departure, or a length. It wraps round if the voyage is shorter.
data Time { hour: Hour, minute: Minutes }
data Stint { start: Time, hours: Hours, minutes: Minutes }

table Shift    | minutes: Int {
  unchanged    | 0
  back         | -60
  forward      | 60
  nudged_back  | -20
  nudged_on    | 30
  far_back     | -180
  day_repeated | -1440
  day_skipped  | 1440
}

// When someone joins or leaves. It may be moved back to the start of its date.
data JoinOrLeave { time: Time, is_bare_date: Bool }

// A first tour ends, and a second begins at once or after a time ashore.
data Return { left: JoinOrLeave, ashore: Time?, qualifications: Qualifications }

data Hand {
  qualifications: Qualifications,
  joined: JoinOrLeave?,
  left: JoinOrLeave?,
  second_tour: Return?,
  rests: [Stint; 6],        // These come round again every 48 real hours.
  lost_sheets: [Time?; 2],  // There's no row for the date that the clock showed at such a time.
}

// An operation may be moved out of the time that has sheets.
table Drift | minutes: Int {
  early     | -1440
  late      | 1440
  far_late  | 2880
}

data Job { stint: Stint, drift: Drift?, needs: [Need; 3] }

// One more limit is like the first or the last, but looks at how the rest is split.
data Split { is_like_last: Bool, max_periods: Periods?, shortest: Time? }

pub type Draw {
  changes: [(Time, Shift); 2],
  hands: [Hand; 4],
  jobs: [Job; 3],
  limit: (Time, Time),
  weekly_rest: Time?,
  split: Split,
  marks_every_time: Bool,  // A time that the clock only reached once may still have a (1).
}

pub type Entry = no_sheet | work | rest

// One that's open starts at 0, or ends at the horizon.
data Tour { start: Int, end: Int, roles: List<Size> }

pub type Sailor {
  tours: List<Tour>,
  pub sheet: List<Entry>,  // for each real minute
}

pub data Operation { name: Text, start: Int, end: Int, needs: List<Size> }

pub data Limit { window: Int, rest: Int, max_periods: Int? = none, shortest: Int? = none }

pub data Voyage {
  length: Int,
  horizon: Int,                 // Nothing happens from this real minute on.
  faces: List<Int>,             // what the clock showed in each real minute
  reached_at: List<List<Int>>,  // for each face, the real minutes at which the clock got to it
  marks_every_time: Bool,
  sailors: List<Sailor> = [],
  operations: List<Operation> = [],
  limits: List<Limit> = [],
}

fn Time.minutes(self) -> Int { @hour * 60 + @minute }

fn Time.real(self, length: Int) -> Int { departure + @minutes() % length }

fn Stint.length(self) -> Int { max(@hours * 60 + @minutes, 1) }

fn Limit.of(window: Int, rest: Time) -> Limit {
  Limit { window, rest: max(rest.minutes() % (window + 1), 1) }
}

fn Limit.with_split(self, split: Split) -> Limit {
  shortest = split.shortest.map(time => time.minutes() % min(@window, day) + 1)
  Limit { ..self, max_periods: split.max_periods, shortest }
}

pub fn Voyage.of(draw: Draw, days: Int) -> Voyage {
  length = days * day
  horizon = departure + length + 4 * day

  // The clock runs on until it has caught up, since that decides which times need a mark.
  faces = List.filled_by(horizon + 3 * day, minute => {
    minute + draw.changes.sum(((time, shift)) => if time.real(length) <= minute {
      shift.minutes
    } else {
      0
    })
  })

  // At a change, the clock gets to the old time and to the new one.
  var reached_at = List<List<Int>>.filled(faces.size + 3 * day, [])
  for minute in 1..faces.size {
    reached_at[faces[minute - 1] + 1].push(minute)
    reached_at[faces[minute]].push_unique(minute)
  }

  var voyage = Voyage {
    length,
    horizon,
    faces,
    reached_at,
    marks_every_time: draw.marks_every_time,
  }

  for hand in draw.hands { voyage.sailors.push(voyage.sailor(hand)) }
  for at, job in draw.jobs {
    if job.needs.sum() == 0 { continue }
    start = job.stint.start.real(length) + (job.drift?.minutes else 0)
    end = start + job.stint.length()
    voyage.operations.push(Operation { name: "job{at}", start, end, needs: job.needs.map(n => n) })
  }

  voyage.limits.push(Limit.of(max(draw.limit.0.minutes() % (2 * day), 1), draw.limit.1))
  if draw.weekly_rest is some(rest) { voyage.limits.push(Limit.of(7 * day, rest)) }
  like = voyage.limits[if draw.split.is_like_last { voyage.limits.size - 1 } else { 0 }]
  voyage.limits.push_unique(like.with_split(draw.split))
  voyage
}

fn Voyage.date(self, minute: Int) -> Int { @faces[minute] / day }

// A date is in several parts if the clock was put back over midnight.
fn Voyage.start_of(self, date: Int) -> Int? { @faces.find_where(face => face / day == date) }

fn Voyage.end_of(self, date: Int) -> Int? {
  1 + try @faces.find_last_where(face => face / day == date)
}

fn Voyage.real(self, when: JoinOrLeave) -> Int {
  if not when.is_bare_date { return when.time.real(@length) }
  @start_of(@date(when.time.real(@length))) else panic("the clock showed that date")
}

fn Voyage.tours(self, hand: Hand) -> List<Tour> {
  start = hand.joined.map(when => @real(when)) else 0
  left = hand.left.map(when => @real(when)) else @horizon
  end = if left > start { left } else { @horizon }
  first = Tour { start, end, roles: hand.qualifications.list() }
  second = hand.second_tour else return [first]

  gone = @real(second.left)
  back = gone + (second.ashore.map(time => time.minutes() % @length) else 0)
  if gone <= start or back >= end { return [first] }

  // The rows of a crew list needn't be in order.
  [Tour { start: back, end, roles: second.qualifications.list() }, Tour { ..first, end: gone }]
}

// There's a sheet for each date that the clock showed between the departure and the arrival.
fn Voyage.sailor(self, hand: Hand) -> Sailor {
  var has_row = List.filled(@reached_at.size / day + 1, false)
  for minute in departure..departure + @length { has_row[@date(minute)] = true }
  for lost in hand.lost_sheets {
    if lost is some(time) { has_row[@date(time.real(@length))] = false }
  }

  tours = @tours(hand)
  var sheet = List.filled(@horizon, Entry.no_sheet)
  for tour in tours {
    for minute in tour.start..tour.end {
      if has_row[@date(minute)] { sheet[minute] = :work }
    }
  }

  for stint in hand.rests {
    for start in stint.start.real(2 * day)..departure + @length by 2 * day {
      for minute in start..start + stint.length() {
        if sheet[minute] == :work { sheet[minute] = :rest }
      }
    }
  }

  Sailor { tours, sheet }
}

pub fn Sailor.is_aboard(self, minute: Int) -> Bool {
  @tours.any(tour => tour.start <= minute < tour.end)
}

pub fn Sailor.roles_at(self, minute: Int) -> List<Size> {
  @tours.filter(tour => tour.start <= minute < tour.end).flat_map(tour => tour.roles)
}

fn date_text(date: Int) -> Text { "2027-03-{(date + 1).zero_pad(2)}" }

fn clock_text(minutes: Int) -> Text { "{minutes / 60}:{(minutes % 60).zero_pad(2)}" }

fn face_text(face: Int) -> Text { "{date_text(face / day)} {clock_text(face % day)}" }

// Says how often the clock had got to this face by this real minute.
fn Voyage.mark(self, face: Int, minute: Int) -> Text {
  if @reached_at[face].size == 1 and not @marks_every_time { return "" }
  "({@reached_at[face].count(each => each <= minute)})"
}

// A report pads the hour, and only marks a time that needs it.
pub fn Voyage.printed_time(self, minute: Int) -> Text {
  face = @faces[minute]
  mark = if @reached_at[face].size == 1 { "" } else { @mark(face, minute) }
  "{date_text(face / day)} {clock_text(face % day).pad_start(5, '0')}{mark}"
}

fn Voyage.time(self, minute: Int) -> Text {
  face_text(@faces[minute]) + @mark(@faces[minute], minute)
}

// A bare date is refused if one of the roles is needed between its first minute and its last.
fn Voyage.may_be_bare(self, date: Int, roles: [Size]) -> Bool {
  (some(start), some(end)) = (@start_of(date), @end_of(date)) else panic("the clock showed it")
  not @operations.any(each => {
    each.start < end and start < each.end and roles.any(role => each.needs[role] > 0)
  })
}

fn Voyage.joined_text(self, tour: Tour) -> Text {
  if tour.start == 0 { return "" }
  date = @date(tour.start)
  is_bare = @start_of(date) == tour.start and @may_be_bare(date, tour.roles)
  if is_bare { date_text(date) } else { @time(tour.start) }
}

fn Voyage.left_text(self, tour: Tour) -> Text {
  if tour.end == @horizon { return "" }
  date = @date(tour.end - 1)
  is_bare = @end_of(date) == tour.end and @may_be_bare(date, tour.roles)
  if is_bare { date_text(date) } else { @time(tour.end) }
}

// Writes the real minutes from `first` to `last`, which are all on one date.
fn Voyage.period(self, first: Int, last: Int) -> Text {
  (from, to) = (@faces[first], @faces[last] + 1)
  midnight = @date(first) * day
  "{clock_text(from - midnight)}{@mark(from, first)}-{clock_text(to - midnight)}{@mark(to, last + 1)}"
}

fn Voyage.sheet_rows(self, person: Int) -> Text {
  sheet = @sailors[person].sheet
  var dates = Map<Int, List<Text>>(), first = 0
  for minute in 1..@horizon {
    if sheet[minute] == sheet[first] and @date(minute) == @date(first) { continue }
    if sheet[first] != :no_sheet {
      edit periods = dates.get_or_insert(@date(first), [])
      if sheet[first] == :rest { periods.push(@period(first, minute - 1)) }
    }

    first = minute
  }

  dates
    .map((date, periods) => {
      "p{person},{date_text(date)},{if periods.is_empty() { "none" } else { periods.join(";") }}\n"
    })
    .join("")
}

fn Limit.row(self) -> Text {
  max_periods = @max_periods.map(count => "{count}") else ""
  shortest = @shortest.map(length => "{length}m") else ""
  "{@window}m,{@rest}m,{max_periods},{shortest}\n"
}

// Returns what the clock showed before and after each change.
fn Voyage.clock_changes(self) -> List<(Int, Int)> {
  var changes = List<(Int, Int)>()
  for minute in 1..@horizon {
    (from, to) = (@faces[minute - 1] + 1, @faces[minute])
    if from != to { changes.push((from, to)) }
  }

  changes
}

pub fn Voyage.files(self) -> Files {
  var files = Files {
    crew: "name,roles,joined,left\n",
    sheets: "name,date,rest\n",
    log: "start,end,event\n",
    needs: "operation,role,count\n",
    limits: "window,min_rest,max_periods,shortest\n" + @limits.map(limit => limit.row()).join(""),
  }

  for person, sailor in @sailors {
    for tour in sailor.tours {
      roles = if tour.roles.is_empty() {
        "cook"
      } else {
        tour.roles.map(role => "r{role}").join(";")
      }

      files.crew.add("p{person},{roles},{@joined_text(tour)},{@left_text(tour)}\n")
    }

    files.sheets.add(@sheet_rows(person))
  }

  for operation in @operations {
    files.log.add("{@time(operation.start)},{@time(operation.end)},{operation.name}\n")
    for role, count in operation.needs {
      if count > 0 { files.needs.add("{operation.name},r{role},{count}\n") }
    }
  }

  for (from, to) in @clock_changes() {
    files.log.add("{face_text(from)},{face_text(to)},clock change\n")
  }

  files
}

// README.md has a log refused if it has the same clock change twice, and NOTES.md the sheets if
// they have no rows.
pub fn Voyage.is_refused(self) -> Bool {
  if @sailors.all(sailor => sailor.sheet.all(entry => entry == :no_sheet)) { return true }

  [first, second] = @clock_changes() else return false
  (first.0 < first.1) == (second.0 < second.1)
    and (first.0 - second.0).abs() < 60
    and (first.1 - second.1).abs() < 60
}
