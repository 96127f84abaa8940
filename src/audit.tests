// Makes up a voyage in real hours, writes its files as a ship with a changing clock would, and
// compares the audit with a slow model. The model works on the real hours, so it only agrees if the
// clock changes made no difference.
import ./brute_force { Need, Ticket, most_places, only }
import ./rolling { Verdict }

// Everyone is aboard for these real hours, which count from 2027-03-01 00:00.
const joined = 96
const left = 144

type Hour = Int where joined <= it < left
type Hours = Int where 1 <= it <= 12
type LimitHours = Int where 1 <= it <= 24

table Shift    | hours: Int {
  unchanged    | 0
  back         | -1
  forward      | 1
  far_back     | -3
  day_repeated | -24
  day_skipped  | 24
}

data Stint { start: Hour, length: Hours }

data Hand {
  ticket: Ticket,
  rests: [Stint; 6],
  lost_sheet: Hour?,  // There's no row for the date that the clock showed in this hour.
}

data Job { stint: Stint, needs: [Need; 3] }

data Voyage {
  changes: [(Hour, Shift); 2],
  hands: [Hand; 4],
  jobs: [Job; 3],
  window: LimitHours,
  rest: LimitHours,
}

fn Stint.end(self) -> Int { min(@start + @length, left) }

fn Stint.has(self, hour: Int) -> Bool { @start <= hour < @end() }

fn Voyage.min_rest(self) -> Int { min(@rest, @window) }

// The hours that the clock shows as this real hour begins.
fn Voyage.face(self, hour: Int) -> Int {
  hour + @changes.sum(change => if change.0 <= hour { change.1.hours } else { 0 })
}

fn date_text(day: Int) -> Text { "2027-03-{(day + 1).zero_pad(2)}" }

fn face_text(face: Int) -> Text { "{date_text(face / 24)} {face % 24}:00" }

// Writes a time on `day` that the clock showed at `hour`, with how often it had got there by then.
fn Voyage.time_on(self, day: Int, face: Int, hour: Int) -> Text {
  var pass = 0
  for earlier in 0..=hour {
    if @face(earlier) == face or @face(earlier - 1) + 1 == face { pass += 1 }
  }

  "{face - day * 24}:00({pass})"
}

fn Voyage.time(self, hour: Int) -> Text {
  day = @face(hour) / 24
  "{date_text(day)} {@time_on(day, @face(hour), hour)}"
}

fn Voyage.has_sheet(self, person: Int, hour: Int) -> Bool {
  // The first hand's sheets are all there, so that they cover the whole voyage.
  is_lost =
    person > 0 and @hands[person].lost_sheet is some(lost) and @face(lost) / 24 == @face(hour) / 24
  joined <= hour < left and not is_lost
}

fn Voyage.declares_rest(self, person: Int, hour: Int) -> Bool {
  @has_sheet(person, hour) and @hands[person].rests.any(stint => stint.has(hour))
}

fn Voyage.sheet_rows(self, person: Int) -> Text {
  var days = Map<Int, List<Text>>()
  for hour in joined..left {
    if not @has_sheet(person, hour) { continue }
    face = @face(hour)
    day = face / 24
    edit periods = days.get_or_insert(day, [])
    if @declares_rest(person, hour) {
      periods.push("{@time_on(day, face, hour)}-{@time_on(day, face + 1, hour + 1)}")
    }
  }

  days
    .map((day, periods) => {
      "p{person},{date_text(day)},{if periods.is_empty() { "none" } else { periods.join(";") }}\n"
    })
    .join("")
}

fn Voyage.files(self) -> Files {
  var files = Files {
    crew: "name,roles,joined,left\n",
    sheets: "name,date,rest\n",
    log: "start,end,event\n",
    needs: "operation,role,count\n",
    limits: "window,min_rest\n{@window}h,{@min_rest()}h\n",
  }

  for person, hand in @hands {
    roles = hand.ticket.list().map(role => "r{role}").join(";")
    files.crew.add("p{person},{roles},{@time(joined)},{@time(left)}\n")
    files.sheets.add(@sheet_rows(person))
  }

  for at, job in @jobs {
    if job.needs.sum() == 0 { continue }
    files.log.add("{@time(job.stint.start)},{@time(job.stint.end())},job{at}\n")
    for role, count in job.needs {
      if count > 0 { files.needs.add("job{at},r{role},{count}\n") }
    }
  }

  for hour in joined..left {
    (from, to) = (@face(hour - 1) + 1, @face(hour))
    if from != to {
      files.log.add("{face_text(from)},{face_text(to)},clock change\n")
    }
  }

  files
}

// What the spec says of one hour.
data Truth { is_short: Bool, is_declared: List<Bool>, is_rest: List<Bool>, is_work: List<Bool> }

fn Voyage.truth(self, hour: Int) -> Truth {
  needs = List<Size>.filled_by(
    3,
    role => @jobs.filter(job => job.stint.has(hour)).sum(job => job.needs[role]),
  )
  qualified = @hands.map(hand => hand.ticket.list())
  is_working =
    List.filled_by(4, person => @has_sheet(person, hour) and not @declares_rest(person, hour))
  by_workers = most_places(needs, only(qualified, person => is_working[person]))
  var truth = Truth {
    is_short: by_workers < needs.sum(),
    is_declared: [],
    is_rest: [],
    is_work: [],
  }

  for person in 0..4 {
    helps =
      most_places(needs, only(qualified, each => is_working[each] or each == person)) > by_workers
    must =
      most_places(needs, only(qualified, each => each != person)) < most_places(needs, qualified)
    truth.is_declared.push(@declares_rest(person, hour))
    truth.is_rest.push(@declares_rest(person, hour) and not helps)
    truth.is_work.push(is_working[person] or must)
  }

  truth
}

// Adds up the minutes of a window whose hours pass the test.
fn minutes_where(start: Int, window_hours: Int, is_counted: fn(Int) -> Bool) -> Int {
  var minutes = 0
  end = start + window_hours * 60
  for hour in max(start / 60, joined)..min(end / 60 + 1, left) {
    if is_counted(hour) { minutes += min(end, hour * 60 + 60) - max(start, hour * 60) }
  }

  minutes
}

test "a voyage's audit agrees with a slow model" (voyage: Voyage) {
  files = voyage.files()
  changes = files.log.lines().filter(line => line.ends_with("clock change"))
  if changes is [first, second] and first == second {
    expect Audit.of(files) fails rows.BadInput { .. }
    return
  }

  result = Audit.of(files)
  origin = result.crew.members[0].tours[0].span.start - joined * 60
  truths = List.filled_by(left, hour => voyage.truth(hour))
  for hour, truth in truths {
    for minute in [hour * 60, hour * 60 + 59] {
      expect result.contradictions.any(each => each.span.has(origin + minute)) == truth.is_short
    }
  }

  for person, found in result.reviews {
    review = found.limits[0]
    lost_minutes = minutes_where(0, left, hour => not voyage.has_sheet(person, hour))
    expect found.missing.sum(span => span.length()) == lost_minutes

    var is_short = false, lowest = List<[Int; 3]>()
    for start in joined * 60..=(left - voyage.window) * 60 {
      declared = minutes_where(start, voyage.window, hour => truths[hour].is_declared[person])
      least = minutes_where(start, voyage.window, hour => truths[hour].is_rest[person])
      most = minutes_where(start, voyage.window, hour => not truths[hour].is_work[person])
      limit = voyage.min_rest() * 60
      verdict: Verdict = if most < limit {
        :falls_short
      } else if least < limit {
        :may_fall_short
      } else {
        :met
      }

      reported =
        review.shortfalls.first_where(each => each.first_start <= origin + start <= each.last_start)

      // Where a sheet is lost, a window that runs off the known time is left out.
      if reported is not none or lost_minutes == 0 {
        expect (reported?.verdict else :met) == verdict
      }

      if reported is some(run) and run.worst_start == origin + start {
        expect (run.worst.declared, run.worst.least, run.worst.most) == (declared, least, most)
      }

      is_short = is_short or verdict == :falls_short
      lowest.push([declared, least, most])
    }

    expect review.shortfalls.any(each => each.verdict == :falls_short) == is_short
    if lost_minutes == 0 {
      expect review.lowest.map(low => [low.declared, low.least, low.most].map(each => each))
        == List.filled_by(
          3,
          at => lowest.map(totals => totals[at]).min() else panic("there's a window"),
        )
    }
  }
}
