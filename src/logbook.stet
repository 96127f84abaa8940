// Reads the ship's log, and the roles that each kind of operation needs.
import ./clock { OutOfOrder, Reading, ShipClock }
import ./notation { mistake, read_date_and_time }
import ./roster { Role }
import ./rows { Row, each_row }
import ./spans { Span, Spans }
import ./terms { Term }

const clock_change = Term.of("clock change")

pub type Count = u32 where it > 0

pub data Need { role: Role, count: Count }

pub data Operation { name: Text, span: Span, needs: List<Need> }

pub data ClockChange { minute: Int, from: Reading, to: Reading }

// How many minutes the clock was put forward. It's below zero if it was put back.
pub fn ClockChange.shift(self) -> Int { @to.minutes - @from.minutes }

// Two people who log one change may not agree on the minute.
fn ClockChange.is_same_as(self, from: Reading, to: Reading) -> Bool {
  (from.minutes - @from.minutes).abs() < 60
    and (to.minutes - @to.minutes).abs() < 60
    and (to.minutes - from.minutes).sign() == @shift().sign()
}

pub data Logbook {
  roles: List<Text> = [],  // as needs.csv first spells them
  role_by_term: Map<Term, Role> = Map(),
  clock: ShipClock = ShipClock.new(),
  changes: List<ClockChange> = [],
  operations: List<Operation> = [],  // These are in order of their starts.
}

pub spec fn Logbook.is_in_order(self) -> Bool {
  every j in 0..@operations.size {
    every i in 0..j { @operations[i].span.start <= @operations[j].span.start }
  }
}

pub fn read(needs_csv: Str, log_csv: Str) -> Logbook {
  claim if succeeds { result.is_in_order() }

  var log = Logbook {}, needs = Map<Term, List<Need>>()
  each_row("needs.csv", needs_csv, ["operation", "role", "count"], row => {
    log.add_need(row, edit needs)
  })

  // An operation's times can't be placed until all of the clock's changes are known.
  columns = ["start", "end", "event"]
  each_row("log.csv", log_csv, columns, row => if is_clock_change(row) { log.add_change(row) })

  var logged = Map<Term, Spans>()  // the time of each kind of operation, refused rows included
  each_row("log.csv", log_csv, columns, row => if not is_clock_change(row) {
    operation = read_operation(row, log.clock, needs)
    edit earlier = logged.get_or_insert(Term.of(operation.name), Spans.of([]))
    is_repeated = not earlier.within(operation.span).is_empty()
    earlier.add(operation.span)

    // A second row would double what was needed, and accuse people who really rested.
    if is_repeated {
      fail mistake(
        "this operation is already in the log for some of this time. "
          + "If there were really two at once, give them different names"
      )
    }

    log.operations.push(operation)
  })

  log.operations.sort_by(operation => operation.span.start)
  log
}

fn filled_term(row: Row, column: Str) -> Term {
  term = Term.of(row.cell(column))
  if term.is_blank() { fail mistake("the {column} is blank") }
  term
}

fn Logbook.add_need(edit self, row: Row, edit needs: Map<Term, List<Need>>) {
  operation = filled_term(row, "operation")
  if operation == clock_change { fail mistake("a clock change isn't an operation") }

  digits = row.cell("count")
  count = parse_count(digits) else fail mistake("\"{digits}\" isn't a number of people")

  name = row.cell("role")
  if name.has(';') { fail mistake("each role needs a row of its own") }
  role = @role_by_term.get_or_insert(filled_term(row, "role"), @roles.size)
  if role == @roles.size { @roles.push(name) }

  edit listed = needs.get_or_insert(operation, [])
  if listed.any(need => need.role == role) {
    fail mistake("this operation already has a row for {name}")
  }

  listed.push(Need { role, count })
}

fn parse_count(text: Str) -> Count? { Count.of(try text.to_int()) }

fn is_clock_change(row: Row) -> Bool { Term.of(row.cell("event")) == clock_change }

fn Logbook.add_change(edit self, row: Row) {
  (from, to) = (read_face(row.cell("start")), read_face(row.cell("end")))
  if from == to {
    fail mistake("a clock change starts at the old time and ends at the new one")
  }

  // The same change can only happen again if a longer time was repeated since, as at the date line.
  for at, earlier in @changes {
    if earlier.is_same_as(from, to)
        and not @changes[at..].any(since => since.shift() < earlier.shift()) {
      fail mistake("this clock change is already in the log")
    }
  }

  minute = @clock.change(from, to) catch OutOfOrder(_) {
    fail mistake("clock changes have to be listed in the order in which they happened")
  }

  @changes.push(ClockChange { minute, from, to })
}

fn read_face(text: Str) -> Reading {
  time = read_date_and_time(text)
  if time.pass is some(pass) { fail mistake("a clock change's times don't take a ({pass})") }
  time.reading
}

fn read_operation(row: Row, clock: ShipClock, needs: Map<Term, List<Need>>) -> Operation {
  name = row.cell("event")
  needed =
    needs.get(filled_term(row, "event")) else fail mistake("needs.csv has no roles for \"{name}\"")
  start = read_date_and_time(row.cell("start")).minute(clock)
  end = read_date_and_time(row.cell("end")).minute(clock)
  span = Span.between(start, end) else fail mistake("an operation has to end after it starts")
  Operation { name, span, needs: needed }
}
