// Reads the ship's log from log.csv, and the roles that each operation needs from needs.csv.
import ./clock { OutOfOrder, Reading, ShipClock }
import ./notation { mistake, read_date_and_time }
import ./roster { Role }
import ./rows { Row, each_row }
import ./spans { Span, Spans }
import ./terms { Term }

const log_columns: [Str] = ["start", "end", "event"]
const clock_change = Term.of("clock change")

// Two people who log one clock change may not agree on the minute, so times that are closer than
// this are taken for the same.
const distinct_change_minutes = 60

pub type Count = u32 where it > 0

pub data Need { role: Role, count: Count }

pub data Operation { name: Text, span: Span, needs: List<Need> }

pub data ClockChange { minute: Int, from: Reading, to: Reading }

// How many minutes the clock was put forward. It's below zero if it was put back.
pub fn ClockChange.shift(self) -> Int { @to.minutes - @from.minutes }

fn ClockChange.is_same_as(self, from: Reading, to: Reading) -> Bool {
  (from.minutes - @from.minutes).abs() < distinct_change_minutes
    and (to.minutes - @to.minutes).abs() < distinct_change_minutes
    and (to.minutes - from.minutes).sign() == @shift().sign()
}

pub data Logbook {
  roles: List<Text> = [],  // as needs.csv first spells them
  role_by_term: Map<Term, Role> = Map(),
  clock: ShipClock = ShipClock.new(),
  changes: List<ClockChange> = [],
  operations: List<Operation> = [],  // These are in order of their starts.
}

pub spec fn Logbook.is_in_order(self) -> Bool {
  every j in 0..@operations.size {
    every i in 0..j { @operations[i].span.start <= @operations[j].span.start }
  }
}

pub fn read(needs_csv: Str, log_csv: Str) -> Logbook {
  claim if succeeds { result.is_in_order() }

  var log = Logbook {}
  needs = log.read_needs(needs_csv)

  // An operation's times can't be placed until all of the clock's changes are known.
  log.read_changes(log_csv)
  log.operations = read_operations(log_csv, log.clock, needs)
  log.operations.sort_by(operation => operation.span.start)
  log
}

// Lists the roles, and returns what each kind of operation needs.
fn Logbook.read_needs(edit self, text: Str) -> Map<Term, List<Need>> {
  var needs = Map<Term, List<Need>>()
  each_row("needs.csv", text, ["operation", "role", "count"], row => @add_need(row, edit needs))
  needs
}

fn Logbook.add_need(edit self, row: Row, edit needs: Map<Term, List<Need>>) {
  operation = row.filled_term("operation")
  if operation == clock_change { fail mistake("a clock change isn't an operation") }

  digits = row.cell("count")
  count = parse_count(digits) else fail mistake("\"{digits}\" isn't a number of people")

  name = row.cell("role")
  if name.has(';') { fail mistake("each role needs a row of its own") }
  role = @role_by_term.get_or_insert(row.filled_term("role"), @roles.size)
  if role == @roles.size { @roles.push(name) }

  edit listed = needs.get_or_insert(operation, [])
  if listed.any(need => need.role == role) {
    fail mistake("this operation already has a row for {name}")
  }

  listed.push(Need { role, count })
}

fn parse_count(text: Str) -> Count? { Count.of(try text.to_int()) }

fn is_clock_change(row: Row) -> Bool { Term.of(row.cell("event")) == clock_change }

fn Logbook.read_changes(edit self, text: Str) {
  each_row("log.csv", text, log_columns, row => if is_clock_change(row) { @add_change(row) })
}

fn Logbook.add_change(edit self, row: Row) {
  (from, to) = (read_face(row.cell("start")), read_face(row.cell("end")))
  if from == to {
    fail mistake("a clock change starts at the old time and ends at the new one")
  }

  // The same change can only happen again if a longer time was repeated since, as at the date line.
  for at, earlier in @changes {
    if earlier.is_same_as(from, to)
        and not @changes[at..].any(since => since.shift() < earlier.shift()) {
      fail mistake("this clock change is already in the log")
    }
  }

  minute = @clock.change(from, to) catch OutOfOrder(_) {
    fail mistake("clock changes have to be listed in the order in which they happened")
  }

  @changes.push(ClockChange { minute, from, to })
}

fn read_face(text: Str) -> Reading {
  time = read_date_and_time(text)
  if time.pass is some(pass) { fail mistake("a clock change's times don't take a ({pass})") }
  time.reading
}

fn read_operations(text: Str, clock: ShipClock, needs: Map<Term, List<Need>>) -> List<Operation> {
  var operations = List<Operation>(), logged = Map<Term, Spans>()
  each_row("log.csv", text, log_columns, row => if not is_clock_change(row) {
    operation = read_operation(row, clock, needs)
    check_not_repeated(operation, edit logged)
    operations.push(operation)
  })

  operations
}

// A second row would double what was needed, and accuse people who really rested. `logged` has the
// time so far of each kind of operation, refused rows included.
fn check_not_repeated(operation: Operation, edit logged: Map<Term, Spans>) {
  edit earlier = logged.get_or_insert(Term.of(operation.name), Spans.of([]))
  is_repeated = not earlier.within(operation.span).is_empty()
  earlier.add(operation.span)
  if is_repeated {
    fail mistake(
      "this operation is already in the log for some of this time. "
        + "If there were really two at once, give them different names"
    )
  }
}

fn read_operation(row: Row, clock: ShipClock, needs: Map<Term, List<Need>>) -> Operation {
  name = row.cell("event")
  needed =
    needs.get(row.filled_term("event")) else fail mistake("needs.csv has no roles for \"{name}\"")
  start = read_date_and_time(row.cell("start")).minute(clock)
  end = read_date_and_time(row.cell("end")).minute(clock)
  span = Span.between(start, end) else fail mistake("an operation has to end after it starts")
  Operation { name, span, needs: needed }
}
