// Reads crew.csv, which says who was aboard when, and in which roles.
import unicode { name_key }
import ./clock { ShipClock, all_time }
import ./logbook { Logbook, Operation }
import ./notation { mistake, read_date, read_date_and_time, spans_of_day }
import ./roster { Person, Role }
import ./rows { Row, each_row }
import ./spans { Span, Spans, covers }
import ./terms { Term }

// A time aboard, and the roles that the person was qualified for during it.
pub data Tour { span: Span, roles: List<Role> }

// The real minutes at which someone may have joined or left. There's only one unless it's given as
// a bare date.
data JoinOrLeave { written: Text, earliest: Int, latest: Int } where earliest <= latest

pub spec fn is_within(rest: [Span], recorded: [Span]) -> Bool {
  every minute: Int {
    if covers(rest, minute) { covers(recorded, minute) }
  }
}

pub type Seafarer {
  pub readonly name: Text,
  pub readonly tours: List<Tour> = [],
  pub readonly recorded: Spans = Spans.of([]),  // the time aboard that has a sheet
  pub readonly rest: Spans = Spans.of([]),      // The rest of the recorded time is work.
}
  claim is_within(@rest.list, @recorded.list)
  // At most one tour says which roles the person has at any minute.
  claim every j in 0..@tours.size {
    every i in 0..j {
      @tours[i].span.end <= @tours[j].span.start or @tours[j].span.end <= @tours[i].span.start
    }
  }

pub data Crew {
  members: List<Seafarer>,
  unused_roles: List<Text>,  // No operation needs these, so they may be misspelled.
}

// Nobody has any sheets yet.
pub fn read(text: Str, log: Logbook) -> Crew {
  var members = Map<Text, Seafarer>(), unused_roles = Map<Term, Text>()
  each_row("crew.csv", text, ["name", "roles", "joined", "left"], row => {
    name = row.filled_cell("name")
    var roles = List<Role>()
    for (term, role) in read_roles(row) {
      if log.role_by_term.get(term) is some(known) {
        roles.push_unique(known)
      } else {
        _ = unused_roles.get_or_insert(term, role)
      }
    }

    joined = read_join_or_leave(row.cell("joined"), log.clock, if_blank: all_time.start)
    left = read_join_or_leave(row.cell("left"), log.clock, if_blank: all_time.end)
    tour = Tour.between(joined, left, roles, log.operations)
    members.get_or_insert(name_key(name), Seafarer { name }).add_tour(tour)
  })

  Crew { members: members.values(), unused_roles: unused_roles.values() }
}

pub fn Crew.find(self, name: Str) -> Person? {
  key = name_key(name)
  @members.find_where(seafarer => name_key(seafarer.name) == key)
}

fn Seafarer.add_tour(edit self, take tour: Tour) {
  if @tours.any(other => other.span.overlap(tour.span) is not none) {
    fail mistake("{@name} already has a row for some of this time")
  }

  @tours.push(tour)
}

pub fn Seafarer.set_sheets(edit self, recorded: [Span], rest: [Span]) {
  proved require is_within(rest, recorded)

  @recorded = Spans.of(recorded)
  @rest = Spans.of(rest)
}

pub spec fn Seafarer.is_aboard(self, minute: Int) -> Bool {
  any tour in @tours { tour.span.start <= minute < tour.span.end }
}

pub fn Seafarer.aboard(self) -> Spans {
  claim every minute: Int { covers(result.list, minute) == @is_aboard(minute) }

  Spans.of(@tours.map(tour => tour.span))
}

// These are the roles of a tour that the person is on, and there are none if they aren't aboard.
pub spec fn Seafarer.has_roles(self, roles: [Role], minute: Int) -> Bool {
  if @is_aboard(minute) {
    any tour in @tours {
      tour.span.start <= minute < tour.span.end and tour.roles == roles
    }
  } else {
    roles.is_empty()
  }
}

pub fn Seafarer.roles_at(self, minute: Int) -> List<Role> {
  claim @has_roles(result, minute)

  tour = @tours.first_where(each => each.span.has(minute)) else return []
  tour.roles
}

pub fn Seafarer.is_recorded_working(self, minute: Int) -> Bool {
  @recorded.has(minute) and not @rest.has(minute)
}

// Returns each role, and how it's written. A spreadsheet saves a merged cell as blank, so a blank
// isn't taken for no roles.
fn read_roles(row: Row) -> List<(Term, Text)> {
  roles =
    row.items("roles").map(role => (Term.of(role), role)).filter(each => not each.0.is_blank())
  if roles.is_empty() {
    fail mistake(
      "no role is listed. If no operation needs this person, give their job, such as cook"
    )
  }

  roles
}

spec fn is_needed(roles: [Role], minute: Int, operations: [Operation]) -> Bool {
  any each in operations {
    each.span.start <= minute < each.span.end and any need in each.needs { roles.has(need.role) }
  }
}

fn Tour.between(
  joined: JoinOrLeave,
  left: JoinOrLeave,
  roles: [Role],
  operations: [Operation],
) -> Tour {
  // Whenever the person really came and went, the tour is right about whether they were aboard at
  // each minute when one of their roles was needed.
  claim if succeeds {
    every came in joined.earliest..=joined.latest {
      every went in left.earliest..=left.latest {
        every minute: Int {
          if is_needed(result.roles, minute, operations) {
            result.span.has(minute) == (came <= minute < went)
          }
        }
      }
    }
  }

  // Any other bare date is accepted, and means the whole day.
  claim fails
    == (joined.earliest >= left.latest
      or (any minute in joined.earliest..joined.latest { is_needed(roles, minute, operations) })
      or (any minute in left.earliest..left.latest { is_needed(roles, minute, operations) }))
  claim if succeeds {
    result.span.start == joined.earliest
      and result.span.end == left.latest
      and result.roles == roles
  }

  span = Span.between(joined.earliest, left.latest)
    else fail mistake("a person has to leave after they join")
  joined.check_hour("joined", roles, operations)
  left.check_hour("left", roles, operations)
  Tour { span, roles }
}

fn JoinOrLeave.check_hour(self, column: Str, roles: [Role], operations: [Operation]) {
  claim fails == any minute in @earliest..@latest { is_needed(roles, minute, operations) }

  day = Span.between(@earliest, @latest) else return
  operation = operations.first_where(each => {
    each.span.overlap(day) is not none and each.needs.any(need => roles.has(need.role))
  }) else return

  prove is_needed(roles, max(operation.span.start, day.start), operations)
  fail mistake(
    "\"{operation.name}\" needs this person's role during {@written}, "
      + "so give the time when they {column} as well as the date"
  )
}

fn read_join_or_leave(written: Str, clock: ShipClock, if_blank: Int) -> JoinOrLeave {
  if written.is_empty() {
    return JoinOrLeave { written, earliest: if_blank, latest: if_blank }
  }

  if written.has(':') {
    minute = read_date_and_time(written).minute(clock)
    return JoinOrLeave { written, earliest: minute, latest: minute }
  }

  day = spans_of_day(clock, read_date(written))
  JoinOrLeave { written, earliest: day[0].start, latest: day[day.size - 1].end }
}
