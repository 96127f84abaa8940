import ./notation { minute_text }
import ./rows { BadInput }
import ./ships { Ship }

pub fn crew_of(crew: Str, sheets: Str, change: Str = "") -> Crew {
  log = if change.is_empty() { "" } else { "{change},clock change" }
  Ship { crew, sheets, log, needs: "mooring,master,1\nmooring,officer,1" }.read().1
}

pub fn mistakes(crew: Str, sheets: Str, change: Str = "") -> List<Text> {
  _ = crew_of(crew, sheets, change) catch BadInput(e) { return e.messages }
  []
}

test "a person can leave, and come back in another role" {
  crew = crew_of(
    "Ana,Officer; cook,,1970-01-01\nAna,master,1970-01-03 12:00,",
    "Ana,1970-01-03,00:00-14:00",
  )
  ana = crew.members[0]
  expect crew.unused_roles == ["cook"]
  expect ana.roles_at(24 * 60 - 1) == [1]
  expect ana.roles_at(24 * 60).is_empty()
  expect ana.roles_at(60 * 60) == [0]
  expect ana.rest.list == [Span { start: 60 * 60, end: 62 * 60 }]
}

test "mistakes in the crew list" {
  expect mistakes("Ana,cook,,\nana,cook,2027-03-01,\nBo,cook,2027-03-02,2027-03-01", "") == [
    "crew.csv:3: Ana already has a row for some of this time",
    "crew.csv:4: a person has to leave after they join",
  ]
  expect mistakes("Ana,cook,,", "") == ["sheets.csv: there are no rows"]
}

test "a role that no operation needs is listed once, whatever its case" {
  expect crew_of("Ana,Cook,,\nBo,cook; COOK,,", "Ana,2027-03-01,none").unused_roles == ["Cook"]
}

// A clock change, and the real hours from 1970-01-01 00:00 at which 2 January first began and last
// ended.
table Night       | change: Str                         | first: Int | last: Int {
  unchanged       | "1970-02-01 02:00,1970-02-01 01:00" | 24         | 48
  shortened       | "1970-01-02 02:00,1970-01-02 03:00" | 24         | 47
  repeated        | "1970-01-02 24:00,1970-01-02 00:00" | 24         | 72
  back_to_the_1st | "1970-01-02 01:00,1970-01-01 23:00" | 24         | 50
  back_to_the_2nd | "1970-01-03 01:00,1970-01-02 23:00" | 24         | 50
}

test "a bare date is refused just if the person may or may not have been aboard when needed" {
  night = each(Night.all)
  changed = Ship {
    sheets: "Ana,1970-01-01,none",
    log: "{night.change},clock change\n",
    needs: "mooring,master,1\nmooring,officer,1\ndrill,deckhand,1",
  }

  clock = changed.read().0.clock
  (roles, is_needed) = each(("master", true), ("deckhand; officer", true), ("deckhand", false))
  (joined_and_left, is_bare) = each(
    ("1970-01-02,", true),
    (",1970-01-02", true),
    ("1970-01-02 12:00(1),", false),
    (",1970-01-02 12:00(1)", false),
  )

  // There's a mooring in the minute before each hour, and then in the minute after it.
  for minute in List.filled_by(53, at => 22 + at).flat_map(hour => [hour * 60 - 1, hour * 60]) {
    mooring = "{minute_text(clock, minute)},{minute_text(clock, minute + 1)},mooring\n"
    ship = Ship {
      ..changed,
      crew: "Ana,master,,\nBo,{roles},{joined_and_left}",
      log: changed.log + mooring,
    }

    if is_needed and is_bare and night.first * 60 <= minute < night.last * 60 {
      expect ship.read() fails BadInput { .. }
    } else {
      expect ship.read().1.members.size == 2
    }
  }
}

table Piece | written: Str | is_role: Bool {
  needed    | "master"     | true
  unneeded  | "cook"       | true
  separator | ";"          | false
  space     | " "          | false
  no_break  | "\u{a0}"     | false
  no_width  | "\u{200b}"   | false
  direction | "\u{200e}"   | false
}

test "each tour has a role that counts or is listed as unneeded, or its row is refused" (
  pieces: List<Piece>,
  is_second_tour: Bool,
) {
  first = if is_second_tour { "Ana" } else { "Bo" }
  cell = pieces.map(piece => "{piece.written}").join("")
  rows = "{first},officer,,2027-02-01\nAna,{cell},2027-03-01,"
  crew = crew_of(rows, "Ana,2027-03-01,none") catch BadInput(e) {
    expect not pieces.any(piece => piece.is_role)
    expect e.messages is [only] and only.starts_with("crew.csv:3: ")
    return
  }

  tours = crew.members.flat_map(seafarer => seafarer.tours)
  expect not tours[1].roles.is_empty() or not crew.unused_roles.is_empty()
  expect pieces.any(piece => piece.is_role)
}
