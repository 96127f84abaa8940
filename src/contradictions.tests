import ./crew
import ./logbook

// Ana and Bo are deckhands. Returns each contradiction's hours, named people and group.
fn found_in(log_rows: Str, sheets: Str, bo_left: Str = "") -> List<Text> {
  log = logbook.read(
    "operation,role,count\nmooring,deckhand,1\ndrill,deckhand,1\n",
    "start,end,event\n{log_rows}",
  )
  members = crew.read(
    "name,roles,joined,left\nAna,deckhand,,\nBo,deckhand,,{bo_left}\n",
    "name,date,rest\n{sheets}",
    log,
  ).members
  find(log, members).map(each => {
    "{each.span.start / 60}-{each.span.end / 60} named {each.gap.named} group {each.gap.group}"
  })
}

const mooring = "1970-01-01 02:00,1970-01-01 06:00,mooring\n"

test "a handover covers an operation" {
  expect found_in(mooring, "Ana,1970-01-01,00:00-04:00\nBo,1970-01-01,04:00-08:00").is_empty()
}

test "only the time that nobody covered is a gap" {
  expect found_in(mooring, "Ana,1970-01-01,00:00-05:00\nBo,1970-01-01,03:00-08:00")
    == ["3-5 named [] group [0, 1]"]
}

test "one worker can't cover two operations at once" {
  log = mooring + "1970-01-01 05:00,1970-01-01 07:00,drill"
  expect found_in(log, "Ana,1970-01-01,none\nBo,1970-01-01,00:00-08:00")
    == ["5-6 named [1] group []"]
}

test "someone with no sheet could have covered, but not after they left" {
  expect found_in(mooring, "Ana,1970-01-01,00:00-08:00", "1970-01-01 04:00")
    == ["2-4 named [] group [0, 1]", "4-6 named [0] group []"]
}

test "a gap that goes on past an unrelated change is one contradiction" {
  log = logbook.read("operation,role,count\nmooring,deckhand,1", "start,end,event\n{mooring}")
  members = crew.read(
    "name,roles,joined,left\nAna,deckhand,,\nBo,cook,,",
    "name,date,rest\nAna,1970-01-01,00:00-08:00\nBo,1970-01-01,03:00-04:00",
    log,
  ).members
  expect find(log, members).map(each => each.span) == [Span { start: 120, end: 360 }]
}

test "an operation that takes over the same gap is short too" {
  log = logbook.read(
    "operation,role,count\nmooring,deckhand,1\ndrill,deckhand,1",
    "start,end,event\n{mooring}1970-01-01 06:00,1970-01-01 07:00,drill",
  )
  members = crew.read(
    "name,roles,joined,left\nAna,deckhand,,",
    "name,date,rest\nAna,1970-01-01,00:00-08:00",
    log,
  ).members
  [first, second] = find(log, members) else panic("there's one for each operation")
  expect first.span == Span { start: 120, end: 360 } and first.operations == [0]
  expect second.span == Span { start: 360, end: 420 } and second.operations == [1]
}
