import ./ships { Ship }

fn contradictions_of(crew: Str, log: Str, sheets: Str) -> List<Contradiction> {
  Ship { crew, sheets, log, needs: "mooring,deckhand,1\ndrill,deckhand,1" }.audit().contradictions
}

// Ana and Bo are deckhands. Returns each contradiction's hours, named people and group.
fn found_in(log: Str, sheets: Str, bo_left: Str = "") -> List<Text> {
  contradictions_of("Ana,deckhand,,\nBo,deckhand,,{bo_left}", log, sheets).map(each => {
    "{each.span.start / 60}-{each.span.end / 60} named {each.gap.named} group {each.gap.group}"
  })
}

const mooring = "1970-01-01 02:00,1970-01-01 06:00,mooring\n"

test "a handover covers an operation" {
  expect found_in(mooring, "Ana,1970-01-01,00:00-04:00\nBo,1970-01-01,04:00-08:00").is_empty()
}

test "only the time that nobody covered is a gap" {
  expect found_in(mooring, "Ana,1970-01-01,00:00-05:00\nBo,1970-01-01,03:00-08:00")
    == ["3-5 named [] group [0, 1]"]
}

test "one worker can't cover two operations at once" {
  log = mooring + "1970-01-01 05:00,1970-01-01 07:00,drill"
  expect found_in(log, "Ana,1970-01-01,none\nBo,1970-01-01,00:00-08:00")
    == ["5-6 named [1] group []"]
}

test "someone with no sheet could have covered, but not after they left" {
  expect found_in(mooring, "Ana,1970-01-01,00:00-08:00", "1970-01-01 04:00")
    == ["2-4 named [] group [0, 1]", "4-6 named [0] group []"]
}

test "a gap that goes on past an unrelated change is one contradiction" {
  sheets = "Ana,1970-01-01,00:00-08:00\nBo,1970-01-01,03:00-04:00"
  expect contradictions_of("Ana,deckhand,,\nBo,cook,,", mooring, sheets).map(each => each.span)
    == [Span { start: 120, end: 360 }]
}

test "an operation that takes over the same gap is short too" {
  log = mooring + "1970-01-01 06:00,1970-01-01 07:00,drill"
  [first, second] = contradictions_of("Ana,deckhand,,", log, "Ana,1970-01-01,00:00-08:00")
    else panic("there's one for each operation")
  expect first.span == Span { start: 120, end: 360 } and first.operations == [0]
  expect second.span == Span { start: 360, end: 420 } and second.operations == [1]
}
