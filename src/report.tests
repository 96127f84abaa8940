// audit.tests checks the audits of generated voyages. This checks that the report says the same, at
// the times that the voyage's own clock showed.
import ./sections { rows_under }
import ./voyages { Draw, Voyage, origin }

fn Voyage.at(self, minute: Int) -> Text { @printed_time(minute - origin) }

fn Voyage.during(self, span: Span) -> Text {
  "{@at(span.start)} to {@at(span.end)} ({length_text(span.end - span.start)})"
}

fn range(least: Int, most: Int) -> Text {
  length_text(least) + if most == least { "" } else { " to {length_text(most)}" }
}

fn expect_timeline(lines: [Text], audit: Audit, voyage: Voyage) {
  expect lines.size == audit.log.operations.size + audit.log.changes.size
  for at, operation in audit.log.operations {
    is_short = audit.contradictions.any(each => each.operations.has(at))
    verdict = if is_short { "too few recorded as working" } else { "covered" }
    length = length_text(operation.span.length())
    expect lines.has("{voyage.at(operation.span.start)} {operation.name} {length} {verdict}")
  }
}

fn people(found: Contradiction, listed: [Person]) -> Text {
  entry = ["declared rest", "no sheet"]
  listed.map(person => "p{person} ({entry[Int(found.without_sheet.has(person))]})").join(", ")
}

fn expect_contradictions(take lines: List<Text>, audit: Audit, voyage: Voyage) {
  for found in audit.contradictions {
    gap = found.gap
    heading = lines.remove(0)
    expect heading.starts_with("{voyage.during(found.span)}: ")
    for at, operation in audit.log.operations {
      expect heading.contains(operation.name) == found.operations.has(at)
    }

    expect lines.remove(0)
      .ends_with(": {gap.needed}. Qualified and recorded as working: {gap.working}.")
    if gap.named.size > 0 {
      expect lines.remove(0) == "Must have worked: {people(found, gap.named)}"
    }

    if gap.group.size > 0 {
      expect lines.remove(0)
        == "At least {gap.from_group} of this group must have worked: {people(found, gap.group)}"
    }

    if gap.unfilled > 0 {
      expect lines.remove(0).contains(" left {gap.unfilled} place")
    }
  }

  expect lines.is_empty()
}

table outcome(is_certain: Bool, is_short: Bool, is_missing: Bool, is_known: Bool) -> Str {
  true | _    | _    | _     => "FALLS SHORT"
  _    | true | _    | _     => "may fall short"
  _    | _    | true | _     => "sheets missing"
  _    | _    | _    | true  => "met"
  _    | _    | _    | false => "not aboard"
}

fn expect_lowest(take lines: List<Text>, audit: Audit) {
  for person, review in audit.reviews {
    for each in review.limits {
      totals = each.lowest.map(low => "{length_text(low.declared)} {range(low.least, low.most)}")
      result = outcome(
        each.shortfalls.any(shortfall => shortfall.worst.most < each.limit.rest),
        each.shortfalls.size > 0,
        review.missing.size > 0,
        totals is not none,
      )
      line = lines.remove(0)
      expect line.starts_with("p{person} {length_text(each.limit.rest)} in ")
      expect line.ends_with(" {totals else "- -"} {result}")
    }
  }

  expect lines.is_empty()
}

fn expect_shortfall(edit lines: List<Text>, shortfall: Shortfall, limit: Limit, voyage: Voyage) {
  worst = shortfall.worst
  verdict = if worst.most < limit.rest { "FALLS SHORT" } else { "May fall short" }
  (first, last) = (voyage.at(shortfall.first_start), voyage.at(shortfall.last_start))
  expect lines.remove(0)
    == if first == last {
      "{verdict} in the window that starts at {first}"
    } else {
      "{verdict} in the windows that start from {first} to {last}"
    }

  var totals = "declared {length_text(worst.declared)}, corrected {range(worst.least, worst.most)}"
  if worst.without_sheet > 0 {
    totals += ", with no sheet for {length_text(worst.without_sheet)}"
  }

  expect lines.remove(0) == "Worst, from {voyage.at(shortfall.worst_start)}: {totals}"
  if limit.max_periods is none { return }

  lengths = shortfall.worst_periods else panic("a limit with max_periods lists them")
  side = if worst.most < limit.rest { "best" } else { "worst" }
  listed = lengths.map(length => length_text(length)).join(", ")
  expect lines.remove(0) == "Rest periods at {side}: {if listed == "" { "none" } else { listed }}"
}

fn expect_shortfalls(take lines: List<Text>, audit: Audit, voyage: Voyage) {
  for person, review in audit.reviews {
    for each in review.limits {
      if each.shortfalls.is_empty() { continue }
      expect lines.remove(0).starts_with("p{person}, against {length_text(each.limit.rest)} in ")
      for shortfall in each.shortfalls {
        expect_shortfall(edit lines, shortfall, each.limit, voyage)
      }
    }
  }

  expect lines.is_empty()
}

test "a report says what its audit found, in ship's time" (draw: Draw) {
  voyage = Voyage.of(draw, 2)
  if voyage.is_refused() { return }

  audit = Audit.of(voyage.files())
  report = text(audit)
  expect report.starts_with("Period\n  {voyage.during(audit.period)}\n")
  expect_timeline(rows_under(report, "Timeline"), audit, voyage)
  expect_contradictions(rows_under(report, "Contradictions"), audit, voyage)
  expect_lowest(rows_under(report, "Lowest rest")[1..], audit)
  expect_shortfalls(rows_under(report, "Shortfalls"), audit, voyage)

  var missing = List<Text>()
  for person, review in audit.reviews {
    missing.append(review.missing.map(span => "p{person} {voyage.during(span)}"))
  }

  expect rows_under(report, "Missing sheets") == missing
}
