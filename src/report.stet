// Writes an audit as text for people to read.
import printf
import unicode
import ./audit { Audit }
import ./contradictions { Contradiction }
import ./limits { Limit }
import ./logbook { ClockChange }
import ./notation { length_text, minute_text, minutes_per_day, reading_text }
import ./review { LimitReview, Review, Shortfall }
import ./roster { Person }
import ./spans { Span }

pub fn text(audit: Audit) -> Text {
  sections = [
    section("Period", period_lines(audit)),
    section("Timeline", timeline(audit)),
    section(
      "Contradictions",
      audit.contradictions.flat_map(each => contradiction_lines(audit, each)),
    ),
    section("Missing sheets", missing_sheets(audit)),
    section("Lowest rest in any window", lowest_rest(audit)),
    section("Shortfalls", shortfalls(audit)),
  ]
  var report = sections.join("\n")
  if not audit.crew.unused_roles.is_empty() {
    report.add(
      "\n" + section("Roles that no operation needs", [audit.crew.unused_roles.join(", ")])
    )
  }

  report
}

// Names come from the input, so their control characters mustn't reach the terminal.
fn section(title: Str, lines: [Text]) -> Text {
  if lines.is_empty() { return "{title}\n  None.\n" }
  "{title}\n" + lines.map(line => "  {printf.replace_control_chars(line)}\n").join("")
}

fn table_lines(rows: [List<Text>]) -> List<Text> {
  unicode.format_table(rows, []).lines().map(line => "{line}")
}

fn time_text(audit: Audit, minute: Int) -> Text { minute_text(audit.log.clock, minute) }

fn span_text(audit: Audit, span: Span) -> Text {
  "{time_text(audit, span.start)} to {time_text(audit, span.end)} ({length_text(span.length())})"
}

fn range_text(least: Int, most: Int) -> Text {
  if least == most { length_text(least) } else { "{length_text(least)} to {length_text(most)}" }
}

fn window_text(window: Int) -> Text {
  is_in_days = window > minutes_per_day and window % minutes_per_day == 0
  if is_in_days { "{window / minutes_per_day}d" } else { length_text(window) }
}

fn limit_text(limit: Limit) -> Text {
  var name = "{length_text(limit.rest)} in {window_text(limit.window)}"
  if limit.max_periods is some(count) {
    name.add(if count == 1 { ", in 1 period" } else { ", in {count} periods" })
  }

  if limit.shortest is some(length) { name.add(", ignoring rests under {length_text(length)}") }
  name
}

fn period_lines(audit: Audit) -> List<Text> {
  longest =
    audit.limits.map(limit => limit.window).max() else panic("a file with no limits is refused")
  [
    span_text(audit, audit.period),
    "A shortfall that crosses either end may be missed. "
      + "Overlap the periods that you check by {window_text(longest)}.",
  ]
}

fn timeline(audit: Audit) -> List<Text> {
  var rows = audit.log.changes.map(change => (change.minute, change_row(change)))
  for at, operation in audit.log.operations {
    start = operation.span.start
    is_short = audit.short_operations.has(at)
    verdict = if is_short { "too few recorded as working" } else { "covered" }
    rows.push(
      (
        start,
        [time_text(audit, start), operation.name, length_text(operation.span.length()), verdict],
      )
    )
  }

  table_lines(rows.sorted_by(row => row.0).map(row => row.1))
}

fn change_row(change: ClockChange) -> List<Text> {
  shift = change.shift()
  event = if shift > 0 { "clock put forward" } else { "clock put back" }
  [reading_text(change.from), event, length_text(shift.abs()), "to {reading_text(change.to)}"]
}

fn contradiction_lines(audit: Audit, found: Contradiction) -> List<Text> {
  gap = found.gap
  operations = found.operations.map(at => audit.log.operations[at].name).join(" and ")
  roles = gap.roles.map(role => audit.log.roles[role]).join(" or ")
  var lines: List<Text> = [
    "{span_text(audit, found.span)}: {operations}",
    "  Needed as {roles}: {gap.needed}. Qualified and recorded as working: {gap.working}.",
  ]
  if not gap.named.is_empty() {
    lines.push("  Must have worked: {people_text(audit, found, gap.named)}")
  }

  if not gap.group.is_empty() {
    // A group of one would read as if that person had to have worked.
    var group = people_text(audit, found, gap.group)
    if found.hidden_in_group > 0 { group.add(" and {found.hidden_in_group.with_noun("other")}") }
    lines.push("  At least {gap.from_group} of this group must have worked: {group}")
  }

  if gap.unfilled > 0 {
    lines.push("  Even the whole crew would have left {gap.unfilled.with_noun("place")} unfilled.")
  }

  lines
}

fn people_text(audit: Audit, found: Contradiction, people: [Person]) -> Text {
  people
    .map(person => {
      entry = if found.without_sheet.has(person) { "no sheet" } else { "declared rest" }
      "{audit.crew.members[person].name} ({entry})"
    })
    .join(", ")
}

fn missing_sheets(audit: Audit) -> List<Text> {
  var rows = List<List<Text>>()
  for person, review in audit.reviews {
    for span in review.missing {
      rows.push([audit.crew.members[person].name, span_text(audit, span)])
    }
  }

  table_lines(rows)
}

fn lowest_rest(audit: Audit) -> List<Text> {
  var rows: List<List<Text>> = [["Seafarer", "Limit", "Declared", "Corrected", "Result"]]
  for person, review in audit.reviews {
    for each in review.limits {
      rows.push([
        audit.crew.members[person].name,
        limit_text(each.limit),
        each.lowest.map(lowest => length_text(lowest.declared)) else "-",
        each.lowest.map(lowest => range_text(lowest.least, lowest.most)) else "-",
        result_text(review, each),
      ])
    }
  }

  table_lines(rows)
}

fn result_text(review: Review, limit: LimitReview) -> Text {
  if limit.shortfalls.any(each => each.verdict == :falls_short) { return "FALLS SHORT" }
  if not limit.shortfalls.is_empty() { return "may fall short" }
  if review.missing.is_empty() {
    return if limit.lowest is none { "not aboard" } else { "met" }
  }

  "sheets missing"
}

fn shortfalls(audit: Audit) -> List<Text> {
  var lines = List<Text>()
  for person, review in audit.reviews {
    for each in review.limits {
      if each.shortfalls.is_empty() { continue }
      lines.push("{audit.crew.members[person].name}, against {limit_text(each.limit)}")
      for shortfall in each.shortfalls { lines.append(shortfall_lines(audit, shortfall)) }
    }
  }

  lines
}

fn shortfall_lines(audit: Audit, shortfall: Shortfall) -> List<Text> {
  verdict = if shortfall.verdict == :falls_short { "FALLS SHORT" } else { "May fall short" }
  first = time_text(audit, shortfall.first_start)
  windows = if shortfall.first_start == shortfall.last_start {
    "the window that starts at {first}"
  } else {
    "the windows that start from {first} to {time_text(audit, shortfall.last_start)}"
  }

  worst = shortfall.worst
  var totals =
    "declared {length_text(worst.declared)}, corrected {range_text(worst.least, worst.most)}"
  if worst.without_sheet > 0 {
    totals.add(", with no sheet for {length_text(worst.without_sheet)}")
  }

  var lines: List<Text> = [
    "  {verdict} in {windows}",
    "    Worst, from {time_text(audit, shortfall.worst_start)}: {totals}",
  ]
  if shortfall.worst_periods is some(lengths) {
    side = if shortfall.verdict == :falls_short { "best" } else { "worst" }
    listed = if lengths.is_empty() { "none" } else { lengths.map(length_text).join(", ") }
    lines.push("    Rest periods at {side}: {listed}")
  }

  lines
}
