// Compares each seafarer's copy with the lines that the office would cut out of the full report.
import ./report
import ./sections { entries_under, lines_under, rows_under }
import ./ships { Ship }
import ./voyages { Draw, Voyage }

fn cut_out_others(line: Str, name: Str) -> Text? {
  (start, some(names)) = line.cut_text(" have worked: ") else return line
  listed = names.split_text(", ")
  mine = try listed.first_where(each => each.starts_with(name))
  if not start.contains("group") { return "{start} have worked: {mine}" }

  others = if listed.size == 2 { "1 other" } else { "{listed.size - 1} others" }
  "{start} have worked: {mine} and {others}"
}

fn expect_cut_from(full: Str, own: Str, name: Str) {
  titles = ["Period", "Timeline", "Contradictions", "Missing sheets", "Lowest rest in any window"]
  expect own.split_text("\n\n").map(part => "{part.lines()[0]}").join(", ")
    == titles.join(", ") + ", Shortfalls"
  for title in titles[..2] { expect lines_under(own, title) == lines_under(full, title) }

  contradictions = entries_under(full, "Contradictions")
    .filter(lines => lines.any(line => line.contains(name)))
    .map(lines => lines.filter_map(line => cut_out_others(line, name)))
  expect entries_under(own, "Contradictions") == contradictions

  // A copy's columns may be narrower.
  for title in titles[3..] {
    expect rows_under(own, title)
      == rows_under(full, title).filter(row => row.starts_with(name) or row.starts_with("Seafarer"))
  }

  expect entries_under(own, "Shortfalls")
    == entries_under(full, "Shortfalls").filter(lines => lines[0].contains(name))
}

test "a copy is the seafarer's part of the full report, and names nobody else" (draw: Draw) {
  voyage = Voyage.of(draw, 2)
  if voyage.is_refused() { return }

  full = Audit.of(voyage.files())
  names = full.crew.members.map(seafarer => seafarer.name)
  for person, name in names {
    own = of(full, person)
    text = report.text(own)
    expect_cut_from(report.text(full), text, name)
    expect names.filter(each => text.contains(each)) == [name]
    expect own.is_clear() == ["Contradictions", "Missing sheets", "Shortfalls"].all(
      title => lines_under(text, title).is_empty()
    )
  }
}

test "a copy doesn't put a group's gap on its owner" {
  (crew, needed, line) = each(
    (
      "Bo,hand,,\nCy,hand,,\n",
      1,
      "At least 1 of this group must have worked: Cy (no sheet) and 1 other",
    ),
    (
      "Bo,hand,,\nCy,hand,,\nDee,hand,,\n",
      2,
      "At least 2 of this group must have worked: Cy (no sheet) and 2 others",
    ),
  )
  ship = Ship {
    crew: "Ana,master,,\n{crew}",
    sheets: "Ana,2027-03-01,00:00-10:00\nBo,2027-03-01,00:00-10:00",
    log: "2027-03-01 02:00,2027-03-01 03:00,mooring",
    needs: "mooring,master,1\nmooring,hand,{needed}",
  }

  expect lines_under(report.text(of(ship.audit(), 2)), "Contradictions") == [
    "  2027-03-01 02:00 to 2027-03-01 03:00 (1h): mooring",
    "    Needed as hand: {needed}. Qualified and recorded as working: 0.",
    "    {line}",
  ]
}
