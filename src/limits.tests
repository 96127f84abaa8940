type Use = as_max_periods | as_shortest | as_note | nowhere

table Heading  | written: Str  | value: Str | use: Use {
  max_periods  | "max_periods" | "2"        | :as_max_periods
  shortest     | " Shortest"   | "1h"       | :as_shortest
  note         | "note"        | "2"        | :as_note
  capital_note | "NOTE"        | "daily"    | :as_note
  notes        | "notes"       | "daily"    | :nowhere
  spaced       | "max periods" | "2"        | :nowhere
  accented     | "shórtest"    | "1h"       | :nowhere
  blank        | ""            | "1h"       | :nowhere
}

test "a value in the limits is applied or refused, unless it's a note" (
  drawn: List<(Heading, [Bool; 2])>,  // a column, and which of the two rows have a value in it
  first: u8,                          // where the columns that are needed go among the others
) {
  var columns = List<(Heading, [Bool; 2])>()
  for (heading, filled) in drawn {
    is_second = columns.any(each => each.0 == heading) and heading is :max_periods | :shortest
    if not is_second { columns.push((heading, filled)) }
  }

  var headings = columns.map(each => "{each.0.written}")
  headings.insert(first % (columns.size + 1), "window,min_rest")
  var text = headings.join(",") + "\n", limits = List<Limit>(), places = List<Text>()
  for row in 0..2 {
    var cells =
      columns.map(((heading, filled)) => if filled[row] { "{heading.value}" } else { " " })
    cells.insert(first % (columns.size + 1), "24h,{row + 1}h")
    text.add(cells.join(",") + "\n")

    uses = columns.filter(each => each.1[row]).map(each => each.0.use)
    if uses.has(:nowhere) { places.push("limits.csv:{row + 2}") }
    limits.push(Limit {
      window: 24 * 60,
      rest: (row + 1) * 60,
      max_periods: if uses.has(:as_max_periods) { 2 } else { none },
      shortest: if uses.has(:as_shortest) { 60 } else { none },
    })
  }

  found = read(text) catch rows.BadInput(e) {
    expect e.messages.map(message => "{message.cut_text(": ").0}") == places
    return
  }

  expect places.is_empty()
  expect found == limits
}
