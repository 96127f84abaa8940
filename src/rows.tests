fn names_in(text: Str) -> List<Text> {
  var names = List<Text>()
  each_row("a.csv", text, ["name"], row => names.push(row.filled_cell("name")))
  names
}

expect names_in("\u{feff}Note, Name\r\nx,\"Cruz, Ana\"\r\n,\r\ny, Bo \r\n") == ["Cruz, Ana", "Bo"]

expect names_in("name,note\n,x\nAna,\n,y\n") fails BadInput {
  messages: ["a.csv:2: the name is blank", "a.csv:4: the name is blank"],
}

expect names_in("name\n\"Ana\n") fails BadInput { messages: ["a.csv:2: a quote isn't closed"] }

expect names_in("") fails BadInput {
  messages: ["a.csv: there's no column \"name\". The first line needs name"],
}

test "a blank row is ignored, whatever its width, and even above the header" {
  expect names_in(",\nname,note,rank\nAna,,\n \n,\nBo,,\n") == ["Ana", "Bo"]
}

test "other columns are ignored, even if they share a name" {
  expect names_in("note,name,Note,note\nx,Ana,y,z\n") == ["Ana"]
}

test "a column that's needed isn't chosen from two" {
  expect names_in("name,Name\nAna,Bo\n") fails BadInput {
    messages: ["a.csv: there's more than one column \"name\""],
  }
}

fn ranks_in(text: Str) -> List<Text> {
  var ranks = List<Text>()
  each_row("a.csv", text, ["name"], optional: ["rank"], row => ranks.push(row.cell("rank")))
  ranks
}

test "an optional column may be absent, but isn't chosen from two" {
  expect ranks_in("Rank,name\n mate ,Ana\n,Bo\n") == ["mate", ""]
  expect ranks_in("name\nAna\n") == [""]
  expect ranks_in("name,rank,Rank\nAna,mate,cook\n") fails BadInput {
    messages: ["a.csv: there's more than one column \"rank\""],
  }

  expect ranks_in("rank\nmate\n") fails BadInput {
    messages: ["a.csv: there's no column \"name\". The first line needs name"],
  }
}

test "a header that's badly formed doesn't give way to the next row" {
  expect names_in("na\"me\nname\nAna\n") fails BadInput {
    messages: ["a.csv:1: an unquoted cell contains a quote"],
  }
}

test "a cell may have several lines" {
  expect names_in("name,note\nAna,\"x\r\n\r\ny\"\n,z\n") fails BadInput {
    messages: ["a.csv:5: the name is blank"],
  }
}

test "a row with a stray comma or quote doesn't hide the other mistakes" {
  expect names_in("name,note\n,x\nCruz, Ana,x\nBo,8\" line\n,y\n") fails BadInput {
    messages: [
      "a.csv:2: the name is blank",
      "a.csv:3: a row has a different number of cells than the header",
      "a.csv:4: an unquoted cell contains a quote",
      "a.csv:5: the name is blank",
    ],
  }
}

table Line    | cells: Str    | is_mistaken: Bool {
  good        | "Ana,x"       | false
  quoted      | "Ana,\"x,y\"" | false
  empty       | ""            | false
  space       | " "           | false
  commas      | ", ,,,,,,"    | false
  nameless    | ",x"          | true
  short       | "Ana"         | true
  long        | "Ana,x,y"     | true
  stray_quote | "Ana,8\" x"   | true
  after_quote | "\"Ana\"a,x"  | true
}

fn Line.is_blank(self) -> Bool { self is :empty | :space | :commas }

table Column | heading: Str {
  note       | "note"
  capital    | "Note"
  unnamed    | ""
}

test "each row is judged by itself, whatever is around it" (
  above: List<Line>,
  lines: List<Line>,
  others: List<Column>,
  is_crlf: Bool,
) {
  var written = above.filter(line => line.is_blank()).map(line => "{line.cells}")
  written.push(others.map(column => "{column.heading},").join("") + "name,note")

  var places = List<Text>()
  for line in lines {
    filler = if line.is_blank() { "" } else { "z,".repeat(others.size) }
    written.push(filler + line.cells)
    if line.is_mistaken { places.push("a.csv:{written.size}") }
  }

  names = names_in(written.join(if is_crlf { "\r\n" } else { "\n" })) catch BadInput(e) {
    expect e.messages.map(message => "{message.cut_text(": ").0}") == places
    return
  }

  expect places.is_empty()
  expect names == List<Text>.filled(lines.count(line => not line.is_blank()), "Ana")
}

// What someone might write in a column that isn't needed.
table Note       | written: Str              | is_refused: Bool {
  blank          | ""                        | false
  plain          | "Berth 4"                 | false
  empty_quotes   | "\"\""                    | false
  quoted_comma   | "\" ,x\""                 | false
  exported_ditto | "\"\"\"\""                | false
  two_lines      | "\"Berth 4,\nport side\"" | false
  indented       | "\"  x\n\""               | false
  quote_first    | "\"\"\",\nx\""            | false
  quote_last     | "\"x,\"\"\n\"\",\n,\n\""  | false
  ditto          | "\""                      | true
  spaced_ditto   | "\"  "                    | true
  break_first    | "\"\n\""                  | true
  comma_first    | "\" ,\"\"x\"\"\ny\""      | true
}

test "every row is read once, or the first ditto mark's line is given" (
  notes: List<(Note, Note)>,
  has_notes_in_header: Bool,
  is_crlf: Bool,
) {
  var text = if has_notes_in_header and notes.size > 0 { "" } else { "a,name,b\n" }
  var names = List<Text>(), refused_lines = List<Int>()
  for at, (before, after) in notes {
    name = if text.is_empty() { "name" } else { "p{at}" }
    if name != "name" { names.push(name) }
    for (note, following) in [(before, ",{name},"), (after, "\n")] {
      if note.is_refused { refused_lines.push(text.count("\n") + 1) }
      text.add(note.written + following)
    }
  }

  read = names_in(if is_crlf { text.replace("\n", "\r\n") } else { text }) catch BadInput(e) {
    line = refused_lines.first() else panic("a file with no ditto mark was refused")

    // A quote that's closed on its own line makes one cell of what lies between.
    is_heading_lost = has_notes_in_header
      and notes[0].0 is :ditto | :spaced_ditto
      and notes[0].1 is :ditto | :break_first | :quote_first
    place = if is_heading_lost { "a.csv: there's no column" } else { "a.csv:{line}: " }
    expect e.messages[0].starts_with(place)
    return
  }

  expect refused_lines.is_empty()
  expect read == names
}
