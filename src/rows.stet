// Reads the rows of an input file, and gathers its mistakes so that they can be mended in one go.
import csv
import unicode
import ./notation { Mistake, mistake }
import ./terms { Term }

const ditto_message =
  "a quote isn't closed on its line. If it's a ditto mark, write out what it stands for"

// Each message begins with the file's name, and its line if it has one.
pub data BadInput { messages: List<Text> }

pub fn bad_file(file: Str, message: Str) -> BadInput {
  BadInput { messages: ["{file}: {message}"] }
}

pub type Row {
  cells: Map<Text, Text>,
  pub readonly unread: List<Text>,  // the headings of the other columns in which it has a value
}

pub fn Row.cell(self, column: Str) -> Str {
  @cells.get(column) else panic("a reader only asks for the columns that it listed")
}

pub fn Row.filled_cell(self, column: Str) -> Str {
  cell = @cell(column)
  if cell.is_empty() { fail blank(column) }
  cell
}

// Reads a role or an event. Unlike a name, it's blank if all its characters are invisible.
pub fn Row.filled_term(self, column: Str) -> Term {
  term = Term.of(@cell(column))
  if term.is_blank() { fail blank(column) }
  term
}

fn blank(column: Str) -> Mistake { mistake("the {column} is blank") }

// Returns the items of a cell such as "master; officer".
pub fn Row.items(self, column: Str) -> List<Text> {
  var items = List<Text>()
  for item in @cell(column).split(';') {
    if not unicode.trim(item).is_empty() { items.push(unicode.trim(item)) }
  }

  items
}

// The header has to have these columns, in any order, and may have others. An optional column
// that's absent is blank in every row. Blank rows are skipped.
pub fn each_row(
  file: Str,
  text: Str,
  columns: [Str],
  optional: [Str] = [],
  handle: fn(Row) fails Mistake,
) {
  records = parse(text)
  headings: List<Text> = if records.first() is some(header) {
    header.cells() catch e { fail bad_file("{file}:{header.line}", e.message) }
  } else {
    []
  }

  positions = find_columns(columns, optional, headings) catch e { fail bad_file(file, e.message) }
  var messages = List<Text>()
  for record in records[1..] {
    handle(record.row(positions, headings)) catch e {
      messages.push("{file}:{record.line}: {e.message}")
    }
  }

  if not messages.is_empty() { fail BadInput { messages } }
}

// A row as it's written, before it's matched with the header.
data Record { line: Int, written: List<Text> = [], error: Text? = none }

fn Record.invalid(line: Int, kind: csv.ErrorKind) -> Record {
  Record { line, error: "{kind.message()}" }
}

fn Record.cells(self) -> List<Text> {
  if @error is some(message) { fail mistake(message) }
  @written
}

fn Record.row(self, positions: Map<Text, Size?>, headings: [Text]) -> Row {
  written = @cells()
  if written.size != headings.size { fail mistake("{csv.ErrorKind.wrong_cell_count.message()}") }

  var cells = Map<Text, Text>()
  for column, position in positions {
    cells[column] = if position is some(at) { unicode.trim(written[at]) } else { "" }
  }

  var unread = List<Text>()
  for at, cell in written {
    if not positions.any((_, position) => position == at) and not cell.is_blank() {
      unread.push(unicode.trim(headings[at]))
    }
  }

  Row { cells, unread }
}

// Returns the rows that aren't blank. It goes on past one that's badly formed.
fn parse(text: Str) -> List<Record> {
  var reader = csv.line_reader(','), records = List<Record>()
  reader.max_row_bytes = text.size + 1  // The whole file is in memory already.
  for at, line in text.lines() {
    match reader.add_line(line) {
      :row if reader.row.all(cell => cell.is_blank()) => {}
      :row => records.push(Record { line: reader.line, written: reader.row })
      :invalid(kind) => records.push(Record.invalid(reader.error_line(), kind))
      :need_input => {}
    }

    // The open cell would take in every row as far as the next ditto mark.
    if reader.is_mid_row() and is_left_open_by_ditto(line) {
      records.push(Record { line: at + 1, error: ditto_message })
      _ = reader.end()
    }
  }

  if reader.end() is :invalid(kind) { records.push(Record.invalid(reader.error_line(), kind)) }
  records
}

// The line ends inside a quoted cell. Says whether that cell's opening quote is on this line, with
// only spaces between it and a comma or the line's end.
fn is_left_open_by_ditto(line: Str) -> Bool {
  var rest = line
  while rest.cut_last('"') is (before, some(_)) {
    // The quotes that come after the opening one are all doubled.
    rest = before.strip_suffix("\"")
      else return line[before.size + 1..].cut(',').0.bytes.all(byte => byte == ' ')
  }

  false
}

fn find_columns(columns: [Str], optional: [Str], headings: [Text]) -> Map<Text, Size?> {
  keys = headings.map(heading => unicode.name_key(heading))
  var positions = Map<Text, Size?>()
  for column in columns + optional {
    found = keys.count(key => key == column)
    if found == 0 and columns.has(column) {
      fail mistake("there's no column \"{column}\". The first line needs {columns.join(",")}")
    }

    if found > 1 { fail mistake("there's more than one column \"{column}\"") }
    positions[column] = keys.find_where(key => key == column)
  }

  positions
}
