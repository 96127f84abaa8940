// Reads the rows of an input file, and gathers its mistakes so that they can be mended in one go.
import csv
import unicode
import ./notation { Mistake, mistake }

// Each message begins with the file's name, and its line if it has one.
pub data BadInput { messages: List<Text> }

pub fn bad_file(file: Str, message: Str) -> BadInput {
  BadInput { messages: ["{file}: {message}"] }
}

pub type Row { pub readonly line: Int, cells: Map<Text, Text> }

pub fn Row.cell(self, column: Str) -> Str {
  @cells.get(column) else panic("a reader only asks for the columns that it listed")
}

pub fn Row.filled_cell(self, column: Str) -> Str {
  cell = @cell(column)
  if cell.is_empty() { fail mistake("the {column} is blank") }
  cell
}

// Returns the items of a cell such as "master; officer".
pub fn Row.items(self, column: Str) -> List<Text> {
  var items = List<Text>()
  for item in @cell(column).split(';') {
    if not unicode.trim(item).is_empty() { items.push(unicode.trim(item)) }
  }

  items
}

// The header has to have these columns, in any order, and may have others. Blank rows are skipped.
pub fn each_row(file: Str, text: Str, columns: [Str], handle: fn(Row) fails Mistake) {
  rows = parse(file, text, columns) catch csv.ParseError(e) {
    fail bad_file("{file}:{e.line}", "{e.kind.message()}")
  }

  var messages = List<Text>()
  for row in rows {
    handle(row) catch e { messages.push("{file}:{row.line}: {e.message}") }
  }

  if not messages.is_empty() { fail BadInput { messages } }
}

fn parse(file: Str, text: Str, columns: [Str]) -> List<Row> {
  var reader = csv.named_reader(text, ',')
  reader.rename_columns(name => unicode.name_key(name))
  for column in columns {
    if not reader.names.has(column) {
      fail bad_file(
        file,
        "there's no column \"{column}\". The first line needs {columns.join(",")}",
      )
    }
  }

  var rows = List<Row>()
  while reader.next() {
    if reader.row.all(cell => cell.is_blank()) { continue }
    var cells = Map<Text, Text>()
    for at, name in reader.names { cells[name] = unicode.trim(reader.row[at]) }
    rows.push(Row { line: reader.line, cells })
  }

  rows
}
