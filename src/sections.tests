// Takes a printed report apart. It calls none of the program's code.

// Returns the lines under a title, as they're printed.
pub fn lines_under(text: Str, title: Str) -> List<Text> {
  part = text.split_text("\n\n").first_where(each => each.starts_with(title)) else return []
  part.lines()[1..].map(line => "{line}").filter(line => line != "  None.")
}

// Returns them with one space between their words, so that a column's width doesn't matter.
pub fn rows_under(text: Str, title: Str) -> List<Text> {
  lines_under(text, title).map(line => line.words().list().join(" "))
}

// An entry is a line, and those below it that are indented further.
pub fn entries_under(text: Str, title: Str) -> List<List<Text>> {
  var entries = List<List<Text>>()
  for line in lines_under(text, title) {
    if not line.starts_with("    ") { entries.push([]) }
    entries[entries.size - 1].push(line)
  }

  entries
}
