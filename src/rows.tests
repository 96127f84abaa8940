fn names_in(text: Str) -> List<Text> {
  var names = List<Text>()
  each_row("a.csv", text, ["name"], row => names.push(row.filled_cell("name")))
  names
}

expect names_in("\u{feff}Note, Name\r\nx,\"Cruz, Ana\"\r\n,\r\ny, Bo \r\n") == ["Cruz, Ana", "Bo"]

expect names_in("name,note\n,x\nAna,\n,y\n") fails BadInput {
  messages: ["a.csv:2: the name is blank", "a.csv:4: the name is blank"],
}

expect names_in("name\n\"Ana\n") fails BadInput { messages: ["a.csv:2: a quote isn't closed"] }

expect names_in("") fails BadInput {
  messages: ["a.csv: there's no column \"name\". The first line needs name"],
}
