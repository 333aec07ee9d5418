fn depths(text: Str) -> List<Text> {
  var found = List<Text>()
  each_row("f.csv", text, ["depth"], row => found.push(quantity_text(row.quantity("depth"))))
  found
}

fn mistakes_in(text: Str) -> List<Text> {
  _ = depths(text) catch e { return e.messages }
  []
}

test "a spreadsheet's export is read" {
  expect depths("\u{feff}note, Depth \r\n\"a,\nb\", 10.50 \r\n,\r\n\r\nc,0\r\nd,100")
    == ["10.5", "0", "100"]
}

test "every bad row is reported, with its line" {
  expect mistakes_in("depth,note\n-1,\n5,\n,x\n\"1,5\",\n\"1\t2\",\n") == [
    `f.csv:2: depth should be a number such as 12.5, not "-1"`,
    `f.csv:4: depth is blank`,
    `f.csv:5: depth should be a number such as 12.5, not "1,5"`,
    `f.csv:6: depth has a line break or another control character`,
  ]
}

expect mistakes_in("") == [`f.csv: there's no column "depth"`]
expect mistakes_in("height\n1\n") == [`f.csv: there's no column "depth"`]
expect mistakes_in("depth\n1\n\"2\n") is [message] and message.starts_with("f.csv:3: ")
expect mistakes_in("depth,Depth\n1,2\n") is [message] and message.starts_with("f.csv:1: ")
