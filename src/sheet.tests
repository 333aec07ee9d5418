import ./quantity { quantity_text }

fn depths(text: Str) -> List<Text> {
  var found = List<Text>()
  each_row("f.csv", text, ["depth"], row => found.push(quantity_text(row.quantity("depth"))))
  found
}

fn mistakes_in(text: Str) -> List<Text> {
  _ = depths(text) catch e { return e.messages }
  []
}

test "a spreadsheet's export is read" {
  expect depths("\u{feff}note, Depth \r\n\"a,\nb\", 10.50 \r\n,\r\n\r\nc,0\r\nd,100")
    == ["10.5", "0", "100"]
}

test "every bad row is reported, with its line" {
  expect mistakes_in("depth,note\n-1,\n5,\n,x\n\"1,5\",\n\"1\t2\",\n") == [
    `f.csv:2: depth should be a number such as 12.5, not "-1"`,
    `f.csv:4: depth is blank`,
    `f.csv:5: depth should be a number such as 12.5, not "1,5"`,
    `f.csv:6: depth has a line break or another control character`,
  ]
}

const stopped = "f.csv: the rest of this file wasn't checked"

expect mistakes_in("") == [`f.csv: there's no column "depth"`, stopped]
expect mistakes_in("height\n1\n") == [`f.csv: there's no column "depth"`, stopped]
expect mistakes_in("depth\n1\n\"2\n") == ["f.csv:3: a quote isn't closed", stopped]
expect mistakes_in("depth,Depth\n1,2\n") == ["f.csv:1: two columns have the same name", stopped]
expect mistakes_in("\n,\ndepth, , \n") == ["f.csv:3: two columns have the same name", stopped]
expect depths("depth,,\n1,,\n") == ["1"]
expect depths("depth, ,  \n1,,\n") == ["1"]

// The tests below type a sheet a row at a time, and note what each row should lead to.

type CellCount = Int where 1 <= it <= 6

type TypedRow =
  | filled(cells: CellCount, is_depth_bad: Bool, has_line_break: Bool)
  | blank(cells: CellCount, has_spaces: Bool)

// Text after which nobody can tell where the row ends.
table Garble       | typed: Str | why: Str {
  bare_quote       | `4" vial`  | "an unquoted cell contains a quote"
  text_after_quote | `"a"b`     | "there's text after a cell's closing quote"
  unclosed_quote   | `"a`       | "a quote isn't closed"
  bare_cr          | "a\rb"     | "a CR isn't followed by an LF"
}

// `lines_read` has the line of each row whose cells were used.
data Reading { lines_read: List<Int> = [], messages: List<Text> = [] }

fn reading_of(text: Str) -> Reading {
  var reading = Reading {}
  each_row("f.csv", text, ["depth"], row => {
    reading.lines_read.push(row.line)
    _ = row.quantity("depth")
  }) catch e {
    reading.messages = e.messages
  }

  reading
}

const header = "note,depth,other"

type TypedSheet { ending: Text, text: Text = "", expected: Reading = Reading {} }

fn TypedSheet.next_line(self) -> Int { @text.count("\n") + 1 }

fn TypedSheet.add_line(edit self, typed: Str) { @text.add("{typed}{@ending}") }

fn TypedSheet.add(edit self, row: TypedRow) {
  line = @next_line()
  match row {
    :blank(cells, has_spaces) => {
      @add_line(List.filled(cells, if has_spaces { " " } else { "" }).join(","))
    }
    :filled(cells, is_depth_bad, has_line_break) => {
      note = if has_line_break { "\"a,{@ending}b\"" } else { "a" }
      depth = if is_depth_bad { "x" } else { "5" }
      @add_line([note, depth, "", "", "z", ""].first_items(cells).join(","))

      if cells != 3 {
        why = "a row has a different number of cells than the header"
        @expected.messages.push("f.csv:{line}: {why}")
        return
      }

      @expected.lines_read.push(line)
      if is_depth_bad {
        @expected.messages.push("f.csv:{line}: depth should be a number such as 12.5, not \"x\"")
      }
    }
  }
}

test "each bad row is reported once and in order, up to a stop that is announced" (
  above_header: CellCount?,
  rows: List<TypedRow>,
  garble: Garble?,
  garbled_cell: CellCount,
) {
  var sheet = TypedSheet { ending: each("\n", "\r\n") }
  if above_header is some(cells) { sheet.add(:blank(cells, true)) }
  sheet.add_line(header)
  for row in rows { sheet.add(row) }

  if garble is some(kind) {
    sheet.expected.messages.append(["f.csv:{sheet.next_line()}: {kind.why}", stopped])
    sheet.add_line("5,".repeat(garbled_cell - 1) + kind.typed)
    sheet.add_line("a,x,")
  }

  expect reading_of(sheet.text) == sheet.expected
}

// Notes that are properly typed, though some come near to looking like a ditto mark.
table Note    | typed: Str {
  empty       | ""
  plain       | "a"
  comma_first | "\", a\""
  one_quote   | "\"\"\"\""
  two_lines   | "\"a,\n,b\""
  ends_line   | "\" a\n\""
  quote_first | "\"\"\"\n\""
}

table Ditto | typed: Str {
  bare      | "\""
  spaced    | "\"  "
  no_break  | "\"\u{a0}"
}

// Its line has no later quote, which would close it there.
type DittoRow = first(Ditto) | last(Note, Ditto) | alone(Ditto) | blank_but_for(Ditto)

fn DittoRow.typed(self) -> Text {
  match self {
    :first(mark) => "{mark.typed},5,a"
    :last(note, mark) => "{note.typed},5,{mark.typed}"
    :alone(mark) => mark.typed
    :blank_but_for(mark) => ",,{mark.typed}"
  }
}

type NotedRow = noted(Note, Note) | ditto(DittoRow)

const ditto_why = "a quote isn't closed on its line, and may be a ditto mark"

test "every row that was typed is read, up to a ditto mark, whose own row is reported" (
  rows: List<NotedRow>,
) {
  var sheet = TypedSheet { ending: each("\n", "\r\n") }
  sheet.add_line(header)
  for row in rows {
    if sheet.expected.messages.is_empty() {
      if row is :ditto(_) {
        sheet.expected.messages = ["f.csv:{sheet.next_line()}: {ditto_why}", stopped]
      } else {
        sheet.expected.lines_read.push(sheet.next_line())
      }
    }

    typed = match row {
      :noted(left, right) => "{left.typed},5,{right.typed}"
      :ditto(marked) => marked.typed()
    }

    sheet.add_line(typed.replace("\n", sheet.ending))
  }

  expect reading_of(sheet.text) == sheet.expected
}

test "a ditto mark in the header is a stop too" {
  typed = each("depth,\"\n5,\"\n6,\n", "\u{feff}\",depth\n\",5\n,6\n")
  expect reading_of(typed) == Reading { messages: ["f.csv:1: {ditto_why}", stopped] }
}

test "a ditto mark hides no mistake above it" {
  dittos = "a,5,\"\na,5,\"\n"
  expect mistakes_in("{header}\na,,\n{dittos}")
    == ["f.csv:2: depth is blank", "f.csv:3: {ditto_why}", stopped]

  garble = each(Garble.bare_quote, :text_after_quote, :bare_cr)
  expect mistakes_in("{header}\n{garble.typed},5,\n{garble.typed},5,\"\n{dittos}")
    == ["f.csv:2: {garble.why}", stopped]
}

test "a mistake in the header is a stop that is announced" (rows: List<TypedRow>) {
  (typed, message) = each(
    ("note,height,other", `f.csv: there's no column "depth"`),
    ("note,depth,note", "f.csv:1: two columns have the same name"),
    ("note,depth, Note", "f.csv:1: two columns have the same name"),
    (`note,depth,4"`, "f.csv:1: an unquoted cell contains a quote"),
  )
  var sheet = TypedSheet { ending: "\n" }
  sheet.add_line(typed)
  for row in rows { sheet.add(row) }

  expect reading_of(sheet.text) == Reading { messages: [message, stopped] }
}
