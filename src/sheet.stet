// Reads a CSV file that a person keeps, and reports each row that has a mistake.
import csv
import unicode
import ./mistakes { Mistakes }
import ./quantity { Quantity }

// What is wrong with the row that is being read.
pub data BadRow { why: Text }

// A column is found by its `key`. Its `label` is what a message calls it.
data Column { key: Text, label: Text }

fn position_of(key: Str, columns: [Column]) -> Int? {
  columns.find_where(column => column.key == key)
}

pub type Row { columns: [Column], cells: [Text], pub readonly line: Int }
  // With a cell missing or added, the others could be taken for the wrong columns.
  claim @cells.size == @columns.size

// Returns the trimmed cell, or none if it's blank or the file has no such column.
pub fn Row.optional(self, column: Str) -> Text? {
  cell = unicode.trim(@cells[try position_of(column, @columns)])
  if cell.chars.any(char => char < ' ' or char.is_unsafe_to_print()) {
    fail BadRow { why: "{column} has a line break or another control character" }
  }

  if cell.is_empty() { none } else { cell }
}

pub fn Row.has_column(self, column: Str) -> Bool { position_of(column, @columns) is not none }

// Returns each cell that isn't in one of these columns, as it was typed, after its column's label.
pub fn Row.cells_outside(self, keys: [Str]) -> List<(Str, Str)> {
  var others = List<(Str, Str)>()
  for at, column in @columns {
    if not keys.has(column.key) { others.push((column.label, @cells[at])) }
  }

  others
}

pub fn Row.text(self, column: Str) -> Text {
  @optional(column) else fail BadRow { why: "{column} is blank" }
}

// Reads a number that is zero or more.
pub fn Row.quantity(self, column: Str) -> Quantity {
  cell = @text(column)
  if Quantity.read(cell) is some(quantity) and quantity >= 0 { return quantity }
  fail BadRow { why: "{column} should be a number such as 12.5, not \"{cell}\"" }
}

// A ditto mark opens a quoted cell, which swallows the rows up to the next quote. Such a cell runs
// over several lines and, apart from spaces, begins with a comma or a line break. Returns the first
// line of the first row that has one. csv.Reader can't tell, since the cell may not end properly.
fn find_ditto(file_text: Str) -> Size? {
  text = file_text.trim_prefix("\u{feff}")
  var row_start = 0, cell_start = 0, is_quoted = false
  for at, byte in text.bytes {
    match byte {
      '"' if text[cell_start] != '"' => return none  // The reader stops here.
      '"' => is_quoted = not is_quoted
      ',' if not is_quoted => cell_start = at + 1
      '\n' if not is_quoted => {
        row_start = at + 1
        cell_start = at + 1
      }
      '\n' => {
        so_far = unicode.trim(text[cell_start + 1..at])
        if so_far.is_empty() or so_far.starts_with(",") { return text[..row_start].count("\n") + 1 }
      }
      else => {}
    }
  }

  none
}

// Moves to the next row that isn't blank, or returns false if there is none.
fn next_filled_row(edit reader: csv.Reader, ditto_line: Size?) -> Bool {
  while reader.next() {
    if reader.line == ditto_line {
      fail csv.ParseError { line: reader.line, kind: :unclosed_quote }
    }

    if not reader.row.all(cell => cell.is_blank()) { return true }
  }

  false
}

fn has_repeated_name(names: [Text]) -> Bool {
  given = names.filter(name => not name.is_empty())
  Set.of(given).size < given.size
}

fn column_at(position: Int, name: Str) -> Column {
  key = unicode.name_key(name)
  label = if key.is_empty() { "column {position + 1}" } else { "column \"{unicode.trim(name)}\"" }
  Column { key, label }
}

// An empty name may be repeated, but a name of spaces may not.
fn read_header(edit reader: csv.Reader, ditto_line: Size?) -> List<Column> {
  if not next_filled_row(edit reader, ditto_line) { return [] }
  columns = List.filled_by(reader.row.size, at => column_at(at, reader.row[at]))
  if has_repeated_name(reader.row) or has_repeated_name(columns.map(column => column.key)) {
    fail csv.ParseError { line: reader.line, kind: :duplicate_column }
  }

  columns
}

fn use_row(columns: [Column], cells: [Text], line: Int, read_row: fn(Row) fails BadRow) {
  if cells.size != columns.size {
    fail BadRow { why: "{csv.ErrorKind.wrong_cell_count.message()}" }
  }

  read_row(Row { columns, cells, line })
}

// What the reader trips on after a ditto mark is the mark's doing.
fn line_and_fault(e: csv.ParseError, ditto_line: Size?) -> Text {
  if ditto_line is some(line) and line <= e.line {
    "{line}: a quote isn't closed on its line, and may be a ditto mark"
  } else {
    "{e.line}: {e.kind.message()}"
  }
}

// Passes each row to `read_row`, and then fails if any had a mistake. The file may have other
// columns besides `required`, and in any order. If it has the first column of `group`, it needs all
// of those too. If the header has a mistake, or a row's end can't be found, the last message says
// that the rest wasn't checked.
pub fn each_row(
  file: Str,
  text: Str,
  required: [Str],
  read_row: fn(Row) fails BadRow,
  group: [Str] = [],
) {
  // A bad row is never just left out, and a file that can't be read to its end is never accepted.
  claim if succeeds {
    use_row never failed and next_filled_row never failed and last next_filled_row returned false
  }

  var messages = List<Text>()
  stopped_early = "{file}: the rest of this file wasn't checked"
  ditto_line = find_ditto(text)
  {
    // csv.named_reader can't go on after a row that has the wrong number of cells.
    var reader = csv.reader(text, ',')
    columns = read_header(edit reader, ditto_line)
    has_group = group.first() is some(first) and position_of(first, columns) is not none
    for column in required + if has_group { group } else { [] } {
      if position_of(column, columns) is none {
        messages.push("{file}: there's no column \"{column}\"")
      }
    }

    has_columns = messages.is_empty()
    if not has_columns { messages.push(stopped_early) }
    while has_columns and next_filled_row(edit reader, ditto_line) {
      invariant if messages.is_empty() { use_row never failed }

      line = reader.line
      use_row(columns, reader.row, line, read_row) catch bad {
        messages.push("{file}:{line}: {bad.why}")
      }
    }
  } catch csv.ParseError(e) {
    messages.push("{file}:{line_and_fault(e, ditto_line)}")
    messages.push(stopped_early)
  }

  if not messages.is_empty() { fail Mistakes { messages } }
}
