// Reads a CSV file that a person keeps, and reports each row that has a mistake.
import csv
import unicode
import ./mistakes { Mistakes }
import ./quantity { Quantity }
import ./rows { Rows }

// What is wrong with the row that is being read.
pub data BadRow { why: Text }

// A column is found by its `key`. Its `label` is what a message calls it.
data Column { key: Text, label: Text }

fn position_of(key: Str, columns: [Column]) -> Int? {
  columns.find_where(column => column.key == key)
}

pub type Row { columns: [Column], cells: [Text], pub readonly line: Int }
  // With a cell missing or added, the others could be taken for the wrong columns.
  claim @cells.size == @columns.size

// Returns the trimmed cell, or none if it's blank or the file has no such column.
pub fn Row.optional(self, column: Str) -> Text? {
  cell = unicode.trim(@cells[try position_of(column, @columns)])
  if cell.chars.any(char => char < ' ' or char.is_unsafe_to_print()) {
    fail BadRow { why: "{column} has a line break or another control character" }
  }

  if cell.is_empty() { none } else { cell }
}

pub fn Row.has_column(self, column: Str) -> Bool { position_of(column, @columns) is not none }

// Returns each cell that isn't in one of these columns, as it was typed, after its column's label.
pub fn Row.cells_outside(self, keys: [Str]) -> List<(Str, Str)> {
  var others = List<(Str, Str)>()
  for at, column in @columns {
    if not keys.has(column.key) { others.push((column.label, @cells[at])) }
  }

  others
}

pub fn Row.text(self, column: Str) -> Text {
  @optional(column) else fail BadRow { why: "{column} is blank" }
}

// Reads a number that is zero or more.
pub fn Row.quantity(self, column: Str) -> Quantity {
  cell = @text(column)
  if Quantity.read(cell) is some(quantity) and quantity >= 0 { return quantity }
  fail BadRow { why: "{column} should be a number such as 12.5, not \"{cell}\"" }
}

fn column_at(position: Int, name: Str) -> Column {
  key = unicode.name_key(name)
  label = if key.is_empty() { "column {position + 1}" } else { "column \"{unicode.trim(name)}\"" }
  Column { key, label }
}

// Headings are compared by their keys. One of just spaces has an empty key, so it's compared as it
// was typed. Only an empty heading may be repeated.
fn has_repeated_heading(headings: [Text]) -> Bool {
  names = headings.filter(heading => not heading.is_empty()).map(heading => {
    key = unicode.name_key(heading)
    if key.is_empty() { heading } else { key }
  })

  Set.of(names).size < names.size
}

// Returns no columns if the file has no rows.
fn read_header(edit rows: Rows) -> List<Column> {
  if not rows.next_filled() { return [] }
  headings = rows.cells()
  if has_repeated_heading(headings) {
    fail rows.mistake_at(rows.line(), csv.ErrorKind.duplicate_column.message().text())
  }

  List.filled_by(headings.size, at => column_at(at, headings[at]))
}

fn check_columns(file: Str, columns: [Column], required: [Str], group: [Str]) {
  has_group = group.first() is some(first) and position_of(first, columns) is not none
  needed = required + if has_group { group } else { [] }
  messages = needed
    .filter(column => position_of(column, columns) is none)
    .map(column => "{file}: there's no column \"{column}\"")
  if not messages.is_empty() { fail Mistakes { messages } }
}

fn use_row(columns: [Column], cells: [Text], line: Int, read_row: fn(Row) fails BadRow) {
  if cells.size != columns.size {
    fail BadRow { why: "{csv.ErrorKind.wrong_cell_count.message()}" }
  }

  read_row(Row { columns, cells, line })
}

// Passes each row to `read_row`, and then fails if any had a mistake. The file may have other
// columns besides `required`, and in any order. If it has the first column of `group`, it needs all
// of those too. If the header has a mistake, or a row's end can't be found, the last message says
// that the rest wasn't checked.
pub fn each_row(
  file: Str,
  text: Str,
  required: [Str],
  read_row: fn(Row) fails BadRow,
  group: [Str] = [],
) {
  // A bad row is never just left out, and a file that can't be read to its end is never accepted.
  claim if succeeds {
    use_row never failed and Rows.next_filled never failed and last Rows.next_filled returned false
  }

  var rows = Rows.of(file, text), messages = List<Text>()
  {
    columns = read_header(edit rows)
    check_columns(file, columns, required, group)
    while rows.next_filled() {
      invariant if messages.is_empty() { use_row never failed }

      use_row(columns, rows.cells(), rows.line(), read_row) catch bad {
        messages.push("{file}:{rows.line()}: {bad.why}")
      }
    }
  } catch Mistakes(stop) {
    messages.extend(stop.messages)
    messages.push("{file}: the rest of this file wasn't checked")
  }

  if not messages.is_empty() { fail Mistakes { messages } }
}
