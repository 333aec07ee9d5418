// Reads a CSV file that a person keeps, and reports each row that has a mistake.
import csv
import unicode

// Each message names a file, and the line if there is one.
pub data Mistakes { messages: List<Text> }

// What is wrong with the row that is being read.
pub data BadRow { why: Text }

pub type Quantity = Decimal(6)

pub fn quantity_text(quantity: Quantity) -> Text { quantity.text().without_trailing_zeros() }

pub type Row { reader: read csv.Reader }

// Returns the trimmed cell, or none if it's blank or the file has no such column.
pub fn Row.optional(self, column: Str) -> Text? {
  cell = unicode.trim(try @reader.get(column))
  if cell.chars.any(char => char < ' ' or char.is_unsafe_to_print()) {
    fail BadRow { why: "{column} has a line break or another control character" }
  }

  if cell.is_empty() { none } else { cell }
}

pub fn Row.line(self) -> Int { @reader.line }

pub fn Row.has_column(self, column: Str) -> Bool { @reader.get(column) is not none }

pub fn Row.text(self, column: Str) -> Text {
  @optional(column) else fail BadRow { why: "{column} is blank" }
}

// Reads a number that is zero or more.
pub fn Row.quantity(self, column: Str) -> Quantity {
  cell = @text(column)
  if Quantity.read(cell) is some(quantity) and quantity >= 0 { return quantity }
  fail BadRow { why: "{column} should be a number such as 12.5, not \"{cell}\"" }
}

// Passes each row to `read_row`, and then fails if any had a mistake. The file may have other
// columns besides `columns`, and in any order.
pub fn each_row(file: Str, text: Str, columns: [Str], read_row: fn(Row) fails BadRow) {
  var messages = List<Text>()
  {
    var reader = csv.named_reader(text, ',')
    reader.rename_columns(unicode.name_key)
    for column in columns {
      if not reader.names.has(column) { messages.push("{file}: there's no column \"{column}\"") }
    }

    has_columns = messages.is_empty()
    while has_columns and reader.next() {
      if reader.row.all(cell => cell.is_blank()) { continue }
      read_row(Row { reader }) catch bad { messages.push("{file}:{reader.line}: {bad.why}") }
    }
  } catch csv.ParseError(e) {
    messages.push("{file}:{e.line}: {e.kind.message()}")
  }

  if not messages.is_empty() { fail Mistakes { messages } }
}
